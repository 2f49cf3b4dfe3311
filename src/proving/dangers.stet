// Defines, for the claims, how dangerous an alignment is, which breaks a tie between two that have
// the same fit. Nothing here runs. Throughout, `i` is a position in the route and `j` is one in the
// answer.
import ../alignment { Row, Step }
import ../early_start { EarlyStart }
import ../landmarks { Landmark }
import ../limits { excess_spec }
import ../recall { Recalled }
import ./alignments { are_aligned, taken_before }
import ./worth { best_from, keeps_the_fit, none_beats_best, pair_keeps_the_fit, worth_of }

// The excess speed, added up over the rows.
pub spec fn danger_of(
  rows: [Row],
  route: [Landmark],
  answer: [Recalled],
  early: EarlyStart?,
) -> Int {
  rows.sum(row => excess_spec(route, answer, early, row.route_at, row.answer_at))
}

pub proof fn danger_is_on_a_row(
  rows: [Row],
  route: [Landmark],
  answer: [Recalled],
  early: EarlyStart?,
) {
  spec danger = danger_of(rows, route, answer, early)
  claim danger >= 0
  claim (danger > 0) == any row in rows {
    excess_spec(route, answer, early, row.route_at, row.answer_at) > 0
  }

  if rows.size > 0 {
    danger_is_on_a_row(rows[..rows.size - 1], route, answer, early)
  }
}

// The most danger that an alignment of `route[i..]` with `answer[j..]` has, if it has the best fit.
pub spec fn most_danger(
  route: [Landmark],
  answer: [Recalled],
  early: EarlyStart?,
  i: Int,
  j: Int,
) -> Int {
  decreases (route.size - i, answer.size - j)
  claim result >= 0

  if route.get(i) is none { return 0 }
  var most = 0
  if pair_keeps_the_fit(route, answer, i, j) {
    most = most_danger(route, answer, early, i + 1, j + 1)
  }

  if keeps_the_fit(:missed, route, answer, i, j) {
    most = max(most, most_danger(route, answer, early, i + 1, j))
  }

  if keeps_the_fit(:extra, route, answer, i, j) {
    most = max(most, most_danger(route, answer, early, i, j + 1))
  }

  most + excess_spec(route, answer, early, i, j)
}

// The same, for an alignment that starts with `step`.
pub spec fn most_danger_by(
  step: Step,
  route: [Landmark],
  answer: [Recalled],
  early: EarlyStart?,
  i: Int,
  j: Int,
) -> Int {
  excess_spec(route, answer, early, i, j)
    + most_danger(route, answer, early, i + Int(step is not :extra), j + Int(step is not :missed))
}

// However an alignment with the best fit begins, it can't go on to be more dangerous than the most.
pub proof fn none_beats_most(
  rows: [Row],
  route: [Landmark],
  answer: [Recalled],
  early: EarlyStart?,
  count: Int,
) {
  require are_aligned(rows, route, answer), 0 <= count <= rows.size

  spec taken = taken_before(rows, count)
  claim if worth_of(rows[..count], route).plus(best_from(route, answer, taken.0, taken.1))
      == best_from(route, answer, 0, 0) {
    danger_of(rows[..count], route, answer, early)
        + most_danger(route, answer, early, taken.0, taken.1)
      <= most_danger(route, answer, early, 0, 0)
  }

  if count > 0 {
    none_beats_most(rows, route, answer, early, count - 1)
    none_beats_best(rows, route, answer, count - 1)
    row = rows[count - 1]
    prove best_from(route, answer, row.route_at, row.answer_at)
      .is_at_least(worth.best_by(row.step, route, answer, row.route_at, row.answer_at))
  }
}
