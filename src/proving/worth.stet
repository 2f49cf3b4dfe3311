// Defines, for the claims, what makes one alignment fit better than another. Nothing here runs.
// Throughout, `i` is a position in the route and `j` is one in the answer.
import ../alignment { Row, Step }
import ../fits { Fit }
import ../landmarks { Landmark }
import ../recall { Recalled }
import ./alignments { are_aligned, can_pair, can_take, is_on_route, taken_before }
import ./omissions { is_right, only_omits }

// A Fit whose numbers have no limit.
pub spec data Worth { places: Int = 0, credit: Int = 0, pairs: Int = 0 }

pub spec fn Worth.is_fit(self, fit: Fit) -> Bool {
  @places == fit.places and @credit == fit.credit and @pairs == fit.pairs
}

// Each field only breaks a tie in those before it.
pub spec fn Worth.is_at_least(self, other: Worth) -> Bool {
  if @places != other.places { return @places > other.places }
  if @credit != other.credit { return @credit > other.credit }
  @pairs >= other.pairs
}

// It has more places aligned, or as many and at least the credit.
pub spec fn fits_as_well(one: Worth, other: Worth) -> Bool {
  one.places > other.places or (one.places == other.places and one.credit >= other.credit)
}

pub spec fn Worth.plus(self, other: Worth) -> Worth {
  Worth {
    places: @places + other.places,
    credit: @credit + other.credit,
    pairs: @pairs + other.pairs,
  }
}

pub spec fn worth_of(rows: [Row], route: [Landmark]) -> Worth {
  Worth {
    places: rows.count(
      row => row.step is :paired(_) and route.get(row.route_at) is some(:place(_))
    ),
    credit: rows.count(row => row.earns_credit()),
    pairs: rows.count(row => row.step is :paired(_)),
  }
}

// The most that any alignment of `route[i..]` with `answer[j..]` is worth.
pub spec fn best_from(route: [Landmark], answer: [Recalled], i: Int, j: Int) -> Worth {
  decreases (route.size - i, answer.size - j)

  charted = route.get(i) else return Worth {}
  var best = best_from(route, answer, i + 1, j)
  if answer.get(j) is some(line) {
    best = better(best, best_from(route, answer, i, j + 1))
    if can_pair(charted, line) {
      best = better(best, pair_worth(charted, line).plus(best_from(route, answer, i + 1, j + 1)))
    }
  }

  best
}

spec fn better(a: Worth, b: Worth) -> Worth {
  if a.is_at_least(b) { a } else { b }
}

spec fn pair_worth(charted: Landmark, line: Recalled) -> Worth {
  Worth { places: Int(charted is :place(_)), credit: Int(is_right(charted, line)), pairs: 1 }
}

// The most that an alignment of `route[i..]` with `answer[j..]` is worth, if it starts with `step`.
pub spec fn best_by(step: Step, route: [Landmark], answer: [Recalled], i: Int, j: Int) -> Worth {
  match step {
    :missed => best_from(route, answer, i + 1, j)
    :extra => best_from(route, answer, i, j + 1)
    :paired(found) => best_from(route, answer, i + 1, j + 1).plus(Worth {
      places: Int(route.get(i) is some(:place(_))),
      credit: Int(found.earns_credit),
      pairs: 1,
    })
  }
}

// An alignment of `route[i..]` with `answer[j..]` can start with `step`, and have the best fit.
pub spec fn keeps_the_fit(
  step: Step,
  route: [Landmark],
  answer: [Recalled],
  i: Int,
  j: Int,
) -> Bool {
  can_take(step, route, answer, i, j)
    and best_by(step, route, answer, i, j) == best_from(route, answer, i, j)
}

// The same, for a step that pairs them.
pub spec fn pair_keeps_the_fit(route: [Landmark], answer: [Recalled], i: Int, j: Int) -> Bool {
  route.get(i) is some(charted)
    and answer.get(j) is some(line)
    and can_pair(charted, line)
    and pair_worth(charted, line).plus(best_from(route, answer, i + 1, j + 1))
      == best_from(route, answer, i, j)
}

// Some alignment with the best fit gets to this position.
pub spec fn is_reached(route: [Landmark], answer: [Recalled], i: Int, j: Int) -> Bool {
  decreases (i, j)

  if i < 0 or j < 0 { return false }
  (i == 0 and j == 0)
    or (keeps_the_fit(:missed, route, answer, i - 1, j) and is_reached(route, answer, i - 1, j))
    or (keeps_the_fit(:extra, route, answer, i, j - 1) and is_reached(route, answer, i, j - 1))
    or (pair_keeps_the_fit(route, answer, i - 1, j - 1) and is_reached(route, answer, i - 1, j - 1))
}

// Some alignment with the best fit pairs the two.
pub spec fn could_pair(route: [Landmark], answer: [Recalled], i: Int, j: Int) -> Bool {
  is_reached(route, answer, i, j) and pair_keeps_the_fit(route, answer, i, j)
}

// A place or a limit is written again, and pairing either line would give the best fit.
pub spec fn has_tied_repeat(route: [Landmark], answer: [Recalled]) -> Bool {
  any i in 0..route.size {
    any again in 0..answer.size {
      any first in 0..again {
        could_pair(route, answer, i, first)
          and could_pair(route, answer, i, again)
          and (route[i] is :place(_) or has_only_limit(answer, answer[again].written, first, again))
      }
    }
  }
}

pub spec fn has_only_limit(answer: [Recalled], limit: Landmark, from: Int, to: Int) -> Bool {
  every j, line in answer {
    if from <= j < to { line.written is :place(_) or line.written == limit }
  }
}

// However an alignment begins, it can't go on to beat the best.
pub proof fn none_beats_best(rows: [Row], route: [Landmark], answer: [Recalled], count: Int) {
  require are_aligned(rows, route, answer), 0 <= count <= rows.size

  spec taken = taken_before(rows, count)
  claim best_from(route, answer, 0, 0)
    .is_at_least(worth_of(rows[..count], route).plus(best_from(route, answer, taken.0, taken.1)))

  if count > 0 { none_beats_best(rows, route, answer, count - 1) }
}

// The best alignment has every place and every point, exactly when the answer only omits.
pub proof fn full_only_if_omits(route: [Landmark], answer: [Recalled], i: Int, j: Int) {
  require 0 <= i <= route.size, 0 <= j <= answer.size
  decreases (route.size - i, answer.size - j)

  spec best = best_from(route, answer, i, j)
  claim if only_omits(route, answer, i, j) {
    best.places == places_in(answer[j..]) and best.credit == answer.size - j
  } else {
    best.places <= places_in(answer[j..]) and best.credit < answer.size - j
  }

  if i < route.size {
    full_only_if_omits(route, answer, i + 1, j)
    if j < answer.size {
      full_only_if_omits(route, answer, i, j + 1)
      full_only_if_omits(route, answer, i + 1, j + 1)
    }
  }
}

pub spec fn places_in(answer: [Recalled]) -> Int { answer.count(line => line.written is :place(_)) }

pub spec fn places_on(route: [Landmark], answer: [Recalled]) -> Int {
  answer.count(line => is_on_route(route, line))
}

// Without the line `answer[gone]`, the best alignment loses no more than that line could add.
pub proof fn best_without_a_line(route: [Landmark], answer: [Recalled], gone: Int, i: Int, j: Int) {
  require 0 <= gone < answer.size, 0 <= i <= route.size, 0 <= j <= answer.size
  decreases (route.size - i, answer.size - j)

  spec before = best_from(route, answer, i, j)
  spec after = best_from(route, answer.without(gone), i, if j > gone { j - 1 } else { j })
  spec places = after.places + Int(j <= gone and is_on_route(route, answer[gone]))
  spec credit = after.credit + Int(j <= gone)
  claim places > before.places or (places == before.places and credit >= before.credit)

  if i < route.size {
    best_without_a_line(route, answer, gone, i + 1, j)
    if j < answer.size {
      best_without_a_line(route, answer, gone, i, j + 1)
      best_without_a_line(route, answer, gone, i + 1, j + 1)
    }
  }
}
