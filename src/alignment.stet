// Aligns an answer with one route, keeping both in their order.
//
// Picture a table with a position for each landmark and each line. An alignment is a path of steps
// across it, from the start of both to their ends. It takes four passes to find:
// 1. fits.stet works back from the ends, and finds which steps lead to the best fit.
// 2. bands.stet works forward, and keeps just the positions that those steps reach. It aligns a
//    place that's written again at its first line.
// 3. ties.stet works back again, and picks one step at each position that's left. It pairs a limit
//    that's written again at its first line, and otherwise takes the most dangerous way.
// 4. `align` follows those steps from the start, and makes a row of each.
import ./bands { bands_in_reach }
import ./early_start { EarlyStart, is_written_in }
import ./fits { Fit, best_choices }
import ./landmarks { Landmark, Speed }
import ./limits { beliefs_in, believed_limit_spec, charted_limit, charted_limit_spec, excess }
import ./recall { Match, Recalled }
import ./ties { Pairing, is_settled, is_sound }
import ./proving/alignments { are_aligned, lead_to }
import ./proving/dangers { danger_of, most_danger, none_beats_most }
import ./proving/omissions { is_right, only_omits }
import ./proving/worth { best_from, full_only_if_omits, has_tied_repeat, none_beats_best, worth_of }

pub type Step =
  | paired(Match)  // the route's next landmark, with the answer's next line
  | missed         // only the route's next landmark
  | extra          // only the answer's next line

// `route_at` and `answer_at` count the landmarks and the lines that earlier rows have taken.
pub data Row { step: Step, route_at: Size, answer_at: Size }

pub fn Row.earns_credit(self) -> Bool { @step is :paired(found) and found.earns_credit }

spec fn Row.has_landmark(self, at: Int) -> Bool { @step is not :extra and @route_at == at }
spec fn Row.has_line(self, at: Int) -> Bool { @step is not :missed and @answer_at == at }

// Only `align` makes one of these.
pub type Alignment {
  pub readonly route: List<Landmark>,
  pub readonly answer: List<Recalled>,
  pub readonly early: EarlyStart?,
  pub readonly rows: List<Row>,
  pub readonly fit: Fit,
  pub readonly danger: i128,  // the excess speed, added up over the rows
}
  claim are_aligned(@rows, @route, @answer) and is_written_in(@early, @answer)

  // The fit is what these rows add up to, and is the best there is.
  claim worth_of(@rows, @route).is_fit(@fit)
  claim best_from(@route, @answer, 0, 0).is_fit(@fit)

  // The danger is what they add up to as well. It's the most there is with that fit, unless a
  // repeated line settles the tie.
  claim danger_of(@rows, @route, @answer, @early) == @danger
  claim @danger <= most_danger(@route, @answer, @early, 0, 0)
  claim has_tied_repeat(@route, @answer) or @danger == most_danger(@route, @answer, @early, 0, 0)

// The chart's limit on the track that leads to `@rows[to]`.
pub spec fn Alignment.charted_limit_spec(self, to: Int) -> Speed? {
  row = try @rows.get(to)
  charted_limit_spec(@route, row.route_at)
}

// The trainee's limit on the same track.
pub spec fn Alignment.believed_limit_spec(self, to: Int) -> Speed? {
  row = try @rows.get(to)
  believed_limit_spec(@answer, @early, row.route_at, row.answer_at)
}

// No other way to align the answer has more places, or else more credit or pairs. One that's level
// on those has no more danger either, unless a repeated line settles the tie.
pub proof fn is_the_best(aligned: Alignment, other: [Row]) {
  require are_aligned(other, aligned.route, aligned.answer)

  spec ours = worth_of(aligned.rows, aligned.route)
  spec theirs = worth_of(other, aligned.route)
  claim ours.is_at_least(theirs)
  claim if ours == theirs and not has_tied_repeat(aligned.route, aligned.answer) {
    danger_of(other, aligned.route, aligned.answer, aligned.early) <= aligned.danger
  }

  none_beats_best(other, aligned.route, aligned.answer, other.size)
  none_beats_most(other, aligned.route, aligned.answer, aligned.early, other.size)
}

pub fn align(route: [Landmark], answer: [Recalled], early: EarlyStart? = none) -> Alignment {
  proved require is_written_in(early, answer)
  claim result.route == route and result.answer == answer and result.early == early

  // Each landmark of the route, and each line of the answer, is in exactly one row.
  claim every at in 0..route.size { result.rows.count(row => row.has_landmark(at)) == 1 }
  claim every at in 0..answer.size { result.rows.count(row => row.has_line(at)) == 1 }

  // Each landmark earns credit at most once, so nobody scores more than full marks.
  claim every at in 0..route.size {
    result.rows.count(row => row.earns_credit() and row.route_at == at) <= 1
  }

  claim result.rows.count(row => row.earns_credit()) <= min(route.size, answer.size)

  // Whichever landmarks are forgotten, all the lines of an otherwise right answer earn credit.
  claim if only_omits(route, answer, 0, 0) {
    result.rows.count(row => row.earns_credit()) == answer.size
  }

  // Only a line that's right earns credit.
  claim every row in result.rows {
    is_fair(row.step, route, answer, row.route_at, row.answer_at)
  }

  (choices, fit) = best_choices(route, answer)
  beliefs = beliefs_in(answer, early)
  steps = ties.settle(route, answer, beliefs, bands_in_reach(route, answer, choices))
  var rows = List<Row>(), route_at: Size = 0, answer_at: Size = 0, danger: i128 = 0
  var pairing: Pairing = :unpaired
  while route_at < route.size or answer_at < answer.size {
    invariant lead_to(rows, route, answer, route_at, answer_at)
    invariant every at in 0..route.size {
      rows.count(row => row.has_landmark(at)) == if at < route_at { 1 } else { 0 }
    }

    invariant every at in 0..answer.size {
      rows.count(row => row.has_line(at)) == if at < answer_at { 1 } else { 0 }
    }

    invariant rows.count(row => row.earns_credit()) <= min(route_at, answer_at)
    invariant worth_of(rows, route).plus(best_from(route, answer, route_at, answer_at))
      == best_from(route, answer, 0, 0)
    invariant danger == danger_of(rows, route, answer, early)
    invariant is_settled(
      danger + most_danger(route, answer, early, route_at, answer_at),
      most_danger(route, answer, early, 0, 0),
      route,
      answer,
    )

    // There's always a step, since no rule for ties drops the alignment with the earliest lines.
    step: Step = if route_at == route.size {
      :extra
    } else {
      steps[route_at][answer_at].given(pairing) else panic("a best alignment goes on to the end")
    }

    prove is_sound(step, route, answer, early, route_at, answer_at)
    danger += excess(beliefs.believed_limit(route_at, answer_at), charted_limit(route, route_at))
    rows.push(Row { step, route_at, answer_at })
    pairing = pairing.after(step, answer.get(answer_at) is some(line) and line.is_limit())
    if step is not :extra { route_at += 1 }
    if step is not :missed { answer_at += 1 }
  }

  proof full_only_if_omits(route, answer, 0, 0)
  Alignment { route, answer, early, rows, fit, danger }
}

// The rest of this file defines terms for the proof of `align`. In each, `i` is a position in the
// route and `j` is one in the answer.

spec fn is_fair(step: Step, route: [Landmark], answer: [Recalled], i: Int, j: Int) -> Bool {
  if step is :paired(found) and found.earns_credit {
    0 <= i < route.size and 0 <= j < answer.size and is_right(route[i], answer[j])
  } else {
    true
  }
}
