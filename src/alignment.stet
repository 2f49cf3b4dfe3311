// Aligns an answer with one route, keeping both in their order.
import ./landmarks { Landmark, Speed }
import ./limits { beliefs_in, believed_limit_spec, charted_limit, charted_limit_spec, excess }
import ./recall { Match, Recalled, compare }
import ./ties { Choices, are_all_best, is_settled, is_sound }
import ./proving/alignments { are_aligned, lead_to }
import ./proving/omissions { is_right, only_omits }
import ./proving/worth { best_from, full_only_if_omits, has_tied_repeat, none_beats_best, worth_of }

pub type Step =
  | paired(Match)  // the route's next landmark, with the answer's next line
  | missed         // only the route's next landmark
  | extra          // only the answer's next line

// `route_at` and `answer_at` count the landmarks and the lines that earlier rows have taken.
pub data Row { step: Step, route_at: Size, answer_at: Size }

pub fn Row.earns_credit(self) -> Bool { @step is :paired(found) and found.earns_credit }

spec fn Row.has_landmark(self, at: Int) -> Bool { @step is not :extra and @route_at == at }
spec fn Row.has_line(self, at: Int) -> Bool { @step is not :missed and @answer_at == at }

// How good an alignment is. Each field only breaks a tie in those above it.
pub data Fit {
  // Aligned places come first, since they say where the trainee thinks that each limit applies.
  places: Int = 0,
  credit: Int = 0,
  // Pairing a wrong limit with a charted change is better than calling it an extra one.
  pairs: Int = 0,
}

pub Fit is Ordered

// Only `align` makes one of these.
pub type Alignment {
  pub readonly route: List<Landmark>,
  pub readonly answer: List<Recalled>,
  pub readonly rows: List<Row>,
  pub readonly fit: Fit,
  pub readonly danger: i128,  // the excess speed, added up over the rows
}
  claim are_aligned(@rows, @route, @answer)

  // The fit is what these rows add up to, and is the best there is.
  claim worth_of(@rows, @route, @answer).is_fit(@fit)
  claim best_from(@route, @answer, 0, 0).is_fit(@fit)

  // The danger is what they add up to as well. It's the most there is with that fit, unless a
  // repeated line settles the tie.
  claim worth_of(@rows, @route, @answer).danger == @danger
  claim @danger <= best_from(@route, @answer, 0, 0).danger
  claim has_tied_repeat(@route, @answer) or @danger == best_from(@route, @answer, 0, 0).danger

// The chart's limit on the track that leads to `@rows[to]`.
pub spec fn Alignment.charted_limit_spec(self, to: Int) -> Speed? {
  row = try @rows.get(to)
  charted_limit_spec(@route, row.route_at)
}

// The trainee's limit on the same track.
pub spec fn Alignment.believed_limit_spec(self, to: Int) -> Speed? {
  row = try @rows.get(to)
  believed_limit_spec(@answer, row.route_at, row.answer_at)
}

// No other way to align the answer has more places, or else more credit or pairs. One that's level
// on those has no more danger either, unless a repeated line settles the tie.
pub proof fn is_the_best(aligned: Alignment, other: [Row]) {
  require are_aligned(other, aligned.route, aligned.answer)

  spec ours = worth_of(aligned.rows, aligned.route, aligned.answer)
  spec theirs = worth_of(other, aligned.route, aligned.answer)
  claim ours.is_at_least(theirs)
    or (ours.is_level_with(theirs) and has_tied_repeat(aligned.route, aligned.answer))

  none_beats_best(other, aligned.route, aligned.answer, other.size)
}

pub fn align(route: [Landmark], answer: [Recalled]) -> Alignment {
  claim result.route == route and result.answer == answer

  // Each landmark of the route, and each line of the answer, is in exactly one row.
  claim every at in 0..route.size { result.rows.count(row => row.has_landmark(at)) == 1 }
  claim every at in 0..answer.size { result.rows.count(row => row.has_line(at)) == 1 }

  // Each landmark earns credit at most once, so nobody scores more than full marks.
  claim every at in 0..route.size {
    result.rows.count(row => row.earns_credit() and row.route_at == at) <= 1
  }

  claim result.rows.count(row => row.earns_credit()) <= min(route.size, answer.size)

  // Whichever landmarks are forgotten, all the lines of an otherwise right answer earn credit.
  claim if only_omits(route, answer, 0, 0) {
    result.rows.count(row => row.earns_credit()) == answer.size
  }

  // Only a line that's right earns credit.
  claim every row in result.rows {
    is_fair(row.step, route, answer, row.route_at, row.answer_at)
  }

  (choices, fit) = best_choices(route, answer)
  steps = ties.settle(route, answer, choices)
  beliefs = beliefs_in(answer)
  var rows = List<Row>(), route_at: Size = 0, answer_at: Size = 0, danger: i128 = 0
  var was_paired = false  // the answer's last limit was paired with a speed change
  while route_at < route.size or answer_at < answer.size {
    invariant lead_to(rows, route, answer, route_at, answer_at)
    invariant every at in 0..route.size {
      rows.count(row => row.has_landmark(at)) == if at < route_at { 1 } else { 0 }
    }

    invariant every at in 0..answer.size {
      rows.count(row => row.has_line(at)) == if at < answer_at { 1 } else { 0 }
    }

    invariant rows.count(row => row.earns_credit()) <= min(route_at, answer_at)
    invariant danger == worth_of(rows, route, answer).danger
    invariant is_settled(
      worth_of(rows, route, answer).plus(best_from(route, answer, route_at, answer_at)),
      best_from(route, answer, 0, 0),
      route,
      answer,
    )

    // There's always a step, since no rule for ties drops the alignment with the earliest lines.
    step: Step = if route_at == route.size {
      :extra
    } else {
      steps[route_at][answer_at][Int(was_paired)] else panic("a best alignment goes on to the end")
    }

    prove is_sound(step, route, answer, route_at, answer_at)
    danger += excess(beliefs.believed_limit(route_at, answer_at), charted_limit(route, route_at))
    rows.push(Row { step, route_at, answer_at })
    if step is not :missed and answer[answer_at].written is :speed(_) {
      was_paired = step is :paired(_)
    }

    if step is not :extra { route_at += 1 }
    if step is not :missed { answer_at += 1 }
  }

  proof full_only_if_omits(route, answer, 0, 0)
  Alignment { route, answer, rows, fit, danger }
}

// Returns the best first steps for `route[i..]` and `answer[j..]` at `[i][j]`, and the best fit of
// the whole. It works back from the ends, and keeps the fits of just one landmark at a time.
fn best_choices(route: [Landmark], answer: [Recalled]) -> (List<List<Choices>>, Fit) {
  claim result.0.size == route.size and best_from(route, answer, 0, 0).is_fit(result.1)
  claim every at in 0..route.size { are_all_best(result.0[at], route, answer, at) }

  var choices = List.filled(route.size, List<Choices>())
  var fits = List.filled(answer.size + 1, Fit {})
  for at in reverse 0..route.size {
    invariant every j in 0..fits.size { best_from(route, answer, at, j).is_fit(fits[j]) }

    (choices_here, fits_here) = best_choices_at(route, at, answer, fits)
    choices[at] = choices_here
    fits = fits_here
  }

  (choices, fits[0])
}

// Returns the best steps and fit from `route[route_at]` on, for each position in the answer.
// `later` has the fits from the next landmark on.
fn best_choices_at(
  route: [Landmark],
  route_at: Size,
  answer: [Recalled],
  later: [Fit],
) -> (List<Choices>, List<Fit>) {
  proved require route_at < route.size and later.size == answer.size + 1
  proved require every j in 0..later.size {
    best_from(route, answer, route_at + 1, j).is_fit(later[j])
  }

  claim are_all_best(result.0, route, answer, route_at) and result.1.size == later.size
  claim every j in 0..later.size { best_from(route, answer, route_at, j).is_fit(result.1[j]) }

  var choices = List.filled(later.size, Choices { can_miss: true })
  var fits = List.filled(later.size, later[answer.size])
  for at in reverse 0..answer.size {
    invariant every j in at..later.size { best_from(route, answer, route_at, j).is_fit(fits[j]) }
    invariant every j in at..later.size { choices[j].are_best(route, answer, route_at, j) }

    (open, fit) = best_steps(
      route[route_at],
      answer[at],
      if_missed: later[at],
      if_extra: fits[at + 1],
      after_pair: later[at + 1],
    )
    choices[at] = open
    fits[at] = fit
  }

  (choices, fits)
}

fn best_steps(
  charted: Landmark,
  line: Recalled,
  if_missed: Fit,
  if_extra: Fit,
  after_pair: Fit,
) -> (Choices, Fit) {
  var best = max(if_missed, if_extra), paired: Match? = none
  if compare(charted, line) is some(found) {
    if_paired = Fit {
      places: after_pair.places + if charted is :place(_) { 1 } else { 0 },
      credit: after_pair.credit + if found.earns_credit { 1 } else { 0 },
      pairs: after_pair.pairs + 1,
    }

    if if_paired >= best {
      best = if_paired
      paired = found
    }
  }

  (Choices { paired, can_miss: if_missed == best, can_skip: if_extra == best }, best)
}

// The rest of this file defines terms for the proof of `align`. In each, `i` is a position in the
// route and `j` is one in the answer.

spec fn is_fair(step: Step, route: [Landmark], answer: [Recalled], i: Int, j: Int) -> Bool {
  if step is :paired(found) and found.earns_credit {
    0 <= i < route.size and 0 <= j < answer.size and is_right(route[i], answer[j])
  } else {
    true
  }
}
