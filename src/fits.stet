// The first pass of aligning. It finds the best fit, and every step that leads to it. Throughout,
// `i` is a position in the route and `j` is one in the answer.
import ./landmarks { Landmark }
import ./recall { Match, Recalled, compare }
import ./proving/worth { best_from, keeps_the_fit, pair_keeps_the_fit }

// How good an alignment is. Each field only breaks a tie in those above it.
pub data Fit {
  // Aligned places come first, since they say where the trainee thinks that each limit applies.
  places: Int = 0,
  credit: Int = 0,
  // Pairing a wrong limit with a charted change is better than calling it an extra one.
  pairs: Int = 0,
}

pub Fit is Ordered

// The steps from one position that lead to the best fit. There's a field for each kind of Step.
pub data Choices { paired: Match? = none, missed: Bool = false, extra: Bool = false }

// Returns the choices for `route[i..]` and `answer[j..]` at `[i][j]`, and the best fit of
// the whole. It works back from the ends, and keeps the fits of just one landmark at a time.
pub fn best_choices(route: [Landmark], answer: [Recalled]) -> (List<List<Choices>>, Fit) {
  claim result.0.size == route.size and best_from(route, answer, 0, 0).is_fit(result.1)
  claim every at in 0..route.size { are_all_best(result.0[at], route, answer, at) }

  var choices = List.filled(route.size, List<Choices>())
  var fits = List.filled(answer.size + 1, Fit {})
  for at in reverse 0..route.size {
    // `fits` has the best fits for the landmarks that are done.
    invariant every j in 0..fits.size { best_from(route, answer, at, j).is_fit(fits[j]) }

    (choices_here, fits_here) = best_choices_at(route, at, answer, fits)
    choices[at] = choices_here
    fits = fits_here
  }

  (choices, fits[0])
}

// Returns the choices and the best fit from `route[route_at]` on, for each position in the answer.
// `later` has the fits from the next landmark on.
fn best_choices_at(
  route: [Landmark],
  route_at: Size,
  answer: [Recalled],
  later: [Fit],
) -> (List<Choices>, List<Fit>) {
  proved require route_at < route.size and later.size == answer.size + 1
  proved require every j in 0..later.size {
    best_from(route, answer, route_at + 1, j).is_fit(later[j])
  }

  claim are_all_best(result.0, route, answer, route_at) and result.1.size == later.size
  claim every j in 0..later.size { best_from(route, answer, route_at, j).is_fit(result.1[j]) }

  var choices = List.filled(later.size, Choices { missed: true })
  var fits = List.filled(later.size, later[answer.size])
  for at in reverse 0..answer.size {
    invariant every j in at..later.size { best_from(route, answer, route_at, j).is_fit(fits[j]) }
    invariant every j in at..later.size { choices[j].are_best(route, answer, route_at, j) }

    (open, fit) = choices_for(
      route[route_at],
      answer[at],
      if_missed: later[at],
      if_extra: fits[at + 1],
      after_pair: later[at + 1],
    )
    choices[at] = open
    fits[at] = fit
  }

  (choices, fits)
}

// Returns the choices at one position and their fit, given the best fit after each kind of step.
fn choices_for(
  charted: Landmark,
  line: Recalled,
  if_missed: Fit,
  if_extra: Fit,
  after_pair: Fit,
) -> (Choices, Fit) {
  var best = max(if_missed, if_extra), paired: Match? = none
  if compare(charted, line) is some(found) {
    if_paired = Fit {
      places: after_pair.places + if charted is :place(_) { 1 } else { 0 },
      credit: after_pair.credit + if found.earns_credit { 1 } else { 0 },
      pairs: after_pair.pairs + 1,
    }

    if if_paired >= best {
      best = if_paired
      paired = found
    }
  }

  (Choices { paired, missed: if_missed == best, extra: if_extra == best }, best)
}

// The rest of this file defines terms for the claims.

// Each of these steps leads to the best fit.
pub spec fn Choices.keep_the_fit(
  self,
  route: [Landmark],
  answer: [Recalled],
  i: Int,
  j: Int,
) -> Bool {
  (if @paired is some(found) { keeps_the_fit(:paired(found), route, answer, i, j) })
    and (if @missed { keeps_the_fit(:missed, route, answer, i, j) })
    and if @extra { keeps_the_fit(:extra, route, answer, i, j) }
}

// And no other step does.
pub spec fn Choices.are_best(self, route: [Landmark], answer: [Recalled], i: Int, j: Int) -> Bool {
  @keep_the_fit(route, answer, i, j)
    and (@paired is not none) == pair_keeps_the_fit(route, answer, i, j)
    and @missed == keeps_the_fit(:missed, route, answer, i, j)
    and @extra == keeps_the_fit(:extra, route, answer, i, j)
}

pub spec fn are_all_best(
  choices: [Choices],
  route: [Landmark],
  answer: [Recalled],
  i: Int,
) -> Bool {
  choices.size == answer.size + 1
    and every j, open in choices { open.are_best(route, answer, i, j) }
}
