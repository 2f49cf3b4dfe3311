// Shows, for the claims, how much an answer can lose on one route when lines are left out of it.
// Nothing here runs. Throughout, `i` is a position in the route and `j` is one in the answer.
import ../alignment { Alignment, Row }
import ../branch { worth_on }
import ../early_start { as_marked, locate_spec }
import ../journey { Journey }
import ../landmarks { Landmark }
import ../marks { is_out_of_order }
import ../recall { Recalled }
import ./alignments { are_aligned, is_on_route, taken_before }
import ./early_starts {
  early_start_loses_one_line, moving_keeps_the_lines, moving_keeps_the_places, moving_loses_nothing,
  omitting_is_not_early,
}
import ./omissions { only_omits }
import ./worth {
  best_from, best_without_a_line, full_only_if_omits, places_in, places_on, worth_of,
}

// The answer leaves things out of the journey, and may give its first limit before the origin.
pub spec fn only_omits_from(journey: Journey, answer: [Recalled]) -> Bool {
  only_omits(journey.landmarks, answer, 0, 0)
    or only_omits(journey.landmarks, as_marked(journey.landmarks, answer), 0, 0)
}

pub spec fn is_full_if_omits(journey: Journey, answer: [Recalled]) -> Bool {
  worth = worth_on(journey, answer)
  if only_omits_from(journey, answer) {
    worth.places == places_in(answer) and worth.credit == answer.size
  } else {
    worth.places <= places_in(answer) and worth.credit < answer.size
  }
}

pub proof fn full_if_omits(journey: Journey, answer: [Recalled]) {
  claim is_full_if_omits(journey, answer)

  full_only_if_omits(journey.landmarks, as_marked(journey.landmarks, answer), 0, 0)
  moving_keeps_the_lines(journey.landmarks, answer)
  omitting_is_not_early(journey.landmarks, answer)
}

// Each line that could mean a place on the route is aligned with one.
pub spec fn has_places_in_order(rows: [Row], route: [Landmark], answer: [Recalled]) -> Bool {
  every row in rows {
    if row.step is :extra and answer.get(row.answer_at) is some(line) {
      not is_on_route(route, line)
    }
  }
}

// No other place can be aligned in the forgotten one's stead, so the limits stay where they were.
pub proof fn loses_one_point(journey: Journey, answer: [Recalled], before: Alignment, gone: Int) {
  require before.route == journey.landmarks, before.answer == as_marked(journey.landmarks, answer)
  require has_places_in_order(before.rows, before.route, before.answer), 0 <= gone < answer.size
  claim worth_on(journey, answer.without(gone)).credit >= before.fit.credit - 1
  claim aligns_every_place(journey, answer.without(gone))

  spec route = journey.landmarks
  spec left = answer.without(gone)
  aligned_places_are_all(before.rows, route, before.answer, before.rows.size)
  aligns_only_its_places(route, as_marked(journey.landmarks, left), 0, 0)
  moving_keeps_the_places(journey, answer)
  moving_keeps_the_places(journey, left)
  prove places_on(route, answer) == places_on(route, left) + Int(is_on_route(route, answer[gone]))
  if locate_spec(route, answer) is some((limit, start)) {
    early_start_loses_one_line(journey, answer, limit, start, gone)
  } else {
    best_without_a_line(route, answer, gone, 0, 0)
    moving_loses_nothing(journey, left)
  }
}

pub spec fn aligns_every_place(journey: Journey, answer: [Recalled]) -> Bool {
  worth_on(journey, answer).places
    == places_on(journey.landmarks, as_marked(journey.landmarks, answer))
}

// So the journey isn't passed over afterward.
pub proof fn stays_in_order(journey: Journey, answer: [Recalled], after: Alignment) {
  require after.route == journey.landmarks, after.answer == as_marked(journey.landmarks, answer)
  require aligns_every_place(journey, answer)
  claim every row in after.rows { not is_out_of_order(after, row) }

  aligned_places_are_all(after.rows, after.route, after.answer, after.rows.size)
}

proof fn aligned_places_are_all(rows: [Row], route: [Landmark], answer: [Recalled], count: Int) {
  require are_aligned(rows, route, answer), 0 <= count <= rows.size

  spec aligned = worth_of(rows[..count], route).places
  spec written = places_on(route, answer[..taken_before(rows, count).1])
  claim aligned <= written
  claim (aligned == written) == has_places_in_order(rows[..count], route, answer)

  if count > 0 { aligned_places_are_all(rows, route, answer, count - 1) }
}

proof fn aligns_only_its_places(route: [Landmark], answer: [Recalled], i: Int, j: Int) {
  require 0 <= i <= route.size, 0 <= j <= answer.size
  decreases (route.size - i, answer.size - j)
  claim best_from(route, answer, i, j).places <= places_on(route, answer[j..])

  if i < route.size {
    aligns_only_its_places(route, answer, i + 1, j)
    if j < answer.size {
      aligns_only_its_places(route, answer, i, j + 1)
      aligns_only_its_places(route, answer, i + 1, j + 1)
    }
  }
}
