// Shows, for the claims, how much an answer can lose on one route when a line is left out of it.
// Nothing here runs. Throughout, `i` is a position in the route and `j` is one in the answer.
import ./alignment { Alignment, Row }
import ./branch { as_marked, fits_as_well, has_limit_before_origin, worth_on }
import ./journey { Journey }
import ./landmarks { Landmark }
import ./readings { are_aligned, is_on_route, taken_before }
import ./recall { Recalled }
import ./worth { best_from, best_without_a_line, worth_of }

// Each line that could mean a place on the route is aligned with one.
pub spec fn has_places_in_order(rows: [Row], route: [Landmark], answer: [Recalled]) -> Bool {
  every row in rows {
    if row.step is :extra and answer.get(row.answer_at) is some(line) {
      not is_on_route(route, line)
    }
  }
}

// No other place can be aligned in the forgotten one's stead, so the limits stay where they were.
pub proof fn loses_one_point(route: Journey, answer: [Recalled], before: Alignment, gone: Int) {
  require before.route == route.landmarks, before.answer == as_marked(route, answer)
  require has_places_in_order(before.rows, before.route, before.answer), 0 <= gone < answer.size
  claim worth_on(route, answer.without(gone)).credit >= before.fit.credit - 1

  spec left = answer.without(gone)
  spec is_moved = has_limit_before_origin(route.landmarks, answer)
  spec gone_at = if is_moved and gone < 2 { 1 - gone } else { gone }
  spec marked_left = before.answer.without(gone_at)
  prove marked_left == left or marked_left == as_marked(route, left)
  aligned_places_are_all(before.rows, before.route, before.answer, before.rows.size)
  best_without_a_line(before.route, before.answer, gone_at, 0, 0)
  moving_loses_nothing(route, left)
  aligns_only_its_places(route.landmarks, as_marked(route, left), 0, 0)
  prove places_on(route.landmarks, as_marked(route, left)) == places_on(route.landmarks, left)
  prove places_on(route.landmarks, marked_left) == places_on(route.landmarks, left)
}

spec fn places_on(route: [Landmark], answer: [Recalled]) -> Int {
  answer.count(line => is_on_route(route, line))
}

proof fn aligned_places_are_all(rows: [Row], route: [Landmark], answer: [Recalled], count: Int) {
  require are_aligned(rows, route, answer), has_places_in_order(rows, route, answer)
  require 0 <= count <= rows.size
  claim worth_of(rows[..count], route, answer).places
    == places_on(route, answer[..taken_before(rows, count).1])

  if count > 0 { aligned_places_are_all(rows, route, answer, count - 1) }
}

proof fn aligns_only_its_places(route: [Landmark], answer: [Recalled], i: Int, j: Int) {
  require 0 <= i <= route.size, 0 <= j <= answer.size
  decreases (route.size - i, answer.size - j)
  claim best_from(route, answer, i, j).places <= places_on(route, answer[j..])

  if i < route.size {
    aligns_only_its_places(route, answer, i + 1, j)
    if j < answer.size {
      aligns_only_its_places(route, answer, i, j + 1)
      aligns_only_its_places(route, answer, i + 1, j + 1)
    }
  }
}

// Forgetting a line may leave a limit just before the origin, which is then moved.
proof fn moving_loses_nothing(route: Journey, answer: [Recalled]) {
  claim fits_as_well(worth_on(route, answer), best_from(route.landmarks, answer, 0, 0))

  if has_limit_before_origin(route.landmarks, answer) {
    spec moved = as_marked(route, answer)
    limit_fits_after_origin(route.landmarks, answer, moved, 1)
    later_lines_fit_alike(route.landmarks, answer, moved, 0, 2)
    later_lines_fit_alike(route.landmarks, answer, moved, 1, 2)
    prove fits_as_well(
      best_from(route.landmarks, moved, 0, 0),
      best_from(route.landmarks, answer, 0, 1),
    )
  }
}

proof fn limit_fits_after_origin(route: [Landmark], answer: [Recalled], moved: [Recalled], i: Int) {
  require has_limit_before_origin(route, answer), moved == [answer[1], answer[0]] + answer[2..]
  require 1 <= i <= route.size
  decreases route.size - i
  claim fits_as_well(best_from(route, moved, i, 1), best_from(route, answer, i, 0))
  claim fits_as_well(best_from(route, moved, i, 2), best_from(route, answer, i, 1))

  if i < route.size {
    limit_fits_after_origin(route, answer, moved, i + 1)
    later_lines_fit_alike(route, answer, moved, i, 2)
  }
}

proof fn later_lines_fit_alike(
  route: [Landmark],
  answer: [Recalled],
  moved: [Recalled],
  i: Int,
  j: Int,
) {
  require moved.size == answer.size, 0 <= i <= route.size, 2 <= j <= answer.size
  require every at in 2..answer.size { moved[at] == answer[at] }
  decreases (route.size - i, answer.size - j)
  claim fits_as_well(best_from(route, moved, i, j), best_from(route, answer, i, j))

  if i < route.size {
    later_lines_fit_alike(route, answer, moved, i + 1, j)
    if j < answer.size {
      later_lines_fit_alike(route, answer, moved, i, j + 1)
      later_lines_fit_alike(route, answer, moved, i + 1, j + 1)
    }
  }
}
