// Shows, for the claims, how much an answer can lose on one route when a line is left out of it.
// Nothing here runs. Throughout, `i` is a position in the route and `j` is one in the answer.
import ../alignment { Alignment, Row }
import ../branch { as_marked, early_start, fits_as_well, starts_early, worth_on }
import ../journey { Journey }
import ../landmarks { Landmark }
import ../marks { is_out_of_order }
import ../recall { Recalled }
import ./alignments { are_aligned, can_pair, is_on_route, taken_before }
import ./worth { Worth, best_from, best_without_a_line, worth_of }

// Each line that could mean a place on the route is aligned with one.
pub spec fn has_places_in_order(rows: [Row], route: [Landmark], answer: [Recalled]) -> Bool {
  every row in rows {
    if row.step is :extra and answer.get(row.answer_at) is some(line) {
      not is_on_route(route, line)
    }
  }
}

// No other place can be aligned in the forgotten one's stead, so the limits stay where they were.
pub proof fn loses_one_point(journey: Journey, answer: [Recalled], before: Alignment, gone: Int) {
  require before.route == journey.landmarks, before.answer == as_marked(journey, answer)
  require has_places_in_order(before.rows, before.route, before.answer), 0 <= gone < answer.size
  claim worth_on(journey, answer.without(gone)).credit >= before.fit.credit - 1
  claim aligns_every_place(journey, answer.without(gone))

  spec route = journey.landmarks
  spec left = answer.without(gone)
  aligned_places_are_all(before.rows, route, before.answer, before.rows.size)
  aligns_only_its_places(route, as_marked(journey, left), 0, 0)
  moving_keeps_the_places(journey, answer)
  moving_keeps_the_places(journey, left)
  prove places_on(route, answer) == places_on(route, left) + Int(is_on_route(route, answer[gone]))
  if early_start(route, answer) is some((limit, start)) {
    early_start_loses_one_line(journey, answer, limit, start, gone)
  } else {
    best_without_a_line(route, answer, gone, 0, 0)
    moving_loses_nothing(journey, left)
  }
}

pub spec fn aligns_every_place(journey: Journey, answer: [Recalled]) -> Bool {
  worth_on(journey, answer).places == places_on(journey.landmarks, as_marked(journey, answer))
}

// So the journey isn't passed over afterward.
pub proof fn stays_in_order(journey: Journey, answer: [Recalled], after: Alignment) {
  require after.route == journey.landmarks, after.answer == as_marked(journey, answer)
  require aligns_every_place(journey, answer)
  claim every row in after.rows { not is_out_of_order(after, row) }

  aligned_places_are_all(after.rows, after.route, after.answer, after.rows.size)
}

// What's left fits as well as the whole answer did, but for the line that's gone.
spec fn loses_one_line(after: Worth, before: Worth, was_on_route: Bool) -> Bool {
  fits_as_well(after.plus(Worth { places: Int(was_on_route), credit: 1 }), before)
}

// Once the limit is moved, the origin is at `start - 1`, and nothing before it counts.
proof fn early_start_loses_one_line(
  journey: Journey,
  answer: [Recalled],
  limit: Int,
  start: Int,
  gone: Int,
) {
  require starts_early(journey.landmarks, answer, limit, start), 0 <= gone < answer.size
  claim loses_one_line(
    worth_on(journey, answer.without(gone)),
    worth_on(journey, answer),
    is_on_route(journey.landmarks, answer[gone]),
  )

  spec route = journey.landmarks
  spec left = answer.without(gone)
  spec marked = as_marked(journey, answer)
  spec marked_left = as_marked(journey, left)
  moves_the_limit(journey, answer, limit, start)
  early_lines_add_nothing(route, marked, start - 1, 0, 0)
  if gone > start {
    moves_the_limit(journey, left, limit, start)
    best_without_a_line(route, marked, gone, 0, start - 1)
    shorter_fits_no_better(route, marked_left, marked.without(gone), start - 1, start - 1, start)
  } else if gone == start {
    best_without_a_line(route, marked, start - 1, 0, start - 1)
    shorter_fits_no_better(route, left, marked.without(start - 1), start - 1, limit, start)
    moving_loses_nothing(journey, left)
  } else if gone == limit {
    best_without_a_line(route, marked, start, 0, start - 1)
    shorter_fits_no_better(route, left, marked.without(start), start - 1, start - 1, start)
  } else {
    shorter_fits_no_better(route, marked_left, marked, start - 1, start - 2, start - 1)
  }
}

spec fn places_on(route: [Landmark], answer: [Recalled]) -> Int {
  answer.count(line => is_on_route(route, line))
}

proof fn aligned_places_are_all(rows: [Row], route: [Landmark], answer: [Recalled], count: Int) {
  require are_aligned(rows, route, answer), 0 <= count <= rows.size

  spec aligned = worth_of(rows[..count], route).places
  spec written = places_on(route, answer[..taken_before(rows, count).1])
  claim aligned <= written
  claim (aligned == written) == has_places_in_order(rows[..count], route, answer)

  if count > 0 { aligned_places_are_all(rows, route, answer, count - 1) }
}

proof fn aligns_only_its_places(route: [Landmark], answer: [Recalled], i: Int, j: Int) {
  require 0 <= i <= route.size, 0 <= j <= answer.size
  decreases (route.size - i, answer.size - j)
  claim best_from(route, answer, i, j).places <= places_on(route, answer[j..])

  if i < route.size {
    aligns_only_its_places(route, answer, i + 1, j)
    if j < answer.size {
      aligns_only_its_places(route, answer, i, j + 1)
      aligns_only_its_places(route, answer, i + 1, j + 1)
    }
  }
}

// Says where each line is, once the limit has been moved.
pub proof fn moves_the_limit(journey: Journey, answer: [Recalled], limit: Int, start: Int) {
  require starts_early(journey.landmarks, answer, limit, start)

  spec marked = as_marked(journey, answer)
  claim marked.size == answer.size
  claim marked[start - 1] == answer[start]
  claim marked[start] == Recalled { ..answer[limit], is_moved: true }
  claim every at in start + 1..answer.size { marked[at] == answer[at] }
  claim every at in 0..start - 1 { not is_on_route(journey.landmarks, marked[at]) }
}

proof fn moving_keeps_the_places(journey: Journey, answer: [Recalled]) {
  claim places_on(journey.landmarks, as_marked(journey, answer))
    == places_on(journey.landmarks, answer)

  if early_start(journey.landmarks, answer) is some((limit, start)) {
    spec marked = as_marked(journey, answer)
    moves_the_limit(journey, answer, limit, start)
    prove places_on(journey.landmarks, marked[..start - 1]) == 0
    prove places_on(journey.landmarks, answer[..start]) == 0
    prove marked == marked[..start - 1] + [answer[start], marked[start]] + answer[start + 1..]
    prove answer == answer[..start] + [answer[start]] + answer[start + 1..]
  }
}

// Forgetting a line may leave a limit before the origin, which is then moved.
proof fn moving_loses_nothing(journey: Journey, answer: [Recalled]) {
  claim fits_as_well(worth_on(journey, answer), best_from(journey.landmarks, answer, 0, 0))

  if early_start(journey.landmarks, answer) is some((limit, start)) {
    spec marked = as_marked(journey, answer)
    early_lines_add_nothing(journey.landmarks, answer, start, 0, 0)
    shorter_fits_no_better(journey.landmarks, marked, answer, start, start - 1, start + 1)
  }
}

// To align a limit from before the origin would cost a place.
proof fn early_lines_add_nothing(
  route: [Landmark],
  answer: [Recalled],
  start: Int,
  i: Int,
  j: Int,
) {
  require 0 <= i <= route.size,
    0 <= j <= start < answer.size,
    route.size > 0,
    answer[start].written is :place(_)
  require every at, charted in route { can_pair(charted, answer[start]) == (at == 0) }
  require every at in 0..start { not is_on_route(route, answer[at]) }
  decreases (route.size - i, start - j)
  claim fits_as_well(best_from(route, answer, 0, start), best_from(route, answer, i, j))
  claim i == 0
    or best_from(route, answer, i, j).places <= best_from(route, answer, i, start + 1).places
  claim i == 0 or best_from(route, answer, i, j).places < best_from(route, answer, 0, start).places

  if i < route.size {
    early_lines_add_nothing(route, answer, start, i + 1, j)
    if j < start {
      early_lines_add_nothing(route, answer, start, i, j + 1)
      early_lines_add_nothing(route, answer, start, i + 1, j + 1)
    }
  }

  if i > 0 { fewer_landmarks(route, answer, i, start + 1) }
}

// The later in the route an alignment begins, the fewer places it can have.
proof fn fewer_landmarks(route: [Landmark], answer: [Recalled], i: Int, j: Int) {
  require 1 <= i <= route.size
  decreases i
  claim best_from(route, answer, i, j).places <= best_from(route, answer, 1, j).places

  if i > 1 { fewer_landmarks(route, answer, i - 1, j) }
}

// From `fewer[from]` on, its lines are `more[first]` and then `more[rest..]`.
spec fn is_drawn_from(
  more: [Recalled],
  fewer: [Recalled],
  from: Int,
  first: Int,
  rest: Int,
) -> Bool {
  0 <= from < fewer.size
    and 0 <= first < rest
    and more.size - rest == fewer.size - from - 1
    and reads_alike(fewer[from], more[first])
    and every at in from + 1..fewer.size { reads_alike(fewer[at], more[at - from - 1 + rest]) }
}

spec fn reads_alike(one: Recalled, other: Recalled) -> Bool {
  one.written == other.written and one.meanings == other.meanings
}

proof fn shorter_fits_no_better(
  route: [Landmark],
  more: [Recalled],
  fewer: [Recalled],
  from: Int,
  first: Int,
  rest: Int,
) {
  require is_drawn_from(more, fewer, from, first, rest)
  claim fits_as_well(best_from(route, more, 0, 0), best_from(route, fewer, 0, from))

  more_lines_fit_as_well(route, more, fewer, from, first, rest, 0, 0, from)
}

// Here `j` is a position in `more`, and `k` is one in `fewer`.
proof fn more_lines_fit_as_well(
  route: [Landmark],
  more: [Recalled],
  fewer: [Recalled],
  from: Int,
  first: Int,
  rest: Int,
  i: Int,
  j: Int,
  k: Int,
) {
  require is_drawn_from(more, fewer, from, first, rest), from <= k <= fewer.size
  require 0 <= i <= route.size, 0 <= j <= if k == from { first } else { k - from - 1 + rest }
  decreases (route.size - i, more.size - j)
  claim fits_as_well(best_from(route, more, i, j), best_from(route, fewer, i, k))

  if i < route.size {
    if j < (if k == from { first } else { k - from - 1 + rest }) {
      more_lines_fit_as_well(route, more, fewer, from, first, rest, i, j + 1, k)
    } else {
      more_lines_fit_as_well(route, more, fewer, from, first, rest, i + 1, j, k)
      if k < fewer.size {
        more_lines_fit_as_well(route, more, fewer, from, first, rest, i, j + 1, k + 1)
        more_lines_fit_as_well(route, more, fewer, from, first, rest, i + 1, j + 1, k + 1)
      }
    }
  }
}
