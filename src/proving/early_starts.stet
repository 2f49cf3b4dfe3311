// Proves what an early start does to an answer: its limit is compared, and moving that limit costs
// nothing. Nothing here runs. Throughout, `i` is a position in the route and `j` is one in the
// answer.
import ../branch { identify, worth_on }
import ../early_start { as_marked, locate_spec, starts_early }
import ../journey { Journey }
import ../landmarks { Landmark, Speed }
import ../limits {
  charted_limit_spec, is_past_first_limit_spec, last_limit_spec, written_limit_spec,
}
import ../recall { Recalled }
import ../revision
import ./alignments { can_pair, is_on_route }
import ./omissions { only_omits }
import ./worth { Worth, best_from, best_without_a_line, fits_as_well, places_in, places_on }

// A trainee who starts early keeps their last limit from the journey's first limit until they write
// another, and is told wherever it's too high. It's looked up here in the answer as it was written.
pub proof fn an_early_limit_is_compared(journeys: [Journey], answer: [Recalled], requested: Size?) {
  claim if identify(journeys, answer, requested) returns described
      and revision.list(described.alignment, described.journey.whole_route) returns items
      and locate_spec(described.journey.landmarks, answer) is some((early, start))
      and answer[early].written is :speed(speed) {
    every row in described.alignment.rows {
      if is_past_first_limit_spec(row.route_at)
          and (every at in start + 1..row.answer_at { answer[at].written is :place(_) })
          and charted_limit_spec(described.journey.landmarks, row.route_at) is some(limit)
          and speed > limit {
        any item in items { item.says_too_fast(limit, speed) }
      }
    }
  }

  if identify(journeys, answer, requested) returns described
      and locate_spec(described.journey.landmarks, answer) is some((early, start))
      and answer[early].written is :speed(speed) {
    aligned = described.alignment
    prove every at, row in aligned.rows {
      if is_past_first_limit_spec(row.route_at)
          and every j in start + 1..row.answer_at { answer[j].written is :place(_) } {
        aligned.believed_limit_spec(at) == speed
          and aligned.charted_limit_spec(at) == charted_limit_spec(aligned.route, row.route_at)
      }
    } by {
      moves_the_limit(described.journey, answer, early, start)
      early_limit_holds(aligned.answer, start, speed, row.answer_at)
    }
  }
}

// `marked[start]` is the limit that was moved.
proof fn early_limit_holds(marked: [Recalled], start: Int, speed: Speed, j: Int) {
  require 0 <= start < marked.size, 0 <= j <= marked.size, marked[start].written == :speed(speed)
  require every at in start + 1..j { marked[at].written is :place(_) }
  decreases j
  claim if j > start { written_limit_spec(marked, j) == speed }

  if j > start + 1 { early_limit_holds(marked, start, speed, j - 1) }
}

// Says where each line is, once the limit has been moved.
pub proof fn moves_the_limit(journey: Journey, answer: [Recalled], limit: Int, start: Int) {
  require starts_early(journey.landmarks, answer, limit, start)

  spec marked = as_marked(journey.landmarks, answer)
  claim marked.size == answer.size
  claim marked[start - 1] == answer[start]
  claim marked[start] == answer[limit]
  claim every at in start + 1..answer.size { marked[at] == answer[at] }
  claim every at in 0..start - 1 { not is_on_route(journey.landmarks, marked[at]) }
}

pub proof fn moving_keeps_the_lines(route: [Landmark], answer: [Recalled]) {
  spec marked = as_marked(route, answer)
  claim marked.size == answer.size and places_in(marked) == places_in(answer)

  if locate_spec(route, answer) is some((limit, start)) {
    spec before = places_in(answer[..limit])
    spec between = places_in(answer[limit + 1..start + 1])
    spec after = places_in(answer[start + 1..])
    prove places_in(answer[..limit + 1]) == before
    prove places_in(answer[..start + 1]) == before + between
    prove places_in(answer) == before + between + after
    prove places_in([answer[limit]]) == 0
    prove places_in(marked) == before + between + after
  }
}

// An answer that only omits never has its lines moved, since its origin would be out of order.
pub proof fn omitting_is_not_early(route: [Landmark], answer: [Recalled]) {
  claim if only_omits(route, answer, 0, 0) { as_marked(route, answer) == answer }

  if locate_spec(route, answer) is some((_, start)) {
    origin_is_out_of_order(route, answer, start, 0, 0)
  }
}

proof fn origin_is_out_of_order(route: [Landmark], answer: [Recalled], start: Int, i: Int, j: Int) {
  require 0 < start < answer.size, 0 <= i <= route.size, 0 <= j <= start, i > 0 or j == 0
  require every at in 1..route.size { not can_pair(route[at], answer[start]) }
  decreases route.size - i
  claim not only_omits(route, answer, i, j)

  if i < route.size {
    origin_is_out_of_order(route, answer, start, i + 1, j)
    if j < start { origin_is_out_of_order(route, answer, start, i + 1, j + 1) }
  }
}

// An answer for a whole route starts early on a part of it, with the limit at this position.
pub spec fn last_limit_before(route: [Landmark], at: Int) -> Int {
  require route is [_, :speed(_), ..], 2 <= at <= route.size
  decreases at
  claim 1 <= result < at and route[result] is :speed(limit) and limit == last_limit_spec(route, at)
  claim every later in result + 1..at { route[later] is :place(_) }

  if route[at - 1] is :speed(_) { at - 1 } else { last_limit_before(route, at - 1) }
}

// The rest of this file is for forgetting.stet. It shows that an answer which starts early loses no
// more than any other when a line is left out.

// What's left fits as well as the whole answer did, but for the line that's gone.
spec fn loses_one_line(after: Worth, before: Worth, was_on_route: Bool) -> Bool {
  fits_as_well(after.plus(Worth { places: Int(was_on_route), credit: 1 }), before)
}

// Once the limit is moved, the origin is at `start - 1`, and nothing before it counts.
pub proof fn early_start_loses_one_line(
  journey: Journey,
  answer: [Recalled],
  limit: Int,
  start: Int,
  gone: Int,
) {
  require starts_early(journey.landmarks, answer, limit, start), 0 <= gone < answer.size
  claim loses_one_line(
    worth_on(journey, answer.without(gone)),
    worth_on(journey, answer),
    is_on_route(journey.landmarks, answer[gone]),
  )

  spec route = journey.landmarks
  spec left = answer.without(gone)
  spec marked = as_marked(journey.landmarks, answer)
  spec marked_left = as_marked(journey.landmarks, left)
  moves_the_limit(journey, answer, limit, start)
  early_lines_add_nothing(route, marked, start - 1, 0, 0)
  if gone > start {
    moves_the_limit(journey, left, limit, start)
    best_without_a_line(route, marked, gone, 0, start - 1)
  } else if gone == start {
    best_without_a_line(route, marked, start - 1, 0, start - 1)
    shorter_fits_no_better(route, left, marked.without(start - 1), start - 1, limit, start)
    moving_loses_nothing(journey, left)
  } else if gone == limit {
    best_without_a_line(route, marked, start, 0, start - 1)
    shorter_fits_no_better(route, left, marked.without(start), start - 1, start - 1, start)
  } else {
    shorter_fits_no_better(route, marked_left, marked, start - 1, start - 2, start - 1)
  }
}

pub proof fn moving_keeps_the_places(journey: Journey, answer: [Recalled]) {
  claim places_on(journey.landmarks, as_marked(journey.landmarks, answer))
    == places_on(journey.landmarks, answer)

  if locate_spec(journey.landmarks, answer) is some((limit, start)) {
    spec marked = as_marked(journey.landmarks, answer)
    moves_the_limit(journey, answer, limit, start)
    prove places_on(journey.landmarks, marked[..start - 1]) == 0
    prove places_on(journey.landmarks, answer[..start]) == 0
    prove marked == marked[..start - 1] + [answer[start], marked[start]] + answer[start + 1..]
    prove answer == answer[..start] + [answer[start]] + answer[start + 1..]
  }
}

// Forgetting a line may leave a limit before the origin, which is then moved.
pub proof fn moving_loses_nothing(journey: Journey, answer: [Recalled]) {
  claim fits_as_well(worth_on(journey, answer), best_from(journey.landmarks, answer, 0, 0))

  if locate_spec(journey.landmarks, answer) is some((limit, start)) {
    spec marked = as_marked(journey.landmarks, answer)
    early_lines_add_nothing(journey.landmarks, answer, start, 0, 0)
    shorter_fits_no_better(journey.landmarks, marked, answer, start, start - 1, start + 1)
  }
}

// To align a limit from before the origin would cost a place.
proof fn early_lines_add_nothing(
  route: [Landmark],
  answer: [Recalled],
  start: Int,
  i: Int,
  j: Int,
) {
  require 0 <= i <= route.size,
    0 <= j <= start < answer.size,
    route.size > 0,
    answer[start].written is :place(_)
  require every at, charted in route { can_pair(charted, answer[start]) == (at == 0) }
  require every at in 0..start { not is_on_route(route, answer[at]) }
  decreases (route.size - i, start - j)
  claim fits_as_well(best_from(route, answer, 0, start), best_from(route, answer, i, j))
  claim i == 0
    or best_from(route, answer, i, j).places <= best_from(route, answer, i, start + 1).places
  claim i == 0 or best_from(route, answer, i, j).places < best_from(route, answer, 0, start).places

  if i < route.size {
    early_lines_add_nothing(route, answer, start, i + 1, j)
    if j < start {
      early_lines_add_nothing(route, answer, start, i, j + 1)
      early_lines_add_nothing(route, answer, start, i + 1, j + 1)
    }
  }

  if i > 0 { fewer_landmarks(route, answer, i, start + 1) }
}

// The later in the route an alignment begins, the fewer places it can have.
proof fn fewer_landmarks(route: [Landmark], answer: [Recalled], i: Int, j: Int) {
  require 1 <= i <= route.size
  decreases i
  claim best_from(route, answer, i, j).places <= best_from(route, answer, 1, j).places

  if i > 1 { fewer_landmarks(route, answer, i - 1, j) }
}

// From `fewer[from]` on, its lines are `more[first]` and then `more[rest..]`.
spec fn is_drawn_from(
  more: [Recalled],
  fewer: [Recalled],
  from: Int,
  first: Int,
  rest: Int,
) -> Bool {
  0 <= from < fewer.size
    and 0 <= first < rest
    and more.size - rest == fewer.size - from - 1
    and fewer[from] == more[first]
    and every at in from + 1..fewer.size { fewer[at] == more[at - from - 1 + rest] }
}

proof fn shorter_fits_no_better(
  route: [Landmark],
  more: [Recalled],
  fewer: [Recalled],
  from: Int,
  first: Int,
  rest: Int,
) {
  require is_drawn_from(more, fewer, from, first, rest)
  claim fits_as_well(best_from(route, more, 0, 0), best_from(route, fewer, 0, from))

  more_lines_fit_as_well(route, more, fewer, from, first, rest, 0, 0, from)
}

// Here `j` is a position in `more`, and `k` is one in `fewer`.
proof fn more_lines_fit_as_well(
  route: [Landmark],
  more: [Recalled],
  fewer: [Recalled],
  from: Int,
  first: Int,
  rest: Int,
  i: Int,
  j: Int,
  k: Int,
) {
  require is_drawn_from(more, fewer, from, first, rest), from <= k <= fewer.size
  require 0 <= i <= route.size, 0 <= j <= if k == from { first } else { k - from - 1 + rest }
  decreases (route.size - i, more.size - j)
  claim fits_as_well(best_from(route, more, i, j), best_from(route, fewer, i, k))

  if i < route.size {
    if j < (if k == from { first } else { k - from - 1 + rest }) {
      more_lines_fit_as_well(route, more, fewer, from, first, rest, i, j + 1, k)
    } else {
      more_lines_fit_as_well(route, more, fewer, from, first, rest, i + 1, j, k)
      if k < fewer.size {
        more_lines_fit_as_well(route, more, fewer, from, first, rest, i, j + 1, k + 1)
        more_lines_fit_as_well(route, more, fewer, from, first, rest, i + 1, j + 1, k + 1)
      }
    }
  }
}
