// Shows, for the claims, that an answer which is right for a whole route is right for any part of
// it. Nothing here runs. Throughout, `i` is a position in the part and `j` is one in the answer.
import ../branch { worth_on }
import ../early_start { EarlyStart, as_marked, is_start_of, starts_early }
import ../journey { Journey }
import ../landmarks { Landmark }
import ../limits { believed_limit_spec, last_limit_spec, past_first_limit_spec }
import ../recall { Recalled }
import ./alignments { can_pair, is_on_route }
import ./dangers { most_danger }
import ./early_starts { last_limit_before }
import ./omissions { is_right }
import ./worth { best_from }

// Every line is right, and no name could also mean another place of the route.
pub spec fn is_right_for(route: [Landmark], answer: [Recalled]) -> Bool {
  answer.size == route.size
    and (every at, line in answer { is_right(route[at], line) })
    and every at, line in answer {
      every other, charted in route {
        if charted is :place(_) and other != at { not can_pair(charted, line) }
      }
    }
}

// The part is `route[start..=end]`, with the limit in force just after its start.
pub spec fn is_part_of(route: [Landmark], part: [Landmark], start: Int, end: Int) -> Bool {
  dropped = max(start - 1, 0)
  0 <= start < end < route.size
    and part.size == end + 1 - dropped
    and part is [:place(_), :speed(limit), .., :place(_)]
    and part[0] == route[start]
    and limit == last_limit_spec(route, max(start, past_first_limit_spec()))
    and every i in 2..part.size { part[i] == route[i + dropped] }
}

pub proof fn is_right_on_a_part(
  route: [Landmark],
  answer: [Recalled],
  journey: Journey,
  early: EarlyStart?,
  start: Int,
  end: Int,
) {
  require route is [:place(_), :speed(_), ..], is_right_for(route, answer)
  require is_part_of(route, journey.landmarks, start, end),
    is_start_of(early, journey.landmarks, answer)
  claim worth_on(journey, answer).credit == journey.landmarks.size
  claim most_danger(journey.landmarks, as_marked(journey.landmarks, answer), early, 0, 0) == 0

  spec part = journey.landmarks
  spec marked = as_marked(journey.landmarks, answer)
  prove is_on_route(part, answer[start])
  if start > 0 {
    spec limit = last_limit_before(route, start)
    prove every j in 0..start { not is_on_route(part, answer[j]) }
    prove starts_early(part, answer, limit, start)
    prove has_run(part, marked, early, start - 1)
  }

  run_is_best(part, marked, early, max(start - 1, 0), 0, 0)
}

// From `answer[from]` on, the lines are right for the whole part. They start the answer, or else
// follow an early start, and no other line could mean either end.
spec fn has_run(part: [Landmark], answer: [Recalled], early: EarlyStart?, from: Int) -> Bool {
  part is [:place(_), :speed(_), .., :place(_)]
    and 0 <= from <= answer.size - part.size
    and (every i, charted in part { is_right(charted, answer[from + i]) })
    and (if early is some(start) { start.moved_to == from + 1 } else { from == 0 })
    and (every j in 0..from { not can_pair(part[0], answer[j]) })
    and every j in from + part.size..answer.size { not can_pair(part[part.size - 1], answer[j]) }
}

// Only the alignment along the run earns every point, and it's never too fast.
proof fn run_is_best(
  part: [Landmark],
  answer: [Recalled],
  early: EarlyStart?,
  from: Int,
  i: Int,
  j: Int,
) {
  require has_run(part, answer, early, from), 0 <= i <= part.size, 0 <= j <= answer.size
  decreases (part.size - i, answer.size - j)

  spec best = best_from(part, answer, i, j)
  spec places = part[i..].count(charted => charted is :place(_))
  claim best.places <= places and best.credit <= part.size - i
  claim if j > from + i and i < part.size { best.credit < part.size - i }
  claim if j == from + i or (i == 0 and j < from) {
    best.places == places
      and best.credit == part.size - i
      and most_danger(part, answer, early, i, j) == 0
  }

  if i < part.size {
    if i > 0 { run_has_the_limits(part, answer, early, from, i) }
    run_is_best(part, answer, early, from, i + 1, j)
    if j < answer.size {
      run_is_best(part, answer, early, from, i, j + 1)
      run_is_best(part, answer, early, from, i + 1, j + 1)
    }
  }
}

proof fn run_has_the_limits(
  part: [Landmark],
  answer: [Recalled],
  early: EarlyStart?,
  from: Int,
  i: Int,
) {
  require has_run(part, answer, early, from), 1 <= i <= part.size
  decreases i
  claim believed_limit_spec(answer, early, i, from + i) == last_limit_spec(part, i)

  if i > 1 { run_has_the_limits(part, answer, early, from, i - 1) }
}
