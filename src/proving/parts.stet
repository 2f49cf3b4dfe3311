// Shows, for the claims, that an answer which is right for a whole route is right for any part of
// it. Nothing here runs. Throughout, `i` is a position in the part and `j` is one in the answer.
import ../branch { as_marked, starts_early, worth_on }
import ../journey { Journey }
import ../landmarks { Landmark }
import ../limits { last_limit_spec, past_first_limit_spec, written_limit_spec }
import ../recall { Recalled }
import ./alignments { can_pair, is_on_route }
import ./dangers { most_danger }
import ./omissions { is_right }
import ./worth { best_from }

// Every line is right, and no name could also mean another place of the route.
pub spec fn is_right_for(route: [Landmark], answer: [Recalled]) -> Bool {
  answer.size == route.size
    and (every at, line in answer { is_right(route[at], line) and not line.is_superseded })
    and every at, line in answer {
      every other, charted in route {
        if charted is :place(_) and other != at { not can_pair(charted, line) }
      }
    }
}

// The part is `route[start..=end]`, with the limit in force just after its start.
pub spec fn is_part_of(route: [Landmark], part: [Landmark], start: Int, end: Int) -> Bool {
  dropped = max(start - 1, 0)
  0 <= start < end < route.size
    and part.size == end + 1 - dropped
    and part is [:place(_), :speed(limit), .., :place(_)]
    and part[0] == route[start]
    and limit == last_limit_spec(route, max(start, past_first_limit_spec()))
    and every i in 2..part.size { part[i] == route[i + dropped] }
}

pub proof fn is_right_on_a_part(
  route: [Landmark],
  answer: [Recalled],
  journey: Journey,
  start: Int,
  end: Int,
) {
  require route is [:place(_), :speed(_), ..], is_right_for(route, answer)
  require is_part_of(route, journey.landmarks, start, end)
  claim worth_on(journey, answer).credit == journey.landmarks.size
  claim most_danger(journey.landmarks, as_marked(journey, answer), 0, 0) == 0

  spec part = journey.landmarks
  spec marked = as_marked(journey, answer)
  prove is_on_route(part, answer[start])
  if start > 0 {
    spec limit = last_limit_before(route, start)
    prove every j in 0..start { not is_on_route(part, answer[j]) }
    prove starts_early(part, answer, limit, start)
    no_limit_before(marked, limit, start)
    prove has_run(part, marked, start - 1)
  }

  run_is_best(part, marked, max(start - 1, 0), 0, 0)
}

spec fn last_limit_before(route: [Landmark], at: Int) -> Int {
  require route is [_, :speed(_), ..], 2 <= at <= route.size
  decreases at
  claim 1 <= result < at and route[result] is :speed(limit) and limit == last_limit_spec(route, at)
  claim every later in result + 1..at { route[later] is :place(_) }

  if route[at - 1] is :speed(_) { at - 1 } else { last_limit_before(route, at - 1) }
}

proof fn no_limit_before(answer: [Recalled], superseded: Int, j: Int) {
  require 0 <= superseded <= j <= answer.size,
    superseded == 0 or answer[superseded - 1].is_superseded
  require every at in superseded..j { answer[at].written is :place(_) }
  decreases j
  claim written_limit_spec(answer, j) is none

  if j > superseded { no_limit_before(answer, superseded, j - 1) }
}

// From `answer[from]` on, the lines are right for the whole part. No limit holds before them, and
// no other line could mean either end.
spec fn has_run(part: [Landmark], answer: [Recalled], from: Int) -> Bool {
  part is [:place(_), :speed(_), .., :place(_)]
    and 0 <= from <= answer.size - part.size
    and (every i, charted in part {
      is_right(charted, answer[from + i]) and not answer[from + i].is_superseded
    })
    and written_limit_spec(answer, from + 1) is none
    and (every j in 0..from { not can_pair(part[0], answer[j]) })
    and every j in from + part.size..answer.size { not can_pair(part[part.size - 1], answer[j]) }
}

// Only the alignment along the run earns every point, and it's never too fast.
proof fn run_is_best(part: [Landmark], answer: [Recalled], from: Int, i: Int, j: Int) {
  require has_run(part, answer, from), 0 <= i <= part.size, 0 <= j <= answer.size
  decreases (part.size - i, answer.size - j)

  spec best = best_from(part, answer, i, j)
  spec places = part[i..].count(charted => charted is :place(_))
  claim best.places <= places and best.credit <= part.size - i
  claim if j > from + i and i < part.size { best.credit < part.size - i }
  claim if j == from + i or (i == 0 and j < from) {
    best.places == places and best.credit == part.size - i and most_danger(part, answer, i, j) == 0
  }

  if i < part.size {
    if i > 0 { run_has_the_limits(part, answer, from, i) }
    run_is_best(part, answer, from, i + 1, j)
    if j < answer.size {
      run_is_best(part, answer, from, i, j + 1)
      run_is_best(part, answer, from, i + 1, j + 1)
    }
  }
}

proof fn run_has_the_limits(part: [Landmark], answer: [Recalled], from: Int, i: Int) {
  require has_run(part, answer, from), 1 <= i <= part.size
  decreases i
  claim written_limit_spec(answer, from + i) == last_limit_spec(part, i)

  if i > 1 { run_has_the_limits(part, answer, from, i - 1) }
}
