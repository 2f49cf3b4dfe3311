// A trainee starts early if they write a limit before the journey's origin, with no other place of
// the journey before that. A chart gives a route's first limit after its origin, so the last of
// those limits is moved there. It holds from the journey's first limit until the next that's
// written, whichever speed change it's paired with. The limits before it are never compared.
//
// What's proved of this is in proving/early_starts.stet.
import ./landmarks { Landmark, Speed }
import ./limits { is_past_first_limit, is_past_first_limit_spec }
import ./recall { Recalled, compare }
import ./proving/alignments { can_pair, is_on_route }

// The last limit from before the origin, and its position in the answer once it's been moved.
pub data EarlyStart { limit: Speed, moved_to: Size }

// Returns the answer in the order in which it's marked on this route, and any early start.
pub fn arrange(route: [Landmark], answer: [Recalled]) -> (List<Recalled>, EarlyStart?) {
  claim result.0 == as_marked(route, answer) and is_start_of(result.1, route, answer)

  (limit_at, start) = locate(route, answer) else return (answer, none)
  :speed(limit) = answer[limit_at].written else panic("an early start has a limit")
  lines = answer[..limit_at] + answer[limit_at + 1..start + 1] + [answer[limit_at]]
  (lines + answer[start + 1..], EarlyStart { limit, moved_to: start })
}

// Returns the positions of the last limit before the origin, and of the origin.
fn locate(route: [Landmark], answer: [Recalled]) -> (Size, Size)? {
  claim result == locate_spec(route, answer)

  start = try answer.find_where(line => line.could_mean_any(route))
  limit_at = try answer[..start].find_last_where(line => line.is_limit())
  if names_origin(answer[start], route) { (limit_at, start) } else { none }
}

// The line could mean the origin, and nothing else on this route. What it could mean on other
// routes doesn't matter, since they may have their own spelling of the same place.
fn names_origin(line: Recalled, route: [Landmark]) -> Bool {
  route.find_last_where(charted => compare(charted, line) is not none) == 0
}

// Until the moved line is passed, it's the early start that decides the trainee's limit, and not
// the lines so far.
pub fn EarlyStart.decides(self, answer_at: Size) -> Bool { answer_at <= @moved_to }

// Returns that limit, on the way to `route[route_at]`.
pub fn EarlyStart.believed_limit(self, route_at: Size) -> Speed? {
  if is_past_first_limit(route_at) { @limit } else { none }
}

// The rest of this file specifies the functions above. In each, `i` is a position in the route and
// `j` is one in the answer.

// `answer[start]` is the origin, and no place of the route comes before it. `answer[limit]` is the
// last limit that does.
pub spec fn starts_early(route: [Landmark], answer: [Recalled], limit: Int, start: Int) -> Bool {
  0 <= limit < start < answer.size
    and is_on_route(route, answer[start])
    and (every at, charted in route { can_pair(charted, answer[start]) == (at == 0) })
    and (every at in 0..start { not is_on_route(route, answer[at]) })
    and (every at in limit..start { (answer[at].written is :speed(_)) == (at == limit) })
}

// Returns the positions of that limit and of the origin, if the answer starts early.
pub spec fn locate_spec(route: [Landmark], answer: [Recalled]) -> (Int, Int)? {
  claim if result is some((limit, start)) { starts_early(route, answer, limit, start) }

  start = try answer.find_where(line => is_on_route(route, line))
  limit = try answer[..start].find_last_where(line => line.written is :speed(_))
  is_origin = every at, charted in route { can_pair(charted, answer[start]) == (at == 0) }
  if is_origin { (limit, start) } else { none }
}

// The answer as it was written, unless it starts early. Then the last limit before the origin is
// moved just after it.
pub spec fn as_marked(route: [Landmark], answer: [Recalled]) -> [Recalled] {
  (limit, start) = locate_spec(route, answer) else return answer
  answer[..limit] + answer[limit + 1..start + 1] + [answer[limit]] + answer[start + 1..]
}

// `early` is the early start of the answer as it was written, or none if it has none.
pub spec fn is_start_of(early: EarlyStart?, route: [Landmark], answer: [Recalled]) -> Bool {
  (limit, start) = locate_spec(route, answer) else return early is none
  early is some(found) and found.moved_to == start and answer[limit].written == :speed(found.limit)
}

// The answer as it's marked has the early start's limit, where that was moved to.
pub spec fn is_written_in(early: EarlyStart?, marked: [Recalled]) -> Bool {
  found = early else return true
  found.moved_to < marked.size and marked[found.moved_to].written == :speed(found.limit)
}

pub spec fn EarlyStart.decides_spec(self, j: Int) -> Bool { j <= @moved_to }

pub spec fn EarlyStart.believed_limit_spec(self, i: Int) -> Speed? {
  if is_past_first_limit_spec(i) { @limit } else { none }
}
