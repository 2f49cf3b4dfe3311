// Says which speed limit holds where, on the chart and in the trainee's mind, and compares the two.
// A function whose name ends in `_spec` never runs. It specifies what the rest of its name says.
import ./early_start { EarlyStart, is_written_in }
import ./landmarks { Landmark, Speed }
import ./recall { Recalled }

// A route gives its origin and then its first limit, so this is the first position past both.
pub const past_first_limit = 2

pub fn is_past_first_limit(route_at: Size) -> Bool { route_at >= past_first_limit }

// Returns the last limit that's given before `landmarks[at]`.
pub fn last_limit(landmarks: [Landmark], at: Size) -> Speed? {
  require at <= landmarks.size
  claim result == last_limit_spec(landmarks, at)

  for index in reverse 0..at {
    if landmarks[index] is :speed(limit) { return limit }
  }

  none
}

// Returns the chart's limit on the way to `route[at]`, or none if that's off either end of it.
// The first limit follows the origin in a chart, but holds from the origin itself.
pub fn charted_limit(route: [Landmark], at: Size) -> Speed? {
  claim result == charted_limit_spec(route, at)

  if 0 < at < route.size { last_limit(route, max(at, past_first_limit)) } else { none }
}

// The limits that a trainee believes in. Only `beliefs_in` makes one of these.
pub type Beliefs {
  written: List<Speed?>,  // the last that was written, on the way to each line and after them all
  pub readonly early: EarlyStart?,
}

pub fn beliefs_in(answer: [Recalled], early: EarlyStart?) -> Beliefs {
  claim result.are_of(answer) and result.early == early

  var written: List<Speed?> = [none]
  for at, line in answer {
    written.push(if line.written is :speed(limit) { limit } else { written[at] })
  }

  Beliefs { written, early }
}

// Returns the trainee's limit on the way to a row.
pub fn Beliefs.believed_limit(self, route_at: Size, answer_at: Size) -> Speed? {
  if @early is some(start) and start.decides(answer_at) { return start.believed_limit(route_at) }
  @written[answer_at]
}

// How the trainee's limit compares with the chart's.
pub type Verdict = right | too_fast | too_slow | no_limit

pub fn judge(believed: Speed?, limit: Speed) -> Verdict {
  match believed {
    none => :no_limit
    some(speed) if speed > limit => :too_fast
    some(speed) if speed < limit => :too_slow
    some(_) => :right
  }
}

// Returns how far the trainee's limit is above the chart's, or 0 if it isn't.
pub fn excess(believed: Speed?, limit: Speed?) -> Int {
  if believed is some(speed) and limit is some(allowed) { max(speed - allowed, 0) } else { 0 }
}

// The rest of this file specifies the functions above. In each, `i` is a position in the route and
// `j` is one in the answer.

pub spec fn past_first_limit_spec() -> Int { 2 }

pub spec fn is_past_first_limit_spec(i: Int) -> Bool { i >= past_first_limit_spec() }

// A speed change sets the limit, and any other landmark leaves it as it was.
pub spec fn last_limit_spec(landmarks: [Landmark], i: Int) -> Speed? {
  decreases i
  claim if result is some(limit) { landmarks.has(:speed(limit)) }

  latest = try landmarks.get(i - 1)
  if latest is :speed(limit) { limit } else { last_limit_spec(landmarks, i - 1) }
}

// The chart's limit on the way to `route[i]`. The first limit holds from the origin.
pub spec fn charted_limit_spec(route: [Landmark], i: Int) -> Speed? {
  if i <= 0 or i >= route.size { return none }
  last_limit_spec(route, max(i, past_first_limit_spec()))
}

// The last limit before `answer[j]`.
pub spec fn written_limit_spec(answer: [Recalled], j: Int) -> Speed? {
  decreases j
  claim if result is some(limit) {
    any line in answer { line.written == :speed(limit) }
  }

  latest = try answer.get(j - 1)
  if latest.written is :speed(limit) { limit } else { written_limit_spec(answer, j - 1) }
}

// The trainee's limit on the way to `route[i]` and `answer[j]`.
pub spec fn believed_limit_spec(answer: [Recalled], early: EarlyStart?, i: Int, j: Int) -> Speed? {
  claim if is_written_in(early, answer) and result is some(limit) {
    any line in answer { line.written == :speed(limit) }
  }

  if early is some(start) and start.decides_spec(j) { return start.believed_limit_spec(i) }
  written_limit_spec(answer, j)
}

pub spec fn Beliefs.are_of(self, answer: [Recalled]) -> Bool {
  @written.size == answer.size + 1
    and every j in 0..@written.size { @written[j] == written_limit_spec(answer, j) }
}

// How far the trainee's limit is above the chart's, or 0 if it isn't.
pub spec fn excess_spec(
  route: [Landmark],
  answer: [Recalled],
  early: EarlyStart?,
  i: Int,
  j: Int,
) -> Int {
  limit = charted_limit_spec(route, i) else return 0
  believed = believed_limit_spec(answer, early, i, j) else return 0
  max(believed - limit, 0)
}
