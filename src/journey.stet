// Makes the journeys that a chart offers. An answer is marked on a journey as if it were a route.
import ./chart { Chart, Route, runs_end_to_end }
import ./landmarks { Landmark }
import ./limits { charted_limit, charted_limit_spec, last_limit_spec, past_first_limit }
import ./names { is_same_place }
import ./recall { Recalled, compare }

// `whole_route` has every landmark of the route that it's named after, whichever way they face.
pub data Journey { name: Text, landmarks: List<Landmark>, whole_route: List<Landmark> }

// The journey that the instructor set. Without a place, it runs to that end of the route.
pub data Request {
  from: Recalled? = none,
  to: Recalled? = none,
  is_back: Bool = false,
  branch: Text? = none,  // the name of the route to mark against, as the chart spells it
}

// If no journey is set, each route offers the whole of itself, outward.
pub fn Request.is_set(self) -> Bool { @from is not none or @to is not none or @is_back }

pub fn offered(chart: Chart, request: Request = Request {}) -> List<Journey> {
  // Each journey is the one that a route of the chart offers.
  claim every journey in result {
    any route in chart.routes { journey_on(route, request) == journey }
  }

  // If no journey is set, a route with no return signals is offered just as it's charted.
  claim every route in chart.routes {
    if not request.is_set() and route.return_signals.is_empty() {
      any journey in result {
        journey.name == route.name and journey.landmarks == route.landmarks
      }
    }
  }

  journeys = chart.routes.filter_map(route => journey_on(route, request))
  if request.is_set() { distinct(journeys, request.branch) } else { journeys }
}

// Identical journeys count once, under the name that's preferred, or else the first.
fn distinct(journeys: [Journey], preferred: Text?) -> List<Journey> {
  claim every journey in result { journeys.has(journey) }

  var kept = List<Journey>()
  for journey in journeys {
    match kept.find_where(earlier => are_identical(earlier.landmarks, journey.landmarks)) {
      some(at) => if journey.name == preferred { kept[at] = journey }
      none => kept.push(journey)
    }
  }

  kept
}

// Each route may have its own spelling of a place.
fn are_identical(one: [Landmark], other: [Landmark]) -> Bool {
  if one.size != other.size { return false }
  for at, landmark in one {
    if landmark == other[at] { continue }
    (:place(place), :place(other_place)) = (landmark, other[at]) else return false
    if not is_same_place(place, other_place) { return false }
  }

  true
}

pub fn journey_on(route: Route, request: Request) -> Journey? {
  // A journey has no place and no limit that its route doesn't have.
  claim if result is some(journey) {
    every landmark in journey.landmarks { route.landmarks.has(landmark) }
  }

  claim if not request.is_set() and route.return_signals.is_empty() {
    result is some(journey) and journey.name == route.name and journey.landmarks == route.landmarks
  }

  whole = travel(route, request.is_back)
  (start, end) = try request.ends_on(whole)
  Journey { name: route.name, landmarks: cut(whole, start, end), whole_route: route.landmarks }
}

// Returns the whole route, as a driver who's going that way meets it.
pub fn travel(route: Route, is_back: Bool) -> List<Landmark> {
  claim runs_end_to_end(result)

  passed = facing(route, is_back)
  if is_back { turn_round(passed) } else { passed }
}

// Leaves out the signals that face the other way. A route's two ends count both ways.
fn facing(route: Route, is_back: Bool) -> List<Landmark> {
  claim runs_end_to_end(result) and every landmark in result { route.landmarks.has(landmark) }
  claim if not is_back and route.return_signals.is_empty() { result == route.landmarks }

  // Each piece of track keeps its limit.
  claim every at in 1..route.landmarks.size {
    charted_limit_spec(result, met_before(route, is_back, at))
      == charted_limit_spec(route.landmarks, at)
  }

  last = route.landmarks.size - 1
  between = route.landmarks[1..last].filter(landmark => not route.faces_away(landmark, is_back))
  passed = [route.landmarks[0]] + between + [route.landmarks[last]]
  prove every at in 1..route.landmarks.size { is_met_alike(route, is_back, passed, at) } by {
    signals_change_no_limit(route, is_back, passed, at)
  }

  prove passed[1] == route.landmarks[1]
  prove every at in 2..last + 1 { 2 <= met_before(route, is_back, at) < passed.size }

  passed
}

// Each speed change stays where it is, and gives the limit of the track that used to lead to it.
// The route's first limit isn't a change, since it holds from the origin, so it has no place here.
fn turn_round(route: [Landmark]) -> List<Landmark> {
  require runs_end_to_end(route)
  claim runs_end_to_end(result) and result.size == route.size
  claim every landmark in result { route.has(landmark) }
  claim result[0] == route[route.size - 1] and result[route.size - 1] == route[0]
  claim every at in 2..route.size - 1 {
    if route[at] is :place(_) {
      result[route.size - at] == route[at]
    } else {
      result[route.size - at] is :speed(_)
    }
  }

  // Each piece of track keeps its limit.
  claim every at in 2..route.size {
    charted_limit_spec(result, route.size + 1 - at) == charted_limit_spec(route, at)
  }

  last = route.size - 1
  var back: List<Landmark> = [route[last], speed_line_for(route, last)]
  for at in reverse 2..last {
    invariant back.size == route.size + 1 - at
    invariant every passed in at..route.size {
      last_limit_spec(back, route.size + 1 - passed) == charted_limit_spec(route, passed)
    }

    back.push(if route[at] is :speed(_) { speed_line_for(route, at) } else { route[at] })
  }

  back + [route[0]]
}

// Returns where the journey starts and ends, if the route has both in order, with track between.
pub fn Request.ends_on(self, route: [Landmark]) -> (Size, Size)? {
  start = if @from is some(place) { try position_of(place, route) } else { 0 }
  end = if @to is some(place) { try position_of(place, route) } else { route.size - 1 }
  if start < end { (start, end) } else { none }
}

fn position_of(place: Recalled, route: [Landmark]) -> Size? {
  route.find_where(charted => charted is :place(_) and compare(charted, place) == :right)
}

// A part begins with its start and the limit in force there. At the origin, that's the route's own
// first limit, which isn't given twice.
fn cut(route: [Landmark], start: Size, end: Size) -> List<Landmark> {
  require runs_end_to_end(route), start < end < route.size
  require route[start] is :place(_), route[end] is :place(_)

  spec dropped = max(start - 1, 0)
  claim runs_end_to_end(result) and result.size == end + 1 - dropped and result[0] == route[start]
  claim result[1] is :speed(limit) and limit == charted_limit_spec(route, start + 1)
  claim every at in start + 1..end + 1 { result[at - dropped] == route[at] }

  // Each piece of track keeps its limit.
  claim every at in start + 1..end + 1 {
    charted_limit_spec(result, at - dropped) == charted_limit_spec(route, at)
  }

  [route[start], speed_line_for(route, start + 1)]
    + route[max(start + 1, past_first_limit)..end + 1]
}

// Returns a speed change that gives the limit on the way to `route[at]`.
fn speed_line_for(route: [Landmark], at: Size) -> Landmark {
  :speed(charted_limit(route, at) else panic("a route has a limit from end to end"))
}

// The rest of this file defines terms for the claims of `facing`, and proves them.

// Counts the landmarks before `route.landmarks[at]` that count in that direction.
pub spec fn met_before(route: Route, is_back: Bool, at: Int) -> Int {
  1 + route.landmarks[1..at].count(landmark => not route.faces_away(landmark, is_back))
}

spec fn is_met_alike(route: Route, is_back: Bool, passed: [Landmark], at: Int) -> Bool {
  last_limit_spec(passed, met_before(route, is_back, at)) == last_limit_spec(route.landmarks, at)
}

proof fn signals_change_no_limit(route: Route, is_back: Bool, passed: [Landmark], at: Int) {
  spec last = route.landmarks.size - 1

  require 1 <= at <= last
  require passed
    == [route.landmarks[0]]
      + route.landmarks[1..last].filter(landmark => not route.faces_away(landmark, is_back))
      + [route.landmarks[last]]
  decreases at

  claim is_met_alike(route, is_back, passed, at)

  if at > 1 {
    spec latest = route.landmarks[at - 1]
    signals_change_no_limit(route, is_back, passed, at - 1)
    prove route.landmarks[1..last]
      == route.landmarks[1..at - 1] + [latest] + route.landmarks[at..last]
    prove met_before(route, is_back, at)
      == met_before(route, is_back, at - 1) + Int(not route.faces_away(latest, is_back))
    prove route.faces_away(latest, is_back)
      or passed.get(met_before(route, is_back, at - 1)) == latest
  }
}
