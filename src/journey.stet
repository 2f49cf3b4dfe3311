// Makes the journeys that a chart offers. An answer is marked on a journey as if it were a route.
import ./alignment { track_limit }
import ./chart { Chart, Route }
import ./landmarks { Landmark }
import ./names { is_same_place }
import ./recall { Recalled, compare }

// `whole_route` has every landmark of the route that it's named after, whichever way they face.
pub data Journey { name: Text, landmarks: List<Landmark>, whole_route: List<Landmark> }

// The journey that the instructor set. Without a place, it runs to that end of the route.
pub data Request {
  from: Recalled? = none,
  to: Recalled? = none,
  is_back: Bool = false,
  branch: Text? = none,  // the name of the route to mark against, as the chart spells it
}

// If no journey is set, each route offers the whole of itself, outward.
pub fn Request.is_set(self) -> Bool { @from is not none or @to is not none or @is_back }

pub fn offered(chart: Chart, request: Request = Request {}) -> List<Journey> {
  // Each journey is the one that a route of the chart offers.
  claim every journey in result {
    any route in chart.routes { journey_on(route, request) == journey }
  }

  // If no journey is set, a route with no return signals is offered just as it's charted.
  claim every route in chart.routes {
    if not request.is_set() and route.return_signals.is_empty() {
      any journey in result {
        journey.name == route.name and journey.landmarks == route.landmarks
      }
    }
  }

  journeys = chart.routes.filter_map(route => journey_on(route, request))
  if request.is_set() { distinct(journeys, request.branch) } else { journeys }
}

// Identical journeys count once, under the name that's preferred, or else the first.
fn distinct(journeys: [Journey], preferred: Text?) -> List<Journey> {
  claim every journey in result { journeys.has(journey) }

  var kept = List<Journey>()
  for journey in journeys {
    match kept.find_where(earlier => are_identical(earlier.landmarks, journey.landmarks)) {
      some(at) => if journey.name == preferred { kept[at] = journey }
      none => kept.push(journey)
    }
  }

  kept
}

// Each route may have its own spelling of a place.
fn are_identical(one: [Landmark], other: [Landmark]) -> Bool {
  if one.size != other.size { return false }
  for at, landmark in one {
    if landmark == other[at] { continue }
    (:place(place), :place(other_place)) = (landmark, other[at]) else return false
    if not is_same_place(place, other_place) { return false }
  }

  true
}

pub fn journey_on(route: Route, request: Request) -> Journey? {
  claim if result is some(journey) {
    every landmark in journey.landmarks { landmark is :speed(_) or route.landmarks.has(landmark) }
  }

  claim if not request.is_set() and route.return_signals.is_empty() {
    result is some(journey) and journey.name == route.name and journey.landmarks == route.landmarks
  }

  whole = travel(route, request.is_back)
  start = if request.from is some(place) { try position_of(place, whole) } else { 0 }
  end = if request.to is some(place) { try position_of(place, whole) } else { whole.size - 1 }
  if start >= end { return none }
  Journey { name: route.name, landmarks: cut(whole, start, end), whole_route: route.landmarks }
}

// Returns the whole route, as a driver who's going that way meets it.
fn travel(route: Route, is_back: Bool) -> List<Landmark> {
  passed = facing(route, is_back)
  if is_back { turn_round(passed) } else { passed }
}

// Leaves out the signals that face the other way. A route's two ends count both ways.
fn facing(route: Route, is_back: Bool) -> List<Landmark> {
  last = route.landmarks.size - 1
  between = route.landmarks[1..last].filter(landmark => not route.faces_away(landmark, is_back))
  [route.landmarks[0]] + between + [route.landmarks[last]]
}

// Each speed change stays where it is, and gives the limit of the track that used to lead to it.
// The route's first limit isn't a change, since it holds from the origin, so it has no place here.
fn turn_round(route: [Landmark]) -> List<Landmark> {
  claim every landmark in result { landmark is :speed(_) or route.has(landmark) }

  last = route.size - 1
  var back: List<Landmark> = [route[last], limit_on_way_to(route, last)]
  for at in reverse 2..last {
    back.push(if route[at] is :speed(_) { limit_on_way_to(route, at) } else { route[at] })
  }

  back + [route[0]]
}

fn position_of(place: Recalled, route: [Landmark]) -> Size? {
  route.find_where(charted => charted is :place(_) and compare(charted, place) == :right)
}

// A part begins with its start and the limit in force there. At the origin, that's the route's own
// first limit, which isn't given twice.
fn cut(route: [Landmark], start: Size, end: Size) -> List<Landmark> {
  [route[start], limit_on_way_to(route, start + 1)] + route[max(start + 1, 2)..end + 1]
}

fn limit_on_way_to(route: [Landmark], at: Size) -> Landmark {
  :speed(track_limit(route, at) else panic("a route has a limit from end to end"))
}
