// Makes the journeys that a chart offers. An answer is marked on a journey as if it were a route.
import ./alignment { track_limit }
import ./chart { Chart, Route }
import ./landmarks { Landmark }
import ./recall { Recalled, compare }

// `whole_route` has every landmark of the route that it's named after, whichever way they face.
pub data Journey { name: Text, landmarks: List<Landmark>, whole_route: List<Landmark> }

// The journey that the instructor set. Without a place, it runs to that end of the route.
pub data Request { from: Recalled? = none, to: Recalled? = none }

// With nothing set, each route offers the whole of itself, outward.
pub fn Request.is_set(self) -> Bool { @from is not none or @to is not none }

pub fn offered(chart: Chart, request: Request = Request {}) -> List<Journey> {
  chart.routes.filter_map(route => journey_on(route, request))
}

fn journey_on(route: Route, request: Request) -> Journey? {
  whole = facing(route)
  start = if request.from is some(place) { try position_of(place, whole) } else { 0 }
  end = if request.to is some(place) { try position_of(place, whole) } else { whole.size - 1 }
  if start >= end { return none }
  Journey { name: route.name, landmarks: cut(whole, start, end), whole_route: route.landmarks }
}

fn position_of(place: Recalled, route: [Landmark]) -> Size? {
  route.find_where(charted => charted is :place(_) and compare(charted, place) == :right)
}

// A part begins with its start and the limit in force there. At the origin, that's the route's own
// first limit, which isn't given twice.
fn cut(route: [Landmark], start: Size, end: Size) -> List<Landmark> {
  [route[start], limit_on_way_to(route, start + 1)] + route[max(start + 1, 2)..end + 1]
}

fn limit_on_way_to(route: [Landmark], at: Size) -> Landmark {
  :speed(track_limit(route, at) else panic("a route has a limit from end to end"))
}

// Leaves out the signals that face the other way.
fn facing(route: Route) -> List<Landmark> {
  route.landmarks.filter(
    landmark => not (landmark is :place(place) and route.return_signals.has(place))
  )
}
