// Makes the journeys that a chart offers. An answer is marked on a journey as if it were a route.
import ./chart { Chart, Route }
import ./landmarks { Landmark }

// `whole_route` has every landmark of the route that it's named after, whichever way they face.
pub data Journey { name: Text, landmarks: List<Landmark>, whole_route: List<Landmark> }

pub fn offered(chart: Chart) -> List<Journey> {
  chart.routes.map(route => {
    Journey { name: route.name, landmarks: facing(route), whole_route: route.landmarks }
  })
}

// Leaves out the signals that face the other way.
fn facing(route: Route) -> List<Landmark> {
  route.landmarks.filter(
    landmark => not (landmark is :place(place) and route.return_signals.has(place))
  )
}
