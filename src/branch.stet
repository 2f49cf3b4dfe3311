// Identifies the branch that an answer describes.
import ./alignment { Alignment, align }
import ./chart { Chart, Route }
import ./recall { Recalled }

pub data Branch { name: Text, alignment: Alignment, rivals: List<Rival> }

// Another branch that fits the answer at least as well, and whether the answer is too fast on it.
pub data Rival { name: Text, is_too_fast: Bool }

// `requested` is the position of a route to mark against, however well the others fit.
pub fn identify(chart: Chart, answer: [Recalled], requested: Size? = none) -> Branch {
  alignments = chart.routes.map(route => align(route.landmarks, with_origin_first(route, answer)))
  chosen = requested else likeliest(alignments)

  var rivals = List<Rival>()
  for at, other in alignments {
    if at != chosen and likeness(other) >= likeness(alignments[chosen]) {
      rivals.push(Rival { name: chart.routes[at].name, is_too_fast: other.fit.danger > 0 })
    }
  }

  Branch { name: chart.routes[chosen].name, alignment: alignments[chosen], rivals }
}

// Of the branches that fit best, this takes the shortest, on which the least was forgotten. If
// that's a tie too, it takes the one on which the answer is most dangerous.
fn likeliest(alignments: [Alignment]) -> Size {
  alignments.find_max_by(each => (likeness(each), -each.route.size, each.fit.danger))
    else panic("a chart has at least one route")
}

fn likeness(aligned: Alignment) -> (Int, Int) { (aligned.fit.places, aligned.fit.credit) }

// A chart gives a route's first limit after its origin, but it means the same just before it.
fn with_origin_first(route: Route, answer: [Recalled]) -> List<Recalled> {
  var lines = copy answer
  if answer is [first, second, ..] and first.written is :speed(_) and names_origin(second, route) {
    lines.swap(0, 1)
  }

  lines
}

// The line could mean the origin, and nothing else on this route. What it could mean on other
// routes doesn't matter, since they may have their own spelling of the same place.
fn names_origin(line: Recalled, route: Route) -> Bool {
  route.landmarks.find_last_where(each => each is :place(place) and line.meanings.has(place)) == 0
}
