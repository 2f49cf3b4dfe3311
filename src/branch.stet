// Identifies the branch that an answer describes.
import ./alignment { Alignment, align }
import ./chart { Chart, Route }
import ./landmarks { Landmark }
import ./omissions { only_omits }
import ./readings { can_pair, is_on_route }
import ./recall { Recalled, compare }
import ./worth { Worth, best_from, full_only_if_omits, places_in }

pub data Branch { name: Text, alignment: Alignment, rivals: List<Rival> }

// Another branch that fits the answer at least as well, and whether the answer is too fast on it.
pub data Rival { name: Text, is_too_fast: Bool }

// `requested` is the position of a route to mark against, however well the others fit.
pub fn identify(chart: Chart, answer: [Recalled], requested: Size? = none) -> Branch {
  // What's marked is the route that's named, and the lines that were written.
  claim any route in chart.routes { result.is_marked_on(route, answer) }
  claim if requested is some(at) { result.is_marked_on(chart.routes[at], answer) }

  // No route has more credit, or as much and more places aligned.
  claim if requested is none {
    every route in chart.routes { scores_as_well(result.worth(), worth_on(route, answer)) }
  }

  // Of those that are level on both, none is shorter, or as short and more dangerous.
  claim every route in chart.routes {
    if requested is none and scores_as_well(worth_on(route, answer), result.worth()) {
      (-result.alignment.route.size, result.worth().danger)
        >= (-route.landmarks.size, worth_on(route, answer).danger)
    }
  }

  // Every other route that fits as well is a rival, and every rival is a route that fits as well.
  claim every route in chart.routes {
    if route.name != result.name and fits_as_well(worth_on(route, answer), result.worth()) {
      any rival in result.rivals { rival.describes(route, answer) }
    }
  }

  claim every rival in result.rivals {
    any route in chart.routes {
      rival.describes(route, answer) and fits_as_well(worth_on(route, answer), result.worth())
    }
  }

  // An answer that only leaves things out of a route gets credit for every line, even if it's
  // marked against another route, or gives its first limit before the origin.
  claim every at, route in chart.routes {
    if (requested is none or requested == at)
        and (only_omits(route.landmarks, answer, 0, 0)
          or only_omits(route.landmarks, as_marked(route, answer), 0, 0)) {
      result.alignment.rows.count(row => row.earns_credit()) == answer.size
    }
  }

  alignments = chart.routes.map(route => align(route.landmarks, with_origin_first(route, answer)))
  chosen = requested else likeliest(alignments)
  prove every at, route in chart.routes { worth_on(route, answer).is_fit(alignments[at].fit) }
  prove every route in chart.routes { is_full_if_omits(route, answer) } by {
    full_if_omits(route, answer)
  }

  var rivals = List<Rival>()
  for at, other in alignments {
    if at != chosen and likeness(other) >= likeness(alignments[chosen]) {
      rivals.push(Rival { name: chart.routes[at].name, is_too_fast: other.fit.danger > 0 })
    }
  }

  Branch { name: chart.routes[chosen].name, alignment: alignments[chosen], rivals }
}

// The score comes first, or one forgotten place could tip an answer onto a branch where its limits
// are wrong. After the places aligned, this takes the shortest branch, on which the least was
// forgotten, and then the one on which the answer is most dangerous.
fn likeliest(alignments: [Alignment]) -> Size {
  alignments.find_max_by(
    each => (each.fit.credit, each.fit.places, -each.route.size, each.fit.danger)
  ) else panic("a chart has at least one route")
}

// Here the places come first, so that a branch which the trainee may have meant is named even if
// their limits for it are too wrong to score.
fn likeness(aligned: Alignment) -> (Int, Int) { (aligned.fit.places, aligned.fit.credit) }

// A chart gives a route's first limit after its origin, but a trainee who starts early gives it
// before, as the last of the limits on their way there.
fn with_origin_first(route: Route, answer: [Recalled]) -> List<Recalled> {
  claim result == as_marked(route, answer)

  start = answer.find_where(line => line.could_mean_any(route.landmarks)) else return answer
  limit = answer[..start].find_last_where(line => line.written is :speed(_)) else return answer
  if not names_origin(answer[start], route) { return answer }

  answer[..limit].map(line => Recalled { ..line, is_superseded: true })
    + answer[limit + 1..start + 1]
    + [answer[limit]]
    + answer[start + 1..]
}

// The line could mean the origin, and nothing else on this route. What it could mean on other
// routes doesn't matter, since they may have their own spelling of the same place.
fn names_origin(line: Recalled, route: Route) -> Bool {
  route.landmarks.find_last_where(charted => compare(charted, line) is not none) == 0
}

// The rest of this file defines terms for the claims of `identify`, and proves them.

// The answer as it was written, unless it starts early. Then the last limit before the origin is
// moved just after it, and supersedes those before.
pub spec fn as_marked(route: Route, answer: [Recalled]) -> [Recalled] {
  (limit, start) = early_start(route.landmarks, answer) else return answer
  answer[..limit].map(line => Recalled { ..line, is_superseded: true })
    + answer[limit + 1..start + 1]
    + [answer[limit]]
    + answer[start + 1..]
}

// If the answer starts early, returns where it has the last limit before the origin, and the
// origin.
pub spec fn early_start(route: [Landmark], answer: [Recalled]) -> (Int, Int)? {
  start = try answer.find_where(line => is_on_route(route, line))
  limit = try answer[..start].find_last_where(line => line.written is :speed(_))
  is_origin = every at, charted in route { can_pair(charted, answer[start]) == (at == 0) }
  if is_origin { (limit, start) } else { none }
}

pub spec fn has_limit_before_origin(route: [Landmark], answer: [Recalled]) -> Bool {
  early_start(route, answer) is not none
}

pub spec fn Branch.is_marked_on(self, route: Route, answer: [Recalled]) -> Bool {
  @name == route.name
    and @alignment.route == route.landmarks
    and @alignment.answer == as_marked(route, answer)
}

pub spec fn Rival.describes(self, route: Route, answer: [Recalled]) -> Bool {
  @name == route.name and @is_too_fast == (worth_on(route, answer).danger > 0)
}

pub spec fn Branch.worth(self) -> Worth { best_from(@alignment.route, @alignment.answer, 0, 0) }

pub spec fn worth_on(route: Route, answer: [Recalled]) -> Worth {
  best_from(route.landmarks, as_marked(route, answer), 0, 0)
}

spec fn scores_as_well(one: Worth, other: Worth) -> Bool {
  one.credit > other.credit or (one.credit == other.credit and one.places >= other.places)
}

pub spec fn fits_as_well(one: Worth, other: Worth) -> Bool {
  one.places > other.places or (one.places == other.places and one.credit >= other.credit)
}

spec fn is_full_if_omits(route: Route, answer: [Recalled]) -> Bool {
  worth = worth_on(route, answer)
  if only_omits(route.landmarks, answer, 0, 0)
      or only_omits(route.landmarks, as_marked(route, answer), 0, 0) {
    worth.places == places_in(answer) and worth.credit == answer.size
  } else {
    worth.places <= places_in(answer) and worth.credit < answer.size
  }
}

proof fn full_if_omits(route: Route, answer: [Recalled]) {
  claim is_full_if_omits(route, answer)

  full_only_if_omits(route.landmarks, as_marked(route, answer), 0, 0)
  if has_limit_before_origin(route.landmarks, answer) {
    origin_is_out_of_order(route.landmarks, answer, 0)
  }
}

// So an answer that only omits never has its lines moved.
proof fn origin_is_out_of_order(route: [Landmark], answer: [Recalled], i: Int) {
  require has_limit_before_origin(route, answer), 0 <= i <= route.size
  decreases route.size - i
  claim not only_omits(route, answer, i, 0)
  claim i == 0 or not only_omits(route, answer, i, 1)

  if i < route.size { origin_is_out_of_order(route, answer, i + 1) }
}
