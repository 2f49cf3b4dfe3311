// Sets journeys on generated charts. They're worked out here by driving along the chart's lines, so
// that nothing depends on the code that's tested.
import random { Rng }
import ./networks { Network, Route, Setting, as_written, draw_network, is_speed, limit_after }

// Returns the positions of the places that count in that direction, in the order that they're met.
fn stops(charted: [Text], is_back: Bool) -> List<Size> {
  var found = List<Size>()
  for at, line in charted {
    faces_away = line.starts_with(if is_back { "signal" } else { "return" })
    if at == 0 or at == charted.size - 1 or not (faces_away or is_speed(line)) { found.push(at) }
  }

  if is_back { found.reversed() } else { found }
}

// Writes down each place that's passed, and the limit of each piece of track where it's a new one.
pub fn drive(route: Route, setting: Setting) -> List<Text>? {
  charted = route.charted
  passed = stops(charted, setting.is_back)
  places = passed.map(at => as_written(charted[at]))
  first = if setting.from is some(place) { try places.find(place) } else { 0 }
  last = if setting.to is some(place) { try places.find(place) } else { places.size - 1 }
  if first >= last { return none }

  var lines: List<Text> = [places[first]], at: Int = passed[first]
  while at != passed[last] {
    next = if setting.is_back { at - 1 } else { at + 1 }
    limit = limit_after(charted[..max(max(at, next), 2)]) else panic("the track has a limit")
    if limit != limit_after(lines) { lines.push("speed {limit}") }
    if passed.has(next) { lines.push(as_written(charted[next])) }
    at = next
  }

  lines
}

// Returns the journeys that a chart's whole routes offer.
pub fn with_setting(network: Network, setting: Setting) -> Network {
  var routes = List<Route>()
  for route in network.routes {
    lines = drive(route, setting) else continue
    if setting == Setting {} or not routes.any(other => other.lines == lines) {
      routes.push(Route { ..route, lines })
    }
  }

  Network { ..network, routes, setting }
}

// Returns every way to set a part of the route in that direction.
pub fn parts_of(route: Route, is_back: Bool) -> List<Setting> {
  places = stops(route.charted, is_back).map(at => as_written(route.charted[at]))
  var parts: List<Setting> = [Setting { is_back }]
  for at in 1..places.size {
    parts.push(Setting { from: places[at - 1], is_back })
    parts.push(Setting { to: places[at], is_back })
    for from in places[..at] { parts.push(Setting { from, to: places[at], is_back }) }
  }

  parts
}

// A test that calls this runs both on a chart's whole routes and on a journey that's set.
pub fn draw_journeys(edit rng: Rng) -> Network {
  network = draw_network(edit rng)
  if each(true, false) { return network }
  parts = parts_of(network.any_route(edit rng), rng.below(2) == 0)
  with_setting(network, parts[rng.below(parts.size)])
}
