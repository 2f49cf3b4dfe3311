// Generates charts with several lines and branches, and answers to them. A route or an answer is
// just its lines of text, so that nothing here depends on the code that's tested.
import random { Rng }

// `lines` is a right answer, and `charted` is the whole route as the chart has it.
pub data Route { name: Text, lines: List<Text>, charted: List<Text> }

// What the command line says about the journey.
pub data Setting { from: Text? = none, to: Text? = none, is_back: Bool = false }

// `routes` has the journeys that the setting offers, and `places` has every place on the chart.
pub data Network {
  chart: Text,
  routes: List<Route>,
  places: List<Text>,
  setting: Setting = Setting {},
}

const kinds: List<Text> = ["station", "signal", "junction", "junction"]

pub fn speed_in(line: Str) -> Int? { (try line.strip_prefix("speed ")).to_int() }
pub fn is_speed(line: Str) -> Bool { speed_in(line) is not none }

pub fn as_written(charted: Str) -> Text { "{charted.trim_prefix("return ")}" }

// Returns the last limit in these lines.
pub fn limit_after(lines: [Text]) -> Int? { lines.filter_map(line => speed_in(line)).last() }

// Every place is a Halt with its own number, so a misspelled name is never taken for another.
pub fn misspelled(line: Str) -> Text { line.replace("Halt", "Hlat") }
pub fn respelled(line: Str) -> Text { line.replace("Hlat", "Halt") }

// There are only four limits, so that they often repeat and tie, and two differ by just one.
const limits: List<Int> = [10, 11, 20, 30]

fn any_speed(edit rng: Rng) -> Text { "speed {limits[rng.below(limits.size)]}" }

fn new_places(edit rng: Rng, route_number: Int, count: Int) -> List<Text> {
  List.filled_by(count, at => "{kinds[rng.below(kinds.size)]} Halt {route_number}{at}")
}

// Adds the places to a route, with up to three speed changes on the way to each, and perhaps a
// return signal among them.
fn extend_route(edit rng: Rng, edit lines: List<Text>, places: [Text], route_number: Int) {
  for at, place in places {
    earliest = max(lines.size, 2)
    changes = if lines.is_empty() { 0 } else { max(rng.below(5) - 1, Int(lines.size == 1)) }
    for _ in 0..changes {
      speed = any_speed(edit rng)
      if speed_in(speed) != limit_after(lines) { lines.push(speed) }
    }

    if earliest <= lines.size and rng.below(3) == 0 {
      position = earliest + rng.below(lines.size + 1 - earliest)
      lines.insert(position, "return signal Halt 9{route_number}{at}")
    }

    lines.push(place)
  }
}

// After the first line, a route is a branch of any earlier one, or the last one in reverse.
pub fn draw_network(edit rng: Rng) -> Network {
  var chart = "", routes = List<Route>(), ways_to_junctions = Map<Text, List<Text>>()
  for number in 1..=1 + rng.below(4) {
    name = "Route {number}"
    var lines = List<Text>(), places = new_places(edit rng, number, 2 + rng.below(5))
    if rng.below(4) > 0 and rng.choice(ways_to_junctions.keys()) is some(junction) {
      chart.add("branch {name} from {junction.trim_prefix("junction ")}\n")
      lines = ways_to_junctions[junction]
      places.truncate(1 + rng.below(4))
    } else {
      chart.add("line {name}\n")
      if routes.last() is some(last) {
        places = last.lines.filter(line => not is_speed(line)).reversed()
      }
    }

    inherited = lines.size
    extend_route(edit rng, edit lines, places, number)
    for at in inherited..lines.size {
      chart.add("{lines[at]}\n")
      if lines[at].starts_with("junction") { ways_to_junctions[lines[at]] = lines[..at + 1] }
    }

    outward = lines.filter(line => not line.starts_with("return"))
    routes.push(Route { name, lines: outward, charted: lines })
  }

  places = routes.flat_map(route => route.charted).filter(line => not is_speed(line))
  Network { chart, routes, places: places.map(line => as_written(line)) }
}

pub fn Network.any_route(self, edit rng: Rng) -> Route { @routes[rng.below(@routes.size)] }

pub type Slip =
  | forget
  | misspell
  | wrong_limit
  | wrong_kind
  | move
  | add_speed
  | add_charted_line
  | invent
  | start_early
  | stop_early
  | swap_first_two

// Returns the route as a trainee might write it, with a few slips of these kinds.
pub fn Network.draw_answer(self, edit rng: Rng, route: Route, slips: [Slip]) -> List<Text> {
  var lines = copy route.lines
  for _ in 0..rng.below(8) {
    if not lines.is_empty() {
      @make_slip(edit rng, edit lines, slips[rng.below(slips.size)])
    }
  }

  lines
}

fn Network.make_slip(self, edit rng: Rng, edit lines: List<Text>, slip: Slip) {
  at = rng.below(lines.size)
  match slip {
    :forget => _ = lines.remove(at)
    :misspell => lines[at] = misspelled(lines[at])
    :wrong_limit => if is_speed(lines[at]) { lines[at] = any_speed(edit rng) }
    :wrong_kind => if not is_speed(lines[at]) and lines[at].cut(' ') is (_, some(name)) {
      lines[at] = "{kinds[rng.below(kinds.size)]} {name}"
    }
    :move => {
      line = lines.remove(at)
      lines.insert(rng.below(lines.size + 1), line)
    }
    :add_speed => lines.insert(at + rng.below(2), any_speed(edit rng))
    :add_charted_line => {
      other = @any_route(edit rng).charted
      lines.insert(at + rng.below(2), as_written(other[rng.below(other.size)]))
    }
    :invent => lines.insert(at + rng.below(2), "signal Nowhere")
    :start_early => for _ in 0..1 + rng.below(4) {
      lines.insert(
        0,
        if rng.below(2) == 0 { any_speed(edit rng) } else { @places[rng.below(@places.size)] },
      )
    }
    :stop_early => lines.truncate(at)
    :swap_first_two => if lines.size > 1 { lines.swap(0, 1) }
  }
}
