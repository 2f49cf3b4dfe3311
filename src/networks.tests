// Generates charts with several lines and branches, and answers to them. A route or an answer is
// just its lines of text, so that nothing here depends on the code that's tested.
import random { Rng }

pub data Route { name: Text, lines: List<Text> }
pub data Network { chart: Text, routes: List<Route> }

const kinds: List<Text> = ["station", "signal", "junction", "junction"]

pub fn speed_in(line: Str) -> Int? { (try line.strip_prefix("speed ")).to_int() }
pub fn is_speed(line: Str) -> Bool { speed_in(line) is not none }

// Returns the last limit in these lines.
pub fn limit_after(lines: [Text]) -> Int? { lines.filter_map(line => speed_in(line)).last() }

// Every place is a Halt with its own number, so a misspelled name is never taken for another.
pub fn misspelled(line: Str) -> Text { line.replace("Halt", "Hlat") }
pub fn respelled(line: Str) -> Text { line.replace("Hlat", "Halt") }

// There are only four limits, so that they often repeat and tie, and two differ by just one.
const limits: List<Int> = [10, 11, 20, 30]

fn any_speed(edit rng: Rng) -> Text { "speed {limits[rng.below(limits.size)]}" }

fn new_places(edit rng: Rng, route_number: Int, count: Int) -> List<Text> {
  List.filled_by(count, at => "{kinds[rng.below(kinds.size)]} Halt {route_number}{at}")
}

// Adds the places to a route, with up to three speed changes on the way to each.
fn extend_route(edit rng: Rng, edit lines: List<Text>, places: [Text]) {
  for place in places {
    changes = if lines.is_empty() { 0 } else { max(rng.below(5) - 1, Int(lines.size == 1)) }
    for _ in 0..changes {
      speed = any_speed(edit rng)
      if speed_in(speed) != limit_after(lines) { lines.push(speed) }
    }

    lines.push(place)
  }
}

// After the first line, a route is a branch of any earlier one, or the last one in reverse.
pub fn draw_network(edit rng: Rng) -> Network {
  var chart = "", routes = List<Route>(), ways_to_junctions = Map<Text, List<Text>>()
  for number in 1..=1 + rng.below(4) {
    name = "Route {number}"
    var lines = List<Text>(), places = new_places(edit rng, number, 2 + rng.below(5))
    if rng.below(4) > 0 and rng.choice(ways_to_junctions.keys()) is some(junction) {
      chart.add("branch {name} from {junction.trim_prefix("junction ")}\n")
      lines = ways_to_junctions[junction]
      places.truncate(1 + rng.below(4))
    } else {
      chart.add("line {name}\n")
      if routes.last() is some(last) {
        places = last.lines.filter(line => not is_speed(line)).reversed()
      }
    }

    inherited = lines.size
    extend_route(edit rng, edit lines, places)
    for at in inherited..lines.size {
      chart.add("{lines[at]}\n")
      if lines[at].starts_with("junction") { ways_to_junctions[lines[at]] = lines[..at + 1] }
    }

    routes.push(Route { name, lines })
  }

  Network { chart, routes }
}

pub fn Network.any_route(self, edit rng: Rng) -> Route { @routes[rng.below(@routes.size)] }

pub type Slip =
  | forget
  | misspell
  | wrong_limit
  | wrong_kind
  | move
  | add_speed
  | add_charted_line
  | invent
  | stop_early
  | swap_first_two

// Returns the route as a trainee might write it, with a few slips of these kinds.
pub fn Network.draw_answer(self, edit rng: Rng, route: Route, slips: [Slip]) -> List<Text> {
  var lines = copy route.lines
  for _ in 0..rng.below(8) {
    if not lines.is_empty() {
      @make_slip(edit rng, edit lines, slips[rng.below(slips.size)])
    }
  }

  lines
}

fn Network.make_slip(self, edit rng: Rng, edit lines: List<Text>, slip: Slip) {
  at = rng.below(lines.size)
  match slip {
    :forget => _ = lines.remove(at)
    :misspell => lines[at] = misspelled(lines[at])
    :wrong_limit => if is_speed(lines[at]) { lines[at] = any_speed(edit rng) }
    :wrong_kind => if not is_speed(lines[at]) and lines[at].cut(' ') is (_, some(name)) {
      lines[at] = "{kinds[rng.below(kinds.size)]} {name}"
    }
    :move => {
      line = lines.remove(at)
      lines.insert(rng.below(lines.size + 1), line)
    }
    :add_speed => lines.insert(at + rng.below(2), any_speed(edit rng))
    :add_charted_line => {
      other = @any_route(edit rng).lines
      lines.insert(at + rng.below(2), other[rng.below(other.size)])
    }
    :invent => lines.insert(at + rng.below(2), "signal Nowhere")
    :stop_early => lines.truncate(at)
    :swap_first_two => if lines.size > 1 { lines.swap(0, 1) }
  }
}
