// Tries the rules on generated routes, from the text of a chart to the text of its report. That
// takes in the steps that the proofs leave out: reading, recognizing misspellings and printing.
import random { Rng }
import ./branch
import ./journey { offered }
import ./report
import ./testing/networks { Network, Setting, Slip, is_speed, speed_in }
import ./testing/printouts { Printout, print_out }
import ./testing/samples { answer_to, chart_of }
import ./testing/settings { draw_journeys, drive, parts_of }

type Tens = Int where 1 <= it <= 4

// Each leg has at most one speed change, and ends at a station.
data Leg { charted: Tens?, remembered: Tens?, is_forgotten: Bool, is_misspelled: Bool }

const opening = "station Ashby; speed 20; junction Moor"

// Returns the charted change on each leg, leaving out any that would restate the limit.
fn charted_changes(legs: [Leg]) -> List<Tens?> {
  var limit: Tens = 2, changes = List<Tens?>()
  for leg in legs {
    changes.push(if leg.charted == limit { none } else { leg.charted })
    limit = leg.charted else limit
  }

  changes
}

fn speed_line(change: Tens?) -> Text { change.map(tens => "speed {tens}0; ") else "" }

fn station_line(at: Int, is_misspelled: Bool) -> Text {
  if is_misspelled { "station Hlat {at}; " } else { "station Halt {at}; " }
}

// The legs make up a branch. `middle` is the answer between its junction and its terminus.
fn report_on(legs: [Leg], middle: Str) -> Text {
  var text = "line Main; {opening}; station Fenwick; branch Dock from Moor; "
  for at, change in charted_changes(legs) { text += speed_line(change) + station_line(at, false) }
  sample = chart_of(text + "station Quay")
  report.write(
    "ann",
    branch.identify(offered(sample), answer_to(sample, "{opening}; {middle} station Quay")),
  )
}

test "forgotten places cost their own points, and spoil no limit" (legs: List<Leg>) {
  var middle = "", total = 4 + legs.size
  for at, change in charted_changes(legs) {
    if change is not none { total += 1 }
    middle += speed_line(change)
    if not legs[at].is_forgotten { middle += station_line(at, legs[at].is_misspelled) }
  }

  printed = report_on(legs, middle)
  forgotten = legs.count(leg => leg.is_forgotten)
  expect printed.contains("Dock\nScore:   {total - forgotten} of {total}\nSpeed:   never too fast")
  expect printed.count(". Forgotten: ") == forgotten
  expect not printed.contains("Too slow")
}

test "the report has exactly the excesses met by driving the route" (legs: List<Leg>) {
  var middle = "", limits: List<(Int, Int)> = [(2, 2)]
  for at, leg in legs {
    middle += speed_line(leg.remembered) + station_line(at, leg.is_misspelled)
    (limit, believed) = limits[at]
    limits.push((leg.charted else limit, leg.remembered else believed))
  }

  limits.dedup()
  expected = limits
    .filter(((limit, believed)) => believed > limit)
    .sorted_by(((limit, believed)) => limit - believed)
  printed = report_on(legs, middle)
  expect printed.count(". Too fast: ") == expected.size
  for at, (limit, believed) in expected {
    number = "{at + 1}".pad_start(3)
    expect printed.contains("\n{number}. Too fast: the limit is {limit}0, not {believed}0,")
  }
}

// The tests below draw whole charts, with several branches and every kind of landmark, and set
// journeys on them.

fn Printout.right_lines(self) -> List<Text> {
  @rows.filter(row => row.is_right()).map(row => row.written)
}

fn Printout.right_places(self) -> List<Text> { @right_lines().filter(line => not is_speed(line)) }

// Returns how many places are aligned, and then how many lines earn credit.
fn Printout.likeness(self) -> (Int, Int) {
  (@right_places().size + @rows.count(row => row.mark == "wrong kind"), @right_lines().size)
}

fn forgetting(answer: [Text], at: Size) -> List<Text> { answer[..at] + answer[at + 1..] }

test "an answer that only forgets gets credit for every line, whichever branch is chosen" (
  seed: u64,
) {
  var rng = random.new(seed)
  network = draw_journeys(edit rng)
  var route = network.any_route(edit rng)
  if rng.below(2) == 0 { route.lines.swap(0, 1) }
  answer = network.draw_answer(edit rng, route, [:forget, :forget, :misspell])
  expect print_out(network, answer).right_lines().size == answer.size
}

test "forgetting only places spoils no limit" (seed: u64) {
  var rng = random.new(seed)
  network = draw_journeys(edit rng)
  route = network.any_route(edit rng)
  answer = route.lines.filter(line => is_speed(line) or rng.below(2) == 0)
  printed = print_out(network, answer, route.name)
  expect printed.right_lines() == answer
  expect printed.items == printed.items_under("Forgotten")
}

fn Printout.has_places_in_order(self) -> Bool {
  not @rows.any(row => row.mark is "out of order" | "repeated")
}

// Forgets each line in turn, and expects every other place that was right to stay right on that
// route. Another branch may draw level and be chosen, but the score still drops by one at most.
fn expect_forgetting_is_harmless(network: Network, answer: [Text], requested: Str? = none) {
  before = print_out(network, answer, requested)
  for at, line in answer {
    on_same_route = print_out(network, forgetting(answer, at), before.route)
    expect on_same_route.right_places() == before.right_places().filter(place => place != line)
    after = print_out(network, forgetting(answer, at), requested)
    expect after.right_lines().size >= before.right_lines().size - 1
  }
}

test "among wrong limits, forgetting a landmark costs at most its own point" (seed: u64) {
  var rng = random.new(seed)
  network = draw_journeys(edit rng)
  slips: List<Slip> = [:wrong_limit, :wrong_limit, :add_speed, :forget, :misspell, :invent]
  route = network.any_route(edit rng)
  answer = network.draw_answer(edit rng, route, slips)
  expect_forgetting_is_harmless(network, answer, route.name)

  // Its limits may score more on the line that runs back, where its places are out of order.
  if print_out(network, answer).has_places_in_order() {
    expect_forgetting_is_harmless(network, answer)
  }
}

test "beside places from other branches, forgetting a line costs at most one point" (seed: u64) {
  var rng = random.new(seed)
  network = draw_journeys(edit rng)
  route = network.any_route(edit rng)
  var answer = network.draw_answer(edit rng, route, [:forget, :wrong_limit, :swap_first_two])
  strays = network.any_route(edit rng).lines
    .filter(line => not is_speed(line) and not route.lines.has(line))
  answer.truncate(answer.size - min(rng.below(3), answer.size))
  answer.extend(strays.filter(_ => rng.below(2) == 0))

  if print_out(network, answer).has_places_in_order() {
    expect_forgetting_is_harmless(network, answer)
  }
}

// Moves one place past at least three others. With fewer, one forgotten landmark could leave it
// open which of two places is out of order (see README.md).
fn with_place_moved(edit rng: Rng, take lines: List<Text>) -> List<Text>? {
  var moves = List<(Size, Size)>()
  for from, line in lines {
    for to in 0..lines.size {
      places = lines[min(from, to)..max(from, to) + 1].count(other => not is_speed(other))
      if not is_speed(line) and places > 3 { moves.push((from, to)) }
    }
  }

  (from, to) = try rng.choice(moves)
  place = lines.remove(from)
  lines.insert(to, place)
  lines
}

test "beside a place that's out of order, forgetting a landmark costs at most its own point" (
  seed: u64,
) {
  var rng = random.new(seed)
  network = draw_journeys(edit rng)
  route = network.any_route(edit rng)
  in_order = network.draw_answer(edit rng, route, [:wrong_limit, :misspell])
  answer = with_place_moved(edit rng, in_order) else return

  // The route is named, since what's left may be a fair answer for the line that runs back.
  expect print_out(network, answer, route.name).items_under("Out of order").size == 1
  expect_forgetting_is_harmless(network, answer, route.name)
}

test "on any one route, forgetting a line costs more only if it lets another place be aligned" (
  seed: u64,
) {
  var rng = random.new(seed)
  network = draw_journeys(edit rng)
  answer = network.draw_answer(edit rng, network.any_route(edit rng), Slip.all)
  for route in network.routes {
    (places, credit) = print_out(network, answer, route.name).likeness()
    for at, line in answer {
      expect print_out(network, forgetting(answer, at), route.name).likeness()
        >= (places - Int(not is_speed(line)), credit - 1)
    }
  }
}

// Returns the score, then the places aligned, how short the route is, and its total excess speed.
fn Printout.rank(self) -> (Int, Int, Int, Int) {
  excess = @rows.sum(row => if row.speeds is [limit, speed, "TOO FAST"] {
    (speed.to_int() else panic("not a speed")) - (limit.to_int() else panic("not a limit"))
  } else {
    0
  })

  (places, credit) = @likeness()
  (credit, places, -@rows.count(row => row.charted != ""), excess)
}

fn Printout.is_passed_over(self, on_each: [Printout]) -> Bool {
  @likeness().0 == 1
    and @rows.any(row => row.mark == "out of order")
    and on_each.any(other => other.likeness().0 > 1)
}

test "the branch and its rivals agree with marking against each route in turn" (seed: u64) {
  var rng = random.new(seed)
  network = draw_journeys(edit rng)
  answer = network.draw_answer(edit rng, network.any_route(edit rng), Slip.all)
  on_each = network.routes.map(route => print_out(network, answer, route.name))
  expect on_each.map(printed => printed.route) == network.routes.map(route => route.name)

  described = print_out(network, answer)
  rest = on_each.filter(printed => not printed.is_passed_over(on_each))
  expect rest.first_where(one => rest.all(other => one.rank() >= other.rank())) == described

  for printed in on_each {
    expect printed.checks
      == on_each
        .filter(other => other.route != printed.route and other.likeness() >= printed.likeness())
        .map(rival => {
          warning = if rival.speed.contains("TOO FAST") { ", and is TOO FAST there" } else { "" }
          "the answer fits {rival.route} at least as well{warning}"
        })
  }
}

test "an answer that's right for a whole route is right for every part of it" (
  seed: u64,
  is_back: Bool,
) {
  var rng = random.new(seed)
  network = networks.draw_network(edit rng)
  route = network.any_route(edit rng)
  var answer = drive(route, Setting { is_back }) else panic("a whole route is a journey")
  if rng.below(2) == 0 { answer.swap(0, 1) }
  for setting in parts_of(route, is_back) {
    printed = print_out(Network { ..network, setting }, answer, route.name)
    expect printed.right_lines() == drive(route, setting)
    expect printed.speed == "never too fast on this route"
    expect printed.items == printed.items_under("Not on this journey")
  }
}

test "a trainee who starts early is told of each limit that's lower than their own" (seed: u64) {
  var rng = random.new(seed)
  network = draw_journeys(edit rng)
  route = network.any_route(edit rng)
  limits = route.lines.filter_map(line => speed_in(line))
  places = route.lines[1..].filter(line => not is_speed(line) and rng.below(2) == 0)
  for speed in Set.of(limits + [5, 25, 99]) {
    printed = print_out(network, ["speed {speed}", route.lines[0]] + places, route.name)
    expect printed.items_under("No limit remembered") == []
    for limit in limits {
      warning = "Too fast: the limit is {limit}, not {speed},"
      expect printed.items.any(item => item.starts_with(warning)) == (speed > limit)
    }
  }
}

test "a copy with all its limits is never too fast, whatever is written twice in a row" (
  seed: u64,
) {
  var rng = random.new(seed)
  network = draw_journeys(edit rng)
  route = network.any_route(edit rng)
  answer = route.lines.flat_map(line => List.filled(Int(is_speed(line)) + rng.below(3), line))
  printed = print_out(network, answer, route.name)
  expect printed.speed == "never too fast on this route"
  expect printed.items_under("Too slow") == []
}

test "a right answer is never too fast, whatever is written after it" (seed: u64) {
  var rng = random.new(seed)
  network = draw_journeys(edit rng)
  route = network.any_route(edit rng)
  printed =
    print_out(network, route.lines + network.draw_answer(edit rng, route, Slip.all), route.name)
  expect printed.rows[..route.lines.size].all(row => row.is_right())
  expect printed.speed == "never too fast on this route"
}

test "an answer that's right for a whole route is never marked as if it ran backward" (seed: u64) {
  var rng = random.new(seed)
  network = networks.draw_network(edit rng)
  for route in network.routes {
    places = route.lines.filter(line => not is_speed(line))
    for at in 1..places.size - 1 {
      for setting in [Setting { from: places[at] }, Setting { to: places[at] }] {
        printed = print_out(Network { ..network, setting }, route.lines)
        expect printed.items_under("Out of order") == []
      }
    }
  }
}
