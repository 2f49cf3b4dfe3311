import random
import ./landmarks { BadLine }
import ./testing/networks { draw_network, is_speed, misspelled }
import ./testing/samples { answer_to, chart_of }

// Returns each landmark of a small chart that a line can be aligned with, and how well.
fn matches(line: Str) -> Text {
  sample = chart_of(
    "line M; station Marton; speed 40; junction Ashby; station Ashby; junction Moor; branch B from Moor; station Morton"
  )
  recalled = answer_to(sample, line)[0]
  sample.routes[1].landmarks
    .filter_map(charted => "{charted.label()}: {try compare(charted, recalled)}")
    .join(", ")
}

test "a name means the closest charted one" {
  expect matches("station Morton") == "station Morton: right"
  expect matches("station Mortom") == "station Morton: misspelled"
  expect matches("station Merton") == "station Marton: misspelled, station Morton: misspelled"
  expect matches("station Leeds") == ""
}

test "the kind chooses between places that share a name" {
  expect matches("station Ashbey") == "station Ashby: misspelled"
  expect matches("junction Ashby") == "junction Ashby: right"
  expect matches("station Moor") == "junction Moor: wrong_kind"
}

test "a speed change can be aligned with any other" {
  expect matches("speed 40") == "speed 40: right"
  expect matches("speed 41") == "speed 40: wrong_limit"
}

test "a station that's named after a junction is told from the junction" {
  sample = chart_of("line M; station Moor Junction; speed 40; junction Moor")
  kind = each("station", "junction")
  line = answer_to(sample, "{kind} Moor {each("Junction", "Junctoin", "Junktoin", "Jn")}")[0]
  expect line.meanings.map(place => place.kind.name).join(", ") == kind
}

const town = "line Town; station Ashby; speed 30; signal Ashby 12A; station Hope & Anchor; "
  + "signal S1; signal S190; junction Yard 3; station Yard; station Dock 2; station Dock"

test "a number is a limit only after a place of the kind written, in a name that means nothing" {
  refused = each(
    "station Dock 3",
    "signal S-1 at 9 or so",
    "stn hope and anchor stn 5",
    "signal Ashby 12A 5",
  )
  expect answer_to(chart_of(town), refused) fails BadLine { number: 1, .. }
}

test "a number is found after the longest way to write a place, however far after" {
  sample = chart_of("line M; station A; speed 30; junction Moor")
  expect answer_to(
    sample,
    "junction M o o x r J u n c t i o n {"and ".repeat(each(0, 99))}90",
  ) fails BadLine { number: 1, .. }
}

test "any other name with a number in it is marked" {
  (line, meanings) = each(
    ("station Dock 2", "station Dock 2"),
    ("station Dok 2", "station Dock 2"),
    ("station Yard 3", "junction Yard 3"),
    ("signal S1, 90", "signal S190"),
    ("signal Ashby 21", ""),
    ("station Leeds 90", ""),
    ("station Hope 90", ""),
    ("station 90 Ashby", ""),
    ("station Ashby limit90", ""),
    ("station 90", ""),
  )
  expect answer_to(chart_of(town), line)[0].meanings.map(place => place.label()).join(", ")
    == meanings
}

const gaps: List<Text> = [" ", ", ", ",", " (", "/", " - ", "=", ": ", " & ", "\u{a0}"]
const remarks: List<Text> = ["limit", "max", "then", "at", "Halt", "A1"]
const numbers: List<Text> = ["5", "90", "125", "0", "\u{ff19}\u{ff10}"]

fn one_of(edit rng: random.Rng, choices: [Text]) -> Text { choices[rng.below(choices.size)] }

test "a number after a charted place is refused, whatever stands around it" (seed: u64) {
  var rng = random.new(seed)
  network = draw_network(edit rng)
  sample = chart_of(network.chart)
  route = network.any_route(edit rng)
  for at, place in route.lines {
    if is_speed(place) { continue }
    var words = List.filled_by(rng.below(3), _ => one_of(edit rng, remarks))
    words.insert(rng.below(words.size + 1), one_of(edit rng, numbers))
    var lines = copy route.lines
    if rng.below(2) == 0 { lines[at] = misspelled(place) }
    expect answer_to(sample, lines.join(";")).size == lines.size

    for word in words { lines[at] += one_of(edit rng, gaps) + word }
    expect answer_to(sample, lines.join(";")) fails BadLine { number: at + 1, .. }
  }
}

// These names often begin with one another, and end in numbers.
type Word = dock | dick | upper | lower | a | b | one | two | signal
type Name = List<Word> where 1 <= it.size <= 4

fn spelled(name: [Word]) -> Text {
  name.map(word => word.name).join(" ").replace("one", "1").replace("two", "2")
}

test "a place that's written as the chart has it is right, whatever else is charted" (
  places: List<(landmarks.Kind, Name)>,
) {
  lines = places.map(((kind, name)) => "{kind.name} {spelled(name)}")
  var text = "line Main; station Origin; speed 40; junction Fork; station End"
  for at, line in lines { text.add("; branch B{at} from Fork; {line}") }
  sample = chart_of(text)
  for at, recalled in answer_to(sample, lines.join(";")) {
    expect compare(sample.routes[at + 1].landmarks[3], recalled) == :right
  }
}
