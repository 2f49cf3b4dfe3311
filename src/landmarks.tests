import ./chart

fn parse_answer(text: Str) -> List<Landmark> { split_lines(text).map(line => line.landmark()) }

fn labels(text: Str) -> Text {
  parse_answer(text).map(landmark => landmark.label()).join(", ")
}

test "reads each kind of landmark" {
  expect labels("station Ash Vale\nspeed 40\nsignal AV12\njunction Moor")
    == "station Ash Vale, speed 40, signal AV12, junction Moor"
}

test "ignores comments, blank lines, spacing and the kind of line ending" {
  expect labels("\u{feff}# Ann\r\n\r\n  STATION\tAsh \u{a0} Vale \rspeed 40\n")
    == "station Ash Vale, speed 40"
  expect labels(each("signal #4", "signal #4 # not sure", "#Ann\nsignal #4")) == "signal #4"
  expect labels("") == ""
}

test "a comment or a name ends at any kind of line break" {
  end = each("\n", "\r\n", "\r", "\u{b}", "\u{c}", "\u{85}", "\u{2028}", "\u{2029}")
  expect labels("# Ann{end}speed 90{end}station A # or B{end}signal S1{end}station C")
    == "speed 90, station A, signal S1, station C"
  expect parse_answer("station A{end}{end}speed") fails BadLine { number: 3, .. }
}

test "a keyword may be abbreviated or have a typo" {
  expect labels("stn A\nsig B\njct C\nstaton D\nsingal E\nsped 5")
    == "station A, signal B, junction C, station D, signal E, speed 5"
  expect labels(each("jn A", "jcn A", "junc A")) == "junction A"
  expect parse_answer(each("stton A", "sgnl A", "spd 5")) fails BadLine { number: 1, .. }
}

test "a digit that slips into the keyword isn't dropped as a typo" {
  expect parse_answer(each("speed1 20", "signal1 2")) fails BadLine { number: 1, .. }
}

test "a line that can't be read is refused by its number" {
  line = each(
    "speed",
    "speed 0",
    "speed -5",
    "speed 4O",
    "speed 40 mph",
    "speed 9223372036854775808",
    "station",
    "signal ?",
    "tunnel Long",
  )
  expect parse_answer("station A\r\n\n{line}") fails BadLine { number: 3, .. }
}

test "a limit can't hide in a name" {
  line = each(
    "signal S1, speed 90",
    "station Moor (Speed90)",
    "signal S1, speed: 90",
    "signal S1 linespeed=90",
    "junction Moor - speed limit 90",
  )
  expect parse_answer(line) fails BadLine {
    number: 1,
    problem: "a speed change needs a line of its own",
  }

  expect labels("station Speedwell 2") == "station Speedwell 2"
  expect labels("signal High Speed HS1") == "signal High Speed HS1"
}

test "a limit can't hide in a name behind a unit, a typo or wide digits" {
  line = each("station Fenwick 90 mph", "signal S1 sped 90", "signal S1 speed \u{ff19}\u{ff10}")
  expect parse_answer(line) fails BadLine {
    number: 1,
    problem: "a speed change needs a line of its own",
  }
}

test "any speed reads back" (limit: Speed) {
  expect parse_answer("speed {limit}") == [Landmark.speed(limit)]
}

fn digits_in(text: Str) -> List<Char> { text.char_list().filter(char => unicode.is_digit(char)) }

// Returns the line with each single typo that these keys can make, wherever it falls.
fn mistypings(line: Str, keys: Str) -> List<Text> {
  var lines = List<Text>()
  for at in 0..line.size {
    (before, after) = (line[..at], line[at + 1..])
    lines.push(before + after)
    if not after.is_empty() {
      lines.push("{before}{after[..1]}{line[at..at + 1]}{after[1..]}")
    }

    for key in keys.chars {
      lines.extend(["{before}{key}{after}", "{before}{key}{line[at..]}"])
    }
  }

  lines
}

test "however a line is mistyped, it's refused or read with every digit that it has" {
  line = each("speed 125", "signal 12", "sig 12", "station 4 Oaks", "junction 31", "jn 31")
  for typed in mistypings(line, "7\u{ff17}x -") {
    answer = parse_answer(typed) catch _ { continue }
    expect answer.flat_map(landmark => digits_in(landmark.label())) == digits_in(typed)
  }
}

const readme: [u8] = embed "../README.md"

fn listed_units() -> List<Text> {
  text = readme.utf8_lossy()
  (_, some(rest)) = text.cut_text("The units are ") else panic("README.md lists the units")
  words = rest.cut_text("`.").0.words().filter(word => word != "and")
  words.map(word => word.replace("`", "").replace(",", ""))
}

// Returns the lines that are read as this limit, and the limit with each way to write a unit.
fn ways_to_write(limit: Speed) -> List<Text> {
  units = listed_units().flat_map(unit => [unit, unit.upper_ascii()])
  mistypings("speed {limit}", "ex").filter(line => {
    (parse_answer(line) catch _ { return false }) == [Landmark.speed(limit)]
  }) + units.flat_map(unit => ["{limit} {unit}", "{limit}{unit}"])
}

test "a limit that shares its line with a place is refused, in an answer or a chart" {
  place = each("signal S1", "station Ash Vale", "jn 4")
  gap = each(" ", ", ", " (", "/", " - ")
  for limit in ways_to_write(each(5, 125)) {
    line = "{place}{gap}{limit}"
    expect parse_answer(line) fails BadLine { number: 1, .. }
    expect chart.parse("line M\nstation A\nspeed 40\n{line}") fails BadLine { number: 4, .. }
  }
}

test "a name that only looks like a limit is read as a name" {
  name = each("Speen 2", "North Speen", "Yard Limit 1", "MPH 12", "Mile 90", "12 Km Post")
  expect labels("signal {name}") == "signal {name}"
}

test "each unit in README.md gives a limit away, however it's typed" {
  unit = each(listed_units())
  punctuation = each("/", ".", " ", "-", " / ")
  typed = unicode.split_where(unit, char => char is '.' | '/').join(punctuation)
  line = "signal S1 90{each("", " ")}{each(typed, typed.upper_ascii())}{each("", " ahead")}"
  expect parse_answer(line) fails BadLine { number: 1, .. }
  expect chart.parse("line M\nstation A\nspeed 40\n{line}") fails BadLine { number: 4, .. }
}

test "no other unit counts" {
  distance = each("k", "km", "m", "mi")
  unit = "{distance}{each("", "/", "p")}{each("", "h", "hr", "hour", "hrs")}"
  line = "signal Post 12{each("", " ")}{unit}"
  if not listed_units().has(unit) { expect labels(line) == line }
}
