// Landmarks, and the notation that charts and answers share: one landmark on each line.
import unicode
import ./typos { count_typos }

// A speed limit, in whichever unit the chart uses.
pub type Speed = Int where it >= 1

// These are in order of how much it matters to forget one.
pub type Kind = signal | junction | station

pub data Place { kind: Kind, name: Text }

// A speed change has no name, so it's known only by its limit and by the places around it.
pub type Landmark = place(Place) | speed(Speed)

// A line that isn't blank or a comment. `keyword` is its first word, in lower case.
pub data Line { number: Int, keyword: Text, rest: Text }
pub data BadLine { number: Int, problem: Text }

pub fn Place.label(self) -> Text { "{@kind.name} {@name}" }

pub fn Landmark.label(self) -> Text {
  match self {
    :place(place) => place.label()
    :speed(limit) => "speed {limit}"
  }
}

// Returns the kind that a lower-case word stands for. It may be abbreviated, or have one typo.
pub fn Kind.from_word(word: Str) -> Kind? {
  Kind.from_abbreviation(word) else Kind.all.first_where(kind => is_keyword(word, kind.name))
}

pub fn Kind.from_abbreviation(word: Str) -> Kind? {
  match word {
    "sig" => :signal
    "jn" | "jct" | "jcn" | "junc" => :junction
    "stn" => :station
    else => none
  }
}

// A digit is never a typo, since it may belong to the number, as in "speed1 20".
fn is_keyword(word: Str, keyword: Str) -> Bool {
  not word.chars.any(unicode.is_digit) and count_typos(word, keyword, 1) is not none
}

pub fn split_lines(text: Str) -> List<Line> {
  var lines = List<Line>()
  for index, line in with_plain_line_ends(text).lines() {
    var words = unicode.words(line)
    if words.find("#") is some(comment) { words.truncate(comment) }
    first = words.first() else continue
    if first.starts_with("#") { continue }
    lines.push(Line { number: index + 1, keyword: first.lower_ascii(), rest: words[1..].join(" ") })
  }

  lines
}

// Every kind of line break ends a line, or what follows could be taken for a name or a comment.
fn with_plain_line_ends(text: Str) -> Text {
  unicode.split_where(text.replace("\r\n", "\n"), is_line_break).join("\n")
}

fn is_line_break(char: Char) -> Bool {
  char is '\r' | '\u{b}' | '\u{c}' | '\u{85}' | '\u{2028}' | '\u{2029}'
}

pub fn Line.error(self, problem: Str) -> BadLine { BadLine { number: @number, problem } }

pub fn Line.hidden_limit(self) -> BadLine { @error("a speed change needs a line of its own") }

pub fn Line.landmark(self) -> Landmark {
  if is_keyword(@keyword, "speed") {
    limit = parse_speed(@rest)
      else fail @error("a speed is a whole number above 0 with no unit, as in \"speed 40\"")
    return :speed(limit)
  }

  kind = Kind.from_word(@keyword)
    else fail @error("expected station, signal, junction or speed, but found \"{@keyword}\"")
  if not @rest.chars.any(is_letter_or_digit) { fail @error("this {kind.name} needs a name") }
  if mentions_a_limit(@rest) { fail @hidden_limit() }
  :place(Place { kind, name: @rest })
}

// If "signal S1, speed 90" or "signal S1, 90 mph" were read as a name, its limit would never be
// compared.
pub fn mentions_a_limit(name: Str) -> Bool {
  words = unicode
    .split_where(name.lower_ascii(), char => not is_letter_or_digit(char))
    .filter(word => not word.is_empty())
  has_speed_then_number(words) or has_number_then_unit(words)
}

// A misspelled "speed" could be a name, such as Speen, so it counts only between a name and a
// number.
fn has_speed_then_number(words: [Str]) -> Bool {
  for at in 2..words.size {
    if is_keyword(words[at - 1], "speed") and starts_with_digit(words[at]) { return true }
  }

  words.join("").split_text("speed")[1..].any(starts_with_digit)
    or (words.find("speed") is some(at) and words[at..].any(starts_with_digit))
}

// These have a space in place of any punctuation.
const speed_units: List<Text> = [
  "mph", "m p h", "kph", "k p h", "kmph", "kmh", "kmhr", "km h", "km hr", "km hour",
]

fn has_number_then_unit(words: [Str]) -> Bool {
  after_digits = unicode.split_where(words.join(" ") + " ", unicode.is_digit)
  after_digits[1..].any(text => speed_units.any(unit => text.trim_start().starts_with("{unit} ")))
}

fn starts_with_digit(text: Str) -> Bool {
  text.chars.first() is some(char) and unicode.is_digit(char)
}

fn parse_speed(text: Str) -> Speed? { Speed.of(try text.parse_digits(10)) }

pub fn is_letter_or_digit(char: Char) -> Bool { unicode.is_letter(char) or unicode.is_digit(char) }
