// Decides whether a written name could be a misspelling of a charted one.
import text_search
import unicode
import ./landmarks { Kind, Place }
import ./typos { count_typos }

const compass_points: List<Text> = ["north", "south", "east", "west"]

// A name without its case, accents, spaces and punctuation. Its digits are also kept apart, since
// any change in those names another place.
pub type NameKey {
  kind: Kind,
  whole: Text,
  text: Text,  // without a last word that only repeats the kind, so "Moor Jn" is junction "Moor"
  stem: Text,  // without its last word, whatever that is
  last_word: Text,  // spelled out, if it's an abbreviation of any kind
  digits: Text,
}

pub fn NameKey.new(place: Place) -> NameKey {
  var words = words_in(place.name)
  whole = words.join("")
  last_word = words.pop() else ""
  stem = words.join("")
  repeats_kind = not stem.is_empty() and Kind.from_word(last_word) == place.kind
  NameKey {
    kind: place.kind,
    text: if repeats_kind { stem } else { whole },
    last_word: if Kind.from_abbreviation(last_word) is some(kind) { kind.name } else { last_word },
    digits: unicode.split_where(whole, char => not unicode.is_digit(char)).join(""),
    whole,
    stem,
  }
}

// Returns the words of a name, without their case and accents.
pub fn words_in(name: Str) -> List<Text> {
  visible = unicode.split_where(name, unicode.is_default_ignorable).join("")
  folded = text_search.fold(unicode.nfc(visible)).replace("&", " and ")
  unicode.split_where(folded, is_separator)
    .filter(word => not word.is_empty())
    .map(word => "{word}")
}

fn is_separator(char: Char) -> Bool { char == ' ' or unicode.is_punctuation_or_symbol(char) }

pub fn NameKey.is_same(self, other: NameKey) -> Bool { @text == other.text }

// A name with more words than this isn't taken for this charted one, even at a letter to a word.
pub fn NameKey.most_words(self) -> Int {
  @whole.size + typos_allowed(@whole.size) + @kind.name.size
}

// Returns how many typos turn this charted name into `written`, or none if it's another name.
pub fn NameKey.typos_in(self, written: NameKey) -> Int? {
  claim if self == written { result == 0 }
  claim if result is some(typos) { typos >= 0 }

  if @whole == written.whole { return 0 }
  if @digits != written.digits { return none }
  written.readings(@kind).filter_map(((text, typos)) => typos + try @typos_in_text(text)).min()
}

// Returns what this written name may be, as the name of a place of the charted kind, since it may
// end with that kind whichever kind its line gives. Each has the typos in the ending that it drops.
fn NameKey.readings(self, charted: Kind) -> List<(Text, Int)> {
  var readings: List<(Text, Int)> = [(@text, 0), (@whole, 0), (@stem + @last_word, 0)]
  if @whole.strip_suffix(charted.name) is some(name) { readings.push((name, 0)) }
  if count_typos(charted.name, @last_word, typos_allowed(charted.name.size)) is some(typos) {
    readings.push((@stem, typos))
  }

  readings.dedup()
  readings
}

// Text that's closer to this name with another compass point in it names another place.
fn NameKey.typos_in_text(self, text: Str) -> Int? {
  claim if result is some(typos) { typos >= 0 }

  letters = @text.char_count() - @digits.char_count()
  typos = try count_typos(@text, text, typos_allowed(letters))
  is_closer = with_other_points(@text).any(other => count_typos(other, text, typos - 1) is not none)
  if is_closer { none } else { typos }
}

// Returns each name that differs from this one in just one compass point.
fn with_other_points(name: Str) -> List<Text> {
  var names = List<Text>()
  for (at, _) in unicode.char_indices(name) {
    for point in compass_points {
      rest = name[at..].strip_prefix(point) else continue
      for other in compass_points {
        if other != point { names.push("{name[..at]}{other}{rest}") }
      }
    }
  }

  names
}

table typos_allowed(letters: Int) -> Int {
  0..=3  => 0
  4..=7  => 1
  8..=11 => 2
  else   => 3
}
