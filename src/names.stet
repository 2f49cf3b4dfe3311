// Decides whether a written name could be a misspelling of a charted one.
import text_search
import unicode
import ./landmarks { Kind, Place }
import ./typos { count_typos }

const compass_points: List<Text> = ["north", "south", "east", "west"]

// A name without its case, accents, spaces and punctuation. Its digits are also kept apart, since
// any change in those names another place.
pub type NameKey { whole: Text, text: Text, digits: Text }

// A last word that only repeats the kind is dropped from `text`, so "Moor Jn" is junction "Moor".
pub fn NameKey.new(place: Place) -> NameKey {
  folded = text_search.fold(unicode.nfc(place.name)).replace("&", " and ")
  var words = unicode.split_where(folded, is_separator).filter(word => not word.is_empty())
  whole = words.join("")
  if words.size > 1 and Kind.from_word(words[words.size - 1]) == place.kind { _ = words.pop() }

  text = words.join("")
  NameKey {
    digits: unicode.split_where(text, char => not unicode.is_digit(char)).join(""),
    whole,
    text,
  }
}

fn is_separator(char: Char) -> Bool { char == ' ' or unicode.is_punctuation_or_symbol(char) }

pub fn NameKey.is_same(self, other: NameKey) -> Bool { @text == other.text }

// Returns how many typos turn this charted name into `written`, or none if it's another name.
pub fn NameKey.typos_in(self, written: NameKey) -> Int? {
  claim if self == written { result == 0 }
  claim if result is some(typos) { typos >= 0 }

  if @whole == written.whole { return 0 }
  if @digits != written.digits { return none }
  @typos_in_text(written.text)
}

// Text that's closer to this name with another compass point in it names another place.
fn NameKey.typos_in_text(self, text: Str) -> Int? {
  claim if result is some(typos) { typos >= 0 }

  letters = @text.char_count() - @digits.char_count()
  typos = try count_typos(@text, text, typos_allowed(letters))
  is_closer = with_other_points(@text).any(other => count_typos(other, text, typos - 1) is not none)
  if is_closer { none } else { typos }
}

// Returns each name that differs from this one in just one compass point.
fn with_other_points(name: Str) -> List<Text> {
  var names = List<Text>()
  for (at, _) in unicode.char_indices(name) {
    for point in compass_points {
      rest = name[at..].strip_prefix(point) else continue
      for other in compass_points {
        if other != point { names.push("{name[..at]}{other}{rest}") }
      }
    }
  }

  names
}

table typos_allowed(letters: Int) -> Int {
  0..=3  => 0
  4..=7  => 1
  8..=11 => 2
  else   => 3
}
