// Decides whether a written name could be a misspelling of a charted one.
import text_search
import unicode
import ./landmarks { Kind, Place }
import ./typos { count_typos }

const compass_points: List<Text> = ["north", "south", "east", "west"]

// A name without its case, accents, spaces and punctuation. Its digits and compass points are also
// kept apart, since a small change in those names another place.
pub type NameKey { whole: Text, text: Text, digits: Text, compass_points: List<Text> }

// A last word that only repeats the kind is dropped from `text`, so "Moor Jn" is junction "Moor".
pub fn NameKey.new(place: Place) -> NameKey {
  folded = text_search.fold(unicode.nfc(place.name)).replace("&", " and ")
  var words = unicode.split_where(folded, is_separator).filter(word => not word.is_empty())
  whole = words.join("")
  if words.size > 1 and Kind.from_word(words[words.size - 1]) == place.kind { _ = words.pop() }

  text = words.join("")
  NameKey {
    digits: unicode.split_where(text, char => not unicode.is_digit(char)).join(""),
    compass_points: compass_points.filter(point => words.any(word => word == point)),
    whole,
    text,
  }
}

fn is_separator(char: Char) -> Bool { char == ' ' or unicode.is_punctuation_or_symbol(char) }

pub fn NameKey.is_same(self, other: NameKey) -> Bool { @text == other.text }

// Returns how many typos turn this charted name into `written`, or none if it's another name.
pub fn NameKey.typos_in(self, written: NameKey) -> Int? {
  claim if self == written { result == 0 }
  claim if result is some(typos) { typos >= 0 }

  if @whole == written.whole { return 0 }
  if @digits != written.digits or @points_away_from(written) { return none }
  letters = @text.char_count() - @digits.char_count()
  count_typos(@text, written.text, typos_allowed(letters))
}

fn NameKey.points_away_from(self, other: NameKey) -> Bool {
  @compass_points.any(point => not other.text.contains(point))
    and other.compass_points.any(point => not @text.contains(point))
}

table typos_allowed(letters: Int) -> Int {
  0..=3  => 0
  4..=7  => 1
  8..=11 => 2
  else   => 3
}
