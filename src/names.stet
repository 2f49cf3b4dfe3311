// Decides whether a written name could be a misspelling of a charted one.
import text_search
import unicode
import ./landmarks { Kind, Place }
import ./typos { count_typos }

const compass_points: List<Text> = ["north", "south", "east", "west"]

table opposite_of(word: Str) -> Str? {
  "upper" => "lower"
  "lower" => "upper"
  "inner" => "outer"
  "outer" => "inner"
  "old"   => "new"
  "new"   => "old"
  else    => none
}

// A name without its case, accents, spaces and punctuation. Its digits are also kept apart, since
// any change in those names another place.
pub type NameKey {
  kind: Kind,
  whole: Text,
  text: Text,  // without a last word that only repeats the kind, so "Moor Jn" is junction "Moor"
  words: List<Text>,  // those that make up `text`
  stem: Text,  // without its last word, whatever that is
  last_word: Text,  // spelled out, if it's an abbreviation of any kind
  digits: Text,
}

pub fn NameKey.new(place: Place) -> NameKey {
  var words = words_in(place.name)
  whole = words.join("")
  last_word = words.pop() else ""
  stem = words.join("")
  repeats_kind = not stem.is_empty() and Kind.from_word(last_word) == place.kind
  if not repeats_kind { words.push(last_word) }
  NameKey {
    kind: place.kind,
    text: words.join(""),
    last_word: if Kind.from_abbreviation(last_word) is some(kind) { kind.name } else { last_word },
    digits: unicode.split_where(whole, char => not unicode.is_digit(char)).join(""),
    whole,
    words,
    stem,
  }
}

// Returns the words of a name, without their case and accents.
pub fn words_in(name: Str) -> List<Text> {
  visible = unicode.split_where(name, unicode.is_default_ignorable).join("")
  folded = text_search.fold(unicode.nfc(visible)).replace("&", " and ")
  unicode.split_where(folded, is_separator)
    .filter(word => not word.is_empty())
    .map(word => "{word}")
}

fn is_separator(char: Char) -> Bool { char == ' ' or unicode.is_punctuation_or_symbol(char) }

pub fn NameKey.is_same(self, other: NameKey) -> Bool { @text == other.text }

pub fn is_same_place(one: Place, other: Place) -> Bool {
  one.kind == other.kind and NameKey(one).is_same(NameKey(other))
}

// A name with more words than this isn't taken for this charted one, even at a letter to a word.
pub fn NameKey.most_words(self) -> Int {
  @whole.size + typos_allowed(@whole.size) + @kind.name.size
}

// Returns how many typos turn this charted name into `written`, or none if it's another name.
pub fn NameKey.typos_in(self, written: NameKey) -> Int? {
  claim if self == written { result == 0 }
  claim if result is some(typos) { typos >= 0 }

  if @whole == written.whole { return 0 }
  if @digits != written.digits { return none }
  fewest = try written.forms(@kind)
    .filter_map(((text, typos)) => typos + try @typos_in_text(text, written.words))
    .min()
  if @has_other_last_letter(written) { none } else { fewest }
}

fn NameKey.has_other_last_letter(self, written: NameKey) -> Bool {
  @last_letter(@kind) is some(letter)
    and written.last_letter(@kind) is some(other)
    and letter != other
}

// Returns the letter that ends this name, if it stands alone or follows a digit. A last word that
// gives this name's kind, or the charted one, is left aside.
fn NameKey.last_letter(self, charted: Kind) -> Char? {
  ends_with_charted = @text == @whole and @typos_in_ending(charted) is not none
  word = try @words.get(@words.size - if ends_with_charted { 2 } else { 1 })
  [letter] = (try unicode.split_where(word, unicode.is_digit).last()).char_list() else return none
  if unicode.is_letter(letter) { letter } else { none }
}

// Returns none if the last word isn't that kind.
fn NameKey.typos_in_ending(self, kind: Kind) -> Int? {
  count_typos(kind.name, @last_word, typos_allowed(kind.name.size))
}

// Returns the forms that this written name may have as the name of a place of the charted kind,
// since it may end with that kind whichever kind its line gives. Each comes with the typos in the
// ending that it drops.
fn NameKey.forms(self, charted: Kind) -> List<(Text, Int)> {
  var forms: List<(Text, Int)> = [(@text, 0), (@whole, 0), (@stem + @last_word, 0)]
  if @whole.strip_suffix(charted.name) is some(name) { forms.push((name, 0)) }
  if @typos_in_ending(charted) is some(typos) { forms.push((@stem, typos)) }

  forms.dedup()
  forms
}

// Text that's closer to this name with another compass point in it, or with the opposite of one of
// its words, names another place.
fn NameKey.typos_in_text(self, text: Str, written_words: [Text]) -> Int? {
  claim if result is some(typos) { typos >= 0 }

  letters = @text.char_count() - @digits.char_count()
  typos = try count_typos(@text, text, typos_allowed(letters))
  others = with_other_points(@text) + with_opposites(@words, written_words)
  is_closer = others.any(other => count_typos(other, text, typos - 1) is not none)
  if is_closer { none } else { typos }
}

// Returns each name that differs from this one in just one compass point.
fn with_other_points(name: Str) -> List<Text> {
  var names = List<Text>()
  for (at, _) in unicode.char_indices(name) {
    for point in compass_points {
      rest = name[at..].strip_prefix(point) else continue
      for other in compass_points {
        if other != point { names.push("{name[..at]}{other}{rest}") }
      }
    }
  }

  names
}

// Returns each name that differs from this one in just one word, whose opposite was written as a
// whole word.
fn with_opposites(words: [Text], written_words: [Text]) -> List<Text> {
  var names = List<Text>()
  for at, word in words {
    if opposite_of(word) is some(opposite) and written_words.has(opposite) {
      names.push("{words[..at].join("")}{opposite}{words[at + 1..].join("")}")
    }
  }

  names
}

table typos_allowed(letters: Int) -> Int {
  0..=3  => 0
  4..=7  => 1
  8..=11 => 2
  else   => 3
}
