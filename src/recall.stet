// Works out which charted places each line of an answer could mean, before any line is aligned.
import unicode
import ./chart { Chart }
import ./landmarks { Landmark, Line, Place, split_lines }
import ./names { NameKey, is_same_place, words_in }
import ./proving/alignments { can_pair, is_on_route }
import ./proving/omissions { is_right }

// A line of an answer. It has several meanings only if they're equally close to what was written.
pub data Recalled { written: Landmark, meanings: List<Place> = [], is_misspelled: Bool = false }

pub fn Recalled.is_limit(self) -> Bool { @written is :speed(_) }

pub fn Recalled.could_mean_any(self, landmarks: [Landmark]) -> Bool {
  claim result == is_on_route(landmarks, self)

  @written is :place(_) and @meanings.any(place => landmarks.has(:place(place)))
}

// How a line of an answer compares with the charted landmark that it's aligned with.
pub table Match | earns_credit: Bool {
  right         | true
  misspelled    | true
  wrong_kind    | false
  wrong_limit   | false
}

// Returns none if the two can't be aligned.
pub fn compare(charted: Landmark, recalled: Recalled) -> Match? {
  claim (result is not none) == can_pair(charted, recalled)
  claim (result is some(found) and found.earns_credit) == is_right(charted, recalled)

  match (charted, recalled.written) {
    (:speed(limit), :speed(remembered)) => if limit == remembered { :right } else { :wrong_limit }
    (:place(place), :place(written)) if recalled.meanings.has(place) => {
      if place.kind != written.kind { return :wrong_kind }
      if recalled.is_misspelled { :misspelled } else { :right }
    }
    else => none
  }
}

// Names are looked up in the whole chart, so that the name of a place on one branch is never taken
// for a misspelling of a place on another. A line that can't be read refuses the whole answer,
// since skipping it could hide a wrong speed.
pub fn recognize(chart: Chart, lines: [Line]) -> List<Recalled> {
  claim if succeeds {
    result.size == lines.size and every at, line in lines {
      line.landmark() returns written and result[at].written == written
    }
  }

  // A landmark that's written just as the chart has it is always recognized.
  claim if succeeds {
    every line in result {
      if is_charted(chart, line.written) { is_right(line.written, line) }
    }
  }

  // If an answer is refused, it has a line that isn't written as the chart has it.
  claim if fails {
    any line in lines {
      not (line.landmark() returns written and is_charted(chart, written))
    }
  }

  places = index_places(chart)
  lines.map(line => match line.landmark() {
    :place(place) => {
      recalled = recognize_place(places, place)
      if recalled.meanings.is_empty() and hides_a_limit(places, place) { fail line.hidden_limit() }
      without_namesakes(chart, place, recalled)
    }
    :speed(limit) => Recalled { written: :speed(limit) }
  })
}

// Even with no typos a name can mean two places of one route, as Workstation also means the station
// Work. Their order can't tell them apart if one is forgotten, or isn't on the journey.
fn without_namesakes(chart: Chart, written: Place, line: Recalled) -> Recalled {
  if line.meanings.size < 2 { return line }

  named = line.meanings.filter(place => is_same_place(place, written))
  meanings = line.meanings.filter(
    place => named.has(place) or not named.any(other => share_a_route(chart, place, other))
  )
  Recalled { ..line, meanings }
}

fn share_a_route(chart: Chart, one: Place, other: Place) -> Bool {
  chart.routes.any(route => route.landmarks.has(:place(one)) and route.landmarks.has(:place(other)))
}

// Reads a place that the instructor names. It's none unless an answer would have it marked right,
// with the right kind and no typos.
pub fn look_up(chart: Chart, text: Str) -> Recalled? {
  [line] = (recognize(chart, split_lines(text)) catch _ { return none }) else return none
  if line.meanings.any(place => compare(:place(place), line) == :right) { line } else { none }
}

spec fn is_charted(chart: Chart, landmark: Landmark) -> Bool {
  any route in chart.routes { route.landmarks.has(landmark) }
}

// The name starts with a charted place of its own kind, and has a number after that, as in
// "signal AC18, 90".
fn hides_a_limit(places: Map<Place, NameKey>, written: Place) -> Bool {
  words = words_in(written.name)
  last_number = words.find_last_where(word => word.chars.all(unicode.is_digit)) else return false

  // Trying the longer starts too would take minutes on a very long line.
  most_words = places.map((_, key) => key.most_words()).max() else return false
  for count in 1..=min(last_number, most_words) {
    start = Place { ..written, name: words[..count].join(" ") }
    if recognize_place(places, start).meanings.any(place => place.kind == written.kind) {
      return true
    }
  }

  false
}

fn index_places(chart: Chart) -> Map<Place, NameKey> {
  claim every route in chart.routes {
    every landmark in route.landmarks {
      if landmark is :place(place) { result.has(place) }
    }
  }

  claim every place, key in result { key == NameKey(place) }

  var places = Map<Place, NameKey>()
  for route in chart.routes {
    for landmark in route.landmarks {
      if landmark is :place(place) and not places.has(place) { places[place] = NameKey(place) }
    }
  }

  places
}

// The closest names win, and among those, the ones of the kind that was written.
fn recognize_place(places: Map<Place, NameKey>, written: Place) -> Recalled {
  claim result.written == :place(written)
  claim if places.get(written) == NameKey(written) { result.meanings.has(written) }

  written_key = NameKey(written)
  var candidates = List<(Place, (Int, Bool))>()
  for place, key in places {
    invariant every candidate in candidates { candidate.1.0 >= 0 }
    invariant if places.get(written) == written_key and not _rest.has(written) {
      candidates.has((written, (0, false)))
    }

    typos = key.typos_in(written_key) else continue
    candidates.push((place, (typos, place.kind != written.kind)))
  }

  closest = candidates.map(((_, distance)) => distance).min()
    else return Recalled { written: :place(written) }
  Recalled {
    written: :place(written),
    meanings: candidates.filter(((_, distance)) => distance == closest).map(((place, _)) => place),
    is_misspelled: closest.0 > 0,
  }
}
