// Works out which charted places each line of an answer could mean, before any line is aligned.
import ./chart { Chart }
import ./landmarks { Landmark, Place }
import ./names { NameKey }
import ./omissions { is_right }
import ./readings { can_pair }

// A line of an answer. It has several meanings only if they're equally close to what was written.
pub data Recalled { written: Landmark, meanings: List<Place> = [], is_misspelled: Bool = false }

// How a line of an answer compares with the charted landmark that it's aligned with.
pub table Match | earns_credit: Bool {
  right         | true
  misspelled    | true
  wrong_kind    | false
  wrong_limit   | false
}

// Returns none if the two can't be aligned.
pub fn compare(charted: Landmark, recalled: Recalled) -> Match? {
  claim (result is not none) == can_pair(charted, recalled)
  claim (result is some(found) and found.earns_credit) == is_right(charted, recalled)

  match (charted, recalled.written) {
    (:speed(limit), :speed(remembered)) => if limit == remembered { :right } else { :wrong_limit }
    (:place(place), :place(written)) if recalled.meanings.has(place) => {
      if place.kind != written.kind { return :wrong_kind }
      if recalled.is_misspelled { :misspelled } else { :right }
    }
    else => none
  }
}

// Names are looked up in the whole chart, so that the name of a place on one branch is never taken
// for a misspelling of a place on another.
pub fn recognize(chart: Chart, answer: [Landmark]) -> List<Recalled> {
  claim result.map(line => line.written) == answer

  // A landmark that's written just as the chart has it is always recognized.
  claim every at, written in answer {
    if any route in chart.routes { route.landmarks.has(written) } { is_right(written, result[at]) }
  }

  places = index_places(chart)
  answer.map(written => match written {
    :place(place) => recognize_place(places, place)
    :speed(_) => Recalled { written }
  })
}

fn index_places(chart: Chart) -> Map<Place, NameKey> {
  claim every route in chart.routes {
    every landmark in route.landmarks {
      if landmark is :place(place) { result.has(place) }
    }
  }

  claim every place, key in result { key == NameKey(place) }

  var places = Map<Place, NameKey>()
  for route in chart.routes {
    for landmark in route.landmarks {
      if landmark is :place(place) and not places.has(place) { places[place] = NameKey(place) }
    }
  }

  places
}

// The closest names win, and among those, the ones of the kind that was written.
fn recognize_place(places: Map<Place, NameKey>, written: Place) -> Recalled {
  claim result.written == :place(written)
  claim if places.get(written) == NameKey(written) { result.meanings.has(written) }

  written_key = NameKey(written)
  var candidates = List<(Place, (Int, Bool))>()
  for place, key in places {
    invariant every candidate in candidates { candidate.1.0 >= 0 }
    invariant if places.get(written) == written_key and not _rest.has(written) {
      candidates.has((written, (0, false)))
    }

    typos = key.typos_in(written_key) else continue
    candidates.push((place, (typos, place.kind != written.kind)))
  }

  closest = candidates.map(((_, distance)) => distance).min()
    else return Recalled { written: :place(written) }
  Recalled {
    written: :place(written),
    meanings: candidates.filter(((_, distance)) => distance == closest).map(((place, _)) => place),
    is_misspelled: closest.0 > 0,
  }
}
