import ./samples { answer_to, chart_of }

// Returns each landmark of a small chart that a line can be aligned with, and how well.
fn readings(line: Str) -> Text {
  sample = chart_of(
    "line M; station Marton; speed 40; junction Ashby; station Ashby; junction Moor; branch B from Moor; station Morton"
  )
  recalled = answer_to(sample, line)[0]
  sample.routes[1].landmarks
    .filter_map(charted => "{charted.label()}: {try compare(charted, recalled)}")
    .join(", ")
}

test "a name means the closest charted one" {
  expect readings("station Morton") == "station Morton: right"
  expect readings("station Mortom") == "station Morton: misspelled"
  expect readings("station Merton") == "station Marton: misspelled, station Morton: misspelled"
  expect readings("station Leeds") == ""
}

test "the kind chooses between places that share a name" {
  expect readings("station Ashbey") == "station Ashby: misspelled"
  expect readings("junction Ashby") == "junction Ashby: right"
  expect readings("station Moor") == "junction Moor: wrong_kind"
}

test "a speed change can be aligned with any other" {
  expect readings("speed 40") == "speed 40: right"
  expect readings("speed 41") == "speed 40: wrong_limit"
}

test "a station that's named after a junction is told from the junction" {
  sample = chart_of("line M; station Moor Junction; speed 40; junction Moor")
  kind = each("station", "junction")
  line = answer_to(sample, "{kind} Moor {each("Junction", "Junctoin", "Junktoin", "Jn")}")[0]
  expect line.meanings.map(place => place.kind.name).join(", ") == kind
}
