import ./alignment { align }
import ./testing/samples { answer_to, chart_of }

// Each item is written as its fault, and then its charted limit or its kind of place.
fn items(charted: Str, answer: Str) -> Text {
  sample = chart_of("line M; {charted}")
  whole = sample.routes[0].landmarks
  list(align(whole, answer_to(sample, answer)), whole)
    .map(item => match item.subject {
      :stretch(stretch) => "{item.fault} {stretch.limit}"
      :place(_, kind) => "{item.fault} {kind}"
    })
    .join(", ")
}

const route = "station Ashby; speed 60; junction B; speed 30; signal C; speed 10; station D"

test "a perfect answer leaves nothing to revise" { expect items(route, route) == "" }

test "the largest excess comes first, and even the smallest comes before any other fault" {
  expect items(route, "speed 61; junction B; speed 5; signal C; speed 40; station D")
    == "too_fast 10, too_fast 60, forgotten station, too_slow 30"
}

test "equal excesses stay in the order of the route" {
  expect items(route, route.replace("60", "65").replace("10", "15")) == "too_fast 60, too_fast 10"
}

test "an empty answer has every limit and place to learn" {
  expect items(route, "")
    == "no_limit 10, no_limit 30, no_limit 60, "
      + "forgotten signal, forgotten junction, forgotten station, forgotten station"
}

test "each fault in a place is listed once, in order of seriousness" {
  expect items(
    "station Ashby; speed 60; junction B; signal C; station D; station E; branch N from B; station F",
    "station Ashbi; speed 60; station E; junction B; junction B; signal X; station C; station D; station F",
  )
    == "wrong_branch station, out_of_order station, wrong_kind signal, not_on_chart signal, "
      + "repeated junction, misspelled station"
}

test "the highest possible speed is compared like any other" {
  expect items(route, "station Ashby; speed {Int.max_value()}; junction B; signal C; station D")
    == "too_fast 10, too_fast 30, too_fast 60"
}

test "a slip in the word Junction doesn't hide that the junction is passed too fast" {
  (charted, written) = each(
    ("junction Moor Junction", "junction Moor Junktoin"),
    ("junction Moor Junction", "station Moor Jn"),
    ("junction Moor", "station Moor Junction"),
  )
  expect items(
    "station A; speed 30; {charted}; speed 60; station B",
    "station A; speed 30; speed 60; {written}; station B",
  ).starts_with("too_fast 30")
}
