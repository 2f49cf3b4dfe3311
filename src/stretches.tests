import ./alignment { align }
import ./testing/samples { answer_to, chart_of }

const route = "station A; speed 60; station B; speed 30; station C; speed 50; station D"

// Each stretch is written as its rows, and then the remembered limit over the charted one.
fn stretches(answer: Str) -> Text {
  sample = chart_of("line M; {route}")
  split(align(sample.routes[0].landmarks, answer_to(sample, answer)))
    .map(
      each => "{each.from}-{each.to} {each.believed.map(speed => "{speed}") else "?"}/{each.limit}"
    )
    .join(", ")
}

test "forgetting every place leaves the limits right" {
  expect stretches(each(route, "speed 60; speed 30; speed 50")) == "1-3 60/60, 3-5 30/30, 5-6 50/50"
}

test "a forgotten change leaves the earlier limit in force" {
  expect stretches(route.replace("speed 30;", "")) == "1-3 60/60, 3-5 60/30, 5-6 50/50"
  expect stretches("station A; speed 60") == "1-3 60/60, 3-5 60/30, 5-6 60/50"
}

test "slowing down late and speeding up early each leave a stretch too fast" {
  expect stretches("station A; speed 60; station B; station C; speed 30; speed 50; station D")
    == "1-3 60/60, 3-5 60/30, 5-6 30/30, 6-7 50/50"
  expect stretches("station A; speed 60; station B; speed 30; speed 50; station C; station D")
    == "1-3 60/60, 3-4 30/30, 4-6 50/30, 6-7 50/50"
}

test "there's no remembered limit before the first that's written" {
  expect stretches("station C; speed 50; station D") == "1-3 ?/60, 3-5 ?/30, 5-6 50/50"
}

test "a limit is compared from the origin, but not beyond the terminus" {
  expect stretches(route.replace("speed 60", "speed 90; speed 60") + "; speed 99; station E")
    == "1-2 90/60, 2-4 60/60, 4-6 30/30, 6-7 50/50"
}
