import ./chart { Chart }
import ./journey { offered }
import ./testing/samples { answer_to, chart_of, dock_end, forked_chart, main_end, trunk }

// Returns the branch's name, and then its rivals'.
fn names(sample: Chart, answer: Str) -> Text {
  found = identify(offered(sample), answer_to(sample, answer))
  ([found.journey.name] + found.rivals.map(rival => rival.name)).join(" ")
}

test "the branch on which the answer scores most is the one described" {
  expect names(forked_chart(), "{trunk}; {main_end}") == "Main"
  expect names(forked_chart(), "{trunk}; {dock_end}") == "Dock"
  expect names(forked_chart(), "station Fenwik") == "Main"
  expect names(forked_chart(), "{trunk}; speed 80; signal S3; signal D1; station Saltmere")
    == "Dock"
}

test "the main line's speed doesn't move an answer off a slow branch" {
  expect names(forked_chart(), "{trunk}; speed 80; station Saltmere") == "Dock"
}

test "speeds decide when places don't" {
  expect names(forked_chart(), "{trunk}; speed 80") == "Main"
}

test "a branch with more places but a lower score isn't chosen, and is named" {
  sample =
    chart_of("line Fast; {trunk}; speed 80; speed 70; station F; branch Slow from Moor; station S")
  expect names(sample, "{trunk}; speed 80; speed 70; station S") == "Fast Slow"
  expect names(sample, "{trunk}; speed 80; station S") == "Slow"
}

test "a tie goes to the shortest branch, and the others are named" {
  expect names(forked_chart(), each(trunk, "", "station Leeds")) == "Dock Main"
}

test "a tie between equally long branches goes to the more dangerous, and then the first" {
  sample =
    chart_of("line Fast; {trunk}; speed 80; station F; branch Slow from Moor; speed 20; station S")
  expect names(sample, trunk) == "Slow Fast"
  expect names(sample, "") == "Fast Slow"
}

test "the first limit may come before the origin, but not before a terminus" {
  sample =
    chart_of("line Out; station A; speed 40; station B; line Back; station B; speed 30; station A")
  expect identify(
    offered(sample),
    answer_to(sample, "speed 40; station A; station B"),
  ).alignment.fit.credit == 3
  expect identify(offered(sample), answer_to(sample, "speed 40; station B")).alignment.fit.credit
    == 2
}

test "the first limit may come before an origin that another route spells differently" {
  sample = chart_of(
    "line Out; station Ashby; speed 40; station B; line Back; station B; speed 30; station Ashby Stn"
  )
  answer = answer_to(sample, "speed 40; station Ashby; station B")
  expect identify(offered(sample), answer).alignment.fit.credit == 3
}

test "a limit stays before a name that could be the origin or a later place" {
  sample = chart_of("line M; station Marton; speed 40; station Morton")
  answer = answer_to(sample, "speed 40; station Merton")
  expect identify(offered(sample), answer).alignment.answer == answer
}

// Returns the answer as it's marked on the main line, and whether it's too fast there.
fn on_main(answer: Str) -> (Text, Bool) {
  sample = forked_chart()
  aligned = identify(offered(sample), answer_to(sample, answer), 0).alignment
  (aligned.answer.map(line => line.written.label()).join("; "), aligned.danger > 0)
}

test "of the limits before the origin, the last is moved and the others aren't compared" {
  expect on_main("speed 90; speed 60; station Ashby")
    == ("speed 90; station Ashby; speed 60", false)
  expect on_main("speed 60; speed 90; station Ashby") == ("speed 60; station Ashby; speed 90", true)
  expect on_main("speed 90; station Ashby; speed 60") == ("station Ashby; speed 90; speed 60", true)
}

test "a limit is moved past places from another branch or from none" {
  expect on_main("station Leeds; speed 90; speed 60; signal D1; signal X9; junction Ashbey")
    == ("station Leeds; speed 90; signal D1; signal X9; junction Ashbey; speed 60", false)
}

test "no limit is moved if a later place comes first, or the origin is forgotten" {
  answer = each("speed 90; signal S1; speed 60; station Ashby", "speed 90; speed 60; signal S1")
  expect on_main(answer) == (answer, true)
}

const two_ways = "line Down; station A; speed 10; station B; station C; "
  + "line Up; station C; speed 20; speed 30; speed 40; station B; station A"

test "a line is passed over only if it has one place aligned and another out of order" {
  expect names(chart_of(two_ways), "speed 20; speed 30; speed 40; station A; station B") == "Down"
  expect names(chart_of(two_ways), "speed 20; speed 30; speed 40; station A; station A") == "Up"
  expect names(chart_of(two_ways), "speed 20; speed 30; station A; station B; station C; station A")
    == "Up Down"
}

test "nothing is passed over unless some journey has more places aligned" {
  sample = chart_of("{two_ways}; line Side; station D; speed 10; station A")
  answer = answer_to(sample, "speed 20; speed 30; station A; station B")
  expect identify(offered(sample)[1..], answer).journey.name == "Up"
}

test "a journey that's asked for is never passed over" {
  sample = chart_of(two_ways)
  described = identify(offered(sample), answer_to(sample, "station A; station B"), 1)
  expect described.journey.name == "Up" and described.rivals.map(rival => rival.name) == ["Down"]
}
