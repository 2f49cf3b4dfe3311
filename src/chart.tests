import ./testing/samples { chart_of }

fn routes(text: Str) -> List<Text> {
  chart_of(text).routes.map(route => {
    "{route.name}: " + route.landmarks.map(landmark => landmark.label()).join("; ")
  })
}

fn problem(text: Str) -> Text {
  _ = routes(text) catch bad { return "{bad.number}: {bad.problem}" }
  "accepted"
}

const main_line = "line Main; station A; speed 40; junction J; station B"

test "a branch includes the way to its junction, even from another branch" {
  expect routes(
    "{main_line}; branch Dock from J Jn; speed 20; junction K; station C; branch Pier from k; station D"
  )
    == [
      "Main: station A; speed 40; junction J; station B",
      "Dock: station A; speed 40; junction J; speed 20; junction K; station C",
      "Pier: station A; speed 40; junction J; speed 20; junction K; station D",
    ]
}

test "a branch leaves the nearest route above it that lists the junction" {
  expect routes(
    "{main_line}; line Back; station B; speed 30; junction J; station A; branch Yard from J; signal Y1"
  )[2] == "Yard: station B; speed 30; junction J; signal Y1"
}

test "a branch that only inherits a junction doesn't count as listing it" {
  out = "line Out; station A; speed 40; junction J; junction K; station B"
  back = "line Back; station B; speed 30; junction J; station A"
  expect routes("{out}; {back}; branch Dock from K; station C; branch Yard from J; signal Y1")[3]
    == "Yard: station B; speed 30; junction J; signal Y1"
}

test "places of different kinds, or on different routes, may share a name" {
  expect problem("{main_line}; junction B; branch Loop from J; signal L1; station B") == "accepted"
}

test "a route has a limit all the way from its first place to its last" {
  expect problem("line M; speed 40") == "2: a line starts at a station, signal or junction"
  expect problem("line M; station A; station B") == "3: expected the line's first speed before this"
  expect problem(each("line M", "line M; station A", "line M; station A; speed 40"))
    == "1: \"M\" has to go on to a last station, signal or junction"
  expect problem("{main_line}; branch D from J")
    == "6: \"D\" has to go on to a last station, signal or junction"
}

test "a route can't repeat a place, or restate its limit" {
  expect problem("{main_line}; station a.") == "6: station a. is already on this route"
  expect problem("{main_line}; branch D from J; station A")
    == "7: station A is already on this route"
  expect problem("{main_line}; branch D from J; speed 40") == "7: the limit here is already 40"
}

test "mistakes in headings" {
  expect problem("# Nothing") == "1: the chart is empty"
  expect problem("station A") == "1: a chart begins with a heading, as in \"line Main line\""
  expect problem("line") == "1: this line needs a name"
  expect problem("{main_line}; branch Dock") == "6: expected \"branch NAME from JUNCTION\""
  expect problem("{main_line}; branch D from B") == "6: there's no junction \"B\" above this branch"
  expect problem("{main_line}; branch MAIN from J")
    == "6: there's already a line or branch called \"MAIN\""
}

test "a line speed isn't taken for the heading of another line" {
  expect problem("{main_line}; line speed 20; signal S2; speed 60; station C")
    == "6: \"line\" starts a route, so write a limit as in \"speed 40\""
  name = each("High Speed 1", "Speedwell 2")
  expect problem(main_line.replace("Main", name)) == "accepted"
}

const signalled =
  "line Main; station A; speed 40; return signal R1; junction J; Return SIG R2; station B"

test "a branch inherits just the return signals before its junction" {
  sample = chart_of("{signalled}; branch Dock from J; signal R2; station C")
  expect sample.routes.map(route => route.return_signals.map(signal => signal.label()).join(", "))
    == ["signal R1, signal R2", "signal R1"]
}

test "a return signal can't be a route's end, or come before its first limit" {
  expect problem("line M; return signal R; speed 40; station B")
    == "2: a line can't start at a return signal"
  expect problem("line M; station A; return signal R; speed 40; station B")
    == "3: expected the line's first speed before this"
  expect problem("{main_line}; return signal R") == "1: \"Main\" can't end at a return signal"
  expect problem("{main_line}; branch D from J; return signal R")
    == "6: \"D\" can't end at a return signal"
}

test "a return signal can't share its name with another signal on its route" {
  expect problem("{signalled}; {each("signal", "return signal")} r-1; station C")
    == "8: signal r-1 is already on this route"
  expect problem("{main_line}; signal S1; return signal S1; station C")
    == "7: signal S1 is already on this route"
  expect problem("{signalled}; branch D from J; signal R1")
    == "9: signal R1 is already on this route"
  expect problem("{signalled}; station R1") == "accepted"
}

test "only a signal with a name can follow the word return" {
  expect problem("{main_line}; return {each("", "R1", "station C", "speed 20")}; station D")
    == "6: expected \"return signal NAME\""
  expect problem("{main_line}; return signal; station D") == "6: this signal needs a name"
  expect problem("{main_line}; return signal R1, 20 mph; station D")
    == "6: a speed change needs a line of its own"
}
