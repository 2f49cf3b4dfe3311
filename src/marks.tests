import ./alignment { align }
import ./testing/samples { answer_to, chart_of, dock_end, forked_chart, trunk }

// Returns the score on the branch to the dock, and every mark but "right".
fn summary(answer: Str) -> Text {
  sample = forked_chart()
  aligned = align(sample.routes[1].landmarks, answer_to(sample, answer))
  faults = mark_rows(aligned, aligned.route).filter(mark => mark != :paired(:right)).map(describe)
  "{score(aligned)}: " + faults.join("; ")
}

test "a misspelling earns its point, and a wrong kind or limit doesn't" {
  expect summary("{trunk}; {dock_end}") == "7: "
  expect summary("{trunk}; speed 25; signal D1; station Saltmeer") == "7: right, misspelled"
  expect summary("{trunk}; speed 20; signal D1; junction Saltmere") == "5: wrong limit; wrong kind"
}

test "a place that's out of order is told from one that's forgotten" {
  expect summary("{trunk}; speed 25; station Saltmere") == "6: forgotten"
  expect summary("signal D1; {trunk}; speed 25; station Saltmere")
    == "6: out of order; belongs here"
}

test "an extra line says why it's extra, and earns nothing" {
  expect summary("{trunk}; {dock_end}; signal D1; signal S3; signal S9; speed 25")
    == "7: repeated; on another branch; not on the chart; no change here"
}

test "writing the route out twice earns no more than writing it once" {
  expect summary("{trunk}; {dock_end}; {trunk}; {dock_end}").starts_with("7: ")
}

test "a name that could also be on another branch is taken for the place on this one" {
  way = "station Marton; speed 40; junction J; station B"
  sample = chart_of("line M; {way}; branch N from J; station Morton")
  (answer, mark) = each((way, Mark.repeated), ("speed 40; junction J; station B", :out_of_order))
  aligned = align(sample.routes[0].landmarks, answer_to(sample, "{answer}; station Merton"))
  expect mark_rows(aligned, aligned.route).last() == mark
}
