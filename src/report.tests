import random
import ./branch
import ./journey { offered }
import ./testing/networks { Network, Slip, as_written, is_speed, limit_after, respelled }
import ./testing/printouts { Printout, Row, print_out, report_text }
import ./testing/samples { answer_to, chart_of, dock_end, forked_chart, trunk }
import ./testing/settings { draw_journeys }

fn report_on(answer: Str) -> Text {
  sample = forked_chart()
  write("ann", branch.identify(offered(sample), answer_to(sample, answer)))
}

test "a high score doesn't hide a stretch that's too fast" {
  expect report_on("{trunk}; signal D1; station Saltmeer") == """
    Answer:  ann
    Route:   Dock
    Score:   6 of 7
    Speed:   TOO FAST on 1 stretch

    Marked answer
    Row  Chart             Answer            Mark               Limit  Remembered
      1  station Ashby     station Ashby     right
      2  speed 60          speed 60          right                 60          60
      3  signal S1         signal S1         right                 60          60
      4  junction Moor     junction Moor     right                 60          60
      5  speed 25          -                 forgotten             25          60  TOO FAST
      6  signal D1         signal D1         right                 25          60  TOO FAST
      7  station Saltmere  station Saltmeer  right, misspelled

    Revision list
      1. Too fast: the limit is 25, not 60, on a stretch between junction Moor and station Saltmere (rows 5-7)
      2. Misspelled: station Saltmere, written as station Saltmeer (row 7)

    """
}

test "a perfect answer" {
  report = report_on("{trunk}; {dock_end}")
  expect report.contains("Score:   7 of 7\nSpeed:   never too fast on this route\n")
  expect report.ends_with("Revision list\nNothing to revise.\n")
}

test "an empty answer isn't called safe, and its branch is in doubt" {
  expect report_on("").contains(
    each(
      "Check:   the answer fits Main at least as well\n",
      "Speed:   NO LIMIT remembered on 2 stretches\n",
      "1. No limit remembered: the limit is 25 on a stretch between junction Moor and station Saltmere",
      "Forgotten: station Ashby, which comes first (row 1)\n",
      "Forgotten: signal D1, which follows junction Moor (row 6)\n",
    )
  )
}

test "a tie between branches doesn't hide that one of them is taken too fast" {
  sample = chart_of("line Main; {trunk}; station Fenwick; branch Dock from Moor; {dock_end}")
  expect write("ann", branch.identify(offered(sample), answer_to(sample, trunk)))
    .contains("Main\nCheck:   the answer fits Dock at least as well, and is TOO FAST there\n")
}

test "an answer can't send control characters to the terminal" {
  report = report_on("station \u{1b}[2JLeeds")
  expect not report.contains("\u{1b}")
  expect report.contains("Not on the chart: station \u{fffd}[2JLeeds")
}

// The tests below read the report's text, for answers with every kind of slip on generated charts.
data Exam { network: Network, answer: List<Text>, requested: Text?, printed: Printout }

fn draw_exam(seed: u64) -> Exam {
  var rng = random.new(seed)
  network = draw_journeys(edit rng)
  answer = network.draw_answer(edit rng, network.any_route(edit rng), Slip.all)
  requested: Text? = if rng.below(4) == 0 { network.any_route(edit rng).name } else { none }
  Exam { network, answer, requested, printed: print_out(network, answer, requested) }
}

fn charted_lines(rows: [Row]) -> List<Text> {
  rows.map(row => row.charted).filter(line => line != "")
}

fn written_lines(rows: [Row]) -> List<Text> {
  rows.map(row => row.written).filter(line => line != "")
}

// Returns a place's name, however it's spelled and whichever kind it's said to be.
fn name_in(line: Str) -> Text { respelled(line.cut(' ').1 else "") }

// Counts the lines before the origin is first written, if they have no other place of the route.
// That's how early the trainee starts.
fn lines_before_start(lines: [Text], route: [Text]) -> Int {
  places = route.filter(line => not is_speed(line)).map(line => name_in(line))
  start = lines.find_where(line => places.has(name_in(line))) else return 0
  if name_in(lines[start]) == places[0] { start } else { 0 }
}

test "every line that was written is printed in its order, beside the whole route" (seed: u64) {
  exam = draw_exam(seed)
  route = exam.network.routes.first_where(route => route.name == exam.printed.route)
    else panic("the report names a route of the chart")
  expect charted_lines(exam.printed.rows) == route.lines

  var shown = copy exam.answer
  start = lines_before_start(shown, route.lines)
  if shown[..start].find_last_where(line => is_speed(line)) is some(last) {
    limit = shown.remove(last)
    shown.insert(start, limit)
  }

  expect written_lines(exam.printed.rows) == shown
}

fn means(row: Row, charted: Str) -> Bool {
  charted != "" and not is_speed(charted) and name_in(row.written) == name_in(charted)
}

// Says what the mark on a row has to be, from the other cells of the table and from the chart.
fn Exam.fair_mark(self, row: Row) -> Str {
  if row.written == "" {
    is_elsewhere = @printed.rows.any(other => other.charted == "" and means(other, row.charted))
    return if is_elsewhere { "belongs here" } else { "forgotten" }
  }

  if row.charted == "" { return @fair_extra_mark(row) }
  if row.written == row.charted { return "right" }
  if respelled(row.written) == row.charted { return "right, misspelled" }
  if is_speed(row.charted) and is_speed(row.written) { return "wrong limit" }
  if means(row, row.charted) { "wrong kind" } else { "not to be aligned" }
}

fn Exam.fair_extra_mark(self, row: Row) -> Str {
  if is_speed(row.written) { return "no change here" }
  if @printed.rows.first_where(other => means(row, other.charted)) is some(other) {
    return if other.written == "" { "out of order" } else { "repeated" }
  }

  marked = @network.routes.first_where(route => route.name == @printed.route) else panic("no route")
  if marked.charted.any(line => means(row, as_written(line))) { return "not on this journey" }

  is_charted = @network.places.any(place => means(row, place))
  if is_charted { "on another branch" } else { "not on the chart" }
}

test "each printed mark fits its row, and the right ones add up to the score" (seed: u64) {
  exam = draw_exam(seed)
  rows = exam.printed.rows
  for row in rows { expect row.mark == exam.fair_mark(row) }

  expect exam.printed.score == "{rows.count(row => row.is_right())} of {charted_lines(rows).size}"
}

// Each of the revision list's headings, from the most serious, with the mark that leads to it.
const headings: List<(Text, Text?)> = [
  ("Too fast", none),
  ("No limit remembered", none),
  ("From another branch", "on another branch"),
  ("Forgotten", "forgotten"),
  ("Out of order", "belongs here"),
  ("Wrong kind", "wrong kind"),
  ("Not on the chart", "not on the chart"),
  ("Not on this journey", "not on this journey"),
  ("Too slow", none),
  ("Repeated", "repeated"),
  ("Misspelled", "right, misspelled"),
]

fn Row.subject(self) -> Text {
  if @charted == "" { @written } else { @charted }
}

// Returns the start and the end of each item that the rows with this mark call for, in order.
fn place_items(rows: [Row], heading: Str, mark: Str) -> List<(Text, Text)> {
  var items = List<(Text, Text)>()
  for kind in ["signal", "junction", "station"] {
    for at, row in rows {
      if row.mark == mark and row.subject().starts_with(kind) {
        items.push(("{heading}: {row.subject()}", " (row {at + 1})"))
      }
    }
  }

  items
}

test "the revision list has the places that are marked wrong, most serious first" (seed: u64) {
  printed = draw_exam(seed).printed
  var in_order = List<Text>()
  for (heading, mark) in headings {
    listed = printed.items_under(heading)
    in_order.extend(listed)
    expected = place_items(printed.rows, heading, mark else continue)
    expect listed.size == expected.size
    for at, (start, end) in expected {
      expect listed[at].starts_with(start) and listed[at].ends_with(end)
    }
  }

  expect printed.items == in_order
}

// Drives down the printed table, and returns the chart's limit and the trainee's on the track that
// follows a row. They aren't compared off the route, or while the first limit may still come.
fn limits_after(rows: [Row], at: Int, early_limit: Int?) -> (Int, Int?)? {
  route = charted_lines(rows)
  passed = charted_lines(rows[..at + 1]).size
  start = lines_before_start(rows.map(row => row.written), route)
  believed = limit_after(written_lines(rows[min(start, at + 1)..at + 1]))
    else if passed > 1 { early_limit } else { none }
  if passed == 0 or passed == route.size or (passed == 1 and believed is none) { return none }
  (try limit_after(route[..max(passed, 2)]), believed)
}

test "each row shows the limits in force, and TOO FAST exactly where it is" (seed: u64) {
  exam = draw_exam(seed)
  rows = exam.printed.rows
  early_limit = limit_after(exam.answer[..lines_before_start(exam.answer, charted_lines(rows))])
  for at, row in rows {
    expect row.speeds.join("|") == match limits_after(rows, at, early_limit) {
      none => ""
      some((limit, none)) => "{limit}||NO LIMIT"
      some((limit, some(speed))) if speed > limit => "{limit}|{speed}|TOO FAST"
      some((limit, some(speed))) if speed < limit => "{limit}|{speed}|too slow"
      some((limit, some(_))) => "{limit}|{limit}"
    }
  }
}

// Returns the item that each run of rows with this warning calls for, with the worst first.
fn stretch_items(rows: [Row], warning: Str, heading: Str) -> List<Text> {
  var items = List<(Int, Text)>(), from = 0
  for run in rows.chunks_by(row => row.speeds.join("|")) {
    to = from + run.size
    if run[0].speeds is [charted, remembered, shown] and shown == warning {
      limit = charted.to_int() else panic("a limit is a number")
      start = charted_lines(rows[..from + 1]).last_where(line => not is_speed(line)) else ""
      end = charted_lines(rows[to..]).first_where(line => not is_speed(line)) else ""
      mistake = if remembered == "" { "" } else { ", not {remembered}," }
      items.push(
        (
          remembered.to_int().map(speed => -(speed - limit).abs()) else limit,
          "{heading}: the limit is {limit}{mistake} on a stretch between {start} and {end} "
            + "(rows {from + 1}-{to + 1})",
        )
      )
    }

    from = to
  }

  items.sorted_by(item => item.0).map(item => item.1)
}

test "the revision list and the verdict have just the stretches that the rows warn of" (seed: u64) {
  printed = draw_exam(seed).printed
  too_fast = stretch_items(printed.rows, "TOO FAST", "Too fast")
  no_limit = stretch_items(printed.rows, "NO LIMIT", "No limit remembered")
  expect printed.items.first_items(too_fast.size) == too_fast
  expect printed.items_under("Too fast") == too_fast
  expect printed.items_under("No limit remembered") == no_limit
  expect printed.items_under("Too slow") == stretch_items(printed.rows, "too slow", "Too slow")

  expect printed.speed.replace("stretches", "stretch") == match (too_fast.size, no_limit.size) {
    (0, 0) => "never too fast on this route"
    (fast, 0) => "TOO FAST on {fast} stretch"
    (0, unknown) => "NO LIMIT remembered on {unknown} stretch"
    (fast, unknown) => "TOO FAST on {fast} stretch, NO LIMIT remembered on {unknown} stretch"
  }
}

fn Exam.report(self, brief: Int?) -> Text {
  report_text(@network, @answer, @requested, brief.map(value => Percent { value }))
}

// The highest whole percent that the printed score reaches.
fn Exam.percent(self) -> Int {
  [some(score), _, some(out_of)] =
    @printed.score.words().map(word => word.to_int()) else panic("expected a score")
  score * 100 / out_of
}

test "a score that's below the percent gets the full report" (seed: u64) {
  exam = draw_exam(seed)
  if exam.percent() == 100 { return }
  for percent in [exam.percent() + 1, 100] { expect exam.report(percent) == exam.report(none) }
}

test "a brief report has the full one's opening and warnings, and counts the rest" (seed: u64) {
  exam = draw_exam(seed)
  full = exam.report(none)
  warnings = full.lines().filter(line => line.contains(". Too fast: "))
  left_out = exam.printed.items.size - warnings.size

  var expected = "{full.cut_text("Marked answer\n").0}"
  if not warnings.is_empty() { expected.add("Revision list\n{warnings.join("\n")}\n\n") }
  expected.add(
    "Brief report: {left_out} revision item{if left_out == 1 { "" } else { "s" }} left out.\n"
  )
  for percent in [0, exam.percent()] { expect exam.report(percent) == expected }
}
