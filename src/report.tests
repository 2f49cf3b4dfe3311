import random
import ./branch
import ./networks { Network, Slip, is_speed, respelled }
import ./printouts { Printout, Row, print_out }
import ./samples { answer_to, chart_of, dock_end, forked_chart, trunk }

fn report_on(answer: Str) -> Text {
  sample = forked_chart()
  write("ann", branch.identify(sample, answer_to(sample, answer)))
}

test "a high score doesn't hide a stretch that's too fast" {
  expect report_on("{trunk}; signal D1; station Saltmeer") == """
    Answer:  ann
    Route:   Dock
    Score:   6 of 7
    Speed:   TOO FAST on 1 stretch

    Marked answer
    Row  Chart             Answer            Mark               Limit  Remembered
      1  station Ashby     station Ashby     right
      2  speed 60          speed 60          right                 60          60
      3  signal S1         signal S1         right                 60          60
      4  junction Moor     junction Moor     right                 60          60
      5  speed 25          -                 forgotten             25          60  TOO FAST
      6  signal D1         signal D1         right                 25          60  TOO FAST
      7  station Saltmere  station Saltmeer  right, misspelled

    Revision list
      1. Too fast: the limit is 25, not 60, on a stretch between junction Moor and station Saltmere (rows 5-7)
      2. Misspelled: station Saltmere, written as station Saltmeer (row 7)

    """
}

test "a perfect answer" {
  report = report_on("{trunk}; {dock_end}")
  expect report.contains("Score:   7 of 7\nSpeed:   never too fast on this route\n")
  expect report.ends_with("Revision list\nNothing to revise.\n")
}

test "an empty answer isn't called safe, and its branch is in doubt" {
  expect report_on("").contains(
    each(
      "Check:   the answer fits Main at least as well\n",
      "Speed:   NO LIMIT remembered on 2 stretches\n",
      "1. No limit remembered: the limit is 25 on a stretch between junction Moor and station Saltmere",
      "Forgotten: station Ashby, which comes first (row 1)\n",
      "Forgotten: signal D1, which follows junction Moor (row 6)\n",
    )
  )
}

test "a tie between branches doesn't hide that one of them is taken too fast" {
  sample = chart_of("line Main; {trunk}; station Fenwick; branch Dock from Moor; {dock_end}")
  expect write("ann", branch.identify(sample, answer_to(sample, trunk)))
    .contains("Main\nCheck:   the answer fits Dock at least as well, and is TOO FAST there\n")
}

test "an answer can't send control characters to the terminal" {
  report = report_on("station \u{1b}[2JLeeds")
  expect not report.contains("\u{1b}")
  expect report.contains("Not on the chart: station \u{fffd}[2JLeeds")
}

// The tests below read the report's text, for answers with every kind of slip on generated charts.
data Exam { network: Network, answer: List<Text>, printed: Printout }

fn draw_exam(seed: u64) -> Exam {
  var rng = random.new(seed)
  network = networks.draw_network(edit rng)
  answer = network.draw_answer(edit rng, network.any_route(edit rng), Slip.all)
  requested: Text? = if rng.below(4) == 0 { network.any_route(edit rng).name } else { none }
  Exam { network, answer, printed: print_out(network, answer, requested) }
}

fn charted_lines(rows: [Row]) -> List<Text> {
  rows.map(row => row.charted).filter(line => line != "")
}

fn written_lines(rows: [Row]) -> List<Text> {
  rows.map(row => row.written).filter(line => line != "")
}

// Returns a place's name, however it's spelled and whichever kind it's said to be.
fn name_in(line: Str) -> Text { respelled(line.cut(' ').1 else "") }

test "every line that was written is printed in its order, beside the whole route" (seed: u64) {
  exam = draw_exam(seed)
  route = exam.network.routes.first_where(route => route.name == exam.printed.route)
    else panic("the report names a route of the chart")
  expect charted_lines(exam.printed.rows) == route.lines

  var shown = copy exam.answer
  if shown is [first, second, ..]
      and is_speed(first)
      and name_in(second) == name_in(route.lines[0]) {
    shown.swap(0, 1)
  }

  expect written_lines(exam.printed.rows) == shown
}
