// Tries the rules on generated routes, from the text of a chart to the text of its report. That
// covers the parts that the proofs don't: reading, recognizing names, the branch and the printing.
import ./branch
import ./report
import ./samples { answer_to, chart_of }

type Tens = Int where 1 <= it <= 4

// Each leg has at most one speed change, and ends at a station.
data Leg { charted: Tens?, remembered: Tens?, is_forgotten: Bool, is_misspelled: Bool }

const opening = "station Ashby; speed 20; junction Moor"

// Returns the charted change on each leg, leaving out any that would restate the limit.
fn charted_changes(legs: [Leg]) -> List<Tens?> {
  var limit: Tens = 2, changes = List<Tens?>()
  for leg in legs {
    changes.push(if leg.charted == limit { none } else { leg.charted })
    limit = leg.charted else limit
  }

  changes
}

fn speed_line(change: Tens?) -> Text { change.map(tens => "speed {tens}0; ") else "" }

fn station_line(at: Int, is_misspelled: Bool) -> Text {
  if is_misspelled { "station Hlat {at}; " } else { "station Halt {at}; " }
}

// The legs make up a branch. `middle` is the answer between its junction and its terminus.
fn report_on(legs: [Leg], middle: Str) -> Text {
  var text = "line Main; {opening}; station Fenwick; branch Dock from Moor; "
  for at, change in charted_changes(legs) { text += speed_line(change) + station_line(at, false) }
  sample = chart_of(text + "station Quay")
  report.write(
    "ann",
    branch.identify(sample, answer_to(sample, "{opening}; {middle} station Quay")),
  )
}

test "forgotten places cost their own points, and spoil no limit" (legs: List<Leg>) {
  var middle = "", total = 4 + legs.size
  for at, change in charted_changes(legs) {
    if change is not none { total += 1 }
    middle += speed_line(change)
    if not legs[at].is_forgotten { middle += station_line(at, legs[at].is_misspelled) }
  }

  printed = report_on(legs, middle)
  forgotten = legs.count(leg => leg.is_forgotten)
  expect printed.contains("Dock\nScore:   {total - forgotten} of {total}\nSpeed:   never too fast")
  expect printed.count(". Forgotten: ") == forgotten
  expect not printed.contains("Too slow")
}

test "the report has exactly the excesses met by driving the route" (legs: List<Leg>) {
  var middle = "", limits: List<(Int, Int)> = [(2, 2)]
  for at, leg in legs {
    middle += speed_line(leg.remembered) + station_line(at, leg.is_misspelled)
    (limit, believed) = limits[at]
    limits.push((leg.charted else limit, leg.remembered else believed))
  }

  limits.dedup()
  expected = limits
    .filter(((limit, believed)) => believed > limit)
    .sorted_by(((limit, believed)) => limit - believed)
  printed = report_on(legs, middle)
  expect printed.count(". Too fast: ") == expected.size
  for at, (limit, believed) in expected {
    expect printed.contains(" {at + 1}. Too fast: the limit is {limit}0, not {believed}0,")
  }
}
