// Writes out a marked answer and its revision list.
import printf
import unicode
import ./alignment { Alignment }
import ./branch { Branch }
import ./journey { Journey, Request }
import ./landmarks { Landmark }
import ./marks
import ./percent { Percent }
import ./revision { Item }
import ./stretches { Stretch }

// `title` says whose answer it is. The report is brief if the score reaches `brief`.
pub fn write(
  title: Str,
  described: Branch,
  request: Request = Request {},
  brief: Percent? = none,
) -> Text {
  aligned = described.alignment
  items = revision.list(aligned, described.journey.whole_route)
  opening = summary(title, described, request, items)
  if brief is some(percent) and percent.is_reached(marks.score(aligned), aligned.route.size) {
    return "{opening}\n{brief_ending(aligned, items)}"
  }

  [opening, marked_answer(described), revision_list(aligned, items)].join("\n")
}

fn brief_ending(aligned: Alignment, items: [Item]) -> Text {
  kept = revision.warnings(items)
  count = "Brief report: {(items.size - kept.size).with_noun("revision item")} left out.\n"
  if kept.is_empty() { count } else { "{revision_list(aligned, kept)}\n{count}" }
}

// Below the percent, a report is just as it is with no percent.
pub proof fn a_low_score_gets_the_full_report(
  title: Str,
  described: Branch,
  request: Request,
  percent: Percent,
) {
  claim if marks.score(described.alignment) * 100 < percent.value * described.alignment.route.size
      and write(title, described, request) returns full
      and write(title, described, request, percent) returns text {
    text == full
  }
}

// Brief or full, a report has the same opening lines, and so the same route and score.
pub proof fn every_report_opens_alike(
  title: Str,
  described: Branch,
  request: Request,
  brief: Percent?,
) {
  claim if revision.list(described.alignment, described.journey.whole_route) returns items
      and summary(title, described, request, items) returns opening
      and write(title, described, request, brief) returns text {
    text.starts_with(opening)
  }
}

fn summary(title: Str, described: Branch, request: Request, items: [Item]) -> Text {
  aligned = described.alignment
  var rows: List<List<Text>> = [
    ["Answer:", title],
    ["Route:", route_line(described.journey, request)],
  ]
  for rival in described.rivals {
    warning = if rival.is_too_fast { ", and is TOO FAST there" } else { "" }
    rows.push(["Check:", "the answer fits {rival.name} at least as well{warning}"])
  }

  rows.push(["Score:", "{marks.score(aligned)} of {aligned.route.size}"])
  rows.push(["Speed:", speed_verdict(items)])
  unicode.format_table(rows, [])
}

fn route_line(marked: Journey, request: Request) -> Text {
  if not request.is_set() { return marked.name }
  [start, .., end] = marked.landmarks else panic("a journey has two ends")
  from = if request.is_back { "back from" } else { "from" }
  "{marked.name}, {from} {start.label()} to {end.label()}"
}

fn speed_verdict(items: [Item]) -> Text {
  too_fast = items.count(item => item.fault is :too_fast)
  unknown = items.count(item => item.fault is :no_limit)
  var warnings = List<Text>()
  if too_fast > 0 {
    warnings.push("TOO FAST on {too_fast.with_noun("stretch", "stretches")}")
  }

  if unknown > 0 {
    warnings.push("NO LIMIT remembered on {unknown.with_noun("stretch", "stretches")}")
  }

  if warnings.is_empty() { "never too fast on this route" } else { warnings.join(", ") }
}

fn marked_answer(described: Branch) -> Text {
  aligned = described.alignment
  var rows = List<List<Text>>()
  for at, mark in marks.mark_rows(aligned, described.journey.whole_route) {
    rows.push([
      "{at + 1}",
      charted_label(aligned, at),
      written_label(aligned, at),
      marks.describe(mark),
    ])
  }

  // A row shows the limits on the track that follows it.
  for stretch in stretches.split(aligned) {
    for at in stretch.from..stretch.to { rows[at] += speed_cells(stretch) }
  }

  rows.insert(0, ["Row", "Chart", "Answer", "Mark", "Limit", "Remembered"])
  "Marked answer\n" + unicode.format_table(rows, [:right, :left, :left, :left, :right, :right])
}

fn charted_label(aligned: Alignment, at: Size) -> Text {
  row = aligned.rows[at]
  if row.step is :extra { "-" } else { aligned.route[row.route_at].label() }
}

fn written_label(aligned: Alignment, at: Size) -> Text {
  row = aligned.rows[at]
  if row.step is :missed { "-" } else { aligned.answer[row.answer_at].written.label() }
}

fn speed_cells(stretch: Stretch) -> List<Text> {
  limit = "{stretch.limit}"
  believed = stretch.believed.map(speed => "{speed}") else "-"
  match stretch.verdict() {
    :too_fast => [limit, believed, "TOO FAST"]
    :too_slow => [limit, believed, "too slow"]
    :no_limit => [limit, believed, "NO LIMIT"]
    :right => [limit, believed]
  }
}

fn revision_list(aligned: Alignment, items: [Item]) -> Text {
  var text = "Revision list\n"
  if items.is_empty() { text.add("Nothing to revise.\n") }
  for at, item in items {
    detail = match item.subject {
      :stretch(stretch) => stretch_detail(aligned, stretch)
      :place(row, _) => place_detail(aligned, row)
    }

    number = "{at + 1}".pad_start(3)
    text.add("{number}. {item.fault.heading}: {printf.replace_control_chars(detail)}\n")
  }

  text
}

// A speed change has no name, so a stretch is described by the nearest places on either side.
fn stretch_detail(aligned: Alignment, stretch: Stretch) -> Text {
  behind = aligned.route[..aligned.rows[stretch.from + 1].route_at]
  ahead = aligned.route[aligned.rows[stretch.to].route_at..]
  start = behind.last_where(is_place) else panic("a route starts at a place")
  end = ahead.first_where(is_place) else panic("a route ends at a place")
  mistake = if stretch.believed is some(speed) { ", not {speed}," } else { "" }
  "the limit is {stretch.limit}{mistake} on a stretch between {start.label()} and {end.label()} "
    + "(rows {stretch.from + 1}-{stretch.to + 1})"
}

fn is_place(landmark: Landmark) -> Bool { landmark is :place(_) }

fn place_detail(aligned: Alignment, at: Size) -> Text {
  row = aligned.rows[at]
  detail = match row.step {
    :paired(_) => "{charted_label(aligned, at)}, written as {written_label(aligned, at)}"
    :missed => "{charted_label(aligned, at)}, {position(aligned.route, row.route_at)}"
    :extra => written_label(aligned, at)
  }

  "{detail} (row {at + 1})"
}

fn position(route: [Landmark], at: Size) -> Text {
  previous = route[..at].last_where(is_place) else return "which comes first"
  "which follows {previous.label()}"
}
