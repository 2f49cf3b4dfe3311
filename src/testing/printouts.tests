// Marks an answer, and reads the report back from its text, as a trainee would.
import ../branch
import ../chart { Chart }
import ../journey { Request, offered }
import ../landmarks { split_lines }
import ../percent { Percent }
import ../recall { look_up, recognize }
import ../report
import ./networks { Network, Setting }
import ./samples { chart_of }

// A cell that's printed as a dash is empty here. `speeds` has the two limits and any warning.
pub data Row { charted: Text, written: Text, mark: Text, speeds: List<Text> }

pub data Printout {
  route: Text,
  checks: List<Text>,
  score: Text,
  speed: Text,
  rows: List<Row>,
  items: List<Text>,
}

pub fn Row.is_right(self) -> Bool { @mark.starts_with("right") }

pub fn Printout.items_under(self, heading: Str) -> List<Text> {
  @items.filter(item => item.starts_with("{heading}: "))
}

pub fn request_for(sample: Chart, setting: Setting, branch_name: Str? = none) -> Request {
  Request {
    from: setting.from.map(place => look_up(sample, place) else panic("no such place")),
    to: setting.to.map(place => look_up(sample, place) else panic("no such place")),
    is_back: setting.is_back,
    branch: branch_name,
  }
}

// `requested` is the name of a route to mark against.
pub fn report_text(network: Network, answer: [Text], requested: Str?, brief: Percent?) -> Text {
  sample = chart_of(network.chart)
  request = request_for(sample, network.setting, requested)
  journeys = offered(sample, request)
  position = requested.map(
    name => journeys.find_where(each => each.name == name) else panic("no such journey")
  )
  recalled = recognize(sample, split_lines(answer.join("\n")))
  described = branch.identify(journeys, recalled, position)
  report.write("ann", described, request, brief)
}

pub fn print_out(network: Network, answer: [Text], requested: Str? = none) -> Printout {
  text = report_text(network, answer, requested, brief: none)
  [summary, table_text, list_text] = text.split_text("\n\n") else panic("expected three parts")
  Printout {
    route: values(summary, "Route:").join("").cut(',').0,
    checks: values(summary, "Check:"),
    score: values(summary, "Score:").join(""),
    speed: values(summary, "Speed:").join(""),
    rows: read_rows(table_text.lines()[2..]),
    items: read_items(list_text.lines()[1..]),
  }
}

fn values(summary: Str, heading: Str) -> List<Text> {
  summary.lines().filter_map(line => line.strip_prefix(heading).map(value => "{value.trim()}"))
}

fn read_rows(lines: [Str]) -> List<Row> {
  var rows = List<Row>()
  for at, line in lines {
    cells = line.split_text("  ")
      .filter(cell => not cell.is_blank())
      .map(cell => cell.trim().replace("-", ""))
    expect cells[0] == "{at + 1}"
    rows.push(Row { charted: cells[1], written: cells[2], mark: cells[3], speeds: cells[4..] })
  }

  rows
}

fn read_items(lines: [Str]) -> List<Text> {
  if lines == ["Nothing to revise."] { return [] }
  expect not lines.is_empty()
  List.filled_by(lines.size, at => {
    "{lines[at].trim().strip_prefix("{at + 1}. ") else panic("an item is misnumbered")}"
  })
}
