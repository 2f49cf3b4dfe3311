// Helpers for the tests that run the real main, inside `with_tool` from main.tests. A file's text
// has semicolons between its lines.
import server/scenarios { CommandResult, run_command }
import ./samples { as_lines }

// A right answer for the main line of examples/valley.chart, and its first part.
pub const to_moor = "station Ashby Central; speed 40; signal AC12; speed 70; station Marlbrook; "
  + "signal AC18; junction Moor"

pub const main_line = "{to_moor}; speed 90; signal FW3; speed 50; station Fenwick"

pub fn write_file(name: Str, text: Str) { scenarios.write_file(name, as_lines(text)) }

// Marks the answer against the file `chart`, and expects nothing to be refused.
pub fn report_of(answer: Str, options: Str = "") -> Text {
  write_file("a.txt", answer)
  result = run_command("{options} chart a.txt")
  expect result.exit_code == 0 and result.stderr == ""
  result.stdout
}

// What a mistake in the chart or in an option leads to.
pub fn refusal(message: Str) -> CommandResult {
  CommandResult { exit_code: 2, stderr: "route-recall: {message}\n" }
}
