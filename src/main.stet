// route-recall [--branch NAME] CHART ANSWER...
//
// This is the only module that reads or prints anything.
import cli
import io
import system
import ./branch
import ./chart { Chart }
import ./journey
import ./landmarks { BadLine, split_lines }
import ./recall
import ./report

// Marks trainee drivers' remembered routes against a training chart.
data Options {
  chart: cli.File,   // the lines and branches
  answers: Answers,  // a file for each trainee, with one landmark on each line
  branch: Text?,     // mark against this line or branch, whichever one is described
}

type Answers = List<cli.File> where it.size > 0

Options is cli.Cli {
  chart as "CHART", answers as "ANSWER", branch as "--branch NAME"
}

const answer_refused: u8 = 1
const chart_refused: u8 = 2

type BadFile { message: Text }

fn read_file<T: Owned>(file: cli.File, parse: fn(Str) -> T fails BadLine) -> T {
  text = io.read_text(file.path()) catch e { fail BadFile { message: "{e.unquoted()}" } }
  parse(text) catch bad {
    fail BadFile { message: "{file.text()}:{bad.number}: {bad.problem}" }
  }
}

fn report_error(exit_code: u8, message: Str) -> u8 {
  io.report(exit_code, "route-recall: {system.unquoted_line(message)}")
}

// An answer that's refused doesn't stop the others from being marked. Returns the exit code.
fn mark_answers(training_chart: Chart, files: [cli.File], requested: Size?) -> u8 {
  var exit_code: u8 = 0, is_first = true
  for file in files {
    answer = read_file(
      file,
      text => recall.recognize(training_chart, split_lines(text)),
    ) catch bad {
      exit_code = report_error(answer_refused, bad.message)
      continue
    }

    described = branch.identify(journey.offered(training_chart), answer, requested)
    if not is_first { Console.print("\n{"=".repeat(72)}\n") }
    Console.print(report.write(file.text(), described).trim_end())
    is_first = false
  }

  exit_code
}

fn main() -> u8 {
  options = cli.read<Options>("route-recall") catch e { return cli.report(e) }
  training_chart = read_file(options.chart, chart.parse) catch bad {
    return report_error(chart_refused, bad.message)
  }

  name = options.branch else return mark_answers(training_chart, options.answers, none)
  requested = training_chart.find_route(name) else {
    known = training_chart.routes.map(route => route.name).join(", ")
    return report_error(chart_refused, "the chart has no \"{name}\", only {known}")
  }

  mark_answers(training_chart, options.answers, requested)
}
