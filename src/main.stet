// route-recall [--branch NAME] [--from PLACE] [--to PLACE] [--back] [--brief PERCENT]
//   CHART ANSWER...
//
// This is the only module that reads or prints anything.
import cli
import io
import system
import ./branch
import ./chart { Chart }
import ./journey { Journey, Request }
import ./landmarks { BadLine, split_lines }
import ./percent { Percent }
import ./recall { Recalled }
import ./report

// Marks trainee drivers' remembered routes against a training chart.
data Options {
  chart: cli.File,   // the lines and branches
  answers: Answers,  // a file for each trainee, with one landmark on each line
  branch: Text?,     // mark against this line or branch, whichever one is described
  from: Text?,       // start the journey here, as in "station Saltmere"
  to: Text?,         // end the journey here
  back: Bool,        // turn each route round
  brief: Percent?,   // give a brief report if the score is at least this, from 0 to 100
}

type Answers = List<cli.File> where it.size > 0

Options is cli.Cli {
  chart as "CHART",
  answers as "ANSWER",
  branch as "--branch NAME",
  from as "--from PLACE",
  to as "--to PLACE",
  brief as "--brief PERCENT"
}

// The exit codes.
const answer_refused: u8 = 1  // the other answers are still marked
const exam_refused: u8 = 2    // there's a mistake in the chart or in an option

type Refusal { message: Text }

// What every answer is marked against. `requested` is the journey that `--branch` names.
data Exam { training_chart: Chart, request: Request, journeys: List<Journey>, requested: Size? }

fn read_file<T: Owned>(file: cli.File, parse: fn(Str) -> T fails BadLine) -> T {
  text = io.read_text(file.path()) catch e { fail Refusal { message: "{e.unquoted()}" } }
  parse(text) catch bad {
    fail Refusal { message: "{file.text()}:{bad.number}: {bad.problem}" }
  }
}

fn report_error(exit_code: u8, message: Str) -> u8 {
  io.report(exit_code, "route-recall: {system.unquoted_line(message)}")
}

fn set_exam(options: Options) -> Exam {
  training_chart = read_file(options.chart, chart.parse)
  request = Request {
    branch: options.branch.map(name => find_route(training_chart, name)),
    from: options.from.map(text => find_place(training_chart, text)),
    to: options.to.map(text => find_place(training_chart, text)),
    is_back: options.back,
  }

  journeys = journey.offered(training_chart, request)
  if journeys.is_empty() { fail no_journey("the chart", request) }
  requested = request.branch.map(name => {
    journeys.find_where(each => each.name == name) else fail no_journey(name, request)
  })

  Exam { training_chart, request, journeys, requested }
}

// Returns the route's name, as the chart spells it.
fn find_route(training_chart: Chart, name: Str) -> Text {
  at = training_chart.find_route(name) else {
    known = training_chart.routes.map(route => route.name).join(", ")
    fail Refusal { message: "the chart has no \"{name}\", only {known}" }
  }

  training_chart.routes[at].name
}

fn find_place(training_chart: Chart, text: Str) -> Recalled {
  recall.look_up(training_chart, text) else fail Refusal {
    message: "the chart has no place \"{text}\"; give its kind, and its name with no typos",
  }
}

fn no_journey(subject: Str, request: Request) -> Refusal {
  from = request.from.map(place => " from {place.written.label()}") else ""
  to = request.to.map(place => " to {place.written.label()}") else ""
  back = if request.is_back { " back" } else { "" }
  Refusal { message: "{subject} has no journey{back}{from}{to}" }
}

// An answer that's refused doesn't stop the others from being marked. Returns the exit code.
fn mark_answers(exam: Exam, files: [cli.File], brief: Percent?) -> u8 {
  var exit_code: u8 = 0, is_first = true
  for file in files {
    answer = read_file(
      file,
      text => recall.recognize(exam.training_chart, split_lines(text)),
    ) catch bad {
      exit_code = report_error(answer_refused, bad.message)
      continue
    }

    described = branch.identify(exam.journeys, answer, exam.requested)
    if not is_first { Console.print("\n{"=".repeat(72)}\n") }
    Console.print(report.write(file.text(), described, exam.request, brief).trim_end())
    is_first = false
  }

  exit_code
}

fn main() -> u8 {
  options = cli.read<Options>("route-recall") catch e { return cli.report(e) }
  exam = set_exam(options) catch bad { return report_error(exam_refused, bad.message) }
  mark_answers(exam, options.answers, options.brief)
}
