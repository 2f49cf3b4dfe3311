// Tests the command's files, exit codes and output, by running the real main on a simulated
// machine. The tests in end_to_end/ do the same for each of the other subjects.
import server/scenarios { CommandResult, run_command, start_command }

const valley: [u8] = embed "../examples/valley.chart"
const ann: [u8] = embed "../examples/ann.txt"
const ben: [u8] = embed "../examples/ben.txt"
const readme: [u8] = embed "../README.md"

// Runs the scene on a machine that has the examples, and an answer that can't be read.
pub fn with_tool(scene: fn()) {
  bad = "station Fenwick\nspeed fast\n".bytes
  scenarios.run(
    main,
    autostart: false,
    files: [("chart", valley), ("ann", ann), ("ben", ben), ("bad", bad)],
    scene,
  )
}

test "marks each answer against its own branch" with scenarios {
  with_tool(() => {
    first = run_command("chart ann").stdout
    second = run_command("chart ben").stdout
    expect first.contains("Main line\nScore:   9 of 11\nSpeed:   never too fast")
    expect second.contains("Harbour branch\nScore:   12 of 15\nSpeed:   TOO FAST on 2 stretches\n")
    expect run_command("chart ann ben")
      == CommandResult { stdout: "{first}\n{"=".repeat(72)}\n\n{second}" }
  })
}

test "the example in README.md runs as shown" with scenarios {
  args = "examples/valley.chart examples/ben.txt"
  files = [("examples/valley.chart", valley), ("examples/ben.txt", ben)]
  scenarios.run(main, autostart: false, files: files, () => {
    for shown in [valley.utf8_lossy(), ben.utf8_lossy(), run_command(args).stdout] {
      expect readme.contains("```\n{shown}```\n")
    }

    expect readme.contains("tmp/route-recall {args}\n")
  })
}

test "an answer that's refused doesn't stop the others" with scenarios {
  with_tool(() => {
    expect run_command("chart bad missing ben") == CommandResult {
      exit_code: 1,
      stdout: run_command("chart ben").stdout,
      stderr: "route-recall: bad:2: a speed is a whole number above 0 with no unit, as in \"speed 40\"\n"
        + "route-recall: missing: no such file or folder\n",
    }
  })
}

test "nothing is marked without a chart and an answer" with scenarios {
  with_tool(() => {
    expect run_command("ann chart") == CommandResult {
      exit_code: 2,
      stderr: "route-recall: ann:2: a chart begins with a heading, as in \"line Main line\"\n",
    }

    expect run_command(each("", "chart", "missing ann")).exit_code == 2
  })
}

test "if an option is given twice, only the last is read" with scenarios {
  (first, last) = each(("--brief ten", "--brief 80"), ("--branch Pier", "--branch 'Main line'"))
  with_tool(() => {
    expect run_command("{first} {last} chart ben") == run_command("{last} chart ben")
  })
}

test "a reader that goes away ends the tool with 141" with scenarios {
  with_tool(() => {
    process = start_command("chart ann")
    process.close_output()
    expect process.wait_for_exit(1m) == 141
  })
}

// Changes one byte, or cuts the text short there.
fn damaged(original: [u8], position: u16, new_byte: u8?) -> Text {
  var input = copy original
  index = Int(position) % input.size
  if new_byte is some(byte) { input[index] = byte } else { input.truncate(index) }
  input.utf8_lossy()
}

test "a damaged chart or answer is marked or refused" (
  in_chart: Bool,
  position: u16,
  new_byte: u8?,
) {
  chart_text = if in_chart { damaged(valley, position, new_byte) } else { valley.utf8_lossy() }
  answer_text = if in_chart { ben.utf8_lossy() } else { damaged(ben, position, new_byte) }
  sample = chart.parse(chart_text) catch _ { return }
  answer = recall.recognize(sample, split_lines(answer_text)) catch _ { return }
  expect report.write("ben", branch.identify(journey.offered(sample), answer))
    .contains("Revision list\n")
}
