// These tests run the real main on a simulated machine.
import server/scenarios { CommandResult, run_command, start_command }

const valley: [u8] = embed "../examples/valley.chart"
const ann: [u8] = embed "../examples/ann.txt"
const ben: [u8] = embed "../examples/ben.txt"

fn with_tool(scene: fn()) {
  bad = "station Fenwick\nspeed fast\n".bytes
  scenarios.run(
    main,
    autostart: false,
    files: [("chart", valley), ("ann", ann), ("ben", ben), ("bad", bad)],
    scene,
  )
}

test "marks each answer against its own branch" with scenarios {
  with_tool(() => {
    first = run_command("chart ann").stdout
    second = run_command("chart ben").stdout
    expect first.contains("Main line\nScore:   9 of 11\nSpeed:   never too fast")
    expect second.contains("Harbour branch\nScore:   12 of 15\nSpeed:   TOO FAST on 2 stretches\n")
    expect run_command("chart ann ben")
      == CommandResult { stdout: "{first}\n{"=".repeat(72)}\n\n{second}" }
  })
}

test "an answer that's refused doesn't stop the others" with scenarios {
  with_tool(() => {
    expect run_command("chart bad missing ben") == CommandResult {
      exit_code: 1,
      stdout: run_command("chart ben").stdout,
      stderr: "route-recall: bad:2: a speed is a whole number above 0 with no unit, as in \"speed 40\"\n"
        + "route-recall: missing: no such file or folder\n",
    }
  })
}

test "nothing is marked without a chart and an answer" with scenarios {
  with_tool(() => {
    expect run_command("ann chart") == CommandResult {
      exit_code: 2,
      stderr: "route-recall: ann:2: a chart begins with a heading, as in \"line Main line\"\n",
    }

    expect run_command(each("", "chart", "missing ann")).exit_code == 2
  })
}

test "the instructor may choose the branch" with scenarios {
  with_tool(() => {
    expect run_command("--branch 'quarry spur' chart ben").stdout.contains(
      "Quarry spur\nCheck:   the answer fits Harbour branch at least as well, and is TOO FAST there\n"
    )
    expect run_command("--branch Pier chart ben") == CommandResult {
      exit_code: 2,
      stderr: "route-recall: the chart has no \"Pier\", only Main line, Harbour branch, Quarry spur\n",
    }
  })
}

// Marks one answer, which has semicolons between its lines.
fn mark(answer: Str) -> CommandResult {
  scenarios.write_file("a.txt", answer.replace("; ", "\n"))
  run_command("chart a.txt")
}

const to_moor = "station Ashby Central; speed 40; signal AC12; speed 70; station Marlbrook; "
  + "signal AC18; junction Moor Junction"

test "beside a place from another branch, a forgotten signal spoils no limit" with scenarios {
  with_tool(() => {
    expect mark("{to_moor}; speed 90; signal FW3; speed 50; station Saltmere").stdout
      .contains("Score:   10 of 11\n")
    expect mark("{to_moor}; speed 90; speed 50; station Saltmere").stdout == """
      Answer:  a.txt
      Route:   Main line
      Check:   the answer fits Harbour branch at least as well, and is TOO FAST there
      Check:   the answer fits Quarry spur at least as well, and is TOO FAST there
      Score:   9 of 11
      Speed:   never too fast on this route

      Marked answer
      Row  Chart                   Answer                  Mark               Limit  Remembered
        1  station Ashby Central   station Ashby Central   right
        2  speed 40                speed 40                right                 40          40
        3  signal AC12             signal AC12             right                 40          40
        4  speed 70                speed 70                right                 70          70
        5  station Marlbrook       station Marlbrook       right                 70          70
        6  signal AC18             signal AC18             right                 70          70
        7  junction Moor Junction  junction Moor Junction  right                 70          70
        8  speed 90                speed 90                right                 90          90
        9  signal FW3              -                       forgotten             90          90
       10  speed 50                speed 50                right                 50          50
       11  station Fenwick         -                       forgotten
       12  -                       station Saltmere        on another branch

      Revision list
        1. From another branch: station Saltmere (row 12)
        2. Forgotten: signal FW3, which follows junction Moor Junction (row 9)
        3. Forgotten: station Fenwick, which follows signal FW3 (row 11)

      """
  })
}

test "of two branches with the same score, the one with more places is marked" with scenarios {
  with_tool(() => {
    expect mark("{to_moor}; speed 90; station Harbour Quay").stdout
      .contains("Route:   Harbour branch\nScore:   8 of 15\nSpeed:   TOO FAST on 3 stretches\n")
  })
}

test "a limit after a name is refused, just as it is with the word speed" with scenarios {
  line = each(
    "signal AC18, speed 90",
    "signal AC18, 90",
    "station Marlbrook limit 90",
    "station Marlbrooke limit 90",
  )
  next = each("station Fenwick", "tunnel Long")
  with_tool(() => {
    expect mark("station Ashby Central; speed 40; {line}; {next}") == CommandResult {
      exit_code: 1,
      stderr: "route-recall: a.txt:3: a speed change needs a line of its own\n",
    }

    expect run_command("chart a.txt ann")
      == CommandResult { ..run_command("chart a.txt"), stdout: run_command("chart ann").stdout }
  })
}

// Changes one byte, or cuts the text short there.
fn damaged(original: [u8], position: u16, new_byte: u8?) -> Text {
  var input = copy original
  index = Int(position) % input.size
  if new_byte is some(byte) { input[index] = byte } else { input.truncate(index) }
  input.utf8_lossy()
}

test "a damaged chart or answer is marked or refused" (
  in_chart: Bool,
  position: u16,
  new_byte: u8?,
) {
  chart_text = if in_chart { damaged(valley, position, new_byte) } else { valley.utf8_lossy() }
  answer_text = if in_chart { ben.utf8_lossy() } else { damaged(ben, position, new_byte) }
  sample = chart.parse(chart_text) catch _ { return }
  answer = recall.recognize(sample, split_lines(answer_text)) catch _ { return }
  expect report.write("ben", branch.identify(sample, answer)).contains("Revision list\n")
}

test "a reader that goes away ends the tool with 141" with scenarios {
  with_tool(() => {
    process = start_command("chart ann")
    process.close_output()
    expect process.wait_for_exit(1m) == 141
  })
}
