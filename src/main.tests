// These tests run the real main on a simulated machine.
import server/scenarios { CommandResult, run_command, start_command }
import ./testing/commands { main_line, refusal, report_of, to_moor, write_file }

const valley: [u8] = embed "../examples/valley.chart"
const ann: [u8] = embed "../examples/ann.txt"
const ben: [u8] = embed "../examples/ben.txt"

fn with_tool(scene: fn()) {
  bad = "station Fenwick\nspeed fast\n".bytes
  scenarios.run(
    main,
    autostart: false,
    files: [("chart", valley), ("ann", ann), ("ben", ben), ("bad", bad)],
    scene,
  )
}

test "marks each answer against its own branch" with scenarios {
  with_tool(() => {
    first = run_command("chart ann").stdout
    second = run_command("chart ben").stdout
    expect first.contains("Main line\nScore:   9 of 11\nSpeed:   never too fast")
    expect second.contains("Harbour branch\nScore:   12 of 15\nSpeed:   TOO FAST on 2 stretches\n")
    expect run_command("chart ann ben")
      == CommandResult { stdout: "{first}\n{"=".repeat(72)}\n\n{second}" }
  })
}

test "an answer that's refused doesn't stop the others" with scenarios {
  with_tool(() => {
    expect run_command("chart bad missing ben") == CommandResult {
      exit_code: 1,
      stdout: run_command("chart ben").stdout,
      stderr: "route-recall: bad:2: a speed is a whole number above 0 with no unit, as in \"speed 40\"\n"
        + "route-recall: missing: no such file or folder\n",
    }
  })
}

test "nothing is marked without a chart and an answer" with scenarios {
  with_tool(() => {
    expect run_command("ann chart") == CommandResult {
      exit_code: 2,
      stderr: "route-recall: ann:2: a chart begins with a heading, as in \"line Main line\"\n",
    }

    expect run_command(each("", "chart", "missing ann")).exit_code == 2
  })
}

test "the instructor may choose the branch" with scenarios {
  with_tool(() => {
    expect run_command("--branch 'quarry spur' chart ben").stdout.contains(
      "Quarry spur\nCheck:   the answer fits Harbour branch at least as well, and is TOO FAST there\n"
    )
    expect run_command("--branch Pier chart ben") == CommandResult {
      exit_code: 2,
      stderr: "route-recall: the chart has no \"Pier\", only Main line, Harbour branch, Quarry spur\n",
    }
  })
}

test "beside a place from another branch, a forgotten signal spoils no limit" with scenarios {
  with_tool(() => {
    expect report_of("{to_moor} Junction; speed 90; signal FW3; speed 50; station Saltmere")
      .contains("Score:   10 of 11\n")
    expect report_of("{to_moor} Junction; speed 90; speed 50; station Saltmere") == """
      Answer:  a.txt
      Route:   Main line
      Check:   the answer fits Harbour branch at least as well, and is TOO FAST there
      Check:   the answer fits Quarry spur at least as well, and is TOO FAST there
      Score:   9 of 11
      Speed:   never too fast on this route

      Marked answer
      Row  Chart                   Answer                  Mark               Limit  Remembered
        1  station Ashby Central   station Ashby Central   right
        2  speed 40                speed 40                right                 40          40
        3  signal AC12             signal AC12             right                 40          40
        4  speed 70                speed 70                right                 70          70
        5  station Marlbrook       station Marlbrook       right                 70          70
        6  signal AC18             signal AC18             right                 70          70
        7  junction Moor Junction  junction Moor Junction  right                 70          70
        8  speed 90                speed 90                right                 90          90
        9  signal FW3              -                       forgotten             90          90
       10  speed 50                speed 50                right                 50          50
       11  station Fenwick         -                       forgotten
       12  -                       station Saltmere        on another branch

      Revision list
        1. From another branch: station Saltmere (row 12)
        2. Forgotten: signal FW3, which follows junction Moor Junction (row 9)
        3. Forgotten: station Fenwick, which follows signal FW3 (row 11)

      """
  })
}

test "of two branches with the same score, the one with more places is marked" with scenarios {
  with_tool(() => {
    expect report_of("{to_moor} Junction; speed 90; station Harbour Quay")
      .contains("Route:   Harbour branch\nScore:   8 of 15\nSpeed:   TOO FAST on 3 stretches\n")
  })
}

test "a limit after a name is refused, just as it is with the word speed" with scenarios {
  line = each(
    "signal AC18, speed 90",
    "signal AC18, 90",
    "station Marlbrook limit 90",
    "station Marlbrooke limit 90",
  )
  next = each("station Fenwick", "tunnel Long")
  with_tool(() => {
    write_file("a.txt", "station Ashby Central; speed 40; {line}; {next}")
    expect run_command("chart a.txt") == CommandResult {
      exit_code: 1,
      stderr: "route-recall: a.txt:3: a speed change needs a line of its own\n",
    }

    expect run_command("chart a.txt ann")
      == CommandResult { ..run_command("chart a.txt"), stdout: run_command("chart ann").stdout }
  })
}

test "an opposite name or another last letter is another place, but a misspelling isn't"
    with scenarios {
  town = "station Ashby; speed 30; signal Ashby 12A; speed 60; station Upper Marlbrook; "
    + "signal Fenwick Outer Home; speed 20; station Dock 2; station Dock"
  (answer, score, items): (Text, Int, List<Str>) = each(
    (
      town.replace("Upper", "Lower").replace("Outer", "Inner"),
      7,
      [
        "1. Forgotten: signal Fenwick Outer Home, which follows station Upper Marlbrook (row 6)",
        "2. Forgotten: station Upper Marlbrook, which follows signal Ashby 12A (row 5)",
        "3. Not on the chart: signal Fenwick Inner Home (row 8)",
        "4. Not on the chart: station Lower Marlbrook (row 7)",
      ],
    ),
    (
      town.replace("12A", "12B"),
      8,
      [
        "1. Forgotten: signal Ashby 12A, which follows station Ashby (row 3)",
        "2. Not on the chart: signal Ashby 12B (row 4)",
      ],
    ),
    // A name that ends in its own number is marked, and isn't refused for holding a limit.
    (
      town.replace("12A", "21").replace("Upper", "Uper").replace("Outer", "Outre"),
      8,
      [
        "1. Forgotten: signal Ashby 12A, which follows station Ashby (row 3)",
        "2. Not on the chart: signal Ashby 21 (row 4)",
        "3. Misspelled: signal Fenwick Outer Home, written as signal Fenwick Outre Home (row 7)",
        "4. Misspelled: station Upper Marlbrook, written as station Uper Marlbrook (row 6)",
      ],
    ),
  )
  with_tool(() => {
    write_file("chart", "line Town line; {town}")
    printed = report_of(answer)
    expect printed.contains("Score:   {score} of 9\nSpeed:   never too fast on this route\n")
    expect printed.ends_with("Revision list\n  {items.join("\n  ")}\n")
  })
}

// Changes one byte, or cuts the text short there.
fn damaged(original: [u8], position: u16, new_byte: u8?) -> Text {
  var input = copy original
  index = Int(position) % input.size
  if new_byte is some(byte) { input[index] = byte } else { input.truncate(index) }
  input.utf8_lossy()
}

test "a damaged chart or answer is marked or refused" (
  in_chart: Bool,
  position: u16,
  new_byte: u8?,
) {
  chart_text = if in_chart { damaged(valley, position, new_byte) } else { valley.utf8_lossy() }
  answer_text = if in_chart { ben.utf8_lossy() } else { damaged(ben, position, new_byte) }
  sample = chart.parse(chart_text) catch _ { return }
  answer = recall.recognize(sample, split_lines(answer_text)) catch _ { return }
  expect report.write("ben", branch.identify(journey.offered(sample), answer))
    .contains("Revision list\n")
}

test "a reader that goes away ends the tool with 141" with scenarios {
  with_tool(() => {
    process = start_command("chart ann")
    process.close_output()
    expect process.wait_for_exit(1m) == 141
  })
}

test "going outward, a return signal isn't on the journey" with scenarios {
  answer = "speed 90; speed 40; station Ashby Central; signal AC12; speed 70; signal AC9; "
    + "station Marlbrook; signal AC18; junction Moor; speed 90; signal FW3; speed 50; "
    + "station Fenwick"
  with_tool(() => {
    expect report_of(answer) == """
      Answer:  a.txt
      Route:   Main line
      Score:   11 of 11
      Speed:   never too fast on this route

      Marked answer
      Row  Chart                   Answer                 Mark                 Limit  Remembered
        1  -                       speed 90               no change here
        2  station Ashby Central   station Ashby Central  right
        3  speed 40                speed 40               right                   40          40
        4  signal AC12             signal AC12            right                   40          40
        5  speed 70                speed 70               right                   70          70
        6  -                       signal AC9             not on this journey     70          70
        7  station Marlbrook       station Marlbrook      right                   70          70
        8  signal AC18             signal AC18            right                   70          70
        9  junction Moor Junction  junction Moor          right                   70          70
       10  speed 90                speed 90               right                   90          90
       11  signal FW3              signal FW3             right                   90          90
       12  speed 50                speed 50               right                   50          50
       13  station Fenwick         station Fenwick        right

      Revision list
        1. Not on this journey: signal AC9 (row 6)

      """
  })
}

test "an answer can't say which way a signal faces" with scenarios {
  with_tool(() => {
    write_file("ann", "return signal AC9")
    expect run_command("chart ann").exit_code == 1
  })
}

test "a section is marked out of its own landmarks" with scenarios {
  answer = "station Saltmere; speed 45; junction Kiln; signal HB7; speed 15; station Harbour Quay"
  with_tool(() => {
    expect report_of(answer, "--from 'station Saltmere' --to 'station Harbour Quay'") == """
      Answer:  a.txt
      Route:   Harbour branch, from station Saltmere to station Harbour Quay
      Score:   6 of 6
      Speed:   never too fast on this route

      Marked answer
      Row  Chart                   Answer                Mark   Limit  Remembered
        1  station Saltmere        station Saltmere      right
        2  speed 45                speed 45              right     45          45
        3  junction Kiln Junction  junction Kiln         right     45          45
        4  signal HB7              signal HB7            right     45          45
        5  speed 15                speed 15              right     15          15
        6  station Harbour Quay    station Harbour Quay  right

      Revision list
      Nothing to revise.

      """
  })
}

test "a journey begins with the limit in force at its start" with scenarios {
  answer = "junction Moor; speed 70; signal HB1; speed 45; station Saltmere; junction Kiln"
  with_tool(() => {
    expect report_of(answer, "--from 'junction Moor'") == """
      Answer:  a.txt
      Route:   Quarry spur, from junction Moor Junction to station Greystone Quarry
      Check:   the answer fits Harbour branch at least as well, and is TOO FAST there
      Score:   6 of 10
      Speed:   TOO FAST on 2 stretches

      Marked answer
      Row  Chart                     Answer            Mark       Limit  Remembered
        1  junction Moor Junction    junction Moor     right
        2  speed 70                  speed 70          right         70          70
        3  speed 25                  -                 forgotten     25          70  TOO FAST
        4  signal HB1                signal HB1        right         25          70  TOO FAST
        5  speed 45                  speed 45          right         45          45
        6  station Saltmere          station Saltmere  right         45          45
        7  junction Kiln Junction    junction Kiln     right         45          45
        8  speed 10                  -                 forgotten     10          45  TOO FAST
        9  signal QS2                -                 forgotten     10          45  TOO FAST
       10  station Greystone Quarry  -                 forgotten

      Revision list
        1. Too fast: the limit is 25, not 70, on a stretch between junction Moor Junction and station Saltmere (rows 3-5)
        2. Too fast: the limit is 10, not 45, on a stretch between junction Kiln Junction and station Greystone Quarry (rows 8-10)
        3. Forgotten: signal QS2, which follows junction Kiln Junction (row 9)
        4. Forgotten: station Greystone Quarry, which follows signal QS2 (row 10)

      """
  })
}

test "a journey's place needs the right kind and no typos" with scenarios {
  option = each("--from", "--to")
  place =
    each("station Saltmear", "signal Saltmere", "Saltmere", "speed 45", "", "return signal HB2")
  with_tool(() => {
    write_file("ann", "station Saltmere; speed 45")
    expect run_command("{option} '{place}' chart ann")
      == refusal("the chart has no place \"{place}\"; give its kind, and its name with no typos")
  })
}

test "nothing is marked if no journey is offered, or none by the branch that's named"
    with scenarios {
  with_tool(() => {
    write_file("empty", "")
    write_file("ann", "signal HB7; speed 45")
    expect run_command("--from 'station Saltmere' --to 'station Fenwick' chart empty")
      == refusal("the chart has no journey from station Saltmere to station Fenwick")
    expect run_command("--branch 'main line' --to 'station Saltmere' chart empty")
      == refusal("Main line has no journey to station Saltmere")
    expect run_command("--back --from 'signal HB7' chart ann")
      == refusal("the chart has no journey back from signal HB7")
  })
}

test "a route can be set in the other direction" with scenarios {
  answer = "station Harbour Quay; speed 15; speed 45; signal HB7; junction Kiln; "
    + "station Saltmere; signal HB2; speed 70; junction Moor; station Marlbrook; signal AC9; "
    + "speed 40; station Ashby Central"
  with_tool(() => {
    expect report_of(answer, "--back") == """
      Answer:  a.txt
      Route:   Harbour branch, back from station Harbour Quay to station Ashby Central
      Score:   12 of 13
      Speed:   TOO FAST on 1 stretch

      Marked answer
      Row  Chart                   Answer                 Mark                 Limit  Remembered
        1  station Harbour Quay    station Harbour Quay   right
        2  speed 15                speed 15               right                   15          15
        3  speed 45                speed 45               right                   45          45
        4  -                       signal HB7             not on this journey     45          45
        5  junction Kiln Junction  junction Kiln          right                   45          45
        6  station Saltmere        station Saltmere       right                   45          45
        7  signal HB2              signal HB2             right                   45          45
        8  speed 25                -                      forgotten               25          45  TOO FAST
        9  speed 70                speed 70               right                   70          70
       10  junction Moor Junction  junction Moor          right                   70          70
       11  station Marlbrook       station Marlbrook      right                   70          70
       12  signal AC9              signal AC9             right                   70          70
       13  speed 40                speed 40               right                   40          40
       14  station Ashby Central   station Ashby Central  right

      Revision list
        1. Too fast: the limit is 25, not 45, on a stretch between signal HB2 and junction Moor Junction (rows 8-9)
        2. Not on this journey: signal HB7 (row 4)

      """
  })
}

test "identical journeys are marked under the first name, with no Check line" with scenarios {
  answer = "speed 70; junction Moor; station Marlbrook; signal AC9; speed 90; "
    + "station Ashby Central; station Saltmere"
  with_tool(() => {
    expect report_of(answer, "--back --from 'junction Moor' --to 'signal AC9'") == """
      Answer:  a.txt
      Route:   Main line, back from junction Moor Junction to signal AC9
      Score:   4 of 4
      Speed:   never too fast on this route

      Marked answer
      Row  Chart                   Answer                 Mark                 Limit  Remembered
        1  junction Moor Junction  junction Moor          right
        2  speed 70                speed 70               right                   70          70
        3  station Marlbrook       station Marlbrook      right                   70          70
        4  signal AC9              signal AC9             right
        5  -                       speed 90               no change here
        6  -                       station Ashby Central  not on this journey
        7  -                       station Saltmere       on another branch

      Revision list
        1. From another branch: station Saltmere (row 7)
        2. Not on this journey: station Ashby Central (row 6)

      """
  })
}

test "identical journeys are marked under the name that's asked for" with scenarios {
  answer = "station Marlbrook; speed 70; signal AC18; speed 25; station Leeds; signal HB1; "
    + "speed 45; station Saltmear; junction Kiln"
  with_tool(() => {
    expect report_of(answer, "--branch 'Quarry spur' --from 'signal HB1' --to 'junction Kiln'")
      == """
        Answer:  a.txt
        Route:   Quarry spur, from signal HB1 to junction Kiln Junction
        Score:   5 of 5
        Speed:   never too fast on this route

        Marked answer
        Row  Chart                   Answer             Mark                 Limit  Remembered
          1  -                       station Marlbrook  not on this journey
          2  -                       speed 70           no change here
          3  -                       signal AC18        not on this journey
          4  -                       station Leeds      not on the chart
          5  signal HB1              signal HB1         right
          6  speed 25                speed 25           right                   25          25
          7  speed 45                speed 45           right                   45          45
          8  station Saltmere        station Saltmear   right, misspelled       45          45
          9  junction Kiln Junction  junction Kiln      right

        Revision list
          1. Not on the chart: station Leeds (row 4)
          2. Not on this journey: signal AC18 (row 3)
          3. Not on this journey: station Marlbrook (row 1)
          4. Misspelled: station Saltmere, written as station Saltmear (row 8)

        """
  })
}

test "if the end is forgotten, a limit from beyond it is compared" with scenarios {
  with_tool(() => {
    route = "station A; speed 40; station B; speed 70; station C; speed 20; station D"
    write_file("chart", "line M; {route}")
    expect report_of("station A; speed 40; speed 70; station C", "--to 'station B'")
      .contains("Score:   2 of 3\nSpeed:   TOO FAST on 1 stretch\n")
  })
}

// "Workstation" can also be read as the station Work.
test "a right answer stays right on a part, even if one of its names could mean two places"
    with scenarios {
  (first, second) = each(("Work", "Workstation"), ("Workstation", "Work"))
  route = "station A; speed 30; station {first}; speed 90; station {second}; speed 50; station B"
  (option, place, total) =
    each(("--to", first, 3), ("--to", second, 5), ("--from", first, 6), ("--from", second, 4))
  with_tool(() => {
    write_file("chart", "line M; {route}")
    expect report_of(route, "{option} 'station {place}'")
      .contains("Score:   {total} of {total}\nSpeed:   never too fast on this route\n")
  })
}

test "a score that just reaches the percent gets a brief report" with scenarios {
  with_tool(() => {
    write_file(
      "chart",
      "line Main line; station Ashby; speed 40; signal S1; station Marlbrook; station Fenwick",
    )
    write_file("ann", "station Ashby; speed 40; station Marlbrook; station Fenwick")
    expect run_command("--brief {each("80", "080")} chart ann") == CommandResult {
      stdout: """
        Answer:  ann
        Route:   Main line
        Score:   4 of 5
        Speed:   never too fast on this route

        Brief report: 1 revision item left out.

        """,
    }

    expect run_command("--brief 81 chart ann") == run_command("chart ann")
  })
}

test "a score isn't rounded up to the percent" with scenarios {
  opening = "Answer:  ann\nRoute:   Main line\nScore:   2 of 3\n"
    + "Speed:   never too fast on this route\n\n"
  with_tool(() => {
    write_file("chart", "line Main line; station Ashby; speed 40; station Fenwick")
    write_file("ann", "station Ashby; speed 30; station Fenwick")
    expect run_command("--brief 66 chart ann")
      == CommandResult { stdout: "{opening}Brief report: 1 revision item left out.\n" }
    expect run_command("--brief 67 chart ann") == CommandResult {
      stdout: opening + """
        Marked answer
        Row  Chart            Answer           Mark         Limit  Remembered
          1  station Ashby    station Ashby    right
          2  speed 40         speed 30         wrong limit     40          30  too slow
          3  station Fenwick  station Fenwick  right

        Revision list
          1. Too slow: the limit is 40, not 30, on a stretch between station Ashby and station Fenwick (rows 2-3)

        """,
    }
  })
}

const harbour = "line Main line; station Ashby; speed 40; signal AC12; speed 70; "
  + "return signal AC9; station Marlbrook; junction Moor; speed 90; signal FW3; station Fenwick; "
  + "branch Harbour branch from Moor; speed 25; signal HB1; station Saltmere"

test "each answer of a class gets a brief or a full report by itself" with scenarios {
  with_tool(() => {
    write_file("chart", harbour)
    write_file(
      "ann",
      "station Ashby; speed 40; signal AC12; speed 70; station Marlbrook; junction Moor; "
        + "speed 25; signal HB1; station Saltmere",
    )
    write_file("ben", "station Ashby; speed 40; speed 70; junction Moor; speed 90; station Fenwick")
    write_file(
      "cat",
      "station Ashby; speed 40; speed 70; station Marlbrooke; junction Moor; speed 80; "
        + "signal FW3; station Fenwick",
    )
    expect run_command("--brief 75 chart ann ben cat") == CommandResult {
      stdout: """
        Answer:  ann
        Route:   Harbour branch
        Score:   9 of 9
        Speed:   never too fast on this route

        Brief report: 0 revision items left out.

        ========================================================================

        Answer:  ben
        Route:   Main line
        Score:   6 of 9
        Speed:   never too fast on this route

        Marked answer
        Row  Chart              Answer           Mark       Limit  Remembered
          1  station Ashby      station Ashby    right
          2  speed 40           speed 40         right         40          40
          3  signal AC12        -                forgotten     40          40
          4  speed 70           speed 70         right         70          70
          5  station Marlbrook  -                forgotten     70          70
          6  junction Moor      junction Moor    right         70          70
          7  speed 90           speed 90         right         90          90
          8  signal FW3         -                forgotten     90          90
          9  station Fenwick    station Fenwick  right

        Revision list
          1. Forgotten: signal AC12, which follows station Ashby (row 3)
          2. Forgotten: signal FW3, which follows junction Moor (row 8)
          3. Forgotten: station Marlbrook, which follows signal AC12 (row 5)

        ========================================================================

        Answer:  cat
        Route:   Main line
        Score:   7 of 9
        Speed:   never too fast on this route

        Brief report: 3 revision items left out.

        """,
    }
  })
}

test "the percent is of the journey's points" with scenarios {
  answer = "station Marlbrooke; speed 70; signal AC9; speed 40; station Ashby"
  with_tool(() => {
    write_file("chart", harbour)
    write_file("ann", answer)
    expect run_command("--brief 100 --back --from 'station Marlbrook' chart ann") == CommandResult {
      stdout: """
        Answer:  ann
        Route:   Main line, back from station Marlbrook to station Ashby
        Score:   5 of 5
        Speed:   never too fast on this route

        Brief report: 1 revision item left out.

        """,
    }
  })
}

test "a brief report keeps its Check lines, and a bad answer is still refused" with scenarios {
  with_tool(() => {
    write_file("chart", harbour)
    write_file("ann", "station Ashby; speed 20; junction Moor")
    write_file("ben", "station Ashby; speed fast")
    expect run_command("--brief 0 --branch 'Harbour branch' chart ann ben") == CommandResult {
      ..run_command("chart ben"),
      exit_code: 1,
      stdout: """
        Answer:  ann
        Route:   Harbour branch
        Check:   the answer fits Main line at least as well
        Score:   2 of 9
        Speed:   never too fast on this route

        Brief report: 7 revision items left out.

        """,
    }
  })
}

test "a brief report still lists each stretch that's too fast" with scenarios {
  with_tool(() => {
    expect run_command("--brief 80 chart ben") == CommandResult {
      stdout: """
        Answer:  ben
        Route:   Harbour branch
        Score:   12 of 15
        Speed:   TOO FAST on 2 stretches

        Revision list
          1. Too fast: the limit is 25, not 70, on a stretch between junction Moor Junction and station Saltmere (rows 8-10)
          2. Too fast: the limit is 15, not 20, on a stretch between signal HB7 and station Harbour Quay (rows 14-15)

        Brief report: 2 revision items left out.

        """,
    }
  })
}

// An extra line costs nothing, so even full marks don't show that an answer is safe.
test "an answer with full marks is told where it's too fast" with scenarios {
  with_tool(() => {
    write_file("chart", "line M; station A; speed 40; signal S1; station B")
    expect report_of("station A; speed 40; signal S1; speed 90; station B", "--brief 100") == """
      Answer:  a.txt
      Route:   M
      Score:   4 of 4
      Speed:   TOO FAST on 1 stretch

      Revision list
        1. Too fast: the limit is 40, not 90, on a stretch between signal S1 and station B (rows 4-5)

      Brief report: 0 revision items left out.

      """
  })
}

test "an empty answer reaches 0 percent, and isn't called safe" with scenarios {
  with_tool(() => {
    write_file("chart", "line M; station A; speed 40; station B")
    expect report_of("", "--brief 0").ends_with(
      "Speed:   NO LIMIT remembered on 1 stretch\n\nBrief report: 3 revision items left out.\n"
    )
    expect report_of("", "--brief 1") == report_of("")
  })
}

test "a percent is a whole number from 0 to 100, in digits alone" with scenarios {
  text = each("101", "80%", "+80", "-0", "-5", "", " 80", "8_0", "80.0", "ten", "9".repeat(30))
  with_tool(() => {
    expect run_command("--brief '{text}' chart ann")
      == refusal("--brief must be a whole number from 0 to 100, with no % sign (see --help)")
  })
}

test "an early start's limit is too fast until the change that it's paired with" with scenarios {
  with_tool(() => {
    write_file(
      "chart",
      "line Main; station Ashby; speed 60; station Brook; speed 20; station Cole; speed 60; "
        + "signal S1; station Dale",
    )
    write_file(
      "ann",
      "station Ashby; speed 60; station Brook; station Cole; signal S1; station Dale",
    )
    expect run_command("--from 'station Cole' chart ann") == CommandResult {
      stdout: """
        Answer:  ann
        Route:   Main, from station Cole to station Dale
        Score:   4 of 5
        Speed:   TOO FAST on 1 stretch

        Marked answer
        Row  Chart         Answer         Mark                 Limit  Remembered
          1  -             station Ashby  not on this journey
          2  -             station Brook  not on this journey
          3  station Cole  station Cole   right
          4  speed 20      -              forgotten               20          60  TOO FAST
          5  speed 60      speed 60       right                   60          60
          6  signal S1     signal S1      right                   60          60
          7  station Dale  station Dale   right

        Revision list
          1. Too fast: the limit is 20, not 60, on a stretch between station Cole and signal S1 (rows 4-5)
          2. Not on this journey: station Ashby (row 1)
          3. Not on this journey: station Brook (row 2)

        """,
    }
  })
}

test "a limit is remembered from the start only if it's written before the start" with scenarios {
  rest = "station Marlbrook; signal AC18; junction Moor; speed 90; signal FW3; speed 50; "
    + "station Fenwick"
  with_tool(() => {
    write_file("ann", "speed 70; station Ashby Central; {rest}")
    write_file("ben", "station Ashby Central; speed 70; {rest}")
    expect run_command("--brief 80 chart ann ben") == CommandResult {
      stdout: """
        Answer:  ann
        Route:   Main line
        Score:   9 of 11
        Speed:   TOO FAST on 1 stretch

        Revision list
          1. Too fast: the limit is 40, not 70, on a stretch between station Ashby Central and station Marlbrook (rows 2-4)

        Brief report: 1 revision item left out.

        ========================================================================

        Answer:  ben
        Route:   Main line
        Score:   9 of 11
        Speed:   NO LIMIT remembered on 1 stretch

        Brief report: 2 revision items left out.

        """,
    }
  })
}

const post = "station Ashby; speed 70; signal Post 12km; signal AC18; station Fenwick"

test "an answer with a limit in km/hr is refused, but a distance in km is a name" with scenarios {
  with_tool(() => {
    write_file("chart", "line Main; {post}")
    write_file("ann", post.replace("AC18", "AC18 90km/hr"))
    write_file("ben", post.replace("AC18", "AC19 90 km/hour"))
    write_file("cal", post.replace("AC18", "AC18 90kmhr"))
    write_file("dee", post)
    expect run_command("--brief 80 chart ann ben cal dee") == CommandResult {
      exit_code: 1,
      stdout: """
        Answer:  dee
        Route:   Main
        Score:   5 of 5
        Speed:   never too fast on this route

        Brief report: 0 revision items left out.

        """,
      stderr: ["ann", "ben", "cal"]
        .map(name => "route-recall: {name}:4: a speed change needs a line of its own\n")
        .join(""),
    }
  })
}

test "a chart with a limit in km/hr is refused" with scenarios {
  with_tool(() => {
    write_file("chart", "line Main; {post.replace("AC18", "AC18 30 km/hr")}")
    write_file("ann", post)
    expect run_command("chart ann") == refusal("chart:5: a speed change needs a line of its own")
  })
}

test "a right limit that's written again isn't too fast, and nor is an answer that's pasted twice"
    with scenarios {
  (answer, score, left_out) = each(
    (main_line.replace("station Marlbrook", "speed 70"), 10, "1 revision item"),
    (main_line.replace("speed 90; ", "speed 90; ".repeat(3)), 11, "0 revision items"),
    ("{main_line}; {main_line}", 11, "7 revision items"),
  )
  with_tool(() => {
    expect report_of(answer, "--brief 80") == """
      Answer:  a.txt
      Route:   Main line
      Score:   {score} of 11
      Speed:   never too fast on this route

      Brief report: {left_out} left out.

      """
  })
}

test "a tie between a limit that's written again and another goes to the more dangerous"
    with scenarios {
  with_tool(() => {
    write_file(
      "chart",
      "line Main; station Ashby; speed 40; station Brook; speed 10; speed 40; station Cole",
    )
    write_file("ann", "station Ashby; speed 40; station Brook; speed 40; speed 10; station Cole")
    expect run_command("chart ann") == CommandResult {
      stdout: """
        Answer:  ann
        Route:   Main
        Score:   5 of 6
        Speed:   TOO FAST on 1 stretch

        Marked answer
        Row  Chart          Answer         Mark            Limit  Remembered
          1  station Ashby  station Ashby  right
          2  speed 40       speed 40       right              40          40
          3  station Brook  station Brook  right              40          40
          4  speed 10       -              forgotten          10          40  TOO FAST
          5  speed 40       speed 40       right              40          40
          6  -              speed 10       no change here     40          10  too slow
          7  station Cole   station Cole   right

        Revision list
          1. Too fast: the limit is 10, not 40, on a stretch between station Brook and station Cole (rows 4-5)
          2. Too slow: the limit is 40, not 10, on a stretch between station Brook and station Cole (rows 6-7)

        """,
    }
  })
}

test "a journey's end that's written again is aligned the first time" with scenarios {
  with_tool(() => {
    expect report_of(main_line.replace("FW3", "AC18"), "--to 'signal AC18'") == """
      Answer:  a.txt
      Route:   Main line, from station Ashby Central to signal AC18
      Score:   6 of 6
      Speed:   never too fast on this route

      Marked answer
      Row  Chart                  Answer                 Mark                 Limit  Remembered
        1  station Ashby Central  station Ashby Central  right
        2  speed 40               speed 40               right                   40          40
        3  signal AC12            signal AC12            right                   40          40
        4  speed 70               speed 70               right                   70          70
        5  station Marlbrook      station Marlbrook      right                   70          70
        6  signal AC18            signal AC18            right
        7  -                      junction Moor          not on this journey
        8  -                      speed 90               no change here
        9  -                      signal AC18            repeated
       10  -                      speed 50               no change here
       11  -                      station Fenwick        not on this journey

      Revision list
        1. Not on this journey: junction Moor (row 7)
        2. Not on this journey: station Fenwick (row 11)
        3. Repeated: signal AC18 (row 9)

      """
  })
}

test "a right answer isn't marked on the line that runs the other way" with scenarios {
  down = "station Ashby; speed 40; speed 60; station Brook; speed 30; station Cole; speed 60; "
    + "speed 40; station Dale; station Elm"
  up = "station Elm; speed 40; station Dale; speed 60; speed 20; station Cole; speed 60; "
    + "station Brook; speed 40; station Ashby"
  with_tool(() => {
    write_file("chart", "line Down; {down}; line Up; {up}")
    expect report_of(down, "--from 'station Dale'") == """
      Answer:  a.txt
      Route:   Down, from station Dale to station Elm
      Score:   3 of 3
      Speed:   never too fast on this route

      Marked answer
      Row  Chart         Answer         Mark                 Limit  Remembered
        1  -             station Ashby  not on this journey
        2  -             speed 40       no change here
        3  -             speed 60       no change here
        4  -             station Brook  not on this journey
        5  -             speed 30       no change here
        6  -             station Cole   not on this journey
        7  -             speed 60       no change here
        8  station Dale  station Dale   right
        9  speed 40      speed 40       right                   40          40
       10  station Elm   station Elm    right

      Revision list
        1. Not on this journey: station Ashby (row 1)
        2. Not on this journey: station Brook (row 4)
        3. Not on this journey: station Cole (row 6)

      """
  })
}

test "a name that's written twice isn't taken for a like one that was left out" with scenarios {
  route = "station A; speed 30; station Work; speed 90; station Workstation; speed 50; station B"
  answer = route.replace("station Work; ", "").replace("speed 50", "station Workstation; speed 50")
  with_tool(() => {
    write_file("chart", "line M; {route}")
    expect report_of(answer, each("", "--from 'station A'"))
      .contains("Score:   6 of 7\nSpeed:   never too fast on this route\n")
  })
}

test "if the start or the end is out of order, a limit from beyond it is compared" with scenarios {
  route = "station A; speed 40; station B; station C; speed 70; station D"
  slower = "station A; speed 70; station B; speed 40; station C; station D; station E"
  (charted, answer, options) = each(
    (route, route.replace("B; station C", "C; station B"), "--to 'station C'"),
    (slower, slower.replace("C; station D", "D; station C"), "--from 'station C'"),
  )
  with_tool(() => {
    write_file("chart", "line M; {charted}")
    expect report_of(answer, options).contains("Score:   3 of 4\nSpeed:   TOO FAST on 1 stretch\n")
  })
}
