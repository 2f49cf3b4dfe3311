// Tests the reports that --brief gives.
import server/scenarios { CommandResult, run_command }
import ../main { with_tool }
import ../testing/commands { refusal, report_of, write_file }

const harbour = "line Main line; station Ashby; speed 40; signal AC12; speed 70; "
  + "return signal AC9; station Marlbrook; junction Moor; speed 90; signal FW3; station Fenwick; "
  + "branch Harbour branch from Moor; speed 25; signal HB1; station Saltmere"

test "a score that just reaches the percent gets a brief report" with scenarios {
  with_tool(() => {
    write_file(
      "chart",
      "line Main line; station Ashby; speed 40; signal S1; station Marlbrook; station Fenwick",
    )
    write_file("ann", "station Ashby; speed 40; station Marlbrook; station Fenwick")
    expect run_command("--brief {each("80", "080")} chart ann") == CommandResult {
      stdout: """
        Answer:  ann
        Route:   Main line
        Score:   4 of 5
        Speed:   never too fast on this route

        Brief report: 1 revision item left out.

        """,
    }

    expect run_command("--brief 81 chart ann") == run_command("chart ann")
  })
}

test "a score isn't rounded up to the percent" with scenarios {
  opening = "Answer:  ann\nRoute:   Main line\nScore:   2 of 3\n"
    + "Speed:   never too fast on this route\n\n"
  with_tool(() => {
    write_file("chart", "line Main line; station Ashby; speed 40; station Fenwick")
    write_file("ann", "station Ashby; speed 30; station Fenwick")
    expect run_command("--brief 66 chart ann")
      == CommandResult { stdout: "{opening}Brief report: 1 revision item left out.\n" }
    expect run_command("--brief 67 chart ann") == CommandResult {
      stdout: opening + """
        Marked answer
        Row  Chart            Answer           Mark         Limit  Remembered
          1  station Ashby    station Ashby    right
          2  speed 40         speed 30         wrong limit     40          30  too slow
          3  station Fenwick  station Fenwick  right

        Revision list
          1. Too slow: the limit is 40, not 30, on a stretch between station Ashby and station Fenwick (rows 2-3)

        """,
    }
  })
}

test "each answer of a class gets a brief or a full report by itself" with scenarios {
  with_tool(() => {
    write_file("chart", harbour)
    write_file(
      "ann",
      "station Ashby; speed 40; signal AC12; speed 70; station Marlbrook; junction Moor; "
        + "speed 25; signal HB1; station Saltmere",
    )
    write_file("ben", "station Ashby; speed 40; speed 70; junction Moor; speed 90; station Fenwick")
    write_file(
      "cat",
      "station Ashby; speed 40; speed 70; station Marlbrooke; junction Moor; speed 80; "
        + "signal FW3; station Fenwick",
    )
    expect run_command("--brief 75 chart ann ben cat") == CommandResult {
      stdout: """
        Answer:  ann
        Route:   Harbour branch
        Score:   9 of 9
        Speed:   never too fast on this route

        Brief report: 0 revision items left out.

        ========================================================================

        Answer:  ben
        Route:   Main line
        Score:   6 of 9
        Speed:   never too fast on this route

        Marked answer
        Row  Chart              Answer           Mark       Limit  Remembered
          1  station Ashby      station Ashby    right
          2  speed 40           speed 40         right         40          40
          3  signal AC12        -                forgotten     40          40
          4  speed 70           speed 70         right         70          70
          5  station Marlbrook  -                forgotten     70          70
          6  junction Moor      junction Moor    right         70          70
          7  speed 90           speed 90         right         90          90
          8  signal FW3         -                forgotten     90          90
          9  station Fenwick    station Fenwick  right

        Revision list
          1. Forgotten: signal AC12, which follows station Ashby (row 3)
          2. Forgotten: signal FW3, which follows junction Moor (row 8)
          3. Forgotten: station Marlbrook, which follows signal AC12 (row 5)

        ========================================================================

        Answer:  cat
        Route:   Main line
        Score:   7 of 9
        Speed:   never too fast on this route

        Brief report: 3 revision items left out.

        """,
    }
  })
}

test "the percent is of the journey's points" with scenarios {
  answer = "station Marlbrooke; speed 70; signal AC9; speed 40; station Ashby"
  with_tool(() => {
    write_file("chart", harbour)
    write_file("ann", answer)
    expect run_command("--brief 100 --back --from 'station Marlbrook' chart ann") == CommandResult {
      stdout: """
        Answer:  ann
        Route:   Main line, back from station Marlbrook to station Ashby
        Score:   5 of 5
        Speed:   never too fast on this route

        Brief report: 1 revision item left out.

        """,
    }
  })
}

test "a brief report keeps its Check lines, and a bad answer is still refused" with scenarios {
  with_tool(() => {
    write_file("chart", harbour)
    write_file("ann", "station Ashby; speed 20; junction Moor")
    write_file("ben", "station Ashby; speed fast")
    expect run_command("--brief 0 --branch 'Harbour branch' chart ann ben") == CommandResult {
      ..run_command("chart ben"),
      exit_code: 1,
      stdout: """
        Answer:  ann
        Route:   Harbour branch
        Check:   the answer fits Main line at least as well
        Score:   2 of 9
        Speed:   never too fast on this route

        Brief report: 7 revision items left out.

        """,
    }
  })
}

test "a brief report still lists each stretch that's too fast" with scenarios {
  with_tool(() => {
    expect run_command("--brief 80 chart ben") == CommandResult {
      stdout: """
        Answer:  ben
        Route:   Harbour branch
        Score:   12 of 15
        Speed:   TOO FAST on 2 stretches

        Revision list
          1. Too fast: the limit is 25, not 70, on a stretch between junction Moor Junction and station Saltmere (rows 8-10)
          2. Too fast: the limit is 15, not 20, on a stretch between signal HB7 and station Harbour Quay (rows 14-15)

        Brief report: 2 revision items left out.

        """,
    }
  })
}

// An extra line costs nothing, so even full marks don't show that an answer is safe.
test "an answer with full marks is told where it's too fast" with scenarios {
  with_tool(() => {
    write_file("chart", "line M; station A; speed 40; signal S1; station B")
    expect report_of("station A; speed 40; signal S1; speed 90; station B", "--brief 100") == """
      Answer:  a.txt
      Route:   M
      Score:   4 of 4
      Speed:   TOO FAST on 1 stretch

      Revision list
        1. Too fast: the limit is 40, not 90, on a stretch between signal S1 and station B (rows 4-5)

      Brief report: 0 revision items left out.

      """
  })
}

test "an empty answer reaches 0 percent, and isn't called safe" with scenarios {
  with_tool(() => {
    write_file("chart", "line M; station A; speed 40; station B")
    expect report_of("", "--brief 0").ends_with(
      "Speed:   NO LIMIT remembered on 1 stretch\n\nBrief report: 3 revision items left out.\n"
    )
    expect report_of("", "--brief 1") == report_of("")
  })
}

test "a percent is a whole number from 0 to 100, in digits alone" with scenarios {
  text = each("101", "80%", "+80", "-0", "-5", "", " 80", "8_0", "80.0", "ten", "9".repeat(30))
  with_tool(() => {
    expect run_command("--brief '{text}' chart ann")
      == refusal("--brief must be a whole number from 0 to 100, with no % sign (see --help)")
  })
}
