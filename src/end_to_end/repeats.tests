// Tests answers that give a place or a limit more than once.
import server/scenarios { CommandResult, run_command }
import ../main { with_tool }
import ../testing/commands { main_line, report_of, write_file }

test "a right limit that's written again isn't too fast, and nor is an answer that's pasted twice"
    with scenarios {
  (answer, score, left_out) = each(
    (main_line.replace("station Marlbrook", "speed 70"), 10, "1 revision item"),
    (main_line.replace("speed 90; ", "speed 90; ".repeat(3)), 11, "0 revision items"),
    ("{main_line}; {main_line}", 11, "7 revision items"),
  )
  with_tool(() => {
    expect report_of(answer, "--brief 80") == """
      Answer:  a.txt
      Route:   Main line
      Score:   {score} of 11
      Speed:   never too fast on this route

      Brief report: {left_out} left out.

      """
  })
}

test "a tie between a limit that's written again and another goes to the more dangerous"
    with scenarios {
  with_tool(() => {
    write_file(
      "chart",
      "line Main; station Ashby; speed 40; station Brook; speed 10; speed 40; station Cole",
    )
    write_file("ann", "station Ashby; speed 40; station Brook; speed 40; speed 10; station Cole")
    expect run_command("chart ann") == CommandResult {
      stdout: """
        Answer:  ann
        Route:   Main
        Score:   5 of 6
        Speed:   TOO FAST on 1 stretch

        Marked answer
        Row  Chart          Answer         Mark            Limit  Remembered
          1  station Ashby  station Ashby  right
          2  speed 40       speed 40       right              40          40
          3  station Brook  station Brook  right              40          40
          4  speed 10       -              forgotten          10          40  TOO FAST
          5  speed 40       speed 40       right              40          40
          6  -              speed 10       no change here     40          10  too slow
          7  station Cole   station Cole   right

        Revision list
          1. Too fast: the limit is 10, not 40, on a stretch between station Brook and station Cole (rows 4-5)
          2. Too slow: the limit is 40, not 10, on a stretch between station Brook and station Cole (rows 6-7)

        """,
    }
  })
}

test "a journey's end that's written again is aligned the first time" with scenarios {
  with_tool(() => {
    expect report_of(main_line.replace("FW3", "AC18"), "--to 'signal AC18'") == """
      Answer:  a.txt
      Route:   Main line, from station Ashby Central to signal AC18
      Score:   6 of 6
      Speed:   never too fast on this route

      Marked answer
      Row  Chart                  Answer                 Mark                 Limit  Remembered
        1  station Ashby Central  station Ashby Central  right
        2  speed 40               speed 40               right                   40          40
        3  signal AC12            signal AC12            right                   40          40
        4  speed 70               speed 70               right                   70          70
        5  station Marlbrook      station Marlbrook      right                   70          70
        6  signal AC18            signal AC18            right
        7  -                      junction Moor          not on this journey
        8  -                      speed 90               no change here
        9  -                      signal AC18            repeated
       10  -                      speed 50               no change here
       11  -                      station Fenwick        not on this journey

      Revision list
        1. Not on this journey: junction Moor (row 7)
        2. Not on this journey: station Fenwick (row 11)
        3. Repeated: signal AC18 (row 9)

      """
  })
}

test "a name that's written twice isn't taken for a like one that was left out" with scenarios {
  route = "station A; speed 30; station Work; speed 90; station Workstation; speed 50; station B"
  answer = route.replace("station Work; ", "").replace("speed 50", "station Workstation; speed 50")
  with_tool(() => {
    write_file("chart", "line M; {route}")
    expect report_of(answer, each("", "--from 'station A'"))
      .contains("Score:   6 of 7\nSpeed:   never too fast on this route\n")
  })
}
