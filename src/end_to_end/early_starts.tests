// Tests answers that give a limit before the start of the journey.
import server/scenarios { CommandResult, run_command }
import ../main { with_tool }
import ../testing/commands { write_file }

test "an early start's limit is too fast until the change that it's paired with" with scenarios {
  with_tool(() => {
    write_file(
      "chart",
      "line Main; station Ashby; speed 60; station Brook; speed 20; station Cole; speed 60; "
        + "signal S1; station Dale",
    )
    write_file(
      "ann",
      "station Ashby; speed 60; station Brook; station Cole; signal S1; station Dale",
    )
    expect run_command("--from 'station Cole' chart ann") == CommandResult {
      stdout: """
        Answer:  ann
        Route:   Main, from station Cole to station Dale
        Score:   4 of 5
        Speed:   TOO FAST on 1 stretch

        Marked answer
        Row  Chart         Answer         Mark                 Limit  Remembered
          1  -             station Ashby  not on this journey
          2  -             station Brook  not on this journey
          3  station Cole  station Cole   right
          4  speed 20      -              forgotten               20          60  TOO FAST
          5  speed 60      speed 60       right                   60          60
          6  signal S1     signal S1      right                   60          60
          7  station Dale  station Dale   right

        Revision list
          1. Too fast: the limit is 20, not 60, on a stretch between station Cole and signal S1 (rows 4-5)
          2. Not on this journey: station Ashby (row 1)
          3. Not on this journey: station Brook (row 2)

        """,
    }
  })
}

test "a limit is remembered from the start only if it's written before the start" with scenarios {
  rest = "station Marlbrook; signal AC18; junction Moor; speed 90; signal FW3; speed 50; "
    + "station Fenwick"
  with_tool(() => {
    write_file("ann", "speed 70; station Ashby Central; {rest}")
    write_file("ben", "station Ashby Central; speed 70; {rest}")
    expect run_command("--brief 80 chart ann ben") == CommandResult {
      stdout: """
        Answer:  ann
        Route:   Main line
        Score:   9 of 11
        Speed:   TOO FAST on 1 stretch

        Revision list
          1. Too fast: the limit is 40, not 70, on a stretch between station Ashby Central and station Marlbrook (rows 2-4)

        Brief report: 1 revision item left out.

        ========================================================================

        Answer:  ben
        Route:   Main line
        Score:   9 of 11
        Speed:   NO LIMIT remembered on 1 stretch

        Brief report: 2 revision items left out.

        """,
    }
  })
}

test "only the last of an early start's limits is compared, even if it's too slow" with scenarios {
  with_tool(() => {
    write_file(
      "chart",
      "line Main; station Ashby; speed 60; station Brook; speed 80; station Cole; "
        + "speed 60; station Dale",
    )
    write_file(
      "ann",
      "speed 90; station Ashby; speed 60; station Brook; station Cole; station Dale",
    )
    expect run_command("--from 'station Cole' chart ann") == CommandResult {
      stdout: """
        Answer:  ann
        Route:   Main, from station Cole to station Dale
        Score:   3 of 4
        Speed:   never too fast on this route

        Marked answer
        Row  Chart         Answer         Mark                 Limit  Remembered
          1  -             speed 90       no change here
          2  -             station Ashby  not on this journey
          3  -             station Brook  not on this journey
          4  station Cole  station Cole   right
          5  speed 80      -              forgotten               80          60  too slow
          6  speed 60      speed 60       right                   60          60
          7  station Dale  station Dale   right

        Revision list
          1. Not on this journey: station Ashby (row 2)
          2. Not on this journey: station Brook (row 3)
          3. Too slow: the limit is 80, not 60, on a stretch between station Cole and station Dale (rows 5-6)

        """,
    }
  })
}
