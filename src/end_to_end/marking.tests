// Tests the marks and the revision list that the command gives each kind of mistake.
import server/scenarios { CommandResult, run_command }
import ../main { with_tool }
import ../testing/commands { write_file }

test "a place may be out of order, or of the wrong kind" with scenarios {
  with_tool(() => {
    write_file(
      "chart",
      "line Main; station Ashby; speed 40; signal S1; station Brook; junction Moor; "
        + "signal S2; station Cole",
    )
    write_file(
      "ann",
      "station Ashby; speed 40; station Brook; station Moor; signal S2; signal S1; "
        + "station Cole",
    )
    expect run_command("chart ann") == CommandResult {
      stdout: """
        Answer:  ann
        Route:   Main
        Score:   5 of 7
        Speed:   never too fast on this route

        Marked answer
        Row  Chart          Answer         Mark          Limit  Remembered
          1  station Ashby  station Ashby  right
          2  speed 40       speed 40       right            40          40
          3  signal S1      -              belongs here     40          40
          4  station Brook  station Brook  right            40          40
          5  junction Moor  station Moor   wrong kind       40          40
          6  signal S2      signal S2      right            40          40
          7  -              signal S1      out of order     40          40
          8  station Cole   station Cole   right

        Revision list
          1. Out of order: signal S1, which follows station Ashby (row 3)
          2. Wrong kind: junction Moor, written as station Moor (row 5)

        """,
    }
  })
}

test "a stretch may be too fast, too slow, or have no limit remembered" with scenarios {
  with_tool(() => {
    write_file(
      "chart",
      "line Main; station Ashby; speed 40; station Brook; speed 60; station Cole; "
        + "speed 30; station Dale; speed 20; station Elm",
    )
    write_file(
      "ann",
      "station Ashby; station Brook; speed 50; station Cole; station Dale; station Elm",
    )
    expect run_command("chart ann") == CommandResult {
      stdout: """
        Answer:  ann
        Route:   Main
        Score:   5 of 9
        Speed:   TOO FAST on 2 stretches, NO LIMIT remembered on 1 stretch

        Marked answer
        Row  Chart          Answer         Mark         Limit  Remembered
          1  station Ashby  station Ashby  right
          2  speed 40       -              forgotten       40           -  NO LIMIT
          3  station Brook  station Brook  right           40           -  NO LIMIT
          4  speed 60       speed 50       wrong limit     60          50  too slow
          5  station Cole   station Cole   right           60          50  too slow
          6  speed 30       -              forgotten       30          50  TOO FAST
          7  station Dale   station Dale   right           30          50  TOO FAST
          8  speed 20       -              forgotten       20          50  TOO FAST
          9  station Elm    station Elm    right

        Revision list
          1. Too fast: the limit is 20, not 50, on a stretch between station Dale and station Elm (rows 8-9)
          2. Too fast: the limit is 30, not 50, on a stretch between station Cole and station Elm (rows 6-8)
          3. No limit remembered: the limit is 40 on a stretch between station Ashby and station Cole (rows 2-4)
          4. Too slow: the limit is 60, not 50, on a stretch between station Brook and station Dale (rows 4-6)

        """,
    }
  })
}

test "an empty answer is marked on the shortest route" with scenarios {
  with_tool(() => {
    write_file(
      "chart",
      "line Main; station Ashby; speed 40; junction Moor; signal S1; speed 60; "
        + "station Cole; branch Dock from Moor; speed 20; station Quay",
    )
    write_file("ann", "")
    expect run_command("chart ann") == CommandResult {
      stdout: """
        Answer:  ann
        Route:   Dock
        Check:   the answer fits Main at least as well
        Score:   0 of 5
        Speed:   NO LIMIT remembered on 2 stretches

        Marked answer
        Row  Chart          Answer  Mark       Limit  Remembered
          1  station Ashby  -       forgotten
          2  speed 40       -       forgotten     40           -  NO LIMIT
          3  junction Moor  -       forgotten     40           -  NO LIMIT
          4  speed 20       -       forgotten     20           -  NO LIMIT
          5  station Quay   -       forgotten

        Revision list
          1. No limit remembered: the limit is 20 on a stretch between junction Moor and station Quay (rows 4-5)
          2. No limit remembered: the limit is 40 on a stretch between station Ashby and station Quay (rows 2-4)
          3. Forgotten: junction Moor, which follows station Ashby (row 3)
          4. Forgotten: station Ashby, which comes first (row 1)
          5. Forgotten: station Quay, which follows junction Moor (row 5)

        """,
    }
  })
}
