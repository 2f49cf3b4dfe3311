// Tests which branch the command marks an answer on.
import server/scenarios { CommandResult, run_command }
import ../main { with_tool }
import ../testing/commands { refusal, report_of, to_moor, write_file }

test "the instructor may choose the branch" with scenarios {
  with_tool(() => {
    expect run_command("--branch 'quarry spur' chart ben").stdout.contains(
      "Quarry spur\nCheck:   the answer fits Harbour branch at least as well, and is TOO FAST there\n"
    )
    expect run_command("--branch Pier chart ben") == CommandResult {
      exit_code: 2,
      stderr: "route-recall: the chart has no \"Pier\", only Main line, Harbour branch, Quarry spur\n",
    }
  })
}

test "beside a place from another branch, a forgotten signal spoils no limit" with scenarios {
  with_tool(() => {
    expect report_of("{to_moor} Junction; speed 90; signal FW3; speed 50; station Saltmere")
      .contains("Score:   10 of 11\n")
    expect report_of("{to_moor} Junction; speed 90; speed 50; station Saltmere") == """
      Answer:  a.txt
      Route:   Main line
      Check:   the answer fits Harbour branch at least as well, and is TOO FAST there
      Check:   the answer fits Quarry spur at least as well, and is TOO FAST there
      Score:   9 of 11
      Speed:   never too fast on this route

      Marked answer
      Row  Chart                   Answer                  Mark               Limit  Remembered
        1  station Ashby Central   station Ashby Central   right
        2  speed 40                speed 40                right                 40          40
        3  signal AC12             signal AC12             right                 40          40
        4  speed 70                speed 70                right                 70          70
        5  station Marlbrook       station Marlbrook       right                 70          70
        6  signal AC18             signal AC18             right                 70          70
        7  junction Moor Junction  junction Moor Junction  right                 70          70
        8  speed 90                speed 90                right                 90          90
        9  signal FW3              -                       forgotten             90          90
       10  speed 50                speed 50                right                 50          50
       11  station Fenwick         -                       forgotten
       12  -                       station Saltmere        on another branch

      Revision list
        1. From another branch: station Saltmere (row 12)
        2. Forgotten: signal FW3, which follows junction Moor Junction (row 9)
        3. Forgotten: station Fenwick, which follows signal FW3 (row 11)

      """
  })
}

test "of two branches with the same score, the one with more places is marked" with scenarios {
  with_tool(() => {
    expect report_of("{to_moor} Junction; speed 90; station Harbour Quay")
      .contains("Route:   Harbour branch\nScore:   8 of 15\nSpeed:   TOO FAST on 3 stretches\n")
  })
}

const down = "station Ashby; speed 40; speed 60; station Brook; speed 30; station Cole; speed 60; "
  + "speed 40; station Dale; station Elm"

const up = "station Elm; speed 40; station Dale; speed 60; speed 20; station Cole; speed 60; "
  + "station Brook; speed 40; station Ashby"

test "a right answer isn't marked on the line that runs the other way" with scenarios {
  with_tool(() => {
    write_file("chart", "line Down; {down}; line Up; {up}")
    expect report_of(down, "--from 'station Dale'") == """
      Answer:  a.txt
      Route:   Down, from station Dale to station Elm
      Score:   3 of 3
      Speed:   never too fast on this route

      Marked answer
      Row  Chart         Answer         Mark                 Limit  Remembered
        1  -             station Ashby  not on this journey
        2  -             speed 40       no change here
        3  -             speed 60       no change here
        4  -             station Brook  not on this journey
        5  -             speed 30       no change here
        6  -             station Cole   not on this journey
        7  -             speed 60       no change here
        8  station Dale  station Dale   right
        9  speed 40      speed 40       right                   40          40
       10  station Elm   station Elm    right

      Revision list
        1. Not on this journey: station Ashby (row 1)
        2. Not on this journey: station Brook (row 4)
        3. Not on this journey: station Cole (row 6)

      """
  })
}

test "forgetting an end of a journey of two places may move an answer to the other line"
    with scenarios {
  answer = down.replace(each("; station Dale", "; station Elm"), "")
  (options, route) = each(("", "Up"), ("--branch Down", "Down"), ("--to 'station Elm'", "Down"))
  with_tool(() => {
    write_file("chart", "line Down; {down}; line Up; {up}")
    expect report_of(answer, "--from 'station Dale' {options}").contains("Route:   {route}, from")
  })
}

test "with both ends set, the line that runs the other way offers no journey" with scenarios {
  with_tool(() => {
    write_file("chart", "line Down; {down}; line Up; {up}")
    write_file("ann", down.replace("; station Elm", ""))
    expect run_command("--brief 60 --from 'station Dale' --to 'station Elm' chart ann")
      == CommandResult {
        stdout: """
          Answer:  ann
          Route:   Down, from station Dale to station Elm
          Score:   2 of 3
          Speed:   never too fast on this route

          Brief report: 4 revision items left out.

          """,
      }
  })
}

test "a branch or a junction that isn't on the chart is named in the refusal" with scenarios {
  forked = "line Main; station Ashby; speed 40; junction Moor; signal S1; speed 60; station Cole; "
    + "branch Dock from Moor; speed 20; station Quay"
  with_tool(() => {
    write_file("ann", "station Ashby; speed 40")
    write_file("chart", forked)
    expect run_command("--branch Pier chart ann")
      == refusal("the chart has no \"Pier\", only Main, Dock")

    write_file("chart", forked.replace("from Moor", "from Kiln"))
    expect run_command("chart ann")
      == refusal("chart:8: there's no junction \"Kiln\" above this branch")
  })
}

test "a branch that's written inside its line takes the rest of that line" with scenarios {
  start = "station A; speed 40; junction J"
  rest = "speed 90; station B"
  with_tool(() => {
    write_file("chart", "line Main; {start}; branch Dock from J; speed 25; station Q; {rest}")
    expect report_of("{start}; {rest}").contains("Route:   Dock\nScore:   5 of 7\n")
  })
}

// Place P keeps the answer's later limits from earning credit on Y, until it's forgotten.
test "forgetting a place may move an answer to a line whose limits then fit" with scenarios {
  limits = "speed 20; speed 30; speed 40"
  with_tool(() => {
    write_file(
      "chart",
      "line X; station A; speed 10; station P; station B; "
        + "line Y; station A; speed 10; {limits}; station P",
    )
    expect report_of("station A; speed 10; station P; {limits}; station B").contains("Route:   X\n")
    expect report_of("station A; speed 10; {limits}; station B").contains("Route:   Y\n")
  })
}
