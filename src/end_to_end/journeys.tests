// Tests the journeys that --from, --to and --back set.
import server/scenarios { run_command }
import ../main { with_tool }
import ../testing/commands { refusal, report_of, write_file }

test "a section is marked out of its own landmarks" with scenarios {
  answer = "station Saltmere; speed 45; junction Kiln; signal HB7; speed 15; station Harbour Quay"
  with_tool(() => {
    expect report_of(answer, "--from 'station Saltmere' --to 'station Harbour Quay'") == """
      Answer:  a.txt
      Route:   Harbour branch, from station Saltmere to station Harbour Quay
      Score:   6 of 6
      Speed:   never too fast on this route

      Marked answer
      Row  Chart                   Answer                Mark   Limit  Remembered
        1  station Saltmere        station Saltmere      right
        2  speed 45                speed 45              right     45          45
        3  junction Kiln Junction  junction Kiln         right     45          45
        4  signal HB7              signal HB7            right     45          45
        5  speed 15                speed 15              right     15          15
        6  station Harbour Quay    station Harbour Quay  right

      Revision list
      Nothing to revise.

      """
  })
}

test "a journey begins with the limit in force at its start" with scenarios {
  answer = "junction Moor; speed 70; signal HB1; speed 45; station Saltmere; junction Kiln"
  with_tool(() => {
    expect report_of(answer, "--from 'junction Moor'") == """
      Answer:  a.txt
      Route:   Quarry spur, from junction Moor Junction to station Greystone Quarry
      Check:   the answer fits Harbour branch at least as well, and is TOO FAST there
      Score:   6 of 10
      Speed:   TOO FAST on 2 stretches

      Marked answer
      Row  Chart                     Answer            Mark       Limit  Remembered
        1  junction Moor Junction    junction Moor     right
        2  speed 70                  speed 70          right         70          70
        3  speed 25                  -                 forgotten     25          70  TOO FAST
        4  signal HB1                signal HB1        right         25          70  TOO FAST
        5  speed 45                  speed 45          right         45          45
        6  station Saltmere          station Saltmere  right         45          45
        7  junction Kiln Junction    junction Kiln     right         45          45
        8  speed 10                  -                 forgotten     10          45  TOO FAST
        9  signal QS2                -                 forgotten     10          45  TOO FAST
       10  station Greystone Quarry  -                 forgotten

      Revision list
        1. Too fast: the limit is 25, not 70, on a stretch between junction Moor Junction and station Saltmere (rows 3-5)
        2. Too fast: the limit is 10, not 45, on a stretch between junction Kiln Junction and station Greystone Quarry (rows 8-10)
        3. Forgotten: signal QS2, which follows junction Kiln Junction (row 9)
        4. Forgotten: station Greystone Quarry, which follows signal QS2 (row 10)

      """
  })
}

test "a route can be set in the other direction" with scenarios {
  answer = "station Harbour Quay; speed 15; speed 45; signal HB7; junction Kiln; "
    + "station Saltmere; signal HB2; speed 70; junction Moor; station Marlbrook; signal AC9; "
    + "speed 40; station Ashby Central"
  with_tool(() => {
    expect report_of(answer, "--back") == """
      Answer:  a.txt
      Route:   Harbour branch, back from station Harbour Quay to station Ashby Central
      Score:   12 of 13
      Speed:   TOO FAST on 1 stretch

      Marked answer
      Row  Chart                   Answer                 Mark                 Limit  Remembered
        1  station Harbour Quay    station Harbour Quay   right
        2  speed 15                speed 15               right                   15          15
        3  speed 45                speed 45               right                   45          45
        4  -                       signal HB7             not on this journey     45          45
        5  junction Kiln Junction  junction Kiln          right                   45          45
        6  station Saltmere        station Saltmere       right                   45          45
        7  signal HB2              signal HB2             right                   45          45
        8  speed 25                -                      forgotten               25          45  TOO FAST
        9  speed 70                speed 70               right                   70          70
       10  junction Moor Junction  junction Moor          right                   70          70
       11  station Marlbrook       station Marlbrook      right                   70          70
       12  signal AC9              signal AC9             right                   70          70
       13  speed 40                speed 40               right                   40          40
       14  station Ashby Central   station Ashby Central  right

      Revision list
        1. Too fast: the limit is 25, not 45, on a stretch between signal HB2 and junction Moor Junction (rows 8-9)
        2. Not on this journey: signal HB7 (row 4)

      """
  })
}

test "going outward, a return signal isn't on the journey" with scenarios {
  answer = "speed 90; speed 40; station Ashby Central; signal AC12; speed 70; signal AC9; "
    + "station Marlbrook; signal AC18; junction Moor; speed 90; signal FW3; speed 50; "
    + "station Fenwick"
  with_tool(() => {
    expect report_of(answer) == """
      Answer:  a.txt
      Route:   Main line
      Score:   11 of 11
      Speed:   never too fast on this route

      Marked answer
      Row  Chart                   Answer                 Mark                 Limit  Remembered
        1  -                       speed 90               no change here
        2  station Ashby Central   station Ashby Central  right
        3  speed 40                speed 40               right                   40          40
        4  signal AC12             signal AC12            right                   40          40
        5  speed 70                speed 70               right                   70          70
        6  -                       signal AC9             not on this journey     70          70
        7  station Marlbrook       station Marlbrook      right                   70          70
        8  signal AC18             signal AC18            right                   70          70
        9  junction Moor Junction  junction Moor          right                   70          70
       10  speed 90                speed 90               right                   90          90
       11  signal FW3              signal FW3             right                   90          90
       12  speed 50                speed 50               right                   50          50
       13  station Fenwick         station Fenwick        right

      Revision list
        1. Not on this journey: signal AC9 (row 6)

      """
  })
}

test "identical journeys are marked under the first name, with no Check line" with scenarios {
  answer = "speed 70; junction Moor; station Marlbrook; signal AC9; speed 90; "
    + "station Ashby Central; station Saltmere"
  with_tool(() => {
    expect report_of(answer, "--back --from 'junction Moor' --to 'signal AC9'") == """
      Answer:  a.txt
      Route:   Main line, back from junction Moor Junction to signal AC9
      Score:   4 of 4
      Speed:   never too fast on this route

      Marked answer
      Row  Chart                   Answer                 Mark                 Limit  Remembered
        1  junction Moor Junction  junction Moor          right
        2  speed 70                speed 70               right                   70          70
        3  station Marlbrook       station Marlbrook      right                   70          70
        4  signal AC9              signal AC9             right
        5  -                       speed 90               no change here
        6  -                       station Ashby Central  not on this journey
        7  -                       station Saltmere       on another branch

      Revision list
        1. From another branch: station Saltmere (row 7)
        2. Not on this journey: station Ashby Central (row 6)

      """
  })
}

test "identical journeys are marked under the name that's asked for" with scenarios {
  answer = "station Marlbrook; speed 70; signal AC18; speed 25; station Leeds; signal HB1; "
    + "speed 45; station Saltmear; junction Kiln"
  with_tool(() => {
    expect report_of(answer, "--branch 'Quarry spur' --from 'signal HB1' --to 'junction Kiln'")
      == """
        Answer:  a.txt
        Route:   Quarry spur, from signal HB1 to junction Kiln Junction
        Score:   5 of 5
        Speed:   never too fast on this route

        Marked answer
        Row  Chart                   Answer             Mark                 Limit  Remembered
          1  -                       station Marlbrook  not on this journey
          2  -                       speed 70           no change here
          3  -                       signal AC18        not on this journey
          4  -                       station Leeds      not on the chart
          5  signal HB1              signal HB1         right
          6  speed 25                speed 25           right                   25          25
          7  speed 45                speed 45           right                   45          45
          8  station Saltmere        station Saltmear   right, misspelled       45          45
          9  junction Kiln Junction  junction Kiln      right

        Revision list
          1. Not on the chart: station Leeds (row 4)
          2. Not on this journey: signal AC18 (row 3)
          3. Not on this journey: station Marlbrook (row 1)
          4. Misspelled: station Saltmere, written as station Saltmear (row 8)

        """
  })
}

// "Workstation" can also be read as the station Work.
test "a right answer stays right on a part, even if one of its names could mean two places"
    with scenarios {
  (first, second) = each(("Work", "Workstation"), ("Workstation", "Work"))
  route = "station A; speed 30; station {first}; speed 90; station {second}; speed 50; station B"
  (option, place, total) =
    each(("--to", first, 3), ("--to", second, 5), ("--from", first, 6), ("--from", second, 4))
  with_tool(() => {
    write_file("chart", "line M; {route}")
    expect report_of(route, "{option} 'station {place}'")
      .contains("Score:   {total} of {total}\nSpeed:   never too fast on this route\n")
  })
}

test "a journey's place needs the right kind and no typos" with scenarios {
  option = each("--from", "--to")
  place =
    each("station Saltmear", "signal Saltmere", "Saltmere", "speed 45", "", "return signal HB2")
  with_tool(() => {
    write_file("ann", "station Saltmere; speed 45")
    expect run_command("{option} '{place}' chart ann")
      == refusal("the chart has no place \"{place}\"; give its kind, and its name with no typos")
  })
}

test "nothing is marked if no journey is offered, or none by the branch that's named"
    with scenarios {
  with_tool(() => {
    write_file("empty", "")
    write_file("ann", "signal HB7; speed 45")
    expect run_command("--from 'station Saltmere' --to 'station Fenwick' chart empty")
      == refusal("the chart has no journey from station Saltmere to station Fenwick")
    expect run_command("--branch 'main line' --to 'station Saltmere' chart empty")
      == refusal("Main line has no journey to station Saltmere")
    expect run_command("--back --from 'signal HB7' chart ann")
      == refusal("the chart has no journey back from signal HB7")
  })
}

test "if the end is forgotten, a limit from beyond it is compared" with scenarios {
  with_tool(() => {
    route = "station A; speed 40; station B; speed 70; station C; speed 20; station D"
    write_file("chart", "line M; {route}")
    expect report_of("station A; speed 40; speed 70; station C", "--to 'station B'")
      .contains("Score:   2 of 3\nSpeed:   TOO FAST on 1 stretch\n")
  })
}

test "if the start or the end is out of order, a limit from beyond it is compared" with scenarios {
  route = "station A; speed 40; station B; station C; speed 70; station D"
  slower = "station A; speed 70; station B; speed 40; station C; station D; station E"
  (charted, answer, options) = each(
    (route, route.replace("B; station C", "C; station B"), "--to 'station C'"),
    (slower, slower.replace("C; station D", "D; station C"), "--from 'station C'"),
  )
  with_tool(() => {
    write_file("chart", "line M; {charted}")
    expect report_of(answer, options).contains("Score:   3 of 4\nSpeed:   TOO FAST on 1 stretch\n")
  })
}
