// Tests how the command reads names, and refuses a limit that's hidden in one.
import server/scenarios { CommandResult, run_command }
import ../main { with_tool }
import ../testing/commands { refusal, report_of, write_file }

const post = "station Ashby; speed 70; signal Post 12km; signal AC18; station Fenwick"

test "an opposite name or another last letter is another place, but a misspelling isn't"
    with scenarios {
  town = "station Ashby; speed 30; signal Ashby 12A; speed 60; station Upper Marlbrook; "
    + "signal Fenwick Outer Home; speed 20; station Dock 2; station Dock"
  (answer, score, items): (Text, Int, List<Str>) = each(
    (
      town.replace("Upper", "Lower").replace("Outer", "Inner"),
      7,
      [
        "1. Forgotten: signal Fenwick Outer Home, which follows station Upper Marlbrook (row 6)",
        "2. Forgotten: station Upper Marlbrook, which follows signal Ashby 12A (row 5)",
        "3. Not on the chart: signal Fenwick Inner Home (row 8)",
        "4. Not on the chart: station Lower Marlbrook (row 7)",
      ],
    ),
    (
      town.replace("12A", "12B"),
      8,
      [
        "1. Forgotten: signal Ashby 12A, which follows station Ashby (row 3)",
        "2. Not on the chart: signal Ashby 12B (row 4)",
      ],
    ),
    // A name that ends in its own number is marked, and isn't refused for holding a limit.
    (
      town.replace("12A", "21").replace("Upper", "Uper").replace("Outer", "Outre"),
      8,
      [
        "1. Forgotten: signal Ashby 12A, which follows station Ashby (row 3)",
        "2. Not on the chart: signal Ashby 21 (row 4)",
        "3. Misspelled: signal Fenwick Outer Home, written as signal Fenwick Outre Home (row 7)",
        "4. Misspelled: station Upper Marlbrook, written as station Uper Marlbrook (row 6)",
      ],
    ),
  )
  with_tool(() => {
    write_file("chart", "line Town line; {town}")
    printed = report_of(answer)
    expect printed.contains("Score:   {score} of 9\nSpeed:   never too fast on this route\n")
    expect printed.ends_with("Revision list\n  {items.join("\n  ")}\n")
  })
}

test "a limit after a name is refused, just as it is with the word speed" with scenarios {
  line = each(
    "signal AC18, speed 90",
    "signal AC18, 90",
    "station Marlbrook limit 90",
    "station Marlbrooke limit 90",
  )
  next = each("station Fenwick", "tunnel Long")
  with_tool(() => {
    write_file("a.txt", "station Ashby Central; speed 40; {line}; {next}")
    expect run_command("chart a.txt") == CommandResult {
      exit_code: 1,
      stderr: "route-recall: a.txt:3: a speed change needs a line of its own\n",
    }

    expect run_command("chart a.txt ann")
      == CommandResult { ..run_command("chart a.txt"), stdout: run_command("chart ann").stdout }
  })
}

test "an answer with a limit in km/hr is refused, but a distance in km is a name" with scenarios {
  with_tool(() => {
    write_file("chart", "line Main; {post}")
    write_file("ann", post.replace("AC18", "AC18 90km/hr"))
    write_file("ben", post.replace("AC18", "AC19 90 km/hour"))
    write_file("cal", post.replace("AC18", "AC18 90kmhr"))
    write_file("dee", post)
    expect run_command("--brief 80 chart ann ben cal dee") == CommandResult {
      exit_code: 1,
      stdout: """
        Answer:  dee
        Route:   Main
        Score:   5 of 5
        Speed:   never too fast on this route

        Brief report: 0 revision items left out.

        """,
      stderr: ["ann", "ben", "cal"]
        .map(name => "route-recall: {name}:4: a speed change needs a line of its own\n")
        .join(""),
    }
  })
}

test "a chart with a limit in km/hr is refused" with scenarios {
  with_tool(() => {
    write_file("chart", "line Main; {post.replace("AC18", "AC18 30 km/hr")}")
    write_file("ann", post)
    expect run_command("chart ann") == refusal("chart:5: a speed change needs a line of its own")
  })
}

test "an answer can't say which way a signal faces" with scenarios {
  with_tool(() => {
    write_file("ann", "return signal AC9")
    expect run_command("chart ann").exit_code == 1
  })
}

test "comments, abbreviations, case and accents cost nothing" with scenarios {
  with_tool(() => {
    write_file(
      "chart",
      "line Main; station Hope & Anchor; speed 40; signal S1; junction Moor Junction; "
        + "station Café Royal",
    )
    write_file(
      "ann",
      "# Ann\r\nstn hope and anchor\r\n\r\nsped 40\r\n  sig s-1 # not sure\r\n"
        + "jct Moor Jn\r\nSTATION CAFE ROYAL",
    )
    expect run_command("chart ann") == CommandResult {
      stdout: """
        Answer:  ann
        Route:   Main
        Score:   5 of 5
        Speed:   never too fast on this route

        Marked answer
        Row  Chart                   Answer                   Mark   Limit  Remembered
          1  station Hope & Anchor   station hope and anchor  right
          2  speed 40                speed 40                 right     40          40
          3  signal S1               signal s-1               right     40          40
          4  junction Moor Junction  junction Moor Jn         right     40          40
          5  station Café Royal      station CAFE ROYAL       right

        Revision list
        Nothing to revise.

        """,
    }
  })
}

test "the rules on names stop where README.md says" with scenarios {
  (charted, written, score) = each(
    ("junction Marlbrook NE", "junction Marlbrook SW", 3),
    ("junction Harbour Siding Two", "junction Harbour Siding One", 3),
    ("station Ashby III", "station Ashby II", 3),
    ("signal Harbour 1 Siding 23", "signal Harbour 12 Siding 3", 3),
    ("station Clapham Jn", "station Clapham Junction", 2),
    ("signal AC18, 30", "signal AC18", 2),
  )
  with_tool(() => {
    write_file("chart", "line M; station A; speed 70; {charted}")
    expect report_of("station A; speed 70; {written}")
      .contains("Score:   {score} of 3\nSpeed:   never too fast on this route\n")
  })
}
