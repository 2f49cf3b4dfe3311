# Reviews

## 2027-01-08, at 7718c54

I ran the built program on:

- 12,000 runs over generated charts, with branches and return signals, against a separate model:
  right answers on a journey and on its whole route, omissions, and `--brief` on each side of the
  score. All agreed.
- Limits written twice, places swapped at a journey's ends, and a line for each direction.
- About 70 odd names, bad percents, a byte order mark, CRLF, UTF-16, a link, a folder, an empty
  answer, a chart as an answer, and a full disk.
- A route of 3,000 lines with 50 branches (3 seconds), and a class of 3,000 (under a second).

I found four bugs, none of them in `--brief`. Below, commas part a file's lines. The chart is
examples/valley.chart unless another is given.

### 1. With `--from`, a perfect answer is marked on the line that runs the other way

This chart has a `line` for each direction, as README.md advises where their limits differ:

    line Down, station Ashby, speed 40, speed 60, station Brook, speed 30, station Cole,
      speed 60, speed 40, station Dale, station Elm
    line Up, station Elm, speed 40, station Dale, speed 60, speed 20, station Cole,
      speed 60, station Brook, speed 40, station Ashby

The answer is Down's ten landmarks, exactly. Mark it with `--from "station Dale"`.

- **Right:** Down, from Dale to Elm, 3 of 3 and never too fast, as it is with `--branch Down`. The
  command has to identify the branch described (SPEC.md), and a right answer for a whole route is
  right on any part of it (NOTES.md, rule 11).
- **Got:** "Up, from station Dale to station Ashby", 5 of 9, "Too fast: the limit is 20, not 30",
  and three stations out of order. Only one place is aligned. A `Check:` line does name Down. This
  follows the rule that the highest score wins, so that rule and rule 11 disagree here.

### 2. A right limit that's written twice in a row is called too fast

    station Ashby Central, speed 40, signal AC12, speed 70, station Marlbrook, speed 70,
    signal AC18, junction Moor, speed 90, signal FW3, speed 50, station Fenwick

This restates the limit after a station, and gets 11 of 11 and "Nothing to revise". Now leave out
`station Marlbrook`.

- **Right:** 10 of 11, with Marlbrook forgotten and nothing too fast. The trainee still has one
  change from 40 to 70, after AC12, as the chart does. Rule 4 rules out a warning, and SPEC.md says
  that a forgotten landmark doesn't make correct ones wrong.
- **Got:** "TOO FAST on 1 stretch", and first on the list, "the limit is 40, not 70, on a stretch
  between signal AC12 and station Marlbrook". The first 70 is marked "no change here". A perfect
  answer with its `speed 70` line typed twice gets the same warning, with 11 of 11. NOTES.md gives a
  tie to the more dangerous reading, but a second 70 changes nothing that the trainee believes.

### 3. Swapping a journey's start or end with its neighbour gives a false "too fast"

    station Ashby Central, speed 40, signal AC12, speed 70, station Marlbrook, junction Moor,
    signal AC18, speed 90, signal FW3, speed 50, station Fenwick

Only Moor and AC18 are swapped. On the whole route, that's 10 of 11 and never too fast. Mark it with
`--to "junction Moor"`.

- **Right:** one place out of order, and never too fast. The 90 is written after both places, where
  the chart has it. Rule 4 excuses only a start or end that's forgotten, and this one is written.
- **Got:** "Too fast: the limit is 70, not 90, on a stretch between signal AC18 and junction Moor
  Junction".

It happens at the start too. Write the whole Harbour branch with Saltmere and Kiln swapped, and set
`--from "station Saltmere"`. The 70 from back at Marlbrook is called too fast between Saltmere and
Kiln, and two stretches are called too slow.

### 4. Another compass point or number can earn the point

| Chart                         | Answer                        |
|-------------------------------|-------------------------------|
| `junction Marlbrook NE`       | `junction Marlbrook SW`       |
| `junction Marlbrook Nth`      | `junction Marlbrook South`    |
| `junction Harbour Siding One` | `junction Harbour Siding Two` |

- **Right:** forgotten, and not on the chart. README.md and NOTES.md say that another number or
  compass point is never a typo, and don't say that it has to be in digits or spelled in full.
- **Got:** "right, misspelled", and the point, for each.

### For the owner to decide

These are gaps that the documents name, or that follow from their rules. I tried each one.

- **A brief report hides the only sign of a limit that wasn't compared.** Each of these is "never
  too fast on this route". The full report shows the odd line, but `--brief 80` only counts it.
  - The Main line with `signal AC19, 90`, as one line, for AC18, where the limit is 70.
  - The Harbour branch with HB1 written after Saltmere, so passed at 45 where the limit is 25.
  - The Main line with HB1 for FW3, so passed at 90. There's no `Check:` line for Harbour either.
- **A brief report doesn't say where no limit was remembered.** The Main line without its first
  `speed 40` reaches 90 percent, and that stretch is only counted.
- **A chart can hide a limit in a name.** A chart's line `signal AC18, 30` is read as a signal's
  name, though an answer with that slip is refused. A trainee who does 70 there is never too fast.
- **Forgetting a journey's start gives a false warning.** The Harbour branch without Saltmere, set
  from Saltmere, is told "the limit is 45, not 70", for the 70 at Marlbrook.
- **A harmless number refuses a whole answer,** as in `station Marlbrook platform 2`.
