# Reviews

## 2027-01-08, at 7718c54

I ran the built program on:

- 12,000 runs over generated charts, with branches and return signals, against a separate model:
  right answers on a journey and on its whole route, omissions, and `--brief` on each side of the
  score. All agreed.
- Limits written twice, places swapped at a journey's ends, and a line for each direction.
- About 70 odd names, bad percents, a byte order mark, CRLF, UTF-16, a link, a folder, an empty
  answer, a chart as an answer, and a full disk.
- A route of 3,000 lines with 50 branches (3 seconds), and a class of 3,000 (under a second).

I found four bugs, none of them in `--brief`. Below, commas part a file's lines. The chart is
examples/valley.chart unless another is given.

### 1. With `--from`, a perfect answer is marked on the line that runs the other way

This chart has a `line` for each direction, as README.md advises where their limits differ:

    line Down, station Ashby, speed 40, speed 60, station Brook, speed 30, station Cole,
      speed 60, speed 40, station Dale, station Elm
    line Up, station Elm, speed 40, station Dale, speed 60, speed 20, station Cole,
      speed 60, station Brook, speed 40, station Ashby

The answer is Down's ten landmarks, exactly. Mark it with `--from "station Dale"`.

- **Right:** Down, from Dale to Elm, 3 of 3 and never too fast, as it is with `--branch Down`. The
  command has to identify the branch described (SPEC.md), and a right answer for a whole route is
  right on any part of it (NOTES.md, rule 11).
- **Got:** "Up, from station Dale to station Ashby", 5 of 9, "Too fast: the limit is 20, not 30",
  and three stations out of order. Only one place is aligned. A `Check:` line does name Down. This
  follows the rule that the highest score wins, so that rule and rule 11 disagree here.

### 2. A right limit that's written twice in a row is called too fast

    station Ashby Central, speed 40, signal AC12, speed 70, station Marlbrook, speed 70,
    signal AC18, junction Moor, speed 90, signal FW3, speed 50, station Fenwick

This restates the limit after a station, and gets 11 of 11 and "Nothing to revise". Now leave out
`station Marlbrook`.

- **Right:** 10 of 11, with Marlbrook forgotten and nothing too fast. The trainee still has one
  change from 40 to 70, after AC12, as the chart does. Rule 4 rules out a warning, and SPEC.md says
  that a forgotten landmark doesn't make correct ones wrong.
- **Got:** "TOO FAST on 1 stretch", and first on the list, "the limit is 40, not 70, on a stretch
  between signal AC12 and station Marlbrook". The first 70 is marked "no change here". A perfect
  answer with its `speed 70` line typed twice gets the same warning, with 11 of 11. NOTES.md gives a
  tie to the more dangerous reading, but a second 70 changes nothing that the trainee believes.

### 3. Swapping a journey's start or end with its neighbour gives a false "too fast"

    station Ashby Central, speed 40, signal AC12, speed 70, station Marlbrook, junction Moor,
    signal AC18, speed 90, signal FW3, speed 50, station Fenwick

Only Moor and AC18 are swapped. On the whole route, that's 10 of 11 and never too fast. Mark it with
`--to "junction Moor"`.

- **Right:** one place out of order, and never too fast. The 90 is written after both places, where
  the chart has it. Rule 4 excuses only a start or end that's forgotten, and this one is written.
- **Got:** "Too fast: the limit is 70, not 90, on a stretch between signal AC18 and junction Moor
  Junction".

It happens at the start too. Write the whole Harbour branch with Saltmere and Kiln swapped, and set
`--from "station Saltmere"`. The 70 from back at Marlbrook is called too fast between Saltmere and
Kiln, and two stretches are called too slow.

### 4. Another compass point or number can earn the point

| Chart                         | Answer                        |
|-------------------------------|-------------------------------|
| `junction Marlbrook NE`       | `junction Marlbrook SW`       |
| `junction Marlbrook Nth`      | `junction Marlbrook South`    |
| `junction Harbour Siding One` | `junction Harbour Siding Two` |

- **Right:** forgotten, and not on the chart. README.md and NOTES.md say that another number or
  compass point is never a typo, and don't say that it has to be in digits or spelled in full.
- **Got:** "right, misspelled", and the point, for each.

### For the owner to decide

These are gaps that the documents name, or that follow from their rules. I tried each one.

- **A brief report hides the only sign of a limit that wasn't compared.** Each of these is "never
  too fast on this route". The full report shows the odd line, but `--brief 80` only counts it.
  - The Main line with `signal AC19, 90`, as one line, for AC18, where the limit is 70.
  - The Harbour branch with HB1 written after Saltmere, so passed at 45 where the limit is 25.
  - The Main line with HB1 for FW3, so passed at 90. There's no `Check:` line for Harbour either.
- **A brief report doesn't say where no limit was remembered.** The Main line without its first
  `speed 40` reaches 90 percent, and that stretch is only counted.
- **A chart can hide a limit in a name.** A chart's line `signal AC18, 30` is read as a signal's
  name, though an answer with that slip is refused. A trainee who does 70 there is never too fast.
- **Forgetting a journey's start gives a false warning.** The Harbour branch without Saltmere, set
  from Saltmere, is told "the limit is 45, not 70", for the 70 at Marlbrook.
- **A harmless number refuses a whole answer,** as in `station Marlbrook platform 2`.

## 2027-01-08, at acb6a41

This second review looked where the first didn't. I ran the built program on:

- 5,000 runs of answers with one slip each, on a whole route and on a part, looking for a missed or
  false warning. The slips were a limit dropped, changed or moved, and a place dropped, replaced or
  repeated. That showed bug 2 and a case of bug 1, and nothing else that's new.
- 4,000 runs on charts with lines dropped, moved or added, and random answers. None crashed.
- Early starts, an answer pasted twice, and a branch written inside its line.
- About 40 more pairs of names, other scripts, control characters, the largest speed, pipes, odd
  file names, and options that are repeated or empty.
- A chart of 930 lines with 40 branches and a class of 30, with every name misspelled (21 seconds),
  and one of 3,900 lines with 200 branches and one answer (13 seconds).

I found four more bugs. As above, commas part a file's lines, and the chart is examples/valley.chart
unless another is given.

### 1. A trainee who starts early and too fast can get no "too fast"

    line Main, station Ashby, speed 60, station Brook, speed 20, station Cole, speed 60,
      signal S1, station Dale

On that chart, this answer forgets the restriction through Cole. On the whole route it's rightly
told "the limit is 20, not 60". Mark it with `--from "station Cole"`.

    station Ashby, speed 60, station Brook, station Cole, signal S1, station Dale

- **Right:** too fast from Cole, where the limit is 20, not 60. NOTES.md says "The last limit from
  before the origin holds until the next that's written", and SPEC.md has every such stretch
  reported.
- **Got:** 4 of 5, and "NO LIMIT remembered on 1 stretch", with no "too fast" anywhere. The 60 is
  marked right for the change after Cole. With `--brief 80`, the stretch isn't listed at all. A
  trainee who writes 50 in place of 60, and so is less dangerous, does get the warning.

It happens with no options too. This answer passes Ashby Central at 70, where the limit is 40, and
gets 9 of 11 and "NO LIMIT remembered on 1 stretch":

    speed 70, station Ashby Central, station Marlbrook, signal AC18, junction Moor, speed 90,
    signal FW3, speed 50, station Fenwick

### 2. Writing a place again can make right limits too fast

    station Ashby Central, speed 40, signal AC12, speed 70, station Marlbrook, signal AC18,
    junction Moor, speed 90, signal AC18, speed 50, station Fenwick

The only slip is AC18 for FW3. On the whole route, that's 10 of 11 and never too fast. Mark it with
`--to "signal AC18"`.

- **Right:** 6 of 6, never too fast, and the second AC18 repeated. The first six lines are the
  journey exactly. Limits aren't compared beyond the terminus (NOTES.md), and rule 4 excuses only an
  end that's forgotten.
- **Got:** 6 of 6, but "Too fast: the limit is 70, not 90, on a stretch between station Marlbrook
  and signal AC18".

With no options, a perfect answer for the Main line that's pasted twice into its file gets 11 of 11
and "TOO FAST on 3 stretches", starting with "the limit is 40, not 90" after AC12. Neither copy says
that. Like the first review's bug 2, these follow the rule that a tie goes to the more dangerous
reading, but here it's places that are repeated.

### 3. A limit in km/hr after a name is never compared

Write the Main line with `signal AC18 90km/hr` for AC18, where the limit is 70.

- **Right:** refused, as `90 km/hr`, `90kph` and `90kmph` are. README.md lets a number that's joined
  to a word through only if it has no unit.
- **Got:** 10 of 11 and "never too fast on this route", with the line "not on the chart".

### 4. Spelling out a station's "Jn" loses the point

The chart has `station Clapham Jn`, and the answer has `station Clapham Junction`.

- **Right:** the point, since it's the same name. The other way round, `station Kiln Jn` is marked
  right for a charted `station Kiln Junction`.
- **Got:** forgotten, and not on the chart. `--from "station Clapham Junction"` is refused too.

### For the owner to decide

- **A branch that's written inside its line takes the rest of that line, with no warning.** Take
  `line Main, station Ashby, speed 40, junction Moor, branch Harbour from Moor, speed 25, station
  Quay, speed 90, station Fenwick`, where the last two are meant for Main. Main ends at Moor, and a
  perfect answer for it is marked on Harbour: 5 of 7, and too fast. Indenting is ignored, so it
  can't show what was meant.
- **A signal's letter counts as a typo unless it's last.** `Marlbrook 1B Home` earns the point for
  `Marlbrook 1A Home`. README.md names this gap.
- **More numbers count as typos,** as in the first review's bug 4: `Ashby III` for `Ashby II`,
  `Milepost 12¼` for `Milepost 12½`, and `Harbour 12 Siding 3` for `Harbour 1 Siding 23`.
