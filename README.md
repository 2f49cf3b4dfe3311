# route-recall

Trainee train drivers learn a route by writing it out from memory. This command marks those answers
against a made-up training chart, and tells forgotten landmarks from mistakes that would mean
driving too fast. It works out which branch an answer describes, aligns the landmarks despite
misspellings and omissions, and compares the remembered speed limit with the chart's on every
stretch.

## Marking an answer

The instructor writes a chart, such as examples/valley.chart:

```
# The Fenwick Valley, a made-up railway.
line Main line
  station Ashby Central
  speed 40
  signal AC12
  speed 70
  return signal AC9
  station Marlbrook
  signal AC18
  junction Moor Junction
  speed 90
  signal FW3
  speed 50
  station Fenwick

branch Harbour branch from Moor Junction
  speed 25
  signal HB1
  speed 45
  return signal HB2
  station Saltmere
  junction Kiln Junction
  signal HB7
  speed 15
  station Harbour Quay

branch Quarry spur from Kiln Junction
  speed 10
  signal QS2
  station Greystone Quarry
```

Each trainee writes an answer, such as examples/ben.txt:

```
# Ben scores well, but would take the branch far too fast.
station Ashby Central
speed 40
signal AC12
speed 70
station Marlbrooke
junction Moor
signal HB1
speed 45
station Saltmere
junction Kiln
signal HB7
speed 20
station Harbour Quay
```

Build the command, and give it the chart and one or more answers:

    stet build -o tmp/route-recall
    tmp/route-recall examples/valley.chart examples/ben.txt

```
Answer:  examples/ben.txt
Route:   Harbour branch
Score:   12 of 15
Speed:   TOO FAST on 2 stretches

Marked answer
Row  Chart                   Answer                 Mark               Limit  Remembered
  1  station Ashby Central   station Ashby Central  right
  2  speed 40                speed 40               right                 40          40
  3  signal AC12             signal AC12            right                 40          40
  4  speed 70                speed 70               right                 70          70
  5  station Marlbrook       station Marlbrooke     right, misspelled     70          70
  6  signal AC18             -                      forgotten             70          70
  7  junction Moor Junction  junction Moor          right                 70          70
  8  speed 25                -                      forgotten             25          70  TOO FAST
  9  signal HB1              signal HB1             right                 25          70  TOO FAST
 10  speed 45                speed 45               right                 45          45
 11  station Saltmere        station Saltmere       right                 45          45
 12  junction Kiln Junction  junction Kiln          right                 45          45
 13  signal HB7              signal HB7             right                 45          45
 14  speed 15                speed 20               wrong limit           15          20  TOO FAST
 15  station Harbour Quay    station Harbour Quay   right

Revision list
  1. Too fast: the limit is 25, not 70, on a stretch between junction Moor Junction and station Saltmere (rows 8-10)
  2. Too fast: the limit is 15, not 20, on a stretch between signal HB7 and station Harbour Quay (rows 14-15)
  3. Forgotten: signal AC18, which follows station Marlbrook (row 6)
  4. Misspelled: station Marlbrook, written as station Marlbrooke (row 5)
```

Each landmark of the route is worth one point, including each speed change. A misspelled name earns
its point, and extra lines cost nothing. The two limits on a row are for the track that follows it.
The revision list starts with the most serious misunderstanding.

An answer is marked on the route where it scores most. A `Check:` line names any other route that
fits at least as well, and says if the answer is too fast there. Read those lines too, since
`Speed:` is only about the marked route.

The exit code is 0 if every answer was marked, however badly it did. It's 1 if an answer couldn't be
read (the others are still marked), 2 for a mistake in the chart or the command line, and 101 if the
report couldn't be written.

## Writing answers and charts

An answer is a UTF-8 file with one landmark on each line. That's a place (`station NAME`, `signal
NAME` or `junction NAME`) or a speed change (`speed NUMBER`). A speed is a whole number with no
unit, and holds until the next. A `#` that starts a line, or stands alone, begins a comment.

A limit needs a line of its own, so an answer with `signal AC18, speed 90`, `signal AC18, 90` or
`signal AC18 90 mph` is refused. The units are `mph`, `m.p.h.`, `kph`, `k.p.h.`, `kmph`, `kmh`,
`kmhr`, `km/h`, `km/hr` and `km/hour`.

A chart has the same lines under headings, and indenting is optional. A `line` starts with a place
and its first speed. A `branch` leaves the nearest junction of that name above it, and its route
includes the way there. Every route ends at a place. A `signal` counts only outward and a `return
signal` only going back, but a route's ends count both ways. If the limits differ going back, chart
that direction as another `line`.

## Options

- `--branch NAME` marks against that line or branch, whichever one the answer describes.
- `--from PLACE` and `--to PLACE` set part of a route, as in `--from "junction Moor"`. PLACE needs
  the right kind and no typos.
- `--back` turns each route round before it's cut, so "A, 40, B, 70, C" becomes "C, 70, 40, B, A".
- `--brief PERCENT` shortens the report of each answer that scores at least that percent. It keeps
  the opening lines and the stretches that are too fast, and counts the other revision items.

What's set is called a journey, and is marked as a route is. It begins with its start and the limit
in force there, so that route from B is "B, 40, 70, C". A trainee may start early, and the last
limit that they wrote before the start then holds until their next.

## Where the rules stop

**Names.** Another number, compass point or single last letter (12B for 12A) makes another place. So
does Upper for Lower, Inner for Outer or Old for New, either way round. But:

- An abbreviated compass point (NE for SW), a number that isn't in plain digits (One for Two, II for
  III) and regrouped digits (12 Siding 3 for 1 Siding 23) count as typos, so they can earn the
  point.
- So do an opposite that's joined or misspelled (LowerMarlbrook, Iner), any other pair of words (In
  for Out), and a letter that's missing or isn't last (12 for 12A, S Box for N Box).
- `station Clapham Junction` earns nothing for a charted `station Clapham Jn`.

**Limits in names.** A number with no "speed" or listed unit is caught only in an answer, after a
charted place of the kind written.

- A chart's `signal AC18, 30` is read as a name.
- `station Dock 3` is refused if the chart only has a station Dock, even if no limit was meant.
- `signal S1, 90` is read as a name if the chart has a signal S190. So is a number that comes first,
  is spelled out, or is joined to a word, as in `limit90`.

**Warnings.** Limits are compared as they're aligned, which isn't always as the trainee meant.

- A place that's unrecognized or out of order isn't aligned, so passing it too fast may get no
  warning.
- If a journey's start or end is forgotten or out of order, limits from beyond it may be compared.
  On "A, 40, B, 70, C, 20, D" as far as B, the answer "A, 40, 70, C" is called too fast. A forgotten
  start can also leave the first stretch with no limit remembered.
- A brief report only counts a place that isn't aligned, and a stretch with no limit remembered.

**Forgetting.** A forgotten landmark doesn't make the correct lines after it wrong. But:

- Places are aligned first, and a limit on the wrong side of one isn't correct. On "A, 10, 20, 30,
  B", the answer "B, A, 10, 20, 30" scores 4, but without A it scores 1.
- An answer with other mistakes may move to another route, as rule 1 in NOTES.md sets out.

**A line for each direction.** Limits alone can score well on the wrong line, which can bring false
warnings. So a journey with one place aligned and another out of order is passed over, if some
journey has more places aligned.

- On a journey of two places, an answer for the whole route that forgets one of the two may move to
  the other line. `--branch`, or both `--from` and `--to`, prevents this.
- The wrong line can also win if two of its places are aligned, or none is out of order.

**Charts and options.** A branch that's written inside its line takes the rest of that line. If an
option is given twice, only the last is read.

## What's proved, and what's only tested

The proofs start once each line has been read as a place or a limit, and stop before the report is
printed. They say nothing about a run that crashes. These are proved for every chart and answer:

- **Names.** A place that's written as the chart has it is recognized and never refused, and no line
  of an answer is skipped.
- **Journeys.** Each piece of track has the chart's limit on every journey that covers it, in either
  direction. A journey has no place or limit that its route doesn't.
- **Credit.** Each landmark earns credit at most once, and exactly when its line is right.
- **Forgetting.** If an answer only leaves things out of a journey, every line earns credit. If no
  line is marked out of order or repeated, forgetting one more costs at most one point. Both hold
  whichever branch the program chooses.
- **A part of a route.** A right answer for a whole route gets full marks and is never too fast on
  any part of it in that direction, if `--branch` names the route and no name could mean two of its
  places.
- **The alignment** has each landmark and each line in exactly one row. No other has more places, or
  else more points, or else more speed changes paired. Of those that are level it's the most
  dangerous, unless a repeated line ties.
- **The branch** is the one that was asked for, or else has the highest score of those that aren't
  passed over. Every other that fits as well is named, and is called too fast exactly when its own
  revision list would be.
- **Speed.** Every aligned stretch that's too fast is on the revision list with both limits, even
  after an early start. Those come first, with the largest excess first, and nothing else is called
  too fast. Past the chart's first limit, every stretch with no limit remembered is listed too.
- **However an answer is aligned,** a warning gives a limit that the route has and a speed that was
  written. A trainee who never wrote a speed as low as the route's lowest limit is told of a stretch
  that's too fast or has no limit.
- **Brief reports.** The opening lines are the same, and the items picked are all the stretches that
  are too fast. A score below the percent gets the full report.

These are only tested, mostly on generated charts and answers:

- Reading the files and the command line, including how a branch becomes a route, that no two routes
  share a name, and which names are refused for holding a limit.
- Which journeys are offered, and which misspellings are recognized.
- How a tie between repeated lines is settled, and that a copy with all its limits is never too fast
  when places are left out or lines are doubled.
- What forgetting costs when a place is out of order or repeated.
- Which mark a mistake gets, and the rest of the revision list.
- That a score which reaches the percent gets a brief report.
- The printed text, including the `Speed:` line, and that the program doesn't crash.

`stet prove` runs the proofs, and `stet test --scripts` runs the tests.

## Finding your way

NOTES.md has the rules that must always hold, and the finer ones.

- The .stet files directly in src/ run, starting at main.stet, and their tests are beside them.
- src/proving/ only proves, and rules.stet there states the main rules.
- src/end_to_end/ tests the whole command by subject, and src/testing/ only helps the tests.
- test/ has scripts that try the built command.
