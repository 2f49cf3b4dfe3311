# route-recall

Marks a route that a trainee train driver has written from memory against a made-up training chart.
It works out which branch the answer describes, aligns the landmarks despite misspellings and
omissions, and compares the remembered speed limit with the chart's on every stretch. It prints a
marked answer, and a revision list that starts with the most serious misunderstanding.

## Running it

    stet build -o tmp/route-recall
    tmp/route-recall examples/valley.chart examples/ben.txt

```
Answer:  examples/ben.txt
Route:   Harbour branch
Score:   12 of 15
Speed:   TOO FAST on 2 stretches

Marked answer
Row  Chart                   Answer                 Mark               Limit  Remembered
  1  station Ashby Central   station Ashby Central  right
  2  speed 40                speed 40               right                 40          40
  3  signal AC12             signal AC12            right                 40          40
  4  speed 70                speed 70               right                 70          70
  5  station Marlbrook       station Marlbrooke     right, misspelled     70          70
  6  signal AC18             -                      forgotten             70          70
  7  junction Moor Junction  junction Moor          right                 70          70
  8  speed 25                -                      forgotten             25          70  TOO FAST
  9  signal HB1              signal HB1             right                 25          70  TOO FAST
 10  speed 45                speed 45               right                 45          45
 11  station Saltmere        station Saltmere       right                 45          45
 12  junction Kiln Junction  junction Kiln          right                 45          45
 13  signal HB7              signal HB7             right                 45          45
 14  speed 15                speed 20               wrong limit           15          20  TOO FAST
 15  station Harbour Quay    station Harbour Quay   right

Revision list
  1. Too fast: the limit is 25, not 70, on a stretch between junction Moor Junction and station Saltmere (rows 8-10)
  2. Too fast: the limit is 15, not 20, on a stretch between signal HB7 and station Harbour Quay (rows 14-15)
  3. Forgotten: signal AC18, which follows station Marlbrook (row 6)
  4. Misspelled: station Marlbrook, written as station Marlbrooke (row 5)
```

The two limits on a row are for the track that follows it. To mark a class, name several answers.
To mark against the branch that was set, whichever one is described, add `--branch`:

    tmp/route-recall --branch "Main line" examples/valley.chart examples/ann.txt examples/ben.txt

The exit code is 0 if every answer was marked, however badly it did. It's 1 if an answer couldn't be
read (the others are still marked), 2 for a mistake in the chart or the command line, and 101 if the
report couldn't be written.

## Brief reports

To shorten the reports of trainees who did well, add `--brief PERCENT` to any other options:

    tmp/route-recall --brief 80 examples/valley.chart examples/ben.txt

```
Answer:  examples/ben.txt
Route:   Harbour branch
Score:   12 of 15
Speed:   TOO FAST on 2 stretches

Revision list
  1. Too fast: the limit is 25, not 70, on a stretch between junction Moor Junction and station Saltmere (rows 8-10)
  2. Too fast: the limit is 15, not 20, on a stretch between signal HB7 and station Harbour Quay (rows 14-15)

Brief report: 2 revision items left out.
```

Each answer that scores at least that percent of the points on its route or journey gets a brief
report, and the others get the full one. Nothing is rounded, so 2 of 3 reaches 66 but not 67.
PERCENT is a whole number from 0 to 100, in digits alone.

A brief report has no marked answer. Stretches that are too fast are listed whatever the score, with
the full report's row numbers, and the rest of the revision list is only counted. If no stretch is
too fast, the count comes straight after the opening lines.

## Setting a journey

To set part of a route, or the other direction, add `--from PLACE`, `--to PLACE` or `--back`, in any
combination, with or without `--branch`:

    tmp/route-recall --from "junction Moor" --to "station Saltmere" examples/valley.chart examples/ben.txt

PLACE is written like an answer's line, but needs the right kind and a name with no typos. `--back`
turns each route round, and each is then cut at the places given. A route offers no journey unless
it has them all, in order, with some track left. Nothing is marked, and the exit code is 2, if PLACE
isn't on the chart, if no journey is offered, or if none is by the route that `--branch` names.

A journey is marked as a route is, with its start as the origin and its end as the terminus.

- It begins with its start and then the limit in force there, which is worth a point. So "A, 40, B,
  70, C" from B is "B, 40, 70, C".
- Going back, each speed change stays where it is, and gives the limit of the track ahead. That
  route becomes "C, 70, 40, B, A".
- Only the journeys offered count for the choice of branch and the `Check:` lines. With any of these
  options, identical journeys count once, under the name given by `--branch`, or else the first on
  the chart.
- Names are still looked up on the whole chart. A place of the marked route that isn't on the
  journey, including a signal that faces the other way, is "not on this journey" and costs nothing.
- A trainee may start early, with or without these options. If only limits and places that aren't on
  the journey come before its start, the last of those limits is moved just after the start. It
  holds from the journey's first limit until the next that's written, whichever speed change it's
  paired with. The earlier limits are shown, and never compared.

A place that isn't on the journey isn't aligned. So if the start or the end is forgotten or out of
order, limits written beyond it may be compared as if they were on the journey. On "A, 40, B, 70, C,
20, D" set as far as B, the answer "A, 40, 70, C" is called too fast.

## Answers and charts

An answer is a UTF-8 file with one landmark on each line: `station NAME`, `signal NAME`,
`junction NAME` or `speed NUMBER`. Speeds are whole numbers with no unit, and each holds until the
next. A `#` that starts a line, or stands alone, begins a comment. A chart has the same lines under
headings, and indenting is optional:

    line Main line
      station Ashby Central
      speed 40
      junction Moor Junction
      station Fenwick

    branch Harbour branch from Moor Junction
      speed 25
      station Harbour Quay

A line starts with a place (a station, signal or junction) and then its first speed, and every route
ends at a place. A branch leaves the nearest junction of that name above it, which may be on another
branch, and its route includes the way to that junction. For the other direction, use `--back`, or
add another `line` if its limits differ.

Signals face one way. A chart's `signal` counts only outward, and a `return signal NAME` only going
back, but a route's two ends count both ways. Everywhere else, a return signal is written `signal
NAME`. A chart is refused if one is a route's end, comes before its first limit, or shares its name
with another signal on that route.

A limit needs a line of its own, so an answer with `signal AC18, speed 90` or `signal AC18 90 mph`
is refused. So is one with `signal AC18, 90` or `station Marlbrook limit 90`. That takes a name
which means nothing on the chart, whose first word or words would be recognized as a charted place
of the kind written, and which has a later word that's all digits. Spaces and punctuation part the
words.

The units are `mph`, `m.p.h.`, `kph`, `k.p.h.`, `kmph`, `kmh`, `kmhr`, `km/h`, `km/hr` and
`km/hour`. A name with a number and then one of those is refused, in an answer or a chart, with or
without a space after the number. Case doesn't matter, and a space or other punctuation may stand
for a dot or a slash. No other unit counts, so `signal Post 12km` is a name.

Those rules stop there. `station Dock 3` is refused if the chart only has a station Dock, even if no
limit was meant. Unless they have "speed" or a unit, these are marked, and their numbers are never
compared as limits:

- A name that means something on the chart. That includes `signal S1, 90` if there's a signal S190.
- A number after a place that isn't recognized, or is of another kind, as in `signal Ashby 21` where
  Ashby is a station.
- A number that comes before the name, is spelled out, or is joined to a word, as in `limit90`.

## Marking

Each landmark of the route, including each speed change, is worth one point. A misspelled name earns
its point, and extra lines cost nothing. The revision list is in this order:

1. Stretches that are too fast, with the largest excess first.
2. Stretches with no limit remembered, with the lowest limit first.
3. Places from another branch, and then those forgotten, out of order, of the wrong kind, not on the
   chart, or not on this journey. In each group signals come first, then junctions, then stations.
4. Stretches that are too slow, with the largest difference first.
5. Places that are repeated, and then misspellings.

If a place is written again, and aligning either line would give as many places, points and paired
speed changes, the first is aligned. After that, the same goes for a limit that's written again with
no other limit between. Any other tie goes to the more dangerous reading.

Some small changes are never typos. The charted place is then forgotten, and the written one is not
on the chart:

- Another number or compass point.
- Upper for Lower, Inner for Outer or Old for New, either way round, as whole words.
- Another last letter, where both names end in a single letter that stands alone or follows a digit,
  leaving aside a last word that gives the kind. So Ashby 12B isn't Ashby 12A, and Ashby S isn't
  Ashby N.

That rule stops there, and any other change counts as typos, so "Uper Marlbrook" earns its point.
Unless the chart has a closer name, so do these:

- An opposite that's joined to another word or misspelled, as in "LowerMarlbrook" for Upper
  Marlbrook, or "Fenwick Iner Home" for Fenwick Outer Home.
- Another pair of words, as in "Marlbrook Road In" for Marlbrook Road Out.
- A letter that's missing or isn't last, as in "Ashby 12" for Ashby 12A, or "Ashby S Box" for Ashby
  N Box.

The answer is marked on the branch where it scores most, and then where most of its places are
aligned. A `Check:` line names each other route with more places aligned, or as many and at least
the score, and says if the answer is too fast there. Read those too, since the `Speed:` line is only
about the marked route.

Limits alone can score well on a line that runs the other way. So a journey with only one place
aligned, and another out of order, is passed over if some journey has more places aligned. That rule
stops there, and the line that runs the other way is still marked if it scores most and:

- No journey has two places aligned, as when the trainee forgets one end of a journey of two places.
- It has two places aligned itself, as it may when the trainee swaps two.
- None of its places is out of order, as when the answer names only one of them.

A forgotten landmark doesn't make the correct lines after it wrong. That rule has two limits:

- On any one route the places are aligned first, and a limit on the wrong side of an aligned place
  isn't a correct line. So on "A, 10, 20, 30, B", the answer "B, A, 10, 20, 30" scores 4, but
  without A it scores 1, since its limits then lie beyond B.
- Forgetting a line may change which branch is chosen, and so which lines are right. That's where
  two score the same, with the line or without it, or where it decides whether one is passed over.

## What's proved, and what's tested

These are proved for every chart and answer. The proofs start once the chart has been read, and each
line of the answer has been read as a place or a limit. They stop before the report is printed.
`stet prove --list-claims` lists the claims, and src/proving/rules.stet has the main ones. From "Credit" on,
a route means a journey that's offered.

- **Names.** A place that's written as the chart has it is always recognized. An answer whose lines
  all read as landmarks of the chart is never refused, and no line of an answer is skipped.
- **Journeys.** Each piece of track has the chart's limit on every journey that covers it, in either
  direction, and a journey has no place or limit that its route doesn't. With no journey set, a
  route with no return signals is offered just as it's charted.
- **A whole route, on a part.** An answer that's right for a whole route, outward or back, gets full
  marks and is never too fast on any part of that route in that direction. That's proved when
  `--branch` names the route, and no name in the answer could mean two of its places. Without
  `--branch`, another route may score more and be marked instead.
- **Forgetting.** If an answer copies a journey that's offered and leaves out any number of
  landmarks, every line of it earns credit, whichever branch the program chooses. That still holds
  if `--branch` names that journey, if the first limit is written before the origin, or if names are
  misspelled but recognized.
- **Forgetting, among other mistakes.** If no line is marked out of order or repeated, forgetting
  one more costs at most one point, whichever branch is then chosen. The answer may have wrong
  limits, and places from another branch or from none.
- **Credit.** Each landmark earns credit at most once. It earns credit, and is marked right, exactly
  when the line that's aligned with it is right.
- **The alignment** has each landmark of the marked route, and each line of the answer, in exactly
  one row. Both keep their order, except that an early start's last limit moves just after the
  origin. No other alignment has more places, or else more points, or else more speed changes
  paired. Of those that are level it's the most dangerous, unless a place or a limit is written
  again and either line would do. How those ties are settled is only tested.
- **The branch** is the one that was asked for. Otherwise it isn't one that's passed over, and among
  the rest it has the highest score, and then the most places aligned. A tie goes to the shortest
  and then to the most dangerous.
- **Speed.** Every aligned stretch where the remembered limit is too high is on the revision list,
  with both limits, and nothing else on the list is called too fast. Those stretches come first,
  with the largest excess first. A stretch with no limit remembered is listed too, unless it's
  between the origin and the chart's first limit. An early start's earlier limits don't count as
  remembered.
- **An early start.** From the journey's first limit until they write another, a trainee who starts
  early is told of every limit that's lower than the last one they wrote before the start.
- **However the answer is aligned,** a warning that it's too fast gives a limit that the route has
  and a speed that the trainee wrote. If they never wrote a speed as low as the route's lowest
  limit, the list has a stretch that's too fast or has no limit.
- **Other branches.** Every other route with more places aligned, or as many and at least the score,
  is named, and is called too fast exactly when its own revision list would have a stretch that's
  too fast. That relies on routes having different names, which is checked as the chart is read.
- **Brief reports.** An answer that scores below the percent gets the same report as with no
  `--brief`. Brief or full, a report has the same opening lines, so the same route and score. The
  items picked for a brief report are all the stretches that are too fast, with the largest excess
  first. The rules above are about the full revision list.

The rules on speed compare the limits as they're aligned, which isn't always as the trainee meant:

- A warning can be missed. A place that isn't recognized, or is out of order, isn't aligned, so
  passing it too fast may get no warning. And if a journey's start is forgotten, a limit from before
  it may be paired with a later change, which leaves the first stretch with no limit remembered.
- A warning can be false. That can happen if a journey's start or end is forgotten or out of order,
  or if the answer is marked on a line that wasn't meant.

The proofs say nothing about a run that crashes. These are only tested:

- Reading the files: that no line is lost, which place or limit each line gives, how a branch
  becomes a whole route, and which names are refused for holding a limit.
- Which journeys are offered: finding PLACE, which signals count, where a route is cut, and that
  identical journeys count once.
- Which misspellings are recognized, and that a wrong name isn't taken for a charted one.
- That the first line is taken when a place or a limit is written again, and that the reading is
  then the most dangerous one left. Those are compared with a model that tries every alignment.
- That an answer which copies a journey with all its limits is never too fast there, even if places
  are left out or lines are written twice in a row.
- Forgetting a line of an answer that has a place out of order or repeated. That usually costs one
  point at most, but not always, as "Marking" shows.
- Which mark a mistake gets, whether a name is called misspelled, and the rest of the revision list
  and its order.
- That a score which reaches the percent gets a brief report, that it prints the items picked, and
  its count of those left out.
- The printed text, including the verdict on the `Speed:` line.
- The command line, and that the program doesn't crash.

The tests generate charts with several branches, journeys on them, and answers with every kind of
slip, and read the printed report back. They check that it has every line that was written, and that
its marks, limits, score, warnings and revision list agree with each other and with the chart.
NOTES.md has the finer rules.
