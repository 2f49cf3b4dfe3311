# route-recall

Marks a route that a trainee train driver has written from memory against a made-up training chart.
It works out which branch the answer describes, aligns the landmarks despite misspellings and
omissions, and compares the remembered speed limit with the chart's on every stretch. It prints a
marked answer, and a revision list that starts with the most serious misunderstanding.

## Running it

    stet build -o tmp/route-recall
    tmp/route-recall examples/valley.chart examples/ben.txt

```
Answer:  examples/ben.txt
Route:   Harbour branch
Score:   12 of 15
Speed:   TOO FAST on 2 stretches

Marked answer
Row  Chart                   Answer                 Mark               Limit  Remembered
  1  station Ashby Central   station Ashby Central  right
  2  speed 40                speed 40               right                 40          40
  3  signal AC12             signal AC12            right                 40          40
  4  speed 70                speed 70               right                 70          70
  5  station Marlbrook       station Marlbrooke     right, misspelled     70          70
  6  signal AC18             -                      forgotten             70          70
  7  junction Moor Junction  junction Moor          right                 70          70
  8  speed 25                -                      forgotten             25          70  TOO FAST
  9  signal HB1              signal HB1             right                 25          70  TOO FAST
 10  speed 45                speed 45               right                 45          45
 11  station Saltmere        station Saltmere       right                 45          45
 12  junction Kiln Junction  junction Kiln          right                 45          45
 13  signal HB7              signal HB7             right                 45          45
 14  speed 15                speed 20               wrong limit           15          20  TOO FAST
 15  station Harbour Quay    station Harbour Quay   right

Revision list
  1. Too fast: the limit is 25, not 70, on a stretch between junction Moor Junction and station Saltmere (rows 8-10)
  2. Too fast: the limit is 15, not 20, on a stretch between signal HB7 and station Harbour Quay (rows 14-15)
  3. Forgotten: signal AC18, which follows station Marlbrook (row 6)
  4. Misspelled: station Marlbrook, written as station Marlbrooke (row 5)
```

The two limits on a row are for the track that follows it. To mark a class, name several answers.
To mark against the branch that was set, whichever one is described, add `--branch`:

    tmp/route-recall --branch "Main line" examples/valley.chart examples/ann.txt examples/ben.txt

The exit code is 0 if every answer was marked, however badly it did. It's 1 if an answer couldn't be
read (the others are still marked), and 2 for a mistake in the chart or the command line.

## Answers and charts

An answer is a UTF-8 file with one landmark on each line: `station NAME`, `signal NAME`,
`junction NAME` or `speed NUMBER`. Speeds are whole numbers with no unit, and each holds until the
next. A `#` that starts a line, or stands alone, begins a comment. A chart has the same lines under
headings, and indenting is optional:

    line Main line
      station Ashby Central
      speed 40
      junction Moor Junction
      station Fenwick

    branch Harbour branch from Moor Junction
      speed 25
      station Harbour Quay

A line starts with a place (a station, signal or junction) and then its first speed, and every route
ends at a place. A branch leaves the nearest junction of that name above it, which may be on another
branch, and its route includes the way to that junction. For the other direction, add another `line`.

## Marking

Each landmark of the route, including each speed change, is worth one point. A misspelled name earns
its point, and extra lines cost nothing. The revision list is in this order:

1. Stretches that are too fast, with the largest excess first.
2. Stretches with no limit remembered, with the lowest limit first.
3. Places from another branch, and then those forgotten, out of order, of the wrong kind, or not on
   the chart. In each group signals come first, then junctions, then stations.
4. Stretches that are too slow, with the largest difference first.
5. Places that are repeated, and then misspellings.

## What's proved, and what's tested

These are proved for every route and answer, once the names are recognized and the route is chosen:

- If an answer is right apart from what it leaves out, all of its lines earn credit, however many
  landmarks are forgotten.
- Each landmark earns credit at most once, and only from a line that's right. Each landmark and each
  line is in exactly one row of the alignment.
- Every aligned stretch where the remembered limit is too high is on the revision list, with both
  limits, and nothing else on the list is called too fast.
- Those stretches come first on the list, with the largest excess first.

The rest is only tested: reading the files, recognizing misspelled names, choosing the branch, the
rest of the list and its order, the printed text, and that the program doesn't crash. So is finding
the best alignment, which decides where the stretches begin and end. That's compared with a search
of all alignments on small inputs. NOTES.md has the finer rules and the open questions.
