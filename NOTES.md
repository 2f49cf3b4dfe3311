# Notes

## Rules that must always hold
An answer is marked on a journey, which is a route or a part of one, outward or back. With no
`--from`, `--to` or `--back`, each route offers the whole of itself, outward.

1. One forgotten landmark never makes the correct ones after it wrong. A limit on the wrong side of
   an aligned place isn't a correct line. If no place of the marked journey is out of order or
   repeated, forgetting a line costs at most one point, whichever branch is then chosen.

   The one exception is an answer that forgetting moves to another journey. It never applies with
   `--branch`, or to an answer that only leaves things out of a journey, and it takes one of these:
   - The two journeys score the same, with the line or without it.
   - The line decides whether one of the two is passed over. That's so on a chart with a line for
     each direction, when an answer for the whole route forgets one end of a journey of two places.
   - Without the line, the others are aligned differently, so that the score on one of the two
     changes by something other than that line's own point.
2. Every aligned stretch where the remembered limit is too high is reported with both limits,
   whatever the score. That includes a limit from an early start, and holds in a brief report too.
   Those stretches come first on the revision list, with the worst excess first.
3. Each landmark on the chart earns credit at most once.
4. Nobody is told that they'd be too fast on a stretch where their limit isn't above the chart's. So
   an answer that copies a journey with all its limits is never too fast there, even if places are
   left out or lines are written twice in a row. But if any other answer has a journey's start or
   end forgotten or out of order, limits written beyond it may be compared as if they were on it.
5. If another journey that's offered aligns more of the answer's places, and the answer is too fast
   there, the report says so.
6. Nothing that the trainee wrote is ignored: each line is marked, or the answer is refused. A brief
   report doesn't print those marks.
7. A place that's written as the chart has it is always recognized, and never refused.
8. Each piece of track has the chart's limit on every journey that covers it, in either direction.
9. An answer that's right for a whole route, outward or back, gets full marks and is never too fast
   when it's marked on any part of that route in that direction.
10. `--brief` never changes the route or the score. Below its percent, the report is the full one.

## Other rules
These are the ones that neither SPEC.md nor README.md gives.

### Reading files
- Any of Unicode's line breaks ends a line, including a lone CR, a vertical tab and a form feed.
- A landmark's keyword may have one typo, or be `stn`, `sig`, `jn`, `jct`, `jcn` or `junc`. A digit
  is never that typo, so `speed1 20` is refused. `line`, `branch` and `return` have to be spelled
  right, and only a chart may use them. Everywhere else, a return signal is written `signal NAME`.
- An answer or a chart is refused if a place's name has "speed" and a later number, a misspelled
  "speed" between a name and a number, or a number and then a listed unit. A unit's case, and any
  space before it, don't matter, and a space or other punctuation may stand for its dots or slash.
  No place can be called High Speed 1, though a route may be. A chart's `line speed 20` is refused.
- An answer is also refused for a name that means nothing on the chart, if its first words would be
  recognized as a place of the kind written and a later word is all digits.
- A chart is refused if a route lists a place twice or restates its limit, or two routes share a
  name. So it is if a return signal ends a route, comes before its first limit, or shares its name
  with another signal on it.
- A branch may leave another branch. It never rejoins, and can only list the shared landmarks again.
- PERCENT is a whole number from 0 to 100, in digits alone, and may have leading zeros. Nothing is
  rounded, so 2 of 3 reaches 66 but not 67.

### Names
- Case, accents, spaces, punctuation and invisible characters don't count in a name, so signals 1.25
  and 12.5 are the same. `&` is "and". Spaces, punctuation and symbols part a name's words, and
  invisible characters don't.
- A name may end with its own kind or not, so `junction Moor` is `junction Moor Junction`. That last
  word may be abbreviated or have typos of its own, and `station Moor Jn` is that junction with the
  wrong kind.
- A name of 4 to 7 letters may have one typo, one of 8 to 11 two, and a longer one three. A name
  means the closest ones on the whole chart, whatever journey is set.
- A compass point counts even inside a word, as in Northfield and Southfield. A last letter counts
  if both names end in one that stands alone or follows a digit, leaving aside a word for the kind.
- Workstation can also mean the station Work. If a route has both, each means only its own place.

### Journeys
- `--from` and `--to` take whatever an answer would have marked "right", such as `jn moor`.
- A route offers a journey only if it has the places that are given, in order, with track between.
  A signal that faces the other way gives none. It's a mistake in the command line if no journey is
  offered, or none by the route that `--branch` names.
- Only the journeys offered count for the choice of branch and the `Check:` lines.
- With `--from`, `--to` or `--back`, journeys with the same places and limits in the same order
  count once, however they're spelled. They take the name that `--branch` gives, or else the first.
- A place of the marked route that isn't on the journey is "not on this journey", and one that's
  only elsewhere is "on another branch". A name that could mean several places is taken for one on
  the journey if it can be, and otherwise for one on the marked route.
- An answer starts early if a limit comes before the journey's start, and no other place of the
  journey does. It doesn't if the start is forgotten, or its name could also mean a later place.
- An early start's last limit is moved just after the start, and those before it are shown but never
  compared. It holds from the journey's first limit whichever speed change it's paired with, and
  from the start if it's paired with none. So "90, A, 40" is too fast between A and its first limit
  of 40, but "90, 40, A" isn't.

### Marking
- A place of the wrong kind, or a speed change with the wrong limit, is aligned but earns nothing.
- A tie between the best alignments is settled by these rules, in turn:
  1. If a place is written again, and either line could be aligned, the first is. The places are
     taken in the journey's order.
  2. If a limit is written again with no other limit between, and either line could be paired with a
     speed change, the first is. Both may still be paired.
  3. The one with the most excess speed, added up over its rows, is taken.
- If a line that's out of order could mean two places that are missing, both are called out of
  order.
- Limits aren't compared before a journey's start or beyond its end.
- If an answer stops early, the rest of the route is forgotten, and its last limit holds to the end.
  An empty answer is marked, and scores 0.
- A tie in score between journeys goes to the one with the most places aligned, then the shortest,
  then the one with the most excess speed, and then the first on the chart.
- Another journey fits at least as well if it has more places aligned, or as many and at least the
  score.

### The report
- After the stretches that are too fast, the revision list is in this order:
  1. Stretches with no limit remembered, with the lowest limit first.
  2. Places from another branch, and then those forgotten, out of order, of the wrong kind, not on
     the chart, or not on this journey. In each group signals come first, then junctions, then
     stations.
  3. Stretches that are too slow, with the largest difference first.
  4. Places that are repeated, and then misspellings.
- There's no pass mark, so a report gives a score and no verdict on it.
- A brief report keeps the full one's row numbers. If nothing is too fast, it has no revision list.
- Counts of stretches and of items left out have commas from 1,000 up.
