# Notes

## Rules that must always hold
An answer is marked on a journey, which is a route or a part of one, outward or back. With no
`--from`, `--to` or `--back`, each route offers the whole of itself, outward.

1. One forgotten landmark never makes the correct ones after it wrong. A limit on the wrong side of
   an aligned place isn't a correct line. If no place of the marked journey is out of order or
   repeated, forgetting a line costs at most one point, whichever branch is then chosen.

   The one exception is an answer that forgetting moves to another journey. It never applies with
   `--branch`, or to an answer that only leaves things out of a journey, and it takes one of these:
   - The two journeys score the same, with the line or without it.
   - The line decides whether one of the two is passed over. That's so on a chart with a line for
     each direction, when an answer for the whole route forgets one end of a journey of two places.
   - Without the line, the others are aligned differently, so that the score on one of the two
     changes by something other than that line's own point.
2. Every aligned stretch where the remembered limit is too high is reported with both limits,
   whatever the score. That includes a limit from an early start, and holds in a brief report too.
   Those stretches come first on the revision list, with the worst excess first.
3. Each landmark on the chart earns credit at most once.
4. Nobody is told that they'd be too fast on a stretch where their limit isn't above the chart's. So
   an answer that copies a journey with all its limits is never too fast there, even if places are
   left out or lines are written twice in a row. But if any other answer has a journey's start or
   end forgotten or out of order, limits written beyond it may be compared as if they were on it.
5. If another journey that's offered aligns more of the answer's places, and the answer is too fast
   there, the report says so.
6. Nothing that the trainee wrote is ignored: each line is marked, or the answer is refused. A brief
   report doesn't print those marks.
7. A place that's written as the chart has it is always recognized, and never refused.
8. Each piece of track has the chart's limit on every journey that covers it, in either direction.
9. An answer that's right for a whole route, outward or back, gets full marks and is never too fast
   when it's marked on any part of that route in that direction.
10. `--brief` never changes the route or the score. Below its percent, the report is the full one.

## Other rules
- Case, accents, spaces, punctuation and invisible characters don't count in a name, so signals 1.25
  and 12.5 are the same. `&` is "and". Spaces, punctuation and symbols part a name's words, and
  invisible characters don't.
- A name may end with its own kind or not, so `junction Moor` is `junction Moor Junction`. That last
  word may be abbreviated or have typos of its own, and `station Moor Jn` is that junction with the
  wrong kind.
- A name of 4 to 7 letters may have one typo, one of 8 to 11 two, and a longer one three. Another
  number or compass point is never a typo, even inside a word, as in Northfield and Southfield. A
  name means the closest ones on the whole chart.
- A landmark's keyword may have one typo, or be `stn`, `sig`, `jn`, `jct`, `jcn` or `junc`. A digit
  is never that typo, so `speed1 20` is refused.
- A place of the wrong kind, or a speed change with the wrong limit, is aligned but earns nothing.
- The best alignment has the most places, then the most credit, then the most speed changes paired.
  A tie between those is settled by these rules, in turn:
  - If a place is written again, and either line could be aligned, the first is. The places are
    taken in the journey's order.
  - If a limit is written again with no other limit between, and either line could be paired with a
    speed change, the first is. A reading that pairs both lines is still allowed.
  - The one with the most excess speed, added up over its rows, is taken. So on "A, 40, B, 10, 40,
    C", the answer "A, 40, B, 40, 10, C" is too fast.
- If a line that's out of order could mean two places that are missing, both are called out of
  order.
- A speed change on the wrong side of an aligned place earns nothing, even with the right limit.
- No limit is compared at a place that isn't aligned. On "A, 30, S1, S2, 60, B", the answer "A, 30,
  S2, 60, S1, B" has S1 out of order and is never too fast, though it passes S1 at 60.
- The branch described is the one on which the answer scores most, and then the one with the most
  places aligned. A tie goes to the shortest, then to the one with the most excess speed, and then
  to the first on the chart. But a journey with only one place aligned, and another out of order, is
  passed over if some journey has more places aligned.
- A journey's start is its origin, and its end is its terminus. These rules treat it as a route.
- When a trainee starts early, the places before the start may be from any branch or from none. An
  answer that forgets the start doesn't count as starting early. No limit is moved, or left
  uncompared, if the start's name could also mean a later place on the journey.
- The last limit from before the origin holds from the journey's first limit until the next that's
  written, whichever speed change it's paired with. It holds from the origin if it's paired with
  none. So "90, A, 40" is too fast between A and its first limit of 40, but "90, 40, A" isn't.
- Limits aren't compared before the origin or beyond the terminus.
- `--from` and `--to` take whatever an answer would have marked "right", so `jn moor` will do for
  `junction Moor Junction`. A signal that faces the other way is on the chart, but gives no journey.
- Workstation can also mean the station Work. If a route has both, each name means only its own
  place.
- Journeys are identical if they have the same places and limits in the same order, however each
  route spells those places.
- A name that could mean a place on the journey is never "not on this journey". One that could mean
  another place of the marked route is never "on another branch".
- In a chart, `return` has to be spelled right, as `line` and `branch` do. An answer with
  `return signal` is refused.
- If an answer stops early, the rest of the route is forgotten, and its last limit holds to the end.
- There's no pass mark, so the report gives a score and no verdict on it.
- A brief report leaves out stretches with no limit remembered, which its `Speed:` line still
  counts.
- PERCENT may have leading zeros, but no sign or space.
- The count of items left out has commas from 1,000 up, as the `Speed:` line's counts do.
- Branches don't rejoin. A branch can only list the shared landmarks again.
- Any of Unicode's line breaks ends a line, including a lone CR, a vertical tab and a form feed.
- An answer is refused if any line can't be read. An empty answer is marked, and scores 0.
- An answer or a chart is refused if a place's name holds a limit: "speed" and a later number, a
  misspelled "speed" between a name and a number, or a number with a unit that README.md lists. So
  is a chart with `line speed 20`. No place can be called High Speed 1, though a route may be.
- A chart is refused if a route lists a place twice or restates its limit, or two routes share a
  name.
