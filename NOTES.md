# Notes

## Open questions
SPEC.md is silent on these. Each has the answer that the program gives today.

- **Should a limit be compared at a place that isn't aligned?** It isn't. On "A, 30, S1, S2, 60, B",
  the answer "A, 30, S2, 60, S1, B" has S1 out of order and is never too fast, though it passes S1
  at 60. The same goes for a name that's misspelled too badly to be recognized.
- **Does a limit from before the origin hold past it?** Yes, until the next that's written. So "90,
  A, 40" is too fast between A and its first limit of 40, even if the 90 was meant for the approach.
- **Is there a pass mark?** None is given, so the program gives a score and no verdict.
- **What if an answer stops early?** The rest of the route counts as forgotten, and the last limit
  that was written is taken to hold to the end. So a lower limit further on is reported as too fast.
- **What if an answer fits several branches equally?** It's marked against the shortest, and the
  report names the others, and says on which of them the answer would be too fast.
- **Can a branch rejoin a line?** Only by listing the shared landmarks again.

## Rules that must always hold
1. One forgotten landmark never makes the correct ones after it wrong. A limit on the wrong side of
   an aligned place isn't a correct line. And where two branches score the same, forgetting a line
   may change which is chosen, and so which lines are right.
2. Every aligned stretch where the remembered limit is too high is reported, whatever the score.
3. Each landmark on the chart earns credit at most once.
4. Nobody is told that they'd be too fast on a stretch where their limit isn't above the chart's.
5. The revision list puts driving too fast before everything else, and the worst excess first.
6. Nothing that the trainee wrote is passed over: each line is marked, or the answer is refused.
7. If no place of the marked route is out of order or repeated, forgetting one more line costs at
   most one point, whichever branch is then chosen, even with places from another branch.
8. If another branch aligns more of the answer's places, and the answer is too fast there, the
   report says so.
9. A place that's written as the chart has it is always recognized, and never refused.

## Other rules
- Case, accents, spaces, punctuation and invisible characters don't count in a name. `&` is "and".
- A name may end with its own kind or not, so `junction Moor` is `junction Moor Junction`. That last
  word may be abbreviated or have typos of its own, and `station Moor Jn` is that junction with the
  wrong kind.
- A name of 4 to 7 letters may have one typo, one of 8 to 11 two, and a longer one three. Another
  number or compass point is never a typo, even inside a word, as in Northfield and Southfield. A
  name means the closest ones on the whole chart.
- A landmark's keyword may have one typo, or be `stn`, `sig`, `jn`, `jct`, `jcn` or `junc`. A digit
  is never that typo, so `speed1 20` is refused.
- A place of the wrong kind, or a speed change with the wrong limit, is aligned but earns nothing.
- The best alignment has the most places, then the most credit, then the most speed changes paired.
  If that's a tie, the one with the most excess speed, added up over its rows, is taken.
- If a line that's out of order could mean two places that are missing, both are called out of
  order.
- A speed change on the wrong side of an aligned place earns nothing, even with the right limit.
- The branch described is the one on which the answer scores most, and then the one with the most
  places aligned. A tie goes to the shortest, then to the one with the most excess speed, and then
  to the first on the chart.
- A Check line names each other route with more places aligned, or as many and at least the score,
  and says if the answer is too fast there.
- An answer may give its first limit just before the origin, and is then shown with it just after.
  It isn't moved if that name could also mean a later place on the route.
- Limits aren't compared before the origin or beyond the terminus.
- Any of Unicode's line breaks ends a line, including a lone CR, a vertical tab and a form feed.
- An answer is refused if any line can't be read. An empty answer is marked, and scores 0.
- An answer or a chart is refused if a place's name holds a limit: "speed" and a later number, a
  misspelled "speed" between a name and a number, or a number with mph or km/h. So is a chart with
  `line speed 20`. No place can be called High Speed 1, though a route may be.
- A chart is refused if a route lists a place twice or restates its limit, or two routes share a
  name.
