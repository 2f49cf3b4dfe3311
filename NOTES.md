# Notes

## Open questions
SPEC.md is silent on these. Each has the answer that the program gives today.

- **Is there a pass mark?** None is given, so the program gives a score and no verdict.
- **What if an answer stops early?** The rest of the route counts as forgotten, and the last limit
  that was written is taken to hold to the end. So a lower limit further on is reported as too fast.
- **What if an answer fits several branches equally?** It's marked against the shortest, and the
  report names the others, and says on which of them the answer would be too fast.
- **Can a branch rejoin a line?** Only by listing the shared landmarks again.

## Rules that must always hold
1. One forgotten landmark never makes the correct ones after it wrong.
2. Every aligned stretch where the remembered limit is too high is reported, whatever the score.
3. Each landmark on the chart earns credit at most once.
4. Nobody is told that they'd be too fast on a stretch where their limit isn't above the chart's.
5. The revision list puts driving too fast before everything else, and the worst excess first.
6. Nothing that the trainee wrote is passed over: each line is marked, or the answer is refused.
