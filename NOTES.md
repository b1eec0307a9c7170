# Notes

## Open questions
- **Is a route of one node a mistake?** The spec doesn't refuse it, so it's taken as a jumper that
  stays at one connector, and is cut to its allowances and loops.
- **What if the Python module dies every time?** No list can then be identical to an uninterrupted
  run's. After ten tries in a row at one question, the run stops and prints no list.

## What must always hold
1. No wire is cut short. Its cut length is at least its segments, both allowances and its loops.
2. Each cut length is the smallest multiple of 5 mm that's long enough, and that rounding comes
   after the allowances and loops are added.
3. A route with a node that isn't on the board, or with two consecutive nodes that no segment
   joins, is refused and named, and is never given a length.
4. Every wire that I list comes out exactly once: under its own gauge, or as refused.
5. A crash of the Python module in the middle of a run doesn't change the printed list.
6. A segment length that isn't a positive whole number of millimetres never reaches the list.
