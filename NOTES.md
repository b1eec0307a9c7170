# Notes

## Open questions
None.

## What must always hold
1. No wire is cut short. Its cut length is at least its segments, both allowances and its loops.
2. Each cut length is the smallest multiple of 5 mm that's long enough, and that rounding comes
   after the allowances and loops are added.
3. A route with a node that isn't on the board, or with two consecutive nodes that no segment
   joins, is refused and named, and is never given a length.
4. A wire is never given a length if its route doesn't end at each of its connectors that's named
   after a node.
5. Every wire that I list comes out exactly once: under its own gauge, or as refused.
6. A crash of the Python module in the middle of a run doesn't change the printed list, refusals
   included.
7. A segment length that isn't a positive whole number of millimetres never reaches the list.

## Other rules
- A segment's length is the straight distance between its nodes, rounded up to a whole millimetre.
  A wire can follow it either way, and as often as its route says.
- A layout is rejected for a node that's named twice, a segment to an unknown node, a segment of no
  length, or a coordinate of over 18 digits. A segment that's listed twice counts once.
- A mistake in the wire list's format rejects the whole file, and the first one is reported.
- Blank rows are skipped, even above the headings. Any other row needs a cell for each heading.
- A wire list needn't end with a line break, so one that's cut off in its last cell or between rows
  is read as it stands.
- Names and gauges are compared exactly, even if they look alike, so `20` and `20 AWG` are two
  groups. Headings may be in any case, and spaces around a cell are dropped.
- In both files, any of Unicode's spaces counts as a space, such as a no-break one.
- Gauges come in the order of their first wire to cut, and wires in the planner's order.
- A route of one node both starts and ends there. If that suits both connectors, it's a jumper, and
  is cut to its allowances and loops.
- A refusal names one fault: the first unknown node, or else the first pair that no segment joins,
  or else a route that misses its connectors, or else a length that's too large.
- The layout file is read once, and after a crash the module loads those same contents again.
  Editing the file during a run changes nothing.
- Each crash is reported on standard error. The list is only printed once it's complete.
- Ten deaths in a row at one question end the run with exit code 3 and no list.
- A death as Python first starts, or is first handed the layout, ends the run with no list. A process
  that replaces a dead one may die at either point, and is replaced in turn.
- A module that hangs is waited for, with no time limit.
- Whatever the Python module prints goes to standard error, and never into the list.
- A segment length of zero or less stops the run at once. One that isn't an integer, such as
  `True` or `500.0`, is asked for again, and uses up one of the ten tries.
- An exception in the module is treated as a crash, so the board is loaded again.
