# Notes

## What must always hold
1. No wire is cut short. Its cut length is the smallest multiple of 5 mm at or above the sum of its
   segments, both allowances and its loops.
2. A route with a node that isn't on the board, or with two consecutive nodes that no segment
   joins, is refused and named, and is never given a length.
3. A wire is never given a length if its route doesn't end at each of its connectors that's on the
   board, by a `connector` line or by being named after a node, whatever its pins.
4. A typed route is never replaced, even if it takes a detour or is refused. An empty one gets a
   length only if exactly one route joins its connectors, and it's the length that typing that route
   would give.
5. Every wire that's listed comes out exactly once, unless the whole file is rejected. It's either
   refused, or under its own gauge with its `from` and `to` as they were typed. The one limit is that
   ditto marks can hide a row with too few cells, which can't be told from a note of two lines.
6. An allowance is never guessed: each comes from the wire's own row, or else from that connector's
   line.
7. A cell that only one name on the board fits always means that connector, and a pin never changes a
   wire's length or refusal. The exceptions are where a pin makes a longer name fit, and where the
   cell without one would have two meanings, as `J1-A` may.
8. A crash of the Python module in the middle of a run doesn't change the printed list, refusals
   and found routes included.
9. A segment length that isn't a positive whole number of millimetres never reaches the list.

## Other rules
### Both files
- Names and gauges are compared exactly, even if they look alike, so `20` and `20 AWG` are two groups.
- Any of Unicode's spaces counts as a space, such as a no-break one.
- Neither file need end with a line break, so one that's cut off, and still has no mistake, is read
  as it stands.
- Only the first mistake is reported, and the wire list is checked before the layout. In a layout,
  that's the first one in a line's own form or in a node, or else the first segment or connector
  that doesn't fit the board.

### The layout
- A segment's length is the straight distance between its nodes, rounded up to a whole millimetre.
  A wire can follow it either way, and as often as its route says. One that's listed twice counts
  once, so it isn't a ring.
- A layout is rejected for a node that's named twice, a coordinate of over 18 digits, a segment of no
  length, a segment or a connector at an unknown node, a second line for a connector, even an
  identical one, or an allowance that isn't 1 to 18 digits.

### The wire list
- Headings may be in any case. Spaces around a cell are dropped, so one that holds only spaces is
  empty. A heading, or a cell to the right of the last one, is also empty if those are zero-width ones.
- Blank rows are skipped, even above the headings. Any other row needs a cell for each heading.
- The headings are checked for a hidden row like any other row, and the line break may be an LF or a CR.
- The cells between ditto marks are those that both begin and end with a comma or a line break, spaces
  aside. Other cells' commas aren't added up.

### The cut list
- Gauges come in the order of their first wire to cut.
- A route of one node both starts and ends there. If that suits both connectors, it's a jumper, and
  is cut to its allowances and loops.
- A cell that's a whole name only takes its allowance from that name's line, even if it has none and
  the next longest name has one.
- A refusal names one fault, and `from` where both connectors have it. It's the first of these:
  1. A cell has two meanings that disagree.
  2. A typed route has an unknown node, has a pair that no segment joins, or misses its connectors.
     An empty one has a connector that's only a label, no route, or more than one.
  3. An allowance is missing.
  4. The length is too large.
- A refusal names a label without its pin, which is what follows the cell's last hyphen, unless
  there's nothing on one side of it. Spaces before that hyphen are dropped, so `S1 - 3` is `S1`.

### The Python module
- The layout file is read once, and after a crash the module loads those same contents again.
  Editing the file during a run changes nothing.
- Each crash is reported on standard error, as is whatever the module prints. The list is only printed
  once it's complete.
- Each question gets ten tries, and then the run ends with exit code 3 and no list. A crash uses up a
  try, even that of a replacement that has only just started. So does an exception, after which the
  board is loaded again, and a length or an allowance that isn't an integer, such as `True` or `500.0`.
- A segment length of zero or less, or a negative allowance, stops the run at once.
- If any wire has an empty route, every segment's length is checked, even if no wire follows it.
- A module that hangs is waited for, with no time limit.
