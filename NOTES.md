# Notes

## Open questions
1. Is it right to count the cells between several pairs of ditto marks as one? The rows
   `W2,",",",,P2,,` and `W3,20,",J1,,P2,,` hide W3 in a cell with only six commas. The ticket says
   that such a cell is read as before, but also that no wire is lost (rule 5). So the file is
   rejected if a row's cells that both begin and end with a comma or a line break, spaces aside, hold
   a line break and seven commas between them.
2. Should a quoted line break with fewer commas be a mistake too? A row that's typed with too few
   cells, as `W3,20,,J1,"` after `W2,20,,J1,,P2,,,"`, is still hidden in a last column `note`. It can't
   be told from a note of two lines, which the ticket says to read.

## What must always hold
1. No wire is cut short. Its cut length is at least its segments, both allowances and its loops.
2. Each cut length is the smallest multiple of 5 mm that's long enough, and that rounding comes
   after the allowances and loops are added.
3. A route with a node that isn't on the board, or with two consecutive nodes that no segment
   joins, is refused and named, and is never given a length.
4. A wire is never given a length if its route doesn't end at each of its connectors that's on the
   board, by a `connector` line or by being named after a node, whatever its pins.
5. Every wire that I list comes out exactly once, under its own gauge or as refused, unless the
   whole file is rejected.
6. A crash of the Python module in the middle of a run doesn't change the printed list, refusals
   and found routes included.
7. A segment length that isn't a positive whole number of millimetres never reaches the list.
8. A wire with an empty route gets a length only if exactly one route joins its connectors, and it's
   the length that typing that route would give.
9. An allowance is never guessed: each comes from the wire's own row, or else from that connector's
   line.
10. A typed route is never replaced, even if it takes a detour or is refused.
11. A wire to a connector's pin gets the length, or the refusal, that it would get with no pin. The
    exceptions are where a pin makes a longer name fit, and where the cell without one would have two
    meanings, as `J1-A` may.
12. Each wire that's cut shows its `from` and `to` as I typed them.
13. A cell that only one name on the board fits always means that connector.

## Other rules
- A segment's length is the straight distance between its nodes, rounded up to a whole millimetre.
  A wire can follow it either way, and as often as its route says.
- A layout is rejected for a node that's named twice, a segment to an unknown node, a segment of no
  length, or a coordinate of over 18 digits. A segment that's listed twice counts once, so it
  isn't a ring.
- A layout is rejected for a connector that has a second line, even an identical one, sits at an
  unknown node, has one node's name but sits at another, or has an allowance that isn't 1 to 18
  digits.
- Of several mistakes in a layout, the first one in a line's own form or in a node is reported, or
  else the first segment or connector that doesn't fit the board.
- A mistake in the wire list's format rejects the whole file, and the first one is reported.
- A line break is an LF or a CR, and the headings are checked for a hidden row like any other row.
- A heading, or a cell to the right of the last one, isn't filled if it holds only spaces, even
  zero-width ones.
- A route or an allowance that holds only spaces is empty.
- A refusal names a label without its pin, which is what follows the cell's last hyphen, unless
  there's nothing on one side of it. Spaces before that hyphen are dropped, so `S1 - 3` is `S1`.
- With `--routes`, a refused wire shows no route.
- Blank rows are skipped, even above the headings. Any other row needs a cell for each heading.
- Neither file need end with a line break, so one that's cut off, and still has no mistake, is read
  as it stands.
- Names and gauges are compared exactly, even if they look alike, so `20` and `20 AWG` are two
  groups. Headings may be in any case, and spaces around a cell are dropped.
- In both files, any of Unicode's spaces counts as a space, such as a no-break one.
- Gauges come in the order of their first wire to cut, and wires in the planner's order.
- A route of one node both starts and ends there. If that suits both connectors, it's a jumper, and
  is cut to its allowances and loops.
- A refusal names one fault. First comes a cell with two meanings, then a fault of the route, then a
  missing allowance, and last a length that's too large. Where both connectors have the fault, it
  names `from`.
- A typed route's fault is the first unknown node, or else the first pair that no segment joins, or
  else that it misses its connectors. An empty route's is a connector that's only a label, or else
  that no route joins the connectors, or more than one does.
- A cell that's a whole name only takes its allowance from that name's line, even if it has none and
  the next longest name has one.
- The layout file is read once, and after a crash the module loads those same contents again.
  Editing the file during a run changes nothing.
- Each crash is reported on standard error. The list is only printed once it's complete.
- Ten deaths in a row at one question end the run with exit code 3 and no list.
- A death as Python first starts, or is first handed the layout, ends the run with no list. A process
  that replaces a dead one may die at either point, and is replaced in turn.
- A module that hangs is waited for, with no time limit.
- Whatever the Python module prints goes to standard error, and never into the list.
- A segment length of zero or less stops the run at once. One that isn't an integer, such as
  `True` or `500.0`, is asked for again, and uses up one of the ten tries. The same goes for an
  allowance from the module, except that it may be zero.
- If any wire has an empty route, every segment's length is checked like that, even if no wire
  follows it.
- An exception in the module is treated as a crash, so the board is loaded again.
