# Reviews
The owner has since settled all seven questions below, and the one about `P-2`. README.md and NOTES.md
give the rules as they now stand.

## 2027-01-07, after pins were added
**No bug was found.** All of this was tried on the built program:
- 160,000 generated wires on 400 boards, against a model written for this review. They had rings,
  islands, pins, hyphens in names, and typed and empty routes.
- Odd text in both files: byte-order marks, line endings, control characters, numbers that aren't
  whole, the largest lengths, a list pasted twice, and files cut short, piped or reached by a link.
- Size: chains, rings, stars and ladders of 200,000 nodes and a route of 2,000,001 nodes each took
  under 3 s. 500,000 wires with pins took 14 s and 565 MB.
- Crashes: nine kinds of signal at random moments, eight kinds of exception, 3,000 deaths in one run,
  and a closed or full standard error. The list never changed. A module that was altered to close its
  process's open files hung the run, and NOTES.md says that a hang is waited for.

### For the owner to decide
Each of these follows the rules as they're written, but can cost a wire with no warning. The worst
comes first. They use example/board.txt with `connector J1 J1 25` and `connector P2 J2 32` added,
where a wire from J1 to P2 needs 1510 mm.

1. **A pin with a hyphen in it turns off the check on a typed route.** `W1,20,J1 B1,J1,,P2-V+,32,`
   is refused for stopping short of P2. With `P2-V-` or `P2-A-1` it's cut to 660 mm, with exit code
   0, since the connector is then the label `P2-V-` or `P2-A`. The ticket splits at the last hyphen,
   but also says that a pin may be any text, and `V-` is an ordinary name for one. Should a label be
   refused if it starts with a name on the board and a hyphen?
2. **So does any other near miss of a connector's name.** That row is also cut to 660 mm with `p2`,
   with `P2–A` (an en dash), or with `P - 2` where the layout puts a connector `P-2` at J2. README.md
   names this gap. Should the run say which cells it took as labels?
3. **Two ditto marks hide a wire.** In a hand-typed list, a lone `"` opens a quoted cell and the next
   one closes it, as in any CSV file. With a last column `note`, the rows `W2,20,,J1,,P2,,,"` and
   `W3,20,,J1,,P2,,,"` list W2 alone, with exit code 0. As gauges, in `W2,",,J1,,P2,,100` and
   `W3,",,J1,,B1,0,`, they lose W3 and give W2 its 625 mm instead of 1610, under a garbled gauge.
   Should a cell with a line break be refused, or reported?
4. **A layout that's cut short is read as it stands.** NOTES.md says this only of the wire list. If
   the last line is cut to `connector P2 J2 3`, `W1,20,,J1,,P2,,` gets 1480 mm. If that line is lost,
   P2 is a label, as in 2. Should a layout have to end with a line break?

The open question in NOTES.md still stands. An older list's `P-2` with an empty route is refused as
"connector P isn't on the board", although the layout places `P-2`. That never gave a wrong length.

## 2027-01-07, a second look
**No bug was found.** This tried what the review above didn't, on the built program:
- Crashes: 2,000 runs, eight at once, with 5,618 kills of Python, some runs passing questions and
  answers of megabytes. Kills while the layout came slowly through a pipe, while the run was
  suspended, while the list waited for a slow reader, and with signals ignored or blocked. The list
  never changed. A crash after the program was rebuilt mid-run, with another geometry module, gave
  exit code 3 and no list. Interrupting a run left no process behind.
- Surroundings: wrong command lines, an empty environment, odd locales and paths, the program linked
  or renamed, a stray formgeom.py in the working folder, a full disk, and limits on memory and files.
  `ulimit -f 100` gives exit code 101 and "too many open files", before anything is measured.
- Spreadsheets' files: UTF-16, Windows-1252, semicolons, inch marks, 16,000 columns and a million
  blank rows. Each was read rightly or rejected.
- Size: `--routes` for 50,000 wires on 2,000 nodes took 8 s and 673 MB. 100,000 gauges, 200,000
  refusals, 100,000 islands and a grid of 160,000 nodes each took under 4 s.

### For the owner to decide
These also follow the rules as they're written. The first two use the same board as above.

5. **A near miss of a hyphenated name can become a pin of another connector.** Add
   `connector J1-A J2 40` and `connector P3 J3 40`. `W1,20,,J1-A-1,,P3,,` gets 1335 mm, and a bare
   `J1-A` is refused for having two meanings. But `J1 - A` or `J1-a` is cut to 1070 mm, with exit code
   0, as a pin of J1. Unlike 2, this hits an empty route, where a mistyped name is otherwise refused.
   Should a layout be rejected if one connector's name reads as a pin of another?
6. **A comma in `loops` can drop most of a loop.** With a last column `note`, a hand-typed
   `W1,20,,J1,,P2,,1,200` that leaves out its note gets 1510 mm, where a loop of 1200 needs 2710.
   With headings that end in a comma, `W1,20,,J1,,P2,,100,50` gets 1610 and not 1660. Both exit with
   0. Should a filled cell under an empty heading be a mistake? That would catch only the second.
7. **The module can hang by itself when it runs out of memory.** NOTES.md says that a hang is waited
   for, and this one needs no altered module. Take a chain of 300,000 nodes (`node N7 7 0`,
   `segment N7 N8` and so on) and the row `W,20,,N0,0,N299999,0,`, which takes 5 s with no limit.
   Under `ulimit -d 140000` the run ends with exit code 3, as it should. Under `ulimit -d 160000` or
   `180000` it was still going after 90 s, and under `STET_FOREIGN_MB=180` after five minutes. Python
   spins on one core and nothing says why. `formgeom.load` does the same in plain Python 3.11. No
   wrong list was printed, and the board is far larger than a real one. Should a question have a time
   limit?
