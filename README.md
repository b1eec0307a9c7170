# cutlist
cutlist tells a wire-harness shop how long to cut each wire. It reads the layout of a formboard, which
is the board of pegs that a harness is built on, and the planner's list of wires. It then prints a cut
list, grouped by gauge.

A wire's length is the sum of its route's segments, the backshell allowance at each end and its service
loops, rounded up to a multiple of 5 mm. The shop's Python module, geometry/formgeom.py, measures the
segments. If it dies partway through, it's started again and the run carries on.

## Making a cut list
Build the program with `stet build`, which needs Python 3.11 or later and a C compiler. That writes
tmp/main, and a folder tmp/main.foreign that has to stay beside it.

The layout, example/board.txt, places the board's nodes and joins them with segments. It also gives
each connector's node and allowance.

    # Three connectors, and a branch point between them.
    node J1 0 0
    node B1 600 0
    node J2 1450 0
    node J3 800 350

    segment J1 B1
    segment B1 J2
    segment B1 J3

    connector J1 J1 25
    connector P2 J2 32
    connector P3 J3 40

The wire list, example/wires.csv, has a row for each wire. Most rows need only a name, a gauge and the
two ends, such as `J1-1` for pin 1 of J1. The route and the allowances then come from the layout.

    wire,gauge,route,from,from_allowance,to,to_allowance,loops
    W1,20,,J1-1,,P2-A,,
    W2,16,,J1-2,,P3-A,,100+50
    W3,20,J2 B1 J3,P2-B,,P3-B,60,75
    W4,20,J2 J3,P2-C,,P3-C,,

Give the program both files, with the layout first.

    $ tmp/main example/board.txt example/wires.csv
    Gauge 20: 2 wires
    Wire  Cut mm  From  To
    W1      1510  J1-1  P2-A
    W3      1425  P2-B  P3-B

    Gauge 16: 1 wire
    Wire  Cut mm  From  To
    W2      1220  J1-2  P3-A

    Refused: 1 wire
    W4  no segment joins J2 and J3
    cutlist: refused 1 wire

W1 needs 600 + 850 mm of route and 25 + 32 mm of allowances, which makes 1507 mm, so it's cut to 1510.
W2 has two service loops. W3 gives its own route, and its own allowance at P3. W4's route isn't on the
board, so it's refused and gets no length.

Add `--routes` to give each gauge's table a last column, `Route`. It shows a typed route's nodes in
their typed order, and a found one's from `from` to `to`. A refused wire shows no route.

## The two files
Both files are UTF-8, and every number is in whole millimetres.

**The layout** has a line `node NAME X Y` for each peg or branch point, and `segment NAME NAME` for
each straight run between two of them. `connector NAME NODE ALLOWANCE` puts a connector at a node,
and gives its backshell allowance. The lines may come in any order, and one that starts with `#` is
a comment.

**The wire list** is a CSV file with these columns, once each and in any order. Others are ignored.

| Column | Holds |
|-|-|
| `wire` | The wire's name, which no other wire may have |
| `gauge` | Any label, such as `20` or `0.5 mm2` |
| `route` | The nodes that it passes, with spaces between them. If it's empty, the route is found on the board |
| `from`, `to` | The connector at each end, which may end in a pin, such as `J1-3` |
| `from_allowance`, `to_allowance` | Each connector's backshell allowance, which may be 0. If it's empty, the connector's line gives it |
| `loops` | Its service loops, such as `100` or `100+50`. It's empty if there are none |

**Join loops with `+`, and put no comma in a number.** A filled cell to the right of the last filled
heading is a mistake. But a stray comma that spills into a column with a heading goes unnoticed, as
does one that spills into an untitled column between two headings. With a last column `note`,
`W1,20,,J1,,P2,,1,200` has a loop of 1 mm.

**Don't use ditto marks.** In CSV, a `"` opens a cell that runs to the next one, and could hide a row.
So a cell that holds a line break and seven or more commas is a mistake, in any column. The message
gives the line where its row starts. The cells between several pairs of marks in a row count as one.
A row that's typed with too few cells can still be hidden, since it may have fewer commas.

## Connectors and their allowances
A connector sits at the node that its line gives, and several may share a node. One with exactly the
name of a node sits at that node, and needs a line only to give its allowance. Any other is only a
*label*, which has no place on the board.

A filled allowance wins over the connector's line, even if it's 0. A wire with neither is refused:

    W5  connector J3 has no allowance

## Empty routes
An empty route runs along segments from the node of `from` to the node of `to`, and passes no node
twice. If both sit at one node, it's that node alone. The wire is refused unless there's exactly one
such route, so one that could go either way round a ring has to be typed. The refusal says which
problem it has:

    W2  connector j2 isn't on the board
    W3  no route joins J1 and P9
    W4  more than one route joins J1 and P2

## Where a typed route must end
A typed route must end at its connectors' nodes. Passing through one isn't enough. A route may be
written from either end, and From and To print as listed. It's never replaced by a found one. A wire
that misses a connector is refused, and the rest are still cut:

    W2  the route runs from J1 to B1, not from J1 to J2

**Only a connector that has a line, or is named after a node, is checked.** Any node suits a label,
such as a mistyped `j2`, so a typed route that stops short of it is still cut short if the row gives
its allowance. A peg can't share its name with a connector that sits elsewhere. With no line, that
connector would be taken to sit at the peg, and a line that puts it elsewhere is a mistake.

## Pins
A `from` or `to` cell may end in a pin, as in `W1,20,,J1-3,,P2-A,,`. A node's or a connector's name
*fits* the cell if the cell is that name, or begins with that name and a hyphen. Spaces around the
cell's hyphens don't count. The connector is the longest name that fits, and the rest is the pin, which
may be empty or have hyphens. So `P2-V-` is a pin of P2, and a connector `TB-1` needs no pin. If no name
fits, the cell is a label.

The wire goes by its connector in every way, and pins aren't checked. From and To show the whole cell,
and a refusal names just the connectors. The nodes of a typed route take no pins.

A cell has *two meanings* if the longest name is the whole cell and another fits too. That name is then
compared with the next longest. The wire is refused if they sit at different nodes, or if that end's
allowance is empty and both have lines that give different ones. This comes before any other fault:

    W1  J1-A is both a name on the board and a pin of J1

**Names that begin with other names have two limits.** With both `J1` and `J1-A` on the board:
- `J1-a` is a pin of J1, even if it's a slip for `J1-A`.
- `J1-A-1` is always a pin of J1-A, even if it's meant as pin `A-1` of J1.

## Exit codes
| Exit code | Meaning |
|-|-|
| 0 | Every wire has a length. |
| 1 | The list is printed, but some wires were refused. |
| 2 | A file or the command line has a mistake, or Python couldn't start. No list is printed. |
| 3 | The Python module kept dying or gave an impossible answer, or the list couldn't be written. |
| 101 | Python died as it was first handed the layout, the helper process that restarts Python was killed, or cutlist has a bug. No list is printed. |

Python can't be replaced in a run's first moments, so a death as it first starts gives 2, and one as
it's first handed the layout gives 101. Nothing has been measured by then, so run it again.

## What's proved
The proofs start once the wire list has been read, and stop before the cut list is laid out as text.
They take the Python module's answers as they came, and assume that it gives the same answer about a
name each time. They don't say that a run finishes, or when it may give up.

**Lengths**
- Each length is the smallest multiple of 5 mm at or above the sum of that wire's segments, both
  allowances and its loops.
- Each allowance comes from the wire's own row, or else from that connector's line. A wire with
  neither never gets a length.

**Typed routes**
- A route with a missing node or segment is refused, and so is one that doesn't end at each of its
  connectors that's on the board. If both are on the board, it needs one at each end.
- The refusal names the first missing node, or else the first missing segment, or else the route's
  ends. If a cell has two meanings, it may name those instead.
- Any other route with both allowances gets a length, unless that would overflow a 64-bit number or a
  cell has two meanings.

**Empty routes**
- An empty route gets a length only if exactly one route joins its connectors. A wire is only told
  that no route joins them if none does. That a wire with just one route is never refused as having
  more is only tested.
- A route that's found gives the same length or refusal as typing it would, so long as the module gives
  a segment the same length each time, and either way.
- Both rules rely on knowing which segments are on no ring, and which parts of the board aren't joined.
  Working that out isn't proved, but it's checked against the segments on every run. If the check
  failed, the run would end with exit code 101.

**Pins**
- Each cell means the longest name that fits it, so one that only one name fits always means that
  connector. This assumes that the module lists all its names. Dropping the spaces around the cell's
  hyphens is only tested, and so is the name of a label.
- A pin changes neither a wire's length nor its refusal, except by deciding which connector the cell
  means and whether it has two meanings.
- A cell with two meanings only gets a length if both names sit at one node. That length is right for
  both meanings, if both have their allowances. That it's still cut where they agree is only tested.

**The list**
- The module is handed the layout file's contents. Each wire's outcome comes from a whole answer about
  its own route and connectors, however many crashes came between. An empty route is found from one
  whole list of the board's segments.
- Each wire that was read is in the list once, with its cells as they were read. It's either under its
  own gauge with its length, or among the refused. Each group is in the planner's order, and no gauge
  is listed without a wire.
- Apart from `--help`, the command prints only that list, and at most once. A write that fails may
  leave part of it behind.
- The exit code is 0 with no refusals and 1 with some. It's 2 or 3 if the list can't be made or
  written. Exit code 101 and the code for a wrong command line aren't covered.

## What's checked on every call
The module has to answer for both connectors, and for each node and segment of the route. Each length
has to be a positive whole number, and not a float, a string or a bool. So does each allowance, though
it may be 0. Any other answer is never used.

A wrong length that's positive and whole can't be told from a right one, and a name or a segment that
the module doesn't list can't be noticed.

## What's only tested
- **Reading both files** is only tested, as are the Python module's geometry and src/board.py, which
  passes it each route. That includes looking up each connector's line, and finding which connectors
  are named after nodes.
- **Ditto marks can't lose a wire from full rows,** and a cell past the last heading is a mistake. The
  tests try every way to mark two rows, as well as generated lists.
- **The search for routes** is compared with trying every way, on every board of five nodes and on
  generated boards of twelve.
- **The printed text** of generated harnesses is compared with a slow model's, in src/runs/model.tests.
  That covers the pins in From and To, the routes that `--routes` shows, the wording of refusals and the
  order of gauges.
- **A run carries on after a crash, and prints the same list.** test/crashes.py kills the real Python
  process during a run of 50,000 wires. test/deaths.py has it die at each stage from starting to
  closing, has its replacement die too, and has each call into the board raise an exception. Both
  include routes that miss a connector, and test/deaths.py also has pins and found routes.
- **A module whose answers fail the checks above stops the run with no list.** test/wrong_answers.py
  alters the real module to give such answers.
- **50,000 empty routes on a board of 2,000 nodes take under a minute,** in test/long_routes.py.
