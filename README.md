# cutlist
Works out how long to cut each wire of a harness, from its formboard's layout and the planner's
wire list. A wire's length is its route's segments, both backshell allowances and its service
loops, rounded up to 5 mm. The shop's Python module, geometry/formgeom.py, measures the segments.
If it dies partway through, it's started again and the run carries on.

Build it with `stet build`, which needs Python 3.11 or later and a C compiler. Keep the folder
tmp/main.foreign beside the program.

    $ tmp/main example/board.txt example/wires.csv
    Gauge 20: 2 wires
    Wire  Cut mm  From  To
    W1      1510  J1    J2
    W3      1405  J2    J3

    Gauge 16: 1 wire
    Wire  Cut mm  From  To
    W2      1220  J1    J3

    Refused: 2 wires
    W4  no segment joins J2 and J3
    W5  node B2 isn't on the board
    cutlist: refused 2 wires

With `--routes`, each gauge's table gains a last column, `Route`. It has a typed route's nodes in
their typed order, and a found one's from `from` to `to`.

| Exit code | Meaning |
|-|-|
| 0 | Every wire has a length. |
| 1 | The list is printed, but some wires were refused. |
| 2 | A file or the command line has a mistake, or Python couldn't start. No list is printed. |
| 3 | The Python module kept dying or gave an impossible answer, or the list couldn't be written. |
| 101 | Python died as it was first handed the layout, the helper process that restarts Python was killed, or cutlist has a bug. No list is printed. |

Python can't be replaced in a run's first moments, so a death as it first starts gives 2, and one as
it's first handed the layout gives 101. Nothing has been measured by then, so run it again.

## The two files
Both are UTF-8, and every number is in whole millimetres.

**The layout** has a line `node NAME X Y` for each peg or branch point, and `segment NAME NAME` for
each straight run between two of them. `connector NAME NODE ALLOWANCE` puts a connector at a node,
and gives its backshell allowance. The lines may come in any order, and one that starts with `#` is
a comment.

**The wire list** is a CSV file with these columns, once each and in any order. Others are ignored.

| Column | Holds |
|-|-|
| `wire` | The wire's name, which no other wire may have |
| `gauge` | Any label, such as `20` or `0.5 mm2` |
| `route` | The nodes that it passes, with spaces between them. If it's empty, the route is found on the board |
| `from`, `to` | The connector at each end, which may end in a pin, such as `J1-3` |
| `from_allowance`, `to_allowance` | Each connector's backshell allowance, which may be 0. If it's empty, the connector's line gives it |
| `loops` | Its service loops, such as `100` or `100+50`. It's empty if there are none |

**Join loops with `+`, and put no comma in a number.** A filled cell to the right of the last filled
heading is a mistake. But a stray comma that spills into a column with a heading goes unnoticed, as
does one that spills into an untitled column between two headings. With a last column `note`,
`W1,20,,J1,,P2,,1,200` has a loop of 1 mm.

**Don't use ditto marks.** In CSV, a `"` opens a cell that runs to the next one, and could hide a row.
So a cell that holds a line break and seven or more commas is a mistake, in any column. The message
gives the line where its row starts. The cells between several pairs of marks in a row count as one.
A row that's typed with too few cells can still be hidden, since it may have fewer commas.

## Connectors and their allowances
A connector sits at the node that its line gives, and several may share a node. One with exactly the
name of a node sits at that node, and needs a line only to give its allowance. Any other is only a
label. So with these lines in the layout, a wire can be listed as just `W1,20,,J1,,P2,,`.

    connector J1 J1 25
    connector P2 J2 32

A filled allowance wins over the connector's line, even if it's 0. A wire with neither is refused:

    W5  connector J3 has no allowance

## Pins
A `from` or `to` cell may end in a pin, as in `W1,20,,J1-3,,P2-A,,`. A node's or a connector's name
*fits* the cell if the cell is that name, or begins with that name and a hyphen. Spaces around the
cell's hyphens don't count. The connector is the longest name that fits, and the rest is the pin, which
may be empty or have hyphens. So `P2-V-` is a pin of P2, and a connector `TB-1` needs no pin. If no name
fits, the cell is a label.

The wire goes by its connector in every way, and pins aren't checked. From and To show the whole cell,
and a refusal names just the connectors. The nodes of a typed route take no pins.

If the longest name is the whole cell and another fits too, it's compared with the next longest. The
wire is refused if they sit at different nodes, or if that end's allowance is empty and both have lines
that give different ones. This comes before any other fault:

    W1  J1-A is both a name on the board and a pin of J1

**Names that begin with other names have two limits.** With both `J1` and `J1-A` on the board:
- `J1-a` is a pin of J1, even if it's a slip for `J1-A`.
- `J1-A-1` is always a pin of J1-A, even if it's meant as pin `A-1` of J1.

## Empty routes
An empty route runs along segments from the node of `from` to the node of `to`, and passes no node
twice. If both sit at one node, it's that node alone. The wire is refused unless there's exactly one
such route, so one that could go either way round a ring has to be typed.

    W2  connector j2 isn't on the board
    W3  no route joins J1 and P9
    W4  more than one route joins J1 and P2

## Where a typed route must end
A typed route must end at its connectors' nodes. Passing through one isn't enough. A route may be
written from either end, and From and To print as listed. It's never replaced by a found one. A wire
that misses a connector is refused, and the rest are still cut:

    W2  the route runs from J1 to B1, not from J1 to J2

**Only a connector that has a line, or is named after a node, is checked.** Any node suits a label,
such as a mistyped `j2`, so a typed route that stops short of it is still cut short if the row gives
its allowance. A peg can't share its name with a connector that sits elsewhere. With no line, that
connector would be taken to sit at the peg, and a line that puts it elsewhere is a mistake.

## What's proved
The proofs start once the wire list has been read, and stop before the list is laid out as text.
They take the Python module's answers as they came.
- The module is handed the layout file's contents. Each wire's outcome comes from a whole answer
  about its own route and connectors, however many crashes came between. An empty route is found
  from one whole list of the board's segments.
- Each length in the list is the smallest multiple of 5 mm at or above the sum of that wire's
  segments, both allowances and the loops.
- Each allowance is the one in the wire's own row, or else the one in that connector's line. A wire
  with neither never gets a length.
- A typed route is refused if one of its nodes or segments is missing. The refusal names the first
  missing node, or else the first missing segment.
- If none is missing, it's refused for missing a connector, unless it ends at each one that's on the
  board. If both are on the board, it needs one at each end.
- Any other typed route with both allowances gets a length, unless that would overflow a 64-bit
  number.
- An empty route gets a length only if exactly one route joins its connectors. A wire is only told
  that no route joins them if none does.
- A route that's found gives the same length or refusal as typing it would.
- Once the spaces around its hyphens are dropped, each cell means the longest of the module's names
  that fits it. So one that only one name fits always means that connector. Dropping the spaces is
  only tested.
- Beyond choosing the connector, a pin changes neither a wire's length nor its refusal. Each wire
  keeps its cells as they were read from the file.
- Each wire that was read is in the list once: with its length under its own gauge, or among the
  refused. Within each group they're in the planner's order, and no gauge is listed without a wire.
- Apart from `--help`, the command prints only that list, and at most once. The exit code is then 0
  with no refusals and 1 with some. If the list can't be made or written, the code is 2 or 3, and a
  write that fails may leave part of a list behind.

A cell that's a whole name, and also a pin of the next longest, is an exception. Its wire may be
refused for that, whatever these rules would give it. It only gets a length if both names sit at one
node, and that length is right for both meanings if both have their allowances. The rules also take it
that the module lists all its names, and gives the same answer about a name each time, and the same
length for a segment either way.

The proofs don't say that a run finishes, or when it may give up. They don't cover exit code 101,
or the code for a wrong command line.

**Checked on every call:** the module answers for both connectors and each node and segment of the
route. Each length is a positive whole number, and not a float, a string or a bool, and so is each
allowance, though it may be 0. Any other answer is never used. A wrong length that's positive and
whole can't be told from a right one, and a name or a segment that the module doesn't list can't be
noticed.

**Checked on every run:** to find routes, the program first works out which segments are on no ring,
and which parts of the board aren't joined. That work isn't proved, so it's checked against the
segments, and the proofs about empty routes rely on the check. If it failed, the run would end with
exit code 101.

**Only tested:**
- Reading both files, the Python module's geometry, and src/board.py, which passes it each route.
  That includes looking up each connector's line, and finding which are named after nodes.
- That ditto marks can't lose a wire from full rows, and that a cell past the last heading is a
  mistake. Every way to mark two rows is tried, as well as generated lists.
- That a wire with exactly one route is never refused as having more. The search is compared with
  trying every way, on every board of five nodes and on generated boards of twelve.
- That a cell with two meanings is still cut where they agree, and that one that no name fits is
  named as a label.
- Laying the list out as text, the pins in From and To, the routes that `--routes` shows, the wording
  of its refusals and the order of its gauges. The printed lists of generated harnesses are compared
  with a plain model's.
- That 50,000 empty routes on a board of 2,000 nodes take under a minute, in test/long_routes.py.
- That a run carries on after a crash, and prints the same list. test/crashes.py kills the real
  Python process during a run of 50,000 wires. test/deaths.py has it die as it starts, is handed the
  layout, loads, lists its names, measures, looks up a connector and closes, and has its replacement
  die too. It also has each call into the board raise an exception. Both include routes that miss a
  connector, and test/deaths.py also has pins and compares the routes that are found.
- That a module whose answers fail those checks stops the run with no list. test/wrong_answers.py
  alters the real module to give such answers.
