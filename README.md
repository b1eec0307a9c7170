# cutlist
Works out how long to cut each wire of a harness, from its formboard's layout and the planner's
wire list. A wire's length is its route's segments, both backshell allowances and its service
loops, rounded up to 5 mm. The shop's Python module, geometry/formgeom.py, measures the segments.
If it dies partway through, it's started again and the run carries on.

Build it with `stet build`, which needs Python 3.11 or later and a C compiler. Keep the folder
tmp/main.foreign beside the program.

    $ tmp/main example/board.txt example/wires.csv
    Gauge 20: 2 wires
    Wire  Cut mm  From  To
    W1      1510  J1    J2
    W3      1405  J2    J3

    Gauge 16: 1 wire
    Wire  Cut mm  From  To
    W2      1220  J1    J3

    Refused: 2 wires
    W4  no segment joins J2 and J3
    W5  node B2 isn't on the board
    cutlist: refused 2 wires

| Exit code | Meaning |
|-|-|
| 0 | Every wire has a length. |
| 1 | The list is printed, but some wires were refused. |
| 2 | A file or the command line has a mistake, or Python couldn't start. No list is printed. |
| 3 | The Python module kept dying or gave an impossible answer, or the list couldn't be written. |
| 101 | Python died as it was first handed the layout, the helper process that restarts Python was killed, or cutlist has a bug. No list is printed. |

Python can't be replaced in a run's first moments, so a death as it first starts gives 2, and one as
it's first handed the layout gives 101. Nothing has been measured by then, so run it again.

## The two files
Both are UTF-8, and every number is in whole millimetres.

**The layout** has a line `node NAME X Y` for each peg or branch point, and `segment NAME NAME` for
each straight run between two of them. A line that starts with `#` is a comment.

**The wire list** is a CSV file with these columns, once each and in any order. Others are ignored.

| Column | Holds |
|-|-|
| `wire` | The wire's name, which no other wire may have |
| `gauge` | Any label, such as `20` or `0.5 mm2` |
| `route` | The nodes that it passes, with spaces between them |
| `from`, `to` | The connector at each end |
| `from_allowance`, `to_allowance` | Each connector's backshell allowance, which may be 0 |
| `loops` | Its service loops, such as `100` or `100+50`. Only this cell may be empty |

## Where a route must end
A connector with exactly the name of a node sits at that node, and the wire's route must end there.
Passing through it isn't enough. A route may be written from either end, and From and To print as
listed. A wire that misses a connector is refused, and the rest are still cut:

    W2  the route runs from J1 to B1, not from J1 to J2

**Only a connector that's named after a node is checked.** Any other, such as a splice `S1` or a
mistyped `j2`, is only a label. Any node suits it, so a route that stops short of it is still cut
short. A peg shouldn't share its name with a connector that sits elsewhere, since that connector
would be taken to sit at the peg.

## What's proved
The proofs run from the wires as they were read to the list that's handed to the code that lays it
out as text. They take the Python module's answers as they came.
- The module is handed the layout file's contents, and each wire's outcome comes from a whole
  answer about that wire's own route and connectors, however many crashes came between.
- Each length in the list is the smallest multiple of 5 mm at or above the sum of that wire's
  segments, both allowances and the loops.
- A wire never gets a length if the module says that one of its nodes or segments is missing. The
  refusal names the first missing node, or else the first missing segment.
- Nor does a wire get a length unless its route ends at each connector that the module says is a
  node, one at each end if both are. If no node or segment is missing, that's the reason it's given.
- Every other wire gets a length, unless that would overflow a 64-bit number.
- Each wire is in the list once: with its length under its own gauge, or among the refused. Within
  each group they're in the planner's order, and no gauge is listed without a wire.
- Apart from `--help`, the command prints that list's text once, or nothing. If it's written, the
  exit code is 0 with no refusals and 1 with some. If it can't be made or written, the code is 2 or 3.

The proofs don't say that a run finishes, or when it may give up. They don't cover exit code 101,
or the code for a wrong command line.

**Checked on every call:** the module answers for both connectors and each node and segment of the
route, and each length is a positive whole number, and not a float, a string or a bool. Any other
answer is never used. A wrong length that's positive and whole can't be told from a right one.

**Only tested:**
- Reading both files, the Python module's geometry, and src/board.py, which passes it each route.
  That includes finding which connectors are named after nodes.
- Laying the list out as text, the wording of its refusals and the order of its gauges. The printed
  lists of generated harnesses are compared with a plain model's.
- That a run carries on after a crash, and prints the same list. test/crashes.py kills the real
  Python process during a run of 50,000 wires. test/deaths.py has it die as it starts, is handed the
  layout, loads, measures, looks up a connector and closes, and has its replacement die too. It also
  has each call into the board raise an exception. Both include routes that miss a connector.
- That a module whose answers fail those checks stops the run with no list. test/wrong_answers.py
  alters the real module to give such answers.
