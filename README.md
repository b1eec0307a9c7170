# cutlist
Works out how long to cut each wire of a harness, from its formboard's layout and the planner's
wire list. A wire's length is its route's segments, both backshell allowances and its service
loops, rounded up to 5 mm. The shop's Python module, geometry/formgeom.py, measures the segments.
If it dies partway through, it's started again and the run carries on.

Build it with `stet build`, which needs Python 3.11 or later and a C compiler. Keep the folder
tmp/main.foreign beside the program.

    $ tmp/main example/board.txt example/wires.csv
    Gauge 20: 2 wires
    Wire  Cut mm  From  To
    W1      1510  J1    J2
    W3      1405  J2    J3

    Gauge 16: 1 wire
    Wire  Cut mm  From  To
    W2      1220  J1    J3

    Refused: 2 wires
    W4  no segment joins J2 and J3
    W5  node B2 isn't on the board
    cutlist: refused 2 wires

| Exit code | Meaning |
|-|-|
| 0 | Every wire has a length. |
| 1 | The list is printed, but some wires were refused. |
| 2 | A file or the command line has a mistake, or Python died as it first started. No list is printed. |
| 3 | The Python module kept dying or gave an impossible answer, or the list couldn't be written. |
| 101 | Python died as it was first handed the layout, or cutlist has a bug. No list is printed. |

If Python dies in a run's first moments, with 2 or 101, nothing has been measured yet. Run it again.

## The two files
Both are UTF-8, and every number is in whole millimetres.

**The layout** has a line `node NAME X Y` for each peg or branch point, and `segment NAME NAME` for
each straight run between two of them. A line that starts with `#` is a comment.

**The wire list** is a CSV file with these columns, in any order. Others are ignored.

| Column | Holds |
|-|-|
| `wire` | The wire's name, which no other wire may have |
| `gauge` | Any label, such as `20` or `0.5 mm2` |
| `route` | The nodes that it passes, with spaces between them |
| `from`, `to` | The connector at each end |
| `from_allowance`, `to_allowance` | Each connector's backshell allowance, which may be 0 |
| `loops` | Its service loops, such as `100` or `100+50`. Only this cell may be empty |

## What's proved
The proofs take the wire list as it was read, and the Python module's answers as they came.
- A cut length is the smallest multiple of 5 mm at or above the sum of the segments, both
  allowances and the loops.
- A wire never gets a length if the module says that one of its nodes or segments is missing, and
  the refusal names one that it said was missing. Every other wire gets a length, unless that
  would overflow a 64-bit number.
- Each wire has one outcome, and grouping keeps it: with its length under its own gauge, or among
  the refused.

**Checked on every call:** the module answers for each node and segment of the route, and each
length is a positive whole number. Any other answer is never used.

**Only tested:** reading both files, the Python module's geometry, asking it about the right route,
printing the list, and recovering from a crash. test/crashes.py kills the real Python process at
each stage of a run of 50,000 wires, and compares the lists byte for byte.
