// These tests run the real main and the real Python module, with files on a simulated machine.
import unicode
import server/scenarios { start_command }
import ./runs/helpers { all_cut, heading, rejection, run, single_spaced, with_refusals }
import ./runs/model { model_board }

// The layout is in a file named `board`, and the wire list in one named `wires`.
pub fn with_files(board: Str, wires: Str, scene: fn()) {
  scenarios.run(main, autostart: false, files: [("board", board), ("wires", wires)], scene)
}

test "a harness is cut" with scenarios {
  rows = """
    W1,20,A B C,J1,25,J2,30,100+50
    W2,18,B A,S1,0,J1,25,

    """
  stdout = """
    Gauge 20: 1 wire
    Wire  Cut mm  From  To
    W1       910  J1    J2

    Gauge 18: 1 wire
    Wire  Cut mm  From  To
    W2       525  S1    J1

    """
  expect run(model_board, heading + rows) == all_cut(stdout)
}

test "refused wires are named, and the rest are still cut" with scenarios {
  rows = """
    W1,20,A C,J1,0,J2,0,
    W2,20,A B,J1,0,S1,0,
    W3,20,X,J1,0,J1,0,

    """
  stdout = """
    Gauge 20: 1 wire
    Wire  Cut mm  From  To
    W2       500  J1    S1

    Refused: 2 wires
    W1  no segment joins A and C
    W3  node X isn't on the board

    """
  expect run(model_board, heading + rows) == with_refusals(2, stdout)
}

// Here the connectors J1, J2 and J3 are nodes.
const example_board = """
  node J1 0 0
  node B1 600 0
  node J2 1450 0
  node J3 800 350
  segment J1 B1
  segment B1 J2
  segment B1 J3

  """

// This has 11 lines.
const placed_board = example_board + """
  connector J1 J1 25
  connector P2 J2 32
  connector P3 J3 40
  connector S1 B1 0

  """

test "a route that stops short of its connector is refused, and the rest are still cut"
    with scenarios {
  rows = """
    W1,20,J1 B1 J2,J1,25,J2,32,
    W2,20,J1 B1,J1,25,J2,32,
    """
  stdout = """
    Gauge 20: 1 wire
    Wire  Cut mm  From  To
    W1      1510  J1    J2

    Refused: 1 wire
    W2  the route runs from J1 to B1, not from J1 to J2

    """
  expect run(example_board, heading + rows) == with_refusals(1, stdout)
}

test "a route of one node both starts and ends there" with scenarios {
  rows = """
    W1,20,J1,J1,0,J2,0,
    W2,20,J1,J1,25,J1,25,100
    W3,20,J1 B1 J1,J1,25,J1,25,
    W4,20,J1 B1,J1,25,J1,25,
    """
  stdout = """
    Gauge 20: 2 wires
    Wire  Cut mm  From  To
    W2       150  J1    J1
    W3      1250  J1    J1

    Refused: 2 wires
    W1  the route runs from J1 to J1, not from J1 to J2
    W4  the route runs from J1 to B1, not from J1 to J1

    """
  expect run(example_board, heading + rows) == with_refusals(2, stdout)
}

test "a route may be written from either end" with scenarios {
  rows = """
    W1,20,J2 B1 J1,J1,25,J2,32,
    W2,16,J3 B1 J1,J1,25,J3,40,100+50
    """
  stdout = """
    Gauge 20: 1 wire
    Wire  Cut mm  From  To
    W1      1510  J1    J2

    Gauge 16: 1 wire
    Wire  Cut mm  From  To
    W2      1220  J1    J3

    """
  expect run(example_board, heading + rows) == all_cut(stdout)
}

test "any node suits a label, and the wire's other connector is still checked" with scenarios {
  rows = """
    W1,20,J1 B1,J1,25,S1,0,
    W2,20,B1 J1,J1,25,S1,0,
    W3,20,B1 J2,S1,0,S2,1,
    W4,20,J1 B1,J1,25,j2,32,
    W5,20,J2 B1,S1,0,J1,25,
    W6,20,B1 J1 B1,J1,25,S1,0,
    """
  stdout = """
    Gauge 20: 4 wires
    Wire  Cut mm  From  To
    W1       625  J1    S1
    W2       625  J1    S1
    W3       855  S1    S2
    W4       660  J1    j2

    Refused: 2 wires
    W5  the route runs from J2 to B1, not from S1 to J1
    W6  the route runs from B1 to B1, not from J1 to S1

    """
  expect run(example_board, heading + rows) == with_refusals(2, stdout)
}

test "a route must end at its connectors, and not pass through them or go elsewhere"
    with scenarios {
  rows = """
    W1,16,J1 B1 J3,J1,25,J2,32,
    W2,20,J2 B1 J3,J2,32,J3,40,75
    W3,22,J1 B1 J2,J1,25,B1,0,
    W4,20,B1 J2,J1,25,J2,32,
    """
  stdout = """
    Gauge 20: 1 wire
    Wire  Cut mm  From  To
    W2      1405  J2    J3

    Refused: 3 wires
    W1  the route runs from J1 to J3, not from J1 to J2
    W3  the route runs from J1 to J2, not from J1 to B1
    W4  the route runs from B1 to J2, not from J1 to J2

    """
  expect run(example_board, heading + rows) == with_refusals(3, stdout)
}

test "an unknown node or segment outranks a missed connector, which outranks length"
    with scenarios {
  rows = """
    W1,20,J1 B2,J1,25,J2,32,
    W2,20,J2 J3,J1,25,J3,40,
    W3,20,J1 B1,J1,9223372036854775807,J2,32,
    W4,20,J1 B1 J2,J1,9223372036854775807,J2,32,
    """
  stdout = """
    Refused: 4 wires
    W1  node B2 isn't on the board
    W2  no segment joins J2 and J3
    W3  the route runs from J1 to B1, not from J1 to J2
    W4  its length is too large to work out

    """
  expect run(example_board, heading + rows) == with_refusals(4, stdout)
}

test "a typed route must end at the nodes of connectors that have lines" with scenarios {
  rows = """
    W1,20,J1 B1,J1,25,P2,32,
    W2,20,J2 B1 J1,J1,25,P2,32,
    W3,20,J1 B1 J2,S1,0,P2,32,
    W4,20,J2,P2,32,J2,10,
    """
  stdout = """
    Gauge 20: 2 wires
    Wire  Cut mm  From  To
    W2      1510  J1    P2
    W4        45  P2    J2

    Refused: 2 wires
    W1  the route runs from J1 to B1, not from J1 to P2
    W3  the route runs from J1 to J2, not from S1 to P2

    """
  expect run(placed_board, heading + rows) == with_refusals(2, stdout)
}

test "an empty allowance comes from the layout, and is missed only if the route is good"
    with scenarios {
  rows = """
    W1,20,J1 B1,J1,,P2,,
    W2,20,B1 J1,J1,,S1,,
    W3,20,J1 B1,J1,,S7,3,
    W4,20,J1 B1,J1,,S7,,
    W5,20,J1 B1 P2,J1,,P2,,
    W6,20,J2 J3,P2,,P3,,
    W7,20,J1 B1 J2,J1,,J3,,
    """
  stdout = """
    Gauge 20: 2 wires
    Wire  Cut mm  From  To
    W2       625  J1    S1
    W3       630  J1    S7

    Refused: 5 wires
    W1  the route runs from J1 to B1, not from J1 to P2
    W4  connector S7 has no allowance
    W5  node P2 isn't on the board
    W6  no segment joins J2 and J3
    W7  the route runs from J1 to J2, not from J1 to J3

    """
  expect run(placed_board, heading + rows) == with_refusals(5, stdout)
}

test "an allowance never comes from another row, or another connector at the same node"
    with scenarios {
  rows = """
    W1,20,J1 B1 J2,J1,0,J2,32,
    W2,20,J1 B1 J2,J1,,J2,,
    W3,20,J2 B1 J3,J3,,J2,,
    W4,20,J1 B1 J2,J1,9223372036854775807,J2,,
    """
  stdout = """
    Gauge 20: 1 wire
    Wire  Cut mm  From  To
    W1      1485  J1    J2

    Refused: 3 wires
    W2  connector J2 has no allowance
    W3  connector J3 has no allowance
    W4  connector J2 has no allowance

    """
  expect run(placed_board, heading + rows) == with_refusals(3, stdout)
}

test "an empty route is found on the board" with scenarios {
  rows = """
    W1,20,,J1,,P2,,
    W2,16,,J1,,P3,,100+50
    W3,20,,P2,,P3,,75
    W4,20,,S1,,P3,,
    W5,16,,J2,10,B1,1,
    """
  stdout = """
    Gauge 20: 3 wires
    Wire  Cut mm  From  To
    W1      1510  J1    P2
    W3      1405  P2    P3
    W4       445  S1    P3

    Gauge 16: 2 wires
    Wire  Cut mm  From  To
    W2      1220  J1    P3
    W5       865  J2    B1

    """
  expect run(placed_board, heading + rows) == all_cut(stdout)
}

test "an empty route's fault outranks a missing allowance, which outranks length" with scenarios {
  board = example_board + """
    node J9 0 900
    connector J1 J1 25
    connector P2 J2 32
    connector P9 J9 20
    """
  rows = """
    W1,20,,J1,,P2,,
    W2,20,,J1,,j2,32,
    W3,20,,J1,,P9,,
    W4,20,,S1,,S2,,
    W5,20,,J1,,J3,,
    W6,20,,J2,,J3,,
    W7,20,,J9,,J1,,
    W8,20,,J1,9223372036854775807,J3,,
    W9,20,,J1,9223372036854775807,P2,,
    """
  stdout = """
    Gauge 20: 1 wire
    Wire  Cut mm  From  To
    W1      1510  J1    P2

    Refused: 8 wires
    W2  connector j2 isn't on the board
    W3  no route joins J1 and P9
    W4  connector S1 isn't on the board
    W5  connector J3 has no allowance
    W6  connector J2 has no allowance
    W7  no route joins J9 and J1
    W8  connector J3 has no allowance
    W9  its length is too large to work out

    """
  expect run(board, heading + rows) == with_refusals(8, stdout)
}

test "a route that could go either way round a ring is refused until it's typed" with scenarios {
  rows = "W1,20,,J1,,P2,,\nW2,20,J1 B1 J3 J2,J1,,P2,,\nW3,20,,J1,,S1,,\n"
  stdout = """
    Gauge 20: 2 wires
    Wire  Cut mm  From  To
    W2      1800  J1    P2
    W3       625  J1    S1

    Refused: 1 wire
    W1  more than one route joins J1 and P2

    """
  expect run(placed_board + "segment J2 J3", heading + rows) == with_refusals(1, stdout)
}

test "--routes shows a typed route as it was typed, and a found one from `from` to `to`"
    with scenarios {
  board = "connector P2 J2 32\nconnector P4 J2 18\n{example_board}connector J1 J1 25\n"
  rows = """
    W1,20,,P2,,J1,,
    W2,20,J2  B1 J1,J1,,P2,,
    W3,20,J1 B1 J3 B1 J2,J1,,P2,,
    W4,22,,P2,,P4,,100
    W5,22,,J1,0,P2,,
    W6,22,,J1,,P4,60,
    """
  stdout = """
    Gauge 20: 3 wires
    Wire  Cut mm  From  To  Route
    W1      1510  P2    J1  J2 B1 J1
    W2      1510  J1    P2  J2 B1 J1
    W3      2315  J1    P2  J1 B1 J3 B1 J2

    Gauge 22: 3 wires
    Wire  Cut mm  From  To  Route
    W4       150  P2    P4  J2
    W5      1485  J1    P2  J1 B1 J2
    W6      1535  J1    P4  J1 B1 J2

    """
  expect run(board, heading + rows, "--routes board wires") == all_cut(stdout)
}

test "--routes shows the routes that touch a ring, and none for a refused wire" with scenarios {
  board = """
    node J1 0 0
    node B1 600 0
    node B2 900 0
    node B3 900 400
    node J2 1450 0
    node J4 600 -250
    segment J1 B1
    segment B1 J1
    segment B1 B2
    segment B2 B3
    segment B3 B1
    segment B2 J2
    segment B1 J4
    connector J1 J1 25
    connector P2 J2 32
    connector P4 J4 18
    connector S1 B2 0
    """
  rows = """
    W1,20,,J1,,P2,,
    W2,20,J1 B1 B3 B2 J2,J1,,P2,,
    W3,20,,J1,,P4,,
    W4,20,,S1,,P2,,
    W5,20,,S1,,S1,,80
    W6,20,,B3,,S1,,
    """
  stdout = """
    Gauge 20: 4 wires
    Wire  Cut mm  From  To  Route
    W2      2110  J1    P2  J1 B1 B3 B2 J2
    W3       895  J1    P4  J1 B1 J4
    W4       585  S1    P2  B2 J2
    W5        80  S1    S1  B2

    Refused: 2 wires
    W1  more than one route joins J1 and P2
    W6  more than one route joins B3 and S1

    """
  expect run(board, heading + rows, "--routes board wires") == with_refusals(2, stdout)
}

const pin_board = example_board + "connector J1 J1 25\nconnector P2 J2 32\n"

test "a wire goes by its pins' connectors, and shows its pins" with scenarios {
  rows = """
    W1,20,,J1-3,,P2-A,,
    W2,20,,J1,,P2,,
    W3,16,,P2-aa,,J1-12,,100+50
    W4,20,,J1-3,,P2,0,
    """
  stdout = """
    Gauge 20: 3 wires
    Wire  Cut mm  From  To
    W1      1510  J1-3  P2-A
    W2      1510  J1    P2
    W4      1475  J1-3  P2

    Gauge 16: 1 wire
    Wire  Cut mm  From   To
    W3      1660  P2-aa  J1-12

    """
  expect run(pin_board, heading + rows) == all_cut(stdout)
}

test "--routes shows the route between two pins' connectors" with scenarios {
  rows = """
    W1,20,,P2-B,,J3-1,18,
    W2,20,J2 B1 J1,J1-4,,P2-C,,
    W3,22,J1 B1 J3 B1 J2,J1-5,10,P2-shield 2,,
    """
  stdout = """
    Gauge 20: 2 wires
    Wire  Cut mm  From  To    Route
    W1      1305  P2-B  J3-1  J2 B1 J3
    W2      1510  J1-4  P2-C  J2 B1 J1

    Gauge 22: 1 wire
    Wire  Cut mm  From  To           Route
    W3      2300  J1-5  P2-shield 2  J1 B1 J3 B1 J2

    """
  expect run(pin_board, heading + rows, "--routes board wires") == all_cut(stdout)
}

test "a typed route must end at its pins' connectors, unless they're labels" with scenarios {
  rows = """
    W1,20,J1 B1 J2,J1-1,25,P2-A,32,
    W2,20,J1 B1,J1-2,25,P2-B,32,
    W3,20,J1 B1 J2,J1-3,25,J3-7,18,
    W4,20,J1 B1,J1-4,,S1-2,6,
    """
  stdout = """
    Gauge 20: 2 wires
    Wire  Cut mm  From  To
    W1      1510  J1-1  P2-A
    W4       635  J1-4  S1-2

    Refused: 2 wires
    W2  the route runs from J1 to B1, not from J1 to P2
    W3  the route runs from J1 to J2, not from J1 to J3

    """
  expect run(pin_board, heading + rows) == with_refusals(2, stdout)
}

test "a refusal names the connectors without their pins" with scenarios {
  board = pin_board + """
    node B2 1000 200
    node J4 0 900
    node J5 1000 600
    segment J3 B2
    segment J3 J5
    segment B2 J5
    connector P9 J4 10
    connector P5 J5 10
    """
  rows = """
    W1,20,,J1-1,,P2-A,,
    W2,20,,J1-2,,j2-B,30,
    W3,20,,J1-3,,J3-1,,
    W4,20,,J1-4,,P9-1,,
    W5,20,,P5-1,,J1-5,,
    """
  stdout = """
    Gauge 20: 1 wire
    Wire  Cut mm  From  To
    W1      1510  J1-1  P2-A

    Refused: 4 wires
    W2  connector j2 isn't on the board
    W3  connector J3 has no allowance
    W4  no route joins J1 and P9
    W5  more than one route joins P5 and J1

    """
  expect run(board, heading + rows) == with_refusals(4, stdout)
}

test "a wire between two pins of one connector is a jumper" with scenarios {
  rows = """
    W1,22,,P2-A,,P2-B,,
    W2,22,J1,J1-1,,J1-2,,40
    W3,22,J1 B1,J1-1,,J1-3,,
    """
  stdout = """
    Gauge 22: 2 wires
    Wire  Cut mm  From  To    Route
    W1        65  P2-A  P2-B  J2
    W2        90  J1-1  J1-2  J1

    Refused: 1 wire
    W3  the route runs from J1 to B1, not from J1 to J1

    """
  expect run(pin_board, heading + rows, "--routes board wires") == with_refusals(1, stdout)
}

test "only `from` and `to` take a pin" with scenarios {
  rows = """
    W-1,20,, J1-3 ,,P2-A,,
    W-2,20,,J1-,,P2,,
    W-3,20,,J1,,-3,,
    W-4,20,,J1-3-4,,P2,,
    W-5,20,J1-3 B1 J2,J1-3,,P2-A,,
    """
  stdout = """
    Gauge 20: 3 wires
    Wire  Cut mm  From    To
    W-1     1510  J1-3    P2-A
    W-2     1510  J1-     P2
    W-4     1510  J1-3-4  P2

    Refused: 2 wires
    W-3  connector -3 isn't on the board
    W-5  node J1-3 isn't on the board

    """
  expect run(pin_board, heading + rows) == with_refusals(2, stdout)
}

test "a typed route that misses a connector with a hyphen in its name is never cut" with scenarios {
  board = pin_board + """
    node K-1 0 100
    segment J1 K-1
    connector P-2 J2 32
    connector P-1 J1 10
    """
  rows = """
    W1,20,J1 B1,J1,25,P-2,32,
    W2,20,J1 B1,K-1,5,S1-2,0,
    W3,20,J1 B1,J1-3,,P-1,10,
    W4,20,J2 B1 J1,J1-3,,P-2,32,
    W5,20,,J1,,P-2-A,,
    W6,20,,J1,,P-2,,
    W7,20,J1 B1 J2,J1,,P-2,,
    """
  stdout = """
    Gauge 20: 4 wires
    Wire  Cut mm  From  To
    W4      1510  J1-3  P-2
    W5      1510  J1    P-2-A
    W6      1510  J1    P-2
    W7      1510  J1    P-2

    Refused: 3 wires
    W1  the route runs from J1 to B1, not from J1 to P-2
    W2  the route runs from J1 to B1, not from K-1 to S1
    W3  the route runs from J1 to B1, not from J1 to P-1

    """
  expect run(board, heading + rows) == with_refusals(3, stdout)
}

test "a cell that could mean two connectors is only cut if it makes no difference" with scenarios {
  board = pin_board + """
    connector P2-A J3 32
    connector P2-B J2 60
    connector P2-C J2 32
    """
  rows = """
    W1,20,,J1,,P2-A,32,
    W2,20,J1 B1 J2,J1,,P2-A,32,
    W3,20,,P2-B,,P2-A,,
    W4,20,,J1,,P2-B,32,
    W5,20,,J1,,P2-C,,
    W6,20,,J1,,P2-A-1,,
    W7,20,,J1,,P2-D,,
    """
  stdout = """
    Gauge 20: 4 wires
    Wire  Cut mm  From  To
    W4      1510  J1    P2-B
    W5      1510  J1    P2-C
    W6      1065  J1    P2-A-1
    W7      1510  J1    P2-D

    Refused: 3 wires
    W1  P2-A is both a name on the board and a pin of P2
    W2  P2-A is both a name on the board and a pin of P2
    W3  P2-B is both a name on the board and a pin of P2

    """
  expect run(board, heading + rows) == with_refusals(3, stdout)
}

test "a pin may be empty or have hyphens" with scenarios {
  rows = """
    W1,20,J1 B1,J1,,P2-V-,32,
    W2,20,J1 B1,J1,,P2-SH-1,32,
    W3,20,J1 B1,J1,,P2-,32,
    W4,20,,J1--12V,,P2-V-,,
    W5,20,J2 B1 J1,J1 - 3 - 4,,P2-SH-1,,100
    W6,20,J1 B1,J1,,P20-V-,32,
    W7,20,,J1,,S1-2-3,6,
    """
  stdout = """
    Gauge 20: 3 wires
    Wire  Cut mm  From        To
    W4      1510  J1--12V     P2-V-
    W5      1610  J1 - 3 - 4  P2-SH-1
    W6       660  J1          P20-V-

    Refused: 4 wires
    W1  the route runs from J1 to B1, not from J1 to P2
    W2  the route runs from J1 to B1, not from J1 to P2
    W3  the route runs from J1 to B1, not from J1 to P2
    W7  connector S1-2 isn't on the board

    """
  expect run(pin_board, heading + rows) == with_refusals(4, stdout)
}

test "a name with a hyphen needs no pin" with scenarios {
  board = pin_board + """
    connector TB-1 J3 15
    node J-4 600 -250
    segment B1 J-4
    """
  rows = """
    W1,20,,J1,,TB-1,,
    W2,20,J1 B1 J3,J1,,TB-1,,
    W3,20,,TB - 1,,P2-A,,
    W4,20,,J1,,TB-1-V-,,
    W5,20,,J1,,J-4,18,
    W6,20,J1 B1,J1,,TB - 1,15,
    W7,20,,J1,,J-4,,
    W8,20,,J1,,TB-12,15,
    """
  stdout = """
    Gauge 20: 5 wires
    Wire  Cut mm  From    To       Route
    W1      1045  J1      TB-1     J1 B1 J3
    W2      1045  J1      TB-1     J1 B1 J3
    W3      1305  TB - 1  P2-A     J3 B1 J2
    W4      1045  J1      TB-1-V-  J1 B1 J3
    W5       895  J1      J-4      J1 B1 J-4

    Refused: 3 wires
    W6  the route runs from J1 to B1, not from J1 to TB-1
    W7  connector J-4 has no allowance
    W8  connector TB isn't on the board

    """
  expect run(board, heading + rows, "--routes board wires") == with_refusals(3, stdout)
}

test "a cell that means two nodes is refused first, however it's spaced" with scenarios {
  board = pin_board + """
    connector J1-A J2 40
    connector P3 J3 40
    connector P3-B J2 40
    """
  rows = """
    W1,20,,J1 - A,,P3,,
    W2,20,J2 B1 J3,J1-A,,P3,,
    W3,20,J2 X9,P3-B,,J1-A,,
    W4,20,,J1-A-1,,P3,,
    W5,20,,J1 - A - 1,,P3,,
    W6,20,,J1-a,,P3,,
    """
  stdout = """
    Gauge 20: 3 wires
    Wire  Cut mm  From        To
    W4      1335  J1-A-1      P3
    W5      1335  J1 - A - 1  P3
    W6      1070  J1-a        P3

    Refused: 3 wires
    W1  J1-A is both a name on the board and a pin of J1
    W2  J1-A is both a name on the board and a pin of J1
    W3  P3-B is both a name on the board and a pin of P3

    """
  expect run(board, heading + rows) == with_refusals(3, stdout)
}

test "a cell that means two allowances is only refused if the wire needs one" with scenarios {
  board = pin_board + """
    connector P2-A J2 32
    connector P2-B J2 60
    connector J3-A J3 40
    """
  rows = """
    W1,20,,J1,,P2-A,,
    W2,20,,J1,,P2-B,,
    W3,20,,J1,,P2-B,60,
    W4,20,,J1,,P2-B-1,,
    W5,20,,J1,,J3-A,,
    W6,20,J1 B1,J1,,P2-A,,
    """
  stdout = """
    Gauge 20: 4 wires
    Wire  Cut mm  From  To
    W1      1510  J1    P2-A
    W3      1535  J1    P2-B
    W4      1535  J1    P2-B-1
    W5      1070  J1    J3-A

    Refused: 2 wires
    W2  P2-B is both a name on the board and a pin of P2
    W6  the route runs from J1 to B1, not from J1 to P2-A

    """
  expect run(board, heading + rows) == with_refusals(2, stdout)
}

// What comes between the hyphens of a name or a pin.
table Part | text: Str {
  letters  | "TB"
  digit    | "1"
  accented | "Ø"
  empty    | ""
}

table Hyphen | text: Str {
  tight      | "-"
  spaced     | " - "
  before     | "\u{a0}-"
  after      | "-\u{2003} "
}

test "a cell that only one name fits means that connector, whatever its hyphens and pin" (
  first: Part,
  rest: List<(Hyphen, Part)>,
  pin: List<(Hyphen, Part)>,
  is_node: Bool,
) with scenarios {
  name = first.text + rest.map(((_, part)) => "-{part.text}").join("")
  if name.is_empty() { return }

  cell = first.text + (rest + pin).map(((hyphen, part)) => "{hyphen.text}{part.text}").join("")
  (board, node) = if is_node {
    (example_board.replace("J2", name), name)
  } else {
    (example_board + "connector {name} J2 0", "J2")
  }

  rows = """
    W1,20,,J1,25,{cell},32,
    W2,20,{node} B1 J1,{cell},32,J1,25,
    W3,20,J1 B1,J1,25,{cell},32,
    W4,20,J1 B1,{cell},32,J1,25,
    """
  typed = unicode.trim(cell)
  expect single_spaced(run(board, heading + rows).stdout) == single_spaced("""
    Gauge 20: 2 wires
    Wire  Cut mm  From    To
    W1      1510  J1      {typed}
    W2      1510  {typed}  J1

    Refused: 2 wires
    W3  the route runs from J1 to B1, not from J1 to {name}
    W4  the route runs from J1 to B1, not from {name} to J1

    """)
}

// Unicode's white space, apart from the two characters that end a line.
const spaces = "\t\u{b}\u{c} \u{85}\u{a0}\u{1680}\u{2000}\u{2001}\u{2002}\u{2003}\u{2004}\u{2005}"
  + "\u{2006}\u{2007}\u{2008}\u{2009}\u{200a}\u{2028}\u{2029}\u{202f}\u{205f}\u{3000}"

// Puts this space in place of each plain one, and around every line and cell.
fn spaced(text: Str, space: Char) -> Text {
  text.lines().map(line => " {line.replace(",", " , ")} \n".replace(" ", "{space}")).join("")
}

test "the kind of space in either file makes no difference" with scenarios {
  space = each(spaces.char_list())
  rows = "W1,20,A B C,J1,25,J2,30,100 + 50\n,,,,,,,\nW2,20,B A,S1,0,J1,25,\nW3,20,A X,J1,0,J2,0,\n"
  plain = run(model_board, heading + rows)
  expect plain.stderr == "cutlist: refused 1 wire\n"
  expect run(spaced("# A comment.\n\n" + model_board, space), spaced(heading + rows, space))
    == plain
}

test "a mistake in either file leaves no list" with scenarios {
  rows = """
    W1,20,A B,J1,0,S1,0,
    W2,,A B,J1,0,S1,0,

    """
  expect run(model_board, heading + rows) == rejection("wires: line 3: gauge is empty")
  expect run(model_board, heading + rows, "board lost") == rejection("lost: no such file or folder")
  expect run(model_board, heading + rows, "lost wires") == rejection("lost: no such file or folder")
}

const hidden_row = "7 or more commas and a line break are in quotes, which could hide a row"

test "ditto marks that would hide a wire leave no list" with scenarios {
  notes = """
    wire,gauge,route,from,from_allowance,to,to_allowance,loops,note
    W1,20,,J1,,P2,,,twist
    W2,20,,J1,,P2,,,"
    W3,20,,J1,,P2,,,"

    """
  gauges = """
    W1,20,,J1,,P2,,
    W4,20,,J1,,P2,,50
    W2,",,J1,,P2,,100
    W3,",,J1,,B1,0,

    """
  expect run(pin_board, notes) == rejection("wires: line 3: {hidden_row}")
  expect run(pin_board, heading + gauges) == rejection("wires: line 4: {hidden_row}")
}

test "a comma that spills a loop past the last heading leaves no list" with scenarios {
  text = heading.trim() + ",\nW1,20,,J1,,P2,,,\nW2,20,,J1,,P2,,100,50\n"
  expect run(pin_board, text)
    == rejection("wires: line 3: there's a filled cell to the right of the last heading")
}

test "other commas, line breaks and untitled columns are still read" with scenarios {
  text = ",{heading.trim()},note,\n"
    + "1,W1,20,,J1,,P2,,,\"twist with W2, W3, W4,\nW5, W6, W7, W8\",\n"
    + "2,W2,20,,J1,,P2,,100+50,\"a,b,c,d,e,f,g,h\", \n"
    + "3,W3,20,\"J1 B1\nJ2\",J1,,P2,,1,200,\n"
  stdout = """
    Gauge 20: 3 wires
    Wire  Cut mm  From  To
    W1      1510  J1    P2
    W2      1660  J1    P2
    W3      1510  J1    P2

    """
  expect run(pin_board, text) == all_cut(stdout)
}

test "a mistake in a connector's line leaves no list" with scenarios {
  wires = heading + "W1,20,J1 B1 J2,J1,25,J2,32,\n"
  expect run(placed_board + "connector P2 J2 32\n", wires)
    == rejection("board: line 12: connector P2 already has a line")
  expect run(example_board + "connector J1 J1 25\nconnector J2 J3 32\n", wires)
    == rejection("board: line 9: connector J2 is named after a node, so it can't sit at J3")
}

test "the layout is checked even if there are no wires" with scenarios {
  expect run(model_board, heading) == all_cut("")
  expect run("segment A B", heading) == rejection("board: line 1: node A isn't on the board")
}

test "a list that can't be printed is a failure" with scenarios {
  with_files(model_board, heading + "W1,20,A B,J1,0,S1,0,\n", () => {
    process = start_command("board wires")
    process.close_output()
    expect process.wait_for_exit(1m) == 3
  })
}

test "a command line without both files is rejected" with scenarios {
  expect run(model_board, heading, "board")
    == rejection("too few arguments for LAYOUT WIRES: expected 2 (see --help)")
}
