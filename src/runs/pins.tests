// Worked examples of pins, and of names that have hyphens themselves.
import unicode
import server/scenarios
import ./boards { example_board, pin_board }
import ./helpers { all_cut, heading, run, single_spaced, with_refusals }

test "a wire goes by its pins' connectors, and shows its pins" with scenarios {
  rows = """
    W1,20,,J1-3,,P2-A,,
    W2,20,,J1,,P2,,
    W3,16,,P2-aa,,J1-12,,100+50
    W4,20,,J1-3,,P2,0,
    """
  stdout = """
    Gauge 20: 3 wires
    Wire  Cut mm  From  To
    W1      1510  J1-3  P2-A
    W2      1510  J1    P2
    W4      1475  J1-3  P2

    Gauge 16: 1 wire
    Wire  Cut mm  From   To
    W3      1660  P2-aa  J1-12

    """
  expect run(pin_board, heading + rows) == all_cut(stdout)
}

test "--routes shows the route between two pins' connectors" with scenarios {
  rows = """
    W1,20,,P2-B,,J3-1,18,
    W2,20,J2 B1 J1,J1-4,,P2-C,,
    W3,22,J1 B1 J3 B1 J2,J1-5,10,P2-shield 2,,
    """
  stdout = """
    Gauge 20: 2 wires
    Wire  Cut mm  From  To    Route
    W1      1305  P2-B  J3-1  J2 B1 J3
    W2      1510  J1-4  P2-C  J2 B1 J1

    Gauge 22: 1 wire
    Wire  Cut mm  From  To           Route
    W3      2300  J1-5  P2-shield 2  J1 B1 J3 B1 J2

    """
  expect run(pin_board, heading + rows, "--routes board wires") == all_cut(stdout)
}

test "a typed route must end at its pins' connectors, unless they're labels" with scenarios {
  rows = """
    W1,20,J1 B1 J2,J1-1,25,P2-A,32,
    W2,20,J1 B1,J1-2,25,P2-B,32,
    W3,20,J1 B1 J2,J1-3,25,J3-7,18,
    W4,20,J1 B1,J1-4,,S1-2,6,
    """
  stdout = """
    Gauge 20: 2 wires
    Wire  Cut mm  From  To
    W1      1510  J1-1  P2-A
    W4       635  J1-4  S1-2

    Refused: 2 wires
    W2  the route runs from J1 to B1, not from J1 to P2
    W3  the route runs from J1 to J2, not from J1 to J3

    """
  expect run(pin_board, heading + rows) == with_refusals(2, stdout)
}

test "a refusal names the connectors without their pins" with scenarios {
  board = pin_board + """
    node B2 1000 200
    node J4 0 900
    node J5 1000 600
    segment J3 B2
    segment J3 J5
    segment B2 J5
    connector P9 J4 10
    connector P5 J5 10
    """
  rows = """
    W1,20,,J1-1,,P2-A,,
    W2,20,,J1-2,,j2-B,30,
    W3,20,,J1-3,,J3-1,,
    W4,20,,J1-4,,P9-1,,
    W5,20,,P5-1,,J1-5,,
    """
  stdout = """
    Gauge 20: 1 wire
    Wire  Cut mm  From  To
    W1      1510  J1-1  P2-A

    Refused: 4 wires
    W2  connector j2 isn't on the board
    W3  connector J3 has no allowance
    W4  no route joins J1 and P9
    W5  more than one route joins P5 and J1

    """
  expect run(board, heading + rows) == with_refusals(4, stdout)
}

test "a wire between two pins of one connector is a jumper" with scenarios {
  rows = """
    W1,22,,P2-A,,P2-B,,
    W2,22,J1,J1-1,,J1-2,,40
    W3,22,J1 B1,J1-1,,J1-3,,
    """
  stdout = """
    Gauge 22: 2 wires
    Wire  Cut mm  From  To    Route
    W1        65  P2-A  P2-B  J2
    W2        90  J1-1  J1-2  J1

    Refused: 1 wire
    W3  the route runs from J1 to B1, not from J1 to J1

    """
  expect run(pin_board, heading + rows, "--routes board wires") == with_refusals(1, stdout)
}

test "only `from` and `to` take a pin" with scenarios {
  rows = """
    W-1,20,, J1-3 ,,P2-A,,
    W-2,20,,J1-,,P2,,
    W-3,20,,J1,,-3,,
    W-4,20,,J1-3-4,,P2,,
    W-5,20,J1-3 B1 J2,J1-3,,P2-A,,
    """
  stdout = """
    Gauge 20: 3 wires
    Wire  Cut mm  From    To
    W-1     1510  J1-3    P2-A
    W-2     1510  J1-     P2
    W-4     1510  J1-3-4  P2

    Refused: 2 wires
    W-3  connector -3 isn't on the board
    W-5  node J1-3 isn't on the board

    """
  expect run(pin_board, heading + rows) == with_refusals(2, stdout)
}

test "a pin may be empty or have hyphens" with scenarios {
  rows = """
    W1,20,J1 B1,J1,,P2-V-,32,
    W2,20,J1 B1,J1,,P2-SH-1,32,
    W3,20,J1 B1,J1,,P2-,32,
    W4,20,,J1--12V,,P2-V-,,
    W5,20,J2 B1 J1,J1 - 3 - 4,,P2-SH-1,,100
    W6,20,J1 B1,J1,,P20-V-,32,
    W7,20,,J1,,S1-2-3,6,
    """
  stdout = """
    Gauge 20: 3 wires
    Wire  Cut mm  From        To
    W4      1510  J1--12V     P2-V-
    W5      1610  J1 - 3 - 4  P2-SH-1
    W6       660  J1          P20-V-

    Refused: 4 wires
    W1  the route runs from J1 to B1, not from J1 to P2
    W2  the route runs from J1 to B1, not from J1 to P2
    W3  the route runs from J1 to B1, not from J1 to P2
    W7  connector S1-2 isn't on the board

    """
  expect run(pin_board, heading + rows) == with_refusals(4, stdout)
}

test "a name with a hyphen needs no pin" with scenarios {
  board = pin_board + """
    connector TB-1 J3 15
    node J-4 600 -250
    segment B1 J-4
    """
  rows = """
    W1,20,,J1,,TB-1,,
    W2,20,J1 B1 J3,J1,,TB-1,,
    W3,20,,TB - 1,,P2-A,,
    W4,20,,J1,,TB-1-V-,,
    W5,20,,J1,,J-4,18,
    W6,20,J1 B1,J1,,TB - 1,15,
    W7,20,,J1,,J-4,,
    W8,20,,J1,,TB-12,15,
    """
  stdout = """
    Gauge 20: 5 wires
    Wire  Cut mm  From    To       Route
    W1      1045  J1      TB-1     J1 B1 J3
    W2      1045  J1      TB-1     J1 B1 J3
    W3      1305  TB - 1  P2-A     J3 B1 J2
    W4      1045  J1      TB-1-V-  J1 B1 J3
    W5       895  J1      J-4      J1 B1 J-4

    Refused: 3 wires
    W6  the route runs from J1 to B1, not from J1 to TB-1
    W7  connector J-4 has no allowance
    W8  connector TB isn't on the board

    """
  expect run(board, heading + rows, "--routes board wires") == with_refusals(3, stdout)
}

test "a typed route that misses a connector with a hyphen in its name is never cut" with scenarios {
  board = pin_board + """
    node K-1 0 100
    segment J1 K-1
    connector P-2 J2 32
    connector P-1 J1 10
    """
  rows = """
    W1,20,J1 B1,J1,25,P-2,32,
    W2,20,J1 B1,K-1,5,S1-2,0,
    W3,20,J1 B1,J1-3,,P-1,10,
    W4,20,J2 B1 J1,J1-3,,P-2,32,
    W5,20,,J1,,P-2-A,,
    W6,20,,J1,,P-2,,
    W7,20,J1 B1 J2,J1,,P-2,,
    """
  stdout = """
    Gauge 20: 4 wires
    Wire  Cut mm  From  To
    W4      1510  J1-3  P-2
    W5      1510  J1    P-2-A
    W6      1510  J1    P-2
    W7      1510  J1    P-2

    Refused: 3 wires
    W1  the route runs from J1 to B1, not from J1 to P-2
    W2  the route runs from J1 to B1, not from K-1 to S1
    W3  the route runs from J1 to B1, not from J1 to P-1

    """
  expect run(board, heading + rows) == with_refusals(3, stdout)
}

// What comes between the hyphens of a name or a pin.
table Part | text: Str {
  letters  | "TB"
  digit    | "1"
  accented | "Ø"
  empty    | ""
}

table Hyphen | text: Str {
  tight      | "-"
  spaced     | " - "
  before     | "\u{a0}-"
  after      | "-\u{2003} "
}

test "a cell that only one name fits means that connector, whatever its hyphens and pin" (
  first: Part,
  rest: List<(Hyphen, Part)>,
  pin: List<(Hyphen, Part)>,
  is_node: Bool,
) with scenarios {
  name = first.text + rest.map(((_, part)) => "-{part.text}").join("")
  if name.is_empty() { return }

  cell = first.text + (rest + pin).map(((hyphen, part)) => "{hyphen.text}{part.text}").join("")
  (board, node) = if is_node {
    (example_board.replace("J2", name), name)
  } else {
    (example_board + "connector {name} J2 0", "J2")
  }

  rows = """
    W1,20,,J1,25,{cell},32,
    W2,20,{node} B1 J1,{cell},32,J1,25,
    W3,20,J1 B1,J1,25,{cell},32,
    W4,20,J1 B1,{cell},32,J1,25,
    """
  typed = unicode.trim(cell)
  expect single_spaced(run(board, heading + rows).stdout) == single_spaced("""
    Gauge 20: 2 wires
    Wire  Cut mm  From    To
    W1      1510  J1      {typed}
    W2      1510  {typed}  J1

    Refused: 2 wires
    W3  the route runs from J1 to B1, not from J1 to {name}
    W4  the route runs from J1 to B1, not from {name} to J1

    """)
}
