// Worked examples of cells that are both a name on the board and a pin of another.
import server/scenarios
import ./boards { harness_board, pin_board }
import ./helpers { heading, run, with_refusals }

test "a cell that could mean two connectors is only cut if it makes no difference" with scenarios {
  board = pin_board + """
    connector P2-A J3 32
    connector P2-B J2 60
    connector P2-C J2 32
    """
  rows = """
    W1,20,,J1,,P2-A,32,
    W2,20,J1 B1 J2,J1,,P2-A,32,
    W3,20,,P2-B,,P2-A,,
    W4,20,,J1,,P2-B,32,
    W5,20,,J1,,P2-C,,
    W6,20,,J1,,P2-A-1,,
    W7,20,,J1,,P2-D,,
    """
  stdout = """
    Gauge 20: 4 wires
    Wire  Cut mm  From  To
    W4      1510  J1    P2-B
    W5      1510  J1    P2-C
    W6      1065  J1    P2-A-1
    W7      1510  J1    P2-D

    Refused: 3 wires
    W1  P2-A is both a name on the board and a pin of P2
    W2  P2-A is both a name on the board and a pin of P2
    W3  P2-B is both a name on the board and a pin of P2

    """
  expect run(board, heading + rows) == with_refusals(3, stdout)
}

test "a cell that means two nodes is refused first, however it's spaced" with scenarios {
  board = pin_board + """
    connector J1-A J2 40
    connector P3 J3 40
    connector P3-B J2 40
    """
  rows = """
    W1,20,,J1 - A,,P3,,
    W2,20,J2 B1 J3,J1-A,,P3,,
    W3,20,J2 X9,P3-B,,J1-A,,
    W4,20,,J1-A-1,,P3,,
    W5,20,,J1 - A - 1,,P3,,
    W6,20,,J1-a,,P3,,
    """
  stdout = """
    Gauge 20: 3 wires
    Wire  Cut mm  From        To
    W4      1335  J1-A-1      P3
    W5      1335  J1 - A - 1  P3
    W6      1070  J1-a        P3

    Refused: 3 wires
    W1  J1-A is both a name on the board and a pin of J1
    W2  J1-A is both a name on the board and a pin of J1
    W3  P3-B is both a name on the board and a pin of P3

    """
  expect run(board, heading + rows) == with_refusals(3, stdout)
}

test "a cell that means two allowances is only refused if the wire needs one" with scenarios {
  board = pin_board + """
    connector P2-A J2 32
    connector P2-B J2 60
    connector J3-A J3 40
    """
  rows = """
    W1,20,,J1,,P2-A,,
    W2,20,,J1,,P2-B,,
    W3,20,,J1,,P2-B,60,
    W4,20,,J1,,P2-B-1,,
    W5,20,,J1,,J3-A,,
    W6,20,J1 B1,J1,,P2-A,,
    """
  stdout = """
    Gauge 20: 4 wires
    Wire  Cut mm  From  To
    W1      1510  J1    P2-A
    W3      1535  J1    P2-B
    W4      1535  J1    P2-B-1
    W5      1070  J1    J3-A

    Refused: 2 wires
    W2  P2-B is both a name on the board and a pin of P2
    W6  the route runs from J1 to B1, not from J1 to P2-A

    """
  expect run(board, heading + rows) == with_refusals(2, stdout)
}

test "two meanings outrank a label or a length, and a whole name takes only its own allowance"
    with scenarios {
  board = harness_board + """
    connector J1-A J2 40
    connector J1-A-1 J2 40
    node K-1 600 -250
    segment B1 K-1
    connector K K-1 12

    """
  rows = """
    W1,20,,J1-A-1,,P3,,
    W2,20,,J1,,K-1,,
    W3,20,,J1,,K-1,18,
    W4,20,,J1,,K-2,,
    W5,20,,S9,,J1-A,,
    W6,22,J1 B1 J2,J1,9223372036854775807,J1-A,,

    """
  stdout = """
    Gauge 20: 3 wires
    Wire  Cut mm  From    To   Route
    W1      1335  J1-A-1  P3   J2 B1 J3
    W3       895  J1      K-1  J1 B1 K-1
    W4       890  J1      K-2  J1 B1 K-1

    Refused: 3 wires
    W2  connector K-1 has no allowance
    W5  J1-A is both a name on the board and a pin of J1
    W6  J1-A is both a name on the board and a pin of J1

    """
  expect run(board, heading + rows, "--routes board wires") == with_refusals(3, stdout)
}
