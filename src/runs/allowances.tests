// Worked examples of allowances that are left to the layout.
import server/scenarios
import ./boards { placed_board }
import ./helpers { heading, run, with_refusals }

test "an empty allowance comes from the layout, and is missed only if the route is good"
    with scenarios {
  rows = """
    W1,20,J1 B1,J1,,P2,,
    W2,20,B1 J1,J1,,S1,,
    W3,20,J1 B1,J1,,S7,3,
    W4,20,J1 B1,J1,,S7,,
    W5,20,J1 B1 P2,J1,,P2,,
    W6,20,J2 J3,P2,,P3,,
    W7,20,J1 B1 J2,J1,,J3,,
    """
  stdout = """
    Gauge 20: 2 wires
    Wire  Cut mm  From  To
    W2       625  J1    S1
    W3       630  J1    S7

    Refused: 5 wires
    W1  the route runs from J1 to B1, not from J1 to P2
    W4  connector S7 has no allowance
    W5  node P2 isn't on the board
    W6  no segment joins J2 and J3
    W7  the route runs from J1 to J2, not from J1 to J3

    """
  expect run(placed_board, heading + rows) == with_refusals(5, stdout)
}

test "an allowance never comes from another row, or another connector at the same node"
    with scenarios {
  rows = """
    W1,20,J1 B1 J2,J1,0,J2,32,
    W2,20,J1 B1 J2,J1,,J2,,
    W3,20,J2 B1 J3,J3,,J2,,
    W4,20,J1 B1 J2,J1,9223372036854775807,J2,,
    """
  stdout = """
    Gauge 20: 1 wire
    Wire  Cut mm  From  To
    W1      1485  J1    J2

    Refused: 3 wires
    W2  connector J2 has no allowance
    W3  connector J3 has no allowance
    W4  connector J2 has no allowance

    """
  expect run(placed_board, heading + rows) == with_refusals(3, stdout)
}
