// Worked examples of routes that the planner typed, and of where they must end.
import server/scenarios
import ./boards { example_board, placed_board }
import ./helpers { all_cut, heading, run, with_refusals }

test "a route that stops short of its connector is refused, and the rest are still cut"
    with scenarios {
  rows = """
    W1,20,J1 B1 J2,J1,25,J2,32,
    W2,20,J1 B1,J1,25,J2,32,
    """
  stdout = """
    Gauge 20: 1 wire
    Wire  Cut mm  From  To
    W1      1510  J1    J2

    Refused: 1 wire
    W2  the route runs from J1 to B1, not from J1 to J2

    """
  expect run(example_board, heading + rows) == with_refusals(1, stdout)
}

test "a route of one node both starts and ends there" with scenarios {
  rows = """
    W1,20,J1,J1,0,J2,0,
    W2,20,J1,J1,25,J1,25,100
    W3,20,J1 B1 J1,J1,25,J1,25,
    W4,20,J1 B1,J1,25,J1,25,
    """
  stdout = """
    Gauge 20: 2 wires
    Wire  Cut mm  From  To
    W2       150  J1    J1
    W3      1250  J1    J1

    Refused: 2 wires
    W1  the route runs from J1 to J1, not from J1 to J2
    W4  the route runs from J1 to B1, not from J1 to J1

    """
  expect run(example_board, heading + rows) == with_refusals(2, stdout)
}

test "a route may be written from either end" with scenarios {
  rows = """
    W1,20,J2 B1 J1,J1,25,J2,32,
    W2,16,J3 B1 J1,J1,25,J3,40,100+50
    """
  stdout = """
    Gauge 20: 1 wire
    Wire  Cut mm  From  To
    W1      1510  J1    J2

    Gauge 16: 1 wire
    Wire  Cut mm  From  To
    W2      1220  J1    J3

    """
  expect run(example_board, heading + rows) == all_cut(stdout)
}

test "any node suits a label, and the wire's other connector is still checked" with scenarios {
  rows = """
    W1,20,J1 B1,J1,25,S1,0,
    W2,20,B1 J1,J1,25,S1,0,
    W3,20,B1 J2,S1,0,S2,1,
    W4,20,J1 B1,J1,25,j2,32,
    W5,20,J2 B1,S1,0,J1,25,
    W6,20,B1 J1 B1,J1,25,S1,0,
    """
  stdout = """
    Gauge 20: 4 wires
    Wire  Cut mm  From  To
    W1       625  J1    S1
    W2       625  J1    S1
    W3       855  S1    S2
    W4       660  J1    j2

    Refused: 2 wires
    W5  the route runs from J2 to B1, not from S1 to J1
    W6  the route runs from B1 to B1, not from J1 to S1

    """
  expect run(example_board, heading + rows) == with_refusals(2, stdout)
}

test "a route must end at its connectors, and not pass through them or go elsewhere"
    with scenarios {
  rows = """
    W1,16,J1 B1 J3,J1,25,J2,32,
    W2,20,J2 B1 J3,J2,32,J3,40,75
    W3,22,J1 B1 J2,J1,25,B1,0,
    W4,20,B1 J2,J1,25,J2,32,
    """
  stdout = """
    Gauge 20: 1 wire
    Wire  Cut mm  From  To
    W2      1405  J2    J3

    Refused: 3 wires
    W1  the route runs from J1 to J3, not from J1 to J2
    W3  the route runs from J1 to J2, not from J1 to B1
    W4  the route runs from B1 to J2, not from J1 to J2

    """
  expect run(example_board, heading + rows) == with_refusals(3, stdout)
}

test "a typed route must end at the nodes of connectors that have lines" with scenarios {
  rows = """
    W1,20,J1 B1,J1,25,P2,32,
    W2,20,J2 B1 J1,J1,25,P2,32,
    W3,20,J1 B1 J2,S1,0,P2,32,
    W4,20,J2,P2,32,J2,10,
    """
  stdout = """
    Gauge 20: 2 wires
    Wire  Cut mm  From  To
    W2      1510  J1    P2
    W4        45  P2    J2

    Refused: 2 wires
    W1  the route runs from J1 to B1, not from J1 to P2
    W3  the route runs from J1 to J2, not from S1 to P2

    """
  expect run(placed_board, heading + rows) == with_refusals(2, stdout)
}

test "an unknown node or segment outranks a missed connector, which outranks length"
    with scenarios {
  rows = """
    W1,20,J1 B2,J1,25,J2,32,
    W2,20,J2 J3,J1,25,J3,40,
    W3,20,J1 B1,J1,9223372036854775807,J2,32,
    W4,20,J1 B1 J2,J1,9223372036854775807,J2,32,
    """
  stdout = """
    Refused: 4 wires
    W1  node B2 isn't on the board
    W2  no segment joins J2 and J3
    W3  the route runs from J1 to B1, not from J1 to J2
    W4  its length is too large to work out

    """
  expect run(example_board, heading + rows) == with_refusals(4, stdout)
}
