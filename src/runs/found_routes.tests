// Worked examples of empty routes, and of what --routes shows.
import server/scenarios
import ./boards { example_board, harness_board, placed_board }
import ./helpers { all_cut, heading, run, with_refusals }

test "an empty route is found on the board" with scenarios {
  rows = """
    W1,20,,J1,,P2,,
    W2,16,,J1,,P3,,100+50
    W3,20,,P2,,P3,,75
    W4,20,,S1,,P3,,
    W5,16,,J2,10,B1,1,
    """
  stdout = """
    Gauge 20: 3 wires
    Wire  Cut mm  From  To
    W1      1510  J1    P2
    W3      1405  P2    P3
    W4       445  S1    P3

    Gauge 16: 2 wires
    Wire  Cut mm  From  To
    W2      1220  J1    P3
    W5       865  J2    B1

    """
  expect run(placed_board, heading + rows) == all_cut(stdout)
}

test "an empty route's fault outranks a missing allowance, which outranks length" with scenarios {
  board = example_board + """
    node J9 0 900
    connector J1 J1 25
    connector P2 J2 32
    connector P9 J9 20
    """
  rows = """
    W1,20,,J1,,P2,,
    W2,20,,J1,,j2,32,
    W3,20,,J1,,P9,,
    W4,20,,S1,,S2,,
    W5,20,,J1,,J3,,
    W6,20,,J2,,J3,,
    W7,20,,J9,,J1,,
    W8,20,,J1,9223372036854775807,J3,,
    W9,20,,J1,9223372036854775807,P2,,
    """
  stdout = """
    Gauge 20: 1 wire
    Wire  Cut mm  From  To
    W1      1510  J1    P2

    Refused: 8 wires
    W2  connector j2 isn't on the board
    W3  no route joins J1 and P9
    W4  connector S1 isn't on the board
    W5  connector J3 has no allowance
    W6  connector J2 has no allowance
    W7  no route joins J9 and J1
    W8  connector J3 has no allowance
    W9  its length is too large to work out

    """
  expect run(board, heading + rows) == with_refusals(8, stdout)
}

test "a route that could go either way round a ring is refused until it's typed" with scenarios {
  rows = "W1,20,,J1,,P2,,\nW2,20,J1 B1 J3 J2,J1,,P2,,\nW3,20,,J1,,S1,,\n"
  stdout = """
    Gauge 20: 2 wires
    Wire  Cut mm  From  To
    W2      1800  J1    P2
    W3       625  J1    S1

    Refused: 1 wire
    W1  more than one route joins J1 and P2

    """
  expect run(placed_board + "segment J2 J3", heading + rows) == with_refusals(1, stdout)
}

test "--routes shows a typed route as it was typed, and a found one from `from` to `to`"
    with scenarios {
  board = "connector P2 J2 32\nconnector P4 J2 18\n{example_board}connector J1 J1 25\n"
  rows = """
    W1,20,,P2,,J1,,
    W2,20,J2  B1 J1,J1,,P2,,
    W3,20,J1 B1 J3 B1 J2,J1,,P2,,
    W4,22,,P2,,P4,,100
    W5,22,,J1,0,P2,,
    W6,22,,J1,,P4,60,
    """
  stdout = """
    Gauge 20: 3 wires
    Wire  Cut mm  From  To  Route
    W1      1510  P2    J1  J2 B1 J1
    W2      1510  J1    P2  J2 B1 J1
    W3      2315  J1    P2  J1 B1 J3 B1 J2

    Gauge 22: 3 wires
    Wire  Cut mm  From  To  Route
    W4       150  P2    P4  J2
    W5      1485  J1    P2  J1 B1 J2
    W6      1535  J1    P4  J1 B1 J2

    """
  expect run(board, heading + rows, "--routes board wires") == all_cut(stdout)
}

test "--routes shows the routes that touch a ring, and none for a refused wire" with scenarios {
  board = """
    node J1 0 0
    node B1 600 0
    node B2 900 0
    node B3 900 400
    node J2 1450 0
    node J4 600 -250
    segment J1 B1
    segment B1 J1
    segment B1 B2
    segment B2 B3
    segment B3 B1
    segment B2 J2
    segment B1 J4
    connector J1 J1 25
    connector P2 J2 32
    connector P4 J4 18
    connector S1 B2 0
    """
  rows = """
    W1,20,,J1,,P2,,
    W2,20,J1 B1 B3 B2 J2,J1,,P2,,
    W3,20,,J1,,P4,,
    W4,20,,S1,,P2,,
    W5,20,,S1,,S1,,80
    W6,20,,B3,,S1,,
    """
  stdout = """
    Gauge 20: 4 wires
    Wire  Cut mm  From  To  Route
    W2      2110  J1    P2  J1 B1 B3 B2 J2
    W3       895  J1    P4  J1 B1 J4
    W4       585  S1    P2  B2 J2
    W5        80  S1    S1  B2

    Refused: 2 wires
    W1  more than one route joins J1 and P2
    W6  more than one route joins B3 and S1

    """
  expect run(board, heading + rows, "--routes board wires") == with_refusals(2, stdout)
}

test "each segment is rounded up, as often as a typed or a found route follows it" with scenarios {
  board = """
    # Each segment is 141.4 mm, which counts as 142.
    segment A B
    segment C B
    node A -100 -100
    node B 0 0
    node C 100 -100
    """
  rows = """
    W1,20,A B C,A,1,C,0,
    W2,20,,C,2,A,0,
    W3,20,A B A B C,A,0,C,0,

    """
  stdout = """
    Gauge 20: 3 wires
    Wire  Cut mm  From  To  Route
    W1       285  A     C   A B C
    W2       290  C     A   C B A
    W3       570  A     C   A B A B C

    """
  expect run(board, heading + rows, "board wires --routes") == all_cut(stdout)
}

test "--routes prints nothing if there are no wires" with scenarios {
  expect run(harness_board, heading, "--routes board wires") == all_cut("")
}
