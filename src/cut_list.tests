import ./wires { End }

fn wire(name: Str, gauge: Str) -> Wire {
  from = End { cell: "J1", connector: "J1", allowance: 0 }
  to = End { cell: "J2", connector: "J2", allowance: 0 }
  Wire { name, gauge, route: ["A"], from, to }
}

fn entry(name: Str, gauge: Str, outcome: Outcome) -> Entry {
  Entry(wire(name, gauge), outcome, shows_routes: false)
}

test "wires are grouped by gauge in the planner's order, and refusals come last" {
  list = CutList.new([
    entry("W9", "22", :cut(1235, ["A"])),
    entry("W2", "16", :refused(:unknown_node("X"))),
    entry("W3", "18", :cut(40, ["A"])),
    entry("POWER", "22", :cut(5, ["A"])),
    entry("W5", "22", :refused(:no_segment("A", "C"))),
    entry("W6", "22", :refused(:too_long)),
  ])

  expect list.text(shows_routes: false) == """
    Gauge 22: 2 wires
    Wire   Cut mm  From  To
    W9       1235  J1    J2
    POWER       5  J1    J2

    Gauge 18: 1 wire
    Wire  Cut mm  From  To
    W3        40  J1    J2

    Refused: 3 wires
    W2  node X isn't on the board
    W5  no segment joins A and C
    W6  its length is too large to work out

    """
}

test "no wires make an empty list" { expect CutList.new([]).text(shows_routes: false) == "" }

test "a line break in a name or a gauge can't add a line to the list" {
  expect CutList.new([entry("W1\nW2", "20\n22", :cut(5, ["A"]))])
      .text(shows_routes: false)
      .count("\n")
    == 3
}

test "a line break in a connector can't add a line to a refusal" {
  to = End { cell: "S1\nW2", connector: "S1\nW2", allowance: 0 }
  broken = Refused { wire: Wire { ..wire("W1", "20"), to }, reason: :wrong_ends }
  expect CutList.new([:refused(broken)]).text(shows_routes: false).count("\n") == 2
}

test "a control character in a node's name can't reach the list through its route" {
  shown = Entry(wire("W1", "20"), :cut(5, ["A\u{1b}[2J", "B"]), shows_routes: true)
  text = CutList.new([shown]).text(shows_routes: true)
  expect text.contains("[2J B") and not text.contains("\u{1b}")
}

test "a route that isn't to be shown isn't kept" {
  expect entry("W1", "20", :cut(5, ["A", "B"])) is :cut(Cut { route: none, .. })
}
