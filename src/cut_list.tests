import ./wires { End }

fn entry(name: Str, gauge: Str, outcome: Outcome) -> Entry {
  from = End { cell: "J1", connector: "J1", allowance: 0 }
  to = End { cell: "J2", connector: "J2", allowance: 0 }
  Entry { wire: Wire { name, gauge, route: ["A"], from, to }, outcome }
}

test "wires are grouped by gauge in the planner's order, and refusals come last" {
  list = CutList.new([
    entry("W9", "22", :cut(1235)),
    entry("W2", "16", :refused(:unknown_node("X"))),
    entry("W3", "18", :cut(40)),
    entry("POWER", "22", :cut(5)),
    entry("W5", "22", :refused(:no_segment("A", "C"))),
    entry("W6", "22", :refused(:too_long)),
  ])

  expect list.text() == """
    Gauge 22: 2 wires
    Wire   Cut mm  From  To
    W9       1235  J1    J2
    POWER       5  J1    J2

    Gauge 18: 1 wire
    Wire  Cut mm  From  To
    W3        40  J1    J2

    Refused: 3 wires
    W2  node X isn't on the board
    W5  no segment joins A and C
    W6  its length is too large to work out

    """
}

test "no wires make an empty list" { expect CutList.new([]).text() == "" }

test "a line break in a name or a gauge can't add a line to the list" {
  expect CutList.new([entry("W1\nW2", "20\n22", :cut(5))]).text().count("\n") == 3
}

test "a line break in a connector can't add a line to a refusal" {
  wire = entry("W1", "20", :cut(5)).wire
  broken = Wire { ..wire, to: End { cell: "S1\nW2", connector: "S1\nW2", allowance: 0 } }
  list = CutList.new([Entry { wire: broken, outcome: :refused(:wrong_ends) }])
  expect list.text().count("\n") == 2
}

test "a control character in a node's name can't reach the list through its route" {
  shown = Entry { ..entry("W1", "20", :cut(5)), route: "A\u{1b}[2J B" }
  expect not CutList.new([shown]).text().contains("\u{1b}")
}
