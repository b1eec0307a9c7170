import ./board { Connector }
import ./wires { End }

const wire = Wire {
  name: "W1",
  gauge: "20",
  route: ["A", "B", "C"],
  from: End { cell: "J1", connector: "J1", allowance: 21 },
  to: End { cell: "J2", connector: "J2", allowance: 32 },
  loops: [100, 51],
}

// Both connectors are only labels.
fn survey_of(on_board: List<Bool>, segments: List<Int?>) -> Survey {
  Survey { on_board, segments, from: Connector {}, to: Connector {} }
}

fn on_known_nodes(segments: List<Int?>) -> Survey {
  survey_of(List.filled(segments.size + 1, true), segments)
}

test "segments, allowances and loops are added, and then rounded up" {
  expect decide_typed(wire, on_known_nodes([500, 1])) == :cut(705, wire.route)
  expect decide_typed(wire, on_known_nodes([500, 2])) == :cut(710, wire.route)
}

test "a route of one node is a jumper" {
  expect decide_typed(Wire { ..wire, route: ["A"] }, on_known_nodes([])) == :cut(205, ["A"])
}

test "the first pair of nodes that no segment joins is named" {
  expect decide_typed(wire, on_known_nodes([500, none])) == :refused(:no_segment("B", "C"))
  expect decide_typed(wire, on_known_nodes([none, none])) == :refused(:no_segment("A", "B"))
}

test "the first of several unknown nodes is named" {
  expect decide_typed(wire, survey_of([true, false, false], [none, none]))
    == :refused(:unknown_node("B"))
  expect decide_typed(wire, survey_of([false, true, false], [none, none]))
    == :refused(:unknown_node("A"))
}

test "an unknown node is named before a missing segment" {
  survey = survey_of([true, true, false], [none, none])
  expect decide_typed(wire, survey) == :refused(:unknown_node("C"))
}

test "a length that's too large to hold is refused" {
  expect decide_typed(wire, on_known_nodes([Int.max_value(), 1])) == :refused(:too_long)
}
