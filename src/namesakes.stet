// A name on the board may have a hyphen. So a cell that's read as a pin, such as `P-2`, may also be
// the whole name of a connector, its namesake. The wire mustn't be cut wrongly for that one either.
import ./board { Connector, Survey }
import ./outcomes { Refusal, ends_at_connectors }
import ./wires { End, Wire }

// The wire as it would be if each cell that's a name on the board meant that connector.
pub spec fn whole_wire(wire: Wire, cells: Survey) -> Wire {
  Wire { ..wire, from: whole_end(wire.from, cells.from), to: whole_end(wire.to, cells.to) }
}

spec fn whole_end(end: End, namesake: Connector) -> End {
  if namesake.is_label() { end } else { End { connector: end.cell(), allowance: end.allowance } }
}

// What the board would say about that wire.
pub spec fn whole_survey(survey: Survey, cells: Survey) -> Survey {
  Survey {
    ..survey,
    from: if cells.from.is_label() { survey.from } else { cells.from },
    to: if cells.to.is_label() { survey.to } else { cells.to },
  }
}

// A cell without a pin has none, unless the module has changed its answer about that name.
spec fn has_namesake(end: End, connector: Connector, cell: Connector) -> Bool {
  (cell.is_node or cell.line is not none) and (not end.pin_suffix.is_empty() or cell != connector)
}

// Says why a wire that could be cut by its `survey` can't be after all. `cells` is what the board
// says about its `from` and `to` cells as whole names.
pub fn fault(wire: Wire, survey: Survey, cells: Survey) -> Refusal? {
  // A good route is only refused here if a cell with a pin is a name on the board.
  claim if result is not none and (wire.route.is_empty() or ends_at_connectors(wire, survey)) {
    has_namesake(wire.from, survey.from, cells.from) or has_namesake(wire.to, survey.to, cells.to)
  }

  if cells.from.is_label() and cells.to.is_label() { return none }

  (from, from_node) = whole_if_placed(wire.from, survey.from, cells.from)
  (to, to_node) = whole_if_placed(wire.to, survey.to, cells.to)
  if not wire.route.is_empty() {
    (first, last) = wire.route_ends()
    if not (may_sit(from_node, first) and may_sit(to_node, last))
        and not (may_sit(from_node, last) and may_sit(to_node, first)) {
      return :misses_namesake(from, to)
    }
  }

  if differs(wire.from, survey.from, cells.from) { return :two_meanings(wire.from) }
  if differs(wire.to, survey.to, cells.to) { return :two_meanings(wire.to) }
  none
}

// The name and node of the namesake if there is one, or else of the end's connector.
fn whole_if_placed(end: End, connector: Connector, namesake: Connector) -> (Text, Text?) {
  if namesake.is_label() { return (end.connector, connector.node(end.connector)) }

  cell = end.cell()
  (cell, namesake.node(cell))
}

fn may_sit(node: Text?, at: Str) -> Bool { node is not some(name) or name == at }

// Whether both are on the board, and would give the wire different nodes or allowances.
fn differs(end: End, connector: Connector, namesake: Connector) -> Bool {
  if connector.is_label() or namesake.is_label() { return false }

  connector.node(end.connector) != namesake.node(end.cell())
    or (end.allowance is none and connector.line?.allowance != namesake.line?.allowance)
}
