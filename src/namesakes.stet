// A name on the board may have a hyphen. So a cell that's read as a pin, such as `P-2`, may also be
// the whole name of a connector, its namesake. The wire mustn't be cut wrongly for that one either.
import ./board { Connector, Survey }
import ./outcomes { Refusal }
import ./wires { End, Wire }

// Says why a wire that could be cut by its `survey` can't be after all. `cells` is what the board
// says about its `from` and `to` cells as whole names.
pub fn fault(wire: Wire, survey: Survey, cells: Survey) -> Refusal? {
  if cells.from.is_label() and cells.to.is_label() { return none }

  (from, from_node) = whole_if_placed(wire.from, survey.from, cells.from)
  (to, to_node) = whole_if_placed(wire.to, survey.to, cells.to)
  if not wire.route.is_empty() {
    (first, last) = wire.route_ends()
    if not (may_sit(from_node, first) and may_sit(to_node, last))
        and not (may_sit(from_node, last) and may_sit(to_node, first)) {
      return :misses_namesake(from, to)
    }
  }

  if differs(wire.from, survey.from, cells.from) { return :two_meanings(wire.from) }
  if differs(wire.to, survey.to, cells.to) { return :two_meanings(wire.to) }
  none
}

// The name and node of the namesake if there is one, or else of the end's connector.
fn whole_if_placed(end: End, connector: Connector, namesake: Connector) -> (Text, Text?) {
  if namesake.is_label() { return (end.connector, connector.node(end.connector)) }

  cell = end.cell()
  (cell, namesake.node(cell))
}

fn may_sit(node: Text?, at: Str) -> Bool { node is not some(name) or name == at }

// Whether both are on the board, and would give the wire different nodes or allowances.
fn differs(end: End, connector: Connector, namesake: Connector) -> Bool {
  if connector.is_label() or namesake.is_label() { return false }

  connector.node(end.connector) != namesake.node(end.cell())
    or (end.allowance is none and connector.line?.allowance != namesake.line?.allowance)
}
