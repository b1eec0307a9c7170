// A wire whose connectors are settled. names.stet makes one from each wire in the planner's list.
import ./lengths { Millimetres }

pub data End {
  // The `from` or `to` cell as it was typed.
  cell: Text,
  // The name on the board that the cell means, or else its label, without any pin.
  connector: Text,
  // If the whole cell is a name on the board, the next longest one that fits it. See
  // two_meanings.stet.
  other_meaning: Text? = none,
  // This is none if its cell is empty, which leaves it to the layout.
  allowance: Millimetres?,
}

pub data Wire {
  name: Text,
  gauge: Text,
  // The nodes that the planner typed. If there are none, the route is found on the board.
  route: List<Text>,
  from: End,
  to: End,
  loops: List<Millimetres> = [],
}

// The typed route's first and last nodes, which are the same if it has only one.
pub fn Wire.route_ends(self) -> (Str, Str) {
  require not @route.is_empty()

  (@route[0], @route[@route.size - 1])
}
