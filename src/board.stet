// The formboard, which the shop's Python module holds in memory. board.py answers the port.

pub foreign type Board

pub data BadLayout { line: Int, reason: Text }

pub data Segment { start: Text, end: Text, length: Int }

pub fn Segment.joins(self, a: Str, b: Str) -> Bool {
  (@start == a and @end == b) or (@start == b and @end == a)
}

// A `connector` line of the layout.
pub data ConnectorLine { node: Text, allowance: Int }

// What the board says about a connector's name. With neither a node nor a line, it's only a label.
pub data Connector { is_node: Bool = false, line: ConnectorLine? = none }

pub fn Connector.is_possible(self) -> Bool { @line is not some(line) or line.allowance >= 0 }

// The node that the connector with this name sits at, or none for a label.
pub fn Connector.node(self, name: Str) -> Str? {
  claim (result is none) == (not @is_node and @line is none)
  claim if result is some(node) {
    if @is_node { node == name } else { @line is some(line) and node == line.node }
  }

  if @is_node { return name }
  line = try @line
  line.node
}

// What the board says about one wire's route and connectors.
pub data Survey {
  // Whether each of the route's nodes is on the board.
  on_board: List<Bool>,
  // The millimetres from each node to the next, or none where no segment joins them.
  segments: List<Int?>,
  from: Connector,
  to: Connector,
}

// It covers each node and segment of the route, every length is positive, and no allowance is
// negative.
pub spec fn Survey.is_possible_for(self, route: [Text]) -> Bool {
  @on_board.size == route.size
    and @segments.size == max(route.size - 1, 0)
    and @segments.all(segment => segment is not some(length) or length > 0)
    and @from.is_possible()
    and @to.is_possible()
}

pub port Geometry {
  // Hands over the contents of a layout file, which is loaded when it's first needed.
  Board.open(layout: [u8]) -> Board

  // Loads the layout now, to find any mistake in it.
  Board.load(self) readonly within forever -> ok | failed(BadLayout)

  // The name of each node and connector, which are what a `from` or `to` cell is read against.
  Board.names(self) readonly within forever -> ok(List<Text>) | failed(BadLayout)

  // All the board's segments, which are what a route is found from.
  Board.segments(self) readonly within forever -> ok(List<Segment>) | failed(BadLayout)
    guarded claim if result is :ok(segments) { segments.all(segment => segment.length > 0) }

  // With an empty route, this only asks about the connectors.
  Board.survey(self, route: [Text], from_connector: Str, to_connector: Str) readonly within forever
    -> ok(Survey) | failed(BadLayout)
    guarded claim if result is :ok(survey) {
      survey.on_board.size == route.size and survey.segments.size == max(route.size - 1, 0)
    }
    guarded claim if result is :ok(survey) {
      survey.segments.all(segment => segment is not some(length) or length > 0)
    }
    guarded claim if result is :ok(survey) { survey.from.is_possible() and survey.to.is_possible() }
}
