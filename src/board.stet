// The formboard, which the shop's Python module holds in memory. board.py answers the port.

pub foreign type Board

pub data BadLayout { line: Int, reason: Text }

// What the board says about one wire's route and connectors.
pub data Survey {
  // Whether each of the route's nodes is on the board.
  on_board: List<Bool>,
  // The millimetres from each node to the next, or none where no segment joins them.
  segments: List<Int?>,
  // Whether each connector is named after a node, on the route or not.
  from_is_node: Bool,
  to_is_node: Bool,
}

// It covers each node and segment of the route, and every length is positive.
pub spec fn Survey.is_possible_for(self, route: [Text]) -> Bool {
  @on_board.size == route.size
    and @segments.size == route.size - 1
    and @segments.all(segment => segment is not some(length) or length > 0)
}

pub port Geometry {
  // Hands over the contents of a layout file, which is loaded when it's first needed.
  Board.open(layout: [u8]) -> Board

  // Loads the layout now, to find any mistake in it.
  Board.load(self) readonly within forever -> ok | failed(BadLayout)

  Board.survey(self, route: [Text], from_connector: Str, to_connector: Str) readonly within forever
    -> ok(Survey) | failed(BadLayout)
    guarded claim if result is :ok(survey) {
      survey.on_board.size == route.size and survey.segments.size == route.size - 1
    }
    guarded claim if result is :ok(survey) {
      survey.segments.all(segment => segment is not some(length) or length > 0)
    }
}
