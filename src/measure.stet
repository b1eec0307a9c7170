// Asks the Python module about each wire's route.
import ./board { Board }
import ./cut_list { Entry }
import ./outcomes
import ./wires { Wire }

pub fn measure_wires(board: Board, wires: [Wire]) -> List<Entry> {
  // Each wire has one entry, in the planner's order.
  claim if succeeds {
    result.size == wires.size and every at, entry in result { entry.wire == wires[at] }
  }

  board.load()

  var entries = List<Entry>()
  for wire in wires {
    survey = board.survey(wire.route)
    entries.push(Entry { wire, outcome: outcomes.decide(wire, survey) })
  }

  entries
}
