// Gives each wire its outcome, from what the Python module says about its route and connectors.
import ./board { Board, Geometry, Survey }
import ./cut_list { Entry }
import ./names { Names }
import ./network { Network }
import ./outcomes { Outcome }
import ./questions
import ./right_lengths { asks_about, is_right_length }
import ./two_meanings
import ./wire_list { ListedWire }
import ./wires { Wire }

// The entries are for just these wires, in order, with their cells read against the board's names.
pub spec fn are_entries_for(entries: [Entry], wires: [ListedWire]) -> Bool {
  entries.size == wires.size
    and any Geometry.names(_) returned :ok(on_board) {
      every at, entry in entries { entry.wire() == Names(on_board).resolve_wire(wires[at]) }
    }
}

// The module was asked about this wire's own route and connectors, and the entry has what its
// answer calls for. A cell whose two meanings disagree comes before any other fault.
pub spec fn is_measured(entry: Entry) -> Bool {
  wire = entry.wire()
  any Geometry.survey(_, route, from, to) returned :ok(survey) {
    asks_about(wire, route, from, to)
      and survey.is_possible_for(route)
      and ((entry is :refused(refused) and two_meanings.is_checked(wire, survey, refused.reason))
        or (two_meanings.is_checked(wire, survey, none) and is_decided(entry, survey)))
  }
}

spec fn is_decided(entry: Entry, survey: Survey) -> Bool {
  wire = entry.wire()
  if wire.route.is_empty() {
    any Geometry.segments(_) returned :ok(listed) {
      listed.all(segment => segment.length > 0)
        and entry.has_outcome(outcomes.decide_found(wire, survey, Network(listed)))
    }
  } else {
    entry.has_outcome(outcomes.decide_typed(wire, survey))
  }
}

pub fn measure_wires(
  board: Board,
  take wires: List<ListedWire>,
  shows_routes: Bool = false,
) -> List<Entry> {
  // Each wire has one entry, in the planner's order.
  claim if succeeds { are_entries_for(result, old wires) }

  // Its outcome comes from a whole answer, however many others were cut off by a crash.
  claim if succeeds {
    every entry in result { is_measured(entry) }
  }

  // Its length is right, and for both meanings of a cell that has two.
  claim if succeeds {
    every entry in result {
      if entry is :cut(cut) { is_right_length(cut.wire, cut.length) }
    }
  }

  claim if succeeds {
    every entry in result {
      if entry is :cut(cut) { two_meanings.is_right_for_both(cut.wire, cut.length) }
    }
  }

  questions.load(board)
  on_board = Names(questions.names(board))

  // A list of typed routes has no use for the rest of the board.
  has_empty_route = wires.any(wire => wire.route.is_empty())
  routes = Network(if has_empty_route { questions.segments(board) } else { [] })

  var entries = List<Entry>()
  for at, listed in take wires {
    invariant entries.size == at
    invariant every done, entry in entries {
      entry.wire() == on_board.resolve_wire((old wires)[done])
    }

    invariant every entry in entries { is_measured(entry) }

    wire = on_board.resolve_wire(listed)
    outcome = measure_wire(board, wire, routes)
    prove if outcome is :cut(length, _) { is_right_length(wire, length) }
    prove if outcome is :cut(length, _) { two_meanings.is_right_for_both(wire, length) }
    entries.push(Entry(wire, outcome, shows_routes))
  }

  entries
}

fn measure_wire(board: Board, wire: Wire, routes: Network) -> Outcome {
  survey = questions.survey(board, wire.name, wire.route, wire.from.connector, wire.to.connector)
  if two_meanings.check(board, wire, survey) is some(reason) { return :refused(reason) }
  if not wire.route.is_empty() { return outcomes.decide_typed(wire, survey) }

  proof two_meanings.found_length_suits_both(wire, survey, routes)
  outcomes.decide_found(wire, survey, routes)
}
