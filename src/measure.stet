// Gives each wire its outcome, from what the Python module says about its route and connectors.
import ./board { Board, Geometry, Survey }
import ./cut_list { Entry }
import ./names { Names }
import ./network { Network }
import ./outcomes { Outcome }
import ./questions
import ./right_lengths { asks_about, is_right_length }
import ./two_meanings
import ./wire_list { ListedWire }
import ./wires { Wire }

// The entries are for just these wires, in order, with their cells read against the board's names.
pub spec fn are_entries_for(entries: [Entry], wires: [ListedWire]) -> Bool {
  entries.size == wires.size
    and any Geometry.names(_) returned :ok(on_board) {
      every at, entry in entries { entry.wire == Names(on_board).resolve_wire(wires[at]) }
    }
}

// The module was asked about this wire's own route and connectors, and the outcome is what its
// answer calls for. A cell whose two meanings disagree comes before any other fault.
pub spec fn is_measured(wire: Wire, outcome: Outcome) -> Bool {
  any Geometry.survey(_, route, from, to) returned :ok(survey) {
    asks_about(wire, route, from, to)
      and survey.is_possible_for(route)
      and ((outcome is :refused(reason) and two_meanings.is_checked(wire, survey, reason))
        or (two_meanings.is_checked(wire, survey, none) and is_decided(wire, survey, outcome)))
  }
}

spec fn is_decided(wire: Wire, survey: Survey, outcome: Outcome) -> Bool {
  if wire.route.is_empty() {
    any Geometry.segments(_) returned :ok(listed) {
      listed.all(segment => segment.length > 0)
        and outcome == outcomes.decide_found(wire, survey, Network(listed))
    }
  } else {
    outcome == outcomes.decide_typed(wire, survey)
  }
}

pub fn measure_wires(board: Board, wires: [ListedWire], shows_routes: Bool = false) -> List<Entry> {
  // Each wire has one entry, in the planner's order.
  claim if succeeds { are_entries_for(result, wires) }

  // Its outcome comes from a whole answer, however many others were cut off by a crash.
  claim if succeeds {
    every entry in result { is_measured(entry.wire, entry.outcome) }
  }

  claim if succeeds {
    every entry in result {
      if entry.outcome is :cut(length) {
        is_right_length(entry.wire, length) and two_meanings.is_right_for_both(entry.wire, length)
      }
    }
  }

  questions.load(board)
  on_board = Names(questions.names(board))

  // A list of typed routes has no use for the rest of the board.
  routes =
    Network(if wires.any(wire => wire.route.is_empty()) { questions.segments(board) } else { [] })

  var entries = List<Entry>()
  for at, listed in wires {
    invariant entries.size == at
    invariant every done, entry in entries { entry.wire == on_board.resolve_wire(wires[done]) }
    invariant every entry in entries { is_measured(entry.wire, entry.outcome) }

    wire = on_board.resolve_wire(listed)
    survey = questions.survey(board, wire.name, wire.route, wire.from.connector, wire.to.connector)
    outcome = decide(board, wire, survey, routes)
    route = if shows_routes { outcomes.route_text(wire, survey, routes) } else { none }
    entries.push(Entry { wire, outcome, route })
  }

  entries
}

fn decide(board: Board, wire: Wire, survey: Survey, routes: Network) -> Outcome {
  if two_meanings.check(board, wire, survey) is some(reason) { return :refused(reason) }
  if not wire.route.is_empty() { return outcomes.decide_typed(wire, survey) }

  proof two_meanings.found_length_suits_both(wire, survey, routes)
  outcomes.decide_found(wire, survey, routes)
}
