// Gives each wire its outcome, from what the Python module says about its route and connectors.
import ./board { Board, Geometry, Survey }
import ./cut_list { Entry }
import ./names { Names }
import ./namesakes { pinned_survey, pinned_wire }
import ./network { Network }
import ./outcomes { Outcome }
import ./questions
import ./right_lengths { has_allowances, is_length_for }
import ./wires { Wire }

// The entries are for just these wires, in order, with their cells read against the board's names.
pub spec fn are_entries_for(entries: [Entry], wires: [Wire]) -> Bool {
  entries.size == wires.size
    and any Geometry.names(_) returned :ok(listed) {
      every at, entry in entries { entry.wire == Names(listed).read_wire(wires[at]) }
    }
}

// The module was asked about this wire's own route and connectors, and the outcome is what its
// answer calls for.
pub spec fn is_measured(entry: Entry) -> Bool {
  any Geometry.survey(_, route, from, to) returned :ok(answer) {
    route == entry.wire.route
      and from == entry.wire.from.connector
      and to == entry.wire.to.connector
      and answer.is_possible_for(route)
      and if route.is_empty() {
        any Geometry.segments(_) returned :ok(listed) {
          listed.all(segment => segment.length > 0)
            and follows(entry, answer, outcomes.decide_found(entry.wire, answer, Network(listed)))
        }
      } else {
        follows(entry, answer, outcomes.decide(entry.wire, answer))
      }
  }
}

// The outcome is the one that was decided, unless a cell's two meanings disagree.
spec fn follows(entry: Entry, answer: Survey, decided: Outcome) -> Bool {
  if entry.wire.has_two_meanings() {
    any Geometry.survey(_, _, from, to) returned :ok(others) {
      from == entry.wire.from.other_meaning()
        and to == entry.wire.to.other_meaning()
        and match namesakes.fault(entry.wire, answer, others) {
          some(reason) => entry.outcome == :refused(reason)
          none => entry.outcome == decided
        }
    }
  } else {
    entry.outcome == decided
  }
}

// The length is right by what the module said of this wire. If a cell could also be a pin of
// another connector, it's right for that one too, so long as that has an allowance.
pub spec fn is_right_length(wire: Wire, length: Int) -> Bool {
  any Geometry.survey(_, route, from, to) returned :ok(answer) {
    route == wire.route
      and from == wire.from.connector
      and to == wire.to.connector
      and is_length_for(wire, answer, length)
      and if wire.has_two_meanings() {
        any Geometry.survey(_, _, other_from, other_to) returned :ok(others) {
          other_from == wire.from.other_meaning()
            and other_to == wire.to.other_meaning()
            and if has_allowances(wire, pinned_survey(wire, answer, others)) {
              is_length_for(pinned_wire(wire), pinned_survey(wire, answer, others), length)
            } else {
              true
            }
        }
      } else {
        true
      }
  }
}

pub fn measure_wires(board: Board, wires: [Wire], shows_routes: Bool = false) -> List<Entry> {
  // Each wire has one entry, in the planner's order.
  claim if succeeds { are_entries_for(result, wires) }

  // Its outcome comes from a whole answer, however many others were cut off by a crash.
  claim if succeeds {
    every entry in result { is_measured(entry) }
  }

  claim if succeeds {
    every entry in result {
      if entry.outcome is :cut(length) { is_right_length(entry.wire, length) }
    }
  }

  questions.load(board)
  on_board = Names(questions.names(board))

  // A list of typed routes has no use for the rest of the board.
  routes =
    Network(if wires.any(wire => wire.route.is_empty()) { questions.segments(board) } else { [] })

  var entries = List<Entry>()
  for at, typed in wires {
    invariant entries.size == at
    invariant every done, entry in entries { entry.wire == on_board.read_wire(wires[done]) }
    invariant every entry in entries { is_measured(entry) }

    wire = on_board.read_wire(typed)
    answer = questions.survey(board, wire.name, wire.route, wire.from.connector, wire.to.connector)
    var outcome = if wire.route.is_empty() {
      outcomes.decide_found(wire, answer, routes)
    } else {
      outcomes.decide(wire, answer)
    }

    // This outranks any other fault.
    if wire.has_two_meanings() {
      others =
        questions.survey(board, wire.name, [], wire.from.other_meaning(), wire.to.other_meaning())
      if namesakes.fault(wire, answer, others) is some(reason) { outcome = :refused(reason) }
      proof namesakes.suits_both_meanings(wire, answer, others, routes)
    }

    prove if outcome is :cut(length) { is_right_length(wire, length) }

    route = if shows_routes { outcomes.route_text(wire, answer, routes) } else { none }
    entries.push(Entry { wire, outcome, route })
  }

  entries
}
