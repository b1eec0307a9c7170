// Asks the Python module about each wire's route and connectors, and asks again if it dies.
import reopen
import runtime
import tasks
import ./board { Board, Geometry, Segment, Survey }
import ./cut_list { Entry }
import ./names { Names }
import ./namesakes { pinned_survey, pinned_wire }
import ./network { Network }
import ./outcomes { Outcome }
import ./wires { Wire }

// A module that dies this many times in a row at one question would probably never answer it.
pub const max_tries = 10

pub type Trouble = keeps_failing | impossible_answer

// `wire` is the one being measured, or none while the layout is first loaded and its names and
// segments listed.
pub data GeometryFailed { trouble: Trouble, wire: Text? }

// Opens a board that's rebuilt after a crash. Only main's own task may call this.
//
// It's rebuilt from these same bytes, so a layout file that's edited during the run can't put two
// boards' lengths in one list. A crash inside `after_crash` can't be caught, which is why
// `Board.open` leaves the loading for later.
pub fn open_board(layout: [u8]) -> Board { reopen.after_crash(() => Board.open(layout)) }

// The entries are for just these wires, in order, with their cells read against the board's names.
pub spec fn are_entries_for(entries: [Entry], wires: [Wire]) -> Bool {
  entries.size == wires.size
    and any Geometry.names(_) returned :ok(listed) {
      every at, entry in entries { entry.wire == Names(listed).read_wire(wires[at]) }
    }
}

// The module was asked about this wire's own route and connectors, and the outcome is what its
// answer calls for.
pub spec fn is_measured(entry: Entry) -> Bool {
  any Geometry.survey(_, route, from, to) returned :ok(answer) {
    route == entry.wire.route
      and from == entry.wire.from.connector
      and to == entry.wire.to.connector
      and answer.is_possible_for(route)
      and if route.is_empty() {
        any Geometry.segments(_) returned :ok(listed) {
          listed.all(segment => segment.length > 0)
            and follows(entry, answer, outcomes.decide_found(entry.wire, answer, Network(listed)))
        }
      } else {
        follows(entry, answer, outcomes.decide(entry.wire, answer))
      }
  }
}

// The outcome is the one that was decided, unless a cell's two meanings disagree.
spec fn follows(entry: Entry, answer: Survey, decided: Outcome) -> Bool {
  if entry.wire.has_two_meanings() {
    any Geometry.survey(_, _, from, to) returned :ok(others) {
      from == entry.wire.from.other_meaning()
        and to == entry.wire.to.other_meaning()
        and match namesakes.fault(entry.wire, answer, others) {
          some(reason) => entry.outcome == :refused(reason)
          none => entry.outcome == decided
        }
    }
  } else {
    entry.outcome == decided
  }
}

// The length is right by what the module said of this wire. If a cell could also be a pin of
// another connector, it's right for that one too, so long as that has an allowance.
pub spec fn is_right_length(wire: Wire, length: Int) -> Bool {
  any Geometry.survey(_, route, from, to) returned :ok(answer) {
    route == wire.route
      and from == wire.from.connector
      and to == wire.to.connector
      and is_length_for(wire, answer, length)
      and if wire.has_two_meanings() {
        any Geometry.survey(_, _, other_from, other_to) returned :ok(others) {
          other_from == wire.from.other_meaning()
            and other_to == wire.to.other_meaning()
            and if outcomes.has_allowances(wire, pinned_survey(wire, answer, others)) {
              is_length_for(pinned_wire(wire), pinned_survey(wire, answer, others), length)
            } else {
              true
            }
        }
      } else {
        true
      }
  }
}

// The module found this wire's whole route, which ends at its connectors, both allowances were
// given, and the length is the least multiple of 5 mm that covers it.
spec fn is_length_for(wire: Wire, answer: Survey, length: Int) -> Bool {
  if wire.route.is_empty() {
    any Geometry.segments(_) returned :ok(listed) {
      outcomes.is_found_length(wire, answer, listed, length)
    }
  } else {
    outcomes.is_on_board(answer)
      and outcomes.ends_at_connectors(wire, answer)
      and outcomes.has_allowances(wire, answer)
      and length % 5 == 0
      and length - 5 < outcomes.raw_length(wire, answer) <= length
  }
}

pub fn measure_wires(board: Board, wires: [Wire], shows_routes: Bool = false) -> List<Entry> {
  // Each wire has one entry, in the planner's order.
  claim if succeeds { are_entries_for(result, wires) }

  // Its outcome comes from a whole answer, however many others were cut off by a crash.
  claim if succeeds {
    every entry in result { is_measured(entry) }
  }

  claim if succeeds {
    every entry in result {
      if entry.outcome is :cut(length) { is_right_length(entry.wire, length) }
    }
  }

  load(board)
  on_board = Names(names_of(board))

  // A list of typed routes has no use for the rest of the board.
  routes = Network(if wires.any(wire => wire.route.is_empty()) { segments(board) } else { [] })

  var entries = List<Entry>()
  for at, typed in wires {
    invariant entries.size == at
    invariant every done, entry in entries { entry.wire == on_board.read_wire(wires[done]) }
    invariant every entry in entries { is_measured(entry) }

    wire = on_board.read_wire(typed)
    answer = survey(board, wire.name, wire.route, wire.from.connector, wire.to.connector)
    var outcome = if wire.route.is_empty() {
      outcomes.decide_found(wire, answer, routes)
    } else {
      outcomes.decide(wire, answer)
    }

    // This outranks any other fault.
    if wire.has_two_meanings() {
      others = survey(board, wire.name, [], wire.from.other_meaning(), wire.to.other_meaning())
      if namesakes.fault(wire, answer, others) is some(reason) { outcome = :refused(reason) }
      proof namesakes.suits_both_meanings(wire, answer, others, routes)
    }

    prove if outcome is :cut(length) { is_right_length(wire, length) }

    route = if shows_routes { outcomes.route_text(wire, answer, routes) } else { none }
    entries.push(Entry { wire, outcome, route })
  }

  entries
}

fn load(board: Board) {
  match ask(none, () => board.load()) {
    :ok => {}
    :failed(mistake) => fail mistake
    :malformed => fail GeometryFailed { trouble: :impossible_answer, wire: none }
    :timed_out | :canceled => panic("nothing limits or cancels a run")
  }
}

fn names_of(board: Board) -> List<Text> {
  match ask(none, () => board.names()) {
    :ok(answer) => answer
    :failed(_) | :malformed => fail GeometryFailed { trouble: :impossible_answer, wire: none }
    :timed_out | :canceled => panic("nothing limits or cancels a run")
  }
}

fn segments(board: Board) -> List<Segment> {
  match ask(none, () => board.segments()) {
    :ok(answer) => answer
    :failed(_) | :malformed => fail GeometryFailed { trouble: :impossible_answer, wire: none }
    :timed_out | :canceled => panic("nothing limits or cancels a run")
  }
}

fn survey(board: Board, wire: Str, route: [Text], from: Str, to: Str) -> Survey {
  match ask(wire, () => board.survey(route, from, to)) {
    :ok(answer) => answer

    // The same bytes have already loaded, so they can't have a mistake after a crash.
    :failed(_) | :malformed => fail GeometryFailed { trouble: :impossible_answer, wire }
    :timed_out | :canceled => panic("nothing limits or cancels a run")
  }
}

// A crash is a panic in the call that it interrupts, and the next call starts a new process. No
// question changes the board, so each is safe to repeat.
fn ask<R: Copy + Owned>(wire: Str?, question: concurrent fn() -> R) -> R {
  for _ in 0..max_tries {
    return tasks.isolated(question) catch tasks.StopReport(_) {
      // A module that breaks a guarded claim is wrong, so its next answer can't be trusted either.
      if runtime.last_stop()?.kind == "Ensures" {
        fail GeometryFailed { trouble: :impossible_answer, wire }
      }

      continue
    }
  }

  fail GeometryFailed { trouble: :keeps_failing, wire }
}
