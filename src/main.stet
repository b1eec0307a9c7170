// cutlist [--routes] LAYOUT WIRES
//
// Prints the length to cut each wire of a harness, grouped by gauge.
import cli
import io
import system
import ./board { BadLayout, Geometry }
import ./cut_list { CutList }
import ./measure
import ./questions { GeometryFailed }
import ./right_lengths { is_right_length }
import ./two_meanings
import ./wire_list { BadWireList, ListedWire }

// Prints the length to cut each wire, grouped by gauge.
data Options {
  layout: cli.File,  // the formboard's nodes, segments and connectors
  wires: cli.File,   // the wire list, as CSV
  routes: Bool,      // show each wire's route, typed or found
}

Options is cli.Cli { layout as "LAYOUT", wires as "WIRES" }

const some_refused: u8 = 1
const bad_input: u8 = 2
const no_list: u8 = 3

// The list is made of just these wires, each with the outcome that its own survey calls for.
spec fn is_list_for(list: CutList, planned: [ListedWire]) -> Bool {
  any measure.measure_wires(_, _, _) returned entries {
    measure.are_entries_for(entries, planned)
      and (every entry in entries { measure.is_measured(entry) })
      and identical(list, CutList.new(entries))
  }
}

fn make_list(options: Options) -> CutList {
  // There's one board, which is opened from the layout file's contents.
  claim Geometry.open.calls.size <= 1
  claim before Geometry.open(layout) {
    any io.read(path, _) returned contents { path == options.layout.path() and contents == layout }
  }

  // The list is for all the wires in the wire list's file.
  claim if succeeds {
    any io.read_text(path, _) returned text {
      path == options.wires.path()
        and wire_list.parse(text) returns planned
        and is_list_for(result, planned)
    }
  }

  // Whatever is listed to be cut has its whole route on the board, ends at its connectors, and is
  // neither short nor 5 mm over.
  claim if succeeds {
    every _, cuts in result.by_gauge {
      every cut in cuts { is_right_length(cut.wire, cut.length) }
    }
  }

  // If one of its cells has two meanings, that goes for both.
  claim if succeeds {
    every _, cuts in result.by_gauge {
      every cut in cuts { two_meanings.is_right_for_both(cut.wire, cut.length) }
    }
  }

  board = questions.open_board(io.read(options.layout.path()))
  wires = wire_list.parse(io.read_text(options.wires.path()))
  CutList.new(measure.measure_wires(board, wires, options.routes))
}

fn explain(failure: GeometryFailed) -> Text {
  task = if failure.wire is some(name) { "measuring wire {name}" } else { "loading the layout" }
  match failure.trouble {
    :keeps_failing => "the geometry module failed {questions.max_tries} times in a row while {task}"
    :impossible_answer => "the geometry module gave an impossible answer while {task}"
  }
}

fn report(exit_code: u8, message: Str) -> u8 {
  io.report(exit_code, "cutlist: {system.unquoted_line(message)}")
}

fn main() -> u8 {
  // Apart from --help, all that's ever printed is the list for the files on the command line.
  claim never uses Stdout except [io.write_stdout, cli.read, cli.report]
  claim io.write_stdout.calls.size <= 1
  claim before io.write_stdout(printed) {
    any cli.read<Options>(_, _, _, _, _) returned options {
      any make_list(given) returned list {
        given == options and printed == list.text(options.routes).bytes
      }
    }
  }

  // A list that has been made is printed, and the exit code says whether it's whole and has
  // refusals.
  claim cli.read failed _ or make_list failed _ or io.write_stdout called
  claim if make_list failed _ or io.write_stdout failed _ { result is 2 | 3 }
  claim if io.write_stdout returned _ {
    every make_list returned list {
      result == if list.refused.is_empty() { 0 } else { 1 }
    }
  }

  options = cli.read<Options>("cutlist") catch e { return cli.report(e) }
  list = make_list(options) catch failure {
    return match failure {
      io.Error(e) => report(bad_input, "{e.unquoted()}")
      BadLayout(e) => report(bad_input, "{options.layout}: line {e.line}: {e.reason}")
      BadWireList(e) => report(bad_input, "{options.wires}: line {e.line}: {e.reason}")
      GeometryFailed(e) => report(no_list, explain(e))
    }
  }

  io.write_stdout(list.text(options.routes)) catch e {
    return report(no_list, "the list is incomplete: {e}")
  }

  if list.refused.is_empty() { return 0 }
  report(some_refused, "refused {list.refused.size.with_noun("wire", "wires")}")
}
