// cutlist LAYOUT WIRES
//
// Prints the length to cut each wire of a harness, grouped by gauge.
import cli
import io
import system
import ./board { BadLayout }
import ./cut_list { CutList }
import ./measure { GeometryFailed }
import ./wires { BadWireList }

// Prints the length to cut each wire, grouped by gauge.
data Options {
  layout: cli.File,  // the formboard's nodes and segments
  wires: cli.File,   // the wire list, as CSV
}

Options is cli.Cli { layout as "LAYOUT", wires as "WIRES" }

const some_refused: u8 = 1
const bad_input: u8 = 2
const no_list: u8 = 3

fn make_list(options: Options) -> CutList {
  board = measure.open_board(io.read(options.layout.path()))
  wire_list = wires.parse(io.read_text(options.wires.path()))
  CutList.new(measure.measure_wires(board, wire_list))
}

fn explain(failure: GeometryFailed) -> Text {
  task = if failure.wire is some(name) { "measuring wire {name}" } else { "loading the layout" }
  match failure.trouble {
    :keeps_failing => "the geometry module failed {measure.max_tries} times in a row while {task}"
    :impossible_answer => "the geometry module gave an impossible answer while {task}"
  }
}

fn report(exit_code: u8, message: Str) -> u8 {
  io.report(exit_code, "cutlist: {system.unquoted_line(message)}")
}

fn main() -> u8 {
  options = cli.read<Options>("cutlist") catch e { return cli.report(e) }
  list = make_list(options) catch failure {
    return match failure {
      io.Error(e) => report(bad_input, "{e.unquoted()}")
      BadLayout(e) => report(bad_input, "{options.layout}: line {e.line}: {e.reason}")
      BadWireList(e) => report(bad_input, "{options.wires}: line {e.line}: {e.reason}")
      GeometryFailed(e) => report(no_list, explain(e))
    }
  }

  io.write_stdout(list.text()) catch e { return report(no_list, "the list is incomplete: {e}") }

  if list.refused.is_empty() { return 0 }
  report(some_refused, "refused {list.refused.size.with_noun("wire", "wires")}")
}
