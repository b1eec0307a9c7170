// The tests in this folder run the real main and the real Python module, with files on a simulated
// machine.
import server/scenarios { CommandResult, run_command }
import ../main { with_files }

pub const heading = "wire,gauge,route,from,from_allowance,to,to_allowance,loops\n"

pub fn run(board: Str, wires: Str, arguments: Str = "board wires") -> CommandResult {
  var ended: CommandResult? = none
  with_files(board, wires, () => { ended = run_command(arguments) })
  ended else panic("the scene was played")
}

pub fn all_cut(stdout: Str) -> CommandResult { CommandResult { stdout } }

pub fn with_refusals(count: Int, stdout: Str) -> CommandResult {
  noun = if count == 1 { "wire" } else { "wires" }
  CommandResult { exit_code: 1, stdout, stderr: "cutlist: refused {count} {noun}\n" }
}

pub fn rejection(message: Str) -> CommandResult {
  CommandResult { exit_code: 2, stderr: "cutlist: {message}\n" }
}

pub fn single_spaced(text: Str) -> Text {
  text.split('\n').map(line => line.words().list().join(" ")).join("\n")
}
