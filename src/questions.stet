// Puts each question to the Python module, and asks it again if the module dies.
//
// Nothing limits or cancels a run, and a layout that has loaded once can't have a mistake when it's
// loaded again. So after `load`, any reply other than `:ok` is an impossible answer.
import reopen
import runtime
import tasks
import ./board { Board, Segment, Survey }

// A module that dies this many times in a row at one question would probably never answer it.
pub const max_tries = 10

pub type Trouble = keeps_failing | impossible_answer

// `wire` is the one being measured, or none while the layout is first loaded and its names and
// segments listed.
pub data GeometryFailed { trouble: Trouble, wire: Text? }

// Opens a board that's rebuilt after a crash. Only main's own task may call this.
//
// It's rebuilt from these same bytes, so a layout file that's edited during the run can't put two
// boards' lengths in one list. A crash inside `after_crash` can't be caught, which is why
// `Board.open` leaves the loading for later.
pub fn open_board(layout: [u8]) -> Board { reopen.after_crash(() => Board.open(layout)) }

// Fails with the layout's mistake, if it has one.
pub fn load(board: Board) {
  reply = ask(none, () => board.load())
  if reply is :failed(mistake) { fail mistake }
  if reply is not :ok { fail impossible(none) }
}

pub fn names(board: Board) -> List<Text> {
  :ok(answer) = ask(none, () => board.names()) else fail impossible(none)
  answer
}

pub fn segments(board: Board) -> List<Segment> {
  :ok(answer) = ask(none, () => board.segments()) else fail impossible(none)
  answer
}

pub fn survey(board: Board, wire: Str, route: [Text], from: Str, to: Str) -> Survey {
  :ok(answer) = ask(wire, () => board.survey(route, from, to)) else fail impossible(wire)
  answer
}

// A crash is a panic in the call that it interrupts, and the next call starts a new process. No
// question changes the board, so each is safe to repeat.
fn ask<R: Copy + Owned>(wire: Str?, question: concurrent fn() -> R) -> R {
  for _ in 0..max_tries {
    return tasks.isolated(question) catch tasks.StopReport(_) {
      // A module that breaks a guarded claim is wrong, so its next answer can't be trusted either.
      if runtime.last_stop()?.kind == "Ensures" { fail impossible(wire) }
      continue
    }
  }

  fail GeometryFailed { trouble: :keeps_failing, wire }
}

fn impossible(wire: Str?) -> GeometryFailed { GeometryFailed { trouble: :impossible_answer, wire } }
