// The command as a whole. The folder runs/ has its worked examples, by subject, and a slow model.
import server/scenarios { start_command }
import ./runs/helpers { all_cut, heading, rejection, run, with_refusals }
import ./runs/model { model_board }

// Plays a scene on a simulated machine, with the layout in `board` and the wire list in `wires`.
pub fn with_files(board: Str, wires: Str, scene: fn()) {
  scenarios.run(main, autostart: false, files: [("board", board), ("wires", wires)], scene)
}

test "a harness is cut" with scenarios {
  rows = """
    W1,20,A B C,J1,25,J2,30,100+50
    W2,18,B A,S1,0,J1,25,

    """
  stdout = """
    Gauge 20: 1 wire
    Wire  Cut mm  From  To
    W1       910  J1    J2

    Gauge 18: 1 wire
    Wire  Cut mm  From  To
    W2       525  S1    J1

    """
  expect run(model_board, heading + rows) == all_cut(stdout)
}

test "refused wires are named, and the rest are still cut" with scenarios {
  rows = """
    W1,20,A C,J1,0,J2,0,
    W2,20,A B,J1,0,S1,0,
    W3,20,X,J1,0,J1,0,

    """
  stdout = """
    Gauge 20: 1 wire
    Wire  Cut mm  From  To
    W2       500  J1    S1

    Refused: 2 wires
    W1  no segment joins A and C
    W3  node X isn't on the board

    """
  expect run(model_board, heading + rows) == with_refusals(2, stdout)
}

test "a list that can't be printed is a failure" with scenarios {
  with_files(model_board, heading + "W1,20,A B,J1,0,S1,0,\n", () => {
    process = start_command("board wires")
    process.close_output()
    expect process.wait_for_exit(1m) == 3
  })
}

test "a command line without both files is rejected" with scenarios {
  expect run(model_board, heading, "board")
    == rejection("too few arguments for LAYOUT WIRES: expected 2 (see --help)")
}
