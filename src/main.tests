// These tests run the real main and the real Python module, with files on a simulated machine.
import server/scenarios { CommandResult, run_command, start_command, write_file }

// A-B is 500 mm, B-C is 201 mm and B-D is 2 mm.
const layout = """
  node A 0 0
  node B 300 400
  node C 300 601
  node D 301 401
  segment A B
  segment B C
  segment B D
  """

const heading = "wire,gauge,route,from,from_allowance,to,to_allowance,loops\n"

fn with_wires(rows: Str, scene: fn()) {
  scenarios.run(
    main,
    autostart: false,
    files: [("board", layout), ("wires", heading + rows)],
    scene,
  )
}

test "a harness is cut" with scenarios {
  with_wires("W1,20,A B C,J1,25,J2,30,100+50\nW2,18,B A,S1,0,J1,25,\n", () => {
    stdout = """
      Gauge 20: 1 wire
      Wire  Cut mm  From  To
      W1       910  J1    J2

      Gauge 18: 1 wire
      Wire  Cut mm  From  To
      W2       525  S1    J1

      """
    expect run_command("board wires") == CommandResult { stdout }
  })
}

test "refused wires are named, and the rest are still cut" with scenarios {
  with_wires("W1,20,A C,J1,0,J2,0,\nW2,20,A B,J1,0,S1,0,\nW3,20,X,J1,0,J1,0,\n", () => {
    stdout = """
      Gauge 20: 1 wire
      Wire  Cut mm  From  To
      W2       500  J1    S1

      Refused: 2 wires
      W1  no segment joins A and C
      W3  node X isn't on the board

      """
    expect run_command("board wires")
      == CommandResult { exit_code: 1, stdout, stderr: "cutlist: refused 2 wires\n" }
  })
}

fn rejection(message: Str) -> CommandResult {
  CommandResult { exit_code: 2, stderr: "cutlist: {message}\n" }
}

test "a mistake in either file leaves no list" with scenarios {
  with_wires("W1,20,A B,J1,0,S1,0,\nW2,,A B,J1,0,S1,0,\n", () => {
    expect run_command("board wires") == rejection("wires: line 3: gauge is empty")
    expect run_command("board lost") == rejection("lost: no such file or folder")
    expect run_command("lost wires") == rejection("lost: no such file or folder")
  })
}

test "the layout is checked even if there are no wires" with scenarios {
  with_wires("", () => {
    expect run_command("board wires") == CommandResult {}
    write_file("board", "segment A B")
    expect run_command("board wires") == rejection("board: line 1: node A isn't on the board")
  })
}

test "a list that can't be printed is a failure" with scenarios {
  with_wires("W1,20,A B,J1,0,S1,0,\n", () => {
    process = start_command("board wires")
    process.close_output()
    expect process.wait_for_exit(1m) == 3
  })
}

// X isn't on the board.
type Node = a | b | c | d | x
type Gauge = thin | thick
data Planned { gauge: Gauge, start: Node, steps: List<Node>, allowances: (u8, u8), loops: List<u8> }

table model_segment(start: Node, end: Node) -> Int? {
  :a | :b => 500
  :b | :a => 500
  :b | :c => 201
  :c | :b => 201
  :b | :d => 2
  :d | :b => 2
  _  | _  => none
}

// The spec's rule, worked out the slow way. It's none for a route that's refused.
fn model_length(wire: Planned) -> Int? {
  if wire.start is :x { return none }
  var length = Int(wire.allowances.0) + Int(wire.allowances.1), at = wire.start
  for next in wire.steps {
    length += try model_segment(at, next)
    at = next
  }

  for extra in wire.loops { length += Int(extra) }
  while length % 5 != 0 { length += 1 }
  length
}

fn row_for(number: Int, wire: Planned) -> Text {
  route = "{wire.start.name} {wire.steps.map(node => node.name).join(" ")}".upper_ascii()
  loops = wire.loops.map(extra => "{extra}").join("+")
  "W{number},{wire.gauge.name},{route},J1,{wire.allowances.0},J2,{wire.allowances.1},{loops}\n"
}

// Reads a printed list back, as "W1 thin 505" or "W2 refused" for each wire.
fn read_back(list: Str) -> List<Text> {
  var found = List<Text>(), gauge: Text? = none
  for line in list.lines() {
    match line.words().list() {
      [] | ["Wire", ..] => {}
      ["Gauge", name, ..] => gauge = copy name.trim_suffix(":")
      ["Refused:", ..] => gauge = none
      [wire, length, ..] =>
        found.push(if gauge is some(name) { "{wire} {name} {length}" } else { "{wire} refused" })
      else => panic("a line that isn't part of a list")
    }
  }

  found
}

test "every wire comes out once, as the spec's rule says" (planned: List<Planned>) with scenarios {
  var rows = "", expected = List<Text>()
  for number, wire in planned {
    rows.add(row_for(number, wire))
    expected.push(match model_length(wire) {
      some(length) => "W{number} {wire.gauge.name} {length}"
      none => "W{number} refused"
    })
  }

  with_wires(rows, () => {
    run = run_command("board wires")
    expect read_back(run.stdout).sorted() == expected.sorted()
    expect run.exit_code == if expected.any(line => line.ends_with("refused")) { 1 } else { 0 }
  })
}
