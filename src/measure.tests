// A crash shows up as a panic in the call that it interrupts, so these tests panic in front of the
// real Python module. test/crashes.py kills the real process.
import sim
import ./board { BadLayout, Connector, ConnectorLine, Segment }
import ./lengths { Millimetres }
import ./questions { GeometryFailed, open_board }
import ./wire_list { ListedEnd }

const layout = "node A 0 0\nnode B 0 101\nnode C 0 303\nsegment A B\nsegment B C"
  + "\nconnector P1 C 32\nconnector P1-2 B 32"

fn end(cell: Str, allowance: Millimetres?) -> ListedEnd { ListedEnd { cell, allowance } }

fn wire(name: Str, route: Str) -> ListedWire {
  label = end("J1", 10)
  ListedWire {
    name,
    gauge: "20",
    route: route.words().map(node => copy node),
    from: label,
    to: label,
  }
}

fn outcome_of(entry: Entry) -> Outcome {
  match entry {
    :cut(cut) =>
      :cut(cut.length, (cut.route else panic("routes are shown")).split(' ').map(node => copy node))
    :refused(refused) => :refused(refused.reason)
  }
}

fn measured() -> List<Outcome> {
  found = ListedWire { ..wire("W4", ""), from: end("P1", none), to: end("A", 10) }

  // P1-2 has two meanings, which takes a second question.
  asked_twice = ListedWire { ..wire("W5", "A B"), to: end("P1-2", 10) }

  harness = [wire("W1", "A B"), wire("W2", "A C"), wire("W3", "C B A"), found, asked_twice]
  measure_wires(open_board(layout), harness, shows_routes: true).map(outcome_of)
}

const uninterrupted: List<Outcome> = [
  :cut(125, ["A", "B"]),
  :refused(:no_segment("A", "C")),
  :cut(325, ["C", "B", "A"]),
  :cut(345, ["C", "B", "A"]),
  :refused(:two_meanings("P1-2", "P1")),
]

// Says whether each call crashes. Once the list runs out, none does.
type Schedule { crashes: Deque<Bool> }

fn Schedule.next(edit self) -> Bool { @crashes.pop_front() else false }

shared port Crashes = Schedule { next }

type Crashing {}

Crashing is Geometry {
  forward open

  fn load(self, board: Board) -> Geometry.load {
    if Crashes.next() { panic("the module died") }
    board.load()
  }

  fn names(self, board: Board) -> Geometry.names {
    if Crashes.next() { panic("the module died") }
    board.names()
  }

  fn segments(self, board: Board) -> Geometry.segments {
    if Crashes.next() { panic("the module died") }
    board.segments()
  }

  fn survey(self, board: Board, route: [Text], from: Str, to: Str) -> Geometry.survey {
    if Crashes.next() { panic("the module died") }
    board.survey(route, from, to)
  }
}

// Measures with this many crashes at each question in turn, starting with the load, the names and
// the segments.
fn measured_despite(counts: [Int]) -> List<Outcome> {
  sim.allow_panics(counts.sum())
  var crashes = Deque<Bool>()
  for count in counts {
    for _ in 0..count { crashes.push_back(true) }
    crashes.push_back(false)
  }

  with Crashes = Schedule { crashes }, Geometry = Crashing {} { measured() }
}

type FewCrashes = Int where 0 <= it <= 9

test "crashes don't change any wire's outcome or route" (counts: [FewCrashes; 9]) {
  expect measured_despite(counts.map(count => count)) == uninterrupted
}

test "each question gets ten tries of its own" {
  expect measured_despite([9, 9, 9, 9, 9, 9, 9, 9, 9]) == uninterrupted
}

test "a module that keeps dying at one wire stops the run" {
  expect measured_despite([0, 0, 0, 0, 10]) fails GeometryFailed {
    trouble: :keeps_failing,
    wire: some("W2"),
  }
}

test "a module that keeps dying as it loads stops the run" {
  expect measured_despite([10]) fails GeometryFailed { trouble: :keeps_failing, wire: none }
}

test "a module that keeps dying as it lists the names or the segments stops the run" {
  counts: List<Int> = each([0, 10], [0, 0, 10])
  expect measured_despite(counts) fails GeometryFailed { trouble: :keeps_failing, wire: none }
}

test "the segments aren't asked for if every route is typed" {
  _ = measure_wires(open_board(layout), [wire("W1", "A B")])
  expect Geometry.segments never called
}

test "a wire whose cells have one meaning is asked about once" {
  to = end(each("J1", "P1-3"), 10)
  _ = measure_wires(open_board(layout), [ListedWire { ..wire("W1", "A B"), to }])
  expect Geometry.survey.calls.size == 1
}

fn answer(
  on_board: List<Bool>,
  segments: List<Int?>,
  from: Connector = Connector {},
  to: Connector = Connector {},
) -> Geometry.survey {
  :ok(Survey { on_board, segments, from, to })
}

const negative_allowance = Connector { line: ConnectorLine { node: "A", allowance: -1 } }

test "an impossible answer stops the run" {
  sim.allow_panics(1)
  Geometry.survey.answer_next(
    each(
      answer([true, true], [0]),
      answer([true, true], [-101]),
      answer([true, true], []),
      answer([true], [101]),
      answer([true, true], [101], from: negative_allowance),
      answer([true, true], [101], to: negative_allowance),
      :failed(BadLayout { line: 1, reason: "it loaded before" }),
      :malformed,
    )
  )
  expect measured() fails GeometryFailed { trouble: :impossible_answer, wire: some("W1") }
}

test "an impossible answer to the load stops the run" {
  Geometry.load.answer_next(:malformed)
  expect measured() fails GeometryFailed { trouble: :impossible_answer, wire: none }
}

test "an impossible list of names stops the run" {
  Geometry.names.answer_next(
    each(:failed(BadLayout { line: 1, reason: "it loaded before" }), :malformed)
  )
  expect measured() fails GeometryFailed { trouble: :impossible_answer, wire: none }
}

test "an impossible list of segments stops the run" {
  sim.allow_panics(1)
  Geometry.segments.answer_next(
    each(
      :ok([Segment { start: "A", end: "B", length: 0 }]),
      :ok([Segment { start: "A", end: "B", length: -101 }]),
      :failed(BadLayout { line: 1, reason: "it loaded before" }),
      :malformed,
    )
  )
  expect measured() fails GeometryFailed { trouble: :impossible_answer, wire: none }
}
