// These tests call the real Python module.

const layout = """
  # A segment may come before its nodes.
  segment A B
  node A 0 0
  node B 300 400

  node C 301 401
  node island -5 -5
  segment C B
  connector P1 C 32
  """

fn survey_of(text: Str, route: [Text], from: Str = "J1", to: Str = "J2") -> Survey {
  :ok(survey) = Board.open(text).survey(route, from, to) else panic("the layout is valid")
  survey
}

fn segments(text: Str, route: [Text]) -> List<Int?> { survey_of(text, route).segments }

// Returns what's wrong with a layout.
fn complaint(text: [u8]) -> Text {
  match Board.open(text).load() {
    :ok => "nothing"
    :failed(mistake) => "{mistake.line}: {mistake.reason}"
    else => panic("the module didn't answer")
  }
}

test "a segment has the same length either way, rounded up to a millimetre" {
  expect segments(layout, ["A", "B", "C", "B", "A"]) == [500, 2, 2, 500]
}

test "a segment that's listed twice counts once" {
  expect segments(layout + "\nsegment A B\nsegment B A", ["A", "B"]) == [500]
}

test "the board lists each segment once, with its length" {
  expect Board.open(layout + "\nsegment B A").segments() == :ok([
    Segment { start: "A", end: "B", length: 500 },
    Segment { start: "B", end: "C", length: 2 },
  ])
}

test "the board lists the name of each node and connector once" {
  expect Board.open(layout + "\nconnector B B 5").names() == :ok(["A", "B", "C", "island", "P1"])
}

test "a survey shows unknown nodes and missing segments" {
  expect survey_of(layout, ["island", "A", "A", "B", "b"]) == Survey {
    on_board: [true, true, true, true, false],
    segments: [none, none, 500, none],
    from: Connector {},
    to: Connector {},
  }
}

test "a survey says which connectors have exactly a node's name, on the route or not" {
  node = each("A", "C", "island")
  label = each("S1", "a", "A B", "A\u{200b}", "A\u{0}")
  forward = survey_of(layout, ["A", "B"], node, label)
  expect forward.from.is_node and not forward.to.is_node

  backward = survey_of(layout, ["A", "B"], label, node)
  expect backward.to.is_node and not backward.from.is_node
}

test "a survey gives the line of the connector with exactly that name" {
  largest = 999_999_999_999_999_999
  survey = survey_of(layout + "\nconnector A A {largest}", ["B"], "P1", "A")
  expect survey.from == Connector { line: ConnectorLine { node: "C", allowance: 32 } }
  expect survey.to
    == Connector { is_node: true, line: ConnectorLine { node: "A", allowance: largest } }

  survey_without = survey_of(layout, ["B"], "p1", "C")
  expect survey_without.from.line is none and survey_without.to.line is none
}

test "a segment's length is the least whole number that reaches" (x: i32, y: i32) {
  if x == 0 and y == 0 { return }
  [some(length)] = segments("node A 0 0\nnode B {x} {y}\nsegment A B", ["A", "B"])
    else panic("the segment is there")
  square = i128(x) * i128(x) + i128(y) * i128(y)
  expect i128(length - 1) * i128(length - 1) < square <= i128(length) * i128(length)
}

test "a fraction that a float would lose is still rounded up" {
  expect segments("node A 0 0\nnode B 1000000000 1\nsegment A B", ["A", "B"]) == [1_000_000_001]
}

test "the longest segment fits" {
  far = "9".repeat(18)
  expect segments("node A -{far} -{far}\nnode B {far} {far}\nsegment A B", ["A", "B"])
    == [2_828_427_124_746_190_095]
}

test "a layout from a Windows editor is read" {
  expect segments("\u{feff}node Ä 0 0\r\nnode\tB#1 0 7\r\nsegment Ä B#1\r\n", ["Ä", "B#1"]) == [7]
}

const unknown_form =
  "expected node NAME X Y, or segment NAME NAME, or connector NAME NODE ALLOWANCE"

test "a mistake in the layout is reported with its line" {
  expect complaint("node A 0 0\n\npeg B 1 1") == "3: {unknown_form}"
  expect complaint("segment A B 450") == "1: {unknown_form}"
  expect complaint("node A 0 0\nnode A 1 1") == "2: node A is already on the board"
  expect complaint("segment A B\nnode A 0 0") == "1: node B isn't on the board"
  expect complaint("node A 1 1\nnode B 1 1\nsegment A B")
    == "3: the segment from A to B has no length"
  expect complaint(concat(["node ", [0xff], " 0 0"])) == "1: the line isn't UTF-8"
}

test "a coordinate is never guessed" {
  coordinate = each("1.5", "1_0", "1e3", "٣", "nan", "1000000000000000000")
  expect complaint("node A 0 {coordinate}")
    == "1: a coordinate must be whole millimetres, of at most 18 digits"
}

test "a connector's line may come anywhere, and several connectors may share a node" {
  expect complaint("connector P1 A 0\nnode A 0 0\nconnector P2 A 7\nconnector A A 7") == "nothing"
}

test "a mistake in a connector is reported with its line" {
  nodes = "node A 0 0\nnode B 0 1\n"
  again = each("connector P1 A 5", "connector P1 B 6")
  expect complaint("connector P1 A 5\n{nodes}{again}") == "4: connector P1 already has a line"
  expect complaint("{nodes}connector P1 a 5") == "3: node a isn't on the board"
  expect complaint("{nodes}connector P1 A 5\nconnector P2 P1 5") == "4: node P1 isn't on the board"
  expect complaint("connector B A 5\n{nodes}")
    == "1: connector B is named after a node, so it can't sit at A"
  expect complaint("{nodes}connector P1 A") == "3: {unknown_form}"
  expect complaint("{nodes}connector P1 A 1 200") == "3: {unknown_form}"
}

test "a connector isn't a node for a segment to join" {
  expect complaint("node A 0 0\nnode B 0 1\nconnector P1 B 5\nsegment A P1")
    == "4: node P1 isn't on the board"
}

test "the first segment or connector that doesn't fit the board is reported" {
  expect complaint("connector P1 X 5\nsegment Y Z") == "1: node X isn't on the board"
  expect complaint("segment Y Z\nconnector P1 X 5") == "1: node Y isn't on the board"
}

test "a connector's allowance is never guessed" {
  allowance = each("-1", "-0", "+5", "1.5", "1_0", "1e3", "٣", "5mm", "1000000000000000000")
  expect complaint("node A 0 0\nconnector P1 A {allowance}")
    == "2: an allowance must be whole millimetres, 0 or more, of at most 18 digits"
}

test "a damaged layout is loaded or refused, without a crash" (position: u16, byte: u8) {
  var bytes = copy layout.bytes
  bytes[Int(position) % bytes.size] = byte
  _ = complaint(bytes)
}

test "a no-break space isn't part of a node's name" {
  expect segments("node A\u{a0} 0 0\nnode B 0 7\nsegment A\u{a0} B", ["A", "B"]) == [7]
}

test "a comment needn't be UTF-8" { expect complaint(concat(["# 0.5 mm", [0xb2]])) == "nothing" }
