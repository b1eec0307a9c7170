// Compares whole runs with a slow model of the rules, which shares no code with the program.
import server/scenarios { CommandResult }
import ./helpers { heading, run, single_spaced }

// The board.

// X and Y aren't on the board.
type Node = a | b | c | d | e | f | g | x | y

// D, E and F make a ring, and no segment reaches G.
const nodes_and_segments = """
  node A 0 0
  node B 300 400
  node C 300 601
  node D 301 401
  node E 301 501
  node F 401 401
  node G 0 900
  segment A B
  segment B C
  segment B D
  segment D E
  segment E F
  segment F D

  """

table model_segment(start: Node, end: Node) -> Int? {
  :a       | :b       => 500
  :b       | :a       => 500
  :b       | :c       => 201
  :c       | :b       => 201
  :b       | :d       => 2
  :d       | :b       => 2
  :d       | :e or :f => 100
  :e or :f | :d       => 100
  :e       | :f       => 142
  :f       | :e       => 142
  _        | _        => none
}

fn label(node: Node) -> Text { node.name.upper_ascii() }

// A label has no node, and only a connector with a line has an allowance.
data ModelConnector { name: Text, node: Node? = none, allowance: Int? = none }

// Every name on the board. The layout's `connector` lines are written from this.
const board_connectors: List<ModelConnector> = [
  ModelConnector { name: "A", node: :a, allowance: 21 },
  ModelConnector { name: "B", node: :b },
  ModelConnector { name: "C", node: :c },
  ModelConnector { name: "D", node: :d },
  ModelConnector { name: "E", node: :e },
  ModelConnector { name: "F", node: :f },
  ModelConnector { name: "G", node: :g },
  ModelConnector { name: "P", node: :c, allowance: 32 },
  ModelConnector { name: "Q", node: :c, allowance: 0 },
  ModelConnector { name: "X-1", node: :c, allowance: 32 },
  ModelConnector { name: "A-1", node: :c, allowance: 32 },
  ModelConnector { name: "P-1", node: :c, allowance: 32 },
  ModelConnector { name: "P-2", node: :c, allowance: 0 },
  ModelConnector { name: "B-1", node: :b, allowance: 5 },
  ModelConnector { name: "A-1-1", node: :a, allowance: 21 },
  ModelConnector { name: "P-2-1", node: :c, allowance: 0 },
]

fn line_for(connector: ModelConnector) -> Text? {
  "connector {connector.name} {label(try connector.node)} {try connector.allowance}"
}

pub const model_board = nodes_and_segments + board_connectors.filter_map(line_for).join("\n")

// The wires that a planner might list.

// A jump may go anywhere. Few routes of jumps alone are on the board, so `follow` takes a segment.
type Step = follow(u8) | jump(Node)

// Gauges that only look alike are different.
table Gauge | label: Str {
  bare      | "20"
  upper     | "20 AWG"
  lower     | "20 awg"
}

// What a cell begins with, before any pin. X and Y are only labels.
type Name = a | b | c | d | e | f | g | p | q | x | y

// Few routes end at a node that's drawn by itself, so a connector may take its name from an end.
type Connector = first_node | last_node | named(Name)

// What's typed after a name. With some of these, a longer name in the layout fits too.
table Pin | suffix: Str {
  no_pin  | ""
  one     | "-1"
  two     | "-2"
  word    | "-shield 2"
  empty   | "-"
  minus   | "-V-"
  spaced  | " - 1"
  one_one | "-1-1"
  two_one | "-2 -1"
}

data Planned {
  gauge: Gauge,
  start: Node,
  steps: List<Step>,
  connectors: (Connector, Connector),
  allowances: (u8?, u8?),
  loops: List<u8>,
  // The route's cell is left empty, so `start` and `steps` only choose the connectors.
  is_left_empty: Bool = false,
  pins: (Pin, Pin) = (:no_pin, :no_pin),
}

fn route_of(wire: Planned) -> List<Node> {
  var route: List<Node> = [wire.start], at = wire.start
  for step in wire.steps {
    joined = Node.all.filter(node => model_segment(at, node) is not none)
    at = match step {
      :follow(choice) => if joined.is_empty() { at } else { joined[Int(choice) % joined.size] }
      :jump(node) => node
    }

    route.push(at)
  }

  route
}

fn name_of(connector: Connector, route: [Node]) -> Name {
  match connector {
    :first_node => named_after(route[0])
    :last_node => named_after(route[route.size - 1])
    :named(name) => name
  }
}

fn named_after(node: Node) -> Name { Name.from_name(node.name) else panic("each node has a name") }

fn Name.label(self) -> Text { @name.upper_ascii() }

fn cells_of(wire: Planned) -> (Text, Text) {
  route = route_of(wire)
  from = name_of(wire.connectors.0, route)
  to = name_of(wire.connectors.1, route)
  (from.label() + wire.pins.0.suffix, to.label() + wire.pins.1.suffix)
}

fn cell_for(allowance: u8?) -> Text { allowance.map(length => "{length}") else "" }

fn row_for(number: Int, wire: Planned) -> Text {
  route = if wire.is_left_empty { "" } else { route_of(wire).map(label).join(" ") }
  loops = wire.loops.map(extra => "{extra}").join("+")
  (from, to) = cells_of(wire)
  ends = "{from},{cell_for(wire.allowances.0)},{to},{cell_for(wire.allowances.1)}"
  "W{number},{wire.gauge.label},{route},{ends},{loops}\n"
}

// The rules.

fn parts_of(text: Str) -> List<Text> { text.split('-').map(part => copy part.trim()) }

// The names in the layout that fit a cell, longest first.
fn model_fits(cell: Str) -> List<ModelConnector> {
  parts = parts_of(cell)
  board_connectors
    .filter(
      connector => parts.first_items(connector.name.count("-") + 1).join("-") == connector.name
    )
    .sorted_by(connector => -connector.name.size)
}

fn model_connector(cell: Str) -> ModelConnector {
  if model_fits(cell).first() is some(longest) { return longest }

  (before, pin) = cell.cut_last('-')
  ModelConnector { name: if pin is none or pin == "" { cell } else { before.trim() } }
}

fn model_two_meanings(cell: Str, typed: u8?) -> Text? {
  [longest, next, ..] = model_fits(cell) else return none
  if parts_of(longest.name) != parts_of(cell) { return none }

  both_have_lines = longest.allowance is not none and next.allowance is not none
  if longest.node != next.node
      or (typed is none and both_have_lines and longest.allowance != next.allowance) {
    return "{longest.name} is both a name on the board and a pin of {next.name}"
  }

  none
}

fn connectors_of(wire: Planned) -> (ModelConnector, ModelConnector) {
  (from, to) = cells_of(wire)
  (model_connector(from), model_connector(to))
}

fn model_places(connector: ModelConnector) -> List<Node> {
  if connector.node is some(node) { [node] } else { [:a, :b, :c, :d, :e, :f, :g] }
}

type ModelOutcome = cut(Int, List<Node>) | refused(Text)

// Every way on from `so_far` to `end` that passes no node twice.
fn model_routes(so_far: [Node], end: Node) -> List<List<Node>> {
  at = so_far[so_far.size - 1]
  if at == end { return [copy so_far] }

  Node.all
    .filter(node => model_segment(at, node) is not none and not so_far.has(node))
    .flat_map(node => model_routes(so_far + [node], end))
}

// The spec's rule, worked out the slow way.
fn model_outcome(wire: Planned) -> ModelOutcome {
  cells = cells_of(wire)
  for (cell, typed) in [(cells.0, wire.allowances.0), (cells.1, wire.allowances.1)] {
    if model_two_meanings(cell, typed) is some(reason) { return :refused(reason) }
  }

  if not wire.is_left_empty { return model_typed(wire, route_of(wire)) }

  (from, to) = connectors_of(wire)
  start = from.node else return :refused("connector {from.name} isn't on the board")
  end = to.node else return :refused("connector {to.name} isn't on the board")
  match model_routes([start], end) {
    [] => :refused("no route joins {from.name} and {to.name}")
    [route] => model_typed(wire, route)
    else => :refused("more than one route joins {from.name} and {to.name}")
  }
}

fn model_typed(wire: Planned, route: [Node]) -> ModelOutcome {
  for node in route {
    if node is :x | :y { return :refused("node {label(node)} isn't on the board") }
  }

  var length = 0
  for at in 1..route.size {
    length += model_segment(route[at - 1], route[at])
      else return :refused("no segment joins {label(route[at - 1])} and {label(route[at])}")
  }

  (from, to) = connectors_of(wire)
  if not model_ends_at(route, from, to) { return model_wrong_ends(route, from.name, to.name) }

  for (connector, typed) in [(from, wire.allowances.0), (to, wire.allowances.1)] {
    length += typed.map(allowance => Int(allowance))
      else connector.allowance
      else return :refused("connector {connector.name} has no allowance")
  }

  for extra in wire.loops { length += Int(extra) }
  while length % 5 != 0 { length += 1 }
  :cut(length, copy route)
}

fn model_ends_at(route: [Node], from: ModelConnector, to: ModelConnector) -> Bool {
  first = route[0]
  last = route[route.size - 1]
  good_ends = model_places(from).flat_map(start => model_places(to).map(end => (start, end)))
  good_ends.has((first, last)) or good_ends.has((last, first))
}

fn model_wrong_ends(route: [Node], from: Str, to: Str) -> ModelOutcome {
  ends = "from {label(route[0])} to {label(route[route.size - 1])}"
  :refused("the route runs {ends}, not from {from} to {to}")
}

fn wire_count(count: Int) -> Text {
  if count == 1 { "1 wire" } else { "{count.with_commas()} wires" }
}

// What a run prints, with single spaces between its columns.
fn model_run(planned: [Planned], shows_routes: Bool) -> CommandResult {
  var gauges = Map<Gauge, List<Text>>(), refused = List<Text>()
  for number, wire in planned {
    (from, to) = cells_of(wire)
    match model_outcome(wire) {
      :cut(length, route) => {
        nodes = if shows_routes { " {route.map(label).join(" ")}" } else { "" }
        row = "W{number} {length} {from} {to}{nodes}\n"
        gauges.get_or_insert(wire.gauge, []).push(row)
      }
      :refused(reason) => refused.push("W{number} {reason}\n")
    }
  }

  titles = if shows_routes { "Wire Cut mm From To Route" } else { "Wire Cut mm From To" }
  var sections = gauges.map((gauge, rows) => {
    "Gauge {gauge.label}: {wire_count(rows.size)}\n{titles}\n{rows.join("")}"
  })

  if refused.is_empty() { return CommandResult { stdout: sections.join("\n") } }

  sections.push("Refused: {wire_count(refused.size)}\n{refused.join("")}")
  stderr = "cutlist: refused {wire_count(refused.size)}\n"
  CommandResult { exit_code: 1, stdout: sections.join("\n"), stderr }
}

// The comparison.

fn expect_model_list(planned: [Planned]) {
  var rows = ""
  for number, wire in planned { rows.add(row_for(number, wire)) }

  for (arguments, shows_routes) in [("board wires", false), ("board wires --routes", true)] {
    ended = run(model_board, heading + rows, arguments)
    expect CommandResult { ..ended, stdout: single_spaced(ended.stdout) }
      == model_run(planned, shows_routes)
  }
}

test "the whole list is what the spec's rule says" (planned: List<Planned>) with scenarios {
  expect_model_list(planned)
}

test "every pair of connectors is tried on every pair of route ends" with scenarios {
  from = each(Name.all)
  var planned = List<Planned>()
  for to in Name.all {
    connectors = (Connector.named(from), Connector.named(to))
    for start in Node.all {
      jumper = Planned { gauge: :bare, start, steps: [], connectors, allowances: (1, 2), loops: [] }
      planned.push(jumper)
      for end in Node.all {
        planned.push(Planned { ..jumper, steps: [:jump(end)] })
        planned.push(Planned { ..jumper, steps: [:jump(:b), :jump(end)] })
        planned.push(Planned { ..jumper, steps: [:jump(end)], allowances: (none, none) })
      }
    }
  }

  expect_model_list(planned)
}

test "every pair of connectors is tried with an empty route" with scenarios {
  allowances: (u8?, u8?) = each((1, 2), (0, none), (none, 0), (none, none))
  var planned = List<Planned>()
  for from in Name.all {
    for to in Name.all {
      connectors = (Connector.named(from), Connector.named(to))
      wire = Planned { gauge: :bare, start: :a, steps: [], connectors, allowances, loops: [7] }
      planned.push(Planned { ..wire, is_left_empty: true })
    }
  }

  expect_model_list(planned)
}

test "every pair of pins is tried on connectors with one meaning and with two" with scenarios {
  allowances: (u8?, u8?) = each((1, 2), (0, none), (none, 0), (none, none))
  names: List<Name> = [:a, :b, :p, :x]
  from = Connector.named(each(names))
  ends = names.flat_map(name => Pin.all.map(pin => (Connector.named(name), pin)))
  var planned = List<Planned>()
  for from_pin in Pin.all {
    for (to, to_pin) in ends {
      connectors = (from, to)
      pins = (from_pin, to_pin)
      wire = Planned { gauge: :bare, start: :c, steps: [], connectors, allowances, loops: [], pins }
      planned.push(wire)
      planned.push(Planned { ..wire, steps: [:jump(:b)] })
      planned.push(Planned { ..wire, steps: [:jump(:b), :jump(:a)] })
      planned.push(Planned { ..wire, start: :a, steps: [:jump(:b)] })
      planned.push(Planned { ..wire, is_left_empty: true })
    }
  }

  expect_model_list(planned)
}
