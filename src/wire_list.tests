import random

pub const heading = "wire,gauge,route,from,from_allowance,to,to_allowance,loops\n"

// Returns what's wrong with a wire list.
fn complaint(text: Str) -> Text {
  _ = parse(text) catch e { return "{e.line}: {e.reason}" }
  "nothing"
}

const first_wire = ListedWire {
  name: "W1",
  gauge: "20 AWG",
  route: ["A", "B", "C"],
  from: ListedEnd { cell: "J1", allowance: 25 },
  to: ListedEnd { cell: "J2", allowance: 0 },
  loops: [100, 50],
}

test "a row becomes a wire" {
  expect parse(heading + "W1,20 AWG,A B C,J1,25,J2,0,100+50\n") == [first_wire]
  expect parse(heading + "W1,20 AWG,A B C,J1,25,J2,0,") == [ListedWire { ..first_wire, loops: [] }]
  expect parse(heading).is_empty()
}

test "a spreadsheet's export is read" {
  text = "\u{feff}Loops, Wire,Colour,Gauge,Route,From,From_Allowance,To,To_Allowance\r\n"
    + ",,,,,,,,\r\n"
    + "100 + 50, W1 ,red,20 AWG,\"A  B\nC\",J1, 25,J2,0\r\n"
  expect parse(text) == [first_wire]
}

test "every column is required" {
  expect complaint("") == "1: there's no column named wire"
  expect complaint(heading.replace("loops", "loop")) == "1: there's no column named loops"
  expect complaint(heading.replace("route,", "") + "W1,20,J1,,P2,,\n")
    == "1: there's no column named route"
}

test "a column can't be given twice" {
  column = each(heading.trim().split(',').list())
  again = each(copy column, " {column.upper_ascii()}")
  expect parse("{again},{heading}") fails BadWireList { line: 1, .. }
  expect parse("{heading.trim()},{again}") fails BadWireList { line: 1, .. }
}

test "two columns that are ignored may share a name" {
  expect parse(heading.trim() + ",Pin,Pin\nW1,20 AWG,A B C,J1,25,J2,0,100+50,3,7\n") == [first_wire]
}

test "only the route, the allowances and the loops may be empty" {
  expect complaint(heading + ",20,A B,J1,1,J2,1,") == "2: wire is empty"
  expect complaint(heading + "W1,,A B,J1,1,J2,1,") == "2: gauge is empty"
  expect complaint(heading + "W1,20,A B,,1,J2,1,") == "2: from is empty"
  expect complaint(heading + "W1,20,A B,J1,1,,1,") == "2: to is empty"
}

test "an empty route is left to the board" {
  empty = each("", " ", "\u{a0}")
  expect parse(heading + "W1,20 AWG,{empty},J1,25,J2,0,100+50")
    == [ListedWire { ..first_wire, route: [] }]
}

test "an empty allowance is left to the layout, and isn't 0" {
  empty = each("", " ", "\u{a0}")
  expect parse(heading + "W1,20 AWG,A B C,J1,{empty},J2,0,100+50")
    == [ListedWire { ..first_wire, from: ListedEnd { cell: "J1", allowance: none } }]
}

test "a length is never guessed" {
  length = each("-5", "+5", "2.5", "1.000", "1 200", "5+", "5mm", "9223372036854775808")
  expect complaint(heading + "W1,20,A B,J1,{length},J2,1,")
    == "2: from_allowance must be whole millimetres, such as 25"
  expect complaint(heading + "W1,20,A B,J1,1,J2,1,{length}")
    == "2: loops must be whole millimetres, such as 100 or 100+50"
}

test "a row has one cell for each column" {
  row = each("W1,20,A B,J1,1,J2,1", "W1,20,A B,J1,1,J2,1,1,200")
  expect parse(heading + row) fails BadWireList { line: 2, .. }
}

test "two wires can't share a name" {
  expect complaint(heading + "W1,20,A B,J1,1,J2,1,\n\nW1,22,B C,J2,1,J3,1,\n")
    == "4: wire W1 is already on line 2"
}

test "a damaged list is read or refused, without a panic" (position: u16, byte: u8) {
  var bytes = copy (heading + "W1,20,\"A B\",J1,25,J2,0,100+50\n").bytes
  bytes[Int(position) % bytes.size] = byte
  _ = complaint(bytes.utf8_lossy())
}

test "names that differ in case are different wires" {
  wires = parse(heading + "W1,20,A B,J1,1,J2,1,\nw1,20,A B,J1,1,J2,1,\n")
  expect wires.map(wire => wire.name) == ["W1", "w1"]
}

test "the first of several mistakes is reported" {
  expect complaint(heading + "W1,20,A B,J1,1,J2,1,\nW2,,A B,J1,1,J2,1,\nW3,20,A B,J1,1\n")
    == "3: gauge is empty"
}

test "a row without a name is a mistake, and isn't skipped as blank" {
  expect complaint(heading + ",,,,,,,100\n") == "2: wire is empty"
}

// Read leniently, each of these would hide W2 inside a cell of the ignored column.
test "a stray quote or line ending can't swallow a wire" {
  (first_note, second_note, line_end) =
    each(("\"tail", "tail", "\n"), ("6\" tail", "8\" tail", "\n"), ("a", "b", "\r"))
  rows = [
    heading.trim() + ",note",
    "W1,20,A B,J1,1,J2,1,,{first_note}",
    "W2,20,A B,J1,1,J2,1,,{second_note}",
  ]
  expect parse(rows.join(line_end)) fails BadWireList { .. }
}

const hidden_row = "7 or more commas and a line break are in quotes, which could hide a row"

test "a cell with a line break and seven commas is a mistake, on the line where its row starts" {
  line_break = each("\n", "\r\n", "\r")
  start = heading.trim() + ",note\n\nW1,20,\"A\nB\",J1,1,J2,1,,"
  expect complaint("{start}\"a,b,c,d,{line_break}e,f,g,h\"") == "3: {hidden_row}"
  expect complaint("{start}\"a,b,c,d,{line_break}e,f,g\"") == "nothing"
  expect complaint("{start}\"a,b,c,d,e,f,g,h\"") == "nothing"
}

test "the cells between several pairs of ditto marks count as one" {
  mark = each("\"", "\" ")
  expect complaint(heading + "W1,{mark},\",{mark},,P2,,\nW2,20,\",J1,,P2,,\n") == "2: {hidden_row}"
}

test "other cells' commas aren't added up" {
  row = "W1,\"20, red\",\"A\nB\",J1,1,J2,1,,\"a,b,c,d,e,f,\n\""
  expect complaint(heading.trim() + ",note,with\n{row},\",a,b,c,d,e,f,g,\"") == "nothing"
}

test "a heading can't hide a row either" {
  expect complaint(heading.trim() + ",\"\nW1,20,A B,J1,1,J2,1,,\"\n") == "1: {hidden_row}"
}

const spilled_cell = "there's a filled cell to the right of the last heading"

test "only spaces may be to the right of the last heading" {
  blank = each("", " ", "\u{a0}", "\u{200b}")
  start = ",{heading.trim()},,note,{blank},{blank}\n1,W1,20,A B,J1,1,J2,1,,a,b"
  expect complaint("{start},{blank},{blank}") == "nothing"
  expect complaint("{start},c,{blank}") == "2: {spilled_cell}"
  expect complaint("{start},{blank},0") == "2: {spilled_cell}"
}

fn listable_end(end: ListedEnd) -> ListedEnd { ListedEnd { ..end, cell: "({end.cell})" } }

// Makes any generated wire one that a planner could list, with a name of its own.
fn listable(number: Int, wire: ListedWire) -> ListedWire {
  ListedWire {
    ..wire,
    name: "#{number} {wire.name}.",
    gauge: "({wire.gauge})",
    route: wire.route.map(node => "N{unicode.words(node).join("_")}"),
    from: listable_end(wire.from),
    to: listable_end(wire.to),
  }
}

fn allowance_cell(end: ListedEnd) -> Text { end.allowance.map(length => "{length}") else "" }

fn cells_of(wire: ListedWire) -> List<Text> {
  [
    wire.name,
    wire.gauge,
    wire.route.join(" "),
    wire.from.cell,
    allowance_cell(wire.from),
    wire.to.cell,
    allowance_cell(wire.to),
    wire.loops.map(length => "{length}").join("+"),
  ]
}

fn line_of(cells: [Text], order: [Int]) -> Text {
  order.map(column => "\"{cells[column].replace("\"", "\"\"")}\"").join(",") + "\n"
}

// Headings of columns that aren't read. There are few, so that they often repeat.
table OtherColumn | title: Str {
  pin             | "Pin"
  spaced_pin      | " pin "
  near_miss       | "wire colour"
  untitled        | ""
}

fn model_hides_a_row(cells: [Text]) -> Bool {
  var suspects = copy cells, dittoed = ""
  for cell in cells {
    marks = cell.replace("\r", ",").replace("\n", ",")
    if unicode.trim(marks).starts_with(",") and unicode.trim(marks).ends_with(",") {
      dittoed.add(cell)
    }
  }

  suspects.push(dittoed)
  suspects.any(text => text.split(',').count() > 7 and text.replace("\r", "\n").contains("\n"))
}

test "every wire is read back, whatever the other columns and their order" (
  drawn: List<ListedWire>,
  others: List<(OtherColumn, Text)>,
  seed: u32,
) {
  titles =
    heading.trim().split(',').map(name => copy name) + others.map(other => copy other.0.title)
  var order = List.filled_by(titles.size, column => column), rng = random.new(seed)
  rng.shuffle(edit order)

  var text = line_of(titles, order)
  var listed = List<ListedWire>()
  for number, wire in drawn {
    var cells = cells_of(listable(number, wire)) + others.map(other => other.1)
    line = text.count("\n") + 1
    if model_hides_a_row(cells) {
      expect complaint(text + line_of(cells, order)) == "{line}: {hidden_row}"
      continue
    }

    // The wire is only read once the cells to the right of the last heading are emptied.
    for column in reverse order {
      if not titles[column].is_empty() { break }
      if cells[column].is_blank() { continue }
      expect complaint(text + line_of(cells, order)) == "{line}: {spilled_cell}"
      cells[column] = ""
    }

    listed.push(listable(number, wire))
    text.add(line_of(cells, order))
    if rng.below(4) == 0 { text.add(",".repeat(titles.size - 1) + "\n\n") }
  }

  expect parse(text) == listed
}

// A row as it's typed by hand, with no thought for what a quote means in CSV.
fn typed_row(name: Str, others: Int, is_ditto: fn(Int) -> Bool) -> List<Text> {
  var cells: List<Text> = [name, "20", "A B", "J1", "25", "J2", "0", "100"]
  cells.grow_by(others, "red")
  List.filled_by(cells.size, column => if is_ditto(column) { "\"" } else { cells[column] })
}

fn expect_all_or_none(text: Str, names: [Text]) {
  wires = parse(text) catch _ { return }
  expect (text, wires.map(wire => wire.name)) == (text, names)
}

type Column = Int where 0 <= it <= 10
type OtherCount = Int where 0 <= it <= 3

test "a list with ditto marks anywhere gives every wire, or is rejected" (
  dittos: List<List<Column>>,
  others: OtherCount,
  seed: u32,
) {
  line_end = each("\n", "\r\n")
  titles = heading.trim().split(',').map(name => copy name) + List.filled(others, copy "note")
  var order = List.filled_by(titles.size, column => column), rng = random.new(seed)
  rng.shuffle(edit order)

  names = List.filled_by(dittos.size, number => "W{number}")
  var rows: List<List<Text>> = [titles]
  for at, name in names {
    rows.push(typed_row(name, others, column => dittos[at].has(column)))
  }

  lines = rows.map(cells => order.map(column => cells[column]).join(","))
  expect_all_or_none(lines.join(line_end), names)
}

test "every way to put ditto marks in two rows gives both wires, or is rejected" {
  for first in 0..256 {
    for second in 0..256 {
      rows = [
        typed_row("W1", 0, column => ((first >> column) & 1) == 1),
        typed_row("W2", 0, column => ((second >> column) & 1) == 1),
      ]
      expect_all_or_none(heading + rows.map(cells => cells.join(",")).join("\n"), ["W1", "W2"])
    }
  }
}

// Every cell is a number, which suits any column, so only its place can show that it has slipped.
test "stray commas in a full row never give a wire, however the headings and the row end" (
  strays: List<Column>,
  untitled: List<Spaces>,
  seed: u32,
) {
  var titles = heading.trim().split(',').map(name => copy name), rng = random.new(seed)
  rng.shuffle(edit titles)

  var cells = List.filled(titles.size, copy "1")
  for column in strays { cells[column % titles.size].add(",200") }

  headings = (titles + untitled.map(count => " ".repeat(count))).join(",")
  for padding in 0..=untitled.size {
    text = "{headings}\n{cells.join(",")}{",".repeat(padding)}"
    if strays.is_empty() and padding == untitled.size {
      expect parse(text).size == 1
    } else {
      expect parse(text) fails BadWireList { line: 2, .. }
    }
  }
}

test "a no-break space is dropped like any other" {
  expect parse(heading + "W1,20 AWG\u{a0},A\u{a0}B C\u{a0},J1,25,J2,0,100+50\n") == [first_wire]
  expect complaint(heading + "W1,20,A B,J1,1,J2,1,\nW1\u{a0},20,A B,J1,1,J2,1,\n")
    == "3: wire W1 is already on line 2"
  expect complaint(heading + "W1,\u{a0},A B,J1,1,J2,1,\n") == "2: gauge is empty"
}

test "blank rows may come before the headings" {
  expect complaint("\n\n" + heading.replace("loops", "loop")) == "3: there's no column named loops"
  expect parse(",,,,,,,\n" + heading + "W1,20 AWG,A B C,J1,25,J2,0,100+50\n") == [first_wire]
}

test "a line of spaces is a blank row" { expect parse(heading + "  \n").is_empty() }

// A blank row, as the number of spaces in each of its cells.
type Spaces = Int where 0 <= it <= 2
type BlankRow = List<Spaces>

test "blank rows change nothing but the line numbers" (blanks: [List<BlankRow>; 4]) {
  (headings, second_wire) = each(
    (heading, "W2,20,A B,J1,1,J2,1,\n"),
    (heading, "W2,,A B,J1,1,J2,1,\n"),
    (heading, "W2,20\n"),
    (heading.replace("loops", "loop"), ""),
    (heading.replace("loops", "loops,loops"), ""),
  )
  lines: List<Text> = [headings, "W1,20,A B,J1,1,J2,1,\n", second_wire, ""]

  var padded = "", new_numbers = List<Int>()
  for at, line in lines {
    for row in blanks[at] {
      padded.add(row.map(count => " ".repeat(count)).join(",") + "\n")
    }

    new_numbers.push(padded.count("\n") + 1)
    padded.add(line)
  }

  wires = parse(lines.join("")) catch e {
    expect complaint(padded) == "{new_numbers[e.line - 1]}: {e.reason}"
    return
  }

  expect parse(padded) == wires
}
