// Reads the planner's wire list, a CSV file with a row for each wire.
import csv
import unicode
import ./lengths { Millimetres }

// A wire as its row gives it. Only the board can show which connectors its cells mean.
pub data ListedWire {
  name: Text,
  gauge: Text,
  route: List<Text>,
  from: ListedEnd,
  to: ListedEnd,
  loops: List<Millimetres> = [],
}

// A `from` or `to` cell, and the allowance beside it, which is none if that's empty.
pub data ListedEnd { cell: Text, allowance: Millimetres? }

pub data BadWireList { line: Int, reason: Text }

// Even `loops` is required, so that a misspelled heading can't leave every wire short.
const columns: List<Text> = [
  "wire", "gauge", "route", "from", "from_allowance", "to", "to_allowance", "loops",
]

// The fewest commas that a row can have.
const row_commas = columns.size - 1

type Row { line: Int, headings: [Text], cells: [Text] } where cells.size == headings.size

pub fn parse(text: Str) -> List<ListedWire> {
  read_rows(text) catch csv.ParseError(e) {
    fail BadWireList { line: e.line, reason: "{e.kind.message()}" }
  }
}

fn read_rows(text: Str) -> List<ListedWire> {
  // csv.named_reader would refuse any repeated heading, even that of a column that's ignored.
  var rows = csv.reader(text, ',')
  headings = read_headings(edit rows)
  last_heading = headings.find_last_where(heading => not heading.is_blank())
    else panic("the heading has every column")

  var wires = List<ListedWire>(), first_lines = Map<Text, Int>()
  while next_filled_row(edit rows) {
    reject_hidden_row(rows.line, rows.row)
    if rows.row.size != headings.size {
      fail csv.ParseError { line: rows.line, kind: :wrong_cell_count }
    }

    row = Row { line: rows.line, headings, cells: rows.row }
    if row.cells[last_heading + 1..].any(cell => not cell.is_blank()) {
      fail mistake(row, "there's a filled cell to the right of the last heading")
    }

    wire = read_wire(row)
    if first_lines.get(wire.name) is some(line) {
      fail mistake(row, "wire {wire.name} is already on line {line}")
    }

    first_lines[wire.name] = row.line
    wires.push(wire)
  }

  wires
}

// A spreadsheet saves a blank row as a line of commas, which the reader doesn't skip.
fn next_filled_row(edit rows: csv.Reader) -> Bool {
  while rows.next() {
    if not rows.row.all(cell => cell.is_blank()) { return true }
  }

  false
}

fn reject_hidden_row(line: Int, cells: [Text]) {
  if could_hide_a_row(cells) {
    reason = "{row_commas} or more commas and a line break are in quotes, which could hide a row"
    fail BadWireList { line, reason }
  }
}

// A ditto mark opens a quoted cell, which takes in all that's typed up to the next one. With more
// than one pair of marks, a hidden row's commas are shared between their cells.
fn could_hide_a_row(cells: [Text]) -> Bool {
  cells.any(cell => has_room_for_a_row(cell))
    or has_room_for_a_row(cells.filter(cell => is_between_dittos(cell)).join(""))
}

fn has_room_for_a_row(text: Str) -> Bool {
  (text.has('\n') or text.has('\r')) and text.count(",") >= row_commas
}

// A ditto mark is typed as a cell of its own, so there's a comma or a line break on each side.
fn is_between_dittos(cell: Str) -> Bool {
  text = unicode.trim_where(cell, char => char.is_space() and char is not '\n' | '\r')
  [text.bytes.first(), text.bytes.last()].all(edge => edge is some(',' | '\n' | '\r'))
}

fn read_headings(edit rows: csv.Reader) -> List<Text> {
  (line, titles) = if next_filled_row(edit rows) { (rows.line, rows.row) } else { (1, []) }
  reject_hidden_row(line, titles)

  headings = titles.map(title => unicode.trim(title).lower_ascii())
  for column in columns {
    match headings.count(heading => heading == column) {
      0 => fail BadWireList { line, reason: "there's no column named {column}" }
      1 => {}
      else => fail BadWireList { line, reason: "there's more than one column named {column}" }
    }
  }

  headings
}

fn read_wire(row: Row) -> ListedWire {
  ListedWire {
    name: filled_cell(row, "wire"),
    gauge: filled_cell(row, "gauge"),
    route: unicode.words(cell(row, "route")).map(node => copy node),
    from: read_end(row, "from", "from_allowance"),
    to: read_end(row, "to", "to_allowance"),
    loops: read_loops(row),
  }
}

fn read_end(row: Row, connector_column: Str, allowance_column: Str) -> ListedEnd {
  typed = filled_cell(row, connector_column)
  text = cell(row, allowance_column)
  if text.is_empty() { return ListedEnd { cell: typed, allowance: none } }

  allowance = parse_length(text)
    else fail mistake(row, "{allowance_column} must be whole millimetres, such as 25")
  ListedEnd { cell: typed, allowance }
}

// Loops are joined by + and not by spaces, so that 1 200 can't be read as 201 mm.
fn read_loops(row: Row) -> List<Millimetres> {
  text = cell(row, "loops")
  if text.is_empty() { return [] }

  text.split('+').map(length => {
    parse_length(unicode.trim(length))
      else fail mistake(row, "loops must be whole millimetres, such as 100 or 100+50")
  })
}

fn parse_length(text: Str) -> Millimetres? { Millimetres.of(try text.parse_digits(10)) }

fn filled_cell(row: Row, column: Str) -> Text {
  text = cell(row, column)
  if text.is_empty() { fail mistake(row, "{column} is empty") }
  text
}

fn cell(row: Row, column: Str) -> Text {
  at = row.headings.find(column) else panic("the heading has every column")
  unicode.trim(row.cells[at])
}

fn mistake(row: Row, take reason: Text) -> BadWireList { BadWireList { line: row.line, reason } }
