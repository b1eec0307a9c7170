import ./lengths { Millimetres }

const names: List<Text> = ["J1", "J1-A", "J1-A-1", "TB-1", "-", "Ø1"]

// Returns a cell's connector, and the one that it could also be a pin of.
fn meanings(cell: Str) -> (Text, Text?) {
  end = Names(names).resolve_end(ListedEnd { cell, allowance: none })
  (end.connector, end.other_meaning)
}

test "a whole name is paired with the next longest that fits" {
  expect meanings("J1 -\tA\u{a0}- 1") == ("J1-A-1", some("J1-A"))
  expect meanings("J1-A-1-") == ("J1-A-1", none)
  expect meanings("- -") == ("-", none)
}

test "a name only fits up to a hyphen, and other spaces count" {
  (cell, label) =
    each(("J10", "J10"), ("J1 A", "J1 A"), ("T B-1", "T B"), ("TB - 12 - 3", "TB - 12"))
  expect meanings(cell) == (label, none)
}

test "a cell with a million hyphens is read in good time, even beside a name as long" {
  hyphens = "-".repeat(1_000_000)
  end = ListedEnd { cell: "J1{hyphens}", allowance: none }
  expect Names(["J1", "J2{hyphens}"]).resolve_end(end).connector == "J1"
}

// The end that a row gives for this cell, on a board with no names.
fn label_end(cell: Str) -> End {
  [wire] = wire_list.parse(wire_list.heading + "W1,20,,{cell},,J2,,") else panic("there's one row")
  Names([]).resolve_end(wire.from)
}

test "a label's pin follows its last hyphen, and spaces aren't part of its name" {
  (cell, connector) = each(
    ("J1-3", "J1"),
    ("J1-3-4", "J1-3"),
    ("J1--3", "J1-"),
    ("--3", "-"),
    ("P2-shield 2", "P2"),
    ("Ø1-é", "Ø1"),
    ("J1 - 3", "J1"),
    ("J1\u{a0}-3", "J1"),
  )
  expect label_end(" {cell} ") == End { cell, connector, allowance: none }
}

test "a label has no pin unless there's something on each side of its last hyphen" {
  cell = each("J1", "J1-", "-3", "-", "--", "J1-3-", "J1\u{2013}3")
  expect label_end(" {cell} ") == End { cell, connector: cell, allowance: none }
}

test "any label is told apart from its pin" (name: Text, pin: Text, allowance: Millimetres?) {
  connector = "({name})"

  // A label with a hyphen needs a pin, or it would be read as having one.
  has_pin = not pin.is_empty() or connector.contains("-")
  cell = connector + if has_pin { "-{pin.replace("-", "")}." } else { "" }
  expect Names([]).resolve_end(ListedEnd { cell, allowance }) == End { cell, connector, allowance }
}
