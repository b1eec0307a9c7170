const names: List<Text> = ["J1", "J1-A", "J1-A-1", "TB-1", "-", "Ø1"]

// Returns a cell's connector, and the one that it could also be a pin of.
fn meanings(cell: Str) -> (Text, Text?) {
  end = Names(names).read_end(End(cell, none))
  (end.connector, end.other_meaning)
}

test "a whole name is paired with the next longest that fits" {
  expect meanings("J1 -\tA\u{a0}- 1") == ("J1-A-1", some("J1-A"))
  expect meanings("J1-A-1-") == ("J1-A-1", none)
  expect meanings("- -") == ("-", none)
}

test "a name only fits up to a hyphen, and other spaces count" {
  (cell, label) =
    each(("J10", "J10"), ("J1 A", "J1 A"), ("T B-1", "T B"), ("TB - 12 - 3", "TB - 12"))
  expect meanings(cell) == (label, none)
}

test "a cell with a million hyphens is read in good time, even beside a name as long" {
  hyphens = "-".repeat(1_000_000)
  expect Names(["J1", "J2{hyphens}"]).read_end(End("J1{hyphens}", none)).connector == "J1"
}
