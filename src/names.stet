// Works out which connector a `from` or `to` cell means. Names and pins may both have hyphens, so
// only the names on the board can show where one stops and the other starts.
import unicode
import ./wires { End, Wire }

// The names of the board's nodes and connectors. Their sizes spare a cell that has many hyphens
// from being looked up at each one.
pub type Names { pub readonly all: Set<Text>, sizes: Set<Int> }
  claim every name in @all { @sizes.has(name.size) }

pub fn Names.new(names: [Text]) -> Names {
  claim every name: Text { result.all.has(name) == names.has(name) }

  Names { all: Set.of(names), sizes: Set.of(names.map(name => name.size)) }
}

// The cell without the spaces around its hyphens.
pub fn closed_up(cell: Str) -> Text { cell.split('-').map(part => unicode.trim(part)).join("-") }

// The text is that name, or begins with that name and a hyphen.
pub spec fn fits(name: Str, text: Str) -> Bool {
  text == name or text.bytes.starts_with(name.bytes + ['-'])
}

// It's the longest of the names that fit and are under this size, or none if there's no such name.
spec fn is_longest_fit(found: Text?, names: Set<Text>, text: Str, under: Int) -> Bool {
  (found is not some(name) or (names.has(name) and fits(name, text) and name.size < under))
    and every other in names {
      if fits(other, text) and other.size < under {
        found is some(name) and other.size <= name.size
      }
    }
}

fn Names.longest_fit(self, text: Str, under: Int) -> Text? {
  require 0 <= under <= text.size + 1
  claim is_longest_fit(result, @all, text, under)

  for size in reverse 0..under {
    if size < text.size and text[size] != '-' { continue }
    if @sizes.has(size) and @all.has(text[..size]) { return text[..size] }
  }

  none
}

pub fn Names.read_end(self, typed: End) -> End {
  spec text = closed_up(typed.cell)
  claim result.cell == typed.cell and result.allowance == typed.allowance

  // The connector is the longest name that fits. If there's none, the cell stays a label.
  claim if any name in @all { fits(name, text) } {
    is_longest_fit(result.connector, @all, text, text.size + 1)
      and if result.connector == text {
        is_longest_fit(result.other_meaning, @all, text, text.size)
      } else {
        result.other_meaning is none
      }
  } else {
    result == typed
  }

  // A cell that only one name fits means that connector, and nothing else.
  claim every name in @all {
    if fits(name, text) and every other in @all { other == name or not fits(other, text) } {
      result.connector == name and result.other_meaning is none
    }
  }

  cell = closed_up(typed.cell)
  connector = @longest_fit(cell, under: cell.size + 1) else return typed
  other_meaning = if connector == cell { @longest_fit(cell, under: cell.size) } else { none }
  End { ..typed, connector, other_meaning }
}

pub fn Names.read_wire(self, typed: Wire) -> Wire {
  // Each end is read from its own cell, and the rest of the wire stays as it was typed.
  claim result.from == @read_end(typed.from) and result.to == @read_end(typed.to)
  claim Wire { ..result, from: typed.from, to: typed.to } == typed

  Wire { ..typed, from: @read_end(typed.from), to: @read_end(typed.to) }
}
