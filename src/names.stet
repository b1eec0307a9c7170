// Works out which connector a `from` or `to` cell means. Names and pins may both have hyphens, so
// only the names on the board can show where one stops and the other starts.
import unicode
import ./wire_list { ListedEnd, ListedWire }
import ./wires { End, Wire }

// The names of the board's nodes and connectors. Their sizes spare a cell that has many hyphens
// from being looked up at each one.
pub type Names { pub readonly all: Set<Text>, sizes: Set<Int> }
  claim every name in @all { @sizes.has(name.size) }

pub fn Names.new(names: [Text]) -> Names {
  claim every name: Text { result.all.has(name) == names.has(name) }

  Names { all: Set.of(names), sizes: Set.of(names.map(name => name.size)) }
}

// The cell without the spaces around its hyphens.
pub fn closed_up(cell: Str) -> Text { cell.split('-').map(part => unicode.trim(part)).join("-") }

// The text is that name, or begins with that name and a hyphen.
pub spec fn fits(name: Str, text: Str) -> Bool {
  text == name or text.bytes.starts_with(name.bytes + ['-'])
}

// It's the longest of the names that fit and are under this size, or none if there's no such name.
spec fn is_longest_fit(found: Text?, names: Set<Text>, text: Str, under: Int) -> Bool {
  (found is not some(name) or (names.has(name) and fits(name, text) and name.size < under))
    and every other in names {
      if fits(other, text) and other.size < under {
        found is some(name) and other.size <= name.size
      }
    }
}

fn Names.longest_fit(self, text: Str, under: Int) -> Text? {
  require 0 <= under <= text.size + 1
  claim is_longest_fit(result, @all, text, under)

  for size in reverse 0..under {
    if size < text.size and text[size] != '-' { continue }
    if @sizes.has(size) and @all.has(text[..size]) { return text[..size] }
  }

  none
}

// A cell that no name fits is a label, whose pin follows its last hyphen.
fn label_of(cell: Str) -> Text {
  // It has a pin just when there's something on each side of its last hyphen.
  claim (result == cell)
    == (cell.bytes.find_last('-') is not some(at) or at == 0 or at == cell.size - 1)

  (before, pin) = cell.cut_last('-')
  if before.is_empty() or (pin else "").is_empty() { return cell }

  (label, _) = unicode.split_suffix_where(before, char => char.is_space())
  label
}

pub fn Names.resolve_end(self, listed: ListedEnd) -> End {
  spec text = closed_up(listed.cell)

  // Nothing that was typed is lost.
  claim result.cell == listed.cell and result.allowance == listed.allowance

  // The connector is the longest name that fits. If there's none, the cell is a label.
  claim if any name in @all { fits(name, text) } {
    is_longest_fit(result.connector, @all, text, text.size + 1)
      and if result.connector == text {
        is_longest_fit(result.other_meaning, @all, text, text.size)
      } else {
        result.other_meaning is none
      }
  } else {
    result.connector == label_of(listed.cell) and result.other_meaning is none
  }

  // A cell that only one name fits means that connector, and nothing else.
  claim every name in @all {
    if fits(name, text) and every other in @all { other == name or not fits(other, text) } {
      result.connector == name and result.other_meaning is none
    }
  }

  ListedEnd { cell, allowance } = listed
  closed = closed_up(cell)
  connector = @longest_fit(closed, under: closed.size + 1)
    else return End { cell, connector: label_of(cell), allowance }
  other_meaning = if connector == closed { @longest_fit(closed, under: closed.size) } else { none }
  End { cell, connector, other_meaning, allowance }
}

pub fn Names.resolve_wire(self, take listed: ListedWire) -> Wire {
  // Each end comes from its own cell, and the rest of the wire stays as it was typed.
  spec typed = old listed
  claim result.from == @resolve_end(typed.from) and result.to == @resolve_end(typed.to)
  claim result.name == typed.name and result.gauge == typed.gauge
  claim result.route == typed.route and result.loops == typed.loops

  ListedWire { name, gauge, route, from, to, loops } = take listed
  Wire { name, gauge, route, from: @resolve_end(from), to: @resolve_end(to), loops }
}
