// The cut list: the wires to cut, grouped by gauge, and then the wires that were refused.
import printf
import unicode
import ./lengths { Millimetres }
import ./outcomes { Outcome, Refusal }
import ./wires { Wire }

pub type Entry = cut(Cut) | refused(Refused)

pub data Cut { wire: Wire, length: Millimetres, route: Text? }
pub data Refused { wire: Wire, reason: Refusal }

// The route is only kept if it's to be shown, since found routes can far outweigh both files.
pub fn Entry.new(take wire: Wire, outcome: Outcome, shows_routes: Bool) -> Entry {
  claim result.wire() == old wire and result.has_outcome(outcome)

  match outcome {
    :cut(length, nodes) => {
      route = if shows_routes { nodes.join(" ") } else { none }
      :cut(Cut { wire, length, route })
    }
    :refused(reason) => :refused(Refused { wire, reason })
  }
}

pub spec fn Entry.wire(self) -> Wire {
  match self {
    :cut(cut) => cut.wire
    :refused(refused) => refused.wire
  }
}

// It has that outcome's length, or its reason for refusing the wire.
pub spec fn Entry.has_outcome(self, outcome: Outcome) -> Bool {
  match outcome {
    :cut(length, _) => self is :cut(cut) and cut.length == length
    :refused(reason) => self is :refused(refused) and refused.reason == reason
  }
}

pub type CutList {
  pub readonly by_gauge: Map<Text, List<Cut>>,
  pub readonly refused: List<Refused>,
}

pub fn CutList.new(entries: [Entry]) -> CutList {
  // No wire is left off the list.
  claim every entry in entries {
    match entry {
      :cut(cut) => result.by_gauge.get(cut.wire.gauge) is some(group) and group.has(cut)
      :refused(refused) => result.refused.has(refused)
    }
  }

  // Nothing is added, repeated or put under another gauge.
  claim every gauge, group in result.by_gauge {
    group == entries.filter_map(as_cut).filter(cut => cut.wire.gauge == gauge)
  }

  claim result.refused == entries.filter_map(as_refused)

  // A gauge is only listed if it has a wire to cut.
  claim every _, group in result.by_gauge { not group.is_empty() }

  // Only a wire that was given a length is listed with one, and only a refused one as refused.
  claim every _, group in result.by_gauge {
    every cut in group { entries.has(:cut(cut)) }
  }

  claim every refused in result.refused { entries.has(:refused(refused)) }

  CutList {
    by_gauge: entries.filter_map(as_cut).group_by(cut => cut.wire.gauge),
    refused: entries.filter_map(as_refused),
  }
}

fn as_cut(entry: Entry) -> Cut? {
  if entry is :cut(cut) { cut } else { none }
}

fn as_refused(entry: Entry) -> Refused? {
  if entry is :refused(refused) { refused } else { none }
}

pub fn CutList.text(self, shows_routes: Bool) -> Text {
  var sections = @by_gauge.map((gauge, cuts) => gauge_section(gauge, cuts, shows_routes))
  if not @refused.is_empty() { sections.push(refused_section(@refused)) }
  sections.join("\n")
}

fn gauge_section(gauge: Str, cuts: [Cut], shows_routes: Bool) -> Text {
  var rows: List<List<Text>> = [["Wire", "Cut mm", "From", "To"]]
  if shows_routes { rows[0].push("Route") }

  for cut in cuts {
    var row: List<Text> = [cut.wire.name, "{cut.length}", cut.wire.from.cell, cut.wire.to.cell]
    if shows_routes {
      row.push(cut.route else panic("a route that's to be shown was kept"))
    }

    rows.push(row)
  }

  heading("Gauge {gauge}", cuts.size) + unicode.format_table(rows, [:left, :right])
}

fn refused_section(wires: [Refused]) -> Text {
  var rows = List<List<Text>>()
  for refused in wires { rows.push([refused.wire.name, explain(refused)]) }
  heading("Refused", wires.size) + unicode.format_table(rows, [])
}

fn heading(title: Str, count: Int) -> Text {
  "{printf.replace_control_chars(title)}: {count.with_noun("wire", "wires")}\n"
}

fn explain(refused: Refused) -> Text {
  wire = refused.wire
  match refused.reason {
    :two_meanings(name, other_meaning) =>
      "{name} is both a name on the board and a pin of {other_meaning}"
    :unknown_node(node) => "node {node} isn't on the board"
    :no_segment(start, end) => "no segment joins {start} and {end}"
    :wrong_ends => explain_ends(wire)
    :unknown_connector(connector) => "connector {connector} isn't on the board"
    :no_route => "no route joins {wire.from.connector} and {wire.to.connector}"
    :several_routes => "more than one route joins {wire.from.connector} and {wire.to.connector}"
    :no_allowance(connector) => "connector {connector} has no allowance"
    :too_long => "its length is too large to work out"
  }
}

fn explain_ends(wire: Wire) -> Text {
  (first, last) = wire.route_ends()
  "the route runs from {first} to {last}, not from {wire.from.connector} to {wire.to.connector}"
}
