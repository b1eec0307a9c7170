// A cell such as `J1-A` may be both the whole name of a connector and a pin of another. It goes by
// the whole name, unless the other meaning would put the wire elsewhere or change its allowance.
import ./board { Connector, Survey }
import ./network { Network }
import ./outcomes { Refusal }
import ./right_lengths { extras, has_allowances, is_found_length }
import ./wires { End, Wire }

// The wire as it would be if each cell with two meanings were a pin.
pub spec fn pinned_wire(wire: Wire) -> Wire {
  Wire {
    ..wire,
    from: End { ..wire.from, connector: wire.from.other_meaning() },
    to: End { ..wire.to, connector: wire.to.other_meaning() },
  }
}

// What the board would say about that wire.
pub spec fn pinned_survey(wire: Wire, survey: Survey, others: Survey) -> Survey {
  Survey {
    ..survey,
    from: if wire.from.pin_of is none { survey.from } else { others.from },
    to: if wire.to.pin_of is none { survey.to } else { others.to },
  }
}

// Says which cell's two meanings disagree, `from` before `to`. `others` is what the board says
// about each end's other meaning.
pub fn fault(wire: Wire, survey: Survey, others: Survey) -> Refusal? {
  // Only a cell with two meanings is refused here, and the refusal names both.
  claim if result is some(reason) {
    reason is :two_meanings(name, other)
      and ((name == wire.from.connector and wire.from.pin_of == other)
        or (name == wire.to.connector and wire.to.pin_of == other))
  }

  // A wire that gets past this has its ends at the same nodes whichever was meant.
  spec pinned = pinned_survey(wire, survey, others)
  claim if result is none {
    survey.from.node(wire.from.connector) == pinned.from.node(wire.from.other_meaning())
      and survey.to.node(wire.to.connector) == pinned.to.node(wire.to.other_meaning())
  }

  // Its allowances are the same too, wherever both meanings have them.
  claim if result is none and has_allowances(wire, survey) and has_allowances(wire, pinned) {
    extras(wire, survey) == extras(pinned_wire(wire), pinned)
  }

  end_fault(wire.from, survey.from, others.from) else end_fault(wire.to, survey.to, others.to)
}

// Where the two meanings agree, a length that's right for one is right for the other.
pub proof fn suits_both_meanings(wire: Wire, survey: Survey, others: Survey, routes: Network) {
  spec pinned = pinned_survey(wire, survey, others)
  claim if fault(wire, survey, others) is none and has_allowances(wire, pinned) {
    every length: Int {
      if is_found_length(wire, survey, routes.segments, length) {
        is_found_length(pinned_wire(wire), pinned, routes.segments, length)
      }
    }
  }
}

fn end_fault(end: End, connector: Connector, other: Connector) -> Refusal? {
  pin_of = try end.pin_of
  allowances_differ = connector.line is some(line)
    and other.line is some(other_line)
    and line.allowance != other_line.allowance
  if connector.node(end.connector) != other.node(pin_of)
      or (end.allowance is none and allowances_differ) {
    return :two_meanings(end.connector, pin_of)
  }

  none
}
