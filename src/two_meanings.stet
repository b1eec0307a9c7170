// A cell such as `J1-A` has two meanings if it's both the whole name of one connector and a pin of
// another. The wire goes by the whole name, and is refused if the other meaning would put it
// elsewhere or change its allowance.
import ./board { Board, Connector, Geometry, Survey }
import ./network { Network }
import ./outcomes { Refusal }
import ./questions
import ./right_lengths { asks_about, extras, has_allowances, is_found_length, is_length_for }
import ./wires { End, Wire }

// Returns the wire's refusal if a cell's two meanings disagree. It only asks the module about the
// other meanings if the wire has any.
pub fn check(board: Board, wire: Wire, survey: Survey) -> Refusal? {
  claim if succeeds { is_checked(wire, survey, result) }

  if not has_two_meanings(wire) { return none }
  other_meanings =
    questions.survey(board, wire.name, [], other_name(wire.from), other_name(wire.to))
  fault(wire, survey, other_meanings)
}

fn has_two_meanings(wire: Wire) -> Bool {
  wire.from.other_meaning is not none or wire.to.other_meaning is not none
}

// The module answers for both ends at once, so an end with one meaning stands in with that one.
fn other_name(end: End) -> Text { end.other_meaning else end.connector }

// Says which cell's two meanings disagree, `from` before `to`. `other_meanings` is what the board
// says about each end's other meaning.
fn fault(wire: Wire, survey: Survey, other_meanings: Survey) -> Refusal? {
  // Only a cell with two meanings is refused here, and the refusal names both.
  claim if result is some(reason) {
    reason is :two_meanings(name, other)
      and ((name == wire.from.connector and wire.from.other_meaning == other)
        or (name == wire.to.connector and wire.to.other_meaning == other))
  }

  // A wire that gets past this has its ends at the same nodes whichever was meant.
  spec other = survey_with_other_meanings(wire, survey, other_meanings)
  claim if result is none {
    survey.from.node(wire.from.connector) == other.from.node(other_name(wire.from))
      and survey.to.node(wire.to.connector) == other.to.node(other_name(wire.to))
  }

  // Its allowances are the same too, wherever both meanings have them.
  claim if result is none and has_allowances(wire, survey) and has_allowances(wire, other) {
    extras(wire, survey) == extras(wire_with_other_meanings(wire), other)
  }

  end_fault(wire.from, survey.from, other_meanings.from)
    else end_fault(wire.to, survey.to, other_meanings.to)
}

fn end_fault(end: End, connector: Connector, other: Connector) -> Refusal? {
  other_meaning = try end.other_meaning
  allowances_differ = connector.line is some(line)
    and other.line is some(other_line)
    and line.allowance != other_line.allowance
  if connector.node(end.connector) != other.node(other_meaning)
      or (end.allowance is none and allowances_differ) {
    return :two_meanings(end.connector, other_meaning)
  }

  none
}

// This refusal, or the lack of one, is what the module's answer about the other meanings calls for.
pub spec fn is_checked(wire: Wire, survey: Survey, refusal: Refusal?) -> Bool {
  if has_two_meanings(wire) {
    any Geometry.survey(_, _, from, to) returned :ok(other_meanings) {
      from == other_name(wire.from)
        and to == other_name(wire.to)
        and refusal == fault(wire, survey, other_meanings)
    }
  } else {
    refusal is none
  }
}

// If the wire has two meanings, the length is right for both, unless the other lacks an allowance.
pub spec fn is_right_for_both(wire: Wire, length: Int) -> Bool {
  not has_two_meanings(wire)
    or any Geometry.survey(_, route, from, to) returned :ok(survey) {
      asks_about(wire, route, from, to)
        and is_length_for(wire, survey, length)
        and is_right_for_other_meanings(wire, survey, length)
    }
}

spec fn is_right_for_other_meanings(wire: Wire, survey: Survey, length: Int) -> Bool {
  any Geometry.survey(_, _, from, to) returned :ok(other_meanings) {
    other = survey_with_other_meanings(wire, survey, other_meanings)
    from == other_name(wire.from)
      and to == other_name(wire.to)
      and (is_length_for(wire_with_other_meanings(wire), other, length)
        or not has_allowances(wire, other))
  }
}

// The wire as it would be if each cell with two meanings had the other one.
spec fn wire_with_other_meanings(wire: Wire) -> Wire {
  Wire {
    ..wire,
    from: End { ..wire.from, connector: other_name(wire.from) },
    to: End { ..wire.to, connector: other_name(wire.to) },
  }
}

// What the board would say about that wire.
spec fn survey_with_other_meanings(wire: Wire, survey: Survey, other_meanings: Survey) -> Survey {
  Survey {
    ..survey,
    from: if wire.from.other_meaning is none { survey.from } else { other_meanings.from },
    to: if wire.to.other_meaning is none { survey.to } else { other_meanings.to },
  }
}

// Where the two meanings agree, a found route's length that's right for one is right for the other.
pub proof fn found_length_suits_both(wire: Wire, survey: Survey, routes: Network) {
  claim every other_meanings: Survey {
    other = survey_with_other_meanings(wire, survey, other_meanings)
    if fault(wire, survey, other_meanings) is none and has_allowances(wire, other) {
      every length: Int {
        if is_found_length(wire, survey, routes.segments, length) {
          is_found_length(wire_with_other_meanings(wire), other, routes.segments, length)
        }
      }
    }
  }
}
