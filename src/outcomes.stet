// Decides what becomes of one wire, from what the board says about its route and connectors.
import ./board { Survey }
import ./lengths { Millimetres, cut_length, longest_cut }
import ./wires { Wire }

pub type Outcome = cut(Millimetres) | refused(Refusal)
pub type Refusal = unknown_node(Text) | no_segment(Text, Text) | wrong_ends | too_long

pub spec fn is_on_board(survey: Survey) -> Bool {
  survey.on_board.all(found => found) and survey.segments.all(segment => segment is not none)
}

// Each connector that's on the board has an end of the route to itself.
pub spec fn ends_at_connectors(wire: Wire, survey: Survey) -> Bool {
  ends = (wire.route[0], wire.route[wire.route.size - 1])
  match (survey.from.node(wire.from.connector), survey.to.node(wire.to.connector)) {
    (some(from), some(to)) => (ends.0 == from and ends.1 == to) or (ends.0 == to and ends.1 == from)
    (some(from), none) => ends.0 == from or ends.1 == from
    (none, some(to)) => ends.0 == to or ends.1 == to
    (none, none) => true
  }
}

pub spec fn raw_length(wire: Wire, survey: Survey) -> Int {
  survey.segments.sum(segment => segment else 0)
    + wire.from.allowance
    + wire.to.allowance
    + wire.loops.sum()
}

pub fn decide(wire: Wire, survey: Survey) -> Outcome {
  require survey.on_board.size == wire.route.size, survey.segments.size == wire.route.size - 1
  require survey.segments.all(segment => segment is not some(length) or length > 0)

  // A wire gets a length just when its whole route is on the board and ends at its connectors.
  claim (result is :cut(_))
    == (is_on_board(survey)
      and ends_at_connectors(wire, survey)
      and raw_length(wire, survey) <= longest_cut)

  // That length is the smallest multiple of 5 mm at or above the raw length.
  claim if result is :cut(length) {
    length % 5 == 0 and length - 5 < raw_length(wire, survey) <= length
  }

  // The allowances and loops never eat into the wire that the route itself needs.
  claim if result is :cut(length) { length >= survey.segments.sum(segment => segment else 0) }

  // A wire between two different nodes is never cut as if it stayed in one place.
  claim if result is :cut(length)
      and survey.from.node(wire.from.connector) is some(from)
      and survey.to.node(wire.to.connector) is some(to) {
    from == to or length > wire.from.allowance + wire.to.allowance + wire.loops.sum()
  }

  // A refusal names the first unknown node, or else the first pair that no segment joins.
  claim (result is :refused(:unknown_node(_))) == survey.on_board.has(false)
  claim if result is :refused(:unknown_node(node)) {
    any at in 0..wire.route.size {
      wire.route[at] == node
        and not survey.on_board[at]
        and every earlier in 0..at { survey.on_board[earlier] }
    }
  }

  claim if result is :refused(:no_segment(start, end)) {
    any at in 0..survey.segments.size {
      wire.route[at] == start
        and wire.route[at + 1] == end
        and survey.segments[at] is none
        and every earlier in 0..at { survey.segments[earlier] is not none }
    }
  }

  // After those comes a route that misses a connector, and last a length that's too large.
  claim (result is :refused(:wrong_ends))
    == (is_on_board(survey) and not ends_at_connectors(wire, survey))
  claim if result is :refused(:too_long) {
    is_on_board(survey) and raw_length(wire, survey) > longest_cut
  }

  if survey.on_board.find(false) is some(at) { return :refused(:unknown_node(wire.route[at])) }

  var parts: List<Millimetres> = [wire.from.allowance, wire.to.allowance]
  for at, segment in survey.segments {
    length = segment else return :refused(:no_segment(wire.route[at], wire.route[at + 1]))
    parts.push(length)
  }

  (first, last) = wire.route_ends()
  if not suits(wire, survey, first, last) and not suits(wire, survey, last, first) {
    return :refused(:wrong_ends)
  }

  parts.extend(wire.loops)
  if cut_length(parts) is some(length) { :cut(length) } else { :refused(:too_long) }
}

// Whether `from` may sit at `start`, and `to` at `end`. Any node suits a connector that's only a
// label.
fn suits(wire: Wire, survey: Survey, start: Str, end: Str) -> Bool {
  (survey.from.node(wire.from.connector) is not some(from) or from == start)
    and (survey.to.node(wire.to.connector) is not some(to) or to == end)
}
