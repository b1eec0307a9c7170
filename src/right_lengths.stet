// What it means for a cut length to be right. Only claims use these, and they share none of the
// adding up in outcomes.stet, so that one slip can't change both.
import ./board { Connector, Geometry, Segment, Survey }
import ./network { Found, is_only_route }
import ./wires { End, Wire }

// The length is right by what the module said of this wire's own route and connectors.
pub spec fn is_right_length(wire: Wire, length: Int) -> Bool {
  any Geometry.survey(_, route, from, to) returned :ok(survey) {
    asks_about(wire, route, from, to) and is_length_for(wire, survey, length)
  }
}

pub spec fn asks_about(wire: Wire, route: [Text], from: Str, to: Str) -> Bool {
  route == wire.route and from == wire.from.connector and to == wire.to.connector
}

pub spec fn is_length_for(wire: Wire, survey: Survey, length: Int) -> Bool {
  if wire.route.is_empty() {
    any Geometry.segments(_) returned :ok(listed) { is_found_length(wire, survey, listed, length) }
  } else {
    is_typed_length(wire, survey, length)
  }
}

// The whole route is on the board and ends at the wire's connectors, both allowances were given,
// and the length is the least multiple of 5 mm that covers it all.
spec fn is_typed_length(wire: Wire, survey: Survey, length: Int) -> Bool {
  is_on_board(survey)
    and ends_at_connectors(wire, survey)
    and has_allowances(wire, survey)
    and length % 5 == 0
    and length - 5 < raw_length(wire, survey) <= length
}

// Exactly one route joins the wire's connectors, both allowances were given, and the length is the
// least multiple of 5 mm that covers it all.
pub spec fn is_found_length(wire: Wire, survey: Survey, segments: [Segment], length: Int) -> Bool {
  survey.from.node(wire.from.connector) is some(from)
    and survey.to.node(wire.to.connector) is some(to)
    and has_allowances(wire, survey)
    and length % 5 == 0
    and any found: Found {
      is_only_route(segments, found, from, to)
        and length - 5 < found.lengths.sum() + extras(wire, survey) <= length
    }
}

pub spec fn is_on_board(survey: Survey) -> Bool {
  survey.on_board.all(found => found) and survey.segments.all(segment => segment is not none)
}

// Each connector that's on the board has an end of the route to itself.
pub spec fn ends_at_connectors(wire: Wire, survey: Survey) -> Bool {
  ends = (wire.route[0], wire.route[wire.route.size - 1])
  match (survey.from.node(wire.from.connector), survey.to.node(wire.to.connector)) {
    (some(from), some(to)) => (ends.0 == from and ends.1 == to) or (ends.0 == to and ends.1 == from)
    (some(from), none) => ends.0 == from or ends.1 == from
    (none, some(to)) => ends.0 == to or ends.1 == to
    (none, none) => true
  }
}

pub spec fn has_allowance(end: End, connector: Connector) -> Bool {
  end.allowance is not none or connector.line is not none
}

pub spec fn has_allowances(wire: Wire, survey: Survey) -> Bool {
  has_allowance(wire.from, survey.from) and has_allowance(wire.to, survey.to)
}

// A filled cell wins, even 0, and an empty one takes the connector's line. With neither, the wire
// is never cut.
spec fn given_allowance(end: End, connector: Connector) -> Int {
  match (end.allowance, connector.line) {
    (some(typed), _) => typed
    (none, some(line)) => line.allowance
    (none, none) => 0
  }
}

// All that a wire needs beyond its route.
pub spec fn extras(wire: Wire, survey: Survey) -> Int {
  given_allowance(wire.from, survey.from) + given_allowance(wire.to, survey.to) + wire.loops.sum()
}

pub spec fn raw_length(wire: Wire, survey: Survey) -> Int {
  survey.segments.sum(segment => segment else 0) + extras(wire, survey)
}
