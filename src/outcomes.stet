// Decides what becomes of one wire, from what the board says about its route and connectors.
import ./board { Connector, Survey }
import ./lengths { Millimetres, cut_length, longest_cut }
import ./network { Found, Network, is_route }
import ./right_lengths {
  ends_at_connectors, extras, has_allowance, has_allowances, is_found_length, is_on_board,
  raw_length,
}
import ./wires { End, Wire }

// A wire that's cut has the route that it was measured along, whether typed or found.
pub type Outcome = cut(length: Millimetres, route: List<Text>) | refused(Refusal)

pub type Refusal =
  // The fault of a cell that's both a name on the board and a pin of another.
  | two_meanings(name: Text, other_meaning: Text)
  // The faults of a typed route.
  | unknown_node(Text)
  | no_segment(Text, Text)
  | wrong_ends
  // The faults of an empty one.
  | unknown_connector(Text)
  | no_route
  | several_routes
  // The faults of a wire whose route is good.
  | no_allowance(Text)
  | too_long

// Decides about a wire whose route was typed.
pub fn decide_typed(wire: Wire, survey: Survey) -> Outcome {
  require survey.on_board.size == wire.route.size, survey.segments.size == wire.route.size - 1
  require survey.segments.all(segment => segment is not some(length) or length > 0)
  require survey.from.is_possible(), survey.to.is_possible()

  // A wire gets a length just when its whole route is on the board and ends at its connectors, and
  // both of those have an allowance.
  claim (result is :cut(_, _))
    == (is_on_board(survey)
      and ends_at_connectors(wire, survey)
      and has_allowances(wire, survey)
      and raw_length(wire, survey) <= longest_cut)

  // That length is the smallest multiple of 5 mm at or above the raw length.
  claim if result is :cut(length, _) {
    length % 5 == 0 and length - 5 < raw_length(wire, survey) <= length
  }

  // The route is never replaced.
  claim if result is :cut(_, route) { route == wire.route }

  // The allowances and loops never eat into the wire that the route itself needs.
  claim if result is :cut(length, _) { length >= survey.segments.sum(segment => segment else 0) }

  // A wire between two different nodes is never cut as if it stayed in one place.
  claim if result is :cut(length, _)
      and survey.from.node(wire.from.connector) is some(from)
      and survey.to.node(wire.to.connector) is some(to) {
    from == to or length > extras(wire, survey)
  }

  // A refusal names the first unknown node, or else the first pair that no segment joins.
  claim (result is :refused(:unknown_node(_))) == survey.on_board.has(false)
  claim if result is :refused(:unknown_node(node)) {
    any at in 0..wire.route.size {
      wire.route[at] == node
        and not survey.on_board[at]
        and every earlier in 0..at { survey.on_board[earlier] }
    }
  }

  claim if result is :refused(:no_segment(start, end)) {
    any at in 0..survey.segments.size {
      wire.route[at] == start
        and wire.route[at + 1] == end
        and survey.segments[at] is none
        and every earlier in 0..at { survey.segments[earlier] is not none }
    }
  }

  // After those comes a route that misses a connector, then a missing allowance, and last a length
  // that's too large.
  claim (result is :refused(:wrong_ends))
    == (is_on_board(survey) and not ends_at_connectors(wire, survey))
  claim (result is :refused(:no_allowance(_)))
    == (is_on_board(survey)
      and ends_at_connectors(wire, survey)
      and not has_allowances(wire, survey))
  claim if result is :refused(:no_allowance(name)) {
    name
      == if has_allowance(wire.from, survey.from) { wire.to.connector } else { wire.from.connector }
  }

  claim if result is :refused(:too_long) {
    is_on_board(survey) and raw_length(wire, survey) > longest_cut
  }

  // A typed route is never refused for the faults of an empty one.
  claim result is not :refused(:unknown_connector(_) | :no_route | :several_routes)

  // Only two_meanings.stet gives this refusal.
  claim result is not :refused(:two_meanings(_, _))

  if survey.on_board.find(false) is some(at) { return :refused(:unknown_node(wire.route[at])) }

  var lengths = List<Millimetres>()
  for at, segment in survey.segments {
    length = segment else return :refused(:no_segment(wire.route[at], wire.route[at + 1]))
    lengths.push(length)
  }

  (first, last) = wire.route_ends()
  if not suits(wire, survey, first, last) and not suits(wire, survey, last, first) {
    return :refused(:wrong_ends)
  }

  add_up(wire, survey, wire.route, lengths)
}

// Decides about a wire whose route is empty.
pub fn decide_found(wire: Wire, survey: Survey, routes: Network) -> Outcome {
  require survey.from.is_possible(), survey.to.is_possible()
  claim if result is :cut(length, _) { is_found_length(wire, survey, routes.segments, length) }

  // A label is the first fault, and `from` is named before `to`.
  claim match (survey.from.node(wire.from.connector), survey.to.node(wire.to.connector)) {
    (none, _) => result == :refused(:unknown_connector(wire.from.connector))
    (some(_), none) => result == :refused(:unknown_connector(wire.to.connector))
    (some(from), some(to)) => match routes.search(from, to) {
      :no_route => result == :refused(:no_route)
      :several_routes => result == :refused(:several_routes)
      // Any other fault is the one that typing the route would give. See `found_is_as_typed`.
      :only(_) => result is :cut(_, _) | :refused(:no_allowance(_) | :too_long)
    }
  }

  // The planner is never told that there's no route when there is one.
  claim if result is :refused(:no_route) {
    survey.from.node(wire.from.connector) is some(from)
      and survey.to.node(wire.to.connector) is some(to)
      and every nodes: List<Text> { not is_route(routes.segments, nodes, from, to) }
  }

  from = survey.from.node(wire.from.connector)
    else return :refused(:unknown_connector(wire.from.connector))
  to = survey.to.node(wire.to.connector) else return :refused(:unknown_connector(wire.to.connector))
  match take routes.search(from, to) {
    :only(found) => add_up(wire, survey, found.nodes, found.lengths)
    :no_route => :refused(:no_route)
    :several_routes => :refused(:several_routes)
  }
}

// Typing the route that was found changes nothing, so long as the module then says the same of its
// nodes, segments and connectors.
pub proof fn found_is_as_typed(
  wire: Wire,
  survey: Survey,
  routes: Network,
  found: Found,
  typed: Survey,
) {
  require survey.from.node(wire.from.connector) is some(from)
    and survey.to.node(wire.to.connector) is some(to)
    and routes.search(from, to) == :only(found)
  require typed.is_possible_for(found.nodes), typed.from == survey.from, typed.to == survey.to
  require not typed.on_board.has(false), typed.segments == found.lengths.map(length => some(length))
  claim decide_found(wire, survey, routes)
    == decide_typed(Wire { ..wire, route: found.nodes }, typed)
}

// A wire's pins change neither its length nor its refusal.
pub proof fn pins_are_ignored(wire: Wire, survey: Survey, routes: Network) {
  require survey.is_possible_for(wire.route)

  spec bare = Wire {
    ..wire,
    from: End { ..wire.from, cell: wire.from.connector },
    to: End { ..wire.to, cell: wire.to.connector },
  }

  claim if wire.route.is_empty() {
    decide_found(wire, survey, routes) == decide_found(bare, survey, routes)
  } else {
    decide_typed(wire, survey) == decide_typed(bare, survey)
  }
}

// Decides about a wire whose route is good, and has segments of these lengths.
fn add_up(
  wire: Wire,
  survey: Survey,
  take route: List<Text>,
  take lengths: List<Millimetres>,
) -> Outcome {
  require survey.from.is_possible(), survey.to.is_possible()
  spec raw = (old lengths).sum() + extras(wire, survey)
  claim if not has_allowance(wire.from, survey.from) {
    result == :refused(:no_allowance(wire.from.connector))
  } else if not has_allowance(wire.to, survey.to) {
    result == :refused(:no_allowance(wire.to.connector))
  } else if raw > longest_cut {
    result == :refused(:too_long)
  } else {
    result is :cut(length, _) and length % 5 == 0 and length - 5 < raw <= length
  }

  claim if result is :cut(_, nodes) { nodes == old route }

  from = allowance(wire.from, survey.from) else return :refused(:no_allowance(wire.from.connector))
  to = allowance(wire.to, survey.to) else return :refused(:no_allowance(wire.to.connector))
  parts = lengths + [from, to] + wire.loops
  if cut_length(parts) is some(length) { :cut(length, route) } else { :refused(:too_long) }
}

fn allowance(end: End, connector: Connector) -> Millimetres? {
  require connector.is_possible()

  if end.allowance is some(typed) { return typed }
  line = try connector.line
  line.allowance
}

// Whether `from` may sit at `start`, and `to` at `end`. Any node suits a connector that's only a
// label.
fn suits(wire: Wire, survey: Survey, start: Str, end: Str) -> Bool {
  (survey.from.node(wire.from.connector) is not some(from) or from == start)
    and (survey.to.node(wire.to.connector) is not some(to) or to == end)
}
