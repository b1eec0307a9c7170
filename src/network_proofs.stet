// Why a route that follows links alone is the only one: each link is the one way in or out of all
// that hangs below it, so any other route has to cross the same links in the same order.
part of network

spec fn number_of(network: Network, name: Str) -> Int {
  if network.numbers.get(name) is some(number) { number } else { -1 }
}

spec fn is_parent(nodes: [Node], child: Int, parent: Int) -> Bool {
  0 <= child < nodes.size and nodes[child].link is some(link) and link.parent == parent
}

spec fn is_link(nodes: [Node], a: Int, b: Int) -> Bool {
  is_parent(nodes, a, b) or is_parent(nodes, b, a)
}

// It starts at `from`, and goes from each node to its parent.
spec fn is_climb(nodes: [Node], path: [Size], from: Int) -> Bool {
  path.size > 0
    and path[0] == from
    and (every number in path { number < nodes.size })
    and (every at in 0..path.size - 1 { is_parent(nodes, path[at], path[at + 1]) })
    and every at in 0..path.size {
      every earlier in 0..at { path[earlier] > path[at] }
    }
}

spec fn is_path_of_links(nodes: [Node], path: [Size], from: Int, to: Int) -> Bool {
  path.size > 0
    and path[0] == from
    and path[path.size - 1] == to
    and (every number in path { number < nodes.size })
    and (every at in 0..path.size - 1 { is_link(nodes, path[at], path[at + 1]) })
    and every at in 0..path.size {
      every earlier in 0..at { path[earlier] != path[at] }
    }
}

spec fn share_an_island(network: Network, a: Str, b: Str) -> Bool {
  network.numbers.get(a) is some(start)
    and network.numbers.get(b) is some(end)
    and network.nodes[start].island == network.nodes[end].island
}

proof fn stays_on_its_island(network: Network, route: [Text], from: Str, to: Str, at: Int) {
  require is_route(network.segments, route, from, to), 0 <= at < route.size
  claim at == 0 or share_an_island(network, from, route[at])

  if at > 0 { stays_on_its_island(network, route, from, to, at - 1) }
}

// The node is in the cluster that starts at `top`, or in one that hangs below it.
spec fn is_below(nodes: [Node], number: Int, top: Int) -> Bool {
  claim if result { number >= top }
  decreases max(number, 0)

  if not 0 <= number < nodes.size { return false }
  cluster = nodes[number].cluster
  if cluster > number { return false }
  cluster == top
    or (nodes[cluster].link is some(link)
      and link.parent < cluster
      and is_below(nodes, link.parent, top))
}

// A segment with just one end below `top` is the link from `top` to its parent.
proof fn only_its_link_leaves(network: Network, top: Int, parent: Int, a: Str, b: Str) {
  require is_parent(network.nodes, top, parent)
  require any segment in network.segments { segment.joins(a, b) }
  claim is_below(network.nodes, number_of(network, a), top)
      == is_below(network.nodes, number_of(network, b), top)
    or (number_of(network, a) == top and number_of(network, b) == parent)
    or (number_of(network, b) == top and number_of(network, a) == parent)
}

// From `at` on, a route stays on one side of a link, unless it crosses that link.
proof fn stays_on_its_side(
  network: Network,
  route: [Text],
  from: Str,
  to: Str,
  top: Int,
  parent: Int,
  at: Int,
) {
  require is_route(network.segments, route, from, to), 0 <= at < route.size
  require is_parent(network.nodes, top, parent)
  claim is_below(network.nodes, number_of(network, route[at]), top)
      == is_below(network.nodes, number_of(network, to), top)
    or any step in at..route.size - 1 {
      (number_of(network, route[step]) == top and number_of(network, route[step + 1]) == parent)
        or (number_of(network, route[step]) == parent
          and number_of(network, route[step + 1]) == top)
    }

  decreases route.size - at

  if at < route.size - 1 {
    only_its_link_leaves(network, top, parent, route[at], route[at + 1])
    stays_on_its_side(network, route, from, to, top, parent, at + 1)
  }
}

spec fn follows_links(network: Network, route: [Text]) -> Bool {
  every at in 0..route.size - 1 {
    is_link(network.nodes, number_of(network, route[at]), number_of(network, route[at + 1]))
  }
}

// Where two routes agree, the one that follows a link next makes the other follow it too.
proof fn agree_up_to(network: Network, route: [Text], other: [Text], from: Str, to: Str, at: Int) {
  require is_route(network.segments, route, from, to), follows_links(network, route)
  require is_route(network.segments, other, from, to), 0 <= at < route.size
  claim at < other.size and other[at] == route[at]

  if at > 0 {
    agree_up_to(network, route, other, from, to, at - 1)
    here = number_of(network, route[at - 1])
    next = number_of(network, route[at])
    top = max(here, next)
    parent = min(here, next)
    prove is_parent(network.nodes, top, parent)
    prove is_below(network.nodes, top, top) and not is_below(network.nodes, parent, top)
    stays_on_its_side(network, route, from, to, top, parent, at)
    prove is_below(network.nodes, next, top) == is_below(network.nodes, number_of(network, to), top)
    stays_on_its_side(network, other, from, to, top, parent, at - 1)
  }
}

proof fn links_leave_no_choice(network: Network, route: [Text], other: [Text], from: Str, to: Str) {
  require is_route(network.segments, route, from, to), follows_links(network, route)
  require is_route(network.segments, other, from, to)
  claim other == route
  prove every at in 0..route.size { at < other.size and other[at] == route[at] } by {
    agree_up_to(network, route, other, from, to, at)
  }
}

// `found` has the names and lengths along a path of links.
proof fn is_the_only_route(network: Network, path: [Size], found: Found, from: Str, to: Str) {
  require is_path_of_links(network.nodes, path, number_of(network, from), number_of(network, to))
  require found.nodes == path.map(number => network.nodes[number].name)
  require found.lengths.size == path.size - 1
  require every at, length in found.lengths {
    length == network.link_length(path[at], path[at + 1])
  }

  claim is_only_route(network.segments, found, from, to)

  prove every at, length in found.lengths {
    any segment in network.segments {
      segment.joins(found.nodes[at], found.nodes[at + 1]) and segment.length == length
    }
  }

  prove is_route(network.segments, found.nodes, from, to)
  prove every at in 0..path.size { number_of(network, found.nodes[at]) == path[at] }
  prove every other: List<Text> {
    if is_route(network.segments, other, from, to) { other == found.nodes }
  } by {
    links_leave_no_choice(network, found.nodes, other, from, to)
  }
}
