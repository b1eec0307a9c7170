// Reads segments such as "AB BC", which are 1 mm long, then 2 mm, and so on.
fn segments_of(pairs: Str) -> List<Segment> {
  var segments = List<Segment>()
  for pair in pairs.words() {
    segments.push(Segment { start: pair[..1], end: pair[1..], length: segments.size + 1 })
  }

  segments
}

fn search(pairs: Str, from: Str, to: Str) -> Search { Network(segments_of(pairs)).search(from, to) }

fn only(nodes: Str, lengths: List<Millimetres>) -> Search {
  :only(Found { nodes: nodes.words().map(node => copy node), lengths })
}

test "a route is found from its first node to its last" {
  expect search("AB CB BD DE", "C", "E") == only("C B D E", [2, 3, 4])
  expect search("AB CB BD DE", "E", "A") == only("E D B A", [4, 3, 1])
}

test "the route from a node to itself is that node alone, even on a ring or with no segment" {
  expect search(each("", "AB", "AB BC CA"), "A", "A") == only("A", [])
}

test "no route joins two islands, even if they have rings" {
  expect search(each("", "AB", "AB CD", "AB BE EA CD DF FC"), "A", "D") == :no_route
}

test "a ring is only an obstacle to a route that follows one of its segments" {
  ring = "AB BC CD DB CE BF"
  expect search(ring, "A", "E") == :several_routes
  expect search(ring, "B", "C") == :several_routes
  expect search(ring, "A", "F") == only("A B F", [1, 6])
  expect search("AB BC CA CD DE EF FD", "C", "D") == only("C D", [4])
}

// Tries every way on from the last of these nodes.
fn model_routes(segments: [Segment], so_far: Found, to: Str) -> List<Found> {
  at = so_far.nodes[so_far.nodes.size - 1]
  if at == to { return [so_far] }

  var routes = List<Found>()
  for segment in segments {
    for (start, end) in [(segment.start, segment.end), (segment.end, segment.start)] {
      if start != at or so_far.nodes.has(end) { continue }
      longer = Found { nodes: so_far.nodes + [end], lengths: so_far.lengths + [segment.length] }
      routes.append(model_routes(segments, longer, to))
    }
  }

  routes
}

fn expect_model_searches(segments: [Segment], node_count: Int) {
  network = Network(segments)
  for from in 0..node_count {
    for to in 0..node_count {
      routes = model_routes(segments, Found { nodes: ["N{from}"], lengths: [] }, "N{to}")
      expected: Search = match routes {
        [] => :no_route
        [route] => :only(route)
        else => :several_routes
      }

      expect network.search("N{from}", "N{to}") == expected
    }
  }
}

test "every board of five nodes has the routes that trying every way finds" {
  for choice in 0..1024 {
    var segments = List<Segment>(), bit = 1
    for end in 0..5 {
      for start in 0..end {
        if (choice & bit) != 0 {
          segments.push(Segment { start: "N{start}", end: "N{end}", length: bit })
        }

        bit *= 2
      }
    }

    expect_model_searches(segments, 5)
  }
}

type NodeNumber = Int where 0 <= it < 12

// With about as many segments as nodes, a board has islands, rings and links between them.
test "so does a larger board" (pairs: [(NodeNumber, NodeNumber); 14]) {
  var segments = List<Segment>(), seen = Set<(Int, Int)>()
  for (start, end) in pairs {
    if start == end or seen.has((min(start, end), max(start, end))) { continue }
    seen.add((min(start, end), max(start, end)))
    segments.push(Segment { start: "N{start}", end: "N{end}", length: segments.size + 1 })
  }

  expect_model_searches(segments, 12)
}

test "the check on the links rejects one that's on a ring, or isn't a segment" {
  line = Network(segments_of("AB BC"))
  expect is_sound(line.segments, line.nodes, line.numbers)
  expect not is_sound(
    segments_of(each("AB BC CA", "AB AC", "AB", "AB BC CD")),
    line.nodes,
    line.numbers,
  )
}
