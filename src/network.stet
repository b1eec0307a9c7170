// Finds the route between two nodes, if the board's segments make exactly one.
//
// The nodes are numbered once, in a tree for each island of the board. Rings then merge them into
// clusters, and a segment between two clusters is a link. A route is the only one just when it
// follows links alone, so finding it takes one step for each of its segments.
import graph
import ./board { Segment }
import ./lengths { Millimetres }

// The segment from a node to its parent, which has a smaller number.
type Link { parent: Size, segment: Size }

// An island or a cluster goes by the number of its first node. Only that node of a cluster can have
// a link.
type Node { name: Text, island: Size, cluster: Size, link: Link? }

pub type Network {
  pub readonly segments: List<Segment>,
  nodes: List<Node>,
  numbers: Map<Text, Size>,
}

// A route's nodes, and the millimetres from each to the next.
pub data Found { nodes: List<Text>, lengths: List<Millimetres> }

pub type Search = only(Found) | no_route | several_routes

pub fn Network.new(segments: [Segment]) -> Network {
  var (nodes, numbers) = grow_trees(segments)
  merge_rings(edit nodes, numbers, segments)
  Network { segments: copy segments, nodes, numbers }
}

// Numbers the nodes breadth first, and links each to the one that it was reached from.
fn grow_trees(segments: [Segment]) -> (List<Node>, Map<Text, Size>) {
  var exits = Map<Str, List<(Str, Size)>>()
  for at, segment in segments {
    exits.get_or_insert(segment.start, []).push((segment.end, at))
    exits.get_or_insert(segment.end, []).push((segment.start, at))
  }

  var nodes = List<Node>(), numbers = Map<Text, Size>()
  for root, _ in exits {
    if numbers.has(root) { continue }

    island = nodes.size
    numbers[root] = island
    nodes.push(Node { name: root, island, cluster: island, link: none })

    var parent = island
    while parent < nodes.size {
      for (name, segment) in exits[nodes[parent].name] {
        if numbers.has(name) { continue }
        numbers[name] = nodes.size
        nodes.push(Node { name, island, cluster: nodes.size, link: Link { parent, segment } })
      }

      parent += 1
    }
  }

  (nodes, numbers)
}

// Each segment that isn't in a tree closes a ring, whose nodes become one cluster and lose the
// links between them.
fn merge_rings(edit nodes: List<Node>, numbers: Map<Text, Size>, segments: [Segment]) {
  var clusters = graph.UnionFind.new()
  for segment in segments {
    start = numbers[segment.start]
    end = numbers[segment.end]
    if are_linked(nodes, start, end) { continue }

    while clusters.find(start) != clusters.find(end) {
      later = max(clusters.find(start), clusters.find(end))
      link = nodes[later].link else panic("only an island's first node has no link yet")
      _ = clusters.union(later, link.parent)
    }
  }

  for number, edit node in nodes {
    node.cluster = clusters.find(number)
    if node.cluster != number { node.link = none }
  }
}

fn are_linked(nodes: [Node], a: Size, b: Size) -> Bool {
  nodes[max(a, b)].link is some(link) and link.parent == min(a, b)
}

pub fn Network.search(self, from: Str, to: Str) -> Search {
  if from == to { return :only(Found { nodes: [from], lengths: [] }) }

  // A node that no segment touches has no number.
  var start = @numbers.get(from) else return :no_route
  var end = @numbers.get(to) else return :no_route
  if @nodes[start].island != @nodes[end].island { return :no_route }

  // Both ends climb their tree until they meet.
  var ahead = Found { nodes: [], lengths: [] }, behind = Found { nodes: [], lengths: [] }
  while start != end {
    node = @nodes[max(start, end)]
    link = node.link else return :several_routes
    edit half = if start > end { ahead } else { behind }
    half.nodes.push(node.name)
    half.lengths.push(@segments[link.segment].length)
    if start > end { start = link.parent } else { end = link.parent }
  }

  ahead.nodes.push(@nodes[start].name)
  behind.nodes.reverse()
  behind.lengths.reverse()
  :only(Found { nodes: ahead.nodes + behind.nodes, lengths: ahead.lengths + behind.lengths })
}
