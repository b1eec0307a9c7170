// Finds the route between two nodes, if the board's segments make exactly one.
//
// The nodes are numbered once, in a tree for each island of the board. Rings then merge them into
// clusters, and a segment between two clusters is a link. A route is the only one just when it
// follows links alone, so finding it takes one step for each of its segments.
part network_proofs

import graph
import ./board { Segment }
import ./lengths { Millimetres }

// The segment from a node to its parent, which has a smaller number.
type Link { parent: Size, segment: Size }

// An island or a cluster goes by the number of its first node. Only that node of a cluster can have
// a link.
type Node { name: Text, island: Size, cluster: Size, link: Link? }

pub type Network {
  pub readonly segments: List<Segment>,
  nodes: List<Node>,
  numbers: Map<Text, Size>,
}
  claim is_sound(@segments, @nodes, @numbers)

// A route's nodes, and the millimetres from each to the next.
pub data Found { nodes: List<Text>, lengths: List<Millimetres> }

pub type Search = only(Found) | no_route | several_routes

// It runs along segments from `from` to `to`, and passes no node twice.
pub spec fn is_route(segments: [Segment], nodes: [Text], from: Str, to: Str) -> Bool {
  nodes.size > 0
    and nodes[0] == from
    and nodes[nodes.size - 1] == to
    and (every at in 0..nodes.size - 1 {
      any segment in segments { segment.joins(nodes[at], nodes[at + 1]) }
    })
    and every at in 0..nodes.size {
      every earlier in 0..at { nodes[earlier] != nodes[at] }
    }
}

// It's a route, there's no other, and each of its lengths is that of the segment that it follows.
pub spec fn is_only_route(segments: [Segment], found: Found, from: Str, to: Str) -> Bool {
  is_route(segments, found.nodes, from, to)
    and (every other: List<Text> {
      if is_route(segments, other, from, to) { other == found.nodes }
    })
    and found.lengths.size == found.nodes.size - 1
    and every at, length in found.lengths {
      any segment in segments {
        segment.joins(found.nodes[at], found.nodes[at + 1]) and segment.length == length
      }
    }
}

pub fn Network.new(segments: [Segment]) -> Network {
  require segments.all(segment => segment.length > 0)
  claim result.segments == segments

  var (nodes, numbers) = grow_trees(segments)
  merge_rings(edit nodes, numbers, segments)
  if not is_sound(segments, nodes, numbers) { panic("the links don't match the segments") }
  Network { segments: copy segments, nodes, numbers }
}

// Numbers the nodes breadth first, and links each to the one that it was reached from.
fn grow_trees(segments: [Segment]) -> (List<Node>, Map<Text, Size>) {
  var exits = Map<Str, List<(Str, Size)>>()
  for at, segment in segments {
    exits.get_or_insert(segment.start, []).push((segment.end, at))
    exits.get_or_insert(segment.end, []).push((segment.start, at))
  }

  var nodes = List<Node>(), numbers = Map<Text, Size>()
  for root, _ in exits {
    if numbers.has(root) { continue }

    island = nodes.size
    numbers[root] = island
    nodes.push(Node { name: root, island, cluster: island, link: none })

    var parent = island
    while parent < nodes.size {
      for (name, segment) in exits[nodes[parent].name] {
        if numbers.has(name) { continue }
        numbers[name] = nodes.size
        nodes.push(Node { name, island, cluster: nodes.size, link: Link { parent, segment } })
      }

      parent += 1
    }
  }

  (nodes, numbers)
}

// Each segment that isn't in a tree closes a ring, whose nodes become one cluster and lose the
// links between them.
fn merge_rings(edit nodes: List<Node>, numbers: Map<Text, Size>, segments: [Segment]) {
  var clusters = graph.UnionFind.new()
  for segment in segments {
    start = numbers[segment.start]
    end = numbers[segment.end]
    if are_linked(nodes, start, end) { continue }

    while clusters.find(start) != clusters.find(end) {
      later = max(clusters.find(start), clusters.find(end))
      link = nodes[later].link else panic("only an island's first node has no link yet")
      _ = clusters.union(later, link.parent)
    }
  }

  for number, edit node in nodes {
    node.cluster = clusters.find(number)
    if node.cluster != number { node.link = none }
  }
}

fn are_linked(nodes: [Node], a: Size, b: Size) -> Bool {
  nodes[max(a, b)].link is some(link) and link.parent == min(a, b)
}

// All that the proofs need to know of the trees and clusters, however they were made.
fn is_sound(segments: [Segment], nodes: [Node], numbers: Map<Text, Size>) -> Bool {
  for name, number in numbers {
    if number >= nodes.size or nodes[number].name != name { return false }
  }

  for number, node in nodes {
    if numbers.get(node.name) != number or node.cluster > number { return false }
    if node.link is some(link) {
      if node.cluster != number or link.parent >= number or link.segment >= segments.size {
        return false
      }

      if not segments[link.segment].joins(node.name, nodes[link.parent].name) { return false }
    }
  }

  // No segment leaves an island, and only a link leaves a cluster.
  for segment in segments {
    start = numbers.get(segment.start) else return false
    end = numbers.get(segment.end) else return false
    if segment.length <= 0 or nodes[start].island != nodes[end].island { return false }
    if nodes[start].cluster != nodes[end].cluster and not are_linked(nodes, start, end) {
      return false
    }
  }

  true
}

pub fn Network.search(self, from: Str, to: Str) -> Search {
  claim if result is :only(found) { is_only_route(@segments, found, from, to) }
  claim if result is :no_route {
    every nodes: List<Text> { not is_route(@segments, nodes, from, to) }
  }

  prove every nodes: List<Text> {
    if is_route(@segments, nodes, from, to) { from == to or share_an_island(self, from, to) }
  } by {
    stays_on_its_island(self, nodes, from, to, nodes.size - 1)
  }

  if from == to { return :only(Found { nodes: [from], lengths: [] }) }

  // A node that no segment touches has no number.
  start = @numbers.get(from) else return :no_route
  end = @numbers.get(to) else return :no_route
  if @nodes[start].island != @nodes[end].island { return :no_route }

  path = @path_of_links(start, end) else return :several_routes
  found = Found {
    nodes: path.map(number => @nodes[number].name),
    lengths: List.filled_by(path.size - 1, at => @link_length(path[at], path[at + 1])),
  }

  proof is_the_only_route(self, path, found, from, to)
  :only(found)
}

// Both ends climb their tree until they meet. It's none if either of them runs out of links.
fn Network.path_of_links(self, from: Size, to: Size) -> List<Size>? {
  require from < @nodes.size, to < @nodes.size
  claim if result is some(path) { is_path_of_links(@nodes, path, from, to) }

  var start = from, end = to, ahead = List<Size>(), behind = List<Size>()
  while start != end {
    invariant is_climb(@nodes, ahead + [start], from) and is_climb(@nodes, behind + [end], to)
    invariant every a in ahead { a > start and a > end }
    invariant every b in behind { b > start and b > end }
    invariant every a in ahead {
      every b in behind { a != b }
    }

    link = @nodes[max(start, end)].link else return none
    if start > end {
      ahead.push(start)
      start = link.parent
    } else {
      behind.push(end)
      end = link.parent
    }
  }

  ahead + [start] + behind.reversed()
}

fn Network.link_length(self, a: Size, b: Size) -> Millimetres {
  require a < @nodes.size, b < @nodes.size
  claim if are_linked(@nodes, a, b) {
    any segment in @segments {
      segment.joins(@nodes[a].name, @nodes[b].name) and segment.length == result
    }
  }

  link = @nodes[max(a, b)].link else panic("the two nodes are linked")
  @segments[link.segment].length
}
