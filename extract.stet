// Gathers the part of a graph that backs up some chosen nodes.

import ./fraction { Fraction }
import ./input { Edge }
import ./knot { Knot }
import ./partition { is_partition, owners }

pub data Extract {
  // In ascending order, and never empty.
  nodes: List<Int>,
  // The weight of all the edges among these nodes.
  weight: Int,
  // The weight divided by the number of nodes.
  density: Fraction,
}

// The knots have to be this graph's, and at least one of its nodes has to be chosen.
pub fn gather(node_count: Size, edges: [Edge], knots: [Knot], chosen: [Int]) -> Extract {
  proved require is_partition(node_count, knots.map(knot => knot.nodes))

  knot_of = owners(node_count, knots.map(knot => knot.nodes))
  is_kept = follow_links(knots, chosen.map(node => knot_of[node]))

  var nodes = List<Int>(), weight = 0
  for node, knot in knot_of {
    if is_kept[knot] { nodes.push(node) }
  }

  for edge in edges {
    if is_kept[knot_of[edge.a]] and is_kept[knot_of[edge.b]] { weight += edge.weight }
  }

  Extract { nodes, weight, density: Fraction(weight, nodes.size) }
}

// Returns which knots can be reached by links from those that are pending.
fn follow_links(knots: [Knot], take pending: List<Int>) -> List<Bool> {
  var is_reached = List.filled(knots.size, false)
  while pending.pop() is some(at) {
    if is_reached[at] { continue }
    is_reached[at] = true
    for link in knots[at].links { pending.push(link.knot) }
  }

  is_reached
}
