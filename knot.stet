// What a caller gets back from `knots`.

import ./fraction { Fraction, is_density }
import ./input { Edge }
import ./layer { Layer }
import ./lists { is_ascending }

// A part of a layer that edges of positive weight hold together.
pub data Knot {
  // In ascending order, and never empty.
  nodes: List<Int>,
  // The position of its layer, from 0.
  layer: Int,
  // The weight of the edges that have both ends in this knot.
  own_weight: Int,
  // The own weight divided by the number of nodes.
  own_density: Fraction,
  // One for each knot of an earlier layer that it shares positive weight with, in ascending order.
  links: List<Link>,
  // The own weight, plus that of the links.
  weight: Int,
  // The weight divided by the number of nodes.
  density: Fraction,
}

pub data Link {
  // The other knot's position in the ranked list, which may be further down.
  knot: Int,
  // The weight of all the edges between the two.
  weight: Int,
}

// The rest of this file says what a right answer is, for the claims.

// Whether no edge of positive weight among these nodes has just one end in `side`.
pub spec fn splits_off(edges: [Edge], nodes: [Int], side: [Int]) -> Bool {
  every edge in edges {
    if edge.weight > 0 and nodes.has(edge.a) and nodes.has(edge.b) {
      side.has(edge.a) == side.has(edge.b)
    }
  }
}

// Whether every way to put these nodes on two sides cuts an edge of positive weight.
pub spec fn is_one_piece(edges: [Edge], nodes: [Int]) -> Bool {
  opaque
  nodes.size > 0 and every side: List<Int> {
    if splits_off(edges, nodes, side) {
      every node in nodes { side.has(node) == side.has(nodes[0]) }
    }
  }
}

// Whether these nodes are a whole knot of the layer at this position.
pub spec fn is_knot(edges: [Edge], layers: [Layer], layer: Int, nodes: [Int]) -> Bool {
  nodes.size > 0
    and is_ascending(nodes)
    and 0 <= layer < layers.size
    and (every node in nodes { layers[layer].nodes.has(node) })
    and is_one_piece(edges, nodes)
    and splits_off(edges, layers[layer].nodes, nodes)
}

// The weight of the edges that have both ends among these nodes.
pub spec fn weight_inside(edges: [Edge], nodes: [Int]) -> Int {
  edges.sum(edge => if nodes.has(edge.a) and nodes.has(edge.b) { edge.weight } else { 0 })
}

pub spec fn is_weighed(edges: [Edge], knot: Knot) -> Bool {
  knot.own_weight == weight_inside(edges, knot.nodes)
    and is_density(knot.own_density, knot.own_weight, knot.nodes)
    and knot.weight == knot.own_weight + knot.links.sum(link => link.weight)
    and is_density(knot.density, knot.weight, knot.nodes)
}

pub spec fn joins(edge: Edge, nodes: [Int], others: [Int]) -> Bool {
  (nodes.has(edge.a) and others.has(edge.b)) or (nodes.has(edge.b) and others.has(edge.a))
}

pub spec fn weight_between(edges: [Edge], nodes: [Int], others: [Int]) -> Int {
  edges.sum(edge => if joins(edge, nodes, others) { edge.weight } else { 0 })
}

// Whether each link has some weight, and they point into the list in ascending order.
pub spec fn are_orderly(knot_count: Int, links: [Link]) -> Bool {
  (every link in links { 0 <= link.knot < knot_count and link.weight > 0 })
    and every j in 0..links.size {
      every i in 0..j { links[i].knot < links[j].knot }
    }
}

// Whether the knot has just the links that it should, with the right weights.
pub spec fn is_linked(edges: [Edge], knots: [Knot], knot: Knot) -> Bool {
  are_orderly(knots.size, knot.links)
    and (every link in knot.links {
      other = knots[link.knot]
      other.layer < knot.layer and link.weight == weight_between(edges, knot.nodes, other.nodes)
    })
    and every at, other in knots {
      if other.layer < knot.layer and weight_between(edges, knot.nodes, other.nodes) > 0 {
        any link in knot.links { link.knot == at }
      }
    }
}

pub spec fn comes_before(first: Knot, second: Knot) -> Bool {
  if second.own_density.is_below(first.own_density) { return true }
  if first.own_density.is_below(second.own_density) { return false }
  if first.layer != second.layer { return first.layer < second.layer }
  first.nodes.size > 0 and second.nodes.size > 0 and first.nodes[0] < second.nodes[0]
}

pub spec fn is_ranked(knots: [Knot]) -> Bool {
  every at in 1..knots.size { comes_before(knots[at - 1], knots[at]) }
}

// Whether each knot that has no links ranks above all those of later layers.
pub spec fn roots_rank_first(knots: [Knot]) -> Bool {
  opaque
  every at, root in knots {
    every other in knots[..at] { root.links.size > 0 or other.layer <= root.layer }
  }
}
