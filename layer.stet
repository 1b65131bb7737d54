// What a caller gets back from `find` and `layers`.

import ./fraction { Fraction, is_density }
import ./input { Edge }
import ./lists { is_ascending }

pub data Layer {
  // In ascending order, and never empty.
  nodes: List<Int>,
  // The weight of the edges inside this layer, and of those between it and earlier layers.
  weight: Int,
  // The weight divided by the number of nodes.
  density: Fraction,
}

// The rest of this file says what a right answer is, for the claims. `earlier` is the layers that
// have been taken already, and a set of nodes is an ascending list.

pub spec fn is_taken(earlier: [Layer], node: Int) -> Bool {
  any layer in earlier { layer.nodes.has(node) }
}

// Whether an edge is inside this set, or joins it to an earlier layer.
pub spec fn is_added(earlier: [Layer], nodes: [Int], edge: Edge) -> Bool {
  (nodes.has(edge.a) and (nodes.has(edge.b) or is_taken(earlier, edge.b)))
    or (nodes.has(edge.b) and is_taken(earlier, edge.a))
}

pub spec fn added_weight(edges: [Edge], earlier: [Layer], nodes: [Int]) -> Int {
  edges.sum(edge => if is_added(earlier, nodes, edge) { edge.weight } else { 0 })
}

// Whether this set could come next: it has only new nodes, and leaves no forced node out.
pub spec fn is_allowed(node_count: Int, forced: [Int], earlier: [Layer], nodes: [Int]) -> Bool {
  nodes.size > 0
    and is_ascending(nodes)
    and (every node in nodes { 0 <= node < node_count and not is_taken(earlier, node) })
    and every node in forced { nodes.has(node) or is_taken(earlier, node) }
}

pub spec fn is_measured(edges: [Edge], earlier: [Layer], layer: Layer) -> Bool {
  layer.weight == added_weight(edges, earlier, layer.nodes)
    and is_density(layer.density, layer.weight, layer.nodes)
}

// Whether the rival set is less dense than the layer, or else ties with it and is part of it.
pub spec fn beats(edges: [Edge], earlier: [Layer], layer: Layer, rival: [Int]) -> Bool {
  lead = layer.density.numerator * rival.size
    - added_weight(edges, earlier, rival) * layer.density.denominator
  lead > 0 or (lead == 0 and every node in rival { layer.nodes.has(node) })
}

// Whether this is the layer that should come next.
pub spec fn is_densest(
  node_count: Int,
  edges: [Edge],
  forced: [Int],
  earlier: [Layer],
  layer: Layer,
) -> Bool {
  is_allowed(node_count, forced, earlier, layer.nodes)
    and is_measured(edges, earlier, layer)
    and every rival: List<Int> {
      if is_allowed(node_count, forced, earlier, rival) { beats(edges, earlier, layer, rival) }
    }
}

pub spec fn densities_fall(layers: [Layer]) -> Bool {
  every at in 1..layers.size { layers[at].density.is_below(layers[at - 1].density) }
}
