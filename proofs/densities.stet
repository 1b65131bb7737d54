// Why a knot is as dense as its layer, if no nodes are forced.

part of ranking

// A group holds just the weight that its nodes would add to the earlier layers.
proof fn held_is_added(grouping: Grouping, edges: [Edge], layers: [Layer], at: Int) {
  spec groups = grouping.groups

  require grouping.fits(edges), 0 <= at < groups.size
  require is_partition(grouping.group_of.size, layers.map(layer => layer.nodes))
  require every group in groups { is_knot(edges, layers, group.layer, group.nodes) }

  claim grouping.held(edges, at)
    == added_weight(edges, layers[..groups[at].layer], groups[at].nodes)

  Group { nodes, layer, .. } = groups[at]
  prove every edge in edges {
    edge.weight == 0 or is_added(layers[..layer], nodes, edge) == (grouping.later(edge) == at)
  } by {
    node_is_in_its_layer(grouping, edges, layers, layer, edge.a)
    node_is_in_its_layer(grouping, edges, layers, layer, edge.b)
  }
}

proof fn node_is_in_its_layer(
  grouping: Grouping,
  edges: [Edge],
  layers: [Layer],
  at: Int,
  node: Int,
) {
  require grouping.fits(edges), 0 <= at < layers.size, 0 <= node < grouping.group_of.size
  require is_partition(grouping.group_of.size, layers.map(layer => layer.nodes))
  require every group in grouping.groups { is_knot(edges, layers, group.layer, group.nodes) }
  claim layers[at].nodes.has(node) == (grouping.layer(node) == at)
  claim is_taken(layers[..at], node) == (grouping.layer(node) < at)

  sets_are_disjoint(
    grouping.group_of.size,
    layers.map(layer => layer.nodes),
    grouping.layer(node),
    node,
  )
}

// The knot and the rest of its layer share out the layer's weight, and neither can be denser.
pub proof fn knot_ties_with_layer(
  node_count: Int,
  edges: [Edge],
  earlier: [Layer],
  layer: Layer,
  knot: Knot,
) {
  require is_graph(node_count, edges), is_densest(node_count, edges, [], earlier, layer)
  require knot.nodes.size > 0, is_ascending(knot.nodes), splits_off(edges, layer.nodes, knot.nodes)
  require every node in knot.nodes { layer.nodes.has(node) }
  require knot.weight == added_weight(edges, earlier, knot.nodes)
  require is_density(knot.density, knot.weight, knot.nodes)
  claim knot.density == layer.density

  rest = layer.nodes.filter(node => not knot.nodes.has(node))

  // A set has to be in order to count as the layer's rival.
  filter_ascends(layer.nodes, node => not knot.nodes.has(node))

  overlap_is_mutual(layer.nodes, knot.nodes)
  prove knot.nodes.count(node => layer.nodes.has(node)) == knot.nodes.size
  prove rest.size + knot.nodes.size == layer.nodes.size
  weight_is_shared_out(edges, earlier, layer.nodes, knot.nodes, rest)
  part_is_no_denser(node_count, edges, earlier, layer, knot.nodes)
  part_is_no_denser(node_count, edges, earlier, layer, rest)
  one_lowest_form(knot.density, layer.density)
}

proof fn weight_is_shared_out(
  edges: [Edge],
  earlier: [Layer],
  whole: [Int],
  side: [Int],
  rest: [Int],
) {
  require every edge in edges { edge.weight >= 0 }
  require every node in whole { not is_taken(earlier, node) }
  require splits_off(edges, whole, side), every node in side { whole.has(node) }
  require rest == whole.filter(node => not side.has(node))
  claim added_weight(edges, earlier, whole)
    == added_weight(edges, earlier, side) + added_weight(edges, earlier, rest)

  if edges.size > 0 {
    weight_is_shared_out(edges[..edges.size - 1], earlier, whole, side, rest)
  }
}

proof fn part_is_no_denser(
  node_count: Int,
  edges: [Edge],
  earlier: [Layer],
  layer: Layer,
  nodes: [Int],
) {
  require is_densest(node_count, edges, [], earlier, layer), is_ascending(nodes)
  require nodes.size <= layer.nodes.size, every node in nodes { layer.nodes.has(node) }
  claim added_weight(edges, earlier, nodes) * layer.density.denominator
    <= layer.density.numerator * nodes.size

  if nodes.size > 0 {
    prove is_allowed(node_count, [], earlier, nodes)
    prove beats(edges, earlier, layer, nodes)
  }
}
