// Why the groups are the layers' knots, and why sorting them ranks them.

part of ranking

spec fn Group.is_weighed(self, edges: [Edge]) -> Bool {
  @own_weight == weight_inside(edges, @nodes) and is_density(@own_density, @own_weight, @nodes)
}

spec fn is_made_from(knot: Knot, group: Group) -> Bool {
  knot.nodes == group.nodes
    and knot.layer == group.layer
    and knot.own_weight == group.own_weight
    and knot.own_density == group.own_density
}

spec fn are_made_from(knots: [Knot], groups: [Group]) -> Bool {
  knots.size == groups.size and every at, knot in knots { is_made_from(knot, groups[at]) }
}

proof fn component_is_knot(
  edges: [Edge],
  layers: [Layer],
  layer_of: [Int],
  binding: [Edge],
  nodes: [Int],
) {
  require is_graph(layer_of.size, edges), is_graph(layer_of.size, binding)
  require are_owners(layer_of, layers.map(layer => layer.nodes))
  require every edge in binding {
    edges.has(edge) and edge.weight > 0 and layer_of[edge.a] == layer_of[edge.b]
  }

  require every edge in edges {
    edge.weight == 0 or layer_of[edge.a] != layer_of[edge.b] or binding.has(edge)
  }

  require is_component(binding, nodes), every node in nodes { 0 <= node < layer_of.size }
  require is_real_size(nodes.size), is_real_size(layer_of.size)
  claim is_knot(edges, layers, layer_of[nodes[0]], nodes)

  // No binding edge leaves a layer, so none leaves the part that's in the first node's layer.
  same_layer = nodes.filter(node => item(layer_of, node) == layer_of[nodes[0]])
  side_is_all_or_none(binding, nodes, same_layer)

  prove every side: List<Int> {
    if splits_off(edges, nodes, side) {
      every node in nodes { side.has(node) == side.has(nodes[0]) }
    }
  } by {
    side_is_all_or_none(binding, nodes, nodes.filter(node => side.has(node)))
  }
}

// The limits on `side` are those of any List<Int> that code can hold.
proof fn side_is_all_or_none(edges: [Edge], nodes: [Int], side: [Int]) {
  require is_component(edges, nodes), is_cut_off(edges, side)
  require is_real_size(side.size), every node in side { 0 <= node <= Int.max_value() }
  claim every node in nodes { side.has(node) == side.has(nodes[0]) }
}

proof fn order_keeps_partition(node_count: Int, before: [Group], after: [Group]) {
  require is_permutation(after, before), is_partition(node_count, before.map(group => group.nodes))
  claim is_partition(node_count, after.map(group => group.nodes))
}

// Whether no positive weight joins two groups of one layer.
spec fn are_apart(edges: [Edge], groups: [Group]) -> Bool {
  opaque
  every edge in edges {
    every first in groups {
      every second in groups {
        if edge.weight > 0 and first.nodes.has(edge.a) and second.nodes.has(edge.b) {
          first.layer != second.layer or first.nodes.has(edge.b)
        }
      }
    }
  }
}

proof fn knots_are_apart(edges: [Edge], layers: [Layer], groups: [Group]) {
  require every group in groups { is_knot(edges, layers, group.layer, group.nodes) }
  claim are_apart(edges, groups)
}

proof fn knots_keep_rank(node_count: Int, groups: [Group], knots: [Knot]) {
  require is_partition(node_count, groups.map(group => group.nodes)), are_made_from(knots, groups)
  require every at in 1..groups.size { not groups[at].outranks(groups[at - 1]) }
  claim is_ranked(knots) and is_partition(node_count, knots.map(knot => knot.nodes))

  sets = groups.map(group => group.nodes)

  // Two knots never tie, since they can't have the same lowest node.
  prove every at in 1..knots.size { comes_before(knots[at - 1], knots[at]) } by {
    sets_are_disjoint(node_count, sets, at, groups[at].nodes[0])
  }
}
