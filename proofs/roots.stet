// Why a knot with no links ranks above those of later layers, if no nodes are forced. Its own
// density is its layer's, and no knot's own density is above its layer's.

part of ranking

pub proof fn roots_are_ranked_first(edges: [Edge], layers: [Layer], knots: [Knot]) {
  require densities_fall(layers), is_ranked(knots)
  require every knot in knots {
    knot.nodes.size > 0 and is_weighed(edges, knot) and are_orderly(knots.size, knot.links)
  }

  require every knot in knots {
    0 <= knot.layer < layers.size and knot.density == layers[knot.layer].density
  }

  claim roots_rank_first(knots)

  prove every at, root in knots {
    every above in 0..at { root.links.size > 0 or knots[above].layer <= root.layer }
  } by {
    if root.links.size == 0 and root.layer < knots[above].layer {
      later_is_sparser(layers, root.layer, knots[above].layer)
      root_is_tighter(edges, knots.size, root, knots[above])
      lower_is_no_tighter(knots, above, at)
    }
  }
}

proof fn root_is_tighter(edges: [Edge], knot_count: Int, root: Knot, other: Knot) {
  require root.nodes.size > 0, is_weighed(edges, root), root.links.size == 0
  require other.nodes.size > 0, is_weighed(edges, other), are_orderly(knot_count, other.links)
  require other.density.is_below(root.density)
  claim other.own_density.is_below(root.own_density)

  lighter_is_no_denser(root.density, root.weight, root.own_density, root.own_weight, root.nodes)
  lighter_is_no_denser(
    other.own_density, other.own_weight, other.density, other.weight, other.nodes,
  )
  order_is_transitive(other.own_density, other.density, root.density)
  order_is_transitive(other.own_density, root.density, root.own_density)
}

proof fn lighter_is_no_denser(low: Fraction, light: Int, high: Fraction, heavy: Int, nodes: [Int]) {
  require nodes.size > 0, light <= heavy
  require is_density(low, light, nodes), is_density(high, heavy, nodes)
  claim not high.is_below(low)
}

proof fn later_is_sparser(layers: [Layer], earlier: Int, later: Int) {
  require densities_fall(layers), 0 <= earlier < later < layers.size
  decreases later
  claim layers[later].density.is_below(layers[earlier].density)

  if earlier < later - 1 { later_is_sparser(layers, earlier, later - 1) }
}

proof fn lower_is_no_tighter(knots: [Knot], higher: Int, lower: Int) {
  require is_ranked(knots), 0 <= higher <= lower < knots.size
  decreases lower
  claim not knots[higher].own_density.is_below(knots[lower].own_density)

  if higher < lower { lower_is_no_tighter(knots, higher, lower - 1) }
}
