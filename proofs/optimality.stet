// Why evidence that passes the check shows that each layer is the densest.

part of evidence

// The weight that a set adds from the tiers before `end`.
spec fn Evidence.added_before(
  self,
  edges: [Edge],
  earlier: [Layer],
  nodes: [Int],
  end: Int,
) -> Int {
  edges.sum(edge => if @edge_tier(edge) < end and is_added(earlier, nodes, edge) {
    edge.weight
  } else {
    0
  })
}

proof fn stays_below(weight: Int, size: Int, lower: Fraction, higher: Fraction) {
  require size > 0, lower.is_below(higher), weight * lower.denominator <= lower.numerator * size
  claim weight * higher.denominator < higher.numerator * size
}

proof fn later_is_lower(evidence: Evidence, tier: Int, later: Int) {
  require evidence.levels_fall(), 0 <= tier < later < evidence.levels.size
  claim evidence.levels[later].is_below(evidence.levels[tier])

  if later > tier + 1 { later_is_lower(evidence, tier, later - 1) }
}

// Adds up `level_is_a_bound` over the tiers before `end`. Any node from a tier after the next one
// puts the rival strictly behind.
proof fn lead_only_grows(
  evidence: Evidence,
  edges: [Edge],
  forced: [Int],
  layers: [Layer],
  earlier: [Layer],
  rival: [Int],
  end: Int,
) {
  require evidence.supports(edges, forced, layers), evidence.begins_with(earlier)
  require earlier.size < layers.size, earlier.size <= end <= evidence.levels.size
  require is_allowed(evidence.tiers.size, forced, earlier, rival)

  spec level = evidence.levels[earlier.size]
  spec lead = level.numerator * rival.count(node => evidence.tier(node) < end)
    - evidence.added_before(edges, earlier, rival, end) * level.denominator
  claim lead >= 0
  claim lead > 0 or every node in rival { not earlier.size < evidence.tier(node) < end }

  if end == earlier.size {
    prove every node in rival { evidence.tier(node) >= end }
    prove rival.count(node => evidence.tier(node) < end) == 0
    prove evidence.added_before(edges, earlier, rival, end) == 0
  } else {
    tier = end - 1
    weight = evidence.added_in(edges, earlier, rival, tier)
    size = rival.count(node => evidence.tier(node) == tier)
    lead_only_grows(evidence, edges, forced, layers, earlier, rival, tier)
    level_is_a_bound(evidence, edges, forced, layers, earlier, rival, tier)
    prove evidence.added_before(edges, earlier, rival, end)
      == evidence.added_before(edges, earlier, rival, tier) + weight
    prove rival.count(node => evidence.tier(node) < end)
      == rival.count(node => evidence.tier(node) < tier) + size
    if tier > earlier.size and size > 0 {
      later_is_lower(evidence, earlier.size, tier)
      stays_below(weight, size, evidence.levels[tier], level)
    }
  }
}

proof fn layer_is_densest(
  evidence: Evidence,
  edges: [Edge],
  forced: [Int],
  layers: [Layer],
  at: Int,
) {
  require evidence.supports(edges, forced, layers), 0 <= at < layers.size
  claim is_densest(evidence.tiers.size, edges, forced, layers[..at], layers[at])

  earlier = layers[..at]
  layer = layers[at]
  layers_are_tiers(evidence, edges, earlier)

  // The layer adds just its tier's edges, so its weight is right.
  prove every edge in edges {
    is_added(earlier, layer.nodes, edge) == (evidence.edge_tier(edge) == at)
  }

  prove every rival: List<Int> {
    if is_allowed(evidence.tiers.size, forced, earlier, rival) {
      beats(edges, earlier, layer, rival)
    }
  } by {
    layer_beats(evidence, edges, forced, layers, earlier, rival)
  }
}

proof fn layers_are_tiers(evidence: Evidence, edges: [Edge], layers: [Layer]) {
  require evidence.fits(edges), every tier, layer in layers { evidence.is_tier(edges, tier, layer) }
  claim evidence.begins_with(layers)

  prove every node, tier in evidence.tiers { tier >= layers.size or layers[tier].nodes.has(node) }
}

proof fn layer_beats(
  evidence: Evidence,
  edges: [Edge],
  forced: [Int],
  layers: [Layer],
  earlier: [Layer],
  rival: [Int],
) {
  require evidence.supports(edges, forced, layers), evidence.begins_with(earlier)
  require earlier.size < layers.size, is_allowed(evidence.tiers.size, forced, earlier, rival)
  claim beats(edges, earlier, layers[earlier.size], rival)

  end = evidence.levels.size
  lead_only_grows(evidence, edges, forced, layers, earlier, rival, end)
  prove rival.count(node => evidence.tier(node) < end) == rival.size
  prove evidence.added_before(edges, earlier, rival, end) == added_weight(edges, earlier, rival)
}
