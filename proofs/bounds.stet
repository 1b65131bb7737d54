// Why loads limit the weight that a set can get from each tier.

part of evidence

spec fn Evidence.load_of(self, edges: [Edge], nodes: [Int]) -> Int {
  nodes.sum(node => @load(edges, node))
}

// The weight that a set adds from one tier's edges.
spec fn Evidence.added_in(self, edges: [Edge], earlier: [Layer], nodes: [Int], tier: Int) -> Int {
  edges.sum(edge => if @edge_tier(edge) == tier and is_added(earlier, nodes, edge) {
    edge.weight
  } else {
    0
  })
}

spec fn Evidence.begins_with(self, earlier: [Layer]) -> Bool {
  every node, tier in @tiers { is_taken(earlier, node) == (tier < earlier.size) }
}

// The last edge adds to a set's load the shares of the ends that are in the set.
proof fn load_of_last(evidence: Evidence, edges: [Edge], nodes: [Int]) {
  require edges.size > 0, is_ascending(nodes)

  spec last = edges.size - 1
  spec edge = edges[last]
  claim evidence.load_of(edges, nodes)
    == evidence.load_of(edges[..last], nodes)
      + (if nodes.has(edge.a) { evidence.share(last, edge) } else { 0 })
      + (if nodes.has(edge.b) { evidence.whole(edge) - evidence.share(last, edge) } else { 0 })

  if nodes.size > 0 { load_of_last(evidence, edges, nodes[..nodes.size - 1]) }
}

// What a set adds from a tier is all held by its nodes in that tier.
proof fn added_is_held(
  evidence: Evidence,
  edges: [Edge],
  earlier: [Layer],
  rival: [Int],
  tier: Int,
  holders: [Int],
) {
  require evidence.fits(edges), evidence.shares_fit(edges), evidence.begins_with(earlier)
  require tier >= earlier.size, is_ascending(holders)
  require every node in rival { evidence.tier(node) != tier or holders.has(node) }
  claim evidence.added_in(edges, earlier, rival, tier) * evidence.scale(tier)
    <= evidence.load_of(edges, holders)

  if edges.size > 0 {
    added_is_held(evidence, edges[..edges.size - 1], earlier, rival, tier, holders)
    load_of_last(evidence, edges, holders)
  }
}

// A set loses all that's held by the tier's nodes that it leaves out.
proof fn left_out_is_lost(
  evidence: Evidence,
  edges: [Edge],
  earlier: [Layer],
  rival: [Int],
  tier: Int,
  left_out: [Int],
) {
  require evidence.fits(edges), evidence.shares_fit(edges), evidence.begins_with(earlier)
  require tier >= earlier.size, is_ascending(left_out)
  require every node in left_out { evidence.tier(node) == tier and not rival.has(node) }
  claim evidence.added_in(edges, earlier, rival, tier) * evidence.scale(tier)
      + evidence.load_of(edges, left_out)
    <= evidence.tier_weight(edges, tier) * evidence.scale(tier)

  if edges.size > 0 {
    left_out_is_lost(evidence, edges[..edges.size - 1], earlier, rival, tier, left_out)
    load_of_last(evidence, edges, left_out)
  }
}

// An allowed set gets at most a tier's level for each node that it has in that tier.
proof fn level_is_a_bound(
  evidence: Evidence,
  edges: [Edge],
  forced: [Int],
  layers: [Layer],
  earlier: [Layer],
  rival: [Int],
  tier: Int,
) {
  require evidence.supports(edges, forced, layers), layers.size > 0, evidence.begins_with(earlier)
  require earlier.size <= tier < evidence.levels.size
  require is_allowed(evidence.tiers.size, forced, earlier, rival)

  spec level = evidence.levels[tier]
  claim evidence.added_in(edges, earlier, rival, tier) * level.denominator
    <= level.numerator * rival.count(node => evidence.tier(node) == tier)

  if tier > 0 {
    holders = rival.filter(node => evidence.tier(node) == tier)
    filter_ascends(rival, node => evidence.tier(node) == tier)
    added_is_held(evidence, edges, earlier, rival, tier, holders)
    prove every node in holders { evidence.load(edges, node) <= level.numerator }
    prove evidence.load_of(edges, holders) <= level.numerator * holders.size
  } else {
    // Loads in the first tier may be above its level, to make up for forced nodes.
    first = layers[0].nodes
    prove evidence.is_tier(edges, 0, layers[0])
    left_out = first.filter(node => not rival.has(node))
    filter_ascends(first, node => not rival.has(node))
    left_out_is_lost(evidence, edges, earlier, rival, tier, left_out)
    prove every node in left_out { evidence.load(edges, node) >= level.numerator }
    prove evidence.load_of(edges, left_out) >= level.numerator * left_out.size
    overlap_is_mutual(first, rival)
    prove left_out.size == first.size - rival.count(node => evidence.tier(node) == tier)
  }
}
