// Checks an answer in linear time, without trusting the search that found it.
//
// The evidence puts the nodes in tiers of falling level, and shares each edge's weight between its
// ends. An edge between two tiers goes wholly to the later one. A node's load is all that it holds.
// A set can't add more weight than its nodes hold, so if each load is at its tier's level, no set
// can beat the first tier that's left.

part proofs/bounds, proofs/conditions, proofs/optimality

import ./fraction { Fraction, is_density }
import ./input { Edge, is_graph, is_valid }
import ./layer {
  Layer, added_weight, beats, densities_fall, is_added, is_allowed, is_densest, is_measured,
  is_taken,
}
import ./lists { filter_ascends, is_ascending, one_ascending_order, overlap_is_mutual }

// The first tiers are the answer's layers, and their levels are the densities. Any others are
// pieces that the search didn't need to divide, and their levels are only upper bounds.
pub data Evidence {
  levels: List<Fraction>,
  // The tier of each node.
  tiers: List<Int>,
  // For each edge within a tier, how much its `a` holds, times the denominator of the tier's level.
  shares: List<i128>,
}

pub fn Evidence.new(node_count: Size, edge_count: Size) -> Evidence {
  Evidence {
    levels: [],
    tiers: List.filled(node_count, -1),
    shares: List.filled(edge_count, i128(0)),
  }
}

pub fn Evidence.add_tier(edit self, nodes: [Int], level: Fraction) {
  proved require every node in nodes { 0 <= node < @tiers.size }
  claim @has_added(old self, nodes, level)
  claim never panics

  for node in nodes { @tiers[node] = @levels.size }
  @levels.push(level)
}

pub spec fn Evidence.has_added(self, before: Evidence, nodes: [Int], level: Fraction) -> Bool {
  @levels == before.levels + [level]
    and @shares == before.shares
    and @tiers.size == before.tiers.size
    and every node, tier in @tiers {
      tier == if nodes.has(node) { before.levels.size } else { before.tiers[node] }
    }
}

// Whether this shows that the graph's layers begin with these. The input has to be valid.
pub fn Evidence.confirms(
  self,
  node_count: Size,
  edges: [Edge],
  forced: [Int],
  layers: [Layer],
) -> Bool {
  proved require is_valid(node_count, edges, forced)
  claim if result {
    every at, layer in layers { is_densest(node_count, edges, forced, layers[..at], layer) }
  }

  claim if result { densities_fall(layers) }
  claim result == (@tiers.size == node_count and @supports(edges, forced, layers))
  claim never panics

  claim if result and layers.size == @levels.size {
    every node in 0..node_count { is_taken(layers, node) }
  }

  if @tiers.size != node_count or not @check(edges, forced, layers) { return false }

  prove every at, layer in layers {
    is_densest(node_count, edges, forced, layers[..at], layer)
  } by {
    layer_is_densest(self, edges, forced, layers, at)
  }

  true
}

fn Evidence.check(self, edges: [Edge], forced: [Int], layers: [Layer]) -> Bool {
  proved require is_valid(@tiers.size, edges, forced)
  claim result == @supports(edges, forced, layers)
  claim never panics

  @shares.size == edges.size
    and layers.size <= @levels.size
    and @tiers.all(tier => 0 <= tier < @levels.size)
    and forced.all(node => @tiers.get(node) == 0)
    and @check_levels()
    and @check_layers(edges, layers)
    and @check_loads(edges, forced, layers.size)
}

fn Evidence.check_levels(self) -> Bool {
  claim result == @levels_fall()

  for tier in 1..@levels.size {
    if not @levels[tier].is_below(@levels[tier - 1]) { return false }
  }

  true
}

// Each layer has to have its tier's nodes, weight and level.
fn Evidence.check_layers(self, edges: [Edge], layers: [Layer]) -> Bool {
  proved require @fits(edges), layers.size <= @levels.size
  proved require edges.sum(edge => edge.weight) <= Int.max_value()
  claim result == every tier, layer in layers { @is_tier(edges, tier, layer) }
  claim never panics

  members = @tier_members()
  weights = @tier_weights(edges)
  for tier, layer in layers {
    proof if @is_tier(edges, tier, layer) { one_ascending_order(layer.nodes, members[tier]) }
    if layer.nodes.is_empty() or layer.nodes != members[tier] { return false }
    if layer.weight != weights[tier] or layer.density != @levels[tier] { return false }
    Fraction { numerator, denominator } = layer.density
    if i128(numerator) * layer.nodes.size != i128(layer.weight) * denominator { return false }
  }

  true
}

fn Evidence.tier_members(self) -> List<List<Int>> {
  proved require every tier in @tiers { 0 <= tier < @levels.size }
  claim never panics
  claim result.size == @levels.size
  claim every tier, nodes in result { @lists_tier(tier, nodes, @tiers.size) }

  var members = List.filled(@levels.size, List<Int>())
  for node, tier in @tiers { members[tier].push(node) }

  members
}

fn Evidence.tier_weights(self, edges: [Edge]) -> List<Int> {
  proved require @fits(edges), edges.sum(edge => edge.weight) <= Int.max_value()
  claim never panics
  claim result.size == @levels.size
  claim every tier, weight in result { weight == @tier_weight(edges, tier) }

  var weights = List.filled(@levels.size, 0)
  for at, edge in edges {
    invariant every weight in weights { 0 <= weight <= edges[..at].sum(each => each.weight) }

    weights[max(@tiers[edge.a], @tiers[edge.b])] += edge.weight
  }

  weights
}

// A node that holds at most its level isn't worth adding to an earlier layer, and one that holds at
// least its level isn't worth dropping from its own.
fn Evidence.check_loads(self, edges: [Edge], forced: [Int], layer_count: Size) -> Bool {
  proved require @fits(edges)
  proved require edges.sum(edge => edge.weight) <= Int.max_value(), @shares.size == edges.size
  claim result == (@shares_fit(edges) and @is_balanced(edges, forced, layer_count))
  claim never panics

  loads = @loads(edges) else return false
  is_forced = Set.of(forced)
  for node, tier in @tiers {
    level = @levels[tier].numerator
    if loads[node] > level and tier > 0 { return false }
    if loads[node] < level and tier < layer_count and not is_forced.has(node) { return false }
  }

  true
}

// Returns each node's load, scaled as its shares are, or none if an end holds less than nothing.
fn Evidence.loads(self, edges: [Edge]) -> List<i128>? {
  proved require @fits(edges)
  proved require edges.sum(edge => edge.weight) <= Int.max_value(), @shares.size == edges.size
  claim never panics
  claim (result is not none) == @shares_fit(edges)
  claim if result is some(found) {
    found.size == @tiers.size and every node, load in found { load == @load(edges, node) }
  }

  var loads = List.filled(@tiers.size, i128(0))
  for at, edge in edges {
    invariant every node, load in loads { load == @load(edges[..at], node) }
    invariant every load in loads {
      0 <= load <= edges[..at].sum(each => each.weight) * Int.max_value()
    }

    prove edges[..at + 1].sum(each => each.weight) <= Int.max_value()

    (tier_a, tier_b) = (@tiers[edge.a], @tiers[edge.b])
    whole = i128(edge.weight) * @levels[max(tier_a, tier_b)].denominator
    share = if tier_a == tier_b { @shares[at] } else if tier_a > tier_b { whole } else { 0 }
    if not 0 <= share <= whole { return none }
    prove whole <= edge.weight * Int.max_value()
    loads[edge.a] += share
    loads[edge.b] += whole - share
  }

  loads
}
