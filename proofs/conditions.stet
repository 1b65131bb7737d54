// What the check establishes about evidence that it accepts.

part of evidence

// These two have a value for any argument, so that the sums below do.
pub spec fn Evidence.tier(self, node: Int) -> Int {
  if 0 <= node < @tiers.size { @tiers[node] } else { -1 }
}

pub spec fn Evidence.scale(self, tier: Int) -> Int {
  if 0 <= tier < @levels.size { @levels[tier].denominator } else { 1 }
}

pub spec fn Evidence.edge_tier(self, edge: Edge) -> Int { max(@tier(edge.a), @tier(edge.b)) }

pub spec fn Evidence.tier_weight(self, edges: [Edge], tier: Int) -> Int {
  edges.sum(edge => if @edge_tier(edge) == tier { edge.weight } else { 0 })
}

// What an edge's two ends hold between them.
pub spec fn Evidence.whole(self, edge: Edge) -> Int { edge.weight * @scale(@edge_tier(edge)) }

// What `a` holds of the edge at this position.
pub spec fn Evidence.share(self, at: Int, edge: Edge) -> Int {
  if @tier(edge.a) > @tier(edge.b) { return @whole(edge) }
  if @tier(edge.a) == @tier(edge.b) and 0 <= at < @shares.size { @shares[at] } else { 0 }
}

pub spec fn Evidence.held(self, at: Int, edge: Edge, node: Int) -> Int {
  (if edge.a == node { @share(at, edge) } else { 0 })
    + (if edge.b == node { @whole(edge) - @share(at, edge) } else { 0 })
}

pub spec fn Evidence.load(self, edges: [Edge], node: Int) -> Int {
  if edges.size == 0 { return 0 }
  last = edges.size - 1
  @load(edges[..last], node) + @held(last, edges[last], node)
}

pub spec fn Evidence.fits(self, edges: [Edge]) -> Bool {
  is_graph(@tiers.size, edges) and every tier in @tiers { 0 <= tier < @levels.size }
}

pub spec fn Evidence.levels_fall(self) -> Bool {
  every tier in 1..@levels.size { @levels[tier].is_below(@levels[tier - 1]) }
}

pub spec fn Evidence.shares_fit(self, edges: [Edge]) -> Bool {
  every at, edge in edges { 0 <= @share(at, edge) <= @whole(edge) }
}

pub spec fn Evidence.is_balanced(self, edges: [Edge], forced: [Int], layer_count: Int) -> Bool {
  every node, tier in @tiers {
    0 <= tier < @levels.size
      and (tier == 0 or @load(edges, node) <= @levels[tier].numerator)
      and (tier >= layer_count or forced.has(node) or @load(edges, node) >= @levels[tier].numerator)
  }
}

// Whether these are just the tier's nodes that are numbered below `end`.
pub spec fn Evidence.lists_tier(self, tier: Int, nodes: [Int], end: Int) -> Bool {
  is_ascending(nodes)
    and (every node in nodes { 0 <= node < end and @tier(node) == tier })
    and every node in 0..end { @tier(node) != tier or nodes.has(node) }
}

pub spec fn Evidence.is_tier(self, edges: [Edge], tier: Int, layer: Layer) -> Bool {
  0 <= tier < @levels.size
    and layer.nodes.size > 0
    and @lists_tier(tier, layer.nodes, @tiers.size)
    and layer.weight == @tier_weight(edges, tier)
    and layer.density == @levels[tier]
    and is_density(layer.density, layer.weight, layer.nodes)
}

pub spec fn Evidence.supports(self, edges: [Edge], forced: [Int], layers: [Layer]) -> Bool {
  @fits(edges)
    and @shares.size == edges.size
    and layers.size <= @levels.size
    and (every node in forced { @tier(node) == 0 })
    and @levels_fall()
    and @shares_fit(edges)
    and @is_balanced(edges, forced, layers.size)
    and every tier, layer in layers { @is_tier(edges, tier, layer) }
}
