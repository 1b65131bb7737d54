// Why the tiers that the search has finished will pass the check.

part of search

// What has been found so far, with the span of the piece that each tier came from.
spec data Findings {
  edges: List<Edge>,
  forced: NodeSet,
  layers: List<Layer>,
  evidence: Evidence,
  spans: List<Span>,
}

spec fn Findings.node_count(self) -> Int { @forced.flags.size }

spec fn Span.is_layer(self, layer: Layer, level: Fraction, is_first: Bool) -> Bool {
  opaque
  layer.weight == @through.weight(@edges) - (if is_first { 0 } else { @before.weight(@edges) })
    and layer.density == level
    and layer.nodes.size > 0
    and is_density(level, layer.weight, layer.nodes)
}

// Whether a span starts after the forced nodes and the first `count` tiers.
spec fn Findings.leads_to(self, count: Int, span: Span) -> Bool {
  span.edges == @edges
    and span.node_count() == @node_count()
    and every node, tier in @evidence.tiers {
      span.before.has(node) == (@forced.has(node) or 0 <= tier < count)
    }
}

spec fn Findings.has_tier(self, at: Int, span: Span) -> Bool {
  opaque
  0 <= at < @evidence.levels.size
    and @leads_to(at, span)
    and (every node, tier in @evidence.tiers { span.through.has(node) == (0 <= tier <= at) })
    and span.is_balanced(@evidence.levels[at], @evidence.shares, @limits(at))
    and (at >= @layers.size
      or (@evidence.lists_tier(at, @layers[at].nodes, @node_count())
        and span.is_layer(@layers[at], @evidence.levels[at], at == 0)))
}

spec fn Findings.limits(self, tier: Int) -> Limits {
  Limits { is_ceiling: tier > 0, is_floor: tier < @layers.size }
}

// Whether no cut sees this edge.
spec fn Findings.is_unseen(self, edge: Edge) -> Bool {
  edge.a == edge.b or @forced.has(edge.a) or @forced.has(edge.b)
}

spec fn Findings.has_sizes(self) -> Bool {
  is_graph(@node_count(), @edges)
    and @evidence.tiers.size == @node_count()
    and @evidence.shares.size == @edges.size
    and @layers.size <= @spans.size
    and @evidence.levels.size == @spans.size
    and every node, tier in @evidence.tiers {
      -1 <= tier < @spans.size and (tier == 0 or @spans.size == 0 or not @forced.has(node))
    }
}

spec fn Findings.is_sound(self) -> Bool {
  opaque
  @has_sizes()
    and @evidence.levels_fall()
    and (every id, edge in @edges { not @is_unseen(edge) or @evidence.shares[id] == 0 })
    and every at, span in @spans { @has_tier(at, span) }
}

// Whether these shares only differ on a span's inner edges.
spec fn Span.has_changes(self, shares: [i128], changed: [i128]) -> Bool {
  shares.size == changed.size
    and every id in 0..shares.size { @is_inner(id) or shares[id] == changed[id] }
}

proof fn later_shares_are_ignored(found: Findings, next: Span, evidence: Evidence) {
  require found.is_sound(), found.leads_to(found.spans.size, next)
  require evidence.levels == found.evidence.levels, evidence.tiers == found.evidence.tiers
  require next.has_changes(found.evidence.shares, evidence.shares)

  spec after = Findings { ..found, evidence }
  claim after.is_sound()

  unfold found.is_sound()
  prove every at, span in found.spans { after.has_tier(at, span) } by {
    other_shares_are_ignored(
      span,
      evidence.levels[at],
      found.evidence.shares,
      evidence.shares,
      found.limits(at),
    )
  }
}

// Whether a node is one of the piece's, counting any forced ones.
spec fn Piece.has(self, node: Int) -> Bool {
  @span.through.has(node) and (@cut_at is none or not @span.before.has(node))
}

spec fn Piece.is_listed_by(self, nodes: [Int]) -> Bool {
  nodes.size == @size() and is_listing(nodes, @span.node_count(), node => @has(node))
}

proof fn nodes_are_sorted(piece: Piece, nodes: [Int]) {
  require piece.is_ready(), is_permutation(nodes, piece.forced + piece.nodes)
  require every j in 0..nodes.size {
    every i in 0..j { nodes[i] <= nodes[j] }
  }

  claim piece.is_listed_by(nodes)

  piece_lists_its_span(piece)
  filter_is_listing(piece.span.node_count(), node => piece.span.before.has(node))
  prove (piece.forced + piece.nodes).all_distinct(node => node)
  prove nodes.all_distinct(node => node)
}

// Whether the only changes since `before` are a new tier for this piece, and perhaps its layer.
spec fn Findings.has_finished(
  self,
  before: Findings,
  piece: Piece,
  nodes: [Int],
  level: Fraction,
) -> Bool {
  @edges == before.edges
    and @forced == before.forced
    and @spans == before.spans + [piece.span]
    and @evidence.has_added(before.evidence, nodes, level)
}

proof fn tier_is_added(
  found: Findings,
  after: Findings,
  piece: Piece,
  nodes: [Int],
  level: Fraction,
) {
  spec count = found.spans.size
  spec span = piece.span

  require found.is_sound(), found.leads_to(count, span), span.before.is_within(span.through)
  require (piece.cut_at is none) == (count == 0)
  require piece.is_listed_by(nodes), after.has_finished(found, piece, nodes, level)
  require if found.evidence.levels.last() is some(above) { level.is_below(above) }
  require span.is_balanced(level, found.evidence.shares, after.limits(count))
  require after.layers == found.layers
    or (found.layers.size == count
      and after.layers.size == count + 1
      and found.layers.is_prefix_of(after.layers)
      and after.layers[count].nodes == nodes
      and span.is_layer(after.layers[count], level, count == 0))

  claim after.is_sound()
  claim every node, tier in after.evidence.tiers { span.through.has(node) == (tier >= 0) }

  prove after.has_sizes()
  prove every at, each in found.spans { after.has_tier(at, each) } by {
    unfold found.has_tier(at, each)
  }
}

// Whether this is the finished evidence, in which an edge's `a` holds it all if its `b` is forced.
spec fn Findings.is_finished_as(self, evidence: Evidence) -> Bool {
  @has_sizes()
    and @is_sound()
    and (every tier in @evidence.tiers { tier >= 0 })
    and evidence.levels == @evidence.levels
    and evidence.tiers == @evidence.tiers
    and evidence.shares.size == @edges.size
    and every id, edge in @edges {
      evidence.shares[id]
        == if @forced.has(edge.b) { edge.weight * evidence.scale(0) } else { @evidence.shares[id] }
    }
}

proof fn findings_pass(found: Findings, evidence: Evidence, forced: [Int]) {
  require found.is_finished_as(evidence), found.forced.is_set_of(forced)
  claim evidence.supports(found.edges, forced, found.layers)

  prove every id, edge in found.edges { 0 <= evidence.share(id, edge) <= evidence.whole(edge) } by {
    share_fits(found, evidence, id)
  }

  prove every node, tier in evidence.tiers {
    excess = evidence.load(found.edges, node) - evidence.levels[tier].numerator
    found.forced.has(node) or found.limits(tier).allow(excess)
  } by {
    load_is_limited(found, evidence, node)
  }

  prove every tier, layer in found.layers { evidence.is_tier(found.edges, tier, layer) } by {
    layer_is_tier(found, evidence, tier)
  }
}

proof fn share_fits(found: Findings, evidence: Evidence, id: Int) {
  require found.is_finished_as(evidence), 0 <= id < found.edges.size

  spec edge = found.edges[id]
  claim 0 <= evidence.share(id, edge) <= evidence.whole(edge)

  tier = evidence.edge_tier(edge)
  span = found.spans[tier]
  unfold found.is_sound()
  prove evidence.whole(edge) >= 0
  if evidence.tier(edge.a) == evidence.tier(edge.b) and not found.is_unseen(edge) {
    unfold found.has_tier(tier, span)
    prove span.is_inner(id)
    unfold span.is_balanced(evidence.levels[tier], found.evidence.shares, found.limits(tier))
  }
}

proof fn load_is_limited(found: Findings, evidence: Evidence, node: Int) {
  require found.is_finished_as(evidence), 0 <= node < found.node_count()

  spec tier = evidence.tiers[node]
  spec level = evidence.levels[tier]
  claim found.forced.has(node)
    or found.limits(tier).allow(evidence.load(found.edges, node) - level.numerator)

  if not found.forced.has(node) {
    span = found.spans[tier]
    loads_agree(found, evidence, span, node, found.edges.size)
    prove span.has(node)
      and evidence.load(found.edges, node) == span.load(level, found.evidence.shares, node)
  }
}

proof fn loads_agree(found: Findings, evidence: Evidence, span: Span, node: Int, end: Int) {
  require found.is_finished_as(evidence), 0 <= node < found.node_count(), not found.forced.has(node)
  require found.has_tier(evidence.tiers[node], span), 0 <= end <= found.edges.size

  spec level = evidence.levels[evidence.tiers[node]]
  claim evidence.load(found.edges[..end], node)
    == range_list(0, end).sum(id => span.held(level, found.evidence.shares, node, id))

  if end > 0 {
    loads_agree(found, evidence, span, node, end - 1)
    held_agrees(found, evidence, span, node, end - 1)
  }
}

proof fn held_agrees(found: Findings, evidence: Evidence, span: Span, node: Int, id: Int) {
  require found.is_finished_as(evidence), 0 <= node < found.node_count(), not found.forced.has(node)
  require found.has_tier(evidence.tiers[node], span), 0 <= id < found.edges.size

  spec level = evidence.levels[evidence.tiers[node]]
  claim evidence.held(id, found.edges[id], node)
    == span.held(level, found.evidence.shares, node, id)
}

proof fn layer_is_tier(found: Findings, evidence: Evidence, tier: Int) {
  require found.is_finished_as(evidence), 0 <= tier < found.layers.size
  claim evidence.is_tier(found.edges, tier, found.layers[tier])

  span = found.spans[tier]
  unfold found.has_tier(tier, span)
  weights_agree(evidence, span, tier, span.edges.size)
}

proof fn weights_agree(evidence: Evidence, span: Span, tier: Int, end: Int) {
  require evidence.fits(span.edges), 0 <= end <= span.edges.size, tier >= 0
  require every node, each in evidence.tiers {
    span.through.has(node) == (each <= tier)
      and (tier == 0 or span.before.has(node) == (each < tier))
  }

  spec ids = range_list(0, end)
  claim evidence.tier_weight(span.edges[..end], tier)
    == ids.sum(id => span.through.weight_of(edge_at(span.edges, id)))
      - if tier == 0 {
        0
      } else {
        ids.sum(id => span.before.weight_of(edge_at(span.edges, id)))
      }

  if end > 0 { weights_agree(evidence, span, tier, end - 1) }
}
