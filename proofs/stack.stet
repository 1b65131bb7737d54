// What the search keeps true of its pending pieces, and why it ends.

part of search

// Each piece can be cut until its nodes are apart, and each of those then takes a step.
spec fn steps_left(pending: [Piece]) -> Int { pending.sum(piece => max(2 * piece.size() - 1, 1)) }

// A piece that won't be divided needs the loads that its cut left.
spec fn Piece.keeps_loads(self, goal: Goal, shares: [i128]) -> Bool {
  level = @cut_at else return true
  goal is :all_layers
    or @span.is_balanced(level, shares, Limits { is_ceiling: true, is_floor: false })
}

// Whether the pending pieces go on from where this one stops, to the last node.
spec fn Piece.rests_on(self, pending: [Piece], goal: Goal, shares: [i128]) -> Bool {
  opaque
  next = pending.last() else return every flag in @span.through.flags { flag }
  @borders(next)
    and next.span.edges == @span.edges
    and next.is_ready()
    and next.keeps_loads(goal, shares)
    and next.rests_on(pending[..pending.size - 1], goal, shares)
}

spec fn Findings.follows(self, goal: Goal) -> Bool {
  @is_sound()
    and @has_sizes()
    and @layers.size == if goal is :first_layer { min(@spans.size, 1) } else { @spans.size }
}

// Whether a piece that was cut at this level can come after a tier that has the level `above`.
spec fn may_follow(level: Fraction, above: Fraction, goal: Goal) -> Bool {
  if goal is :first_layer { level.is_below(above) } else { not above.is_below(level) }
}

spec fn Findings.is_at(self, piece: Piece, pending: [Piece], goal: Goal) -> Bool {
  @follows(goal)
    and @leads_to(@spans.size, piece.span)
    and piece.is_ready()
    and piece.rests_on(pending, goal, @evidence.shares)
    and if @evidence.levels.last() is some(above) {
      piece.cut_at is some(level) and may_follow(level, above, goal)
    } else {
      piece.cut_at is none
    }
}

// The invariant of the search's loop.
spec fn Findings.is_underway(self, pending: [Piece], goal: Goal) -> Bool {
  opaque
  piece = pending.last() else return @follows(goal) and every tier in @evidence.tiers { tier >= 0 }
  @is_at(piece, pending[..pending.size - 1], goal) and piece.keeps_loads(goal, @evidence.shares)
}

// Whether the search has just cut a piece at its own density.
spec fn Findings.has_cut(
  self,
  piece: Piece,
  pending: [Piece],
  goal: Goal,
  level: Fraction,
  is_dense: [Bool],
) -> Bool {
  opaque
  @is_at(piece, pending, goal)
    and (goal is :all_layers or @layers.size == 0)
    and piece.lead(level) == 0
    and is_dense.size == piece.nodes.size
    and piece.is_cut(level, @evidence.shares, is_dense)
}

proof fn search_starts(found: Findings, pending: [Piece], goal: Goal) {
  require found.has_sizes(),
    found.spans.size == 0,
    every share in found.evidence.shares { share == 0 }
  require pending.size == min(found.node_count(), 1)
  require every piece in pending {
    piece.is_ready()
      and piece.cut_at is none
      and piece.span == Span {
        edges: found.edges,
        before: found.forced,
        through: NodeSet.filled(found.node_count(), true),
      }
  }

  claim found.is_underway(pending, goal)
}

proof fn piece_is_next(found: Findings, piece: Piece, pending: [Piece], goal: Goal) {
  require found.is_underway(pending + [piece], goal)
  claim piece.is_ready() and (piece.cut_at is none) == (found.layers.size == 0)
  claim piece.span.edges.size == found.evidence.shares.size
    and piece.span.node_count() == found.evidence.tiers.size
  claim every node in piece.nodes { 0 <= node < found.evidence.tiers.size }
}

proof fn pending_loads_are_kept(
  piece: Piece,
  pending: [Piece],
  goal: Goal,
  cut: Span,
  shares: [i128],
  changed: [i128],
) {
  require piece.rests_on(pending, goal, shares), cut.has_changes(shares, changed)
  require cut.edges == piece.span.edges, cut.through.is_within(piece.span.through)
  claim piece.rests_on(pending, goal, changed)

  if pending.last() is some(next) {
    pending_loads_are_kept(next, pending[..pending.size - 1], goal, cut, shares, changed)
    if goal is :first_layer and next.cut_at is some(level) {
      other_shares_are_ignored(next.span, level, shares, changed, Limits {
        is_ceiling: true,
        is_floor: false,
      })
    }
  }
}

proof fn piece_is_cut(
  found: Findings,
  piece: Piece,
  pending: [Piece],
  goal: Goal,
  level: Fraction,
  is_dense: [Bool],
  evidence: Evidence,
) {
  require found.is_underway(pending + [piece], goal), goal is :all_layers or found.layers.size == 0
  require level.numerator * piece.size() == piece.total() * level.denominator
  require evidence.levels == found.evidence.levels, evidence.tiers == found.evidence.tiers
  require piece.span.has_changes(found.evidence.shares, evidence.shares)
  require is_dense.size == piece.nodes.size, piece.is_cut(level, evidence.shares, is_dense)

  spec after = Findings { ..found, evidence }
  claim after.has_cut(piece, pending, goal, level, is_dense)

  lead_is_measured(piece, level)
  later_shares_are_ignored(found, piece.span, evidence)
  pending_loads_are_kept(piece, pending, goal, piece.span, found.evidence.shares, evidence.shares)
}

proof fn piece_is_split(
  found: Findings,
  piece: Piece,
  pending: [Piece],
  goal: Goal,
  level: Fraction,
  is_dense: [Bool],
  dense: Piece,
  sparse: Piece,
) {
  require found.has_cut(piece, pending, goal, level, is_dense)
  require is_dense.has(false), piece.has_sides(is_dense, level, dense, sparse)
  claim found.is_underway(pending + [sparse] + [dense], goal)
  claim steps_left(pending + [sparse] + [dense]) < steps_left(pending + [piece])

  shares = found.evidence.shares
  sides_are_ready(piece, level, shares, is_dense, dense, sparse)
  prove sparse.keeps_loads(goal, shares) by {
    sparse_side_is_balanced(piece, level, shares, is_dense)
  }

  prove sparse.rests_on(pending, goal, shares) by {
    sparse_side_rests(piece, sparse, pending, goal, shares)
  }
}

proof fn sparse_side_rests(
  piece: Piece,
  sparse: Piece,
  pending: [Piece],
  goal: Goal,
  shares: [i128],
) {
  require piece.rests_on(pending, goal, shares), sparse.cut_at is not none
  require sparse.span == Span { ..piece.span, before: sparse.span.before },
    piece.span.allows(sparse.span.before)
  claim sparse.rests_on(pending, goal, shares)

  if pending.last() is some(next) and next.cut_at is some(level) {
    prove sparse.span.reaches(level) by { unfold piece.span.reaches(level) }
  }
}

proof fn piece_is_layer(
  found: Findings,
  after: Findings,
  piece: Piece,
  pending: [Piece],
  goal: Goal,
  is_dense: [Bool],
  layer: Layer,
) {
  spec level = layer.density

  require found.has_cut(piece, pending, goal, level, is_dense), not is_dense.has(false)
  require piece.is_listed_by(layer.nodes), layer.weight == piece.total()
  require after.has_finished(found, piece, layer.nodes, level),
    after.layers == found.layers + [layer]

  claim after.is_underway(pending, goal)

  unfold found.has_cut(piece, pending, goal, level, is_dense)
  prove piece.span.is_layer(layer, level, found.spans.size == 0) by {
    lead_is_measured(piece, level)
  }

  layer_is_balanced(piece, level, found.evidence.shares, is_dense)
  is_below_its_cut(piece, level)

  tier_is_added(found, after, piece, layer.nodes, level)
  if pending.last() is some(next) and next.cut_at is some(below) {
    unfold piece.rests_on(pending, goal, found.evidence.shares)
    reaches_its_border(piece, next)
    lead_orders_levels(piece, below, level)
  }
}

proof fn piece_is_skipped(
  found: Findings,
  after: Findings,
  piece: Piece,
  pending: [Piece],
  level: Fraction,
) {
  require found.is_underway(pending + [piece], :first_layer), piece.cut_at == level
  require after.has_finished(found, piece, piece.nodes, level), after.layers == found.layers
  claim after.is_underway(pending, :first_layer)

  prove found.is_at(piece, pending, :first_layer)
    and piece.keeps_loads(:first_layer, found.evidence.shares)

  prove piece.span.is_valid() and piece.is_listed_by(piece.nodes) by { piece_lists_its_span(piece) }

  tier_is_added(found, after, piece, piece.nodes, level)
  if pending.last() is some(next) and next.cut_at is some(below) {
    reaches_its_border(piece, next)
    is_below_its_cut(piece, below)
  }
}
