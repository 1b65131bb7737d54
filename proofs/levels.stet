// What a piece's cut shows about the densities on each side of it.

part of search

spec fn gain(edges: [Edge], level: Fraction, set: NodeSet) -> Int {
  opaque
  set.weight(edges) * level.denominator - level.numerator * set.count()
}

// Whether all of a span's layers are less dense than this.
spec fn Span.is_below(self, level: Fraction) -> Bool {
  opaque
  every set: NodeSet {
    if @allows(set) and not set.is_within(@before) {
      gain(@edges, level, set) < gain(@edges, level, @before)
    }
  }
}

// Whether none of them is.
spec fn Span.reaches(self, level: Fraction) -> Bool {
  opaque
  every set: NodeSet {
    if @allows(set) { gain(@edges, level, set) <= gain(@edges, level, @through) }
  }
}

// This is positive if the piece as a whole is denser than the level, and 0 if they're equal.
spec fn Piece.lead(self, level: Fraction) -> Int {
  gain(@span.edges, level, @span.through)
    - if @cut_at is none { 0 } else { gain(@span.edges, level, @span.before) }
}

spec fn Piece.size(self) -> Int { @forced.size + @nodes.size }

spec fn Piece.total(self) -> Int {
  @forced_weight + @span.through.weight(@span.edges) - @span.before.weight(@span.edges)
}

// Whether a piece is fit to be cut.
spec fn Piece.is_ready(self) -> Bool {
  @is_sound()
    and @counts_forced()
    and @size() > 0
    and if @cut_at is some(level) { @span.is_below(level) } else { true }
}

// Whether `next` comes straight after this piece, and was cut off at a level that this one reaches.
spec fn Piece.borders(self, next: Piece) -> Bool {
  next.cut_at is some(level)
    and next.span.before == @span.through
    and @span.reaches(level)
    and (@cut_at is not none or @lead(level) > 0)
}

proof fn lead_is_measured(piece: Piece, level: Fraction) {
  require piece.is_sound(), piece.counts_forced()
  claim piece.lead(level) == piece.total() * level.denominator - level.numerator * piece.size()

  size_is_counted(piece)
}

proof fn nothing_weighs_nothing(piece: Piece) {
  require piece.is_sound(), piece.counts_forced(), piece.size() == 0
  claim piece.total() == 0

  span = piece.span
  piece_lists_its_span(piece)
  piece_is_light(piece)
  if piece.cut_at is none {
    filter_is_listing(span.node_count(), node => span.before.has(node))
    prove every node in 0..span.node_count() { not span.before.has(node) }
    prove span.before.weight(span.edges) == 0
  }
}

proof fn size_is_counted(piece: Piece) {
  require piece.is_sound(), piece.counts_forced()

  spec span = piece.span
  claim piece.size()
    == span.through.count() - if piece.cut_at is none { 0 } else { span.before.count() }

  count_is_added(piece, span.through, NodeSet.filled(piece.nodes.size, true))
  if piece.cut_at is none {
    sum_by_position(
      piece.forced,
      span.node_count(),
      node => span.before.has(node),
      _ => 1,
      node => Int(span.before.has(node)),
    )
    prove piece.forced.size == span.before.count()
  }
}

// A level that a piece reaches is below the one that it fell short of.
proof fn is_below_its_cut(piece: Piece, level: Fraction) {
  require piece.is_ready(), piece.lead(level) >= 0
  claim if piece.cut_at is some(above) { level.is_below(above) }

  if piece.cut_at is some(above) {
    piece_lists_its_span(piece)
    prove piece.span.has(piece.nodes[0])
    unfold piece.span.is_below(above)
    lead_orders_levels(piece, level, above)
  }
}

proof fn lead_orders_levels(piece: Piece, lower: Fraction, higher: Fraction) {
  require piece.is_ready(), piece.lead(lower) >= 0, piece.lead(higher) <= 0
  claim not higher.is_below(lower)
  claim lower.is_below(higher) or piece.lead(lower) == piece.lead(higher)

  lead_is_measured(piece, lower)
  lead_is_measured(piece, higher)
  is_between(piece.total(), piece.size(), lower, higher)
}

proof fn is_between(weight: Int, size: Int, lower: Fraction, higher: Fraction) {
  spec above = weight * lower.denominator - lower.numerator * size
  spec below = weight * higher.denominator - higher.numerator * size

  require size > 0, above >= 0, below <= 0

  claim not higher.is_below(lower)
  claim lower.is_below(higher) or above == below
}

proof fn reaches_its_border(piece: Piece, next: Piece) {
  require piece.is_ready(), piece.borders(next)
  claim next.cut_at is some(level) and piece.lead(level) >= 0

  prove piece.span.allows(piece.span.before)
}

// A piece's own shares, from those of the caller's edges.
spec fn Piece.shares(self, shares: [i128]) -> List<Int> { @edge_ids.map(id => item(shares, id)) }

spec fn Piece.is_cut(self, level: Fraction, shares: [i128], is_dense: [Bool]) -> Bool {
  opaque
  @trial(level).is_cut(@shares(shares), NodeSet { flags: is_dense })
}

proof fn boundary_is_best(
  piece: Piece,
  level: Fraction,
  shares: [i128],
  is_dense: [Bool],
  set: NodeSet,
) {
  require piece.is_sound(), piece.is_cut(level, shares, is_dense), piece.span.allows(set)

  spec best = piece.boundary(is_dense)
  spec loss = gain(piece.span.edges, level, best) - gain(piece.span.edges, level, set)
  claim loss > 0 or (loss == 0 and set.is_within(best))

  dense = NodeSet { flags: is_dense }
  positions = NodeSet { flags: piece.nodes.map(node => set.has(node)) }
  piece_lists_its_span(piece)
  boundary_divides(piece, is_dense)
  gain_is_added(piece, level, best, dense)
  gain_is_added(piece, level, set, positions)
  cut_is_best(piece.trial(level), piece.shares(shares), dense, positions)
}

proof fn gain_is_added(piece: Piece, level: Fraction, set: NodeSet, positions: NodeSet) {
  require piece.is_sound(), piece.locates(set, positions)
  claim piece.trial(level).gain(positions)
    == gain(piece.span.edges, level, set) - gain(piece.span.edges, level, piece.span.before)

  weight_is_added(piece, level, set, positions)
  count_is_added(piece, set, positions)
}

// Whether these are the sides of a piece that was cut at this level.
spec fn Piece.has_sides(
  self,
  is_dense: [Bool],
  level: Fraction?,
  dense: Piece,
  sparse: Piece,
) -> Bool {
  dense.is_sound()
    and dense.span == Span { ..@span, through: @boundary(is_dense) }
    and sparse.is_sound()
    and sparse.span == Span { ..@span, before: @boundary(is_dense) }
    and dense.nodes.size + sparse.nodes.size == @nodes.size
    and dense.forced == @forced
    and dense.forced_weight == @forced_weight
    and dense.cut_at == @cut_at
    and sparse.forced.size == 0
    and sparse.forced_weight == 0
    and sparse.cut_at == level
}

// A cut at a piece's own density never takes everything off, so both sides are smaller.
proof fn sides_are_ready(
  piece: Piece,
  level: Fraction,
  shares: [i128],
  is_dense: [Bool],
  dense: Piece,
  sparse: Piece,
) {
  require piece.is_ready(), piece.lead(level) == 0, piece.is_cut(level, shares, is_dense)
  require is_dense.size == piece.nodes.size,
    is_dense.has(false),
    piece.has_sides(is_dense, level, dense, sparse)
  claim dense.is_ready() and sparse.is_ready() and dense.borders(sparse)

  edges = piece.span.edges
  best = piece.boundary(is_dense)
  prove piece.span.allows(best) and not piece.span.through.is_within(best) by {
    piece_lists_its_span(piece)
    boundary_divides(piece, is_dense)
  }

  prove every set: NodeSet {
    if piece.span.allows(set) {
      gain(edges, level, set) < gain(edges, level, best)
        or (gain(edges, level, set) == gain(edges, level, best) and set.is_within(best))
    }
  } by {
    boundary_is_best(piece, level, shares, is_dense, set)
  }

  prove sparse.span.is_below(level)
  prove dense.span.reaches(level)
  if piece.cut_at is some(above) {
    prove dense.span.is_below(above) by { unfold piece.span.is_below(above) }
  }

  // The dense side gains more than the whole piece, which gains nothing, so it can't be empty.
  prove dense.lead(level) > 0
  prove dense.size() > 0 by {
    lead_is_measured(dense, level)
    if dense.size() == 0 { nothing_weighs_nothing(dense) }
  }

  prove sparse.size() > 0 by { piece_lists_its_span(sparse) }
}
