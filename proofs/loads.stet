// What a piece's cut shows about its nodes' loads, in terms of the caller's edges.

part of search

spec fn Span.held(self, level: Fraction, shares: [i128], node: Int, id: Int) -> Int {
  Edge { a, b, weight } = edge_at(@edges, id)
  whole = weight * level.denominator
  if not @is_inner(id) {
    return if @owner(id) == node { whole } else { 0 }
  }

  if a == node { item(shares, id) } else if b == node { whole - item(shares, id) } else { 0 }
}

spec fn Span.load(self, level: Fraction, shares: [i128], node: Int) -> Int {
  range_list(0, @edges.size).sum(id => @held(level, shares, node, id))
}

// Which way a span's loads are limited by its level.
spec data Limits { is_ceiling: Bool, is_floor: Bool }

spec fn Limits.allow(self, excess: Int) -> Bool {
  (excess <= 0 or not @is_ceiling) and (excess >= 0 or not @is_floor)
}

spec fn Span.is_balanced(self, level: Fraction, shares: [i128], limits: Limits) -> Bool {
  opaque
  (every id, edge in @edges {
    not @is_inner(id) or 0 <= item(shares, id) <= edge.weight * level.denominator
  })
    and every node in 0..@node_count() {
      not @has(node) or limits.allow(@load(level, shares, node) - level.numerator)
    }
}

proof fn other_shares_are_ignored(
  span: Span,
  level: Fraction,
  shares: [i128],
  changed: [i128],
  limits: Limits,
) {
  require span.is_balanced(level, shares, limits)
  require every id in 0..span.edges.size {
    not span.is_inner(id) or item(shares, id) == item(changed, id)
  }

  claim span.is_balanced(level, changed, limits)

  prove every node in 0..span.node_count() {
    span.load(level, shares, node) == span.load(level, changed, node)
  }
}

proof fn load_in_piece(piece: Piece, level: Fraction, shares: [i128], at: Int) {
  require piece.is_sound(), 0 <= at < piece.nodes.size
  claim piece.span.load(level, shares, piece.nodes[at]) - level.numerator
    == piece.trial(level).excess(piece.shares(shares), at)

  span = piece.span
  node = piece.nodes[at]
  piece_lists_its_span(piece)
  sum_by_position(
    piece.edge_ids,
    span.edges.size,
    id => span.is_inner(id),
    each => piece.trial(level).held(piece.shares(shares), at, each),
    id => if span.is_inner(id) { span.held(level, shares, node, id) } else { 0 },
  )
  load_has_two_parts(span, level, shares, node)
}

proof fn load_has_two_parts(span: Span, level: Fraction, shares: [i128], node: Int) {
  require node >= 0

  spec ids = range_list(0, span.edges.size)
  claim span.load(level, shares, node)
    == span.own_weight(node) * level.denominator
      + ids.sum(id => if span.is_inner(id) { span.held(level, shares, node, id) } else { 0 })

  sum_scaled(
    ids,
    level.denominator,
    id => span.owned(node, id),
    id => if span.is_inner(id) { 0 } else { span.held(level, shares, node, id) },
  )
}

// A cut's shares fit, and the dense side holds none of the edges that cross it.
proof fn cut_in_span(piece: Piece, level: Fraction, shares: [i128], is_dense: [Bool]) {
  require piece.is_sound(), piece.is_cut(level, shares, is_dense)

  spec span = piece.span
  spec best = piece.boundary(is_dense)
  claim every id in 0..span.edges.size {
    not span.is_inner(id) or span.is_settled(level, shares, best, id)
  }

  claim every node in 0..span.node_count() {
    best.has(node) or not span.has(node) or span.load(level, shares, node) <= level.numerator
  }

  unfold piece.is_cut(level, shares, is_dense)
  piece_lists_its_span(piece)
  boundary_divides(piece, is_dense)
  prove every at, id in piece.edge_ids { span.is_settled(level, shares, best, id) } by {
    prove piece.shares(shares)[at] == item(shares, id)
  }

  prove every at, node in piece.nodes {
    best.has(node) or span.load(level, shares, node) <= level.numerator
  } by {
    load_in_piece(piece, level, shares, at)
  }
}

spec fn Span.is_settled(self, level: Fraction, shares: [i128], dense: NodeSet, id: Int) -> Bool {
  Edge { a, b, weight } = edge_at(@edges, id)
  whole = weight * level.denominator
  0 <= item(shares, id) <= whole
    and (dense.has(a) == dense.has(b) or item(shares, id) == dense.pick(b, whole))
}

proof fn sparse_side_is_balanced(piece: Piece, level: Fraction, shares: [i128], is_dense: [Bool]) {
  require piece.is_sound(), piece.is_cut(level, shares, is_dense), is_dense.size == piece.nodes.size

  spec sparse = Span { ..piece.span, before: piece.boundary(is_dense) }
  spec limits = Limits { is_ceiling: true, is_floor: false }
  claim sparse.is_balanced(level, shares, limits)

  boundary_divides(piece, is_dense)
  cut_in_span(piece, level, shares, is_dense)
  prove every node in 0..sparse.node_count() {
    if sparse.has(node) {
      sparse.load(level, shares, node) == piece.span.load(level, shares, node)
    }
  } by {
    sum_same(
      range_list(0, sparse.edges.size),
      id => sparse.held(level, shares, node, id),
      id => piece.span.held(level, shares, node, id),
    )
  }
}

// If no load is below the piece's own density, none is above it.
proof fn layer_is_balanced(piece: Piece, level: Fraction, shares: [i128], is_dense: [Bool]) {
  require piece.is_sound(),
    piece.lead(level) == 0,
    piece.is_cut(level, shares, is_dense),
    not is_dense.has(false)

  spec limits = Limits { is_ceiling: piece.cut_at is not none, is_floor: true }
  claim piece.span.is_balanced(level, shares, limits)

  trial = piece.trial(level)
  all = NodeSet { flags: is_dense }
  piece_lists_its_span(piece)
  cut_in_span(piece, level, shares, is_dense)
  prove every at in 0..piece.nodes.size { all.has(at) }
  if piece.cut_at is not none {
    gain_is_added(piece, level, piece.span.through, all)
    no_gain_leaves_no_excess(trial, piece.shares(shares), all)
  }

  prove every at, node in piece.nodes {
    excess = piece.span.load(level, shares, node) - level.numerator
    excess == 0 or (excess > 0 and piece.cut_at is none)
  } by {
    load_in_piece(piece, level, shares, at)
  }
}
