// How a piece stands for a part of the caller's graph.

part of search

// The nodes that are in `through` and not in `before`, when those in `before` have been taken.
spec data Span { edges: List<Edge>, before: NodeSet, through: NodeSet }

spec fn Span.node_count(self) -> Int { @through.flags.size }

spec fn Span.is_valid(self) -> Bool {
  is_valid(@node_count(), @edges, []) and @before.is_within(@through)
}

spec fn Span.has(self, node: Int) -> Bool { @through.has(node) and not @before.has(node) }

spec fn Span.allows(self, set: NodeSet) -> Bool {
  @before.is_within(set) and set.is_within(@through)
}

spec fn Span.is_inner(self, id: Int) -> Bool {
  Edge { a, b, .. } = edge_at(@edges, id)
  a != b and @has(a) and @has(b)
}

// The node that brings this edge by itself, or -1 if none does.
spec fn Span.owner(self, id: Int) -> Int {
  Edge { a, b, .. } = edge_at(@edges, id)
  if @has(a) and (a == b or @before.has(b)) { return a }
  if @has(b) and @before.has(a) { b } else { -1 }
}

spec fn Span.owned(self, node: Int, id: Int) -> Int {
  if @owner(id) == node { edge_at(@edges, id).weight } else { 0 }
}

spec fn Span.own_weight(self, node: Int) -> Int {
  range_list(0, @edges.size).sum(id => @owned(node, id))
}

// Whether this is the caller's edge, renumbered for the piece.
spec fn Piece.is_copy(self, edge: Edge, id: Int) -> Bool {
  original = edge_at(@span.edges, id)
  0 <= edge.a < @nodes.size
    and 0 <= edge.b < @nodes.size
    and @nodes[edge.a] == original.a
    and @nodes[edge.b] == original.b
    and edge.weight == original.weight
}

spec fn Piece.edges_match(self) -> Bool {
  @edges.size == @edge_ids.size and every at, edge in @edges { @is_copy(edge, @edge_ids[at]) }
}

spec fn Piece.has_weights_of(self, span: Span) -> Bool {
  @own_weights.size == @nodes.size
    and every at, weight in @own_weights { weight == span.own_weight(@nodes[at]) }
}

spec fn Piece.is_sound(self) -> Bool {
  opaque
  @span.is_valid()
    and @nodes == range_list(0, @span.node_count()).filter(node => @span.has(node))
    and @edge_ids == range_list(0, @span.edges.size).filter(id => @span.is_inner(id))
    and @has_weights_of(@span)
    and @edges_match()
}

proof fn piece_lists_its_span(piece: Piece) {
  require piece.is_sound()
  claim piece.span.is_valid() and piece.has_weights_of(piece.span) and piece.edges_match()
  claim is_listing(piece.nodes, piece.span.node_count(), node => piece.span.has(node))
  claim is_listing(piece.edge_ids, piece.span.edges.size, id => piece.span.is_inner(id))

  filter_is_listing(piece.span.node_count(), node => piece.span.has(node))
  filter_is_listing(piece.span.edges.size, id => piece.span.is_inner(id))
}

// All that will have been taken once the dense side has.
spec fn Piece.boundary(self, is_dense: [Bool]) -> NodeSet {
  opaque
  NodeSet {
    flags: range_list(0, @span.node_count()).map(
      node => @span.before.has(node)
        or any at, each in @nodes { each == node and NodeSet { flags: is_dense }.has(at) }
    ),
  }
}

proof fn boundary_divides(piece: Piece, is_dense: [Bool]) {
  require piece.is_sound(), is_dense.size == piece.nodes.size
  claim piece.span.allows(piece.boundary(is_dense))
  claim every at, node in piece.nodes { piece.boundary(is_dense).has(node) == is_dense[at] }

  piece_lists_its_span(piece)
}

// A narrower span has some of the piece's nodes and edges.
proof fn side_is_part(piece: Piece, side: Span) {
  require piece.is_sound(), side.edges == piece.span.edges
  require piece.span.allows(side.before), piece.span.allows(side.through)
  claim piece.nodes.filter(node => side.has(node))
    == range_list(0, side.node_count()).filter(node => side.has(node))
  claim piece.edge_ids.filter(id => side.is_inner(id))
    == range_list(0, side.edges.size).filter(id => side.is_inner(id))

  span = piece.span
  filter_narrows(span.node_count(), node => span.has(node), node => side.has(node))
  filter_narrows(span.edges.size, id => span.is_inner(id), id => side.is_inner(id))
}

proof fn all_is_brought(piece: Piece, side: Span, node: Int) {
  require piece.is_sound(), side.edges == piece.span.edges
  require piece.span.allows(side.before), piece.span.allows(side.through), side.has(node)
  claim side.own_weight(node) == piece.brought(side, node, piece.edge_ids.size)

  side_owns_more(piece.span, side, node, side.edges.size)
}

proof fn side_is_sound(piece: Piece, side: Piece) {
  spec span = side.span

  require piece.is_sound(), span.edges == piece.span.edges, span.before.is_within(span.through)
  require piece.span.allows(span.before), piece.span.allows(span.through)
  require side.nodes == piece.nodes.filter(node => span.has(node)),
    side.has_edges_of(piece, piece.edge_ids.size)

  claim side.is_sound()

  side_is_part(piece, span)
  prove every at, weight in side.own_weights { weight == span.own_weight(side.nodes[at]) } by {
    all_is_brought(piece, span, side.nodes[at])
  }
}

proof fn side_owns_more(span: Span, side: Span, node: Int, end: Int) {
  require side.edges == span.edges,
    span.allows(side.before),
    span.allows(side.through),
    side.has(node)

  spec ids = range_list(0, end)
  claim ids.sum(id => side.owned(node, id))
    == ids.sum(id => span.owned(node, id))
      + ids.filter(id => span.is_inner(id)).sum(id => side.owned(node, id))

  if end > 0 { side_owns_more(span, side, node, end - 1) }
}

// Whether a side has its part of the first `end` nodes of the piece that's being split.
spec fn Piece.has_nodes_of(self, whole: Piece, end: Int) -> Bool {
  @nodes == whole.nodes[..end].filter(node => @span.has(node)) and @has_weights_of(whole.span)
}

// The same for the edges.
spec fn Piece.has_edges_of(self, whole: Piece, end: Int) -> Bool {
  opaque
  @edge_ids == whole.edge_ids[..end].filter(id => @span.is_inner(id))
    and @edges_match()
    and @own_weights.size == @nodes.size
    and every at, weight in @own_weights { weight == whole.brought(@span, @nodes[at], end) }
}

// What a node brings to its side, once the first `end` edges have been divided.
spec fn Piece.brought(self, side: Span, node: Int, end: Int) -> Int {
  @span.own_weight(node) + @edge_ids[..end].sum(id => side.owned(node, id))
}

proof fn parts_are_light(node_count: Int, edges: [Edge], count: Int, part: fn(Int) -> Int) {
  require is_valid(node_count, edges, []), 0 <= count <= edges.size
  require every id, edge in edges { part(id) <= edge.weight }
  claim range_list(0, count).sum(part) <= Int.max_value()

  prove every end in 0..=count {
    range_list(0, end).sum(part) <= edges[..end].sum(edge => edge.weight)
  }
}

proof fn own_weight_fits(piece: Piece, side: Span, node: Int, end: Int) {
  require piece.is_sound(), side.edges == piece.span.edges, 0 <= end <= piece.edge_ids.size
  require piece.span.allows(side.before), piece.span.allows(side.through)
  claim not side.has(node) or piece.brought(side, node, end) <= Int.max_value()

  if side.has(node) { all_is_brought(piece, side, node) }
  prove piece.span.is_valid()
  prove every id in piece.edge_ids { side.owned(node, id) >= 0 }
  parts_are_light(piece.span.node_count(), side.edges, side.edges.size, id => side.owned(node, id))
}

proof fn side_takes_edge(whole: Piece, at: Int, moved: Edge, before: Piece, after: Piece) {
  require 0 <= at < whole.edge_ids.size, before.has_edges_of(whole, at)
  require after.nodes == before.nodes, after.span == before.span

  spec id = whole.edge_ids[at]

  require if after.span.is_inner(id) {
    after.edge_ids == before.edge_ids + [id]
      and after.edges == before.edges + [moved]
      and after.is_copy(moved, id)
  } else {
    after.edge_ids == before.edge_ids and after.edges == before.edges
  }

  require after.own_weights.size == after.nodes.size
  require every each, weight in after.own_weights {
    weight == item(before.own_weights, each) + after.span.owned(after.nodes[each], id)
  }

  claim after.has_edges_of(whole, at + 1)
}

spec fn is_placed(node: Int, position: Int, is_dense: Bool, dense: Piece, sparse: Piece) -> Bool {
  if is_dense {
    0 <= position < dense.nodes.size and dense.nodes[position] == node
  } else {
    0 <= position < sparse.nodes.size and sparse.nodes[position] == node
  }
}

proof fn edge_is_divided(piece: Piece, is_dense: [Bool], at: Int) {
  require piece.is_sound(), is_dense.size == piece.nodes.size, 0 <= at < piece.edges.size

  spec upper = Span { ..piece.span, through: piece.boundary(is_dense) }
  spec lower = Span { ..piece.span, before: piece.boundary(is_dense) }
  spec edge = piece.edges[at]
  spec id = piece.edge_ids[at]
  claim piece.is_copy(edge, id) and edge.weight >= 0
  claim upper.is_inner(id) == (is_dense[edge.a] and is_dense[edge.b])
  claim lower.is_inner(id) == not (is_dense[edge.a] or is_dense[edge.b])
  claim lower.owner(id)
    == if is_dense[edge.a] == is_dense[edge.b] {
      -1
    } else if is_dense[edge.a] {
      piece.nodes[edge.b]
    } else {
      piece.nodes[edge.a]
    }

  claim lower.owner(id) < 0
    or piece.brought(lower, lower.owner(id), at) + edge.weight <= Int.max_value()

  boundary_divides(piece, is_dense)
  own_weight_fits(piece, lower, lower.owner(id), at + 1)
}

spec fn Piece.trial(self, candidate: Fraction) -> Trial {
  Trial { own_weights: @own_weights, edges: @edges, candidate }
}

// Whether `positions` says where the nodes of `set` are in the piece.
spec fn Piece.locates(self, set: NodeSet, positions: NodeSet) -> Bool {
  @span.allows(set)
    and positions.flags.size == @nodes.size
    and every at, node in @nodes { positions.has(at) == set.has(node) }
}

// A set's weight in a piece is what it adds in the caller's graph.
proof fn weight_is_added(piece: Piece, candidate: Fraction, set: NodeSet, positions: NodeSet) {
  require piece.is_sound(), piece.locates(set, positions)

  spec span = piece.span
  claim piece.trial(candidate).weight(positions)
    == set.weight(span.edges) - span.before.weight(span.edges)

  own_weights_are_added(piece, set, positions)
  inner_weights_are_added(piece, set, positions)
  owners_add_up(span, set, span.edges.size)
  edges_are_owned_or_inner(span, set, span.edges.size)
}

proof fn count_is_added(piece: Piece, set: NodeSet, positions: NodeSet) {
  require piece.is_sound(), piece.locates(set, positions)
  claim positions.count() == set.count() - piece.span.before.count()

  span = piece.span
  sum_by_position(
    piece.nodes,
    span.node_count(),
    node => span.has(node),
    at => Int(positions.has(at)),
    node => Int(set.has(node)) - Int(span.before.has(node)),
  )
}

proof fn own_weights_are_added(piece: Piece, set: NodeSet, positions: NodeSet) {
  require piece.is_sound(), piece.locates(set, positions)

  spec span = piece.span
  claim range_list(0, piece.own_weights.size)
      .sum(at => positions.pick(at, item(piece.own_weights, at)))
    == range_list(0, span.node_count()).sum(node => span.owned_in(set, node, span.edges.size))

  unfold piece.is_sound()
  sum_by_position(
    piece.nodes,
    span.node_count(),
    node => span.has(node),
    at => positions.pick(at, item(piece.own_weights, at)),
    node => span.owned_in(set, node, span.edges.size),
  )
}

proof fn inner_weights_are_added(piece: Piece, set: NodeSet, positions: NodeSet) {
  require piece.is_sound(), piece.locates(set, positions)

  spec span = piece.span
  claim range_list(0, piece.edges.size).sum(at => positions.weight_of(edge_at(piece.edges, at)))
    == range_list(0, span.edges.size).sum(id => span.inner_weight(set, id))

  sum_by_position(
    piece.edge_ids,
    span.edges.size,
    id => span.is_inner(id),
    at => positions.weight_of(edge_at(piece.edges, at)),
    id => span.inner_weight(set, id),
  )
}

spec fn Span.inner_weight(self, set: NodeSet, id: Int) -> Int {
  if @is_inner(id) { set.weight_of(edge_at(@edges, id)) } else { 0 }
}

// What a node of the span brings to a set, from the edges before `end`.
spec fn Span.owned_in(self, set: NodeSet, node: Int, end: Int) -> Int {
  if @has(node) {
    set.pick(node, range_list(0, end).sum(id => @owned(node, id)))
  } else {
    0
  }
}

proof fn owners_add_up(span: Span, set: NodeSet, end: Int) {
  claim range_list(0, span.node_count()).sum(node => span.owned_in(set, node, end))
    == range_list(0, end).sum(id => set.pick(span.owner(id), edge_at(span.edges, id).weight))

  if end > 0 {
    last = end - 1
    owners_add_up(span, set, last)
    one_term(span.node_count(), span.owner(last), node => set.pick(node, span.owned(node, last)))
    sums_add(
      span.node_count(),
      node => span.owned_in(set, node, end),
      node => span.owned_in(set, node, last),
      node => set.pick(node, span.owned(node, last)),
    )
  }
}

proof fn edges_are_owned_or_inner(span: Span, set: NodeSet, end: Int) {
  require span.allows(set)

  spec ids = range_list(0, end)
  claim ids.sum(id => set.weight_of(edge_at(span.edges, id)))
    == ids.sum(id => span.before.weight_of(edge_at(span.edges, id)))
      + ids.sum(id => set.pick(span.owner(id), edge_at(span.edges, id).weight))
      + ids.sum(id => span.inner_weight(set, id))

  if end > 0 { edges_are_owned_or_inner(span, set, end - 1) }
}

spec fn Piece.is_whole(self, node_count: Int) -> Bool {
  @nodes == range_list(0, node_count)
    and @span.before == NodeSet.filled(node_count, false)
    and @span.node_count() == node_count
    and @forced_weight == 0
}

// Whether the first piece counts all that's before it as forced, and another counts nothing.
spec fn Piece.counts_forced(self) -> Bool {
  if @cut_at is not none { return @forced.size == 0 and @forced_weight == 0 }
  @forced == range_list(0, @span.node_count()).filter(node => @span.before.has(node))
    and @forced_weight == @span.before.weight(@span.edges)
}

proof fn weight_is_in_range(node_count: Int, edges: [Edge], set: NodeSet) {
  require is_valid(node_count, edges, [])
  claim 0 <= set.weight(edges) <= Int.max_value()

  parts_are_light(node_count, edges, edges.size, id => set.weight_of(edge_at(edges, id)))
}

proof fn piece_is_light(piece: Piece) {
  require piece.is_sound()

  spec span = piece.span
  claim is_graph(piece.own_weights.size, piece.edges)
    and every weight in piece.own_weights { weight >= 0 }
  claim piece.own_weights.sum() + piece.edges.sum(edge => edge.weight)
    == span.through.weight(span.edges) - span.before.weight(span.edges)
  claim span.before.weight(span.edges) >= 0 and span.through.weight(span.edges) <= Int.max_value()

  piece_lists_its_span(piece)
  all = NodeSet.filled(piece.nodes.size, true)
  weight_is_added(piece, Fraction { numerator: 0, denominator: 1 }, span.through, all)
  weight_is_in_range(span.node_count(), span.edges, span.before)
  prove every node in piece.nodes { span.own_weight(node) >= 0 }
  prove range_list(0, piece.own_weights.size).sum(at => all.pick(at, item(piece.own_weights, at)))
    == piece.own_weights.sum()
}
