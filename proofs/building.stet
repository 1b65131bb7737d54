// Why filling in the arcs an edge at a time uses each position once.

part of cut

spec fn degree(edges: [Edge], node: Int) -> Int {
  edges.sum(edge => Int(edge.a == node) + Int(edge.b == node))
}

spec fn ends_below(edges: [Edge], node: Int) -> Int {
  edges.sum(edge => Int(edge.a < node) + Int(edge.b < node))
}

// Whether starts[node]..starts[node + 1] has just enough room for each node's arcs.
spec fn is_layout(edges: [Edge], starts: [Int]) -> Bool {
  never_falls(starts)
    and (every start in starts { 0 <= start <= 2 * edges.size })
    and every node in 0..starts.size - 1 { starts[node + 1] == starts[node] + degree(edges, node) }
}

// A network that has only its first few edges. An arc that isn't filled in has the edge id -1.
spec data Draft {
  trial: Trial,
  starts: List<Int>,
  first_arc: List<Int>,
  arcs: List<Arc>,
  arcs_from_a: List<Int>,
  edge_ids: List<Int>,
}

spec fn Draft.has_sizes(self) -> Bool {
  is_graph(@trial.own_weights.size, @trial.edges)
    and @first_arc.size == @trial.own_weights.size + 1
    and @starts.size == @first_arc.size + 1
    and @arcs.size == 2 * @trial.edges.size
    and @edge_ids.size == @arcs.size
    and @arcs_from_a.size <= @trial.edges.size
}

// Whether each node has room for just its arcs that are left.
spec fn Draft.has_room(self) -> Bool {
  opaque
  @has_sizes() and is_layout(@trial.edges, @starts) and every node, start in @first_arc {
    start == @starts[node] + degree(@trial.edges[@arcs_from_a.size..], node)
      and @starts[node] <= start <= @starts[node + 1]
  }
}

spec fn Draft.is_filled(self, node: Int, at: Int) -> Bool {
  item(@first_arc, node) <= at < item(@starts, node + 1)
}

spec fn Draft.has_edge(self, id: Int, from_a: Int) -> Bool {
  is_pair(@trial, @arcs, @edge_ids, id, from_a)
    and @arcs[from_a].share == @trial.whole(id) / 2
    and @is_filled(edge_at(@trial.edges, id).a, from_a)
    and @is_filled(edge_at(@trial.edges, id).b, @arcs[from_a].opposite)
}

spec fn Draft.is_sound(self) -> Bool {
  opaque
  @has_sizes()
    and @has_room()
    and @edge_ids.count(id => id < 0) == 2 * (@trial.edges.size - @arcs_from_a.size)
    and (every id, from_a in @arcs_from_a { @has_edge(id, from_a) })
    and every at, id in @edge_ids { id < 0 or is_end(@arcs, @arcs_from_a, id, at) }
}

// Whether `before` has had its next edge put at these two positions.
spec fn Draft.has_added(self, before: Draft, from_a: Int, from_b: Int) -> Bool {
  id = before.arcs_from_a.size
  Edge { a, b, .. } = @trial.edges[id]
  @trial == before.trial
    and @starts == before.starts
    and @first_arc == before.first_arc.with_item_at(a, from_a).with_item_at(b, from_b)
    and @edge_ids == before.edge_ids.with_item_at(from_a, id).with_item_at(from_b, id)
    and @arcs_from_a == before.arcs_from_a + [from_a]
    and @arcs.size == before.arcs.size
    and is_pair(@trial, @arcs, @edge_ids, id, from_a)
    and @arcs[from_a].share == @trial.whole(id) / 2
    and every at, arc in @arcs { at == from_a or at == from_b or arc == before.arcs[at] }
}

// Where the next edge's two arcs go.
spec fn Draft.next_positions(self) -> (Int, Int) {
  Edge { a, b, .. } = edge_at(@trial.edges, @arcs_from_a.size)
  (item(@first_arc, a) - 1, item(@first_arc, b) - 1 - Int(a == b))
}

proof fn next_positions_are_free(draft: Draft) {
  require draft.is_sound(), draft.has_sizes(), draft.arcs_from_a.size < draft.trial.edges.size

  spec edge = draft.trial.edges[draft.arcs_from_a.size]
  spec from_a = draft.next_positions().0
  spec from_b = draft.next_positions().1
  claim 0 <= draft.starts[edge.a] <= from_a < draft.starts[edge.a + 1] <= draft.arcs.size
  claim 0 <= draft.starts[edge.b] <= from_b < draft.starts[edge.b + 1] <= draft.arcs.size
  claim draft.edge_ids[from_a] < 0 and draft.edge_ids[from_b] < 0

  // Each is just below the arcs that its node has filled.
  position_is_free(draft, edge.a, from_a)
  position_is_free(draft, edge.b, from_b)
}

proof fn position_is_free(draft: Draft, node: Int, at: Int) {
  require draft.is_sound(), draft.has_sizes(), 0 <= node < draft.first_arc.size
  require draft.starts[node] <= at < draft.first_arc[node]
  claim 0 <= at < draft.edge_ids.size and draft.edge_ids[at] < 0
}

proof fn edge_is_added(before: Draft, after: Draft, from_a: Int, from_b: Int) {
  require before.is_sound(), before.has_sizes(), before.arcs_from_a.size < after.trial.edges.size
  require before.next_positions() == (from_a, from_b), after.has_added(before, from_a, from_b)
  claim after.is_sound()

  next_positions_are_free(before)
  unfold before.is_sound()
  room_is_used(before, after)

  prove every id, at in before.arcs_from_a { after.has_edge(id, at) }

  prove after.has_edge(before.arcs_from_a.size, from_a)
}

proof fn room_is_used(before: Draft, after: Draft) {
  spec id = before.arcs_from_a.size
  spec edge = edge_at(before.trial.edges, id)

  require before.has_room(), after.has_sizes(), after.arcs_from_a.size == id + 1
  require after.trial == before.trial, after.starts == before.starts
  require every node, start in after.first_arc {
    start == item(before.first_arc, node) - Int(edge.a == node) - Int(edge.b == node)
  }

  claim after.has_room()

  edges = before.trial.edges
  prove edges[id..] == [edge] + edges[id + 1..]
}

spec fn halves(trial: Trial) -> List<Int> {
  range_list(0, trial.edges.size).map(id => trial.whole(id) / 2)
}

proof fn halves_have_room(trial: Trial, id: Int) {
  require trial.is_valid(), 0 <= id < trial.edges.size
  claim 0 <= trial.whole(id) <= largest_amount()
  claim every node in 0..trial.own_weights.size {
    -Int.max_value() <= trial.excess_before(halves(trial), node, id) <= largest_amount()
  }

  prove every node in 0..trial.own_weights.size {
    -Int.max_value() <= trial.excess_before(halves(trial), node, id) <= largest_amount()
  } by {
    excess_is_bounded(trial, halves(trial), node, id)
  }
}

proof fn draft_is_finished(draft: Draft, network: Network) {
  require draft.is_sound(), network.has_sizes(), draft.trial == network.trial
  require draft.first_arc == network.first_arc, draft.arcs == network.arcs
  require draft.arcs_from_a == network.arcs_from_a, draft.edge_ids == network.edge_ids
  claim network.is_linked() and network.shares() == halves(draft.trial)
  claim arcs_match(network.trial, network.arcs, network.arcs_from_a, network.edge_ids)
}
