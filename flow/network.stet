// Builds the network for a candidate density, and moves weight along its arcs.

part of cut

// One end of an edge. `share` is how much of the edge this end holds, and so could pass to
// `target`, and `opposite` is the position of the other end's arc.
data Arc { target: Int, opposite: Int, share: i128 }

// Every amount is scaled by the candidate's denominator, which makes it a whole number.
type Network {
  node_count: Size,
  // A node's arcs are those in first_arc[node]..first_arc[node + 1].
  arcs: List<Arc>,
  first_arc: List<Int>,
  // For each edge, the position of the arc at its `a`.
  arcs_from_a: List<Int>,
  // Each node's load less the candidate. A node has room if this is negative.
  excess: List<i128>,
  // A lower bound on each node's distance from one that has room.
  labels: List<Int>,
  trial: ProofOnly<Trial>,
  // For each arc, the position of its edge.
  edge_ids: ProofOnly<List<Int>>,
}

// The label of a node that can't reach one that has room. No real distance is this long.
fn Network.cut_off_label(self) -> Size { @node_count }

fn Network.new(own_weights: [Int], edges: [Edge], candidate: Fraction) -> Network {
  spec trial = Trial { own_weights, edges, candidate }
  proved require trial.is_valid()
  claim result.trial == trial and result.is_sound()
  claim every label in result.labels { label == 0 }
  claim never panics

  node_count = own_weights.size
  scale = i128(candidate.denominator)
  var excess = own_weights.map(weight => scale * weight - candidate.numerator)

  // Each entry starts at the end of its node's arcs, and moves back as they're filled in.
  var first_arc = ends_of_arcs(node_count, edges)
  var arcs = List.filled(2 * edges.size, Arc { target: 0, opposite: 0, share: 0 })
  var arcs_from_a = List<Int>()
  spec var draft = Draft {
    trial,
    starts: [0] + first_arc,
    first_arc,
    arcs,
    arcs_from_a,
    edge_ids: arcs.map(_ => -1),
  }

  for id, edge in edges {
    invariant draft == Draft { ..draft, trial, first_arc, arcs, arcs_from_a }
    invariant draft.has_sizes() and draft.is_sound() and arcs_from_a.size == id
    invariant every node, amount in excess {
      amount == trial.excess_before(halves(trial), node, id)
    }

    proof halves_have_room(trial, id)
    proof next_positions_are_free(draft)
    whole = scale * edge.weight
    share = whole / 2
    excess[edge.a] += share
    excess[edge.b] += whole - share
    first_arc[edge.a] -= 1
    from_a = first_arc[edge.a]
    first_arc[edge.b] -= 1
    from_b = first_arc[edge.b]
    arcs[from_a] = Arc { target: edge.b, opposite: from_b, share }
    arcs[from_b] = Arc { target: edge.a, opposite: from_a, share: whole - share }
    arcs_from_a.push(from_a)

    prove whole == trial.whole(id) and share == halves(trial)[id]
    spec edge_ids = draft.edge_ids.with_item_at(from_a, id).with_item_at(from_b, id)
    spec next = Draft { ..draft, first_arc, arcs, arcs_from_a, edge_ids }
    proof edge_is_added(draft, next, from_a, from_b)
    spec draft = next
  }

  network = Network {
    node_count,
    arcs,
    first_arc,
    arcs_from_a,
    excess,
    labels: List.filled(node_count, 0),
    trial: proof_only(trial),
    edge_ids: proof_only(draft.edge_ids),
  }

  proof draft_is_finished(draft, network)
  network
}

// Returns where each node's arcs end, and then where they all do.
fn ends_of_arcs(node_count: Size, edges: [Edge]) -> List<Int> {
  proved require is_graph(node_count, edges)
  claim result.size == node_count + 1 and is_layout(edges, [0] + result)
  claim never panics

  var ends = List.filled(node_count + 1, 0)
  for id, edge in edges {
    invariant every node, count in ends {
      count == degree(edges[..id], node) and 0 <= count <= 2 * id
    }

    ends[edge.a] += 1
    ends[edge.b] += 1
  }

  prove every node in 0..=node_count {
    ends_below(edges, node + 1) == ends_below(edges, node) + degree(edges, node)
  }

  for node in 0..node_count {
    invariant every each, end in ends {
      end == if each <= node { ends_below(edges, each + 1) } else { degree(edges, each) }
    }

    ends[node + 1] += ends[node]
  }

  ends
}

// Passes a node's excess or its room along one of its arcs, as far as the edge allows.
fn Network.settle(edit self, node: Int, at: Int) {
  proved require @is_sound(), @has_arc(node, at)
  claim @is_sound() and @has_links_of(old self) and @labels == old @labels
  claim never panics

  proof push_has_room(self, node, at)
  Arc { opposite, share, .. } = @arcs[at]
  @push(node, at, @excess[node].clamp(-@arcs[opposite].share, share))
}

// Moves weight from a node along one of its arcs, or back if the amount is negative.
fn Network.push(edit self, node: Int, at: Int, amount: i128) {
  proved require @is_sound(), @has_arc(node, at)
  proved require -@arcs[@arcs[at].opposite].share <= amount <= @arcs[at].share
  claim @is_after_push(old self, node, at, amount) and @is_sound()
  claim never panics

  proof push_has_room(self, node, at)
  Arc { target, opposite, .. } = @arcs[at]
  @arcs[at].share -= amount
  @arcs[opposite].share += amount
  @excess[node] -= amount
  @excess[target] += amount
  proof push_is_sound(old self, self, node, at, amount)
}
