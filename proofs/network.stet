// How a network stands for its trial, whatever has been pushed.

part of cut

spec fn never_falls(numbers: [Int]) -> Bool {
  every j in 0..numbers.size {
    every i in 0..j { numbers[i] <= numbers[j] }
  }
}

// Whether the arc at `from_a` and its opposite are the two ends of edge `id`, and share all of it.
spec fn is_pair(trial: Trial, arcs: [Arc], edge_ids: [Int], id: Int, from_a: Int) -> Bool {
  if not 0 <= from_a < arcs.size { return false }
  from_b = arcs[from_a].opposite
  0 <= from_b < arcs.size
    and from_b != from_a
    and arcs[from_b].opposite == from_a
    and item(edge_ids, from_a) == id
    and item(edge_ids, from_b) == id
    and arcs[from_a].target == edge_at(trial.edges, id).b
    and arcs[from_b].target == edge_at(trial.edges, id).a
    and arcs[from_a].share >= 0
    and arcs[from_b].share >= 0
    and arcs[from_a].share + arcs[from_b].share == trial.whole(id)
}

// Whether the arc at this position is one of the two ends of edge `id`.
spec fn is_end(arcs: [Arc], arcs_from_a: [Int], id: Int, at: Int) -> Bool {
  0 <= id < arcs_from_a.size
    and 0 <= arcs_from_a[id] < arcs.size
    and (at == arcs_from_a[id] or at == arcs[arcs_from_a[id]].opposite)
}

spec fn Network.shares(self) -> List<Int> {
  @arcs_from_a.map(at => if 0 <= at < @arcs.size { @arcs[at].share } else { 0 })
}

spec fn Network.has_sizes(self) -> Bool {
  @trial.own_weights.size == @node_count
    and @excess.size == @node_count
    and @labels.size == @node_count
    and @first_arc.size == @node_count + 1
    and @arcs_from_a.size == @trial.edges.size
    and @edge_ids.size == @arcs.size
}

spec fn Network.has_arc(self, node: Int, at: Int) -> Bool {
  0 <= node < @first_arc.size - 1 and @first_arc[node] <= at < @first_arc[node + 1]
}

spec fn Network.has_arcs(self, positions: [Int]) -> Bool {
  every at in positions { 0 <= at < @arcs.size }
}

// Every position that the network stores is in range.
spec fn Network.is_linked(self) -> Bool {
  @has_sizes()
    and never_falls(@first_arc)
    and (every start in @first_arc { 0 <= start <= @arcs.size })
    and every arc in @arcs { @has_arc(arc.target, arc.opposite) }
}

spec fn arcs_match(trial: Trial, arcs: [Arc], arcs_from_a: [Int], edge_ids: [Int]) -> Bool {
  opaque
  (every id, from_a in arcs_from_a { is_pair(trial, arcs, edge_ids, id, from_a) })
    and every at, id in edge_ids { is_end(arcs, arcs_from_a, id, at) }
}

spec fn is_excess(trial: Trial, shares: [Int], excess: [i128]) -> Bool {
  opaque
  every node, amount in excess { amount == trial.excess(shares, node) }
}

spec fn Network.is_sound(self) -> Bool {
  @trial.is_valid()
    and @is_linked()
    and arcs_match(@trial, @arcs, @arcs_from_a, @edge_ids)
    and is_excess(@trial, @shares(), @excess)
}

spec fn Network.source(self, at: Int) -> Int { @arcs[@arcs[at].opposite].target }

proof fn arc_is_paired(network: Network, at: Int) {
  require network.is_sound(), 0 <= at < network.arcs.size

  spec arc = network.arcs[at]
  spec id = network.edge_ids[at]
  claim is_end(network.arcs, network.arcs_from_a, id, at)
  claim is_pair(network.trial, network.arcs, network.edge_ids, id, network.arcs_from_a[id])
  claim network.arcs[arc.opposite].opposite == at and network.has_arc(network.source(at), at)
  claim network.trial.whole(id) <= largest_amount()
}

proof fn shares_fit(network: Network) {
  require network.is_sound()
  claim network.trial.shares_fit(network.shares())
}

proof fn push_has_room(network: Network, node: Int, at: Int) {
  require network.is_sound(), network.has_arc(node, at)

  spec arc = network.arcs[at]
  claim arc.opposite != at
  claim 0 <= arc.share <= largest_amount()
    and 0 <= network.arcs[arc.opposite].share <= largest_amount()
  claim every excess in network.excess { -Int.max_value() <= excess <= largest_amount() }

  arc_is_paired(network, at)
  prove every each, excess in network.excess { -Int.max_value() <= excess <= largest_amount() } by {
    excess_is_bounded(network.trial, network.shares(), each, network.trial.edges.size)
  }
}

spec fn Network.has_links_of(self, other: Network) -> Bool {
  @trial == other.trial
    and @first_arc == other.first_arc
    and @arcs.size == other.arcs.size
    and @node_count == other.node_count
}

spec fn Network.is_after_push(self, before: Network, node: Int, at: Int, amount: Int) -> Bool {
  Arc { target, opposite, .. } = before.arcs[at]
  @has_links_of(before)
    and @labels == before.labels
    and @arcs_from_a == before.arcs_from_a
    and @edge_ids == before.edge_ids
    and @excess.size == before.excess.size
    and (every each, arc in @arcs {
      arc.target == before.arcs[each].target
        and arc.opposite == before.arcs[each].opposite
        and arc.share == before.arcs[each].share + moved_to(each, at, opposite, amount)
    })
    and every each, excess in @excess {
      excess == before.excess[each] + moved_to(each, node, target, amount)
    }
}

// What one position gains when an amount moves between two.
spec fn moved_to(position: Int, from: Int, to: Int, amount: Int) -> Int {
  (if position == to { amount } else { 0 }) - (if position == from { amount } else { 0 })
}

proof fn push_is_sound(before: Network, after: Network, node: Int, at: Int, amount: Int) {
  require before.is_sound(), before.has_arc(node, at), after.is_after_push(before, node, at, amount)
  require -before.arcs[before.arcs[at].opposite].share <= amount <= before.arcs[at].share
  claim after.is_sound()

  arc_is_paired(before, at)
  trial = before.trial
  id = before.edge_ids[at]
  share = after.shares()[id]
  prove every each, from_a in after.arcs_from_a {
    is_pair(trial, after.arcs, after.edge_ids, each, from_a)
  }

  prove after.shares() == before.shares().with_item_at(id, share)
  prove every each, excess in after.excess { excess == trial.excess(after.shares(), each) } by {
    share_moves(trial, before.shares(), id, share, each)
  }
}
