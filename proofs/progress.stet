// Why the flow ends: each step raises a label, or else moves some excess to a lower one.

part of cut

spec fn Network.headroom(self) -> Int { @labels.sum(label => @cut_off_label() - label) }

spec fn Network.height_of(self, node: Int) -> Int {
  item(@labels, node) * (@excess.get(node) else 0)
}

// The total height of all the excess. Room adds nothing, since its label is 0.
spec fn Network.height(self) -> Int { range_list(0, @node_count).sum(node => @height_of(node)) }

spec fn Network.is_ahead_of(self, before: Network) -> Bool {
  @headroom() < before.headroom()
    or (@headroom() == before.headroom() and @height() < before.height())
}

spec fn Network.is_even_with(self, before: Network) -> Bool {
  @headroom() == before.headroom() and @height() == before.height()
}

// Whether none of a node's arcs before `end` can be pushed along.
spec fn Network.is_blocked(self, node: Int, end: Int) -> Bool {
  @first_arc[node] <= end <= @first_arc[node + 1] and every at in @first_arc[node]..end {
    @arcs[at].share <= 0 or @labels[@arcs[at].target] >= @labels[node]
  }
}

spec fn Network.is_flowing(self) -> Bool { @is_sound() and @is_labeling(@labels) }

spec fn Network.is_in_round(self, round: Round) -> Bool {
  @is_flowing()
    and round.next_arc.size == @first_arc.size
    and (every node in 0..@node_count { @is_blocked(node, round.next_arc[node]) })
    and every node in round.active { 0 <= node < @node_count and @excess[node] >= 0 }
}

proof fn progress_is_limited(network: Network) {
  require network.has_sizes(), network.labels_fit(network.labels)
  claim network.headroom() >= 0 and network.height() >= 0
}

proof fn labels_rise(lower: [Int], higher: [Int], limit: Int) {
  require lower.size == higher.size, every node, label in higher { lower[node] <= label }
  claim lower == higher or higher.sum(label => limit - label) < lower.sum(label => limit - label)

  if lower.size > 0 {
    labels_rise(lower[..lower.size - 1], higher[..lower.size - 1], limit)
  }
}

proof fn arc_is_level(network: Network, node: Int, at: Int) {
  require network.is_flowing(), network.has_arc(node, at)

  spec arc = network.arcs[at]
  claim network.source(at) == node and arc.share >= 0 and network.arcs[arc.opposite].share >= 0
  claim arc.share == 0 or network.labels[node] <= network.labels[arc.target] + 1

  arc_is_paired(network, at)
}

proof fn push_is_downhill(
  before: Network,
  after: Network,
  round: Round,
  node: Int,
  at: Int,
  amount: Int,
) {
  require before.is_in_round(round), before.has_arc(node, at), before.is_blocked(node, at)
  require after.is_after_push(before, node, at, amount), after.is_sound()
  require 0 <= amount <= before.excess[node]
  require before.labels[before.arcs[at].target] == before.labels[node] - 1
  claim after.is_in_round(round) and after.is_blocked(node, at)
  claim after.height() == before.height() - amount

  arc_is_level(before, node, at)
  prove every each in 0..after.node_count { after.is_level_at(after.labels, each) } by {
    push_is_level(before, after, node, at, amount, each)
  }

  prove every each in 0..after.node_count { after.is_blocked(each, round.next_arc[each]) }

  height_moves(before, after, node, before.arcs[at].target, amount, before.node_count)
}

proof fn push_is_level(
  before: Network,
  after: Network,
  from: Int,
  at: Int,
  amount: Int,
  node: Int,
) {
  require before.is_sound(), before.has_arc(from, at), after.is_after_push(before, from, at, amount)
  require amount >= 0, before.labels[before.arcs[at].target] < before.labels[from]
  require 0 <= node < before.node_count, before.is_level_at(before.labels, node)
  claim after.is_level_at(after.labels, node)

  prove every each in before.first_arc[node]..before.first_arc[node + 1] {
    each == at or before.arcs[each].opposite != before.arcs[at].opposite
  } by {
    arc_is_paired(before, at)
  }
}

proof fn height_moves(before: Network, after: Network, from: Int, to: Int, amount: Int, end: Int) {
  require after.labels == before.labels,
    after.excess.size == before.excess.size,
    end <= before.excess.size
  require every node, excess in after.excess {
    excess == before.excess[node] + moved_to(node, from, to, amount)
  }

  claim range_list(0, end).sum(node => after.height_of(node))
    == range_list(0, end).sum(node => before.height_of(node))
      + (if 0 <= to < end { item(before.labels, to) * amount } else { 0 })
      - (if 0 <= from < end { item(before.labels, from) * amount } else { 0 })

  if end > 0 { height_moves(before, after, from, to, amount, end - 1) }
}

proof fn relabel_is_level(before: Network, after: Network, node: Int, label: Int) {
  require before.is_flowing(), 0 <= node < before.node_count, before.excess[node] >= 0
  require before.labels[node] <= label <= before.cut_off_label()
  require after.is_relabeled(before), after.labels == before.labels.with_item_at(node, label)
  require every at in before.first_arc[node]..before.first_arc[node + 1] {
    before.arcs[at].share <= 0 or label <= before.labels[before.arcs[at].target] + 1
  }

  claim after.is_flowing()

  prove every each in 0..after.node_count { after.is_level_at(after.labels, each) } by {
    prove every at in before.first_arc[each]..before.first_arc[each + 1] {
      before.source(at) == each
    } by {
      arc_is_level(before, each, at)
    }
  }
}
