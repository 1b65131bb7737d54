// Why a breadth-first search gives each node the highest label that it can have.

part of cut

// Whether no node that can push to this one has a label that's more than one higher.
spec fn Network.is_level_at(self, labels: [Int], node: Int) -> Bool {
  every at in @first_arc[node]..@first_arc[node + 1] {
    @arcs[@arcs[at].opposite].share <= 0 or labels[@arcs[at].target] <= labels[node] + 1
  }
}

spec fn Network.labels_fit(self, labels: [Int]) -> Bool {
  labels.size == @node_count and every node, label in labels {
    0 <= label <= @cut_off_label() and (@excess[node] >= 0 or label == 0)
  }
}

// Whether each label is a lower bound on its node's distance from one that has room.
spec fn Network.is_labeling(self, labels: [Int]) -> Bool {
  @labels_fit(labels) and every node in 0..@node_count { @is_level_at(labels, node) }
}

spec fn Network.bounds_labelings(self, labels: [Int]) -> Bool {
  every other: List<Int> {
    if @is_labeling(other) {
      every node, label in labels { item(other, node) <= label }
    }
  }
}

// No distance is just short of the cut-off label, if that's in use.
spec fn Network.has_gap(self) -> Bool {
  not (@labels.has(@cut_off_label()) and @labels.has(@cut_off_label() - 1))
}

spec fn Network.is_relabeled(self, before: Network) -> Bool {
  self == Network { ..before, labels: @labels } and @labels.size == before.labels.size
}

// Whether `reached` lists just the nodes that aren't cut off, nearest first.
spec fn is_queue(labels: [Int], reached: [Int]) -> Bool {
  reached.size + labels.count(label => label == labels.size) == labels.size
    and (every at, node in reached { 0 <= node < labels.size and labels[node] <= at })
    and (every node, label in labels { label == labels.size or reached.has(node) })
    and every j in 0..reached.size {
      every i in 0..j { labels[reached[i]] <= labels[reached[j]] }
    }
}

// The search's state once it has looked at the neighbors of `done` nodes.
spec fn Network.has_searched(self, labels: [Int], reached: [Int], done: Int) -> Bool {
  @labels_fit(labels)
    and is_queue(labels, reached)
    and 0 <= done <= reached.size
    and (done == reached.size
      or every node in reached { labels[node] <= labels[reached[done]] + 1 })
    and (every at in 0..done { @is_level_at(labels, reached[at]) })
    and @bounds_labelings(labels)
}

proof fn neighbor_is_reached(network: Network, labels: [Int], reached: [Int], done: Int, at: Int) {
  require network.is_linked(), network.has_searched(labels, reached, done), done < reached.size
  require network.has_arc(reached[done], at)

  spec arc = network.arcs[at]
  spec next = labels.with_item_at(arc.target, labels[reached[done]] + 1)

  require labels[arc.target] == network.cut_off_label(), network.arcs[arc.opposite].share > 0

  claim network.has_searched(next, reached + [arc.target], done)
}

spec fn Network.is_active(self, node: Int) -> Bool {
  0 <= node < @node_count and @excess[node] > 0 and @labels[node] < @cut_off_label()
}

proof fn flow_is_cut(network: Network) {
  require network.is_flowing(), network.has_gap(), network.bounds_labelings(network.labels)
  require every node in 0..network.node_count { not network.is_active(node) }

  spec dense = NodeSet { flags: network.labels.map(label => label == network.cut_off_label()) }
  claim network.trial.is_cut(network.shares(), dense)
  claim every at in network.arcs_from_a { 0 <= at < network.arcs.size }

  trial = network.trial
  shares = network.shares()
  shares_fit(network)
  prove every id in 0..trial.edges.size { trial.leak(shares, dense, id) == 0 } by {
    nothing_leaks(network, dense, id)
  }

  prove every set: NodeSet {
    if trial.is_stuck(shares, set) { set.is_within(dense) }
  } by {
    stuck_is_cut_off(network, set)
  }
}

proof fn nothing_leaks(network: Network, dense: NodeSet, id: Int) {
  require network.is_flowing(), network.has_gap(), 0 <= id < network.trial.edges.size
  require every node, label in network.labels {
    dense.has(node) == (label == network.cut_off_label())
  }

  claim network.trial.leak(network.shares(), dense, id) == 0
}

// It would be a labeling to cut off just this set, and the exact labels are at least as high.
proof fn stuck_is_cut_off(network: Network, set: NodeSet) {
  require network.is_sound(), network.bounds_labelings(network.labels)
  require network.trial.is_stuck(network.shares(), set)
  claim every node, label in network.labels {
    not set.has(node) or label >= network.cut_off_label()
  }

  other = range_list(0, network.node_count).map(node => set.pick(node, network.cut_off_label()))
  prove every at, arc in network.arcs {
    network.arcs[arc.opposite].share <= 0 or not set.has(arc.target) or set.has(network.source(at))
  } by {
    arc_is_paired(network, at)
  }

  prove every node in 0..network.node_count { network.is_level_at(other, node) } by {
    prove every at in network.first_arc[node]..network.first_arc[node + 1] {
      network.source(at) == node
    } by {
      arc_is_paired(network, at)
    }
  }

  prove network.is_labeling(other)
}
