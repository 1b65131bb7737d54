// Why a breadth-first search gives each node the highest label that it can have.

part of cut

// Whether no node that can push to this one has a label that's more than one higher.
spec fn Network.is_level_at(self, labels: [Int], node: Int) -> Bool {
  every at in @first_arc[node]..@first_arc[node + 1] {
    @arcs[@arcs[at].opposite].share <= 0 or labels[@arcs[at].target] <= labels[node] + 1
  }
}

spec fn Network.labels_fit(self, labels: [Int]) -> Bool {
  labels.size == @cut_off and every node, label in labels {
    0 <= label <= @cut_off and (@excess[node] >= 0 or label == 0)
  }
}

// Whether each label is a lower bound on its node's distance from one that has room.
spec fn Network.is_labeling(self, labels: [Int]) -> Bool {
  @labels_fit(labels) and every node in 0..@cut_off { @is_level_at(labels, node) }
}

spec fn Network.bounds_labelings(self, labels: [Int]) -> Bool {
  every other: List<Int> {
    if @is_labeling(other) {
      every node, label in labels { item(other, node) <= label }
    }
  }
}

spec fn Network.is_relabeled(self, before: Network) -> Bool {
  self == Network { ..before, labels: @labels } and @labels.size == before.labels.size
}

// Whether `reached` lists just the nodes that aren't cut off, nearest first.
spec fn is_queue(labels: [Int], reached: [Int]) -> Bool {
  reached.size + labels.count(label => label == labels.size) == labels.size
    and (every at, node in reached { 0 <= node < labels.size and labels[node] <= at })
    and (every node, label in labels { label == labels.size or reached.has(node) })
    and every j in 0..reached.size {
      every i in 0..j { labels[reached[i]] <= labels[reached[j]] }
    }
}

// The search's state once it has looked at the neighbors of `done` nodes.
spec fn Network.has_searched(self, labels: [Int], reached: [Int], done: Int) -> Bool {
  @labels_fit(labels)
    and is_queue(labels, reached)
    and 0 <= done <= reached.size
    and (done == reached.size
      or every node in reached { labels[node] <= labels[reached[done]] + 1 })
    and (every at in 0..done { @is_level_at(labels, reached[at]) })
    and @bounds_labelings(labels)
}

proof fn neighbor_is_reached(network: Network, labels: [Int], reached: [Int], done: Int, at: Int) {
  require network.is_linked(), network.has_searched(labels, reached, done), done < reached.size
  require network.has_arc(reached[done], at)

  spec arc = network.arcs[at]
  spec next = labels.with_item_at(arc.target, labels[reached[done]] + 1)

  require labels[arc.target] == network.cut_off, network.arcs[arc.opposite].share > 0

  claim network.has_searched(next, reached + [arc.target], done)

  prove reached.size < labels.size
  prove every node in reached { node != arc.target }
  prove is_queue(next, reached + [arc.target])
  prove network.bounds_labelings(next)
}

spec fn Network.is_active(self, node: Int) -> Bool {
  0 <= node < @cut_off and @excess[node] > 0 and @labels[node] < @cut_off
}
