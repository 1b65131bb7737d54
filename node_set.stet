// A set of nodes as a flag for each node, which is how the search's proofs write one.

import ./input { Edge }
import ./sums { edge_at }

pub spec data NodeSet { flags: List<Bool> }

pub spec fn NodeSet.filled(node_count: Int, flag: Bool) -> NodeSet {
  NodeSet { flags: range_list(0, node_count).map(_ => flag) }
}

pub spec fn NodeSet.has(self, node: Int) -> Bool { 0 <= node < @flags.size and @flags[node] }

pub spec fn NodeSet.is_within(self, other: NodeSet) -> Bool {
  @flags.size == other.flags.size
    and every node in 0..@flags.size { other.has(node) or not @has(node) }
}

pub spec fn NodeSet.is_set_of(self, nodes: [Int]) -> Bool {
  (every node in nodes { @has(node) }) and every node, flag in @flags { flag == nodes.has(node) }
}

pub spec fn NodeSet.count(self) -> Int { range_list(0, @flags.size).sum(node => Int(@has(node))) }

// The amount if the node is in the set, and otherwise 0.
pub spec fn NodeSet.pick(self, node: Int, amount: Int) -> Int {
  if @has(node) { amount } else { 0 }
}

pub spec fn NodeSet.weight_of(self, edge: Edge) -> Int {
  if @has(edge.a) and @has(edge.b) { edge.weight } else { 0 }
}

// The weight of the edges that have both ends in the set.
pub spec fn NodeSet.weight(self, edges: [Edge]) -> Int {
  range_list(0, edges.size).sum(id => @weight_of(edge_at(edges, id)))
}
