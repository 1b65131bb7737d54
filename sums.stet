// Sets of nodes, and sums over positions. Only proofs use these.

import ./input { Edge }
import ./layer { is_ascending }

// These two have a value at any position, so that the sums which use them do.
pub spec fn item(numbers: [Int], at: Int) -> Int {
  if 0 <= at < numbers.size { numbers[at] } else { 0 }
}

pub spec fn edge_at(edges: [Edge], at: Int) -> Edge {
  if 0 <= at < edges.size { edges[at] } else { Edge { a: -1, b: -1, weight: 0 } }
}

pub spec data NodeSet { flags: List<Bool> }

pub spec fn NodeSet.filled(node_count: Int, flag: Bool) -> NodeSet {
  NodeSet { flags: range_list(0, node_count).map(_ => flag) }
}

pub spec fn NodeSet.has(self, node: Int) -> Bool { 0 <= node < @flags.size and @flags[node] }

pub spec fn NodeSet.is_within(self, other: NodeSet) -> Bool {
  @flags.size == other.flags.size
    and every node in 0..@flags.size { other.has(node) or not @has(node) }
}

pub spec fn NodeSet.is_set_of(self, nodes: [Int]) -> Bool {
  (every node in nodes { @has(node) }) and every node, flag in @flags { flag == nodes.has(node) }
}

pub spec fn NodeSet.count(self) -> Int { range_list(0, @flags.size).sum(node => Int(@has(node))) }

// The amount if the node is in the set, and otherwise 0.
pub spec fn NodeSet.pick(self, node: Int, amount: Int) -> Int {
  if @has(node) { amount } else { 0 }
}

pub spec fn NodeSet.weight_of(self, edge: Edge) -> Int {
  if @has(edge.a) and @has(edge.b) { edge.weight } else { 0 }
}

// Whether these are the numbers in 0..count that pass a test, in order.
pub spec fn is_listing(numbers: [Int], count: Int, keep: fn(Int) -> Bool) -> Bool {
  is_ascending(numbers)
    and (every number in numbers { 0 <= number < count and keep(number) })
    and every number in 0..count { not keep(number) or numbers.has(number) }
}

pub proof fn filter_is_listing(count: Int, keep: fn(Int) -> Bool) {
  claim is_listing(range_list(0, count).filter(keep), count, keep)

  if count > 0 { filter_is_listing(count - 1, keep) }
}

pub proof fn listing_is_counted(numbers: [Int], count: Int, keep: fn(Int) -> Bool) {
  require is_listing(numbers, count, keep)
  claim numbers.size == range_list(0, count).count(keep)

  filter_is_listing(count, keep)
  one_ascending_order(numbers, range_list(0, count).filter(keep))
}

pub proof fn one_ascending_order(left: [Int], right: [Int]) {
  require is_ascending(left), is_ascending(right)
  require every node in left { right.has(node) }, every node in right { left.has(node) }
  claim left == right
}

pub proof fn filter_narrows(count: Int, wide: fn(Int) -> Bool, narrow: fn(Int) -> Bool) {
  require every number in 0..count { wide(number) or not narrow(number) }
  claim range_list(0, count).filter(wide).filter(narrow) == range_list(0, count).filter(narrow)

  if count > 0 { filter_narrows(count - 1, wide, narrow) }
}

pub proof fn filter_ascends(nodes: [Int], keep: fn(Int) -> Bool) {
  require is_ascending(nodes)
  claim is_ascending(nodes.filter(keep))

  if nodes.size > 0 { filter_ascends(nodes[..nodes.size - 1], keep) }
}

pub proof fn overlap_is_mutual(left: [Int], right: [Int]) {
  require is_ascending(left), is_ascending(right)
  claim left.count(node => right.has(node)) == right.count(node => left.has(node))

  if left.last() is some(last) {
    rest = left[..left.size - 1]
    overlap_is_mutual(rest, right)
  }
}

// A sum over a listing's positions is one over the numbers that it keeps.
pub proof fn sum_by_position(
  kept: [Int],
  count: Int,
  keep: fn(Int) -> Bool,
  by_position: fn(Int) -> Int,
  by_number: fn(Int) -> Int,
) {
  require kept == range_list(0, count).filter(keep)
  require every at, number in kept { by_position(at) == by_number(number) }
  require every number in 0..count { keep(number) or by_number(number) == 0 }
  decreases count
  claim range_list(0, kept.size).sum(by_position) == range_list(0, count).sum(by_number)

  if count > 0 {
    sum_by_position(range_list(0, count - 1).filter(keep), count - 1, keep, by_position, by_number)
  }
}

pub proof fn one_term(count: Int, only: Int, term: fn(Int) -> Int) {
  require every at in 0..count { at == only or term(at) == 0 }
  claim range_list(0, count).sum(term) == if 0 <= only < count { term(only) } else { 0 }

  if count > 0 { one_term(count - 1, only, term) }
}

pub proof fn terms_tie(count: Int, lower: fn(Int) -> Int, higher: fn(Int) -> Int) {
  require every at in 0..count { lower(at) <= higher(at) }
  claim range_list(0, count).sum(lower) <= range_list(0, count).sum(higher)
  claim range_list(0, count).sum(lower) < range_list(0, count).sum(higher)
    or every at in 0..count { lower(at) == higher(at) }

  if count > 0 { terms_tie(count - 1, lower, higher) }
}

pub proof fn sums_add(
  count: Int,
  whole: fn(Int) -> Int,
  first: fn(Int) -> Int,
  second: fn(Int) -> Int,
) {
  require every at in 0..count { whole(at) == first(at) + second(at) }
  claim range_list(0, count).sum(whole)
    == range_list(0, count).sum(first) + range_list(0, count).sum(second)

  if count > 0 { sums_add(count - 1, whole, first, second) }
}
