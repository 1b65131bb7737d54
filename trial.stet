// What a minimum cut is asked, and the terms in which its answer is claimed. Only proofs use this.

import ./fraction { Fraction }
import ./input { Edge, is_graph }
import ./node_set { NodeSet }
import ./sums { edge_at, item, one_term, sums_add, terms_tie }

// A graph, and the density that's tried on it.
pub spec data Trial { own_weights: List<Int>, edges: List<Edge>, candidate: Fraction }

pub spec fn Trial.is_valid(self) -> Bool {
  is_graph(@own_weights.size, @edges)
    and (every weight in @own_weights { weight >= 0 })
    and @own_weights.sum() + @edges.sum(edge => edge.weight) <= Int.max_value()
}

// What an edge's two ends hold between them.
pub spec fn Trial.whole(self, at: Int) -> Int {
  edge_at(@edges, at).weight * @candidate.denominator
}

// What a node holds of one edge. `shares` says how much each edge's `a` holds.
pub spec fn Trial.held(self, shares: [Int], node: Int, at: Int) -> Int {
  (if edge_at(@edges, at).a == node { item(shares, at) } else { 0 })
    + (if edge_at(@edges, at).b == node { @whole(at) - item(shares, at) } else { 0 })
}

// A node's load less the candidate, counting just the edges before `end`.
pub spec fn Trial.excess_before(self, shares: [Int], node: Int, end: Int) -> Int {
  item(@own_weights, node) * @candidate.denominator
    - @candidate.numerator
    + range_list(0, end).sum(at => @held(shares, node, at))
}

pub spec fn Trial.excess(self, shares: [Int], node: Int) -> Int {
  @excess_before(shares, node, @edges.size)
}

pub spec fn Trial.shares_fit(self, shares: [Int]) -> Bool {
  shares.size == @edges.size and every at, share in shares { 0 <= share <= @whole(at) }
}

// Whether none of a set's nodes has room, and it can't pass anything to the others.
pub spec fn Trial.is_stuck(self, shares: [Int], set: NodeSet) -> Bool {
  set.flags.size == @own_weights.size
    and (every node in 0..set.flags.size { not set.has(node) or @excess(shares, node) >= 0 })
    and every at in 0..@edges.size { @leak(shares, set, at) == 0 }
}

// What a set could pass out along one edge.
pub spec fn Trial.leak(self, shares: [Int], set: NodeSet, at: Int) -> Int {
  edge = edge_at(@edges, at)
  if set.has(edge.a) == set.has(edge.b) { return 0 }
  if set.has(edge.a) { item(shares, at) } else { @whole(at) - item(shares, at) }
}

// Whether `dense` is the largest set that's stuck, and has all the excess.
pub spec fn Trial.is_cut(self, shares: [Int], dense: NodeSet) -> Bool {
  @shares_fit(shares)
    and @is_stuck(shares, dense)
    and (every node in 0..dense.flags.size { dense.has(node) or @excess(shares, node) <= 0 })
    and every set: NodeSet { not @is_stuck(shares, set) or set.is_within(dense) }
}

pub spec fn Trial.weight(self, set: NodeSet) -> Int {
  range_list(0, @own_weights.size).sum(node => set.pick(node, item(@own_weights, node)))
    + set.weight(@edges)
}

// How far a set's weight is above what the candidate would give it, scaled as shares are.
pub spec fn Trial.gain(self, set: NodeSet) -> Int {
  @weight(set) * @candidate.denominator - @candidate.numerator * set.count()
}

// No amount is above this, so there's room to add two in an i128.
pub spec fn largest_amount() -> Int { Int.max_value() * Int.max_value() }

pub proof fn whole_is_bounded(trial: Trial, at: Int) {
  require trial.is_valid()
  claim 0 <= trial.whole(at) <= largest_amount()
}

pub proof fn excess_is_bounded(trial: Trial, shares: [Int], node: Int, end: Int) {
  require trial.is_valid(), trial.shares_fit(shares), 0 <= end <= shares.size
  claim -Int.max_value() <= trial.excess_before(shares, node, end) <= largest_amount()

  held_is_bounded(trial, shares, node, end)
  weight = item(trial.own_weights, node) + trial.edges[..end].sum(edge => edge.weight)
  prove 0 <= weight <= Int.max_value()
  prove weight * trial.candidate.denominator <= largest_amount()
}

proof fn held_is_bounded(trial: Trial, shares: [Int], node: Int, end: Int) {
  require trial.shares_fit(shares), 0 <= end <= shares.size
  claim 0
    <= range_list(0, end).sum(at => trial.held(shares, node, at))
    <= trial.edges[..end].sum(edge => edge.weight) * trial.candidate.denominator

  if end > 0 { held_is_bounded(trial, shares, node, end - 1) }
}

pub proof fn share_moves(trial: Trial, shares: [Int], at: Int, share: Int, node: Int) {
  require 0 <= at < shares.size, shares.size == trial.edges.size

  spec moved = shares.with_item_at(at, share)
  claim trial.excess(moved, node) - trial.held(moved, node, at)
    == trial.excess(shares, node) - trial.held(shares, node, at)

  sum_differs_at(
    range_list(0, shares.size),
    at,
    each => trial.held(moved, node, each),
    each => trial.held(shares, node, each),
  )
}

pub proof fn gain_is_excess_less_leaks(trial: Trial, shares: [i128], set: NodeSet) {
  require set.flags.size == trial.own_weights.size

  spec nodes = range_list(0, set.flags.size)
  spec ids = range_list(0, trial.edges.size)
  claim trial.gain(set)
    == nodes.sum(node => set.pick(node, trial.excess(shares, node)))
      - ids.sum(at => trial.leak(shares, set, at))

  Fraction { numerator, denominator } = trial.candidate
  set_holds(trial, shares, set, trial.edges.size)
  sum_scaled(
    nodes,
    denominator,
    node => set.pick(node, item(trial.own_weights, node)),
    node => set.pick(node, item(trial.own_weights, node) * denominator),
  )
  sum_scaled(nodes, numerator, node => Int(set.has(node)), node => set.pick(node, numerator))
}

proof fn set_holds(trial: Trial, shares: [i128], set: NodeSet, end: Int) {
  spec nodes = range_list(0, set.flags.size)
  spec ids = range_list(0, end)
  claim nodes.sum(node => set.pick(node, ids.sum(at => trial.held(shares, node, at))))
    == ids.sum(at => set.weight_of(edge_at(trial.edges, at))) * trial.candidate.denominator
      + ids.sum(at => trial.leak(shares, set, at))

  if end > 0 {
    set_holds(trial, shares, set, end - 1)
    set_holds_edge(trial, shares, set, end - 1)
    sums_add(
      set.flags.size,
      node => set.pick(node, ids.sum(at => trial.held(shares, node, at))),
      node => set.pick(node, range_list(0, end - 1).sum(at => trial.held(shares, node, at))),
      node => set.pick(node, trial.held(shares, node, end - 1)),
    )
  }
}

proof fn set_holds_edge(trial: Trial, shares: [i128], set: NodeSet, at: Int) {
  spec edge = edge_at(trial.edges, at)
  claim range_list(0, set.flags.size).sum(node => set.pick(node, trial.held(shares, node, at)))
    == set.weight_of(edge) * trial.candidate.denominator + trial.leak(shares, set, at)

  count = set.flags.size
  for_a = set.pick(edge.a, item(shares, at))
  for_b = set.pick(edge.b, trial.whole(at) - item(shares, at))
  one_term(count, edge.a, node => if node == edge.a { for_a } else { 0 })
  one_term(count, edge.b, node => if node == edge.b { for_b } else { 0 })
  sums_add(
    count,
    node => set.pick(node, trial.held(shares, node, at)),
    node => if node == edge.a { for_a } else { 0 },
    node => if node == edge.b { for_b } else { 0 },
  )
}

// The dense side is the largest of the sets that gain the most.
pub proof fn cut_is_best(trial: Trial, shares: [i128], dense: NodeSet, set: NodeSet) {
  require trial.is_cut(shares, dense), set.flags.size == dense.flags.size
  claim trial.gain(set) <= trial.gain(dense)
  claim trial.gain(set) < trial.gain(dense) or set.is_within(dense)

  nodes = range_list(0, set.flags.size)
  ids = range_list(0, trial.edges.size)
  gain_is_excess_less_leaks(trial, shares, set)
  gain_is_excess_less_leaks(trial, shares, dense)
  sum_le(
    nodes,
    node => set.pick(node, trial.excess(shares, node)),
    node => dense.pick(node, trial.excess(shares, node)),
  )
  prove ids.sum(at => trial.leak(shares, dense, at)) == 0
  prove every at in ids { trial.leak(shares, set, at) >= 0 }
  if trial.gain(set) == trial.gain(dense) {
    prove every at in 0..trial.edges.size { trial.leak(shares, set, at) == 0 } by {
      terms_tie(ids.size, _ => 0, each => trial.leak(shares, set, each))
    }

    terms_tie(
      nodes.size,
      node => set.pick(node, trial.excess(shares, node)),
      node => dense.pick(node, trial.excess(shares, node)),
    )
  }
}

pub proof fn no_gain_leaves_no_excess(trial: Trial, shares: [i128], set: NodeSet) {
  require trial.is_stuck(shares, set), trial.gain(set) == 0
  claim every node in 0..set.flags.size { set.pick(node, trial.excess(shares, node)) == 0 }

  gain_is_excess_less_leaks(trial, shares, set)
  terms_tie(set.flags.size, _ => 0, node => set.pick(node, trial.excess(shares, node)))
}
