// What a minimum cut is asked, and the terms in which its answer is claimed. Only proofs use this.

import ./fraction { Fraction }
import ./input { Edge, is_graph }

// A graph, and the density that's tried on it.
pub spec data Trial { own_weights: List<Int>, edges: List<Edge>, candidate: Fraction }

// These two have a value at any position, so that the sums which use them do.
pub spec fn item(numbers: [Int], at: Int) -> Int {
  if 0 <= at < numbers.size { numbers[at] } else { 0 }
}

pub spec fn edge_at(edges: [Edge], at: Int) -> Edge {
  if 0 <= at < edges.size { edges[at] } else { Edge { a: -1, b: -1, weight: 0 } }
}

pub spec fn Trial.is_valid(self) -> Bool {
  is_graph(@own_weights.size, @edges)
    and (every weight in @own_weights { weight >= 0 })
    and @own_weights.sum() + @edges.sum(edge => edge.weight) <= Int.max_value()
}

// What an edge's two ends hold between them.
pub spec fn Trial.whole(self, at: Int) -> Int {
  edge_at(@edges, at).weight * @candidate.denominator
}

// What a node holds of one edge. `shares` says how much each edge's `a` holds.
pub spec fn Trial.held(self, shares: [Int], node: Int, at: Int) -> Int {
  (if edge_at(@edges, at).a == node { item(shares, at) } else { 0 })
    + (if edge_at(@edges, at).b == node { @whole(at) - item(shares, at) } else { 0 })
}

// A node's load less the candidate, counting just the edges before `end`.
pub spec fn Trial.excess_before(self, shares: [Int], node: Int, end: Int) -> Int {
  item(@own_weights, node) * @candidate.denominator
    - @candidate.numerator
    + range_list(0, end).sum(at => @held(shares, node, at))
}

pub spec fn Trial.excess(self, shares: [Int], node: Int) -> Int {
  @excess_before(shares, node, @edges.size)
}

pub spec fn Trial.shares_fit(self, shares: [Int]) -> Bool {
  shares.size == @edges.size and every at, share in shares { 0 <= share <= @whole(at) }
}

// No amount is above this, so there's room to add two in an i128.
pub spec fn largest_amount() -> Int { Int.max_value() * Int.max_value() }

pub proof fn whole_is_bounded(trial: Trial, at: Int) {
  require trial.is_valid()
  claim 0 <= trial.whole(at) <= largest_amount()
}

pub proof fn excess_is_bounded(trial: Trial, shares: [Int], node: Int, end: Int) {
  require trial.is_valid(), trial.shares_fit(shares), 0 <= end <= shares.size
  claim -Int.max_value() <= trial.excess_before(shares, node, end) <= largest_amount()

  held_is_bounded(trial, shares, node, end)
  weight = item(trial.own_weights, node) + trial.edges[..end].sum(edge => edge.weight)
  prove 0 <= weight <= Int.max_value()
  prove weight * trial.candidate.denominator <= largest_amount()
}

proof fn held_is_bounded(trial: Trial, shares: [Int], node: Int, end: Int) {
  require trial.shares_fit(shares), 0 <= end <= shares.size
  claim 0
    <= range_list(0, end).sum(at => trial.held(shares, node, at))
    <= trial.edges[..end].sum(edge => edge.weight) * trial.candidate.denominator

  if end > 0 { held_is_bounded(trial, shares, node, end - 1) }
}

pub proof fn share_moves(trial: Trial, shares: [Int], at: Int, share: Int, node: Int) {
  require 0 <= at < shares.size, shares.size == trial.edges.size

  spec moved = shares.with_item_at(at, share)
  claim trial.excess(moved, node) - trial.held(moved, node, at)
    == trial.excess(shares, node) - trial.held(shares, node, at)

  sum_differs_at(
    range_list(0, shares.size),
    at,
    each => trial.held(moved, node, each),
    each => trial.held(shares, node, each),
  )
}
