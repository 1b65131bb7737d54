// Sums over positions. Only proofs use these.

import ./input { Edge }

// These two have a value at any position, so that the sums which use them do.
pub spec fn item(numbers: [Int], at: Int) -> Int {
  if 0 <= at < numbers.size { numbers[at] } else { 0 }
}

pub spec fn edge_at(edges: [Edge], at: Int) -> Edge {
  if 0 <= at < edges.size { edges[at] } else { Edge { a: -1, b: -1, weight: 0 } }
}

// A sum over a listing's positions is one over the numbers that it keeps.
pub proof fn sum_by_position(
  kept: [Int],
  count: Int,
  keep: fn(Int) -> Bool,
  by_position: fn(Int) -> Int,
  by_number: fn(Int) -> Int,
) {
  require kept == range_list(0, count).filter(keep)
  require every at, number in kept { by_position(at) == by_number(number) }
  require every number in 0..count { keep(number) or by_number(number) == 0 }
  decreases count
  claim range_list(0, kept.size).sum(by_position) == range_list(0, count).sum(by_number)

  if count > 0 {
    sum_by_position(range_list(0, count - 1).filter(keep), count - 1, keep, by_position, by_number)
  }
}

pub proof fn one_term(count: Int, only: Int, term: fn(Int) -> Int) {
  require every at in 0..count { at == only or term(at) == 0 }
  claim range_list(0, count).sum(term) == if 0 <= only < count { term(only) } else { 0 }

  if count > 0 { one_term(count - 1, only, term) }
}

pub proof fn terms_tie(count: Int, lower: fn(Int) -> Int, higher: fn(Int) -> Int) {
  require every at in 0..count { lower(at) <= higher(at) }
  claim range_list(0, count).sum(lower) <= range_list(0, count).sum(higher)
  claim range_list(0, count).sum(lower) < range_list(0, count).sum(higher)
    or every at in 0..count { lower(at) == higher(at) }

  if count > 0 { terms_tie(count - 1, lower, higher) }
}

pub proof fn sums_add(
  count: Int,
  whole: fn(Int) -> Int,
  first: fn(Int) -> Int,
  second: fn(Int) -> Int,
) {
  require every at in 0..count { whole(at) == first(at) + second(at) }
  claim range_list(0, count).sum(whole)
    == range_list(0, count).sum(first) + range_list(0, count).sum(second)

  if count > 0 { sums_add(count - 1, whole, first, second) }
}
