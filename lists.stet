// Terms and lemmas about lists, mostly the ascending ones that stand for sets of nodes. Only claims
// and proofs use these.

// Whether a running program could have a list of this size. This is Stet's limit on every list, and
// not ours on a graph, so code always meets it. A lemma's lists can be longer, so a lemma has to
// require this before it can use one as a case of `every side: List<Int>` or the like.
pub spec fn is_real_size(size: Int) -> Bool { size <= 1 << 48 }

pub spec fn is_ascending(numbers: [Int]) -> Bool {
  every j in 0..numbers.size {
    every i in 0..j { numbers[i] < numbers[j] }
  }
}

// Whether these are the numbers in 0..count that pass a test, in order.
pub spec fn is_listing(numbers: [Int], count: Int, keep: fn(Int) -> Bool) -> Bool {
  is_ascending(numbers)
    and (every number in numbers { 0 <= number < count and keep(number) })
    and every number in 0..count { not keep(number) or numbers.has(number) }
}

pub proof fn filter_is_listing(count: Int, keep: fn(Int) -> Bool) {
  claim is_listing(range_list(0, count).filter(keep), count, keep)

  if count > 0 { filter_is_listing(count - 1, keep) }
}

pub proof fn listing_is_counted(numbers: [Int], count: Int, keep: fn(Int) -> Bool) {
  require is_listing(numbers, count, keep)
  claim numbers.size == range_list(0, count).count(keep)

  filter_is_listing(count, keep)
  one_ascending_order(numbers, range_list(0, count).filter(keep))
}

pub proof fn one_ascending_order(left: [Int], right: [Int]) {
  require is_ascending(left), is_ascending(right)
  require every node in left { right.has(node) }, every node in right { left.has(node) }
  claim left == right
}

pub proof fn filter_narrows(count: Int, wide: fn(Int) -> Bool, narrow: fn(Int) -> Bool) {
  require every number in 0..count { wide(number) or not narrow(number) }
  claim range_list(0, count).filter(wide).filter(narrow) == range_list(0, count).filter(narrow)

  if count > 0 { filter_narrows(count - 1, wide, narrow) }
}

pub proof fn filter_ascends(nodes: [Int], keep: fn(Int) -> Bool) {
  require is_ascending(nodes)
  claim is_ascending(nodes.filter(keep))

  if nodes.size > 0 { filter_ascends(nodes[..nodes.size - 1], keep) }
}

pub proof fn overlap_is_mutual(left: [Int], right: [Int]) {
  require is_ascending(left), is_ascending(right)
  claim left.count(node => right.has(node)) == right.count(node => left.has(node))

  if left.last() is some(last) {
    rest = left[..left.size - 1]
    overlap_is_mutual(rest, right)
  }
}
