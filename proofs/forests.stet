// Why each node has one owner, and why the forest's trees are the graph's components.

part of partition

spec fn last_owner(sets: [List<Int>], node: Int) -> Int {
  if sets.size == 0 { return -1 }
  last = sets.size - 1
  if sets[last].has(node) { last } else { last_owner(sets[..last], node) }
}

spec fn is_only_owner(sets: [List<Int>], node: Int, owner: Int) -> Bool {
  0 <= owner < sets.size and every at, nodes in sets { nodes.has(node) == (at == owner) }
}

proof fn last_is_only(sets: [List<Int>], node: Int) {
  require sets.count(nodes => nodes.has(node)) == 1
  claim is_only_owner(sets, node, last_owner(sets, node))

  last = sets.size - 1
  if not sets[last].has(node) { last_is_only(sets[..last], node) }
}

pub proof fn sets_are_disjoint(node_count: Int, sets: [List<Int>], owner: Int, node: Int) {
  require is_partition(node_count, sets), 0 <= owner < sets.size, sets[owner].has(node)
  claim every at, nodes in sets { nodes.has(node) == (at == owner) }

  last_is_only(sets, node)
}

spec fn is_forest(parents: [Int]) -> Bool {
  every node, parent in parents { 0 <= parent <= node }
}

spec fn root(parents: [Int], node: Int) -> Int {
  decreases max(node, 0)
  claim result <= node

  if 0 <= node < parents.size and 0 <= parents[node] < node {
    root(parents, parents[node])
  } else {
    node
  }
}

spec fn has_same_roots(before: [Int], after: [Int]) -> Bool {
  after.size == before.size
    and every node in 0..before.size { root(after, node) == root(before, node) }
}

// Whether the trees of `a` and `b` now share the lower of their roots, and the rest are unchanged.
spec fn has_united(before: [Int], after: [Int], a: Int, b: Int) -> Bool {
  lower = min(root(before, a), root(before, b))
  higher = max(root(before, a), root(before, b))
  after.size == before.size and every node in 0..before.size {
    root(after, node) == if root(before, node) == higher { lower } else { root(before, node) }
  }
}

// A root can be pointed at any lower node, and another node at a lower one of its own tree.
proof fn pointer_unites(before: [Int], after: [Int], from: Int, to: Int) {
  require is_forest(before), 0 <= to <= from < before.size, after == before.with_item_at(from, to)
  require root(before, from) == from or (to < from and root(before, to) == root(before, from))
  claim has_united(before, after, from, to)

  prove every node in 0..before.size {
    root(after, node)
      == if root(before, node) == root(before, from) {
        root(before, to)
      } else {
        root(before, node)
      }
  }
}

// Whether each tree is joined by the graph's edges, and each edge before `end` is within a tree.
spec fn spans(parents: [Int], edges: [Edge], end: Int) -> Bool {
  opaque
  (every node in 0..parents.size { are_joined(edges, node, root(parents, node)) })
    and every at, edge in edges { at >= end or root(parents, edge.a) == root(parents, edge.b) }
}

// Whether these are all the nodes whose root is the first of them.
spec fn is_tree(parents: [Int], nodes: [Int]) -> Bool {
  nodes.size > 0
    and is_ascending(nodes)
    and (every node in nodes { 0 <= node < parents.size and root(parents, node) == nodes[0] })
    and every node in 0..parents.size { root(parents, node) != nodes[0] or nodes.has(node) }
}

proof fn set_is_tree(parents: [Int], set_of: [Int], sets: [List<Int>], at: Int) {
  require set_of.size == parents.size, are_owners(set_of, sets), 0 <= at < sets.size
  require every nodes in sets { nodes.size > 0 and is_ascending(nodes) }
  require every node, owner in set_of { sets[owner][0] == root(parents, node) }
  claim is_tree(parents, sets[at])
}
