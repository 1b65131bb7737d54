// Partitions of a graph's nodes: lists of sets that have each node once.

part proofs/forests

import ./input { Edge, is_graph }
import ./lists { is_ascending }

pub spec fn is_partition(node_count: Int, sets: [List<Int>]) -> Bool {
  (every nodes in sets {
    every node in nodes { 0 <= node < node_count }
  }) and every node in 0..node_count { sets.count(nodes => nodes.has(node)) == 1 }
}

// Whether each node is in the set at its position in `set_of`, and in no other.
pub spec fn are_owners(set_of: [Int], sets: [List<Int>]) -> Bool {
  (every node, at in set_of { 0 <= at < sets.size and sets[at].has(node) })
    and every at, nodes in sets {
      every node in nodes { 0 <= node < set_of.size and set_of[node] == at }
    }
}

// Whether no edge has just one end in this set.
pub spec fn is_cut_off(edges: [Edge], nodes: [Int]) -> Bool {
  every edge in edges { nodes.has(edge.a) == nodes.has(edge.b) }
}

// A path joins two nodes just when they can't be put on different sides without cutting an edge.
pub spec fn are_joined(edges: [Edge], a: Int, b: Int) -> Bool {
  opaque
  every side: List<Int> { not is_cut_off(edges, side) or side.has(a) == side.has(b) }
}

pub spec fn is_component(edges: [Edge], nodes: [Int]) -> Bool {
  nodes.size > 0
    and is_ascending(nodes)
    and is_cut_off(edges, nodes)
    and every node in nodes { are_joined(edges, node, nodes[0]) }
}

// Returns the position of the set that has each node.
pub fn owners(node_count: Size, sets: [List<Int>]) -> List<Int> {
  proved require is_partition(node_count, sets)
  claim result.size == node_count and are_owners(result, sets)
  claim never panics

  var found = List.filled(node_count, -1)
  for at, nodes in sets {
    for done, node in nodes {
      invariant every each, owner in found {
        owner == if nodes[..done].has(each) { at } else { last_owner(sets[..at], each) }
      }

      found[node] = at
    }
  }

  prove every node, owner in found { is_only_owner(sets, node, owner) } by {
    last_is_only(sets, node)
  }

  found
}

// Returns the sets of nodes that these edges connect, each in ascending order. It doesn't use
// graph.UnionFind, which would limit a graph to 2^32 nodes.
pub fn components(node_count: Size, edges: [Edge]) -> List<List<Int>> {
  proved require is_graph(node_count, edges)
  claim is_partition(node_count, result)
  claim every nodes in result { is_component(edges, nodes) }
  claim never panics

  // Each node points to a lower one in its set, and the lowest points to itself.
  var parents = List<Int>.filled_by(node_count, node => node)
  for at, edge in edges {
    invariant parents.size == node_count and is_forest(parents) and spans(parents, edges, at)

    unite(edit parents, edge)
  }

  trees(parents)
}

fn unite(edit parents: List<Int>, edge: Edge) {
  proved require is_forest(parents), 0 <= edge.a < parents.size, 0 <= edge.b < parents.size
  claim is_forest(parents) and has_united(old parents, parents, edge.a, edge.b)
  claim never panics

  a = find_root(edit parents, edge.a)
  b = find_root(edit parents, edge.b)
  spec before = parents
  parents[max(a, b)] = min(a, b)
  proof pointer_unites(before, parents, max(a, b), min(a, b))
}

// It halves the path as it goes, which keeps the average search to a logarithmic number of steps.
fn find_root(edit parents: List<Int>, start: Int) -> Int {
  proved require is_forest(parents), 0 <= start < parents.size
  claim is_forest(parents) and has_same_roots(old parents, parents)
  claim result == root(parents, start) and 0 <= result < parents.size and parents[result] == result
  claim never panics

  var node = start
  while parents[node] != node {
    // Halving a path moves no node to another tree.
    invariant is_forest(parents) and has_same_roots(old parents, parents)
    invariant 0 <= node < parents.size and root(parents, node) == root(parents, start)
    decreases node

    spec before = parents
    parents[node] = parents[parents[node]]
    proof pointer_unites(before, parents, node, parents[node])
    node = parents[node]
  }

  node
}

fn trees(parents: [Int]) -> List<List<Int>> {
  proved require is_forest(parents)
  claim is_partition(parents.size, result)
  claim every nodes in result { is_tree(parents, nodes) }
  claim never panics

  var sets = List<List<Int>>(), set_of = List<Int>()
  for node, parent in parents {
    invariant set_of.size == node and are_owners(set_of, sets)

    // A root comes before the rest of its tree, so it starts their set.
    invariant every each, at in set_of { sets[at][0] == root(parents, each) }

    if parent == node {
      set_of.push(sets.size)
      sets.push([node])
    } else {
      set_of.push(set_of[parent])
      sets[set_of[parent]].push(node)
    }
  }

  prove every at, nodes in sets { is_tree(parents, nodes) } by {
    set_is_tree(parents, set_of, sets, at)
  }

  sets
}
