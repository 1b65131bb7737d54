// Partitions of a graph's nodes: lists of sets that have each node once.

import ./input { Edge }

// Returns the position of the set that has each node.
pub fn owners(node_count: Size, sets: [List<Int>]) -> List<Int> {
  var found = List.filled(node_count, -1)
  for at, nodes in sets {
    for node in nodes { found[node] = at }
  }

  found
}

// Returns the sets of nodes that these edges connect, each in ascending order. It doesn't use
// graph.UnionFind, which would limit a graph to 2^32 nodes.
pub fn components(node_count: Size, edges: [Edge]) -> List<List<Int>> {
  // Each node points to a lower one in its set, and the lowest points to itself.
  var parents = List<Int>.filled_by(node_count, node => node)
  for edge in edges { unite(edit parents, edge) }

  trees(parents)
}

fn unite(edit parents: List<Int>, edge: Edge) {
  a = find_root(edit parents, edge.a)
  b = find_root(edit parents, edge.b)
  parents[max(a, b)] = min(a, b)
}

// It halves the path as it goes, which keeps the average search to a logarithmic number of steps.
fn find_root(edit parents: List<Int>, start: Int) -> Int {
  var node = start
  while parents[node] != node {
    parents[node] = parents[parents[node]]
    node = parents[node]
  }

  node
}

fn trees(parents: [Int]) -> List<List<Int>> {
  var sets = List<List<Int>>(), set_of = List<Int>()
  for node, parent in parents {
    if parent == node {
      set_of.push(sets.size)
      sets.push([node])
    } else {
      set_of.push(set_of[parent])
      sets[set_of[parent]].push(node)
    }
  }

  sets
}
