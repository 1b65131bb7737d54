test "each node's owner is the set that has it" {
  expect owners(4, [[1, 3], [2], [0]]) == [2, 0, 1, 0]
}

test "a node with no edges, or only a loop, is a component by itself" {
  expect components(0, []).is_empty()
  expect components(2, [Edge { a: 1, b: 1 }]) == [[0], [1]]
}

test "an edge joins two components, wherever it meets them" {
  var edges = [(7, 5), (5, 3), (3, 1), (6, 4), (4, 2), (2, 0)].map(((a, b)) => Edge { a, b })
  expect components(8, edges) == [[0, 2, 4, 6], [1, 3, 5, 7]]

  edges.push(Edge { a: each(1, 3, 5, 7), b: each(0, 2, 4, 6) })
  expect components(8, edges) == [[0, 1, 2, 3, 4, 5, 6, 7]]
}
