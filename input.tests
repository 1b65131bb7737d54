test "a refusal says which edge or node is wrong" {
  good = Edge { a: 0, b: 1 }
  expect validate(2, [good, Edge { a: 0, b: 2 }], []) fails :unknown_node(1, 2)
  expect validate(2, [Edge { a: -1, b: 0 }], []) fails :unknown_node(0, -1)
  expect validate(2, [good, Edge { ..good, weight: -4 }], []) fails :negative_weight(1, -4)
  expect validate(2, [good], [1, 2]) fails :unknown_forced_node(2)
  expect validate(2, [good], [-1]) fails :unknown_forced_node(-1)
  expect "{Problem.unknown_node(1, 2)}" == "edge 1 ends at node 2, which isn't in the graph"
}

test "the weights can add up to the largest Int, and no more" {
  heavy = Edge { a: 0, b: 1, weight: Int.max_value() - 1 }
  light = Edge { a: 0, b: 1 }
  validate(2, [heavy, light], [])
  expect validate(2, [heavy, light, light], []) fails :too_heavy
}

test "loops, repeated edges, zero weights and repeated forced nodes are accepted" {
  validate(2, [Edge { a: 0, b: 0 }, Edge { a: 0, b: 1 }, Edge { a: 1, b: 0, weight: 0 }], [1, 1])
}
