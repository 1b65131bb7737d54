test "a refusal says which edge or node is wrong" {
  good = Edge { a: 0, b: 1 }
  expect validate(2, [good, Edge { a: 0, b: 2 }], []) fails :unknown_node(1, 2)
  expect validate(2, [Edge { a: -1, b: 0 }], []) fails :unknown_node(0, -1)
  expect validate(2, [good, Edge { ..good, weight: -4 }], []) fails :negative_weight(1, -4)
  expect validate(2, [good], [1, 2]) fails :unknown_forced_node(2)
  expect validate(2, [good], [-1]) fails :unknown_forced_node(-1)
}

test "each problem's message has its numbers in the right places" {
  expect "{Problem.unknown_node(1, 2)}" == "edge 1 ends at node 2, which isn't in the graph"
  expect "{Problem.negative_weight(3, -4)}" == "edge 3 has the negative weight -4"
  expect "{Problem.unknown_forced_node(-5)}" == "forced node -5 isn't in the graph"
  expect "{Problem.too_heavy}" == "the weights add up to more than 9223372036854775807"
  expect "{Problem.no_nodes}" == "a graph with no nodes has no densest set"
}

test "the weights can add up to the largest Int, and no more" {
  heavy = Edge { a: 0, b: 1, weight: Int.max_value() - 1 }
  light = Edge { a: 0, b: 1 }
  validate(2, [heavy, light], [])
  expect validate(2, [heavy, light, light], []) fails :too_heavy
}

test "loops, repeated edges, zero weights and repeated forced nodes are accepted" {
  validate(2, [Edge { a: 0, b: 0 }, Edge { a: 0, b: 1 }, Edge { a: 1, b: 0, weight: 0 }], [1, 1])
}
