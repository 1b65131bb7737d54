// Cases that were worked out by hand.
import densest { Edge, Fraction, Layer, Problem }
import ./helpers { edges_of, layers_text }

// Node 4 has no edges.
const triangle_with_tail = edges_of([(0, 1, 3), (1, 2, 2), (2, 0, 2), (2, 3, 1)])

test "a later layer counts its edges to the earlier ones" {
  expect densest.find(5, triangle_with_tail)
    == Layer { nodes: [0, 1, 2], weight: 7, density: Fraction(7, 3) }
  expect layers_text(densest.layers(5, triangle_with_tail))
    == "[0, 1, 2] at 7/3, [3] at 1, [4] at 0"
}

test "sets that tie are united, even if they aren't connected" {
  edges = edges_of([(0, 5, 2), (1, 2, 1), (2, 3, 1), (3, 1, 1), (4, 6, 1), (7, 8, 1)])
  expect layers_text(densest.layers(9, edges)) == "[0, 1, 2, 3, 5] at 1, [4, 6, 7, 8] at 1/2"
}

test "a loop counts once, and repeated edges add up" {
  edges = edges_of([(0, 0, 2), (1, 2, 3), (2, 1, 2)])
  expect layers_text(densest.layers(3, edges)) == "[1, 2] at 5/2, [0] at 2"
}

test "a graph with no weight is one layer" {
  expect layers_text(densest.layers(3, [])) == "[0, 1, 2] at 0"
  expect layers_text(densest.layers(3, edges_of([(0, 1, 0)]))) == "[0, 1, 2] at 0"
}

test "a graph with no nodes has no layers" {
  expect densest.layers(0, []).is_empty()
  expect densest.find(0, []) fails :no_nodes
}

test "the smallest difference is seen at the largest total weight" {
  half = Int.max_value() / 2
  expect densest.layers(5, edges_of([(0, 1, half), (2, 3, half + 1)])).map(layer => layer.density)
    == [Fraction(half + 1, 2), Fraction(half, 2), Fraction(0, 1)]
}

test "a forced node joins the first layer, and counts toward its size" {
  expect layers_text(densest.layers(5, triangle_with_tail, forced: [4]))
    == "[0, 1, 2, 4] at 7/4, [3] at 1"
}

test "forced nodes can lower the density enough for others to be worth adding" {
  expect densest.find(8, triangle_with_tail, forced: [4, 5, 6]).nodes == [0, 1, 2, 4, 5, 6]

  // With four, the density is 1 whether or not the tail is in.
  expect densest.find(8, triangle_with_tail, forced: [4, 5, 6, 7]).nodes == [0, 1, 2, 3, 4, 5, 6, 7]
}

test "every node can be forced, in any order and more than once" {
  layers = densest.layers(5, triangle_with_tail, forced: [4, 2, 2, 0, 1, 3])
  expect layers_text(layers) == "[0, 1, 2, 3, 4] at 8/5"
}

test "an invalid graph gets no answer" {
  expect densest.find(3, triangle_with_tail) fails :unknown_node(3, 3)
  expect densest.layers(2, edges_of([(0, 1, -1)])) fails :negative_weight(0, -1)
  expect densest.layers(5, triangle_with_tail, forced: [5]) fails :unknown_forced_node(5)
}

// `find`, `layers` and `knots` all have to report this problem.
fn expect_no_layers(node_count: Size, edges: [Edge], forced: [Int], expected: Problem) {
  expect densest.find(node_count, edges, forced) fails problem and problem == expected
  expect densest.layers(node_count, edges, forced) fails problem and problem == expected
  expect densest.knots(node_count, edges, forced) fails problem and problem == expected
}

test "faults are reported in order: each edge, the total weight, and each forced node" {
  var edges = edges_of([(0, 1, Int.max_value()), (0, 1, 1), (7, 8, -2), (9, 0, 1)])
  forced: List<Int> = [1, 6, -5]
  expect_no_layers(2, edges, forced, :unknown_node(2, 7))
  edges[2].a = 0
  expect_no_layers(2, edges, forced, :unknown_node(2, 8))
  edges[2].b = 0
  expect_no_layers(2, edges, forced, :negative_weight(2, -2))
  edges[2].weight = 0
  expect_no_layers(2, edges, forced, :unknown_node(3, 9))
  edges[3].a = 0
  expect_no_layers(2, edges, forced, :too_heavy)
  edges[0].weight = 1
  expect_no_layers(2, edges, forced, :unknown_forced_node(6))
  expect_no_layers(7, edges, forced, :unknown_forced_node(-5))
}

test "any other fault is reported ahead of having no nodes" {
  expect_no_layers(0, edges_of([(0, 0, 1)]), [], :unknown_node(0, 0))
  expect_no_layers(0, [], [0], :unknown_forced_node(0))
}
