// Knots and extracts that were worked out by hand.
import densest { Edge, Extract, Fraction, Knot, Link }
import ./helpers { bridged, edges_of, expect_no_extract, extracted, knots_text }

const two_rings =
  edges_of([(0, 2, 1), (2, 4, 1), (4, 0, 1), (1, 3, 1), (3, 5, 1), (5, 1, 1), (0, 1, 0)])

test "an edge of no weight doesn't join two rings into one knot" {
  expect knots_text(densest.knots(6, two_rings)) == """
    [0, 2, 4] | 0 | 3 | 1 | [] | 3 | 1
    [1, 3, 5] | 0 | 3 | 1 | [] | 3 | 1
    """
}

test "a real group ranks ahead of a lone node that hangs on a dense one" {
  expect knots_text(densest.knots(8, bridged)) == """
    [0, 1] | 0 | 20 | 10 | [] | 20 | 10
    [3, 4, 5] | 2 | 12 | 4 | [] | 12 | 4
    [2] | 1 | 0 | 0 | [0:7] | 7 | 7
    [6] | 3 | 0 | 0 | [1:1, 2:2] | 3 | 3
    [7] | 4 | 0 | 0 | [] | 0 | 0
    """
}

test "a forced node with no weight is a knot by itself, in the first layer" {
  expect knots_text(densest.knots(8, bridged, forced: [7])) == """
    [0, 1, 2] | 0 | 27 | 9 | [] | 27 | 9
    [3, 4, 5] | 1 | 12 | 4 | [] | 12 | 4
    [7] | 0 | 0 | 0 | [] | 0 | 0
    [6] | 2 | 0 | 0 | [0:2, 1:1] | 3 | 3
    """
}

test "a tie goes to the earlier layer before the lower node" {
  expect knots_text(densest.knots(5, edges_of([(3, 4, 10), (1, 2, 4), (2, 3, 2), (0, 0, 2)])))
    == """
      [3, 4] | 0 | 10 | 5 | [] | 10 | 5
      [1, 2] | 1 | 4 | 2 | [0:2] | 6 | 3
      [0] | 2 | 2 | 2 | [] | 2 | 2
      """
}

test "a link can point further down the list" {
  expect knots_text(densest.knots(5, edges_of([(0, 1, 20), (1, 2, 7), (2, 3, 2), (3, 4, 6)])))
    == """
      [0, 1] | 0 | 20 | 10 | [] | 20 | 10
      [3, 4] | 2 | 6 | 3 | [2:2] | 8 | 4
      [2] | 1 | 0 | 0 | [0:7] | 7 | 7
      """
}

test "the ranking sees a difference that a float wouldn't" {
  heavy = 1_000_000_000_000_000_000
  edges = edges_of([(0, 0, 2 * heavy), (1, 1, heavy), (0, 1, 5), (2, 2, heavy + 1)])
  knots = densest.knots(3, edges)
  expect knots.map(knot => knot.nodes) == [[0], [2], [1]]
  expect knots.map(knot => knot.layer) == [0, 2, 1]
  expect knots.map(knot => knot.links) == [[], [], [Link { knot: 0, weight: 5 }]]
  expect knots[2].density == Fraction(heavy + 5, 1)
}

test "a graph with no nodes has no knots" { expect densest.knots(0, []).is_empty() }

test "a forced node has to be in the graph" {
  expect densest.knots(8, bridged, forced: [8]) fails problem
    and "{problem}" == "forced node 8 isn't in the graph"
}

test "an extract leaves out the rest of its layer, and what hangs on it" {
  expect extracted(6, two_rings, [3]) == "[1, 3, 5] | 3 | 1 | []"
  expect extracted(8, bridged, [4]) == "[3, 4, 5] | 12 | 4 | []"
}

test "an extract follows links to their end, but not an edge of no weight" {
  expect extracted(8, bridged, [2]) == "[0, 1, 2] | 27 | 9 | []"
  expect extracted(8, bridged, [6]) == "[0, 1, 2, 3, 4, 5, 6] | 42 | 6 | []"
  expect extracted(8, bridged, [7]) == "[7] | 0 | 0 | []"
}

test "nodes can be chosen in any order, and more than once" {
  expect extracted(8, bridged, [4, 0, 4]) == "[0, 1, 3, 4, 5] | 32 | 32/5 | []"
}

test "the first chosen node that isn't in the graph is refused" {
  expect_no_extract(8, bridged, [3, 9, -1], "chosen node 9 isn't in the graph")
  expect_no_extract(8, bridged, [3, -1, 9], "chosen node -1 isn't in the graph")
  expect_no_extract(0, [], [0], "chosen node 0 isn't in the graph")
}

test "an empty choice is refused, even if the graph has no nodes" {
  expect_no_extract(8, bridged, [], "no nodes were chosen")
  expect_no_extract(0, [], [], "no nodes were chosen")
}

test "a fault in the graph is reported ahead of one in the choice" {
  chosen: List<Int> = each([9], [])
  expect_no_extract(2, edges_of([(0, 1, -2)]), chosen, "edge 0 has the negative weight -2")
  expect densest.extract(2, edges_of([(0, 1, Int.max_value()), (0, 1, 1)]), chosen) fails :too_heavy
}

test "choosing a node shows its group, where forcing it gives a far-off one" {
  edges = edges_of([(0, 1, 20), (1, 2, 7), (3, 4, 6), (5, 6, 6)])
  expect extracted(7, edges, chosen: [3]) == "[3, 4] | 6 | 3 | []"
  expect densest.find(7, edges, forced: [3]).nodes == [0, 1, 2, 3]
}
