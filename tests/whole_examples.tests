// Small graphs, each followed from its layers to its knots and extracts.
import densest { Fraction, Layer }
import ./helpers { edges_of, expect_no_extract, extracted, knots_text, layers_text }

test "a lone node with loops is the only layer, knot and extract" {
  edges = edges_of([(0, 0, 5), (0, 0, 2)])
  only = Layer { nodes: [0], weight: 7, density: Fraction(7, 1) }
  expect densest.find(1, edges) == only
  expect densest.layers(1, edges) == [only]
  expect knots_text(densest.knots(1, edges)) == "[0] | 0 | 7 | 7 | [] | 7 | 7"
  expect extracted(1, edges, [0], 1) == "[0] | 7 | 7 | []"
  expect_no_extract(1, edges, [0], "a limit of 0 leaves nothing of the extract", limit: 0)
}

test "with no weight, each node is a knot, and a limit keeps the lowest" {
  edges = edges_of([(0, 1, 0), (2, 3, 0)])
  expect layers_text(densest.layers(4, edges)) == "[0, 1, 2, 3] at 0"
  expect knots_text(densest.knots(4, edges)) == """
    [0] | 0 | 0 | 0 | [] | 0 | 0
    [1] | 0 | 0 | 0 | [] | 0 | 0
    [2] | 0 | 0 | 0 | [] | 0 | 0
    [3] | 0 | 0 | 0 | [] | 0 | 0
    """

  expect extracted(4, edges, [3, 1, 2], 2) == "[1, 2] | 0 | 0 | [3]"
  expect extracted(4, edges, [3, 1, 2], 1) == "[1] | 0 | 0 | [2, 3]"
}

test "links part and meet again" {
  edges = edges_of([(0, 0, 30), (0, 1, 12), (0, 2, 9), (2, 2, 1), (1, 3, 2), (2, 3, 1), (3, 3, 4)])
  expect layers_text(densest.layers(4, edges)) == "[0] at 30, [1] at 12, [2] at 10, [3] at 7"
  expect knots_text(densest.knots(4, edges)) == """
    [0] | 0 | 30 | 30 | [] | 30 | 30
    [3] | 3 | 4 | 4 | [2:1, 3:2] | 7 | 7
    [2] | 2 | 1 | 1 | [0:9] | 10 | 10
    [1] | 1 | 0 | 0 | [0:12] | 12 | 12
    """

  expect extracted(4, edges, [3], each(none, 4)) == "[0, 1, 2, 3] | 59 | 59/4 | []"
  expect extracted(4, edges, [3], 3) == "[0, 1, 2] | 52 | 52/3 | [3]"
  expect extracted(4, edges, [3], 2) == "[0, 2] | 40 | 20 | [3]"
  expect extracted(4, edges, [3], 1) == "[0] | 30 | 30 | [3]"
}

test "forcing a node turns a link around" {
  edges = edges_of([(0, 1, 20), (2, 3, 1), (3, 4, 3)])
  expect layers_text(densest.layers(5, edges)) == "[0, 1] at 10, [3, 4] at 3/2, [2] at 1"
  expect knots_text(densest.knots(5, edges)) == """
    [0, 1] | 0 | 20 | 10 | [] | 20 | 10
    [3, 4] | 1 | 3 | 3/2 | [] | 3 | 3/2
    [2] | 2 | 0 | 0 | [1:1] | 1 | 1
    """

  expect layers_text(densest.layers(5, edges, forced: [2])) == "[0, 1, 2] at 20/3, [3, 4] at 2"
  expect knots_text(densest.knots(5, edges, forced: [2])) == """
    [0, 1] | 0 | 20 | 10 | [] | 20 | 10
    [3, 4] | 1 | 3 | 3/2 | [2:1] | 4 | 2
    [2] | 0 | 0 | 0 | [] | 0 | 0
    """
}

test "an extract can have the largest total weight" {
  edges = edges_of([(0, 1, 9_223_372_036_854_775_804), (1, 2, 3)])
  expect extracted(3, edges, [2]) == "[0, 1, 2] | 9223372036854775807 | 9223372036854775807/3 | []"
  expect extracted(3, edges, [2], 2) == "[0, 1] | 9223372036854775804 | 4611686018427387902 | [2]"
}

test "a ladder's rails fall in different layers, with a heavy couple between them" {
  rails = edges_of([(0, 2, 100), (2, 4, 100), (1, 3, 70), (3, 5, 70)])
  edges = rails + edges_of([(0, 1, 1), (2, 3, 1), (4, 5, 1), (6, 7, 96), (7, 7, 1)])
  expect layers_text(densest.layers(8, edges))
    == "[0, 2, 4] at 200/3, [6, 7] at 97/2, [1, 3, 5] at 143/3"
  expect knots_text(densest.knots(8, edges)) == """
    [0, 2, 4] | 0 | 200 | 200/3 | [] | 200 | 200/3
    [6, 7] | 1 | 97 | 97/2 | [] | 97 | 97/2
    [1, 3, 5] | 2 | 140 | 140/3 | [0:3] | 143 | 143/3
    """

  expect extracted(8, edges, [5, 6], 7) == "[0, 2, 4, 6, 7] | 297 | 297/5 | [5]"
}

test "one large knot leaves an extract well short of its limit" {
  ring = edges_of([(1, 2, 3), (2, 3, 3), (3, 4, 3), (4, 5, 3), (5, 6, 3), (6, 1, 3)])
  edges = edges_of([(0, 0, 9), (7, 7, 1)]) + ring
  expect extracted(8, edges, [0, 1, 7], 7) == "[0, 1, 2, 3, 4, 5, 6] | 27 | 27/7 | [7]"
  expect extracted(8, edges, [0, 1, 7], 6) == "[0] | 9 | 9 | [1, 7]"
}
