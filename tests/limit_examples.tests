// Extracts with a limit, worked out by hand.
import densest { Edge, Limit }
import ./helpers { bridged, edges_of, expect_no_extract, extracted }

test "a limit that's already met changes nothing" {
  limit: Limit? = each(none, 7, 100, Int.max_value())
  expect extracted(8, bridged, [6], limit) == "[0, 1, 2, 3, 4, 5, 6] | 42 | 6 | []"
}

test "the lowest-ranked knot that nothing links to is left out, even if it's chosen" {
  expect extracted(8, bridged, [6], 6) == "[0, 1, 2, 3, 4, 5] | 39 | 13/2 | [6]"
  expect extracted(8, bridged, [6], 5) == "[0, 1, 3, 4, 5] | 32 | 32/5 | [6]"
}

test "a knot isn't put back to fill spare room" {
  expect extracted(8, bridged, [6], each(4, 3, 2)) == "[0, 1] | 20 | 10 | [6]"
}

test "the chosen nodes that were left out are listed in order, each once" {
  expect extracted(8, bridged, [7, 4, 2, 7], 5) == "[0, 1, 3, 4, 5] | 32 | 32/5 | [2, 7]"
}

test "a knot that isn't in the extract takes up no room" {
  expect extracted(8, bridged, [7, 4], 3) == "[3, 4, 5] | 12 | 4 | [7]"
  expect extracted(8, bridged, [7], 1) == "[7] | 0 | 0 | []"
}

test "of two knots that tie, the one with the lowest node stays" {
  rings = edges_of([(0, 2, 1), (2, 4, 1), (4, 0, 1), (1, 3, 1), (3, 5, 1), (5, 1, 1)])
  expect extracted(6, rings, [3, 4], 5) == "[0, 2, 4] | 3 | 1 | [3]"
}

test "a limit that leaves nothing is refused, even if a lower knot would fit" {
  expect_no_extract(8, bridged, [4], "a limit of 2 leaves nothing of the extract", limit: 2)
  expect_no_extract(8, bridged, [4, 7], "a limit of 2 leaves nothing of the extract", limit: 2)
  expect_no_extract(8, bridged, [7], "a limit of 0 leaves nothing of the extract", limit: 0)
}

test "every other refusal comes ahead of the limit's" {
  expect_no_extract(8, bridged, [9], "chosen node 9 isn't in the graph", limit: 0)
  expect_no_extract(8, bridged, [], "no nodes were chosen", limit: 0)
  expect densest.extract(7, bridged, [0], 0) fails :unknown_node(8, 7)
  expect densest.extract(2, edges_of([(0, 1, -2)]), [0], 0) fails :negative_weight(0, -2)
  expect densest.extract(2, edges_of([(0, 1, Int.max_value()), (0, 1, 1)]), [0], 0) fails :too_heavy
}

// The knots are ranked [0, 1], [3, 4], [5, 6], [2], and [3, 4] hangs on [2].
test "a knot stays while another hangs on it, so the limit's room isn't wasted" {
  edges = edges_of([(0, 1, 20), (1, 2, 7), (2, 3, 1), (3, 4, 6), (5, 6, 2)])
  expect extracted(7, edges, [3, 5], 7) == "[0, 1, 2, 3, 4, 5, 6] | 36 | 36/7 | []"
  expect extracted(7, edges, [3, 5], each(6, 5)) == "[0, 1, 2, 3, 4] | 34 | 34/5 | [5]"
  expect extracted(7, edges, [3, 5], each(4, 3)) == "[0, 1, 2] | 27 | 9 | [3, 5]"
  expect extracted(7, edges, [3, 5], 2) == "[0, 1] | 20 | 10 | [3, 5]"
  expect_no_extract(7, edges, [3, 5], "a limit of 1 leaves nothing of the extract", limit: 1)
}

// Nodes 4 and 2 both hang on 1, which hangs on 0. Node 3 hangs on nothing.
const forked =
  edges_of([(0, 0, 20), (0, 1, 15), (1, 2, 2), (2, 2, 3), (3, 3, 4), (1, 4, 1), (4, 4, 6)])

test "a knot stays for as long as either of two that hang on it does" {
  expect densest.knots(5, forked).map(knot => knot.nodes) == [[0], [4], [3], [2], [1]]
  expect extracted(5, forked, [2, 3, 4], 4) == "[0, 1, 3, 4] | 46 | 23/2 | [2]"
  expect extracted(5, forked, [2, 3, 4], 3) == "[0, 1, 4] | 42 | 14 | [2, 3]"
  expect extracted(5, forked, [2, 3, 4], 2) == "[0, 1] | 35 | 35/2 | [2, 3, 4]"
  expect extracted(5, forked, [2, 3, 4], 1) == "[0] | 20 | 20 | [2, 3, 4]"
}

test "a link from outside the extract holds nothing, and a freed knot goes ahead of higher ones" {
  expect extracted(5, forked, [2, 3], 3) == "[0, 1, 3] | 39 | 13 | [2]"
  expect extracted(5, forked, [2, 3], 2) == "[0, 3] | 24 | 12 | [2]"
}

// The knots are ranked [0, 1], [3, 4], [2], and [3, 4] hangs on [2].
test "a knot goes ahead of the lower one that it hangs on, so that the rest stands by itself" {
  edges = edges_of([(0, 1, 20), (1, 2, 7), (2, 3, 2), (3, 4, 6)])
  expect extracted(5, edges, [3], 5) == "[0, 1, 2, 3, 4] | 35 | 7 | []"
  expect extracted(5, edges, [3], each(4, 3)) == "[0, 1, 2] | 27 | 9 | [3]"
  expect extracted(5, edges, [3], 2) == "[0, 1] | 20 | 10 | [3]"
}

// Node 3 hangs on 2, which hangs on 1, which hangs on 0. Node 4 hangs on nothing.
test "a chain of knots is trimmed from its loose end" {
  edges = edges_of([(0, 0, 20), (0, 1, 15), (1, 2, 8), (2, 2, 2), (2, 3, 1), (3, 3, 4), (4, 4, 1)])
  expect densest.knots(5, edges).map(knot => knot.nodes) == [[0], [3], [2], [4], [1]]
  expect extracted(5, edges, [3, 4], 4) == "[0, 1, 2, 3] | 50 | 25/2 | [4]"
  expect extracted(5, edges, [3, 4], 3) == "[0, 1, 2] | 45 | 15 | [3, 4]"
}
