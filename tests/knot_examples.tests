// Knots and extracts that were worked out by hand.
import densest { Edge, Extract, Fraction, Knot, Link }
import ./examples { edges_of }

// The columns are the nodes, layer, own weight, own density, links, weight and density.
fn rows(knots: [Knot]) -> Text {
  knots
    .map(knot => {
      links = knot.links.map(link => "{link.knot}:{link.weight}").join(", ")
      own = "{knot.own_weight} | {knot.own_density}"
      "{knot.nodes} | {knot.layer} | {own} | [{links}] | {knot.weight} | {knot.density}"
    })
    .join("\n")
}

// Node 6 hangs between a heavy path and a triangle. Node 7 has no weight.
pub const bridged = edges_of([
  (0, 1, 20),
  (1, 2, 7),
  (3, 4, 4),
  (4, 5, 4),
  (5, 3, 4),
  (6, 2, 1),
  (2, 6, 1),
  (6, 3, 1),
  (7, 6, 0),
])

const two_rings =
  edges_of([(0, 2, 1), (2, 4, 1), (4, 0, 1), (1, 3, 1), (3, 5, 1), (5, 1, 1), (0, 1, 0)])

test "an edge of no weight doesn't join two rings into one knot" {
  expect rows(densest.knots(6, two_rings)) == """
    [0, 2, 4] | 0 | 3 | 1 | [] | 3 | 1
    [1, 3, 5] | 0 | 3 | 1 | [] | 3 | 1
    """
}

test "a real group ranks ahead of a lone node that hangs on a dense one" {
  expect rows(densest.knots(8, bridged)) == """
    [0, 1] | 0 | 20 | 10 | [] | 20 | 10
    [3, 4, 5] | 2 | 12 | 4 | [] | 12 | 4
    [2] | 1 | 0 | 0 | [0:7] | 7 | 7
    [6] | 3 | 0 | 0 | [1:1, 2:2] | 3 | 3
    [7] | 4 | 0 | 0 | [] | 0 | 0
    """
}

test "a forced node with no weight is a knot by itself, in the first layer" {
  expect rows(densest.knots(8, bridged, forced: [7])) == """
    [0, 1, 2] | 0 | 27 | 9 | [] | 27 | 9
    [3, 4, 5] | 1 | 12 | 4 | [] | 12 | 4
    [7] | 0 | 0 | 0 | [] | 0 | 0
    [6] | 2 | 0 | 0 | [0:2, 1:1] | 3 | 3
    """
}

test "a tie goes to the earlier layer before the lower node" {
  expect rows(densest.knots(5, edges_of([(3, 4, 10), (1, 2, 4), (2, 3, 2), (0, 0, 2)]))) == """
    [3, 4] | 0 | 10 | 5 | [] | 10 | 5
    [1, 2] | 1 | 4 | 2 | [0:2] | 6 | 3
    [0] | 2 | 2 | 2 | [] | 2 | 2
    """
}

test "a link can point further down the list" {
  expect rows(densest.knots(5, edges_of([(0, 1, 20), (1, 2, 7), (2, 3, 2), (3, 4, 6)]))) == """
    [0, 1] | 0 | 20 | 10 | [] | 20 | 10
    [3, 4] | 2 | 6 | 3 | [2:2] | 8 | 4
    [2] | 1 | 0 | 0 | [0:7] | 7 | 7
    """
}

test "the ranking sees a difference that a float wouldn't" {
  heavy = 1_000_000_000_000_000_000
  edges = edges_of([(0, 0, 2 * heavy), (1, 1, heavy), (0, 1, 5), (2, 2, heavy + 1)])
  knots = densest.knots(3, edges)
  expect knots.map(knot => knot.nodes) == [[0], [2], [1]]
  expect knots.map(knot => knot.layer) == [0, 2, 1]
  expect knots.map(knot => knot.links) == [[], [], [Link { knot: 0, weight: 5 }]]
  expect knots[2].density == Fraction(heavy + 5, 1)
}

test "a graph with no nodes has no knots" { expect densest.knots(0, []).is_empty() }

test "a forced node has to be in the graph" {
  expect densest.knots(8, bridged, forced: [8]) fails problem
    and "{problem}" == "forced node 8 isn't in the graph"
}

pub fn row(extract: Extract) -> Text { "{extract.nodes} | {extract.weight} | {extract.density}" }

test "an extract leaves out the rest of its layer, and what hangs on it" {
  expect row(densest.extract(6, two_rings, [3])) == "[1, 3, 5] | 3 | 1"
  expect row(densest.extract(8, bridged, [4])) == "[3, 4, 5] | 12 | 4"
}

test "an extract follows links to their end, but not an edge of no weight" {
  expect row(densest.extract(8, bridged, [2])) == "[0, 1, 2] | 27 | 9"
  expect row(densest.extract(8, bridged, [6])) == "[0, 1, 2, 3, 4, 5, 6] | 42 | 6"
  expect row(densest.extract(8, bridged, [7])) == "[7] | 0 | 0"
}

test "nodes can be chosen in any order, and more than once" {
  expect row(densest.extract(8, bridged, [4, 0, 4])) == "[0, 1, 3, 4, 5] | 32 | 32/5"
}

fn expect_no_extract(node_count: Size, edges: [Edge], chosen: [Int], message: Str) {
  expect densest.extract(node_count, edges, chosen) fails problem and "{problem}" == message
}

test "the first chosen node that isn't in the graph is refused" {
  expect_no_extract(8, bridged, [3, 9, -1], "chosen node 9 isn't in the graph")
  expect_no_extract(8, bridged, [3, -1, 9], "chosen node -1 isn't in the graph")
  expect_no_extract(0, [], [0], "chosen node 0 isn't in the graph")
}

test "an empty choice is refused, even if the graph has no nodes" {
  expect_no_extract(8, bridged, [], "no nodes were chosen")
  expect_no_extract(0, [], [], "no nodes were chosen")
}

test "a fault in the graph is reported ahead of one in the choice" {
  chosen: List<Int> = each([9], [])
  expect_no_extract(2, edges_of([(0, 1, -2)]), chosen, "edge 0 has the negative weight -2")
  expect densest.extract(2, edges_of([(0, 1, Int.max_value()), (0, 1, 1)]), chosen) fails :too_heavy
}

test "choosing a node shows its group, where forcing it gives a far-off one" {
  edges = edges_of([(0, 1, 20), (1, 2, 7), (3, 4, 6), (5, 6, 6)])
  expect row(densest.extract(7, edges, chosen: [3])) == "[3, 4] | 6 | 3"
  expect densest.find(7, edges, forced: [3]).nodes == [0, 1, 2, 3]
}
