// Graphs that are too large for the model. The package's own check would panic at a wrong answer,
// so these show that the search gets there. They also try laws that need no model. No claim states
// two of those: that numbering doesn't matter, and that an extract stands by itself.
import densest { Edge, Fraction, Knot, Link }
import random
import ../bench/scrambling { scramble }
import ../bench/shapes { Shape }

test "each edge counts in one layer, and find gives the first" {
  edges = each(Shape.all).edges(300)
  forced: List<Int> = each([], [0], [299, 7, 150])
  layers = densest.layers(300, edges, forced)
  expect layers.sum(layer => layer.weight) == edges.sum(edge => edge.weight)
  expect densest.find(300, edges, forced) == layers[0]
}

test "the layers don't depend on how the graph is numbered or listed" (seed: u64) {
  var rng = random.new(seed)
  node_count = 1 + rng.below(80)
  heaviest = [1, 5, Int.max_value() / 240][rng.below(3)]
  forced = List.filled_by(rng.below(3), _ => rng.below(node_count))
  edges = List.filled_by(rng.below(3 * node_count), _ => {
    Edge { a: rng.below(node_count), b: rng.below(node_count), weight: 1 + rng.below(heaviest) }
  })

  var other_edges = edges.map(edge => Edge { ..edge, a: edge.b, b: edge.a })
  renamed = scramble(node_count, edit other_edges, edit rng)

  var expected = densest.layers(node_count, edges, forced)
  for edit layer in expected {
    layer.nodes = layer.nodes.map(node => renamed[node]).sorted()
  }

  other_forced = forced.map(node => renamed[node])
  expect densest.layers(node_count, other_edges, other_forced) == expected
  expect densest.find(node_count, other_edges, other_forced) == expected[0]
}

test "separate cliques come out largest first" {
  var edges = List<Edge>(), node_count = 0
  for size in 1..=20 {
    for a in node_count..node_count + size {
      for b in node_count..a { edges.push(Edge { a, b }) }
    }

    node_count += size
  }

  found = densest.layers(node_count, edges).map(layer => (Int(layer.nodes.size), layer.density))
  expect found == List.filled_by(20, at => (20 - at, Fraction(19 - at, 2)))
}

test "each node is in one knot, and each edge counts in one own weight or link" {
  edges = each(Shape.all).edges(300)
  forced: List<Int> = each([], [0], [299, 7, 150])
  knots = densest.knots(300, edges, forced)
  expect knots.flat_map(knot => knot.nodes).sorted() == List<Int>.filled_by(300, node => node)
  expect knots.sum(knot => knot.own_weight + knot.links.sum(link => link.weight))
    == edges.sum(edge => edge.weight)
}

test "without forced nodes, each knot is as dense as its layer" {
  edges = each(Shape.all).edges(300)
  layers = densest.layers(300, edges)
  for knot in densest.knots(300, edges) { expect knot.density == layers[knot.layer].density }
}

test "an extract of each shape stands by itself" {
  edges = each(Shape.all).edges(300)
  expect_to_stand_alone(300, edges, densest.extract(300, edges, each([0], [299, 7, 150])).nodes)
}

// Sparse graphs have many knots, and light weights put several in a layer.
test "an extract of a random graph stands by itself, with any limit or none" (seed: u64) {
  var rng = random.new(seed)
  for heaviest in [1, 5, Int.max_value() / 120] {
    node_count = 1 + rng.below(60)
    edges = List.filled_by(rng.below(2 * node_count), _ => {
      Edge { a: rng.below(node_count), b: rng.below(node_count), weight: rng.below(heaviest + 1) }
    })

    chosen = List.filled_by(1 + rng.below(6), _ => rng.below(node_count))
    whole = densest.extract(node_count, edges, chosen).nodes
    expect_to_stand_alone(node_count, edges, whole)
    expect_limits_to_stand_alone(node_count, edges, chosen, whole)
  }
}

// Tries each limit that leaves something. An extract loses nothing while it fits, and otherwise
// one more knot is always enough, since the limit has only fallen by one.
fn expect_limits_to_stand_alone(node_count: Size, edges: [Edge], chosen: [Int], whole: [Int]) {
  knots = densest.knots(node_count, edges).filter(knot => whole.has(knot.nodes[0]))
  var wider = copy whole
  for limit in reverse knots[0].nodes.size..whole.size {
    nodes = densest.extract(node_count, edges, chosen, limit).nodes
    expect_to_stand_alone(node_count, edges, nodes)

    lost = wider.filter(node => not nodes.has(node))
    expect nodes.all(node => wider.has(node))
    expect if wider.size <= limit { lost.is_empty() } else { knots.any(knot => knot.nodes == lost) }
    wider = nodes
  }
}

// The extract's own knots have to be the same in every way, once the gaps are closed in the
// numbering of nodes, layers and knots.
fn expect_to_stand_alone(node_count: Size, edges: [Edge], nodes: [Int]) {
  all = densest.knots(node_count, edges)
  kept = all.filter(knot => knot.nodes.any(node => nodes.has(node)))
  kept_layers = Set.of(kept.map(knot => knot.layer)).keys().sorted()
  expect knots_among(edges, nodes) == kept.map(knot => Knot {
    ..knot,
    nodes: knot.nodes.map(node => position(nodes, node)),
    layer: position(kept_layers, knot.layer),
    links: knot.links.map(link => Link { ..link, knot: position(kept, all[link.knot]) }),
  })
}

fn knots_among(edges: [Edge], nodes: [Int]) -> List<Knot> {
  inside = edges.filter(edge => nodes.has(edge.a) and nodes.has(edge.b))
  renumbered =
    inside.map(edge => Edge { ..edge, a: position(nodes, edge.a), b: position(nodes, edge.b) })
  densest.knots(nodes.size, renumbered)
}

fn position<T: Equal>(items: [T], item: T) -> Int {
  items.find(item) else panic("the extract left out something that it needs")
}
