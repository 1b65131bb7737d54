import densest { Edge }
import random
import ../bench/lattices { lattice }
import ./model

fn expect_agreement(node_count: Size, edges: [Edge], forced: [Int] = []) {
  expected = model.layers(node_count, edges, forced)
  expect densest.layers(node_count, edges, forced) == expected
  expect densest.find(node_count, edges, forced) == expected[0]
  expect densest.knots(node_count, edges, forced) == model.knots(node_count, edges, forced)

  // An extract has no forced nodes, so they serve as a choice.
  chosen = forced + [node_count - 1]
  expect densest.extract(node_count, edges, chosen) == model.extract(node_count, edges, chosen)
}

fn expect_limits_to_agree(node_count: Size, edges: [Edge], chosen: [Int]) {
  for limit in 0..=node_count {
    if model.extract(node_count, edges, chosen, limit) is some(expected) {
      expect densest.extract(node_count, edges, chosen, limit) == expected
    } else {
      expect densest.extract(node_count, edges, chosen, limit) fails :limit_too_low(given)
        and given == limit
    }
  }
}

test "every simple graph of five nodes" {
  for chosen in 0..1 << 10 {
    var edges = List<Edge>(), bits = chosen
    for a in 0..5 {
      for b in 0..a {
        if bits & 1 == 1 { edges.push(Edge { a, b }) }
        bits >>= 1
      }
    }

    expect_agreement(5, edges)
    expect_agreement(5, edges, [2])
    expect_agreement(5, edges, [4, 0])
    expect_limits_to_agree(5, edges, [4, 0, 2])
  }
}

// Light weights make ties, and the heaviest overflow an Int once they're scaled.
test "random graphs with loops and repeated edges" (seed: u64) {
  var rng = random.new(seed)
  for heaviest in [1, 3, 1000, Int.max_value() / 20] {
    node_count = 1 + rng.below(9)
    edges = List.filled_by(rng.below(21), _ => {
      Edge { a: rng.below(node_count), b: rng.below(node_count), weight: rng.below(heaviest + 1) }
    })

    expect_agreement(node_count, edges)
    forced = List.filled_by(1 + rng.below(4), _ => rng.below(node_count))
    expect_agreement(node_count, edges, forced)
    expect_limits_to_agree(node_count, edges, chosen: forced)
  }
}

// Weights that fall toward the leaves make many layers, and the loops rank them in another order.
test "every limit, on random trees whose links often point down the ranking" (seed: u64) {
  var rng = random.new(seed), edges: List<Edge> = [Edge { a: 0, b: 0, weight: 30 }]
  for a in 1..8 {
    edges.push(Edge { a, b: rng.below(a), weight: if rng.chance(0.2) { 0 } else { 3 * (8 - a) } })
    edges.push(Edge { a, b: a, weight: rng.below(8) })
  }

  expect_limits_to_agree(8, edges, List.filled_by(1 + rng.below(6), _ => rng.below(8)))
}

// The rungs differ, and some weigh nothing, so they can't all take an even part.
test "random ladders and grids of heavy chains" (seed: u64) {
  var rng = random.new(seed)
  (width, light) = (2 + rng.below(3), [1, 10, Int.max_value() / 100][rng.below(3)])
  var edges = lattice(9, width, [:down, :across], direction => {
    if direction is :down { 6 * light + rng.below(2 * light) } else { rng.below(light + 1) }
  })

  rng.shuffle(edit edges)
  expect_agreement(9, edges, List.filled_by(rng.below(3), _ => rng.below(9)))
}
