import random
import ./bench/lattices { grid, ladder }

const triangle_with_tail = [
  Edge { a: 0, b: 1, weight: 2 },
  Edge { a: 1, b: 2, weight: 2 },
  Edge { a: 2, b: 0, weight: 2 },
  Edge { a: 2, b: 3 },
]

fn dense_side(candidate: Fraction) -> List<Bool> {
  minimum_cut([0, 0, 0, 0], triangle_with_tail, candidate).is_dense
}

test "the dense side shrinks as the candidate rises, and keeps nodes that just break even" {
  expect dense_side(Fraction(1, 1)) == [true, true, true, true]
  expect dense_side(Fraction(101, 100)) == [true, true, true, false]
  expect dense_side(Fraction(2, 1)) == [true, true, true, false]
  expect dense_side(Fraction(201, 100)) == [false, false, false, false]
}

type Node = Int where 0 <= it < 6
type Small = Int where 0 <= it <= 9

test "the cut is the largest of the best sets" (
  own: [Small; 6],
  links: List<(Node, Node, Small)>,
  numerator: u8,
  denominator: Small,
) {
  candidate = Fraction(numerator, denominator + 1)
  var best_gain = 0, best_set = 0
  for set in 0..64 {
    var gain = 0
    for node, weight in own {
      if has(set, node) { gain += weight * candidate.denominator - candidate.numerator }
    }

    for (a, b, weight) in links {
      if has(set, a) and has(set, b) { gain += weight * candidate.denominator }
    }

    if gain > best_gain { (best_gain, best_set) = (gain, set) }
    if gain == best_gain { best_set |= set }
  }

  edges = links.map(((a, b, weight)) => Edge { a, b, weight })
  cut = minimum_cut(own.map(weight => Int(weight)), edges, candidate)
  expect cut.is_dense == List.filled_by(6, node => has(best_set, node))
}

fn has(set: Int, node: Int) -> Bool { (set >> node) & 1 == 1 }

test "on a forest, the head start leaves nothing to push" (seed: u64) {
  var rng = random.new(seed), edges = List<Edge>()
  var nodes = List<Int>.filled_by(1 + rng.below(300), node => node)
  rng.shuffle(edit nodes)
  reach = [1, 3, nodes.size][rng.below(3)]
  for at in 1..nodes.size {
    if rng.chance(0.05) { continue }
    parent = nodes[at - 1 - rng.below(min(at, reach))]
    edges.push(Edge { a: nodes[at], b: parent, weight: rng.below(100) })
  }

  own_weights = nodes.map(_ => rng.below(20))
  var network = Network(own_weights, edges, Fraction(300 + rng.below(200), 7))
  network.flow_along_forest()
  expect network.start_round().active.is_empty()
}

// Returns a path whose nodes each have 1 too much, except the last, which has room for it all.
fn crowded_path(node_count: Size) -> Network {
  edges = List<Edge>.filled_by(node_count - 1, a => Edge { a, b: a + 1, weight: 2 * node_count })
  var own_weights = List.filled(node_count, 1)
  own_weights[0] += node_count
  own_weights[node_count - 1] = 0
  Network(own_weights, edges, Fraction(2 * node_count, 1))
}

test "a push uses up some of the round's work, though no label changes" {
  var network = crowded_path(10)
  var round = network.start_round()
  (labels, work_left) = (network.labels, round.work_left)
  network.discharge(0, edit round)
  expect network.excess[0] == 0 and network.labels == labels
  expect round.work_left < work_left
}

test "a sweep's order follows wide edges ahead of short routes" {
  edges = [
    Edge { a: 0, b: 3, weight: 2 },
    Edge { a: 0, b: 1, weight: 100 },
    Edge { a: 1, b: 2, weight: 100 },
    Edge { a: 2, b: 3, weight: 100 },
    Edge { a: 0, b: 4, weight: 0 },
  ]

  // Only node 0 has room, and only node 3 has an excess.
  network = Network([0, 0, 0, 98, 100], edges, Fraction(100, 1))
  expect network.widest_first(:excess) == [0, 1, 2, 3]
  expect network.widest_first(:room) == [3, 2, 1, 0]
}

test "one sweep finishes a long path, whichever it carries" {
  var network = crowded_path(1000)
  expect network.sweep(each(Cargo.all))
  expect network.excess.all(excess => excess <= 0)
  expect not network.sweep(:excess) and not network.sweep(:room)
}

test "bits are counted in both halves of an i128" {
  most = i128(u64.max_value())
  expect [i128(0), 1, most, most + 1, i128.max_value()].map(bit_count) == [0, 1, 64, 65, most_bits]
}

fn network_at_own_density(node_count: Size, edges: [Edge]) -> Network {
  weight = edges.sum(edge => edge.weight)
  Network(List.filled(node_count, 0), edges, Fraction(weight, node_count))
}

test "a grid's lighter edges are rungs, and one even part on each leaves nothing to push" {
  (across, down) = each((1, 1000), (1000, 1), (2, 3))
  edges = grid(7 * 11, each(7, 11), across, down)
  var network = network_at_own_density(7 * 11, edges)
  is_rung = network.find_rungs(edges) else panic("the grid has no strands")
  expect network.arcs_from_a.map(at => is_rung[at])
    == edges.map(edge => edge.weight == min(across, down))

  forest = network.forest_of_strands(is_rung)
  network.flow_across_rungs(forest, is_rung)
  network.settle_inward(forest)
  expect network.excess.all(excess => excess == 0)
}

test "a plain forest goes breadth first, and one of strands finishes each strand before the next" {
  // The strands are the columns 0, 2, 4 and 1, 3, 5.
  edges = grid(6, 2, across: 1, down: 10)
  network = network_at_own_density(6, edges)
  is_rung = network.find_rungs(edges) else panic("the grid has no strands")
  expect network.spanning_forest().map(at => network.arcs[at].target) == [2, 1, 4, 3, 5]
  expect network.forest_of_strands(is_rung).map(at => network.arcs[at].target) == [2, 4, 1, 3, 5]
}

test "a path, an even grid and a ladder whose weights only differ by chance have no strands" {
  edges = each(ladder(300, 1, 1), grid(300, 10, 5, 5), ladder(300, 2, 1_000_000))
  expect network_at_own_density(300, edges).find_rungs(edges) is none
}

// Returns whether a ring of light edges is made of strands, once it has these heavy ones too.
fn has_strands(node_count: Size, heavy: [Edge]) -> Bool {
  edges = List<Edge>.filled_by(node_count, a => Edge { a, b: (a + 1) % node_count }) + heavy
  network_at_own_density(node_count, edges).find_rungs(edges) is not none
}

test "heavy couples are strands too" {
  expect has_strands(10, List.filled_by(5, a => Edge { a, b: a + 5, weight: 1000 }))
}

test "a heavy tree is a strand too, if it has 99% of the nodes" {
  (node_count, fewest) = each((100, 99), (199, 198), (200, 198))
  star = List.filled_by(fewest - 1, a => Edge { a: a + 1, b: 0, weight: 1000 })
  expect has_strands(node_count, star)
  expect not has_strands(node_count, star[1..])
}
