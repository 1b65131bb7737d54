// Large graphs of the shapes that are common, or hard for a flow algorithm.
import densest { Edge }
import random
import ./lattices { grid, ladder, lattice }

pub type Shape =
  | scattered
  | hubs
  | grid
  | weighted_grid
  | tree
  | deep_tree
  | ribbon
  | path
  | noisy_path
  | rising_path
  | star
  | two_way_path
  | path_with_zeros
  | path_with_shortcuts
  | ladder
  | fan
  | ladder_with_light_rungs
  | grid_with_heavy_columns
  | grid_with_gaps
  | joined_to_recent

// Returns the edges of a graph of `node_count` nodes.
pub fn Shape.edges(self, node_count: Size) -> List<Edge> {
  var rng = random.new(1)
  width = node_count.isqrt()
  match self {
    :scattered => grown(node_count, a => List.filled_by(5, _ => {
      Edge { a, b: rng.below(node_count), weight: 1 + rng.below(1000) }
    }))
    :hubs => with_hubs(node_count, edit rng)
    :grid => grid(node_count, width, across: 1, down: 1)
    :weighted_grid => lattice(node_count, width, [:across, :down], _ => 1 + rng.below(1000))
    :tree => grown(node_count, a => [Edge { a, b: rng.below(a) }])
    :deep_tree => grown(node_count, a => [Edge { a, b: max(0, a - 1 - rng.below(3)) }])
    :ribbon => grown(node_count, a => List.filled_by(3, _ => {
      Edge { a, b: max(0, a - 1 - rng.below(9)) }
    }))
    :path => grown(node_count, a => [Edge { a, b: a - 1 }])
    :noisy_path => grown(node_count, a => [noisy_step(a, edit rng)])
    :rising_path => grown(node_count, a => [Edge { a, b: a - 1, weight: a }])
    :star => grown(node_count, a => [Edge { a, b: 0 }])
    :two_way_path => grown(node_count, a => {
      step = noisy_step(a, edit rng)
      [step, Edge { ..step, a: step.b, b: step.a }]
    })
    :path_with_zeros =>
      grown(node_count, a => { [noisy_step(a, edit rng), Edge { a, b: 0, weight: 0 }] })
    :path_with_shortcuts => grown(node_count, a => {
      [noisy_step(a, edit rng), Edge { a, b: rng.below(node_count) }]
    })
    :ladder => lattice(node_count, 2, [:across, :down], _ => nearly_even(edit rng))
    :fan => grown(node_count, a => {
      step = noisy_step(a, edit rng)
      if a == 1 { [step] } else { [step, Edge { a, b: 0, weight: nearly_even(edit rng) }] }
    })
    :ladder_with_light_rungs => ladder(node_count, rails: 3, rung: 1)
    :grid_with_heavy_columns => grid(node_count, width, across: 1, down: 10)
    :grid_with_gaps => grid(node_count, width, across: 1, down: 1).filter(_ => not rng.chance(0.01))
    :joined_to_recent => grown(node_count, a => List.filled_by(2, _ => {
      Edge { a, b: a - 1 - rng.below(min(a, 60)), weight: nearly_even(edit rng) }
    }))
  }
}

// Lists the edges that each node after the first brings with it.
fn grown(node_count: Size, edges_of: fn(Int) -> List<Edge>) -> List<Edge> {
  var edges = List<Edge>()
  for node in 1..node_count { edges.append(edges_of(node)) }

  edges
}

// A node that has many edges tends to get more, as in a social network.
fn with_hubs(node_count: Size, edit rng: random.Rng) -> List<Edge> {
  var edges = List<Edge>()
  for a in 1..node_count {
    for _ in 0..1 + rng.below(9) {
      earlier = rng.choice(edges) else Edge { a: 0, b: 0 }
      edges.push(Edge { a, b: if rng.chance(0.5) { earlier.a } else { earlier.b } })
    }
  }

  edges
}

// Joins a node to the one before it.
fn noisy_step(a: Int, edit rng: random.Rng) -> Edge {
  Edge { a, b: a - 1, weight: nearly_even(edit rng) }
}

fn nearly_even(edit rng: random.Rng) -> Int { 1_000_000 + rng.below(100) }
