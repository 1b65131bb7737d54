// Large graphs of the shapes that are common, or hard for a flow algorithm.
import densest { Edge }
import random
import ./strands

pub type Shape =
  | scattered
  | hubs
  | grid
  | weighted_grid
  | tree
  | deep_tree
  | ribbon
  | path
  | noisy_path
  | rising_path
  | star
  | two_way_path
  | path_with_zeros
  | path_with_shortcuts
  | ladder
  | fan
  | ladder_with_light_rungs
  | grid_with_heavy_columns
  | grid_with_gaps
  | joined_to_recent

// Returns the edges of a graph of `node_count` nodes.
pub fn Shape.edges(self, node_count: Size) -> List<Edge> {
  var rng = random.new(1), edges = List<Edge>()
  width = node_count.isqrt()
  for a in 1..node_count {
    match self {
      :scattered => for _ in 0..5 {
        edges.push(Edge { a, b: rng.below(node_count), weight: 1 + rng.below(1000) })
      }
      // A node that has many edges tends to get more, as in a social network.
      :hubs => for _ in 0..1 + rng.below(9) {
        earlier = rng.choice(edges) else Edge { a: 0, b: 0 }
        edges.push(Edge { a, b: if rng.chance(0.5) { earlier.a } else { earlier.b } })
      }
      :grid | :weighted_grid => {
        heaviest = if self is :grid { 1 } else { 1000 }
        if a % width > 0 {
          edges.push(Edge { a, b: a - 1, weight: 1 + rng.below(heaviest) })
        }

        if a >= width {
          edges.push(Edge { a, b: a - width, weight: 1 + rng.below(heaviest) })
        }
      }
      :tree => edges.push(Edge { a, b: rng.below(a) })
      :deep_tree => edges.push(Edge { a, b: max(0, a - 1 - rng.below(3)) })
      :ribbon => for _ in 0..3 { edges.push(Edge { a, b: max(0, a - 1 - rng.below(9)) }) }
      :noisy_path => edges.push(Edge { a, b: a - 1, weight: nearly_even(edit rng) })
      :path => edges.push(Edge { a, b: a - 1 })
      :rising_path => edges.push(Edge { a, b: a - 1, weight: a })
      :star => edges.push(Edge { a, b: 0 })
      :two_way_path => {
        weight = nearly_even(edit rng)
        edges.extend([Edge { a, b: a - 1, weight }, Edge { a: a - 1, b: a, weight }])
      }
      :path_with_zeros => {
        edges.push(Edge { a, b: a - 1, weight: nearly_even(edit rng) })
        edges.push(Edge { a, b: 0, weight: 0 })
      }
      :path_with_shortcuts => {
        edges.push(Edge { a, b: a - 1, weight: nearly_even(edit rng) })
        edges.push(Edge { a, b: rng.below(node_count) })
      }
      :ladder => {
        if a % 2 == 1 {
          edges.push(Edge { a, b: a - 1, weight: nearly_even(edit rng) })
        }

        if a >= 2 {
          edges.push(Edge { a, b: a - 2, weight: nearly_even(edit rng) })
        }
      }
      :fan => {
        edges.push(Edge { a, b: a - 1, weight: nearly_even(edit rng) })
        if a >= 2 { edges.push(Edge { a, b: 0, weight: nearly_even(edit rng) }) }
      }
      :ladder_with_light_rungs => return strands.ladder(node_count, rails: 3, rung: 1)
      :grid_with_heavy_columns => return strands.grid(node_count, width, across: 1, down: 10)
      :grid_with_gaps => {
        return strands.grid(node_count, width, across: 1, down: 1).filter(_ => not rng.chance(0.01))
      }
      :joined_to_recent => for _ in 0..2 {
        edges.push(Edge { a, b: a - 1 - rng.below(min(a, 60)), weight: nearly_even(edit rng) })
      }
    }
  }

  edges
}

fn nearly_even(edit rng: random.Rng) -> Int { 1_000_000 + rng.below(100) }
