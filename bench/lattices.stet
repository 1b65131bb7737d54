// Grids and ladders. A ladder is a narrow grid, whose rails run down and whose rungs go across.
import densest { Edge }

pub type Direction = across | down

// Numbers the nodes row by row, and joins each to the one before it in its row and in its column.
// `order` says which of a node's two edges is listed, and weighed, first.
pub fn lattice(
  node_count: Size,
  width: Int,
  order: [Direction; 2],
  weight: fn(Direction) -> Int,
) -> List<Edge> {
  var edges = List<Edge>()
  for a in 0..node_count {
    for direction in order {
      (has_neighbor, b) = match direction {
        :across => (a % width > 0, a - 1)
        :down => (a >= width, a - width)
      }

      if has_neighbor { edges.push(Edge { a, b, weight: weight(direction) }) }
    }
  }

  edges
}

// A full grid, with one weight across and another down.
pub fn grid(node_count: Size, width: Int, across: Int, down: Int) -> List<Edge> {
  lattice(node_count, width, [:across, :down], direction => {
    if direction is :across { across } else { down }
  })
}

// Rails of nearly equal weight, listed a rung at a time. The seed is from 1 to 2,147,483,646.
pub fn ladder(node_count: Size, rails: Int, rung: Int, seed: Int = 1) -> List<Edge> {
  var x = seed
  lattice(node_count, rails, [:down, :across], direction => {
    if direction is :across { return rung }
    x = x * 48_271 % 2_147_483_647
    1_000_000 + x % 100
  })
}
