// Graphs of heavy chains that lie side by side, and are joined by many light edges.
import densest { Edge }

// Rails of nearly equal weight, listed a rung at a time. The seed is from 1 to 2,147,483,646.
pub fn ladder(node_count: Size, rails: Int, rung: Int, seed: Int = 1) -> List<Edge> {
  var edges = List<Edge>(), x = seed
  for a in 0..node_count {
    if a >= rails {
      x = x * 48_271 % 2_147_483_647
      edges.push(Edge { a, b: a - rails, weight: 1_000_000 + x % 100 })
    }

    if a % rails > 0 { edges.push(Edge { a, b: a - 1, weight: rung }) }
  }

  edges
}

// A full grid, listed row by row.
pub fn grid(node_count: Size, width: Int, across: Int, down: Int) -> List<Edge> {
  var edges = List<Edge>()
  for a in 0..node_count {
    if a % width > 0 { edges.push(Edge { a, b: a - 1, weight: across }) }
    if a >= width { edges.push(Edge { a, b: a - width, weight: down }) }
  }

  edges
}
