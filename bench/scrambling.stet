// Hides the order in which a graph was made.
import densest { Edge }
import random

// Renumbers the nodes and shuffles the edges, both at random. Returns each node's new number.
pub fn scramble(node_count: Size, edit edges: List<Edge>, edit rng: random.Rng) -> List<Int> {
  var renamed = List<Int>.filled_by(node_count, node => node)
  rng.shuffle(edit renamed)
  rng.shuffle(edit edges)
  for edit edge in edges { (edge.a, edge.b) = (renamed[edge.a], renamed[edge.b]) }

  renamed
}
