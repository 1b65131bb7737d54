// What the example tests share.
import densest { Edge, Knot, Layer, Limit }

pub fn edges_of(triples: [(Int, Int, Int)]) -> List<Edge> {
  triples.map(((a, b, weight)) => Edge { a, b, weight })
}

// Node 6 hangs between a heavy path and a triangle. Node 7 has no weight.
pub const bridged = edges_of([
  (0, 1, 20),
  (1, 2, 7),
  (3, 4, 4),
  (4, 5, 4),
  (5, 3, 4),
  (6, 2, 1),
  (2, 6, 1),
  (6, 3, 1),
  (7, 6, 0),
])

pub fn layers_text(layers: [Layer]) -> Text {
  layers.map(layer => "{layer.nodes} at {layer.density}").join(", ")
}

// Each knot's line has its nodes, layer, own weight, own density, links, weight and density.
pub fn knots_text(knots: [Knot]) -> Text {
  knots
    .map(knot => {
      links = knot.links.map(link => "{link.knot}:{link.weight}").join(", ")
      own = "{knot.own_weight} | {knot.own_density}"
      "{knot.nodes} | {knot.layer} | {own} | [{links}] | {knot.weight} | {knot.density}"
    })
    .join("\n")
}

// Makes an extract, and returns its nodes, weight, density and the chosen nodes that were left out.
pub fn extracted(node_count: Size, edges: [Edge], chosen: [Int], limit: Limit? = none) -> Text {
  extract = densest.extract(node_count, edges, chosen, limit)
  "{extract.nodes} | {extract.weight} | {extract.density} | {extract.left_out}"
}

pub fn expect_no_extract(
  node_count: Size,
  edges: [Edge],
  chosen: [Int],
  message: Str,
  limit: Limit? = none,
) {
  expect densest.extract(node_count, edges, chosen, limit) fails problem and "{problem}" == message
}
