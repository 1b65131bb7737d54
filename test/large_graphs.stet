// Divides a large graph of each shape, also with weights that add up to the limit. The package
// checks that each answer is the densest. Each choice of forced nodes has its own script, which
// keeps a script under a minute.
import densest { Edge, Layer }
import ../bench/shapes { Shape }
import ./checks { Checks, Mistake }

pub const node_count = 50_000

// Returns the script's exit code.
pub fn try_shapes(forced: [Int]) -> u8 {
  var checks = Checks()
  for shape in Shape.all {
    checks.run(shape.name, () => try_weights(shape.edges(node_count), forced))
  }

  checks.exit_code()
}

fn try_weights(edges: [Edge], forced: [Int]) {
  light = divide(edges, forced)
  compare_with_find(edges, forced, light[0])

  total = edges.sum(edge => edge.weight)
  factor = Int.max_value() / total
  var heavy = edges.map(edge => Edge { ..edge, weight: edge.weight * factor })
  expected = light.map(layer => (layer.nodes, layer.weight * factor))
  if divide(heavy, forced).map(layer => (layer.nodes, layer.weight)) != expected {
    fail Mistake { description: "multiplying every weight changed the layers" }
  }

  // This makes the total exactly the limit, and breaks some ties by a tiny margin.
  heavy[0].weight += Int.max_value() % total
  compare_with_find(heavy, forced, divide(heavy, forced)[0])
}

fn divide(edges: [Edge], forced: [Int]) -> List<Layer> {
  layers = densest.layers(node_count, edges, forced)
  if layers.sum(layer => layer.weight) != edges.sum(edge => edge.weight) {
    fail Mistake { description: "the layers' weights don't add up to the graph's" }
  }

  layers
}

fn compare_with_find(edges: [Edge], forced: [Int], first: Layer) {
  if densest.find(node_count, edges, forced) != first {
    fail Mistake { description: "the densest set isn't the first layer" }
  }
}
