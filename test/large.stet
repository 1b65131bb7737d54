// Divides a large graph of each shape.
import densest
import ../bench/shapes { Shape }

const node_count = 50_000

fn main() -> u8 {
  for shape in Shape.all {
    edges = shape.edges(node_count)
    layers = densest.layers(node_count, edges)
    if layers.sum(layer => layer.weight) != edges.sum(edge => edge.weight) {
      Log.line("{shape.name}: the layers' weights don't add up to the graph's")
      return 1
    }

    if densest.find(node_count, edges) != layers[0] {
      Log.line("{shape.name}: the densest set isn't the first layer")
      return 1
    }
  }

  0
}
