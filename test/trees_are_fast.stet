// Checks that paths and trees don't take quadratic time. Each of these takes about a second at
// most, and with push-relabel alone, the slowest takes minutes.
import densest
import ../bench/shapes { Shape }
import ./checks { Checks }

const node_count = 500_000
const limit = 10s

fn main() -> u8 {
  var checks = Checks()
  for shape in [Shape.path, :noisy_path, :rising_path, :tree, :deep_tree, :star] {
    edges = shape.edges(node_count)
    for forced in [List<Int>(), [0, node_count / 3]] {
      checks.run_within(limit, "{shape.name}, with {forced.size} forced nodes", () => {
        _ = densest.find(node_count, edges, forced)
        _ = densest.layers(node_count, edges, forced)
      })
    }
  }

  checks.exit_code()
}
