// Checks that long graphs with cycles don't take quadratic time. Each of these takes a few seconds
// at most, and without the flow's sweeps, most take minutes.
import densest
import ../bench/shapes { Shape }
import ./checks { Checks }

const node_count = 200_000
const limit = 20s

fn main() -> u8 {
  var checks = Checks()
  for shape in [Shape.two_way_path, :path_with_zeros, :path_with_shortcuts, :ladder, :fan] {
    edges = shape.edges(node_count)
    checks.run_within(limit, shape.name, () => { _ = densest.layers(node_count, edges) })
  }

  checks.exit_code()
}
