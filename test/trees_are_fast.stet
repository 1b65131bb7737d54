// Checks that paths and trees don't take quadratic time. Each of these takes about a second at
// most, and with push-relabel alone, the slowest takes minutes.
import densest
import tasks
import ../bench/shapes { Shape }

const node_count = 500_000
const limit = 10s

fn main() -> u8 {
  for shape in [Shape.path, :noisy_path, :rising_path, :tree, :deep_tree, :star] {
    edges = shape.edges(node_count)
    for forced in [List<Int>(), [0, node_count / 3]] {
      // The limit is on processor time, so a busy machine doesn't use it up.
      tasks.isolated(limits: tasks.Limits { cpu: :total(limit) }, () => {
        _ = densest.find(node_count, edges, forced)
        _ = densest.layers(node_count, edges, forced)
      }) catch tasks.StopReport(report) {
        Log.line("{shape.name}, with {forced.size} forced nodes: {report}")
        return 1
      }
    }
  }

  0
}
