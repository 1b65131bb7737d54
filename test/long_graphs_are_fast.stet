// Checks that long graphs with cycles don't take quadratic time. Each of these takes a few seconds
// at most, and without the flow's sweeps, most take minutes.
import densest
import tasks
import ../bench/shapes { Shape }

const node_count = 200_000
const limit = 20s

fn main() -> u8 {
  var code: u8 = 0
  for shape in [Shape.two_way_path, :path_with_zeros, :path_with_shortcuts, :ladder, :fan] {
    edges = shape.edges(node_count)

    // The limit is on processor time, so a busy machine doesn't use it up.
    tasks.isolated(limits: tasks.Limits { cpu: :total(limit) }, () => {
      _ = densest.layers(node_count, edges)
    }) catch tasks.StopReport(report) {
      Log.line("{shape.name}: {report}")
      code = 1
    }
  }

  code
}
