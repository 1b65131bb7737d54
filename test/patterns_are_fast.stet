// Checks that graphs which nobody chose don't take quadratic time. Each of these takes a few
// seconds at most. To try more of them, raise `seed_count`.
import densest
import tasks
import ../bench/patterns

const node_count = 150_000
const seed_count = 16
const limit = 25s

fn main() -> u8 {
  var code: u8 = 0
  for seed in 0..seed_count {
    edges = patterns.edges(u64(seed), node_count)
    forced: List<Int> = if seed % 3 == 0 { [0, node_count / 3] } else { [] }

    // The limit is on processor time, so a busy machine doesn't use it up.
    tasks.isolated(limits: tasks.Limits { cpu: :total(limit) }, () => {
      _ = densest.layers(node_count, edges, forced)
    }) catch tasks.StopReport(report) {
      Log.line("seed {seed}: {report}")
      code = 1
    }
  }

  code
}
