// Checks that graphs which nobody chose don't take quadratic time. Each of these takes a few
// seconds at most. To try more of them, raise `seed_count`.
import densest
import ../bench/patterns
import ./checks { Checks }

const node_count = 150_000
const seed_count = 16
const limit = 25s

fn main() -> u8 {
  var checks = Checks()
  for seed in 0..seed_count {
    edges = patterns.edges(u64(seed), node_count)
    forced: List<Int> = if seed % 3 == 0 { [0, node_count / 3] } else { [] }
    checks.run_within(limit, "seed {seed}", () => { _ = densest.layers(node_count, edges, forced) })
  }

  checks.exit_code()
}
