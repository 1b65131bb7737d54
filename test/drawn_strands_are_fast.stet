// Checks that ladders with light rungs and grids that are heavier one way are quick, whatever their
// sizes and weights, and however they're listed. Each of these takes a few seconds at most. To try
// more of them, raise `seed_count`.
import densest { Edge }
import random
import ../bench/lattices { grid, ladder }
import ../bench/scrambling { scramble }
import ./checks { Checks }

const ladder_size = 360_000
const grid_size = 900_000
const seed_count = 24
const limit = 15s

type Listing = as_made | reversed | shuffled | renumbered

fn main() -> u8 {
  var checks = Checks()
  for seed in 0..seed_count {
    var rng = random.new(u64(seed))
    (node_count, made) = if seed % 2 == 0 {
      (ladder_size, draw_ladder(edit rng))
    } else {
      (grid_size, draw_grid(edit rng))
    }

    edges = Listing.all[seed / 2 % 4].apply(node_count, made, edit rng)
    forced: List<Int> = if seed % 3 == 2 { [0, node_count / 3] } else { [] }
    checks.run_within(limit, "seed {seed}", () => { _ = densest.layers(node_count, edges, forced) })
  }

  checks.exit_code()
}

fn draw_ladder(edit rng: random.Rng) -> List<Edge> {
  ladder(ladder_size, 2 + rng.below(3), [1, 10][rng.below(2)], 1 + rng.below(1_000_000_000))
}

fn draw_grid(edit rng: random.Rng) -> List<Edge> {
  width = [100, 300, 600, 1000, 1500, 3000][rng.below(6)]
  light = [1, 1, 2, 1000][rng.below(4)]
  heavy = light + [1, 9, 999, 1_000_000][rng.below(4)]
  (across, down) = if rng.chance(0.5) { (light, heavy) } else { (heavy, light) }
  grid(grid_size, width, across, down)
}

fn Listing.apply(
  self,
  node_count: Size,
  take edges: List<Edge>,
  edit rng: random.Rng,
) -> List<Edge> {
  match self {
    :as_made => {}
    :reversed => edges.reverse()
    :shuffled => rng.shuffle(edit edges)
    :renumbered => _ = scramble(node_count, edit edges, edit rng)
  }

  edges
}
