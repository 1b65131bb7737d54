// Checks ladders with light rungs and grids that are heavier one way, in each of the four calls.
// Each call takes a second or two, and with only a spanning forest for a head start, up to minutes.
import densest { Edge, Fraction }
import ../bench/lattices { grid, ladder }
import ./checks { Checks, Mistake }

const limit = 15s

type Call = find | layers | knots | extract

fn main() -> u8 {
  var checks = Checks()
  try_all(edit checks, 240_000, ladder(240_000, 3, 1), 240_000, Fraction(240_009_024_881, 240_000))
  try_all(edit checks, 240_000, ladder(240_000, 2, 1), 240_000, Fraction(30_001_248_119, 30_000))
  try_all(edit checks, 480_000, ladder(480_000, 2, 1), 479_979, Fraction(480_001_006_285, 479_979))
  try_all(edit checks, 900_000, grid(900_000, 300, 1, 1000), 900_000, Fraction(300_199, 300))
  try_all(edit checks, 1_000_000, grid(1_000_000, 1000, 1, 10), 1_000_000, Fraction(10_989, 1000))
  try_all(edit checks, 200_000, grid(200_000, 100, 1, 1000), 200_000, Fraction(100_049, 100))
  checks.exit_code()
}

// Checks that each call is quick to find a densest set of this size and density.
fn try_all(edit checks: Checks, node_count: Size, edges: [Edge], size: Int, density: Fraction) {
  for call in Call.all {
    checks.run_within(limit, "{call.name}, for {size} nodes at {density}", () => {
      found = call.densest_set(node_count, edges)
      if found != (size, density) {
        fail Mistake { description: "it gave {found.0} nodes at {found.1}" }
      }
    })
  }
}

// In these graphs, the densest set is also the top knot and the middle node's extract.
fn Call.densest_set(self, node_count: Size, edges: [Edge]) -> (Int, Fraction) {
  match self {
    :find => {
      best = densest.find(node_count, edges)
      (best.nodes.size, best.density)
    }
    :layers => {
      first = densest.layers(node_count, edges)[0]
      (first.nodes.size, first.density)
    }
    :knots => {
      top = densest.knots(node_count, edges)[0]
      (top.nodes.size, top.density)
    }
    :extract => {
      extract = densest.extract(node_count, edges, [node_count / 2])
      (extract.nodes.size, extract.density)
    }
  }
}
