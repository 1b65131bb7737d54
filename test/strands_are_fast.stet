// Checks ladders with light rungs and grids that are heavier one way, in each of the four calls.
// Each call takes a second or two, and with only a spanning forest for a head start, up to minutes.
import densest { Edge, Fraction }
import tasks
import ../bench/strands { grid, ladder }

const limit = 15s

type Call = find | layers | knots | extract

fn main() -> u8 {
  passed = [
    is_found(240_000, ladder(240_000, 3, 1), 240_000, Fraction(240_009_024_881, 240_000)),
    is_found(240_000, ladder(240_000, 2, 1), 240_000, Fraction(30_001_248_119, 30_000)),
    is_found(480_000, ladder(480_000, 2, 1), 479_979, Fraction(480_001_006_285, 479_979)),
    is_found(900_000, grid(900_000, 300, 1, 1000), 900_000, Fraction(300_199, 300)),
    is_found(1_000_000, grid(1_000_000, 1000, 1, 10), 1_000_000, Fraction(10_989, 1000)),
    is_found(200_000, grid(200_000, 100, 1, 1000), 200_000, Fraction(100_049, 100)),
  ]

  if passed.has(false) { 1 } else { 0 }
}

// Whether each call is quick to find a densest set of this size and density.
fn is_found(node_count: Size, edges: [Edge], size: Int, density: Fraction) -> Bool {
  for call in Call.all {
    // The limit is on processor time, so a busy machine doesn't use it up.
    found = tasks.isolated(limits: tasks.Limits { cpu: :total(limit) }, () => {
      call.densest_set(node_count, edges)
    }) catch tasks.StopReport(report) {
      Log.line("{call.name}, for a density of {density}: {report}")
      return false
    }

    if found != (size, density) {
      Log.line("{call.name} gave {found.0} nodes at {found.1}, and not {size} at {density}")
      return false
    }
  }

  true
}

// In these graphs, the densest set is also the top knot and the middle node's extract.
fn Call.densest_set(self, node_count: Size, edges: [Edge]) -> (Int, Fraction) {
  match self {
    :find => {
      best = densest.find(node_count, edges)
      (best.nodes.size, best.density)
    }
    :layers => {
      first = densest.layers(node_count, edges)[0]
      (first.nodes.size, first.density)
    }
    :knots => {
      top = densest.knots(node_count, edges)[0]
      (top.nodes.size, top.density)
    }
    :extract => {
      extract = densest.extract(node_count, edges, [node_count / 2])
      (extract.nodes.size, extract.density)
    }
  }
}
