// Large graphs that repeat a small, random pattern. Their density is nearly even, so a flow has to
// carry weight a long way, whatever the pattern is.
import densest { Edge }
import random
import ./scrambling { scramble }

// Which node an edge goes to. A hub is the first node of its part of the graph.
type Reach = back(Int) | within(Int) | hub(parts: Int) | anywhere

// Every node whose number is a multiple of `period` gets an edge.
data Rule { period: Int, reach: Reach, weight: Int, noise: Int }

// Returns the edges of a graph of `node_count` nodes. Half are numbered and listed in no order.
pub fn edges(seed: u64, node_count: Size) -> List<Edge> {
  var rng = random.new(seed), edges = List<Edge>()
  spine = Rule { period: 1, reach: :within(1 + rng.below(3)), weight: 1_000_000, noise: 100 }
  rules = [spine] + List.filled_by(1 + rng.below(3), _ => draw_rule(edit rng))
  noise_factor = rng.below(2)
  for a in 1..node_count {
    for rule in rules {
      if a % rule.period != 0 { continue }
      b = match rule.reach {
        :back(steps) => max(0, a - steps)
        :within(steps) => max(0, a - 1 - rng.below(steps))
        :hub(parts) => a - a % node_count.ceil_div(parts)
        :anywhere => rng.below(node_count)
      }

      edges.push(Edge { a, b, weight: rule.weight + noise_factor * rng.below(rule.noise + 1) })
    }
  }

  if not rng.chance(0.5) { _ = scramble(node_count, edit edges, edit rng) }
  edges
}

fn draw_rule(edit rng: random.Rng) -> Rule {
  reach: Reach = match rng.below(6) {
    0 | 1 => :back(1 + rng.below(4))
    2 | 3 => :within(2 + rng.below(12))
    4 => :hub([1, 3, 300][rng.below(3)])
    else => :anywhere
  }

  weight = [0, 1, 1000, 1_000_000, 1_000_000][rng.below(5)]
  Rule { period: [1, 1, 1, 2, 3, 100][rng.below(6)], reach, weight, noise: weight / 10_000 }
}
