// Checks `knots` and `extract` with hundreds of thousands of knots, links and chosen nodes. Each
// call takes about a second at most, and would take minutes if its time were quadratic in those.
import densest { Edge, Extract, Fraction, Link }
import ./checks { Checks, confirm }

const node_count = 200_000
const limit = 20s

type Case = chain | climbing_chain | one_holds_all | one_hangs_on_all | long_knot | no_edges

fn main() -> u8 {
  var checks = Checks()
  for case in Case.all { checks.run_within(limit, case.name, () => case.run()) }

  checks.exit_code()
}

fn Case.run(self) {
  last = node_count - 1
  match self {
    :chain => try_chain()
    :climbing_chain => try_climbing_chain()
    :one_holds_all => {
      spokes = List.filled_by(last, a => Edge { a, b: last })
      try_counts(spokes + [loop_at(last, 2)], knots: node_count, links: last, extracted: 1)
    }
    :one_hangs_on_all => {
      spokes = List.filled_by(last, a => Edge { a, b: last })
      loops = List.filled_by(last, node => loop_at(node, 2 * node_count + node))
      try_counts(spokes + loops + spokes, knots: node_count, links: last, extracted: node_count)
    }
    // Listed from its far end, a path makes the deepest tree of parents. Then the loops climb it.
    :long_knot => {
      path = List.filled_by(last, at => Edge { a: last - at, b: last - at - 1 })
      loops = List.filled_by(node_count, at => loop_at(last - at, 1))
      try_counts(path + loops, knots: 1, links: 0, extracted: node_count)
    }
    :no_edges => try_counts([], knots: node_count, links: 0, extracted: 1)
  }
}

// Each node is a layer by itself, and hangs on the one before.
fn try_chain() {
  edges = List.filled_by(node_count, a => Edge { a, b: max(0, a - 1), weight: node_count - a })
  knots = densest.knots(node_count, edges)
  confirm(knots.size == node_count, "the number of knots")
  for at, knot in knots {
    weight = node_count - at
    links: List<Link> = if at == 0 { [] } else { [Link { knot: at - 1, weight }] }
    confirm(knot.nodes == [at] and knot.layer == at, "a knot's rank")
    confirm(knot.density == Fraction(weight, 1) and knot.links == links, "a knot's weight")
  }

  start = Extract { nodes: [0, 1, 2], weight: 599_997, density: Fraction(199_999, 1) }
  confirm(densest.extract(node_count, edges, [2]) == start, "node 2's extract")

  nodes = List<Int>.filled_by(node_count, node => node)
  whole = Extract { nodes, weight: 20_000_100_000, density: Fraction(200_001, 2) }
  confirm(densest.extract(node_count, edges, [node_count - 1]) == whole, "the last node's extract")
  confirm(densest.extract(node_count, edges, nodes) == whole, "the extract for all the nodes")

  half = Extract {
    nodes: nodes[..100_000],
    weight: 15_000_050_000,
    density: Fraction(300_001, 2),
    left_out: [node_count - 1],
  }

  confirm(densest.extract(node_count, edges, [node_count - 1], 100_000) == half, "the first half")

  three = Extract { ..start, left_out: nodes[3..] }
  confirm(densest.extract(node_count, edges, nodes, limit: 3) == three, "the limited extract")
}

// The same, but with loops that rank each node after the first above the one that it hangs on. So
// the only knot that a limit can leave out is always near the top of the ranking.
fn try_climbing_chain() {
  var edges: List<Edge> = [loop_at(0, 1_000_000)]
  for a in 1..node_count {
    edges.extend([Edge { a, b: a - 1, weight: 3 * (node_count - a) }, loop_at(a, a)])
  }

  last = node_count - 1
  nodes = List<Int>.filled_by(node_count, node => node)
  most = densest.extract(node_count, edges, [last], limit: last)
  confirm(most.nodes == nodes[..last] and most.left_out == [last], "all but the last node")

  half = Extract {
    nodes: nodes[..100_000],
    weight: 50_000_500_000,
    density: Fraction(500_005, 1),
    left_out: [last],
  }

  confirm(densest.extract(node_count, edges, [last], limit: 100_000) == half, "the first half")
}

fn try_counts(edges: [Edge], knots: Int, links: Int, extracted: Int) {
  found = densest.knots(node_count, edges)
  confirm(found.size == knots, "the number of knots")
  confirm(found.sum(knot => Int(knot.links.size)) == links, "the number of links")

  extract = densest.extract(node_count, edges, [node_count - 1])
  confirm(extract.nodes.size == extracted, "the last node's extract")
}

fn loop_at(node: Int, weight: Int) -> Edge { Edge { a: node, b: node, weight } }
