// The spec, followed word for word by trying every set. It calls none of the package's functions.
// A set has a bit for each node.
import densest { Edge, Extract, Fraction, Knot, Layer, Link }

pub fn layers(node_count: Size, edges: [Edge], forced: [Int]) -> List<Layer> {
  everything = (1 << node_count) - 1
  var found = List<Layer>(), taken = 0
  while taken != everything {
    var union = 0, best_weight = -1, best_size = 1
    for set in 1..=everything {
      if set & taken != 0 or not forced.all(node => has(taken | set, node)) { continue }
      (weight, size) = (added_weight(edges, taken, set), members(node_count, set).size)
      lead = i128(weight) * best_size - i128(best_weight) * size
      if lead > 0 { (union, best_weight, best_size) = (set, weight, size) }
      if lead == 0 { union |= set }
    }

    nodes = members(node_count, union)
    weight = added_weight(edges, taken, union)
    found.push(Layer { nodes, weight, density: lowest_terms(weight, nodes.size) })
    taken |= union
  }

  found
}

pub fn knots(node_count: Size, edges: [Edge], forced: [Int]) -> List<Knot> {
  var sets = List<(Int, Int)>()
  for at, layer in layers(node_count, edges, forced) {
    for node in layer.nodes {
      _ = sets.push_unique((reached(edges, layer.nodes, node), at))
    }
  }

  // Every size divides this, so densities can be compared as whole numbers.
  var scale: i128 = 1
  for size in 1..=node_count { scale *= size }
  sets.sort_by(((set, layer)) => {
    nodes = members(node_count, set)
    (-scale / nodes.size * weight_inside(edges, set), layer, nodes[0])
  })

  sets.map(((set, layer)) => {
    var links = List<Link>()
    for knot, (other, other_layer) in sets {
      shared = added_weight(edges, other, set) - weight_inside(edges, set)
      if other_layer < layer and shared > 0 { links.push(Link { knot, weight: shared }) }
    }

    (nodes, own_weight) = (members(node_count, set), weight_inside(edges, set))
    weight = own_weight + links.sum(link => link.weight)
    own_density = lowest_terms(own_weight, nodes.size)
    density = lowest_terms(weight, nodes.size)
    Knot { nodes, layer, own_weight, own_density, links, weight, density }
  })
}

// Returns none if the limit leaves nothing.
pub fn extract(node_count: Size, edges: [Edge], chosen: [Int], limit: Int? = none) -> Extract? {
  all = knots(node_count, edges, [])
  var set = 0
  for knot in all {
    if chosen.any(node => knot.nodes.has(node)) { set |= with_linked(all, knot) }
  }

  if limit is some(most) { set = trim(node_count, all, set, most) }
  if set == 0 { return none }

  (nodes, weight) = (members(node_count, set), weight_inside(edges, set))
  left_out = members(node_count, ~set).filter(node => chosen.has(node))
  Extract { nodes, weight, density: lowest_terms(weight, nodes.size), left_out }
}

fn trim(node_count: Size, all: [Knot], whole: Int, limit: Int) -> Int {
  var set = whole
  while members(node_count, set).size > limit {
    remaining = all.filter(knot => set_of(knot) & set != 0)
    linked = remaining.flat_map(knot => knot.links.map(link => all[link.knot]))
    lowest = remaining.last_where(knot => not linked.has(knot)) else panic("the links form a cycle")
    set &= ~set_of(lowest)
  }

  set
}

fn set_of(knot: Knot) -> Int { knot.nodes.sum(node => 1 << node) }

fn with_linked(all: [Knot], knot: Knot) -> Int {
  var set = set_of(knot)
  for link in knot.links { set |= with_linked(all, all[link.knot]) }

  set
}

// Where paths of positive weight lead from `start`, without leaving its layer.
fn reached(edges: [Edge], layer: [Int], start: Int) -> Int {
  var set = 1 << start
  for _ in layer {
    for edge in edges {
      if edge.weight == 0 or not layer.has(edge.a) or not layer.has(edge.b) { continue }
      if has(set, edge.a) or has(set, edge.b) { set |= (1 << edge.a) | (1 << edge.b) }
    }
  }

  set
}

fn has(set: Int, node: Int) -> Bool { (set >> node) & 1 == 1 }

fn members(node_count: Size, set: Int) -> List<Int> {
  List<Int>.filled_by(node_count, node => node).filter(node => has(set, node))
}

fn weight_inside(edges: [Edge], set: Int) -> Int {
  edges.sum(edge => if has(set, edge.a) and has(set, edge.b) { edge.weight } else { 0 })
}

fn added_weight(edges: [Edge], taken: Int, set: Int) -> Int {
  weight_inside(edges, taken | set) - weight_inside(edges, taken)
}

fn lowest_terms(weight: Int, size: Int) -> Fraction {
  var divisor = size
  while weight % divisor != 0 or size % divisor != 0 { divisor -= 1 }
  Fraction { numerator: weight / divisor, denominator: size / divisor }
}
