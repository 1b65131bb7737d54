// Gathers the part of a graph that backs up some chosen nodes.

part proofs/reaching

import ./fraction { Fraction }
import ./input { Edge, Limit, Problem, is_valid }
import ./knot { Knot, are_orderly, is_density, weight_inside }
import ./layer { is_ascending }
import ./partition { are_owners, is_partition, owners }
import ./sums { is_listing, item }

pub data Extract {
  // In ascending order, and never empty.
  nodes: List<Int>,
  // The weight of all the edges among these nodes.
  weight: Int,
  // The weight divided by the number of nodes.
  density: Fraction,
  // The chosen nodes that a limit left out, in ascending order and each once.
  left_out: List<Int> = [],
}

// Whether these nodes have all of the knot and of those that it links to, if they have any of it.
pub spec fn backs_up_knot(knots: [Knot], knot: Knot, nodes: [Int]) -> Bool {
  (every node in knot.nodes { not nodes.has(node) })
    or (has_all(nodes, knot) and every link in knot.links {
      0 <= link.knot < knots.size and has_all(nodes, knots[link.knot])
    })
}

pub spec fn has_all(nodes: [Int], knot: Knot) -> Bool {
  every node in knot.nodes { nodes.has(node) }
}

pub spec fn backs_up(knots: [Knot], chosen: [Int], nodes: [Int]) -> Bool {
  (every node in chosen { nodes.has(node) })
    and every knot in knots { backs_up_knot(knots, knot, nodes) }
}

// Whether nothing backs up the chosen nodes without this one.
pub spec fn is_needed(knots: [Knot], chosen: [Int], node: Int) -> Bool {
  opaque
  every rival: List<Int> { not backs_up(knots, chosen, rival) or rival.has(node) }
}

pub spec fn is_extract(edges: [Edge], knots: [Knot], chosen: [Int], extract: Extract) -> Bool {
  is_ascending(extract.nodes)
    and backs_up(knots, chosen, extract.nodes)
    and (every node in extract.nodes { is_needed(knots, chosen, node) })
    and extract.weight == weight_inside(edges, extract.nodes)
    and is_density(extract.density, extract.weight, extract.nodes)
}

pub fn gather(
  node_count: Size,
  edges: [Edge],
  knots: [Knot],
  chosen: [Int],
  limit: Limit?,
) -> Extract fails Problem {
  proved require chosen.size > 0, is_valid(node_count, edges, chosen)
  proved require is_partition(node_count, knots.map(knot => knot.nodes))
  proved require every knot in knots { knot.nodes.size > 0 and are_orderly(knots.size, knot.links) }
  claim if limit is none { succeeds and is_extract(edges, knots, chosen, result) }
  claim never panics

  knot_of = owners(node_count, knots.map(knot => knot.nodes))
  starts = chosen.map(node => knot_of[node])
  var is_kept = follow_links(knots, starts)
  if limit is some(most) {
    drop_lowest(knots, most, edit is_kept)
    drop_unsupported(knots, edit is_kept)
    if not is_kept.has(true) { fail :limit_too_low(most) }
  }

  var nodes = List<Int>(), weight = 0
  for node, knot in knot_of {
    invariant is_listing(nodes, node, each => is_marked(is_kept, item(knot_of, each)))

    if is_kept[knot] { nodes.push(node) }
  }

  proof kept_nodes_are_right(knots, knot_of, chosen, starts, is_kept, nodes)
  prove nodes.has(chosen[0])

  for done, edge in edges {
    invariant weight == weight_inside(edges[..done], nodes)
    invariant 0 <= weight <= edges[..done].sum(each => each.weight)

    if is_kept[knot_of[edge.a]] and is_kept[knot_of[edge.b]] { weight += edge.weight }
  }

  var left_out = chosen.filter(node => not is_kept[knot_of[node]])
  left_out.sort()
  left_out.dedup()
  Extract { nodes, weight, density: Fraction(weight, nodes.size), left_out }
}

// Returns which knots can be reached by links from those at these positions.
fn follow_links(knots: [Knot], starts: [Int]) -> List<Bool> {
  proved require every knot in knots { are_orderly(knots.size, knot.links) }
  proved require every at in starts { 0 <= at < knots.size }
  claim result.size == knots.size and is_closed(knots, starts, result)
  claim every at, is_in in result { not is_in or is_reachable(knots, starts, at) }
  claim never panics

  var is_reached = List.filled(knots.size, false), pending = copy starts
  while pending.pop() is some(at) {
    // Only reachable knots are met, and each start and each marked knot's link has been met.
    invariant every each, is_in in is_reached { not is_in or is_reachable(knots, starts, each) }
    invariant every each in pending { 0 <= each < knots.size and is_reachable(knots, starts, each) }
    invariant every each in starts { is_marked(is_reached, each) or pending.has(each) }
    invariant every each, knot in knots {
      not is_reached[each]
        or every link in knot.links { is_marked(is_reached, link.knot) or pending.has(link.knot) }
    }

    decreases (is_reached.count(is_in => not is_in), pending.size)

    if is_reached[at] { continue }
    is_reached[at] = true
    pending.append(knots[at].links.map(link => link.knot))
  }

  is_reached
}

// Leaves out knots from the bottom of the ranking until the rest fit. So a knot stays just if it
// fits along with all those above it.
fn drop_lowest(knots: [Knot], limit: Limit, edit is_kept: List<Bool>) {
  var size = 0
  for at, knot in knots {
    if is_kept[at] { size += knot.nodes.size }
    if size > limit { is_kept[at] = false }
  }
}

// Leaves out each knot whose links lead to one that's gone. It would have lost some of its weight,
// and the extract wouldn't stand by itself (rule 11 in NOTES.md).
fn drop_unsupported(knots: [Knot], edit is_kept: List<Bool>) {
  // A link can point either way in the ranking, but always to an earlier layer.
  var order = List<Int>.filled_by(knots.size, at => at)
  order.sort_by_int(at => knots[at].layer)
  for at in order {
    if knots[at].links.any(link => not is_kept[link.knot]) { is_kept[at] = false }
  }
}
