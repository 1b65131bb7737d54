// Gathers the part of a graph that backs up some chosen nodes.

part proofs/cutting, proofs/reaching, proofs/trimming

import ./fraction { Fraction, one_lowest_form }
import ./input { Edge, Limit, Problem, is_valid }
import ./knot { Knot, Link, are_orderly, is_density, roots_rank_first, weight_inside }
import ./layer { is_ascending }
import ./partition { are_owners, is_partition, owners }
import ./sums { filter_is_listing, is_listing, item, listing_is_counted, one_ascending_order }

pub data Extract {
  // In ascending order, and never empty.
  nodes: List<Int>,
  // The weight of all the edges among these nodes.
  weight: Int,
  // The weight divided by the number of nodes.
  density: Fraction,
  // The chosen nodes that a limit left out, in ascending order and each once.
  left_out: List<Int> = [],
}

// Whether these nodes have all of the knot and of those that it links to, if they have any of it.
pub spec fn backs_up_knot(knots: [Knot], knot: Knot, nodes: [Int]) -> Bool {
  (every node in knot.nodes { not nodes.has(node) })
    or (has_all(nodes, knot) and has_linked(knots, knot, nodes))
}

pub spec fn has_linked(knots: [Knot], knot: Knot, nodes: [Int]) -> Bool {
  every link in knot.links {
    0 <= link.knot < knots.size and has_all(nodes, knots[link.knot])
  }
}

pub spec fn has_all(nodes: [Int], knot: Knot) -> Bool {
  every node in knot.nodes { nodes.has(node) }
}

pub spec fn backs_up(knots: [Knot], chosen: [Int], nodes: [Int]) -> Bool {
  (every node in chosen { nodes.has(node) })
    and every knot in knots { backs_up_knot(knots, knot, nodes) }
}

// Whether nothing backs up the chosen nodes without this one.
pub spec fn is_needed(knots: [Knot], chosen: [Int], node: Int) -> Bool {
  opaque
  every rival: List<Int> { not backs_up(knots, chosen, rival) or rival.has(node) }
}

// How many of the nodes in the first `count` knots are needed.
pub spec fn needed_size(knots: [Knot], chosen: [Int], count: Int) -> Int {
  decreases max(count, 0)

  if not 0 < count <= knots.size { return 0 }
  needed_size(knots, chosen, count - 1)
    + knots[count - 1].nodes.count(node => is_needed(knots, chosen, node))
}

pub spec fn fits(size: Int, limit: Limit?) -> Bool {
  if limit is some(most) { size <= most } else { true }
}

// A set of knots is a list of marks, one for each position in the ranking.
spec fn is_marked(marks: [Bool], at: Int) -> Bool { 0 <= at < marks.size and marks[at] }

// How many nodes the marked knots have, among the first `count`.
spec fn marked_size(knots: [Knot], marks: [Bool], count: Int) -> Int {
  decreases max(count, 0)
  claim result >= 0

  if not 0 < count <= knots.size { return 0 }
  marked_size(knots, marks, count - 1)
    + if is_marked(marks, count - 1) { knots[count - 1].nodes.size } else { 0 }
}

// Whether the knot at `holder` is marked, and links to the one at `at`.
spec fn holds(knots: [Knot], marks: [Bool], holder: Int, at: Int) -> Bool {
  holder < knots.size
    and is_marked(marks, holder)
    and any link in knots[holder].links { link.knot == at }
}

spec fn is_free(knots: [Knot], marks: [Bool], at: Int) -> Bool {
  is_marked(marks, at) and every holder in 0..knots.size { not holds(knots, marks, holder, at) }
}

// The position of the lowest-ranked free knot among the first `count`, or -1 if there's none.
spec fn lowest_free(knots: [Knot], marks: [Bool], count: Int) -> Int {
  decreases max(count, 0)
  claim result == -1 or (result < count and is_free(knots, marks, result))
  claim every at in result + 1..count { not is_free(knots, marks, at) }

  if count <= 0 { return -1 }
  if is_free(knots, marks, count - 1) { count - 1 } else { lowest_free(knots, marks, count - 1) }
}

// The rule for a limit: while the knots are over it, the lowest-ranked free one is left out.
spec fn trimmed(knots: [Knot], marks: [Bool], limit: Int) -> [Bool] {
  decreases marks.count(is_in => is_in)
  claim result.size == marks.size

  lowest = lowest_free(knots, marks, knots.size)
  if marked_size(knots, marks, knots.size) <= limit or lowest < 0 { return marks }
  trimmed(knots, marks.with_item_at(lowest, false), limit)
}

spec fn needed_knots(knots: [Knot], chosen: [Int]) -> [Bool] {
  knots.map(knot => every node in knot.nodes { is_needed(knots, chosen, node) })
}

// Whether these nodes have just the knots that the rule leaves.
pub spec fn is_trimmed(knots: [Knot], chosen: [Int], limit: Int, nodes: [Int]) -> Bool {
  opaque
  kept = trimmed(knots, needed_knots(knots, chosen), limit)
  every at, knot in knots { has_all(nodes, knot) == is_marked(kept, at) }
}

// Whether there's room for the highest-ranked of the knots that are needed.
pub spec fn leaves_something(knots: [Knot], chosen: [Int], limit: Limit?) -> Bool {
  most = limit else return true
  any count in 1..=knots.size { 0 < needed_size(knots, chosen, count) <= most }
}

// Whether an extract that's been cut down lacks a knot that could stand in it, but has no room.
pub spec fn uses_its_room(knots: [Knot], chosen: [Int], limit: Limit?, nodes: [Int]) -> Bool {
  opaque
  fits(needed_size(knots, chosen, knots.size), limit) or any knot in knots {
    (every node in knot.nodes { is_needed(knots, chosen, node) and not nodes.has(node) })
      and has_linked(knots, knot, nodes)
      and not fits(nodes.size + knot.nodes.size, limit)
  }
}

pub spec fn lists_left_out(chosen: [Int], nodes: [Int], left_out: [Int]) -> Bool {
  is_ascending(left_out)
    and (every node in left_out { chosen.has(node) })
    and every node in chosen { left_out.has(node) != nodes.has(node) }
}

pub spec fn has_right_nodes(knots: [Knot], chosen: [Int], limit: Limit?, nodes: [Int]) -> Bool {
  full_size = needed_size(knots, chosen, knots.size)
  (every knot in knots { backs_up_knot(knots, knot, nodes) })
    and (every node in nodes { is_needed(knots, chosen, node) })
    and (every node in nodes {
      any knot in knots { knot.nodes.has(node) }
    })
    and (not fits(full_size, limit) or (backs_up(knots, chosen, nodes) and nodes.size == full_size))
    and if limit is some(most) { is_trimmed(knots, chosen, most, nodes) } else { true }
}

pub spec fn is_extract(
  edges: [Edge],
  knots: [Knot],
  chosen: [Int],
  limit: Limit?,
  extract: Extract,
) -> Bool {
  is_ascending(extract.nodes)
    and has_right_nodes(knots, chosen, limit, extract.nodes)
    and extract.weight == weight_inside(edges, extract.nodes)
    and is_density(extract.density, extract.weight, extract.nodes)
    and lists_left_out(chosen, extract.nodes, extract.left_out)
}

pub fn gather(
  node_count: Size,
  edges: [Edge],
  knots: [Knot],
  chosen: [Int],
  limit: Limit?,
) -> Extract fails Problem {
  proved require chosen.size > 0, is_valid(node_count, edges, chosen)
  proved require is_partition(node_count, knots.map(knot => knot.nodes))
  proved require are_sets(knots), links_lead_back(knots), roots_rank_first(knots)
  claim succeeds == leaves_something(knots, chosen, limit)
  claim if succeeds { is_extract(edges, knots, chosen, limit, result) }
  claim if succeeds { result.nodes.size > 0 and fits(result.nodes.size, limit) }
  claim if succeeds { uses_its_room(knots, chosen, limit, result.nodes) }
  claim if fails problem {
    problem is :limit_too_low(given) and limit is some(most) and given == most
  }

  claim never panics

  knot_of = owners(node_count, knots.map(knot => knot.nodes))
  starts = chosen.map(node => knot_of[node])
  var is_kept = follow_links(knots, starts)
  spec is_reached = is_kept
  proof reached_are_needed(knots, knot_of, chosen, starts, is_reached)
  if limit is some(most) {
    proof marked_size_counts_nodes(knots, knot_of, is_reached, knots.size)
    trim(knots, most, edit is_kept)
    proof top_knot_decides(knots, is_reached, most, is_kept)
    if not is_kept.has(true) { fail :limit_too_low(most) }
  }

  var nodes = List<Int>(), weight = 0
  for node, knot in knot_of {
    invariant is_listing(nodes, node, each => is_marked(is_kept, item(knot_of, each)))

    if is_kept[knot] { nodes.push(node) }
  }

  proof trimmed_nodes_are_right(knots, knot_of, chosen, limit, is_reached, is_kept, nodes)

  for done, edge in edges {
    invariant weight == weight_inside(edges[..done], nodes)
    invariant 0 <= weight <= edges[..done].sum(each => each.weight)

    if is_kept[knot_of[edge.a]] and is_kept[knot_of[edge.b]] { weight += edge.weight }
  }

  left_out = sorted_set(chosen.filter(node => not is_kept[knot_of[node]]))
  Extract { nodes, weight, density: Fraction(weight, nodes.size), left_out }
}

fn sorted_set(take nodes: List<Int>) -> List<Int> {
  claim is_ascending(result)
  claim every node: Int { result.has(node) == (old nodes).has(node) }
  claim never panics

  nodes.sort()
  nodes.dedup()
  nodes
}

// Returns which knots can be reached by links from those at these positions.
fn follow_links(knots: [Knot], starts: [Int]) -> List<Bool> {
  proved require every knot in knots { are_orderly(knots.size, knot.links) }
  proved require every at in starts { 0 <= at < knots.size }
  claim result.size == knots.size and is_closed(knots, starts, result)
  claim every at, is_in in result { not is_in or is_reachable(knots, starts, at) }
  claim never panics

  var is_reached = List.filled(knots.size, false), pending = copy starts
  while pending.pop() is some(at) {
    // Only reachable knots are met, and each start and each marked knot's link has been met.
    invariant every each, is_in in is_reached { not is_in or is_reachable(knots, starts, each) }
    invariant every each in pending { 0 <= each < knots.size and is_reachable(knots, starts, each) }
    invariant every each in starts { is_marked(is_reached, each) or pending.has(each) }
    invariant every each, knot in knots {
      not is_reached[each]
        or every link in knot.links { is_marked(is_reached, link.knot) or pending.has(link.knot) }
    }

    decreases (is_reached.count(is_in => not is_in), pending.size)

    if is_reached[at] { continue }
    is_reached[at] = true
    pending.append(knots[at].links.map(link => link.knot))
  }

  is_reached
}

// While the kept knots are over the limit, leaves out the lowest-ranked that none of them links to.
fn trim(knots: [Knot], limit: Limit, edit is_kept: List<Bool>) {
  proved require is_kept.size == knots.size, links_lead_back(knots)
  proved require marked_size(knots, is_kept, knots.size) <= Int.max_value()
  claim is_kept == trimmed(knots, old is_kept, limit)
  claim never panics
  claim terminates

  // For each knot, how many of those that are kept link to it.
  var holders = List.filled(knots.size, 0), size = 0
  for at, knot in knots {
    invariant size == marked_size(knots, is_kept, at) and holders.size == knots.size
    invariant every each, count in holders { count == holder_count(knots, is_kept, each, at) }

    if not is_kept[at] { continue }
    size += knot.nodes.size
    for done, link in knot.links {
      invariant holders.size == knots.size
      invariant every each, count in holders {
        count == holder_count(knots, is_kept, each, at) + Int(leads_to(knot.links[..done], each))
      }

      holders[link.knot] += 1
    }
  }

  // A knot that's still held when its turn comes gets another turn once it's been freed.
  var waiting = Heap.of(List<Int>.filled_by(knots.size, at => at), ranks_lower)
  while size > limit and waiting.pop(ranks_lower) is some(at) {
    invariant is_kept.size == knots.size and holders.size == knots.size
    invariant trimmed(knots, is_kept, limit) == trimmed(knots, old is_kept, limit)
    invariant size == marked_size(knots, is_kept, knots.size)
    invariant every each, count in holders {
      count == holder_count(knots, is_kept, each, knots.size)
    }

    invariant has_free_knots(waiting.items(), is_kept, holders)
    decreases (is_kept.count(is_in => is_in), waiting.size)

    if not is_kept[at] or holders[at] > 0 { continue }
    prove at == lowest_free(knots, is_kept, knots.size)
    proof knot_is_unmarked(knots, is_kept, at, knots.size)
    is_kept[at] = false
    size -= knots[at].nodes.size
    for done, link in knots[at].links {
      invariant holders.size == knots.size and has_free_knots(waiting.items(), is_kept, holders)
      invariant every each, count in holders {
        count
          == holder_count(knots, is_kept, each, knots.size)
            + Int(leads_to(knots[at].links[done..], each))
      }

      holders[link.knot] -= 1
      if holders[link.knot] == 0 { waiting.push(link.knot, ranks_lower) }
    }
  }
}

fn ranks_lower(at: Int, other: Int) -> Bool { at > other }
