// Gathers the part of a graph that backs up some chosen nodes, and trims it to a limit.

part proofs/reaching, proofs/selection, proofs/trimming

import ./extract {
  Extract, backs_up, fits, has_all, has_linked, has_right_nodes, holds, is_extract, is_free,
  is_marked, is_needed, leaves_something, lists_left_out, lowest_free, marked_size, needed_knots,
  needed_size, trimmed, uses_its_room,
}
import ./fraction { Fraction, one_lowest_form }
import ./input { Edge, Limit, Problem, is_valid }
import ./knot { Knot, Link, are_orderly, roots_rank_first, weight_inside }
import ./layer { is_ascending }
import ./partition { are_owners, is_partition, owners }
import ./sums { filter_is_listing, is_listing, item, listing_is_counted, one_ascending_order }

pub fn gather(
  node_count: Size,
  edges: [Edge],
  knots: [Knot],
  chosen: [Int],
  limit: Limit?,
) -> Extract fails Problem {
  proved require chosen.size > 0, is_valid(node_count, edges, chosen)
  proved require is_partition(node_count, knots.map(knot => knot.nodes))
  proved require are_sets(knots), links_lead_back(knots), roots_rank_first(knots)
  claim succeeds == leaves_something(knots, chosen, limit)
  claim if succeeds { is_extract(edges, knots, chosen, limit, result) }
  claim if succeeds { result.nodes.size > 0 and fits(result.nodes.size, limit) }
  claim if succeeds { uses_its_room(knots, chosen, limit, result.nodes) }
  claim if fails problem {
    problem is :limit_too_low(given) and limit is some(most) and given == most
  }

  claim never panics

  knot_of = owners(node_count, knots.map(knot => knot.nodes))
  starts = chosen.map(node => knot_of[node])
  var is_kept = follow_links(knots, starts)
  spec is_reached = is_kept
  proof reached_are_needed(knots, knot_of, chosen, starts, is_reached)
  if limit is some(most) {
    proof marked_size_counts_nodes(knots, knot_of, is_reached, knots.size)
    trim(knots, most, edit is_kept)
    proof top_knot_decides(knots, is_reached, most, is_kept)
    if not is_kept.has(true) { fail :limit_too_low(most) }
  }

  var nodes = List<Int>(), weight = 0
  for node, knot in knot_of {
    invariant is_listing(nodes, node, each => is_marked(is_kept, item(knot_of, each)))

    if is_kept[knot] { nodes.push(node) }
  }

  proof trimmed_nodes_are_right(knots, knot_of, chosen, limit, is_reached, is_kept, nodes)

  for done, edge in edges {
    invariant weight == weight_inside(edges[..done], nodes)
    invariant 0 <= weight <= edges[..done].sum(each => each.weight)

    if is_kept[knot_of[edge.a]] and is_kept[knot_of[edge.b]] { weight += edge.weight }
  }

  left_out = sorted_set(chosen.filter(node => not is_kept[knot_of[node]]))
  Extract { nodes, weight, density: Fraction(weight, nodes.size), left_out }
}

fn sorted_set(take nodes: List<Int>) -> List<Int> {
  claim is_ascending(result)
  claim every node: Int { result.has(node) == (old nodes).has(node) }
  claim never panics

  nodes.sort()
  nodes.dedup()
  nodes
}

// Returns which knots can be reached by links from those at these positions.
fn follow_links(knots: [Knot], starts: [Int]) -> List<Bool> {
  proved require every knot in knots { are_orderly(knots.size, knot.links) }
  proved require every at in starts { 0 <= at < knots.size }
  claim result.size == knots.size and is_closed(knots, starts, result)
  claim every at, is_in in result { not is_in or is_reachable(knots, starts, at) }
  claim never panics

  var is_reached = List.filled(knots.size, false), pending = copy starts
  while pending.pop() is some(at) {
    // Only reachable knots are met, and each start and each marked knot's link has been met.
    invariant every each, is_in in is_reached { not is_in or is_reachable(knots, starts, each) }
    invariant every each in pending { 0 <= each < knots.size and is_reachable(knots, starts, each) }
    invariant every each in starts { is_marked(is_reached, each) or pending.has(each) }
    invariant every each, knot in knots {
      not is_reached[each]
        or every link in knot.links { is_marked(is_reached, link.knot) or pending.has(link.knot) }
    }

    decreases (is_reached.count(is_in => not is_in), pending.size)

    if is_reached[at] { continue }
    is_reached[at] = true
    pending.append(knots[at].links.map(link => link.knot))
  }

  is_reached
}

// While the kept knots are over the limit, leaves out the lowest-ranked that none of them links to.
fn trim(knots: [Knot], limit: Limit, edit is_kept: List<Bool>) {
  proved require is_kept.size == knots.size, links_lead_back(knots)
  proved require marked_size(knots, is_kept, knots.size) <= Int.max_value()
  claim is_kept == trimmed(knots, old is_kept, limit)
  claim never panics
  claim terminates

  // For each knot, how many of those that are kept link to it.
  var holders = List.filled(knots.size, 0), size = 0
  for at, knot in knots {
    invariant size == marked_size(knots, is_kept, at) and holders.size == knots.size
    invariant every each, count in holders { count == holder_count(knots, is_kept, each, at) }

    if not is_kept[at] { continue }
    size += knot.nodes.size
    for done, link in knot.links {
      invariant holders.size == knots.size
      invariant every each, count in holders {
        count == holder_count(knots, is_kept, each, at) + Int(leads_to(knot.links[..done], each))
      }

      holders[link.knot] += 1
    }
  }

  // A knot that's still held when its turn comes gets another turn once it's been freed.
  var waiting = Heap.of(List<Int>.filled_by(knots.size, at => at), ranks_lower)
  while size > limit and waiting.pop(ranks_lower) is some(at) {
    invariant is_kept.size == knots.size and holders.size == knots.size
    invariant trimmed(knots, is_kept, limit) == trimmed(knots, old is_kept, limit)
    invariant size == marked_size(knots, is_kept, knots.size)
    invariant every each, count in holders {
      count == holder_count(knots, is_kept, each, knots.size)
    }

    invariant has_free_knots(waiting.items(), is_kept, holders)
    decreases (is_kept.count(is_in => is_in), waiting.size)

    if not is_kept[at] or holders[at] > 0 { continue }
    prove at == lowest_free(knots, is_kept, knots.size)
    proof knot_is_unmarked(knots, is_kept, at, knots.size)
    is_kept[at] = false
    size -= knots[at].nodes.size
    for done, link in knots[at].links {
      invariant holders.size == knots.size and has_free_knots(waiting.items(), is_kept, holders)
      invariant every each, count in holders {
        count
          == holder_count(knots, is_kept, each, knots.size)
            + Int(leads_to(knots[at].links[done..], each))
      }

      holders[link.knot] -= 1
      if holders[link.knot] == 0 { waiting.push(link.knot, ranks_lower) }
    }
  }
}

fn ranks_lower(at: Int, other: Int) -> Bool { at > other }
