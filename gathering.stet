// Gathers the part of a graph that backs up some chosen nodes, and trims it to a limit.

part proofs/reaching, proofs/selection, proofs/trimming

import ./extract {
  Extract, backs_up, fits, has_all, has_linked, has_right_nodes, holds, is_extract, is_free,
  is_marked, is_needed, is_top, leaves_something, lists_left_out, lowest_free, marked_size,
  needed_knots, needed_size, top_knot_fits, trimmed, uses_its_room,
}
import ./fraction { Fraction, one_lowest_form }
import ./input { Edge, Limit, Problem, is_valid }
import ./knot { Knot, Link, are_orderly, roots_rank_first, weight_inside }
import ./lists {
  filter_is_listing, is_ascending, is_listing, is_real_size, listing_is_counted,
  one_ascending_order,
}
import ./partition { are_owners, is_partition, owners }
import ./sums { item }

pub fn gather(
  node_count: Size,
  edges: [Edge],
  knots: [Knot],
  chosen: [Int],
  limit: Limit?,
) -> Extract fails Problem {
  proved require chosen.size > 0, is_valid(node_count, edges, chosen)
  proved require is_partition(node_count, knots.map(knot => knot.nodes))
  proved require are_sets(knots), links_lead_back(knots), roots_rank_first(knots)
  claim succeeds == leaves_something(knots, chosen, limit)
  claim if succeeds { is_extract(edges, knots, chosen, limit, result) }
  claim if succeeds { result.nodes.size > 0 and fits(result.nodes.size, limit) }
  claim if succeeds { uses_its_room(knots, chosen, limit, result.nodes) }
  claim if fails problem {
    problem is :limit_too_low(given) and limit is some(most) and given == most
  }

  claim never panics

  var selection = Selection.needed_for(node_count, knots, chosen)
  spec needed = selection.is_kept
  if limit is some(most) { selection.fit_to(knots, most) }

  nodes = selection.nodes()
  proof kept_nodes_are_right(knots, selection, chosen, limit, needed, nodes)
  weight = selection.weight(edges)
  prove weight == weight_inside(edges, nodes)
  left_out = selection.missing(chosen)
  Extract { nodes, weight, density: Fraction(weight, nodes.size), left_out }
}

// Some whole knots, and so some of the graph's nodes.
type Selection {
  // For each node, the position of its knot.
  knot_of: List<Int>,
  // For each knot, whether it's selected.
  is_kept: List<Bool>,
}

// Selects the chosen nodes' knots, and all that their links lead to.
fn Selection.needed_for(node_count: Size, knots: [Knot], chosen: [Int]) -> Selection {
  proved require is_partition(node_count, knots.map(knot => knot.nodes))
  proved require are_sets(knots), links_lead_back(knots)
  proved require every node in chosen { 0 <= node < node_count }
  claim result.knot_of.size == node_count and result.is_of(knots)
  claim marks_needed(knots, result.knot_of, chosen, result.is_kept)
  claim never panics

  knot_of = owners(node_count, knots.map(knot => knot.nodes))
  starts = chosen.map(node => knot_of[node])
  is_kept = follow_links(knots, starts)
  proof reached_are_needed(knots, knot_of, chosen, starts, is_kept)
  Selection { knot_of, is_kept }
}

// Trims the selection to a limit, and fails if that leaves nothing.
fn Selection.fit_to(edit self, knots: [Knot], limit: Limit) fails Problem {
  proved require @is_of(knots), is_closed(knots, @is_kept), @is_kept.has(true)
  proved require are_sets(knots), links_lead_back(knots), roots_rank_first(knots)
  claim @is_kept == trimmed(knots, old @is_kept, limit) and @knot_of == old @knot_of
  claim succeeds == @is_kept.has(true)
  claim succeeds == top_knot_fits(knots, old @is_kept, limit)
  claim if fails problem { problem is :limit_too_low(given) and given == limit }
  claim never panics

  proof marked_size_counts_nodes(knots, @knot_of, @is_kept, knots.size)
  trim(knots, limit, edit @is_kept)
  proof top_knot_decides(knots, old @is_kept, limit, @is_kept)
  if not @is_kept.has(true) { fail :limit_too_low(limit) }
}

fn Selection.nodes(self) -> List<Int> {
  proved require @is_in_range()
  claim is_listing(result, @knot_of.size, node => @has(node))
  claim never panics

  var nodes = List<Int>()
  for node, knot in @knot_of {
    if @is_kept[knot] { nodes.push(node) }
  }

  nodes
}

// Returns the weight of the edges among the selected nodes.
fn Selection.weight(self, edges: [Edge]) -> Int {
  proved require @is_in_range(), is_valid(@knot_of.size, edges, [])
  claim result >= 0 and result == edges.sum(edge => @weight_of(edge))
  claim never panics

  var weight = 0
  for done, edge in edges {
    invariant 0 <= weight <= edges[..done].sum(each => each.weight)

    if @is_kept[@knot_of[edge.a]] and @is_kept[@knot_of[edge.b]] { weight += edge.weight }
  }

  weight
}

// Returns the chosen nodes that aren't selected, in ascending order and each once.
fn Selection.missing(self, chosen: [Int]) -> List<Int> {
  proved require @is_in_range(), every node in chosen { 0 <= node < @knot_of.size }
  claim is_ascending(result)
  claim every node: Int { result.has(node) == (chosen.has(node) and not @has(node)) }
  claim never panics

  var nodes = chosen.filter(node => not @is_kept[@knot_of[node]])
  nodes.sort()
  nodes.dedup()
  nodes
}

// Returns which knots can be reached by links from those at these positions.
fn follow_links(knots: [Knot], starts: [Int]) -> List<Bool> {
  proved require every knot in knots { are_orderly(knots.size, knot.links) }
  proved require every at in starts { 0 <= at < knots.size }
  claim result.size == knots.size and covers(knots, starts, result)
  claim every at, is_in in result { not is_in or is_reachable(knots, starts, at) }
  claim never panics

  var is_reached = List.filled(knots.size, false), pending = copy starts
  while pending.pop() is some(at) {
    // Only reachable knots are met, and each start and each marked knot's link has been met.
    invariant every each, is_in in is_reached { not is_in or is_reachable(knots, starts, each) }
    invariant every each in pending { 0 <= each < knots.size and is_reachable(knots, starts, each) }
    invariant every each in starts { is_marked(is_reached, each) or pending.has(each) }
    invariant every each, knot in knots {
      not is_reached[each]
        or every link in knot.links { is_marked(is_reached, link.knot) or pending.has(link.knot) }
    }

    decreases (is_reached.count(is_in => not is_in), pending.size)

    if is_reached[at] { continue }
    is_reached[at] = true
    pending.append(knots[at].links.map(link => link.knot))
  }

  is_reached
}

// While the kept knots are over the limit, leaves out the lowest-ranked that none of them links to.
fn trim(knots: [Knot], limit: Limit, edit is_kept: List<Bool>) {
  proved require is_kept.size == knots.size, links_lead_back(knots)
  proved require marked_size(knots, is_kept, knots.size) <= Int.max_value()
  claim is_kept == trimmed(knots, old is_kept, limit)
  claim never panics
  claim terminates

  // For each knot, how many of those that are kept link to it.
  var holders = List.filled(knots.size, 0), size = 0
  for at, knot in knots {
    invariant size == marked_size(knots, is_kept, at) and holders.size == knots.size
    invariant every each, count in holders { count == holder_count(knots, is_kept, each, at) }

    if not is_kept[at] { continue }
    size += knot.nodes.size
    for done, link in knot.links {
      invariant holders.size == knots.size
      invariant every each, count in holders {
        count == holder_count(knots, is_kept, each, at) + Int(leads_to(knot.links[..done], each))
      }

      holders[link.knot] += 1
    }
  }

  // A knot that's still held when its turn comes gets another turn once it's been freed.
  var waiting = Heap.of(List<Int>.filled_by(knots.size, at => at), ranks_lower)
  while size > limit and waiting.pop(ranks_lower) is some(at) {
    invariant is_kept.size == knots.size and holders.size == knots.size
    invariant trimmed(knots, is_kept, limit) == trimmed(knots, old is_kept, limit)
    invariant size == marked_size(knots, is_kept, knots.size)
    invariant every each, count in holders {
      count == holder_count(knots, is_kept, each, knots.size)
    }

    invariant has_free_knots(waiting.items(), is_kept, holders)
    decreases (is_kept.count(is_in => is_in), waiting.size)

    if not is_kept[at] or holders[at] > 0 { continue }
    prove at == lowest_free(knots, is_kept, knots.size)
    proof knot_is_unmarked(knots, is_kept, at, knots.size)
    is_kept[at] = false
    size -= knots[at].nodes.size
    for done, link in knots[at].links {
      invariant holders.size == knots.size and has_free_knots(waiting.items(), is_kept, holders)
      invariant every each, count in holders {
        count
          == holder_count(knots, is_kept, each, knots.size)
            + Int(leads_to(knots[at].links[done..], each))
      }

      holders[link.knot] -= 1
      if holders[link.knot] == 0 { waiting.push(link.knot, ranks_lower) }
    }
  }
}

fn ranks_lower(at: Int, other: Int) -> Bool { at > other }
