// Why the knots that are kept have just the nodes that an extract should.

part of gathering

spec fn are_sets(knots: [Knot]) -> Bool {
  every knot in knots { knot.nodes.size > 0 and is_ascending(knot.nodes) }
}

spec fn links_lead_back(knots: [Knot]) -> Bool {
  every knot in knots {
    are_orderly(knots.size, knot.links)
      and every link in knot.links { 0 <= knots[link.knot].layer < knot.layer }
  }
}

spec fn Selection.is_of(self, knots: [Knot]) -> Bool {
  @is_kept.size == knots.size and are_owners(@knot_of, knots.map(knot => knot.nodes))
}

spec fn Selection.is_in_range(self) -> Bool {
  every at in @knot_of { 0 <= at < @is_kept.size }
}

spec fn Selection.has(self, node: Int) -> Bool { is_marked(@is_kept, item(@knot_of, node)) }

spec fn Selection.weight_of(self, edge: Edge) -> Int {
  if @has(edge.a) and @has(edge.b) { edge.weight } else { 0 }
}

// Whether the marked knots are those of the extract with no limit.
spec fn marks_needed(knots: [Knot], knot_of: [Int], chosen: [Int], marks: [Bool]) -> Bool {
  marks.size == knots.size
    and (every node in chosen { 0 <= node < knot_of.size and is_marked(marks, knot_of[node]) })
    and is_closed(knots, marks)
    and (every node, at in knot_of { is_needed(knots, chosen, node) == is_marked(marks, at) })
    and marks == needed_knots(knots, chosen)
}

proof fn reached_are_needed(
  knots: [Knot],
  knot_of: [Int],
  chosen: [Int],
  starts: [Int],
  is_reached: [Bool],
) {
  require are_owners(knot_of, knots.map(knot => knot.nodes)), are_starts(knot_of, chosen, starts)
  require are_sets(knots), is_real_size(knots.size), is_real_size(knot_of.size)
  require is_reached.size == knots.size, covers(knots, starts, is_reached)
  require every at, is_in in is_reached { not is_in or is_reachable(knots, starts, at) }
  claim marks_needed(knots, knot_of, chosen, is_reached)

  nodes = range_list(0, knot_of.size).filter(node => is_marked(is_reached, item(knot_of, node)))
  reached_nodes_are_right(knots, knot_of, chosen, starts, is_reached, nodes)
}

proof fn marked_size_counts_nodes(knots: [Knot], knot_of: [Int], marks: [Bool], count: Int) {
  require are_owners(knot_of, knots.map(knot => knot.nodes)),
    are_sets(knots),
    0 <= count <= knots.size
  decreases count
  claim marked_size(knots, marks, count) == range_list(0, knot_of.size)
    .count(node => item(knot_of, node) < count and is_marked(marks, item(knot_of, node)))

  if count > 0 {
    at = count - 1
    marked_size_counts_nodes(knots, knot_of, marks, at)
    listing_is_counted(knots[at].nodes, knot_of.size, node => item(knot_of, node) == at)
  }
}

proof fn kept_nodes_are_right(
  knots: [Knot],
  selection: Selection,
  chosen: [Int],
  limit: Limit?,
  is_reached: [Bool],
  nodes: [Int],
) {
  spec knot_of = selection.knot_of
  spec is_kept = selection.is_kept

  require are_owners(knot_of, knots.map(knot => knot.nodes)),
    are_sets(knots),
    links_lead_back(knots)
  require chosen.size > 0, marks_needed(knots, knot_of, chosen, is_reached)
  require if limit is some(most) {
    is_kept == trimmed(knots, is_reached, most) and is_kept.has(true)
  } else {
    is_kept == is_reached
  }

  require is_listing(nodes, knot_of.size, node => selection.has(node))

  claim has_right_nodes(knots, chosen, limit, nodes)
  claim nodes.size > 0 and fits(nodes.size, limit) and uses_its_room(knots, chosen, limit, nodes)

  nodes_follow_marks(knots, knot_of, is_kept, nodes)
  if limit is some(most) {
    trimming_only_removes(knots, is_reached, most)
    trimming_keeps_support(knots, is_reached, most)
    trimming_fits(knots, is_reached, most)
    if marked_size(knots, is_reached, knots.size) > most {
      last_to_go_had_no_room(knots, is_reached, most)
    }
  }
}

proof fn nodes_follow_marks(knots: [Knot], knot_of: [Int], marks: [Bool], nodes: [Int]) {
  require are_owners(knot_of, knots.map(knot => knot.nodes)),
    are_sets(knots),
    marks.size == knots.size
  require is_listing(nodes, knot_of.size, node => is_marked(marks, item(knot_of, node)))
  claim nodes.size == marked_size(knots, marks, knots.size)
  claim every at, knot in knots {
    every node in knot.nodes { nodes.has(node) == marks[at] }
  }

  claim every at, knot in knots { has_all(nodes, knot) == marks[at] }
  claim every knot in knots { has_linked(knots, knot, nodes) == is_supported(knot, marks) }

  marked_size_counts_nodes(knots, knot_of, marks, knots.size)
  listing_is_counted(nodes, knot_of.size, node => is_marked(marks, item(knot_of, node)))
  prove every at, knot in knots { nodes.has(knot.nodes[0]) == marks[at] }
}

// The top knot links to nothing, so it's the last to go.
proof fn top_knot_decides(knots: [Knot], is_reached: [Bool], limit: Int, is_kept: [Bool]) {
  require is_kept == trimmed(knots, is_reached, limit), is_reached.size == knots.size, limit >= 0
  require is_closed(knots, is_reached), is_reached.has(true)
  require are_sets(knots), links_lead_back(knots), roots_rank_first(knots)
  claim is_kept.has(true) == top_knot_fits(knots, is_reached, limit)

  top = is_reached.find(true) else 0
  root_is_reached(knots, is_reached, top)

  // Its root is reached too and ranks no lower, so it's its own root.
  prove root_of(knots, top) == top
  top_knot_goes_last(knots, is_reached, limit, top)
}

// Where following each knot's first link ends.
spec fn root_of(knots: [Knot], at: Int) -> Int {
  decreases if 0 <= at < knots.size { max(knots[at].layer, 0) } else { 0 }

  if not links_lead_back(knots) or not 0 <= at < knots.size or knots[at].links.size == 0 {
    return at
  }

  root_of(knots, knots[at].links[0].knot)
}

proof fn root_is_reached(knots: [Knot], is_reached: [Bool], at: Int) {
  spec root = root_of(knots, at)

  require links_lead_back(knots), is_closed(knots, is_reached)
  require 0 <= at < knots.size, is_marked(is_reached, at)
  decreases max(knots[at].layer, 0)

  claim 0 <= root < knots.size and is_marked(is_reached, root) and knots[root].links.size == 0
  claim root == at or knots[root].layer < knots[at].layer

  if knots[at].links.size > 0 { root_is_reached(knots, is_reached, knots[at].links[0].knot) }
}

// The top knot is part of the whole extract, so it fits if that does.
pub proof fn met_limit_leaves_something(knots: [Knot], chosen: [Int], limit: Limit) {
  claim not 0 < needed_size(knots, chosen) <= limit or leaves_something(knots, chosen, limit)

  needed = needed_knots(knots, chosen)
  if needed.find(true) is some(top) {
    size_starts_at_top(knots, needed, top, knots.size)
  } else {
    unmarked_add_nothing(knots, needed, 0, knots.size)
  }
}

pub proof fn met_limit_changes_nothing(
  edges: [Edge],
  knots: [Knot],
  chosen: [Int],
  limit: Limit,
  whole: Extract,
  limited: Extract,
) {
  require is_extract(edges, knots, chosen, none, whole), 0 < whole.nodes.size <= limit
  require is_extract(edges, knots, chosen, limit, limited)
  claim limited == whole

  one_ascending_order(limited.nodes, whole.nodes)
  one_lowest_form(limited.density, whole.density)
  none_is_left_out(chosen, whole.nodes, whole.left_out)
  none_is_left_out(chosen, limited.nodes, limited.left_out)
}

pub proof fn higher_limit_keeps_nodes(
  knots: [Knot],
  chosen: [Int],
  lower: Limit,
  higher: Limit,
  small: [Int],
  large: [Int],
) {
  require has_right_nodes(knots, chosen, lower, small),
    has_right_nodes(knots, chosen, higher, large)
  require lower <= higher
  claim every node in small { large.has(node) }

  needed = needed_knots(knots, chosen)
  lower_limit_trims_more(knots, needed, lower, higher)
  trimming_only_removes(knots, trimmed(knots, needed, higher), lower)
}

proof fn none_is_left_out(chosen: [Int], nodes: [Int], left_out: [Int]) {
  require lists_left_out(chosen, nodes, left_out), every node in chosen { nodes.has(node) }
  claim left_out.size == 0
}
