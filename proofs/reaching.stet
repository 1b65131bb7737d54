// Why the knots that links reach have just the nodes that an extract needs.

part of gathering

// Whether all the knots that this one links to are marked.
spec fn is_supported(knot: Knot, marks: [Bool]) -> Bool {
  every link in knot.links { is_marked(marks, link.knot) }
}

// Whether no link leaves the marked knots.
spec fn is_closed(knots: [Knot], marks: [Bool]) -> Bool {
  every at, knot in knots { not is_marked(marks, at) or is_supported(knot, marks) }
}

// Whether the starts are marked, and so are all the knots that links lead to from them.
spec fn covers(knots: [Knot], starts: [Int], marks: [Bool]) -> Bool {
  (every at in starts { is_marked(marks, at) }) and is_closed(knots, marks)
}

spec fn is_reachable(knots: [Knot], starts: [Int], at: Int) -> Bool {
  opaque
  every marks: List<Bool> { not covers(knots, starts, marks) or is_marked(marks, at) }
}

spec fn are_starts(knot_of: [Int], chosen: [Int], starts: [Int]) -> Bool {
  starts.size == chosen.size
    and every at, node in chosen { 0 <= node < knot_of.size and starts[at] == knot_of[node] }
}

proof fn reached_nodes_are_right(
  knots: [Knot],
  knot_of: [Int],
  chosen: [Int],
  starts: [Int],
  is_kept: [Bool],
  nodes: [Int],
) {
  require are_owners(knot_of, knots.map(knot => knot.nodes)), are_starts(knot_of, chosen, starts)
  require every knot in knots { knot.nodes.size > 0 }
  require is_real_size(knots.size), is_kept.size == knots.size, covers(knots, starts, is_kept)
  require every at, is_in in is_kept { not is_in or is_reachable(knots, starts, at) }
  require is_listing(nodes, knot_of.size, node => is_marked(is_kept, item(knot_of, node)))
  claim backs_up(knots, chosen, nodes)
  claim every node in nodes { is_needed(knots, chosen, node) }

  prove every node in nodes { is_needed(knots, chosen, node) } by {
    prove every rival: List<Int> {
      if backs_up(knots, chosen, rival) { rival.has(node) }
    } by {
      rival_has_reachable(knots, knot_of, chosen, starts, rival, knot_of[node])
    }
  }
}

proof fn rival_has_reachable(
  knots: [Knot],
  knot_of: [Int],
  chosen: [Int],
  starts: [Int],
  rival: [Int],
  at: Int,
) {
  require are_owners(knot_of, knots.map(knot => knot.nodes)), are_starts(knot_of, chosen, starts)
  require every knot in knots { knot.nodes.size > 0 }
  require 0 <= at < knots.size,
    is_real_size(knots.size),
    is_reachable(knots, starts, at),
    backs_up(knots, chosen, rival)
  claim has_all(rival, knots[at])

  // No link leaves the knots that the rival has.
  prove covers(knots, starts, knots.map(knot => has_all(rival, knot)))
}
