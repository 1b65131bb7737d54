// What a caller gets back from `extract`.

import ./fraction { Fraction, is_density }
import ./input { Edge, Limit }
import ./knot { Knot, weight_inside }
import ./lists { is_ascending }

pub data Extract {
  // In ascending order, and never empty.
  nodes: List<Int>,
  // The weight of all the edges among these nodes.
  weight: Int,
  // The weight divided by the number of nodes.
  density: Fraction,
  // The chosen nodes that a limit left out, in ascending order and each once.
  left_out: List<Int> = [],
}

// The rest of this file says what a right answer is, for the claims.

// Whether these nodes have all of the knot and of those that it links to, if they have any of it.
pub spec fn backs_up_knot(knots: [Knot], knot: Knot, nodes: [Int]) -> Bool {
  (every node in knot.nodes { not nodes.has(node) })
    or (has_all(nodes, knot) and has_linked(knots, knot, nodes))
}

pub spec fn has_linked(knots: [Knot], knot: Knot, nodes: [Int]) -> Bool {
  every link in knot.links {
    0 <= link.knot < knots.size and has_all(nodes, knots[link.knot])
  }
}

pub spec fn has_all(nodes: [Int], knot: Knot) -> Bool {
  every node in knot.nodes { nodes.has(node) }
}

pub spec fn backs_up(knots: [Knot], chosen: [Int], nodes: [Int]) -> Bool {
  (every node in chosen { nodes.has(node) })
    and every knot in knots { backs_up_knot(knots, knot, nodes) }
}

// Whether nothing backs up the chosen nodes without this one.
pub spec fn is_needed(knots: [Knot], chosen: [Int], node: Int) -> Bool {
  opaque
  every rival: List<Int> { not backs_up(knots, chosen, rival) or rival.has(node) }
}

// A set of knots is a list of marks, one for each position in the ranking.
pub spec fn is_marked(marks: [Bool], at: Int) -> Bool { 0 <= at < marks.size and marks[at] }

// How many nodes the marked knots have, among the first `count`.
pub spec fn marked_size(knots: [Knot], marks: [Bool], count: Int) -> Int {
  decreases max(count, 0)
  claim result >= 0

  if not 0 < count <= knots.size { return 0 }
  marked_size(knots, marks, count - 1)
    + if is_marked(marks, count - 1) { knots[count - 1].nodes.size } else { 0 }
}

// The knots of the extract with no limit.
pub spec fn needed_knots(knots: [Knot], chosen: [Int]) -> [Bool] {
  knots.map(knot => every node in knot.nodes { is_needed(knots, chosen, node) })
}

// How many nodes that extract has.
pub spec fn needed_size(knots: [Knot], chosen: [Int]) -> Int {
  marked_size(knots, needed_knots(knots, chosen), knots.size)
}

pub spec fn fits(size: Int, limit: Limit?) -> Bool {
  if limit is some(most) { size <= most } else { true }
}

// Whether the knot at `holder` is marked, and links to the one at `at`.
pub spec fn holds(knots: [Knot], marks: [Bool], holder: Int, at: Int) -> Bool {
  holder < knots.size
    and is_marked(marks, holder)
    and any link in knots[holder].links { link.knot == at }
}

pub spec fn is_free(knots: [Knot], marks: [Bool], at: Int) -> Bool {
  is_marked(marks, at) and every holder in 0..knots.size { not holds(knots, marks, holder, at) }
}

// The position of the lowest-ranked free knot among the first `count`, or -1 if there's none.
pub spec fn lowest_free(knots: [Knot], marks: [Bool], count: Int) -> Int {
  decreases max(count, 0)
  claim result == -1 or (result < count and is_free(knots, marks, result))
  claim every at in result + 1..count { not is_free(knots, marks, at) }

  if count <= 0 { return -1 }
  if is_free(knots, marks, count - 1) { count - 1 } else { lowest_free(knots, marks, count - 1) }
}

// The rule for a limit: while the knots are over it, the lowest-ranked free one is left out.
pub spec fn trimmed(knots: [Knot], marks: [Bool], limit: Int) -> [Bool] {
  decreases marks.count(is_in => is_in)
  claim result.size == marks.size

  lowest = lowest_free(knots, marks, knots.size)
  if marked_size(knots, marks, knots.size) <= limit or lowest < 0 { return marks }
  trimmed(knots, marks.with_item_at(lowest, false), limit)
}

// Whether these nodes have just the knots that the rule leaves.
pub spec fn is_trimmed(knots: [Knot], chosen: [Int], limit: Int, nodes: [Int]) -> Bool {
  opaque
  kept = trimmed(knots, needed_knots(knots, chosen), limit)
  every at, knot in knots { has_all(nodes, knot) == is_marked(kept, at) }
}

// Whether this is the position of the highest-ranked marked knot.
pub spec fn is_top(marks: [Bool], top: Int) -> Bool {
  is_marked(marks, top) and every at in 0..top { not marks[at] }
}

pub spec fn top_knot_fits(knots: [Knot], marks: [Bool], limit: Int) -> Bool {
  any top, knot in knots { is_top(marks, top) and knot.nodes.size <= limit }
}

// A limit is refused unless it has room for the highest-ranked of the knots that are needed.
pub spec fn leaves_something(knots: [Knot], chosen: [Int], limit: Limit?) -> Bool {
  most = limit else return true
  top_knot_fits(knots, needed_knots(knots, chosen), most)
}

// Whether an extract that's been trimmed lacks a knot that could stand in it, but has no room.
pub spec fn uses_its_room(knots: [Knot], chosen: [Int], limit: Limit?, nodes: [Int]) -> Bool {
  opaque
  fits(needed_size(knots, chosen), limit) or any knot in knots {
    (every node in knot.nodes { is_needed(knots, chosen, node) and not nodes.has(node) })
      and has_linked(knots, knot, nodes)
      and not fits(nodes.size + knot.nodes.size, limit)
  }
}

pub spec fn lists_left_out(chosen: [Int], nodes: [Int], left_out: [Int]) -> Bool {
  is_ascending(left_out)
    and (every node in left_out { chosen.has(node) })
    and every node in chosen { left_out.has(node) != nodes.has(node) }
}

pub spec fn has_right_nodes(knots: [Knot], chosen: [Int], limit: Limit?, nodes: [Int]) -> Bool {
  full_size = needed_size(knots, chosen)
  (every knot in knots { backs_up_knot(knots, knot, nodes) })
    and (every node in nodes { is_needed(knots, chosen, node) })
    and (every node in nodes {
      any knot in knots { knot.nodes.has(node) }
    })
    and (not fits(full_size, limit) or (backs_up(knots, chosen, nodes) and nodes.size == full_size))
    and if limit is some(most) { is_trimmed(knots, chosen, most, nodes) } else { true }
}

pub spec fn is_extract(
  edges: [Edge],
  knots: [Knot],
  chosen: [Int],
  limit: Limit?,
  extract: Extract,
) -> Bool {
  is_ascending(extract.nodes)
    and has_right_nodes(knots, chosen, limit, extract.nodes)
    and extract.weight == weight_inside(edges, extract.nodes)
    and is_density(extract.density, extract.weight, extract.nodes)
    and lists_left_out(chosen, extract.nodes, extract.left_out)
}
