// Why counting each knot's holders follows the rule for a limit, and what that rule leaves.

part of gathering

spec fn leads_to(links: [Link], at: Int) -> Bool {
  any link in links { link.knot == at }
}

// How many of the first `count` knots hold the one at `at`.
spec fn holder_count(knots: [Knot], marks: [Bool], at: Int, count: Int) -> Int {
  decreases max(count, 0)
  claim 0 <= result <= max(count, 0)
  claim (result == 0) == every holder in 0..count { not holds(knots, marks, holder, at) }

  if count <= 0 { return 0 }
  holder_count(knots, marks, at, count - 1) + Int(holds(knots, marks, count - 1, at))
}

spec fn has_free_knots(waiting: [Int], marks: [Bool], holders: [Int]) -> Bool {
  is_heap(waiting, ranks_lower)
    and (every at in waiting { 0 <= at < holders.size })
    and every at, count in holders { count > 0 or not is_marked(marks, at) or waiting.has(at) }
}

proof fn knot_is_unmarked(knots: [Knot], marks: [Bool], gone: Int, count: Int) {
  spec after = marks.with_item_at(gone, false)

  require is_marked(marks, gone), 0 <= count <= knots.size
  decreases count

  claim marked_size(knots, marks, count)
    == marked_size(knots, after, count) + if gone < count { knots[gone].nodes.size } else { 0 }
  claim every at in 0..knots.size {
    holder_count(knots, marks, at, count)
      == holder_count(knots, after, at, count) + Int(gone < count and holds(knots, marks, gone, at))
  }

  if count > 0 { knot_is_unmarked(knots, marks, gone, count - 1) }
}

// The position of a marked knot in from..end whose layer is the latest, or -1 if there's none.
spec fn latest(knots: [Knot], marks: [Bool], from: Int, end: Int) -> Int {
  decreases max(end, 0)
  claim result == -1 or (from <= result < min(end, knots.size) and is_marked(marks, result))
  claim end > knots.size or every at in from..end {
    not is_marked(marks, at) or (result >= 0 and knots[at].layer <= knots[result].layer)
  }

  if not max(from, 0) < end <= knots.size { return -1 }
  other = latest(knots, marks, from, end - 1)
  if not is_marked(marks, end - 1) { return other }
  if other >= 0 and knots[other].layer > knots[end - 1].layer { other } else { end - 1 }
}

// Links lead to earlier layers, so none of these knots holds the latest of them.
proof fn some_knot_is_free(knots: [Knot], marks: [Bool], from: Int) {
  require links_lead_back(knots), marks.size == knots.size, 0 <= from <= knots.size
  require every at in 0..from { not marks[at] or knots[at].links.size == 0 }
  claim lowest_free(knots, marks, knots.size) >= from
    or marked_size(knots, marks, knots.size) == marked_size(knots, marks, from)

  last = latest(knots, marks, from, knots.size)
  if last >= 0 {
    prove is_free(knots, marks, last)
  } else {
    unmarked_add_nothing(knots, marks, from, knots.size)
  }
}

proof fn unmarked_add_nothing(knots: [Knot], marks: [Bool], from: Int, end: Int) {
  require 0 <= from <= end <= knots.size, every at in from..end { not is_marked(marks, at) }
  decreases end
  claim marked_size(knots, marks, end) == marked_size(knots, marks, from)

  if from < end { unmarked_add_nothing(knots, marks, from, end - 1) }
}

proof fn trimming_only_removes(knots: [Knot], marks: [Bool], limit: Int) {
  decreases marks.count(is_in => is_in)
  claim every at, is_in in trimmed(knots, marks, limit) { marks[at] or not is_in }

  lowest = lowest_free(knots, marks, knots.size)
  if lowest >= 0 {
    trimming_only_removes(knots, marks.with_item_at(lowest, false), limit)
  }
}

proof fn trimming_keeps_support(knots: [Knot], marks: [Bool], limit: Int) {
  require is_closed(knots, marks)
  decreases marks.count(is_in => is_in)
  claim is_closed(knots, trimmed(knots, marks, limit))

  lowest = lowest_free(knots, marks, knots.size)
  if lowest >= 0 {
    trimming_keeps_support(knots, marks.with_item_at(lowest, false), limit)
  }
}

proof fn trimming_fits(knots: [Knot], marks: [Bool], limit: Int) {
  require links_lead_back(knots), marks.size == knots.size, limit >= 0
  decreases marks.count(is_in => is_in)
  claim marked_size(knots, trimmed(knots, marks, limit), knots.size) <= limit

  some_knot_is_free(knots, marks, 0)
  lowest = lowest_free(knots, marks, knots.size)
  if lowest >= 0 {
    trimming_fits(knots, marks.with_item_at(lowest, false), limit)
  }
}

// Knots go in the same order whatever the limit is, so a lower one only stops later.
proof fn lower_limit_trims_more(knots: [Knot], marks: [Bool], lower: Int, higher: Int) {
  require lower <= higher
  decreases marks.count(is_in => is_in)
  claim trimmed(knots, marks, lower) == trimmed(knots, trimmed(knots, marks, higher), lower)

  lowest = lowest_free(knots, marks, knots.size)
  if lowest >= 0 {
    lower_limit_trims_more(knots, marks.with_item_at(lowest, false), lower, higher)
  }
}

// The position of the last knot that a limit leaves out, if it leaves out any.
spec fn last_to_go(knots: [Knot], marks: [Bool], limit: Int) -> Int {
  decreases marks.count(is_in => is_in)

  lowest = lowest_free(knots, marks, knots.size)
  if lowest < 0 { return lowest }
  after = marks.with_item_at(lowest, false)
  if marked_size(knots, after, knots.size) <= limit {
    lowest
  } else {
    last_to_go(knots, after, limit)
  }
}

proof fn last_to_go_had_no_room(knots: [Knot], marks: [Bool], limit: Int) {
  spec kept = trimmed(knots, marks, limit)
  spec last = last_to_go(knots, marks, limit)

  require links_lead_back(knots), marks.size == knots.size, is_closed(knots, marks)
  require 0 <= limit < marked_size(knots, marks, knots.size)
  decreases marks.count(is_in => is_in)

  claim is_marked(marks, last) and not is_marked(kept, last) and is_supported(knots[last], kept)
  claim marked_size(knots, kept, knots.size) + knots[last].nodes.size > limit

  some_knot_is_free(knots, marks, 0)
  lowest = lowest_free(knots, marks, knots.size)
  after = marks.with_item_at(lowest, false)
  knot_is_unmarked(knots, marks, lowest, knots.size)
  if marked_size(knots, after, knots.size) > limit { last_to_go_had_no_room(knots, after, limit) }
}

proof fn size_starts_at_top(knots: [Knot], marks: [Bool], top: Int, count: Int) {
  require is_top(marks, top), 0 <= count <= knots.size
  decreases count
  claim if count <= top {
    marked_size(knots, marks, count) == 0
  } else {
    marked_size(knots, marks, count) >= knots[top].nodes.size
  }

  claim count != top + 1 or marked_size(knots, marks, count) == knots[top].nodes.size

  if count > 0 { size_starts_at_top(knots, marks, top, count - 1) }
}

proof fn top_knot_goes_last(knots: [Knot], marks: [Bool], limit: Int, top: Int) {
  require are_sets(knots), links_lead_back(knots), marks.size == knots.size
  require is_top(marks, top), knots[top].links.size == 0
  decreases marks.count(is_in => is_in)
  claim trimmed(knots, marks, limit).has(true) == (knots[top].nodes.size <= limit)

  some_knot_is_free(knots, marks, 0)
  some_knot_is_free(knots, marks, top + 1)
  size_starts_at_top(knots, marks, top, top + 1)
  size_starts_at_top(knots, marks, top, knots.size)
  lowest = lowest_free(knots, marks, knots.size)
  if lowest > top {
    top_knot_goes_last(knots, marks.with_item_at(lowest, false), limit, top)
  }
}
