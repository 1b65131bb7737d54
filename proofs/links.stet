// Why merging the crossings gives each knot its links, and counts each edge once.

part of ranking

spec data Grouping { groups: List<Group>, group_of: List<Int> }

spec fn Grouping.fits(self, edges: [Edge]) -> Bool {
  is_graph(@group_of.size, edges) and are_owners(@group_of, @groups.map(group => group.nodes))
}

// This has a value for any node, so that the sums below do.
spec fn Grouping.layer(self, node: Int) -> Int {
  at = item(@group_of, node)
  if 0 <= at < @groups.size { @groups[at].layer } else { -1 }
}

// The group that an edge counts for.
spec fn Grouping.later(self, edge: Edge) -> Int {
  item(@group_of, if @layer(edge.a) > @layer(edge.b) { edge.a } else { edge.b })
}

spec fn Grouping.earlier(self, edge: Edge) -> Int {
  item(@group_of, if @layer(edge.a) > @layer(edge.b) { edge.b } else { edge.a })
}

// The weight that counts for a group.
spec fn Grouping.held(self, edges: [Edge], at: Int) -> Int {
  edges.sum(edge => if @later(edge) == at { edge.weight } else { 0 })
}

// The part of that which goes to other groups.
spec fn Grouping.hanging(self, edges: [Edge], at: Int) -> Int {
  edges.sum(edge => if @later(edge) == at and @earlier(edge) != at { edge.weight } else { 0 })
}

// The part of that which goes to one other group.
spec fn Grouping.hanging_on(self, edges: [Edge], at: Int, other: Int) -> Int {
  edges.sum(edge => if @later(edge) == at and @earlier(edge) == other and other != at {
    edge.weight
  } else {
    0
  })
}

spec fn are_crossings(group_count: Int, all: [Crossing]) -> Bool {
  every each in all {
    0 <= each.later < group_count and 0 <= each.earlier < group_count and each.weight > 0
  }
}

spec fn crossing_from(all: [Crossing], later: Int) -> Int {
  all.sum(each => if each.later == later { each.weight } else { 0 })
}

spec fn crossing_between(all: [Crossing], later: Int, earlier: Int) -> Int {
  all.sum(each => if each.later == later and each.earlier == earlier { each.weight } else { 0 })
}

spec fn Grouping.has_crossings(self, edges: [Edge], all: [Crossing]) -> Bool {
  all.sum(each => each.weight) <= edges.sum(edge => edge.weight)
    and (every at in 0..@groups.size { crossing_from(all, at) == @hanging(edges, at) })
    and every at in 0..@groups.size {
      every other in 0..@groups.size {
        crossing_between(all, at, other) == @hanging_on(edges, at, other)
      }
    }
}

spec fn weight_to(links: [Link], knot: Int) -> Int {
  links.sum(link => if link.knot == knot { link.weight } else { 0 })
}

// Whether these links have the weight of one group's crossings, in all and to each other group.
spec fn adds_up(group_count: Int, all: [Crossing], later: Int, links: [Link]) -> Bool {
  links.sum(link => link.weight) == crossing_from(all, later) and every earlier in 0..group_count {
    weight_to(links, earlier) == crossing_between(all, later, earlier)
  }
}

proof fn link_has_room(group_count: Int, all: [Crossing], at: Int) {
  require are_crossings(group_count, all), 0 <= at < all.size
  claim crossing_from(all[..at], all[at].later) + all[at].weight <= all.sum(each => each.weight)
}

proof fn order_keeps_sums(
  group_count: Int,
  sorted: [Crossing],
  all: [Crossing],
  later: Int,
  links: [Link],
) {
  require is_permutation(sorted, all), adds_up(group_count, sorted, later, links)
  claim adds_up(group_count, all, later, links)
}

proof fn group_has_its_nodes(grouping: Grouping, edges: [Edge], at: Int) {
  require grouping.fits(edges), 0 <= at < grouping.groups.size
  claim every node, owner in grouping.group_of {
    grouping.groups[at].nodes.has(node) == (owner == at)
  }
}

proof fn held_is_own_and_hanging(grouping: Grouping, edges: [Edge], at: Int) {
  require grouping.fits(edges), 0 <= at < grouping.groups.size

  spec own = weight_inside(edges, grouping.groups[at].nodes)
  claim own >= 0 and own + grouping.hanging(edges, at) == grouping.held(edges, at)
  claim grouping.held(edges, at) <= edges.sum(edge => edge.weight)

  if edges.size > 0 {
    held_is_own_and_hanging(grouping, edges[..edges.size - 1], at)
  }
}

proof fn all_is_held(grouping: Grouping, edges: [Edge], knots: [Knot]) {
  require grouping.fits(edges), knots.size == grouping.groups.size
  require every at, knot in knots { knot.weight == grouping.held(edges, at) }
  claim knots.sum(knot => knot.weight) == edges.sum(edge => edge.weight)

  held_by_first(grouping, edges, knots)
}

proof fn held_by_first(grouping: Grouping, edges: [Edge], knots: [Knot]) {
  require every at, knot in knots { knot.weight == grouping.held(edges, at) }
  claim knots.sum(knot => knot.weight)
    == edges.sum(edge => if 0 <= grouping.later(edge) < knots.size { edge.weight } else { 0 })

  if knots.size > 0 { held_by_first(grouping, edges, knots[..knots.size - 1]) }
}

// A group hangs on one of an earlier layer by all the weight between them, and on no other.
proof fn hangs_on_earlier(grouping: Grouping, edges: [Edge], at: Int, other: Int) {
  spec groups = grouping.groups

  require grouping.fits(edges),
    are_apart(edges, groups),
    0 <= at < groups.size,
    0 <= other < groups.size

  claim grouping.hanging_on(edges, at, other)
    == if groups[other].layer < groups[at].layer {
      weight_between(edges, groups[at].nodes, groups[other].nodes)
    } else {
      0
    }

  group_has_its_nodes(grouping, edges, at)
  if edges.size > 0 {
    hangs_on_earlier(grouping, edges[..edges.size - 1], at, other)
  }
}

proof fn links_are_right(grouping: Grouping, edges: [Edge], knots: [Knot], at: Int) {
  require grouping.fits(edges),
    are_apart(edges, grouping.groups),
    are_made_from(knots, grouping.groups)
  require 0 <= at < knots.size, are_orderly(knots.size, knots[at].links)
  require every other in 0..knots.size {
    weight_to(knots[at].links, other) == grouping.hanging_on(edges, at, other)
  }

  claim is_linked(edges, knots, knots[at])

  knot = knots[at]
  prove every link in knot.links {
    knots[link.knot].layer < knot.layer
      and link.weight == weight_between(edges, knot.nodes, knots[link.knot].nodes)
  } by {
    hangs_on_earlier(grouping, edges, at, link.knot)
  }
}
