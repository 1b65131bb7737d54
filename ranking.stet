// Splits the layers into knots, ranks those, and links them.

part proofs/densities, proofs/groups, proofs/links, proofs/roots

import ./fraction { Fraction, is_density, one_lowest_form, order_is_transitive }
import ./input { Edge, is_graph, is_valid }
import ./knot {
  Knot, Link, are_orderly, comes_before, is_knot, is_linked, is_ranked, is_weighed,
  roots_rank_first, splits_off, weight_between, weight_inside,
}
import ./layer {
  Layer, added_weight, beats, densities_fall, is_added, is_allowed, is_densest, is_taken,
}
import ./lists { filter_ascends, is_ascending, is_real_size, overlap_is_mutual }
import ./partition {
  are_owners, components, is_component, is_cut_off, is_partition, owners, sets_are_disjoint,
}
import ./sums { item }

pub fn ranked_knots(node_count: Size, edges: [Edge], layers: [Layer]) -> List<Knot> {
  proved require is_valid(node_count, edges, [])
  proved require is_partition(node_count, layers.map(layer => layer.nodes))
  claim is_partition(node_count, result.map(knot => knot.nodes))
  claim every knot in result { is_knot(edges, layers, knot.layer, knot.nodes) }
  claim every knot in result { is_weighed(edges, knot) and is_linked(edges, result, knot) }
  claim result.sum(knot => knot.weight) == edges.sum(edge => edge.weight)
  claim every knot in result {
    knot.weight == added_weight(edges, layers[..knot.layer], knot.nodes)
  }

  claim is_ranked(result)
  claim never panics

  var groups = split_layers(node_count, edges, layers)
  spec unranked = groups
  groups.sort_with((first, second) => first.outranks(second))
  proof order_keeps_partition(node_count, unranked, groups)

  group_of = owners(node_count, groups.map(group => group.nodes))
  proof knots_are_apart(edges, layers, groups)
  knots = link_groups(edges, groups, group_of)
  proof knots_keep_rank(node_count, groups, knots)
  prove every at, knot in knots {
    knot.weight == added_weight(edges, layers[..knot.layer], knot.nodes)
  } by {
    held_is_added(Grouping { groups, group_of }, edges, layers, at)
  }

  knots
}

// A knot without its links, which can't be numbered until the knots are ranked.
data Group { nodes: List<Int>, layer: Int, own_weight: Int, own_density: Fraction }
  where nodes.size > 0

fn split_layers(node_count: Size, edges: [Edge], layers: [Layer]) -> List<Group> {
  proved require is_valid(node_count, edges, [])
  proved require is_partition(node_count, layers.map(layer => layer.nodes))
  claim is_partition(node_count, result.map(group => group.nodes))
  claim every group in result { is_knot(edges, layers, group.layer, group.nodes) }
  claim every group in result { group.is_weighed(edges) }
  claim never panics

  layer_of = owners(node_count, layers.map(layer => layer.nodes))
  binding = edges.filter(edge => edge.weight > 0 and layer_of[edge.a] == layer_of[edge.b])
  sets = components(node_count, binding)
  weights = own_weights(node_count, edges, sets)
  prove every nodes in sets { is_knot(edges, layers, layer_of[nodes[0]], nodes) } by {
    component_is_knot(edges, layers, layer_of, binding, nodes)
  }

  List.filled_by(sets.size, at => Group {
    nodes: sets[at],
    layer: layer_of[sets[at][0]],
    own_weight: weights[at],
    own_density: Fraction(weights[at], sets[at].size),
  })
}

fn own_weights(node_count: Size, edges: [Edge], sets: [List<Int>]) -> List<Int> {
  proved require is_valid(node_count, edges, []), is_partition(node_count, sets)
  claim result.size == sets.size
  claim every at, weight in result { weight >= 0 and weight == weight_inside(edges, sets[at]) }
  claim never panics

  set_of = owners(node_count, sets)
  var weights = List.filled(sets.size, 0)
  for done, edge in edges {
    invariant every at, weight in weights { weight == weight_inside(edges[..done], sets[at]) }
    invariant every weight in weights { 0 <= weight <= edges[..done].sum(each => each.weight) }

    if set_of[edge.a] == set_of[edge.b] { weights[set_of[edge.a]] += edge.weight }
  }

  weights
}

fn Group.outranks(self, other: Group) -> Bool {
  if @own_density.is_below(other.own_density) { return false }
  other.own_density.is_below(@own_density) or (@layer, @nodes[0]) < (other.layer, other.nodes[0])
}

fn link_groups(edges: [Edge], groups: [Group], group_of: [Int]) -> List<Knot> {
  spec grouping = Grouping { groups, group_of }

  proved require is_valid(group_of.size, edges, []), grouping.fits(edges), are_apart(edges, groups)
  proved require every group in groups { group.is_weighed(edges) }
  claim are_made_from(result, groups)
  claim every at, knot in result { knot.weight == grouping.held(edges, at) }
  claim every knot in result { is_weighed(edges, knot) and is_linked(edges, result, knot) }
  claim result.sum(knot => knot.weight) == edges.sum(edge => edge.weight)
  claim never panics

  links = merge_links(groups.size, crossings(edges, groups, group_of))
  prove every at, group in groups {
    0 <= group.own_weight
      and group.own_weight + grouping.hanging(edges, at) == grouping.held(edges, at)
      and grouping.held(edges, at) <= Int.max_value()
  } by {
    held_is_own_and_hanging(grouping, edges, at)
  }

  knots = List.filled_by(groups.size, at => groups[at].with_links(links[at]))
  prove every at, knot in knots { is_linked(edges, knots, knot) } by {
    links_are_right(grouping, edges, knots, at)
  }

  proof all_is_held(grouping, edges, knots)
  knots
}

// An edge of positive weight between two groups, which are given by their positions.
data Crossing { later: Int, earlier: Int, weight: Int }

fn crossings(edges: [Edge], groups: [Group], group_of: [Int]) -> List<Crossing> {
  spec grouping = Grouping { groups, group_of }

  proved require is_graph(group_of.size, edges), every at in group_of { 0 <= at < groups.size }
  claim are_crossings(groups.size, result) and grouping.has_crossings(edges, result)
  claim never panics

  var found = List<Crossing>()
  for done, edge in edges {
    invariant are_crossings(groups.size, found) and grouping.has_crossings(edges[..done], found)

    (a, b) = (group_of[edge.a], group_of[edge.b])
    if a == b or edge.weight == 0 { continue }
    (later, earlier) = if groups[a].layer > groups[b].layer { (a, b) } else { (b, a) }
    found.push(Crossing { later, earlier, weight: edge.weight })
  }

  found
}

// Returns each group's links.
fn merge_links(group_count: Size, take all: List<Crossing>) -> List<List<Link>> {
  proved require are_crossings(group_count, all), all.sum(each => each.weight) <= Int.max_value()
  claim result.size == group_count
  claim every later, links in result {
    are_orderly(group_count, links) and adds_up(group_count, old all, later, links)
  }

  claim never panics

  // In this order, a crossing either adds to its group's last link, or starts the next.
  all.sort_by_int(crossing => crossing.earlier)

  var links = List.filled(group_count, List<Link>())
  for done, crossing in all {
    invariant every each in links { are_orderly(group_count, each) }
    invariant every later, each in links { adds_up(group_count, all[..done], later, each) }
    invariant every each in links {
      every link in each { done == all.size or link.knot <= all[done].earlier }
    }

    proof link_has_room(group_count, all, done)
    add_link(edit links[crossing.later], crossing.earlier, crossing.weight)
  }

  prove every later, each in links { adds_up(group_count, old all, later, each) } by {
    order_keeps_sums(group_count, all, old all, later, each)
  }

  links
}

fn add_link(edit links: List<Link>, knot: Int, weight: Int) {
  proved require knot >= 0, weight > 0, are_orderly(knot + 1, links)
  proved require links.sum(link => link.weight) + weight <= Int.max_value()
  claim are_orderly(knot + 1, links)
  claim links.sum(link => link.weight) == (old links).sum(link => link.weight) + weight
  claim every other: Int {
    weight_to(links, other) == weight_to(old links, other) + if other == knot { weight } else { 0 }
  }

  claim never panics

  if links.size > 0 and links[links.size - 1].knot == knot {
    links[links.size - 1].weight += weight
  } else {
    links.push(Link { knot, weight })
  }
}

fn Group.with_links(self, links: [Link]) -> Knot {
  proved require @own_weight >= 0, every link in links { link.weight > 0 }
  proved require @own_weight + links.sum(link => link.weight) <= Int.max_value()
  claim is_made_from(result, self) and result.links == links
  claim result.weight == @own_weight + links.sum(link => link.weight)
  claim is_density(result.density, result.weight, @nodes)
  claim never panics

  weight = @own_weight + links.sum(link => link.weight)
  Knot {
    nodes: @nodes,
    layer: @layer,
    own_weight: @own_weight,
    own_density: @own_density,
    links,
    weight,
    density: Fraction(weight, @nodes.size),
  }
}
