// Splits the layers into knots, ranks those, and links them.

import ./fraction { Fraction }
import ./input { Edge }
import ./knot { Knot, Link }
import ./layer { Layer }
import ./partition { components, owners }

// The layers have to be all of this graph's.
pub fn ranked_knots(node_count: Size, edges: [Edge], layers: [Layer]) -> List<Knot> {
  var groups = split_layers(node_count, edges, layers)
  groups.sort_with((first, second) => first.outranks(second))

  links = merge_links(groups.size, crossings(node_count, edges, groups))
  List.filled_by(groups.size, at => groups[at].with_links(links[at]))
}

// A knot without its links, which can't be numbered until the knots are ranked.
data Group { nodes: List<Int>, layer: Int, own_weight: Int, own_density: Fraction }

fn split_layers(node_count: Size, edges: [Edge], layers: [Layer]) -> List<Group> {
  layer_of = owners(node_count, layers.map(layer => layer.nodes))
  binding = edges.filter(edge => edge.weight > 0 and layer_of[edge.a] == layer_of[edge.b])
  sets = components(node_count, binding)
  weights = own_weights(node_count, edges, sets)

  List.filled_by(sets.size, at => Group {
    nodes: sets[at],
    layer: layer_of[sets[at][0]],
    own_weight: weights[at],
    own_density: Fraction(weights[at], sets[at].size),
  })
}

fn own_weights(node_count: Size, edges: [Edge], sets: [List<Int>]) -> List<Int> {
  set_of = owners(node_count, sets)
  var weights = List.filled(sets.size, 0)
  for edge in edges {
    if set_of[edge.a] == set_of[edge.b] { weights[set_of[edge.a]] += edge.weight }
  }

  weights
}

fn Group.outranks(self, other: Group) -> Bool {
  if @own_density.is_below(other.own_density) { return false }
  other.own_density.is_below(@own_density) or (@layer, @nodes[0]) < (other.layer, other.nodes[0])
}

// An edge of positive weight between two groups, which are given by their positions.
data Crossing { later: Int, earlier: Int, weight: Int }

fn crossings(node_count: Size, edges: [Edge], groups: [Group]) -> List<Crossing> {
  group_of = owners(node_count, groups.map(group => group.nodes))
  var found = List<Crossing>()
  for edge in edges {
    (a, b) = (group_of[edge.a], group_of[edge.b])
    if a == b or edge.weight == 0 { continue }
    (later, earlier) = if groups[a].layer > groups[b].layer { (a, b) } else { (b, a) }
    found.push(Crossing { later, earlier, weight: edge.weight })
  }

  found
}

// Returns each group's links.
fn merge_links(group_count: Size, take all: List<Crossing>) -> List<List<Link>> {
  // In this order, a crossing either adds to its group's last link, or starts the next.
  all.sort_by_int(crossing => crossing.earlier)

  var links = List.filled(group_count, List<Link>())
  for crossing in all {
    add_link(edit links[crossing.later], crossing.earlier, crossing.weight)
  }

  links
}

fn add_link(edit links: List<Link>, knot: Int, weight: Int) {
  if links.size > 0 and links[links.size - 1].knot == knot {
    links[links.size - 1].weight += weight
  } else {
    links.push(Link { knot, weight })
  }
}

fn Group.with_links(self, links: [Link]) -> Knot {
  weight = @own_weight + links.sum(link => link.weight)
  Knot {
    nodes: @nodes,
    layer: @layer,
    own_weight: @own_weight,
    own_density: @own_density,
    links,
    weight,
    density: Fraction(weight, @nodes.size),
  }
}
