// Finds the layers, by splitting the graph with minimum cuts.
//
// A piece is a run of layers that haven't been told apart yet. Its own density is tested as a
// candidate, and the cut separates the layers that are at least that dense from those that aren't.
// If nothing comes off, the piece is one layer. Otherwise each side is a smaller piece.

part proofs/levels, proofs/loads, proofs/pieces, proofs/stack, proofs/tiers

import ./cut { minimum_cut }
import ./evidence { Evidence }
import ./fraction { Fraction, is_density }
import ./input { Edge, is_graph, is_valid }
import ./layer { Layer }
import ./lists { filter_is_listing, filter_narrows, is_ascending, is_listing }
import ./node_set { NodeSet }
import ./sums { edge_at, item, one_term, sum_by_position, sums_add }
import ./trial { Trial, cut_is_best, no_gain_leaves_no_excess }

pub type Goal = first_layer | all_layers

// Returns the layers, and the evidence that they're right. The input has to be valid.
pub fn search(
  node_count: Size,
  edges: [Edge],
  forced: [Int],
  goal: Goal,
) -> (List<Layer>, Evidence) {
  proved require is_valid(node_count, edges, forced)
  claim result.1.tiers.size == node_count and result.1.supports(edges, forced, result.0)
  claim result.0.size
    == if goal is :first_layer { min(result.1.levels.size, 1) } else { result.1.levels.size }
  claim never panics
  claim terminates

  var is_forced = List.filled(node_count, false)
  for node in forced { is_forced[node] = true }

  var layers = List<Layer>(), evidence = Evidence(node_count, edges.size)
  var pending = List<Piece>()  // The densest is last.
  if node_count > 0 {
    pending.push(whole_graph(node_count, edges).with_forced(is_forced))
  }

  spec var found = Findings {
    edges,
    forced: NodeSet { flags: is_forced },
    layers,
    evidence,
    spans: [],
  }

  prove found.forced.is_set_of(forced)
  proof search_starts(found, pending, goal)
  while pending.pop() is some(piece) {
    invariant found
      == Findings { ..found, edges, forced: NodeSet { flags: is_forced }, layers, evidence }
    invariant found.is_underway(pending, goal)
    decreases steps_left(pending)

    proof piece_is_next(found, piece, pending, goal)
    if goal is :first_layer and piece.cut_at is some(level) {
      evidence.add_tier(piece.nodes, level)
      spec after = Findings { ..found, evidence, spans: found.spans + [piece.span] }
      proof piece_is_skipped(found, after, piece, pending, level)
      spec found = after
      continue
    }

    weight = piece.weight()
    candidate = Fraction(weight, piece.forced.size + piece.nodes.size)
    is_dense = piece.cut(candidate, edit evidence.shares)
    proof piece_is_cut(found, piece, pending, goal, candidate, is_dense, evidence)
    spec found = Findings { ..found, evidence }
    if is_dense.has(false) {
      (dense, sparse) = piece.split(is_dense, candidate)
      proof piece_is_split(found, piece, pending, goal, candidate, is_dense, dense, sparse)
      pending.push(sparse)
      pending.push(dense)
    } else {
      layer = Layer { nodes: piece.all_nodes(), weight, density: candidate }
      evidence.add_tier(layer.nodes, candidate)
      spec after = Findings {
        ..found,
        evidence,
        layers: layers + [layer],
        spans: found.spans + [piece.span],
      }

      proof piece_is_layer(found, after, piece, pending, goal, is_dense, layer)
      spec found = after
      layers.push(layer)
    }
  }

  if layers.first() is some(first) {
    share_forced_edges(edges, is_forced, first.density.denominator, edit evidence.shares)
  }

  proof findings_pass(found, evidence, forced)
  (layers, evidence)
}

// No cut sees an edge to a forced node. Its other end holds it all.
fn share_forced_edges(edges: [Edge], is_forced: [Bool], scale: Int, edit shares: List<i128>) {
  proved require is_graph(is_forced.size, edges), shares.size == edges.size
  claim shares.size == edges.size
  claim every id, edge in edges {
    shares[id] == if is_forced[edge.b] { edge.weight * scale } else { (old shares)[id] }
  }

  claim never panics

  for id, edge in edges {
    if is_forced[edge.b] { shares[id] = i128(edge.weight) * scale }
  }
}

type Piece {
  nodes: List<Int> = [],
  // What each node brings by itself: its loops, and its edges to denser pieces and forced nodes.
  own_weights: List<Int> = [],
  // The ends of these edges are positions in `nodes`.
  edges: List<Edge> = [],
  // Where each of those edges is in the caller's list.
  edge_ids: List<Int> = [],
  // The last candidate that these nodes fell short of. The densest piece has none.
  cut_at: Fraction? = none,
  // Only the densest piece has these. They count toward its density, but they aren't in `nodes`, so
  // no cut can remove them.
  forced: List<Int> = [],
  forced_weight: Int = 0,
  span: ProofOnly<Span>,
}

fn whole_graph(node_count: Size, edges: [Edge]) -> Piece {
  spec span = Span {
    edges,
    before: NodeSet.filled(node_count, false),
    through: NodeSet.filled(node_count, true),
  }

  proved require is_valid(node_count, edges, [])
  claim result.is_sound() and result.span == span and result.is_whole(node_count)
  claim never panics

  var piece = Piece { span: proof_only(span) }
  for node in 0..node_count {
    invariant piece.nodes == range_list(0, node) and piece.own_weights.size == node
    invariant every weight in piece.own_weights { weight == 0 }

    _ = piece.add_node(node, 0)
  }

  for id, edge in edges {
    invariant piece.edges_match()
      and piece.edge_ids == range_list(0, id).filter(each => span.is_inner(each))
    invariant every node, weight in piece.own_weights {
      weight == range_list(0, id).sum(each => span.owned(node, each))
    }

    prove span.is_inner(id) == (edge.a != edge.b)
      and span.owner(id) == if edge.a == edge.b { edge.a } else { -1 }
    proof parts_are_light(node_count, edges, id + 1, each => span.owned(edge.a, each))
    if edge.a == edge.b {
      piece.own_weights[edge.a] += edge.weight
    } else {
      piece.add_edge(id, edge)
    }
  }

  piece
}

fn Piece.with_forced(self, is_forced: [Bool]) -> Piece {
  spec forced = NodeSet { flags: is_forced }
  proved require @is_sound(), @is_whole(is_forced.size)
  claim result.is_sound() and result.span == Span { ..@span, before: forced }
  claim result.cut_at is none and result.counts_forced()
  claim result.forced.size + result.nodes.size == is_forced.size
  claim never panics

  proof boundary_divides(self, is_forced)
  prove @boundary(is_forced).flags == is_forced
  (fixed, free) = @split(is_forced)
  prove @span.before.weight(@span.edges) == 0
  proof { unfold fixed.is_sound() }
  prove fixed.nodes == range_list(0, is_forced.size).filter(node => forced.has(node))
  Piece { ..free, forced: fixed.nodes, forced_weight: fixed.weight() }
}

// Returns the node's position.
fn Piece.add_node(edit self, node: Int, own_weight: Int) -> Int {
  @nodes.push(node)
  @own_weights.push(own_weight)
  @nodes.size - 1
}

fn Piece.add_edge(edit self, id: Int, edge: Edge) {
  @edges.push(edge)
  @edge_ids.push(id)
}

fn Piece.weight(self) -> Int {
  spec taken = @span.before.weight(@span.edges)
  proved require @is_sound(), @forced_weight == 0 or @forced_weight == taken
  claim result >= 0 and result == @forced_weight + @span.through.weight(@span.edges) - taken
  claim never panics

  proof piece_is_light(self)
  @forced_weight + @own_weights.sum() + @edges.sum(edge => edge.weight)
}

fn Piece.all_nodes(self) -> List<Int> {
  proved require @is_ready()
  claim @is_listed_by(result)
  claim never panics

  nodes = (@forced + @nodes).sorted()
  proof nodes_are_sorted(self, nodes)
  nodes
}

// Returns which nodes are on the dense side, and records how the cut shared each edge.
fn Piece.cut(self, candidate: Fraction, edit shares: List<i128>) -> List<Bool> {
  proved require @is_sound(), shares.size == @span.edges.size
  claim result.size == @nodes.size and @is_cut(candidate, shares, result)
  claim @span.has_changes(old shares, shares)
  claim never panics
  claim terminates

  proof {
    piece_is_light(self)
    piece_lists_its_span(self)
  }

  cut = minimum_cut(@own_weights, @edges, candidate)
  for at, id in @edge_ids {
    invariant every each in 0..at { shares[@edge_ids[each]] == cut.shares[each] }

    shares[id] = cut.shares[at]
  }

  prove @shares(shares) == cut.shares
  cut.is_dense
}

// Returns the dense side and the sparse one. An edge between them counts for its sparse end, since
// the dense end will have been taken by then. `cut_at` is the candidate that was tested, if one
// was.
fn Piece.split(self, is_dense: [Bool], cut_at: Fraction? = none) -> (Piece, Piece) {
  spec upper = Span { ..@span, through: @boundary(is_dense) }
  spec lower = Span { ..@span, before: @boundary(is_dense) }
  proved require @is_sound(), is_dense.size == @nodes.size
  claim @has_sides(is_dense, cut_at, result.0, result.1)
  claim never panics

  var dense = Piece {
    cut_at: @cut_at,
    forced: @forced,
    forced_weight: @forced_weight,
    span: proof_only(upper),
  }

  var sparse = Piece { cut_at, span: proof_only(lower) }
  positions = @split_nodes(is_dense, edit dense, edit sparse)
  proof {
    boundary_divides(self, is_dense)
    side_is_part(self, lower)
    filter_is_listing(lower.node_count(), node => lower.has(node))
    prove is_ascending(sparse.nodes) and @edges.size == @edge_ids.size
  }

  for at, edge in @edges {
    invariant dense.has_edges_of(self, at) and sparse.has_edges_of(self, at)

    proof edge_is_divided(self, is_dense, at)
    prove is_placed(@nodes[edge.a], positions[edge.a], is_dense[edge.a], dense, sparse)
    prove is_placed(@nodes[edge.b], positions[edge.b], is_dense[edge.b], dense, sparse)
    moved = Edge { ..edge, a: positions[edge.a], b: positions[edge.b] }
    spec was = (dense, sparse)
    prove every each, weight in sparse.own_weights {
      weight == @brought(lower, sparse.nodes[each], at)
    }

    match (is_dense[edge.a], is_dense[edge.b]) {
      (true, true) => dense.add_edge(@edge_ids[at], moved)
      (false, false) => sparse.add_edge(@edge_ids[at], moved)
      (false, true) => sparse.own_weights[moved.a] += edge.weight
      (true, false) => sparse.own_weights[moved.b] += edge.weight
    }

    proof {
      side_takes_edge(self, at, moved, was.0, dense)
      side_takes_edge(self, at, moved, was.1, sparse)
    }
  }

  proof {
    side_is_sound(self, dense)
    side_is_sound(self, sparse)
  }

  (dense, sparse)
}

// Gives each node to its side, and returns their positions there.
fn Piece.split_nodes(self, is_dense: [Bool], edit dense: Piece, edit sparse: Piece) -> List<Int> {
  proved require @has_weights_of(@span), is_dense.size == @nodes.size
  proved require dense.has_nodes_of(self, 0), sparse.has_nodes_of(self, 0)
  proved require every at, node in @nodes {
    dense.span.has(node) == is_dense[at] and sparse.span.has(node) != is_dense[at]
  }

  claim dense.has_nodes_of(self, @nodes.size) and sparse.has_nodes_of(self, @nodes.size)
  claim result.size == @nodes.size and dense.nodes.size + sparse.nodes.size == @nodes.size
  claim every at, position in result {
    is_placed(@nodes[at], position, is_dense[at], dense, sparse)
  }

  claim never panics

  var positions = List<Int>()
  for at, node in @nodes {
    invariant positions.size == at and dense.nodes.size + sparse.nodes.size == at

    edit side = if is_dense[at] { dense } else { sparse }
    positions.push(side.add_node(node, @own_weights[at]))
  }

  positions
}
