// Finds the layers, by splitting the graph with minimum cuts.
//
// A piece is a run of layers that haven't been told apart yet. Its own density is tested as a
// candidate, and the cut separates the layers that are at least that dense from those that aren't.
// If nothing comes off, the piece is one layer. Otherwise each side is a smaller piece.

import ./cut { minimum_cut }
import ./evidence { Evidence }
import ./fraction { Fraction }
import ./input { Edge }
import ./layer { Layer }

pub type Goal = first_layer | all_layers

// Returns the layers, and the evidence that they're right. The input has to be valid.
pub fn search(
  node_count: Size,
  edges: [Edge],
  forced: [Int],
  goal: Goal,
) -> (List<Layer>, Evidence) {
  var is_forced = List.filled(node_count, false)
  for node in forced { is_forced[node] = true }

  var layers = List<Layer>(), evidence = Evidence(node_count, edges.size)
  var pending = List<Piece>()  // The densest is last.
  if node_count > 0 {
    pending.push(whole_graph(node_count, edges).with_forced(is_forced))
  }

  while pending.pop() is some(piece) {
    if goal is :first_layer and not layers.is_empty() {
      evidence.add_tier(piece.nodes, piece.cut_at else panic("a cut left this piece behind"))
      continue
    }

    weight = piece.weight()
    candidate = Fraction(weight, piece.forced.size + piece.nodes.size)
    cut = minimum_cut(piece.own_weights, piece.edges, candidate)
    for at, id in piece.edge_ids { evidence.shares[id] = cut.shares[at] }
    if cut.is_dense.has(false) {
      (dense, sparse) = piece.split(cut.is_dense)
      pending.push(Piece { ..sparse, cut_at: candidate })
      pending.push(dense)
    } else {
      nodes = (piece.forced + piece.nodes).sorted()
      evidence.add_tier(nodes, candidate)
      layers.push(Layer { nodes, weight, density: candidate })
    }
  }

  // No cut sees an edge to a forced node. Its other end holds it all.
  for id, edge in edges {
    if is_forced[edge.b] {
      evidence.shares[id] = i128(edge.weight) * layers[0].density.denominator
    }
  }

  (layers, evidence)
}

type Piece {
  nodes: List<Int> = [],
  // What each node brings by itself: its loops, and its edges to denser pieces and forced nodes.
  own_weights: List<Int> = [],
  // The ends of these edges are positions in `nodes`.
  edges: List<Edge> = [],
  // Where each of those edges is in the caller's list.
  edge_ids: List<Int> = [],
  // For the sparse side of a cut, the candidate that it fell short of.
  cut_at: Fraction? = none,
  // Only the densest piece has these. They count toward its density, but they aren't in `nodes`, so
  // no cut can remove them.
  forced: List<Int> = [],
  forced_weight: Int = 0,
}

fn whole_graph(node_count: Size, edges: [Edge]) -> Piece {
  var piece = Piece {}
  for node in 0..node_count { _ = piece.add_node(node, 0) }
  for id, edge in edges {
    if edge.a == edge.b {
      piece.own_weights[edge.a] += edge.weight
    } else {
      piece.add_edge(id, edge)
    }
  }

  piece
}

fn Piece.with_forced(self, is_forced: [Bool]) -> Piece {
  (fixed, free) = @split(is_forced)
  Piece { ..free, forced: fixed.nodes, forced_weight: fixed.weight() }
}

// Returns the node's position.
fn Piece.add_node(edit self, node: Int, own_weight: Int) -> Int {
  @nodes.push(node)
  @own_weights.push(own_weight)
  @nodes.size - 1
}

fn Piece.add_edge(edit self, id: Int, edge: Edge) {
  @edges.push(edge)
  @edge_ids.push(id)
}

fn Piece.weight(self) -> Int {
  @forced_weight + @own_weights.sum() + @edges.sum(edge => edge.weight)
}

// Returns the dense side and the sparse one. An edge between them counts for its sparse end, since
// the dense end will have been taken by then.
fn Piece.split(self, is_dense: [Bool]) -> (Piece, Piece) {
  var dense = Piece { forced: @forced, forced_weight: @forced_weight }
  var sparse = Piece {}, positions = List<Int>()
  for at, node in @nodes {
    edit side = if is_dense[at] { dense } else { sparse }
    positions.push(side.add_node(node, @own_weights[at]))
  }

  for at, edge in @edges {
    moved = Edge { ..edge, a: positions[edge.a], b: positions[edge.b] }
    match (is_dense[edge.a], is_dense[edge.b]) {
      (true, true) => dense.add_edge(@edge_ids[at], moved)
      (false, false) => sparse.add_edge(@edge_ids[at], moved)
      (false, true) => sparse.own_weights[moved.a] += edge.weight
      (true, false) => sparse.own_weights[moved.b] += edge.weight
    }
  }

  (dense, sparse)
}
