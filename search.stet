// Finds the layers, by splitting the graph with minimum cuts.
//
// A piece is a run of layers that haven't been told apart yet. Its own density is tested as a
// candidate, and the cut separates the layers that are at least that dense from those that aren't.
// If nothing comes off, the piece is one layer. Otherwise each side is a smaller piece.

import ./cut { minimum_cut }
import ./fraction { Fraction }
import ./input { Edge }
import ./layer { Layer }

pub type Goal = first_layer | all_layers

// The input has to be valid.
pub fn search(node_count: Size, edges: [Edge], forced: [Int], goal: Goal) -> List<Layer> {
  var layers = List<Layer>()
  if node_count == 0 { return layers }

  // The densest piece is last.
  var pending: List<Piece> = [whole_graph(node_count, edges).with_forced(forced)]
  while pending.pop() is some(piece) {
    weight = piece.weight()
    candidate = Fraction(weight, piece.forced.size + piece.nodes.size)
    is_dense = minimum_cut(piece.own_weights, piece.edges, candidate)
    if is_dense.has(false) {
      (dense, sparse) = piece.split(is_dense)
      pending.push(sparse)
      pending.push(dense)
    } else {
      layers.push(Layer {
        nodes: (piece.forced + piece.nodes).sorted(),
        weight,
        density: candidate,
      })

      if goal is :first_layer { break }
    }
  }

  layers
}

type Piece {
  nodes: List<Int> = [],
  // What each node brings by itself: its loops, and its edges to denser pieces and forced nodes.
  own_weights: List<Int> = [],
  // The ends of these edges are positions in `nodes`.
  edges: List<Edge> = [],
  // Only the densest piece has these. They count toward its density, but they aren't in `nodes`, so
  // no cut can remove them.
  forced: List<Int> = [],
  forced_weight: Int = 0,
}

fn whole_graph(node_count: Size, edges: [Edge]) -> Piece {
  var piece = Piece {}
  for node in 0..node_count { _ = piece.add_node(node, 0) }
  for edge in edges {
    if edge.a == edge.b { piece.own_weights[edge.a] += edge.weight } else { piece.edges.push(edge) }
  }

  piece
}

// Sets aside the nodes at these positions.
fn Piece.with_forced(self, forced: [Int]) -> Piece {
  var is_forced = List.filled(@nodes.size, false)
  for at in forced { is_forced[at] = true }
  (fixed, free) = @split(is_forced)
  Piece { ..free, forced: fixed.nodes, forced_weight: fixed.weight() }
}

// Returns the node's position.
fn Piece.add_node(edit self, node: Int, own_weight: Int) -> Int {
  @nodes.push(node)
  @own_weights.push(own_weight)
  @nodes.size - 1
}

fn Piece.weight(self) -> Int {
  @forced_weight + @own_weights.sum() + @edges.sum(edge => edge.weight)
}

// Returns the dense side and the sparse one. An edge between them counts for its sparse end, since
// the dense end will have been taken by then.
fn Piece.split(self, is_dense: [Bool]) -> (Piece, Piece) {
  var dense = Piece { forced: @forced, forced_weight: @forced_weight }
  var sparse = Piece {}, positions = List<Int>()
  for at, node in @nodes {
    edit side = if is_dense[at] { dense } else { sparse }
    positions.push(side.add_node(node, @own_weights[at]))
  }

  for edge in @edges {
    moved = Edge { ..edge, a: positions[edge.a], b: positions[edge.b] }
    match (is_dense[edge.a], is_dense[edge.b]) {
      (true, true) => dense.edges.push(moved)
      (false, false) => sparse.edges.push(moved)
      (false, true) => sparse.own_weights[moved.a] += edge.weight
      (true, false) => sparse.own_weights[moved.b] += edge.weight
    }
  }

  (dense, sparse)
}
