// Finds the set of a graph's nodes that has the most edge weight per node, exactly, and divides
// the rest into layers of falling density. Nodes are numbered from 0.

pub module

import ./fraction
import ./input { is_valid, validate }
import ./layer
import ./search { Goal, search }

pub type Edge = input.Edge
pub type Fraction = fraction.Fraction
pub type Layer = layer.Layer
pub type Problem = input.Problem

// Returns the densest set that has all the `forced` nodes, or the union of those that tie. That's
// the first of `layers`, and takes less time to find. It fails with :no_nodes if the graph is
// empty.
pub fn find(node_count: Size, edges: [Edge], forced: [Int] = []) -> Layer fails Problem {
  validate(node_count, edges, forced)
  if node_count == 0 { fail :no_nodes }
  checked_search(node_count, edges, forced, :first_layer)[0]
}

// Divides all the nodes into layers, densest first. Each is the densest set of the nodes that are
// left, counting its edges to the layers before it. The first has all the `forced` nodes.
pub fn layers(node_count: Size, edges: [Edge], forced: [Int] = []) -> List<Layer> fails Problem {
  validate(node_count, edges, forced)
  checked_search(node_count, edges, forced, :all_layers)
}

fn checked_search(node_count: Size, edges: [Edge], forced: [Int], goal: Goal) -> List<Layer> {
  proved require is_valid(node_count, edges, forced)

  (found, evidence) = search(node_count, edges, forced, goal)
  is_complete = goal is :first_layer or found.size == evidence.levels.size
  if not is_complete or not evidence.confirms(node_count, edges, forced, found) {
    panic("a bug in densest: the layers that it found failed their check")
  }

  found
}
