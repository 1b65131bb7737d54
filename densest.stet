// Finds the set of a graph's nodes that has the most edge weight per node, exactly, and divides
// the rest into layers of falling density. It also ranks the knots, which are the layers' connected
// parts, and extracts those that back up some chosen nodes. Nodes are numbered from 0.

pub module

// These cover a function that's added later too, and `stet add` proves the first for a user.
must not panic
must terminate

import ./extract as extracts { fits, is_extract, leaves_something, uses_its_room }
import ./fraction
import ./gathering { gather }
import ./input { is_first_fault, is_first_fault_of_choice, is_valid, validate, validate_choice }
import ./knot { is_knot, is_linked, is_ranked, is_weighed }
import ./layer { densities_fall, is_densest, is_taken }
import ./partition { is_partition }
import ./ranking { knot_ties_with_layer, ranked_knots, roots_are_ranked_first }
import ./search { Goal, search }

pub type Edge = input.Edge
pub type Extract = extracts.Extract
pub type Fraction = fraction.Fraction
pub type Knot = knot.Knot
pub type Layer = layer.Layer
pub type Limit = input.Limit
pub type Link = knot.Link
pub type Problem = input.Problem

// Returns the densest set that has all the `forced` nodes, or the union of those that tie. That's
// the first of `layers`, without the work of dividing the rest. It fails with :no_nodes if the
// graph is empty.
pub fn find(node_count: Size, edges: [Edge], forced: [Int] = []) -> Layer fails Problem {
  claim succeeds == (node_count > 0 and is_valid(node_count, edges, forced))
  claim if fails problem { is_first_fault(node_count, edges, forced, problem) }
  claim if succeeds { is_densest(node_count, edges, forced, [], result) }

  // No forced node is left out, and no edge that leaves the set is counted.
  claim if succeeds {
    every node in forced { result.nodes.has(node) }
  }

  claim if succeeds {
    result.weight == edges.sum(edge => if result.nodes.has(edge.a) and result.nodes.has(edge.b) {
      edge.weight
    } else {
      0
    })
  }

  claim never panics
  claim terminates

  validate(node_count, edges, forced)
  if node_count == 0 { fail :no_nodes }
  checked_search(node_count, edges, forced, :first_layer)[0]
}

// Divides all the nodes into layers, densest first. Each is the densest set of the nodes that are
// left, counting its edges to the layers before it. The first has all the `forced` nodes.
pub fn layers(node_count: Size, edges: [Edge], forced: [Int] = []) -> List<Layer> fails Problem {
  claim succeeds == is_valid(node_count, edges, forced)
  claim if fails problem { is_first_fault(node_count, edges, forced, problem) }
  claim if succeeds {
    every at, each in result { is_densest(node_count, edges, forced, result[..at], each) }
  }

  claim if succeeds { densities_fall(result) }

  // No node is lost or listed twice.
  claim if succeeds {
    every node in 0..node_count { result.count(each => each.nodes.has(node)) == 1 }
  }

  claim never panics
  claim terminates

  validate(node_count, edges, forced)
  found = checked_search(node_count, edges, forced, :all_layers)
  prove every node in 0..node_count { found.count(each => each.nodes.has(node)) == 1 } by {
    taken_once(found, node)
  }

  found
}

// Splits each of the `layers` into its knots, the parts that edges of positive weight hold
// together. They're ranked by own density, highest first, then by layer, and then by lowest node.
pub fn knots(node_count: Size, edges: [Edge], forced: [Int] = []) -> List<Knot> fails Problem {
  claim succeeds == is_valid(node_count, edges, forced)
  claim if fails problem { is_first_fault(node_count, edges, forced, problem) }
  claim if succeeds {
    every each in result {
      is_knot(edges, layers(node_count, edges, forced), each.layer, each.nodes)
    }
  }

  claim if succeeds {
    every each in result { is_weighed(edges, each) and is_linked(edges, result, each) }
  }

  claim if succeeds { is_ranked(result) }
  claim if succeeds and forced.is_empty() {
    every each in result {
      each.density == layers(node_count, edges, forced)[each.layer].density
    }
  }

  // No node or weight is lost, or counted twice.
  claim if succeeds { is_partition(node_count, result.map(each => each.nodes)) }
  claim if succeeds {
    result.sum(each => each.weight) == edges.sum(edge => edge.weight)
  }

  claim never panics
  claim terminates

  found = layers(node_count, edges, forced)
  ranked = ranked_knots(node_count, edges, found)
  prove every each in ranked {
    if forced.is_empty() { each.density == found[each.layer].density }
  } by {
    knot_ties_with_layer(node_count, edges, found[..each.layer], found[each.layer], each)
  }

  ranked
}

// Returns what backs up a finding about the `chosen` nodes: their knots, the knots that those link
// to, and so on. Unlike forcing a node, choosing one doesn't change the layers.
//
// While that's more than `limit` nodes, it leaves out the lowest-ranked knot that no remaining knot
// links to. It fails with :limit_too_low if no knot remains.
pub fn extract(node_count: Size, edges: [Edge], chosen: [Int], limit: Limit? = none) -> Extract
    fails Problem {
  spec is_good_choice = chosen.size > 0 and is_valid(node_count, edges, chosen)

  claim succeeds == (is_good_choice and leaves_something(knots(node_count, edges), chosen, limit))
  claim if fails problem {
    if is_good_choice {
      problem is :limit_too_low(given) and limit is some(most) and given == most
    } else {
      is_first_fault_of_choice(node_count, edges, chosen, problem)
    }
  }

  claim if succeeds {
    is_extract(edges, knots(node_count, edges), chosen, limit, result)
  }

  // It's never empty or too large to hand over, and no chosen node goes missing unannounced.
  claim if succeeds { result.nodes.size > 0 and fits(result.nodes.size, limit) }
  claim if succeeds {
    every node in chosen { result.nodes.has(node) != result.left_out.has(node) }
  }

  // If it's been trimmed, it's short of its limit by less than one of the knots that it lost.
  claim if succeeds {
    uses_its_room(knots(node_count, edges), chosen, limit, result.nodes)
  }

  claim never panics
  claim terminates

  validate_choice(node_count, edges, chosen)
  ranked = knots(node_count, edges)
  proof roots_are_ranked_first(edges, layers(node_count, edges), ranked)
  gather(node_count, edges, ranked, chosen, limit)
}

// The check is proved to pass. It still runs, so that an answer's being right doesn't rest on the
// search's much longer proof.
fn checked_search(node_count: Size, edges: [Edge], forced: [Int], goal: Goal) -> List<Layer> {
  proved require is_valid(node_count, edges, forced)
  claim every at, each in result { is_densest(node_count, edges, forced, result[..at], each) }
  claim densities_fall(result)
  claim node_count == 0 or result.size > 0
  claim if goal is :all_layers {
    every node in 0..node_count { is_taken(result, node) }
  }

  (found, evidence) = search(node_count, edges, forced, goal)
  is_complete = goal is :first_layer or found.size == evidence.levels.size
  if not is_complete or not evidence.confirms(node_count, edges, forced, found) {
    panic("a bug in densest: the layers that it found failed their check")
  }

  found
}

proof fn taken_once(found: [Layer], node: Int) {
  require every at, each in found { not (each.nodes.has(node) and is_taken(found[..at], node)) }
  claim found.count(each => each.nodes.has(node)) == if is_taken(found, node) { 1 } else { 0 }

  if found.size > 0 { taken_once(found[..found.size - 1], node) }
}
