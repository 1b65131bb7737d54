// Tests a candidate density with a minimum cut.
//
// Each edge's weight is shared between its two ends, and a node's load is all that it holds. Weight
// flows from nodes whose load is above the candidate to those whose load is below it. Once no more
// can flow, the nodes that have no way to pass any on are the dense side of a minimum cut.
//
// The parts in flow/ build the network, give the flow one of two head starts, and finish it by
// push-relabel, with sweeps where that's slow. The graph library's max_flow won't do, since its
// capacities are u32s, and these are weights times the candidate's denominator.

part flow/network, flow/push_relabel, flow/spanning_forest, flow/strands, flow/sweep
part proofs/building, proofs/labels, proofs/network, proofs/progress

import ./fraction { Fraction }
import ./input { Edge, is_graph }
import ./node_set { NodeSet }
import ./sums { edge_at, item }
import ./trial { Trial, excess_is_bounded, largest_amount, share_moves, whole_is_bounded }

pub data Cut {
  is_dense: List<Bool>,
  // How much of each edge its `a` is left with, times the candidate's denominator.
  shares: List<i128>,
}

// The dense side is the largest set S that maximizes weight(S) - candidate * size(S), where the
// weight of S is that of the edges inside it plus the `own_weights` of its nodes.
pub fn minimum_cut(own_weights: [Int], edges: [Edge], candidate: Fraction) -> Cut {
  spec trial = Trial { own_weights, edges, candidate }
  proved require trial.is_valid()
  claim trial.is_cut(result.shares, NodeSet { flags: result.is_dense })
  claim never panics
  claim terminates

  var network = Network(own_weights, edges, candidate)
  if network.find_rungs(edges) is some(is_rung) {
    network.flow_along_strands(is_rung)
  } else {
    network.flow_along_forest()
  }

  network.maximize_flow()
  proof flow_is_cut(network)
  Cut {
    is_dense: network.labels.map(label => label == network.cut_off_label()),
    shares: network.arcs_from_a.map(at => network.arcs[at].share),
  }
}
