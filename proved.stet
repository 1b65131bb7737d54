// Rules that compare two calls.

import ./densest { Edge, Limit, extract, knots }
import ./extract as extracts { met_limit_changes_nothing }

// A limit never adds a node, and one that the extract already meets changes nothing.
pub fn limit_only_removes(node_count: Size, edges: [Edge], chosen: [Int], limit: Limit) -> Bool {
  claim result

  whole = extract(node_count, edges, chosen) catch _ { return true }
  limited = extract(node_count, edges, chosen, limit) catch _ { return whole.nodes.size > limit }
  if whole.nodes.size > limit { return limited.nodes.all(node => whole.nodes.has(node)) }

  proof met_limit_changes_nothing(edges, knots(node_count, edges), chosen, limit, whole, limited)
  limited == whole
}
