// Rules that compare two calls.

import ./densest { Edge, Limit, extract, knots }
import ./gathering {
  higher_limit_keeps_nodes, met_limit_changes_nothing, met_limit_leaves_something,
}

// A limit never adds a node, and one that the extract already meets changes nothing.
pub fn limit_only_removes(node_count: Size, edges: [Edge], chosen: [Int], limit: Limit) -> Bool {
  claim result

  whole = extract(node_count, edges, chosen) catch _ { return true }
  proof met_limit_leaves_something(knots(node_count, edges), chosen, limit)
  limited = extract(node_count, edges, chosen, limit) catch _ { return whole.nodes.size > limit }
  if whole.nodes.size > limit { return limited.nodes.all(node => whole.nodes.has(node)) }

  proof met_limit_changes_nothing(edges, knots(node_count, edges), chosen, limit, whole, limited)
  limited == whole
}

// Raising a limit never takes a node out of the extract, or gets it refused.
pub fn higher_limit_only_adds(
  node_count: Size,
  edges: [Edge],
  chosen: [Int],
  lower: Limit,
  higher: Limit,
) -> Bool {
  require lower <= higher
  claim result

  small = extract(node_count, edges, chosen, lower) catch _ { return true }
  large = extract(node_count, edges, chosen, higher) catch _ { return false }
  proof higher_limit_keeps_nodes(
    knots(node_count, edges),
    chosen,
    lower,
    higher,
    small.nodes,
    large.nodes,
  )
  small.nodes.all(node => large.nodes.has(node))
}
