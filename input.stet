// What a caller supplies, and why it may be refused.

// An undirected edge. Edges between the same two nodes add up, and one from a node to itself counts
// once.
pub data Edge { a: Int, b: Int, weight: Int = 1 }

// The most nodes that an extract may have.
pub type Limit = Int where it >= 0

// An `edge` here is a position in the caller's list of edges.
pub type Problem =
  | unknown_node(edge: Int, node: Int)
  | negative_weight(edge: Int, weight: Int)
  | unknown_forced_node(Int)
  | too_heavy
  | no_nodes
  | unknown_chosen_node(Int)
  | nothing_chosen
  | limit_too_low(Int)

Problem is Shown {
  fn text(self) -> LogLine {
    match self {
      :unknown_node(edge, node) => "edge {edge} ends at node {node}, which isn't in the graph"
      :negative_weight(edge, weight) => "edge {edge} has the negative weight {weight}"
      :unknown_forced_node(node) => "forced node {node} isn't in the graph"
      :too_heavy => "the weights add up to more than {Int.max_value()}"
      :no_nodes => "a graph with no nodes has no densest set"
      :unknown_chosen_node(node) => "chosen node {node} isn't in the graph"
      :nothing_chosen => "no nodes were chosen"
      :limit_too_low(limit) => "a limit of {limit} leaves nothing of the extract"
    }
  }
}

pub spec fn is_graph(node_count: Int, edges: [Edge]) -> Bool {
  every edge in edges {
    0 <= edge.a < node_count and 0 <= edge.b < node_count and edge.weight >= 0
  }
}

// The total weight has to fit in an Int, since it may be a density's numerator.
pub spec fn is_valid(node_count: Int, edges: [Edge], forced: [Int]) -> Bool {
  is_graph(node_count, edges)
    and edges.sum(edge => edge.weight) <= Int.max_value()
    and every node in forced { 0 <= node < node_count }
}

// Whether the input really has this fault, and none that's reported ahead of it.
pub spec fn is_first_fault(
  node_count: Int,
  edges: [Edge],
  forced: [Int],
  problem: Problem,
) -> Bool {
  match problem {
    :unknown_node(at, node) => 0 <= at < edges.size
      and is_graph(node_count, edges[..at])
      and not 0 <= node < node_count
      and (node == edges[at].a or (node == edges[at].b and 0 <= edges[at].a < node_count))
    :negative_weight(at, weight) => 0 <= at < edges.size
      and is_graph(node_count, edges[..at])
      and 0 <= edges[at].a < node_count
      and 0 <= edges[at].b < node_count
      and weight == edges[at].weight
      and weight < 0
    :too_heavy => is_graph(node_count, edges) and edges.sum(edge => edge.weight) > Int.max_value()
    :unknown_forced_node(node) => not 0 <= node < node_count
      and any at, each in forced { each == node and is_valid(node_count, edges, forced[..at]) }
    :no_nodes => node_count == 0 and is_valid(node_count, edges, forced)
    :unknown_chosen_node(_) | :nothing_chosen | :limit_too_low(_) => false
  }
}

// The same, for a call that takes chosen nodes.
pub spec fn is_first_fault_of_choice(
  node_count: Int,
  edges: [Edge],
  chosen: [Int],
  problem: Problem,
) -> Bool {
  match problem {
    :unknown_node(_, _) | :negative_weight(_, _) | :too_heavy =>
      is_first_fault(node_count, edges, [], problem)
    :unknown_chosen_node(node) => not 0 <= node < node_count
      and any at, each in chosen { each == node and is_valid(node_count, edges, chosen[..at]) }
    :nothing_chosen => chosen.size == 0 and is_valid(node_count, edges, [])
    :unknown_forced_node(_) | :no_nodes | :limit_too_low(_) => false
  }
}

pub fn validate(node_count: Size, edges: [Edge], forced: [Int]) fails Problem {
  claim succeeds == is_valid(node_count, edges, forced)
  claim if fails problem { is_first_fault(node_count, edges, forced, problem) }
  claim never panics

  var total: i128 = 0
  for at, edge in edges {
    if not 0 <= edge.a < node_count { fail :unknown_node(at, edge.a) }
    if not 0 <= edge.b < node_count { fail :unknown_node(at, edge.b) }
    if edge.weight < 0 { fail :negative_weight(at, edge.weight) }
    total += edge.weight
  }

  if total > Int.max_value() { fail :too_heavy }
  for node in forced {
    if not 0 <= node < node_count { fail :unknown_forced_node(node) }
  }
}

pub fn validate_choice(node_count: Size, edges: [Edge], chosen: [Int]) fails Problem {
  claim succeeds == (chosen.size > 0 and is_valid(node_count, edges, chosen))
  claim if fails problem { is_first_fault_of_choice(node_count, edges, chosen, problem) }
  claim never panics

  validate(node_count, edges, [])
  for node in chosen {
    if not 0 <= node < node_count { fail :unknown_chosen_node(node) }
  }

  if chosen.is_empty() { fail :nothing_chosen }
}
