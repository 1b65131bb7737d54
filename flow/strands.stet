// The head start for a graph of heavy parts with light edges between them. A strand is a part that
// heavy edges hold together, and each light edge is a rung. The strands that this is meant for are
// chains that lie side by side, such as a ladder's rails or a grid's columns.
//
// A strand may have to pass more to the next than thousands of rungs can carry. Push-relabel and
// sweeps fill the nearest few, and then go a long way for the next, which takes quadratic time.
// Here all the rungs take an even part at once. Like a sweep, this only saves time.

part of cut

// A graph is only made of strands if this many of every 100 nodes have a heavy edge. Where the
// weights only differ by chance, fewer do.
const min_percent_on_strands = 99

// Returns which arcs are rungs, or none if the graph isn't made of strands. It is if it has at
// least as many edges as nodes, but fewer heavy ones, and nearly every node has a heavy edge. This
// only counts, and doesn't look at a strand's shape, so heavy trees and couples pass as well as
// chains.
fn Network.find_rungs(self, edges: [Edge]) -> List<Bool>? {
  proved require @is_sound(), edges == @trial.edges
  claim if result is some(is_rung) { is_rung.size == @arcs.size }
  claim never panics

  if edges.size < @node_count { return none }
  prove 0 <= edges.sum(edge => edge.weight) <= Int.max_value()
  total = edges.sum(edge => edge.weight)
  if edges.count(edge => is_heavy(edge, edges.size, total)) >= @node_count { return none }

  var is_on_strand = List.filled(@node_count, false), is_rung = List.filled(@arcs.size, false)
  for id, edge in edges {
    if is_heavy(edge, edges.size, total) {
      is_on_strand[edge.a] = true
      is_on_strand[edge.b] = true
    } else {
      from_a = @arcs_from_a[id]
      is_rung[from_a] = true
      is_rung[@arcs[from_a].opposite] = true
    }
  }

  if 100 * is_on_strand.count(each => each) < min_percent_on_strands * @node_count { return none }
  is_rung
}

// Whether an edge has at least the average weight.
fn is_heavy(edge: Edge, edge_count: Size, total: Int) -> Bool {
  i128(edge.weight) * edge_count >= total
}

// The most sweeps that this head start ends with.
const sweeps_in_head_start = 8

// Evens out the strands with each other, and then each one within itself.
fn Network.flow_along_strands(edit self, is_rung: [Bool]) {
  proved require @is_sound(), is_rung.size == @arcs.size
  claim @is_flowing() and @trial == old @trial
  claim never panics
  claim terminates

  forest = @spanning_forest(is_rung)
  @flow_across_rungs(forest, is_rung)
  @settle_inward(forest)

  // What's left has far to go, so the sweeps don't wait for any rounds.
  @sweep_back_and_forth(sweeps_in_head_start)
}

// From the forest's last strand to its first, each passes its total excess or room to earlier ones.
fn Network.flow_across_rungs(edit self, forest: [Int], is_rung: [Bool]) {
  proved require @is_sound(), is_rung.size == @arcs.size, @has_arcs(forest)
  claim @is_sound() and @has_links_of(old self)
  claim never panics

  // A strand is known by where the forest enters it. One that has a root is never entered.
  var strand_of = List.filled(@node_count, -1)
  for position, down in forest {
    Arc { target: child, opposite: up, .. } = @arcs[down]
    strand_of[child] = if is_rung[down] { position } else { strand_of[@arcs[up].target] }
  }

  var total: i128 = 0, exits = List<Int>()
  for down in reverse forest {
    invariant @is_sound() and @has_links_of(old self) and @has_arcs(exits)

    node = @arcs[down].target
    if strand_of[node] < 0 { continue }

    // The flow is right whatever is passed, so this needn't rest on a proof that the sum fits.
    total = total.checked_add(@excess[node]) else total
    for at in @first_arc[node]..@first_arc[node + 1] {
      if strand_of[@arcs[at].target] < strand_of[node] { exits.push(at) }
    }

    if is_rung[down] {
      @spread(replace(edit total, 0), exits)
      exits.clear()
    }
  }
}

// Divides an amount evenly among some arcs. What one can't carry is left for those after it.
fn Network.spread(edit self, amount: i128, exits: [Int]) {
  proved require @is_sound(), @has_arcs(exits)
  claim @is_sound() and @has_links_of(old self)
  claim never panics

  var left = amount
  for done, at in exits {
    proof arc_is_paired(self, at)
    Arc { opposite, share, .. } = @arcs[at]
    passed = (left / (exits.size - done)).clamp(-@arcs[opposite].share, share)
    @push(@arcs[opposite].target, at, passed)
    left -= passed
  }
}
