// The head start for a graph of heavy parts with light edges between them. A strand is a part that
// heavy edges hold together, and each light edge is a rung. The strands that this is meant for are
// chains that lie side by side, such as a ladder's rails or a grid's columns.
//
// A strand may have to pass more to the next than thousands of rungs can carry. Push-relabel and
// sweeps fill the nearest few, and then go a long way for the next, which takes quadratic time.
// Here all the rungs take an even part at once. Like a sweep, this only saves time.

part of cut

// A graph is only made of strands if this many of every 100 nodes have a heavy edge. Where the
// weights only differ by chance, fewer do.
const min_percent_on_strands = 99

// Returns which arcs are rungs, or none if the graph isn't made of strands. It is if it has at
// least as many edges as nodes, but fewer heavy ones, and nearly every node has a heavy edge. This
// only counts, and doesn't look at a strand's shape, so heavy trees and couples pass as well as
// chains.
fn Network.find_rungs(self, edges: [Edge]) -> List<Bool>? {
  proved require @is_sound(), edges == @trial.edges
  claim if result is some(is_rung) { is_rung.size == @arcs.size }
  claim never panics

  if edges.size < @node_count { return none }
  prove 0 <= edges.sum(edge => edge.weight) <= Int.max_value()
  total = edges.sum(edge => edge.weight)
  if edges.count(edge => is_heavy(edge, edges.size, total)) >= @node_count { return none }

  var is_on_strand = List.filled(@node_count, false), is_rung = List.filled(@arcs.size, false)
  for id, edge in edges {
    if is_heavy(edge, edges.size, total) {
      is_on_strand[edge.a] = true
      is_on_strand[edge.b] = true
    } else {
      from_a = @arcs_from_a[id]
      is_rung[from_a] = true
      is_rung[@arcs[from_a].opposite] = true
    }
  }

  if 100 * is_on_strand.count(each => each) < min_percent_on_strands * @node_count { return none }
  is_rung
}

// Whether an edge has at least the average weight.
fn is_heavy(edge: Edge, edge_count: Size, total: Int) -> Bool {
  i128(edge.weight) * edge_count >= total
}

// The most sweeps that this head start ends with.
const sweeps_in_head_start = 8

// Evens out the strands with each other, and then each one within itself.
fn Network.flow_along_strands(edit self, is_rung: [Bool]) {
  proved require @is_sound(), is_rung.size == @arcs.size
  claim @is_flowing() and @trial == old @trial
  claim never panics
  claim terminates

  forest = @forest_of_strands(is_rung)
  @flow_across_rungs(forest, is_rung)
  @settle_inward(forest)

  // What's left has far to go, so the sweeps don't wait for any rounds.
  @sweep_back_and_forth(sweeps_in_head_start)
}

// Returns a spanning forest's arcs, in which each strand's come together, after the rung that
// enters it. The strands are entered in breadth-first order.
fn Network.forest_of_strands(self, is_rung: [Bool]) -> List<Int> {
  proved require @is_linked(), is_rung.size == @arcs.size
  claim @has_arcs(result)
  claim never panics
  claim terminates

  var forest = Forest(@node_count), rungs = Deque<Int>()
  for root in 0..@node_count {
    if forest.reach(root) { @grow_strand(root, is_rung, edit forest, edit rungs) }
    while rungs.pop_front() is some(rung) {
      invariant forest.is_in(self) and every at in rungs { 0 <= at < @arcs.size }
      decreases (forest.most_arcs() - forest.arcs.size, rungs.size)

      entry = @arcs[rung].target
      if not forest.reach(entry) { continue }
      forest.arcs.push(rung)
      @grow_strand(entry, is_rung, edit forest, edit rungs)
    }
  }

  forest.arcs
}

// Adds the rest of a node's strand to the forest, and queues the rungs that it meets.
fn Network.grow_strand(
  self,
  entry: Int,
  is_rung: [Bool],
  edit forest: Forest,
  edit rungs: Deque<Int>,
) {
  proved require @is_linked(), is_rung.size == @arcs.size, 0 <= entry < @node_count
  proved require forest.is_in(self), every at in rungs { 0 <= at < @arcs.size }
  claim forest.is_in(self) and every at in rungs { 0 <= at < @arcs.size }
  claim forest.most_arcs() == (old forest).most_arcs() and forest.arcs.size >= old forest.arcs.size
  claim never panics
  claim terminates

  var node = entry, done: Int = forest.arcs.size
  loop {
    invariant forest.is_in(self) and forest.most_arcs() == (old forest).most_arcs()
    decreases forest.most_arcs() - done

    for at in @first_arc[node]..@first_arc[node + 1] {
      if is_rung[at] {
        rungs.push_back(at)
      } else if forest.reach(@arcs[at].target) {
        forest.arcs.push(at)
      }
    }

    if done == forest.arcs.size { return }
    node = @arcs[forest.arcs[done]].target
    done += 1
  }
}

// From the forest's last strand to its first, each passes its total excess or room to earlier ones.
fn Network.flow_across_rungs(edit self, forest: [Int], is_rung: [Bool]) {
  proved require @is_sound(), is_rung.size == @arcs.size, @has_arcs(forest)
  claim @is_sound() and @has_links_of(old self)
  claim never panics

  // A strand is known by where the forest enters it. One that has a root is never entered.
  var strand_of = List.filled(@node_count, -1)
  for position, down in forest {
    Arc { target: child, opposite: up, .. } = @arcs[down]
    strand_of[child] = if is_rung[down] { position } else { strand_of[@arcs[up].target] }
  }

  var total: i128 = 0, exits = List<Int>()
  for down in reverse forest {
    invariant @is_sound() and @has_links_of(old self) and @has_arcs(exits)

    node = @arcs[down].target
    if strand_of[node] < 0 { continue }

    // The flow is right whatever is passed, so this needn't rest on a proof that the sum fits.
    total = total.checked_add(@excess[node]) else total
    for at in @first_arc[node]..@first_arc[node + 1] {
      if strand_of[@arcs[at].target] < strand_of[node] { exits.push(at) }
    }

    if is_rung[down] {
      @spread(replace(edit total, 0), exits)
      exits.clear()
    }
  }
}

// Divides an amount evenly among some arcs. What one can't carry is left for those after it.
fn Network.spread(edit self, amount: i128, exits: [Int]) {
  proved require @is_sound(), @has_arcs(exits)
  claim @is_sound() and @has_links_of(old self)
  claim never panics

  var left = amount
  for done, at in exits {
    proof arc_is_paired(self, at)
    Arc { opposite, share, .. } = @arcs[at]
    passed = (left / (exits.size - done)).clamp(-@arcs[opposite].share, share)
    @push(@arcs[opposite].target, at, passed)
    left -= passed
  }
}
