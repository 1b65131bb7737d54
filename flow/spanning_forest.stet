// The head start for a graph that isn't made of strands. From the leaves of a spanning forest
// inward, each node settles its excess or its room with its parent, as far as their edge allows. On
// a path or a tree that's already a maximum flow, for the cost of one pass.

part of cut

fn Network.flow_along_forest(edit self) {
  proved require @is_sound()
  claim @is_sound() and @trial == old @trial and @labels == old @labels
  claim never panics

  @settle_inward(@spanning_forest(is_rung: List.filled(@arcs.size, false)))
}

fn Network.settle_inward(edit self, forest: [Int]) {
  proved require @is_sound(), @has_arcs(forest)
  claim @is_sound() and @trial == old @trial and @labels == old @labels
  claim never panics

  for down in reverse forest {
    Arc { target: child, opposite: up, .. } = @arcs[down]
    @settle(child, up)
  }
}

// Returns the arcs from parents to children, in breadth-first order. A rung is only taken when no
// other arc leads on, so each strand's arcs come together, after the rung that enters it.
fn Network.spanning_forest(self, is_rung: [Bool]) -> List<Int> {
  proved require @is_linked(), is_rung.size == @arcs.size
  claim @has_arcs(result)
  claim never panics
  claim terminates

  var forest = List<Int>(), is_reached = List.filled(@node_count, false), done = 0
  var rungs = Deque<Int>()
  for root in 0..@node_count {
    invariant @has_arcs(forest)
      and done <= forest.size
      and every at in rungs { 0 <= at < @arcs.size }

    if replace(edit is_reached[root], true) { continue }
    var node: Int = root
    loop {
      invariant @has_arcs(forest)
        and done <= forest.size
        and every at in rungs { 0 <= at < @arcs.size }
      decreases is_reached.count(each => not each) + forest.size - done

      spec most = is_reached.count(each => not each) + forest.size
      for at in @first_arc[node]..@first_arc[node + 1] {
        invariant is_reached.count(each => not each) + forest.size == most

        if is_rung[at] {
          rungs.push_back(at)
        } else if not replace(edit is_reached[@arcs[at].target], true) {
          forest.push(at)
        }
      }

      while done == forest.size and rungs.pop_front() is some(at) {
        invariant @has_arcs(forest) and done <= forest.size
        invariant is_reached.count(each => not each) + forest.size == most

        if not replace(edit is_reached[@arcs[at].target], true) { forest.push(at) }
      }

      if done == forest.size { break }
      node = @arcs[forest[done]].target
      done += 1
    }
  }

  forest
}
