// The head start for a graph that isn't made of strands. From the leaves of a spanning forest
// inward, each node settles its excess or its room with its parent, as far as their edge allows. On
// a path or a tree that's already a maximum flow, for the cost of one pass.

part of cut

fn Network.flow_along_forest(edit self) {
  proved require @is_sound()
  claim @is_sound() and @trial == old @trial and @labels == old @labels
  claim never panics

  @settle_inward(@spanning_forest())
}

fn Network.settle_inward(edit self, forest: [Int]) {
  proved require @is_sound(), @has_arcs(forest)
  claim @is_sound() and @trial == old @trial and @labels == old @labels
  claim never panics

  for down in reverse forest {
    Arc { target: child, opposite: up, .. } = @arcs[down]
    @settle(child, up)
  }
}

// Returns the arcs from parents to children, in breadth-first order.
fn Network.spanning_forest(self) -> List<Int> {
  proved require @is_linked()
  claim @has_arcs(result)
  claim never panics
  claim terminates

  var forest = Forest(@node_count)
  for root in 0..@node_count {
    if forest.reach(root) { @grow_tree(root, edit forest) }
  }

  forest.arcs
}

fn Network.grow_tree(self, root: Int, edit forest: Forest) {
  proved require @is_linked(), forest.is_in(self), 0 <= root < @node_count
  claim forest.is_in(self)
  claim never panics
  claim terminates

  var node = root, done: Int = forest.arcs.size
  loop {
    invariant forest.is_in(self) and forest.most_arcs() == (old forest).most_arcs()
    decreases forest.most_arcs() - done

    for at in @first_arc[node]..@first_arc[node + 1] {
      if forest.reach(@arcs[at].target) { forest.arcs.push(at) }
    }

    if done == forest.arcs.size { return }
    node = @arcs[forest.arcs[done]].target
    done += 1
  }
}

// A spanning forest that's still growing. Its arcs lead from parents to children.
type Forest { arcs: List<Int>, is_reached: List<Bool> }

fn Forest.new(node_count: Size) -> Forest {
  Forest { arcs: [], is_reached: List.filled(node_count, false) }
}

// Marks a node as reached. Returns false if it was already.
fn Forest.reach(edit self, node: Int) -> Bool {
  proved require 0 <= node < @is_reached.size

  not replace(edit @is_reached[node], true)
}

spec fn Forest.is_in(self, network: Network) -> Bool {
  network.has_arcs(@arcs) and @is_reached.size == network.node_count
}

// Each new arc reaches a new node, so the forest can't grow past this.
spec fn Forest.most_arcs(self) -> Int { @arcs.size + @is_reached.count(each => not each) }
