// Gives the flow a head start on a graph of heavy chains that lie side by side, such as a ladder's
// rails or a grid's columns. Each chain is a strand, and the light edges between them are rungs.
//
// A strand may have to pass more to the next than thousands of rungs can carry. Push-relabel and
// sweeps fill the nearest few, and then go a long way for the next, which takes quadratic time.
// Here all the rungs take an even part at once. Like a sweep, this only saves time.

part of cut

// Returns which arcs are rungs, or none if the graph isn't made of strands. It is if it has cycles,
// but has no more edges of average weight or above than chains would, and those reach 99% of its
// nodes. Where the weights only differ by chance, they don't.
fn Network.find_rungs(self, edges: [Edge]) -> List<Bool>? {
  proved require @is_sound(), edges == @trial.edges
  claim if result is some(is_rung) { is_rung.size == @arcs.size }
  claim never panics

  if edges.size < @cut_off { return none }
  prove 0 <= edges.sum(edge => edge.weight) <= Int.max_value()
  total = edges.sum(edge => edge.weight)
  if edges.count(edge => is_heavy(edge, edges.size, total)) >= @cut_off { return none }

  var is_on_strand = List.filled(@cut_off, false), is_rung = List.filled(@arcs.size, false)
  for id, edge in edges {
    if is_heavy(edge, edges.size, total) {
      is_on_strand[edge.a] = true
      is_on_strand[edge.b] = true
    } else {
      from_a = @arcs_from_a[id]
      is_rung[from_a] = true
      is_rung[@arcs[from_a].opposite] = true
    }
  }

  if is_on_strand.count(each => not each) > @cut_off / 100 { return none }
  is_rung
}

fn is_heavy(edge: Edge, edge_count: Size, total: Int) -> Bool {
  i128(edge.weight) * edge_count >= total
}

// Evens out the strands with each other, and then each one within itself.
fn Network.flow_along_strands(edit self, is_rung: [Bool]) {
  proved require @is_sound(), is_rung.size == @arcs.size
  claim @is_flowing() and @trial == old @trial
  claim never panics
  claim terminates

  forest = @spanning_forest(is_rung)
  @flow_across_rungs(forest, is_rung)
  @settle_inward(forest)

  // What's left has far to go, so the sweeps don't wait for any rounds.
  @sweep_back_and_forth(rounds_before_sweeps)
}

// From the forest's last strand to its first, each passes its total excess or room to earlier ones.
fn Network.flow_across_rungs(edit self, forest: [Int], is_rung: [Bool]) {
  proved require @is_sound(), is_rung.size == @arcs.size, @has_arcs(forest)
  claim @is_sound() and @has_links_of(old self)
  claim never panics

  // A strand is known by where the forest enters it. One that has a root is never entered.
  var strand_of = List.filled(@cut_off, -1)
  for position, down in forest {
    Arc { target: child, opposite: up, .. } = @arcs[down]
    strand_of[child] = if is_rung[down] { position } else { strand_of[@arcs[up].target] }
  }

  var total: i128 = 0, exits = List<Int>()
  for down in reverse forest {
    invariant @is_sound() and @has_links_of(old self) and @has_arcs(exits)

    node = @arcs[down].target
    if strand_of[node] < 0 { continue }

    // The flow is right whatever is passed, so this needn't rest on a proof that the sum fits.
    total = total.checked_add(@excess[node]) else total
    for at in @first_arc[node]..@first_arc[node + 1] {
      if strand_of[@arcs[at].target] < strand_of[node] { exits.push(at) }
    }

    if is_rung[down] {
      @spread(replace(edit total, 0), exits)
      exits.clear()
    }
  }
}

// Divides an amount evenly among some arcs. What one can't carry is left for those after it.
fn Network.spread(edit self, amount: i128, exits: [Int]) {
  proved require @is_sound(), @has_arcs(exits)
  claim @is_sound() and @has_links_of(old self)
  claim never panics

  var left = amount
  for done, at in exits {
    proof arc_is_paired(self, at)
    Arc { opposite, share, .. } = @arcs[at]
    passed = (left / (exits.size - done)).clamp(-@arcs[opposite].share, share)
    @push(@arcs[opposite].target, at, passed)
    left -= passed
  }
}
