// Tests a candidate density with a minimum cut.
//
// Each edge's weight is shared between its two ends, and a node's load is all that it holds. Weight
// flows from nodes whose load is above the candidate to those whose load is below it. Once no more
// can flow, the nodes that have no way to pass any on are the dense side of a minimum cut.
//
// The flow is found by push-relabel, with help from strands.stet and sweep.stet where that's slow.
// The graph library's max_flow won't do, since its capacities are u32s, and these are weights times
// the candidate's denominator.

part strands, sweep, proofs/building, proofs/labels, proofs/network, proofs/progress

import ./fraction { Fraction }
import ./input { Edge, is_graph }
import ./sums { NodeSet, edge_at, item }
import ./trial { Trial, excess_is_bounded, largest_amount, share_moves, whole_is_bounded }

pub data Cut {
  is_dense: List<Bool>,
  // How much of each edge its `a` is left with, times the candidate's denominator.
  shares: List<i128>,
}

// The dense side is the largest set S that maximizes weight(S) - candidate * size(S), where the
// weight of S is that of the edges inside it plus the `own_weights` of its nodes.
pub fn minimum_cut(own_weights: [Int], edges: [Edge], candidate: Fraction) -> Cut {
  spec trial = Trial { own_weights, edges, candidate }
  proved require trial.is_valid()
  claim trial.is_cut(result.shares, NodeSet { flags: result.is_dense })
  claim never panics
  claim terminates

  var network = Network(own_weights, edges, candidate)
  if network.find_rungs(edges) is some(is_rung) {
    network.flow_along_strands(is_rung)
  } else {
    network.flow_along_forest()
  }

  network.maximize_flow()
  proof flow_is_cut(network)
  Cut {
    is_dense: network.labels.map(label => label == network.cut_off),
    shares: network.arcs_from_a.map(at => network.arcs[at].share),
  }
}

// One end of an edge. `share` is how much of the edge this end holds, and so could pass to
// `target`, and `opposite` is the position of the other end's arc.
data Arc { target: Int, opposite: Int, share: i128 }

// Every amount is scaled by the candidate's denominator, which makes it a whole number.
type Network {
  // A node's arcs are those in first_arc[node]..first_arc[node + 1].
  arcs: List<Arc>,
  first_arc: List<Int>,
  // For each edge, the position of the arc at its `a`.
  arcs_from_a: List<Int>,
  // Each node's load less the candidate. A node has room if this is negative.
  excess: List<i128>,
  // A lower bound on each node's distance from one that has room.
  labels: List<Int>,
  // The label of a node that can't reach one that has room.
  cut_off: Size,
  trial: ProofOnly<Trial>,
  // For each arc, the position of its edge.
  edge_ids: ProofOnly<List<Int>>,
}

// What push-relabel keeps track of between two measurements of the labels.
type Round {
  // The first arc that each node may still be able to push along.
  next_arc: List<Int>,
  // The nodes that have an excess to push. They take turns, since always choosing the highest label
  // was over ten times slower on long, thin graphs.
  active: Deque<Int> = Deque(),
  // Labels drift below the true distances, so they're measured again after about twice the work
  // that measuring them takes. Each arc that's looked at counts, whether to push or to relabel.
  work_left: Size,
}

fn Round.spend(edit self, work: Size) { @work_left = max(@work_left - work, 0) }

fn Network.new(own_weights: [Int], edges: [Edge], candidate: Fraction) -> Network {
  spec trial = Trial { own_weights, edges, candidate }
  proved require trial.is_valid()
  claim result.trial == trial and result.is_sound()
  claim every label in result.labels { label == 0 }
  claim never panics

  node_count = own_weights.size
  scale = i128(candidate.denominator)
  var excess = own_weights.map(weight => scale * weight - candidate.numerator)

  // Each entry starts at the end of its node's arcs, and moves back as they're filled in.
  var first_arc = ends_of_arcs(node_count, edges)
  var arcs = List.filled(2 * edges.size, Arc { target: 0, opposite: 0, share: 0 })
  var arcs_from_a = List<Int>()
  spec var draft = Draft {
    trial,
    starts: [0] + first_arc,
    first_arc,
    arcs,
    arcs_from_a,
    edge_ids: arcs.map(_ => -1),
  }

  for id, edge in edges {
    invariant draft == Draft { ..draft, trial, first_arc, arcs, arcs_from_a }
    invariant draft.has_sizes() and draft.is_sound() and arcs_from_a.size == id
    invariant every node, amount in excess {
      amount == trial.excess_before(halves(trial), node, id)
    }

    proof halves_have_room(trial, id)
    proof next_positions_are_free(draft)
    whole = scale * edge.weight
    share = whole / 2
    excess[edge.a] += share
    excess[edge.b] += whole - share
    first_arc[edge.a] -= 1
    from_a = first_arc[edge.a]
    first_arc[edge.b] -= 1
    from_b = first_arc[edge.b]
    arcs[from_a] = Arc { target: edge.b, opposite: from_b, share }
    arcs[from_b] = Arc { target: edge.a, opposite: from_a, share: whole - share }
    arcs_from_a.push(from_a)

    prove whole == trial.whole(id) and share == halves(trial)[id]
    spec edge_ids = draft.edge_ids.with_item_at(from_a, id).with_item_at(from_b, id)
    spec next = Draft { ..draft, first_arc, arcs, arcs_from_a, edge_ids }
    proof edge_is_added(draft, next, from_a, from_b)
    spec draft = next
  }

  network = Network {
    arcs,
    first_arc,
    arcs_from_a,
    excess,
    labels: List.filled(node_count, 0),
    cut_off: node_count,
    trial: proof_only(trial),
    edge_ids: proof_only(draft.edge_ids),
  }

  proof draft_is_finished(draft, network)
  network
}

// Returns where each node's arcs end, and then where they all do.
fn ends_of_arcs(node_count: Size, edges: [Edge]) -> List<Int> {
  proved require is_graph(node_count, edges)
  claim result.size == node_count + 1 and is_layout(edges, [0] + result)
  claim never panics

  var ends = List.filled(node_count + 1, 0)
  for id, edge in edges {
    invariant every node, count in ends {
      count == degree(edges[..id], node) and 0 <= count <= 2 * id
    }

    ends[edge.a] += 1
    ends[edge.b] += 1
  }

  prove every node in 0..=node_count {
    ends_below(edges, node + 1) == ends_below(edges, node) + degree(edges, node)
  }

  for node in 0..node_count {
    invariant every each, end in ends {
      end == if each <= node { ends_below(edges, each + 1) } else { degree(edges, each) }
    }

    ends[node + 1] += ends[node]
  }

  ends
}

// A head start: from the leaves of a spanning forest inward, each node settles its excess or its
// room with its parent, as far as their edge allows. On a path or a tree that's already a maximum
// flow, for the cost of one pass.
fn Network.flow_along_forest(edit self) {
  proved require @is_sound()
  claim @is_sound() and @trial == old @trial and @labels == old @labels
  claim never panics

  @settle_inward(@spanning_forest(is_rung: List.filled(@arcs.size, false)))
}

fn Network.settle_inward(edit self, forest: [Int]) {
  proved require @is_sound(), @has_arcs(forest)
  claim @is_sound() and @trial == old @trial and @labels == old @labels
  claim never panics

  for down in reverse forest {
    Arc { target: child, opposite: up, .. } = @arcs[down]
    @settle(child, up)
  }
}

// Returns the arcs from parents to children, in breadth-first order. A rung is only taken when no
// other arc leads on, so each strand's arcs come together, after the rung that enters it.
fn Network.spanning_forest(self, is_rung: [Bool]) -> List<Int> {
  proved require @is_linked(), is_rung.size == @arcs.size
  claim @has_arcs(result)
  claim never panics
  claim terminates

  var forest = List<Int>(), is_reached = List.filled(@excess.size, false), done = 0
  var rungs = Deque<Int>()
  for root in 0..@excess.size {
    invariant @has_arcs(forest)
      and done <= forest.size
      and every at in rungs { 0 <= at < @arcs.size }

    if replace(edit is_reached[root], true) { continue }
    var node: Int = root
    loop {
      invariant @has_arcs(forest)
        and done <= forest.size
        and every at in rungs { 0 <= at < @arcs.size }
      decreases is_reached.count(each => not each) + forest.size - done

      spec most = is_reached.count(each => not each) + forest.size
      for at in @first_arc[node]..@first_arc[node + 1] {
        invariant is_reached.count(each => not each) + forest.size == most

        if is_rung[at] {
          rungs.push_back(at)
        } else if not replace(edit is_reached[@arcs[at].target], true) {
          forest.push(at)
        }
      }

      while done == forest.size and rungs.pop_front() is some(at) {
        invariant @has_arcs(forest) and done <= forest.size
        invariant is_reached.count(each => not each) + forest.size == most

        if not replace(edit is_reached[@arcs[at].target], true) { forest.push(at) }
      }

      if done == forest.size { break }
      node = @arcs[forest[done]].target
      done += 1
    }
  }

  forest
}

// Passes a node's excess or its room along one of its arcs, as far as the edge allows.
fn Network.settle(edit self, node: Int, at: Int) {
  proved require @is_sound(), @has_arc(node, at)
  claim @is_sound() and @has_links_of(old self) and @labels == old @labels
  claim never panics

  proof push_has_room(self, node, at)
  Arc { opposite, share, .. } = @arcs[at]
  @push(node, at, @excess[node].clamp(-@arcs[opposite].share, share))
}

// Moves weight from a node along one of its arcs, or back if the amount is negative.
fn Network.push(edit self, node: Int, at: Int, amount: i128) {
  proved require @is_sound(), @has_arc(node, at)
  proved require -@arcs[@arcs[at].opposite].share <= amount <= @arcs[at].share
  claim @is_after_push(old self, node, at, amount) and @is_sound()
  claim never panics

  proof push_has_room(self, node, at)
  Arc { target, opposite, .. } = @arcs[at]
  @arcs[at].share -= amount
  @arcs[opposite].share += amount
  @excess[node] -= amount
  @excess[target] += amount
  proof push_is_sound(old self, self, node, at, amount)
}

// Most cuts are finished by then, and so don't pay for any.
const rounds_before_sweeps = 8

// Moves weight until every node with an excess is cut off. It leaves the labels exact.
fn Network.maximize_flow(edit self) {
  proved require @is_flowing()
  claim @is_flowing() and @trial == old @trial and @bounds_labelings(@labels) and @has_gap()
  claim every node in 0..@cut_off { not @is_active(node) }
  claim never panics
  claim terminates

  var rounds = 0, sweeps_due = rounds_before_sweeps
  loop {
    invariant @is_flowing() and @trial == old @trial
    decreases (@cut_off - rounds, @headroom(), @height())

    spec unmeasured = self
    var round = @start_round()
    if round.active.is_empty() { return }

    spec measured = self
    spec fresh = round
    proof labels_rise(unmeasured.labels, @labels, @cut_off)
    while round.work_left > 0 and round.active.pop_front() is some(node) {
      invariant @is_in_round(round) and @trial == old @trial
      invariant @is_ahead_of(measured) or (self == measured and identical(round, fresh))
      decreases (@headroom(), @height(), round.active.size)

      proof progress_is_limited(self)
      @discharge(node, edit round)
    }

    // Rounds are slow on long graphs and sweeps on wide ones, so they take turns that double in
    // length. Only rounds are sure to finish, so sweeps stop once there's been a round per node.
    if rounds >= @cut_off { continue }
    rounds += 1
    if rounds == sweeps_due {
      @sweep_back_and_forth(rounds)
      sweeps_due = 2 * rounds
    }
  }
}

// Sets each label to the exact distance, by a breadth-first search from the nodes that have room.
fn Network.start_round(edit self) -> Round {
  spec before = old self
  proved require @is_linked()
  claim @is_relabeled(before) and before.is_labeling(@labels) and before.bounds_labelings(@labels)
  claim @has_gap() and result.next_arc == @first_arc and result.work_left > 0
  claim every node in result.active { @is_active(node) }
  claim result.active.size > 0 or every node in 0..@cut_off { not @is_active(node) }
  claim never panics
  claim terminates

  var reached = List<Int>()
  for node, excess in @excess {
    invariant every each in reached { 0 <= each < node and @excess[each] < 0 }
    invariant every each in 0..node { @excess[each] >= 0 or reached.has(each) }
    invariant reached.size + @labels[..node].count(label => label == @cut_off) == node

    @labels[node] = if excess < 0 { 0 } else { @cut_off }
    if excess < 0 { reached.push(node) }
  }

  var round = Round { next_arc: @first_arc, work_left: 2 * (@arcs.size + @labels.size) + 1 }
  var done = 0
  while reached.get(done) is some(node) {
    invariant @is_relabeled(before) and before.has_searched(@labels, reached, done)
    invariant round.active.size > 0 or every at in 0..done { @excess[reached[at]] <= 0 }
    decreases @cut_off - done

    if @excess[node] > 0 { round.active.push_front(node) }
    for offset, arc in @arcs[@first_arc[node]..@first_arc[node + 1]] {
      invariant @is_relabeled(before) and before.has_searched(@labels, reached, done)
      invariant every at in @first_arc[node]..@first_arc[node] + offset {
        @arcs[@arcs[at].opposite].share <= 0 or @labels[@arcs[at].target] <= @labels[node] + 1
      }

      if @labels[arc.target] == @cut_off and @arcs[arc.opposite].share > 0 {
        proof neighbor_is_reached(before, @labels, reached, done, @first_arc[node] + offset)
        @labels[arc.target] = @labels[node] + 1
        reached.push(arc.target)
      }
    }

    done += 1
  }

  round
}

// Pushes a node's excess to neighbors with a lower label, until it has none or is cut off.
fn Network.discharge(edit self, node: Int, edit round: Round) {
  proved require @is_in_round(round), 0 <= node < @cut_off, @excess[node] >= 0
  claim @is_in_round(round) and @trial == old @trial
  claim @is_ahead_of(old self)
    or (@is_even_with(old self)
      and round.active.size == old round.active.size
      and not (old self).is_active(node))
  claim never panics
  claim terminates

  while @labels[node] < @cut_off {
    invariant @is_in_round(round) and @has_links_of(old self) and @excess[node] >= 0
    invariant @is_ahead_of(old self)
      or (@is_even_with(old self)
        and round.active.size == old round.active.size
        and @is_active(node) == (old self).is_active(node))
    decreases @cut_off - @labels[node]

    lower = @labels[node] - 1
    for at in round.next_arc[node]..@first_arc[node + 1] {
      invariant @is_in_round(round) and @has_links_of(old self) and @excess[node] >= 0
      invariant @is_ahead_of(old self)
        or (@is_even_with(old self)
          and round.active.size == old round.active.size
          and @is_active(node) == (old self).is_active(node))
      invariant @labels[node] == lower + 1 and @is_blocked(node, at)

      proof arc_is_level(self, node, at)
      round.spend(1)
      arc = @arcs[at]
      if arc.share == 0 or @labels[arc.target] != lower { continue }
      amount = min(@excess[node], arc.share)
      spec before = self
      @push(node, at, amount)
      proof push_is_downhill(before, self, round, node, at, amount)
      if 0 < @excess[arc.target] <= amount { round.active.push_back(arc.target) }
      if @excess[node] == 0 {
        round.next_arc[node] = at
        return
      }
    }

    @relabel(node, edit round)
  }
}

// Raises a node's label to just above that of the lowest neighbor that it can push to.
fn Network.relabel(edit self, node: Int, edit round: Round) {
  proved require @is_in_round(round), 0 <= node < @cut_off, @excess[node] >= 0
  proved require @labels[node] < @cut_off, @is_blocked(node, @first_arc[node + 1])
  claim @is_in_round(round)
    and @is_relabeled(old self)
    and round.active.size == old round.active.size
  claim @labels[node] > (old @labels)[node] and @headroom() < (old self).headroom()
  claim never panics

  var label: Int = @cut_off
  arcs = @arcs[@first_arc[node]..@first_arc[node + 1]]
  for arc in arcs {
    if arc.share > 0 { label = min(label, @labels[arc.target] + 1) }
  }

  @labels[node] = label
  proof relabel_is_level(old self, self, node, label)
  round.next_arc[node] = @first_arc[node]
  round.spend(arcs.size + 1)
}
