// Finishes the flow by push-relabel, from wherever a head start left it.

part of cut

// What push-relabel keeps track of between two measurements of the labels.
type Round {
  // The first arc that each node may still be able to push along.
  next_arc: List<Int>,
  // The nodes that have an excess to push. They take turns, since always choosing the highest label
  // was over ten times slower on long, thin graphs.
  active: Deque<Int> = Deque(),
  // Labels drift below the true distances, so they're measured again after about twice the work
  // that measuring them takes. Each arc that's looked at counts, whether to push or to relabel.
  work_left: Size,
}

fn Round.spend(edit self, work: Size) { @work_left = max(@work_left - work, 0) }

// How many rounds of push-relabel run before the first sweep. Most cuts need fewer rounds than
// this, and so never pay for a sweep.
const rounds_before_sweeps = 8

// Moves weight until every node with an excess is cut off. It leaves the labels exact.
fn Network.maximize_flow(edit self) {
  proved require @is_flowing()
  claim @is_flowing() and @trial == old @trial and @bounds_labelings(@labels) and @has_gap()
  claim every node in 0..@node_count { not @is_active(node) }
  claim never panics
  claim terminates

  var rounds = 0, sweeps_due = rounds_before_sweeps
  loop {
    invariant @is_flowing() and @trial == old @trial
    decreases (@node_count - rounds, @headroom(), @height())

    spec unmeasured = self
    var round = @start_round()
    if round.active.is_empty() { return }

    spec measured = self
    spec fresh = round
    proof labels_rise(unmeasured.labels, @labels, @cut_off_label())
    while round.work_left > 0 and round.active.pop_front() is some(node) {
      invariant @is_in_round(round) and @trial == old @trial
      invariant @is_ahead_of(measured) or (self == measured and identical(round, fresh))
      decreases (@headroom(), @height(), round.active.size)

      proof progress_is_limited(self)
      @discharge(node, edit round)
    }

    // Rounds are slow on long graphs and sweeps on wide ones, so they take turns that double in
    // length. Only rounds are sure to finish, so sweeps stop once there's been a round per node.
    if rounds >= @node_count { continue }
    rounds += 1
    if rounds == sweeps_due {
      @sweep_back_and_forth(rounds)
      sweeps_due = 2 * rounds
    }
  }
}

// Sets each label to the exact distance, by a breadth-first search from the nodes that have room.
fn Network.start_round(edit self) -> Round {
  spec before = old self
  proved require @is_linked()
  claim @is_relabeled(before) and before.is_labeling(@labels) and before.bounds_labelings(@labels)
  claim @has_gap() and result.next_arc == @first_arc and result.work_left > 0
  claim every node in result.active { @is_active(node) }
  claim result.active.size > 0 or every node in 0..@node_count { not @is_active(node) }
  claim never panics
  claim terminates

  var reached = List<Int>()
  for node, excess in @excess {
    invariant every each in reached { 0 <= each < node and @excess[each] < 0 }
    invariant every each in 0..node { @excess[each] >= 0 or reached.has(each) }
    invariant reached.size + @labels[..node].count(label => label == @cut_off_label()) == node

    @labels[node] = if excess < 0 { 0 } else { @cut_off_label() }
    if excess < 0 { reached.push(node) }
  }

  var round = Round { next_arc: @first_arc, work_left: 2 * (@arcs.size + @labels.size) + 1 }
  var done = 0
  while reached.get(done) is some(node) {
    invariant @is_relabeled(before) and before.has_searched(@labels, reached, done)
    invariant round.active.size > 0 or every at in 0..done { @excess[reached[at]] <= 0 }
    decreases @node_count - done

    if @excess[node] > 0 { round.active.push_front(node) }
    for offset, arc in @arcs[@first_arc[node]..@first_arc[node + 1]] {
      invariant @is_relabeled(before) and before.has_searched(@labels, reached, done)
      invariant every at in @first_arc[node]..@first_arc[node] + offset {
        @arcs[@arcs[at].opposite].share <= 0 or @labels[@arcs[at].target] <= @labels[node] + 1
      }

      if @labels[arc.target] == @cut_off_label() and @arcs[arc.opposite].share > 0 {
        proof neighbor_is_reached(before, @labels, reached, done, @first_arc[node] + offset)
        @labels[arc.target] = @labels[node] + 1
        reached.push(arc.target)
      }
    }

    done += 1
  }

  round
}

// Pushes a node's excess to neighbors with a lower label, until it has none or is cut off.
fn Network.discharge(edit self, node: Int, edit round: Round) {
  proved require @is_in_round(round), 0 <= node < @node_count, @excess[node] >= 0
  claim @is_in_round(round) and @trial == old @trial
  claim @is_ahead_of(old self)
    or (@is_even_with(old self)
      and round.active.size == old round.active.size
      and not (old self).is_active(node))
  claim never panics
  claim terminates

  while @labels[node] < @cut_off_label() {
    invariant @is_in_round(round) and @has_links_of(old self) and @excess[node] >= 0
    invariant @is_ahead_of(old self)
      or (@is_even_with(old self)
        and round.active.size == old round.active.size
        and @is_active(node) == (old self).is_active(node))
    decreases @cut_off_label() - @labels[node]

    lower = @labels[node] - 1
    for at in round.next_arc[node]..@first_arc[node + 1] {
      invariant @is_in_round(round) and @has_links_of(old self) and @excess[node] >= 0
      invariant @is_ahead_of(old self)
        or (@is_even_with(old self)
          and round.active.size == old round.active.size
          and @is_active(node) == (old self).is_active(node))
      invariant @labels[node] == lower + 1 and @is_blocked(node, at)

      proof arc_is_level(self, node, at)
      round.spend(1)
      arc = @arcs[at]
      if arc.share == 0 or @labels[arc.target] != lower { continue }
      amount = min(@excess[node], arc.share)
      spec before = self
      @push(node, at, amount)
      proof push_is_downhill(before, self, round, node, at, amount)
      if 0 < @excess[arc.target] <= amount { round.active.push_back(arc.target) }
      if @excess[node] == 0 {
        round.next_arc[node] = at
        return
      }
    }

    @relabel(node, edit round)
  }
}

// Raises a node's label to just above that of the lowest neighbor that it can push to.
fn Network.relabel(edit self, node: Int, edit round: Round) {
  proved require @is_in_round(round), 0 <= node < @node_count, @excess[node] >= 0
  proved require @labels[node] < @cut_off_label(), @is_blocked(node, @first_arc[node + 1])
  claim @is_in_round(round)
    and @is_relabeled(old self)
    and round.active.size == old round.active.size
  claim @labels[node] > (old @labels)[node] and @headroom() < (old self).headroom()
  claim never panics

  var label: Int = @cut_off_label()
  arcs = @arcs[@first_arc[node]..@first_arc[node + 1]]
  for arc in arcs {
    if arc.share > 0 { label = min(label, @labels[arc.target] + 1) }
  }

  @labels[node] = label
  proof relabel_is_level(old self, self, node, label)
  round.next_arc[node] = @first_arc[node]
  round.spend(arcs.size + 1)
}
