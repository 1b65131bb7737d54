// Carries weight over long distances, where push-relabel alone can take quadratic time.
//
// Push-relabel follows the shortest routes however narrow they are, and learns of a dead end a step
// at a time. A sweep follows the widest routes, and each node passes on all that it has gathered.
// Sweeps move excess toward room, and then room toward excess, so both end up in ever fewer nodes.
// They only save time: the flow is right whatever they push.

part of cut

// What a sweep moves.
type Cargo = excess | room

fn Cargo.is_at(self, excess: i128) -> Bool {
  if self is :excess { excess > 0 } else { excess < 0 }
}

fn Cargo.opposite(self) -> Cargo {
  if self is :excess { :room } else { :excess }
}

// Sweeps up to `count` times, and stops early if the flow is finished.
fn Network.sweep_back_and_forth(edit self, count: Int) {
  proved require @is_sound()
  claim @is_flowing() and @trial == old @trial
  claim never panics
  claim terminates

  var cargo = Cargo.room
  for _ in 0..count {
    if not @sweep(cargo) { break }
    cargo = cargo.opposite()
  }

  // The pushes took no notice of the labels, and 0 is always a lower bound.
  for edit label in @labels { label = 0 }
}

// From the end of the order to its start, each node passes its cargo to the nodes before it.
// Returns false if no cargo could get anywhere.
fn Network.sweep(edit self, cargo: Cargo) -> Bool {
  proved require @is_sound()
  claim @is_sound() and @trial == old @trial
  claim never panics
  claim terminates

  order = @widest_first(cargo)
  var is_before = List.filled(@node_count, false), has_moved = false
  for node in order { is_before[node] = true }
  for node in reverse order {
    is_before[node] = false
    for at in @first_arc[node]..@first_arc[node + 1] {
      if not cargo.is_at(@excess[node]) { break }
      if is_before[@arcs[at].target] {
        @settle(node, at)
        has_moved = true
      }
    }
  }

  has_moved
}

// An i128 that isn't negative has at most this many bits.
const most_bits = 127

// Lists the nodes that could use up this cargo, and then those that could pass it to them. The next
// is always one that could pass the most to those before it, to within a factor of two, and among
// those the one that has waited longest.
fn Network.widest_first(self, cargo: Cargo) -> List<Int> {
  proved require @is_linked()
  claim every node in result { 0 <= node < @node_count }
  claim never panics
  claim terminates

  // A node's width is how much it could pass to those that are listed. There's a queue for each
  // number of bits that a width can have, and a node joins another as its width grows.
  var widths = List.filled(@node_count, i128(0)), queues = List.filled(most_bits + 1, Deque<Int>())
  for node, excess in @excess {
    invariant queues.size == most_bits + 1 and holds_nodes(queues, @node_count)

    if cargo.opposite().is_at(excess) { queues[most_bits].push_back(node) }
  }

  var order = List<Int>(), is_listed = List.filled(@node_count, false), top = most_bits
  while top > 0 {
    invariant queues.size == most_bits + 1 and holds_nodes(queues, @node_count)
    invariant every width in widths { width >= 0 }
    decreases (is_listed.count(each => not each), top, queues[top].size)

    node = queues[top].pop_front() else {
      top -= 1
      continue
    }

    if replace(edit is_listed[node], true) { continue }
    order.push(node)
    for arc in @arcs[@first_arc[node]..@first_arc[node + 1]] {
      invariant every width in widths { width >= 0 }

      if is_listed[arc.target] { continue }
      share = if cargo is :excess { @arcs[arc.opposite].share } else { arc.share }
      if share <= 0 { continue }

      // A width only sets the order, so this needn't rest on a proof that the sum fits.
      width = widths[arc.target].checked_add(share) else i128.max_value()
      bits = bit_count(width)
      if bits > bit_count(replace(edit widths[arc.target], width)) {
        queues[bits].push_back(arc.target)
        top = max(top, bits)
      }
    }
  }

  order
}

fn bit_count(amount: i128) -> Int {
  proved require amount >= 0
  claim 0 <= result <= most_bits

  high = u64.wrap(amount >> 64)
  if high > 0 { 64 + high.bit_width() } else { u64.wrap(amount).bit_width() }
}

spec fn holds_nodes(queues: [Deque<Int>], node_count: Int) -> Bool {
  every queue in queues {
    every node in queue { 0 <= node < node_count }
  }
}
