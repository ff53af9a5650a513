// A fixed number of timers, which finds the earliest at once and sets one in logarithmic time. A
// tie goes to the lowest id.

// A timer is a u64, so that a time plus a length always fits, and is never later than this.
pub const unset: u64 = u64.max_value() - 1

pub data Timer { due: u64 where it <= unset, id: Size }

// A tournament tree. The second half holds the timers, and node n is the earlier of 2n and 2n + 1.
// Its size is a power of two, so that a node's even side always has the lower ids.
pub type Timers { count: Size, nodes: List<Timer> } where nodes.size >= 2

pub fn Timers.new(count: Size) -> Timers {
  size = 2 << (max(count, 1) - 1).bit_width()
  Timers { count, nodes: List.filled(size, Timer { due: unset, id: 0 }) }
}

pub fn Timers.earliest(self) -> Timer { @nodes[1] }

pub fn Timers.set(edit self, id: Size, due: u64) {
  var node = @nodes.size / 2 + id, winner = Timer { due, id }
  @nodes[node] = winner
  while node > 1 {
    // A rival on the odd side loses a tie. Comparing the ids would slow the event loop.
    rival = @nodes[node ^ 1]
    if rival.due + u64((node ^ 1) & 1) <= winner.due { winner = rival }
    node >>= 1
    @nodes[node] = winner
  }
}

// Sets every timer at once, in linear time.
pub fn Timers.set_all(edit self, due_of: fn(Size) -> u64) {
  half = @nodes.size / 2
  for id in 0..@count { @nodes[half + id] = Timer { due: due_of(id), id } }
  for node in reverse 1..half {
    even = @nodes[2 * node]
    odd = @nodes[2 * node + 1]
    @nodes[node] = if odd.due < even.due { odd } else { even }
  }
}
