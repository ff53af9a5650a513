// A fixed number of timers, which finds the earliest at once and sets one in logarithmic time.

// A timer is a u64, so that a time plus a length always fits, and is always earlier than this.
pub const unset: u64 = u64.max_value()

pub data Timer { due: u64, id: Size }

// A tournament tree. The second half holds the timers, and node n is the earlier of 2n and 2n + 1.
pub type Timers { nodes: List<Timer> } where nodes.size >= 2

pub fn Timers.new(count: Size) -> Timers {
  Timers { nodes: List.filled(2 * max(count, 1), Timer { due: unset, id: 0 }) }
}

pub fn Timers.earliest(self) -> Timer { @nodes[1] }

pub fn Timers.set(edit self, id: Size, due: u64) {
  var node = @nodes.size / 2 + id, winner = Timer { due, id }
  @nodes[node] = winner
  while node > 1 {
    rival = @nodes[node ^ 1]
    if rival.due < winner.due { winner = rival }
    node >>= 1
    @nodes[node] = winner
  }
}
