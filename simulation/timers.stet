// A fixed number of timers, which finds the earliest at once and sets one in logarithmic time.

// A timer is a u64, so that a time plus a length always fits, and is always earlier than this.
pub const unset: u64 = u64.max_value()

pub data Timer { due: u64, id: Size }

// A tournament tree. The second half holds the timers, and node n is the earlier of 2n and 2n + 1.
// A tie goes to the side that was set last.
pub type Timers { nodes: List<Timer> } where nodes.size >= 2

pub fn Timers.new(count: Size) -> Timers {
  Timers { nodes: List.filled(2 * max(count, 1), Timer { due: unset, id: 0 }) }
}

pub fn Timers.earliest(self) -> Timer { @nodes[1] }

pub fn Timers.set(edit self, id: Size, due: u64) {
  var node = @nodes.size / 2 + id, winner = Timer { due, id }
  @nodes[node] = winner
  while node > 1 {
    rival = @nodes[node ^ 1]
    if rival.due < winner.due { winner = rival }
    node >>= 1
    @nodes[node] = winner
  }
}

// Makes every timer later by the same amount, and keeps the order of ties. None may be unset.
pub fn Timers.put_off_all(edit self, delay: u64) {
  for edit node in @nodes[1..] { node.due += delay }
}

// Sets every timer at once. Where a node's two sides tie, `is_odd_later` says whether its side
// 2n + 1 is the one that was set last. If it can't tell, this gives up and returns false.
pub fn Timers.set_all(
  edit self,
  due_of: fn(Size) -> u64,
  is_odd_later: fn(Size, Timer, Timer) -> Bool?,
) -> Bool {
  count = @nodes.size / 2
  for id in 0..count { @nodes[count + id] = Timer { due: due_of(id), id } }
  for node in reverse 1..count {
    even = @nodes[2 * node]
    odd = @nodes[2 * node + 1]
    var odd_wins = odd.due < even.due
    if odd.due == even.due { odd_wins = is_odd_later(node, even, odd) else return false }
    @nodes[node] = if odd_wins { odd } else { even }
  }

  true
}

// Visits the ids of the timers under a node, in a tree of `count` timers.
pub inline fn each_under(node: Size, count: Size, visit: fn(Size)) {
  var start = node, end = node + 1
  while start < 2 * count {
    for leaf in max(start, count)..min(end, 2 * count) { visit(leaf - count) }
    (start, end) = (2 * start, 2 * end)
  }
}
