// Follows each lock's holder from core to core, and times its moves.
//
// A holder *moves* whenever its host changes, even if that takes no time.

import ../task_set { CoreId, LockId, TaskId, TaskSet, Time }

// The moves of one lock's holders.
type Transit {
  host: CoreId = 0,      // Where the holder last ran with the lock, which at first is its own core.
  time_left: Time = 0,   // Of its move there.
  time_spent: Time = 0,  // By all of the lock's holders so far.
}

pub type Transits {
  pub readonly has_costs: Bool,  // If this is false, every move is free.
  locks: List<Transit>,

  // These are by task. They aren't in the ledger's accounts, since larger ones would slow big sets.
  pub readonly costs: List<Time>,
  spent_at_request: List<Time>,  // The `time_spent` of the lock that it last requested, as of then.
}

pub fn Transits.new(set: TaskSet) -> Transits {
  claim result.has_costs_of(set)

  Transits {
    has_costs: set.largest_move_cost > 0,
    locks: List.filled(set.locks.size, Transit {}),
    costs: List.filled_by(set.tasks.size, task => set.move_cost_of(task)),
    spent_at_request: List.filled(set.tasks.size, 0),
  }
}

// A task has the cost that it gave, even if that or the set's is 0, and otherwise the set's.
pub spec fn Transits.has_costs_of(self, set: TaskSet) -> Bool {
  every id, task in set.tasks { @costs.get(id) == (task.move_cost else set.move_cost) }
    and (@has_costs or every cost in @costs { cost == 0 })
}

pub fn Transits.host(self, lock: LockId) -> CoreId { @locks[lock].host }

pub fn Transits.time_left(self, lock: LockId) -> Time { @locks[lock].time_left }

// These are the same for claims, which may name a lock that doesn't exist.
pub spec fn Transits.is_host(self, lock: LockId, core: CoreId) -> Bool {
  @locks.get(lock)?.host == core
}

pub spec fn Transits.move_left(self, lock: LockId) -> Int { @locks.get(lock)?.time_left else 0 }

pub fn Transits.request(edit self, task: TaskId, lock: LockId) {
  @spent_at_request[task] = @locks[lock].time_spent
}

pub fn Transits.spent_since_request(self, task: TaskId, lock: LockId) -> Time {
  @locks[lock].time_spent - @spent_at_request[task]
}

// Each hold starts out from its task's own core, wherever that task's last one ended.
pub fn Transits.start_hold(edit self, lock: LockId, home: CoreId) { @locks[lock].host = home }

// This drops what's left of any earlier move.
pub fn Transits.start_move(edit self, holder: TaskId, lock: LockId, core: CoreId) {
  claim @is_host(lock, core) and @move_left(lock) == @costs[holder]

  @locks[lock].host = core
  @locks[lock].time_left = @costs[holder]
}

// Gives the holder's move as many of these ticks as it needs, and returns the rest.
pub fn Transits.advance(edit self, lock: LockId, ticks: Time) -> Time {
  claim result <= ticks and @move_left(lock) == (old self).move_left(lock) - (ticks - result)
  claim if @has_costs and @move_left(lock) > 0 { result == 0 }

  if not @has_costs { return ticks }

  edit transit = @locks[lock]
  moving = min(ticks, transit.time_left)
  transit.time_left -= moving
  transit.time_spent += moving
  ticks - moving
}
