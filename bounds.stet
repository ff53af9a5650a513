// Calculates the longest that each task can wait, whatever the tasks' offsets are.
//
// The queue is first in, first out, and has at most one request from each core. While a waiter has
// its core, the holder is running somewhere. So a request spends at most one hold from each other
// core spinning or lending. Counting that as part of the task's own work leaves one ordinary core
// with priority ceilings, which the usual response-time analysis covers.
//
// A request also has an *allowance* for the holders' moves. A holder only leaves a core that has
// been taken by an *interrupter*, which is a task above the lock's ceiling there. Each holder can
// make one move for a job that came before its turn or before the request, and a line has one
// holder from each core. Any other move takes a new job of an interrupter. A move takes its
// holder's cost, so a task whose own moves are free may still need an allowance.
//
// Each task judges the allowances that it needs against its own limit, whoever they belong to. That
// takes no test of its own, since a time that has room for another task's request and for the jobs
// that interrupt it is at least as long as the one that its allowance was worked out for.

import ./demand {
  Load, Moves, longest_backlog, longest_response, time_spent_moving, time_to_finish,
}
import ./task_set { CoreId, LockId, LockUse, Rank, Span, Task, TaskId, TaskSet, Time }

// A bound is none if it's too large for an Int, or for `wait` and `response`, if it's longer than
// both the task's period and its deadline. `moving` is none if the whole request may take that
// long, and then so are `spin`, `wait` and the task's response.
pub data LockBounds {
  lock: LockId,
  spin: Time?,        // The time that one request spends spinning or lending its core.
  wait: Time?,        // The time from a request to its grant, which includes being preempted.
  moving: Time? = 0,  // The time that holders spend moving, from a request to its release.
}

pub data TaskBounds {
  response: Time?,          // The time from a job's arrival to its end.
  locks: List<LockBounds>,  // These are in the order that the task first uses them.
}

// This stands for an allowance that no task can use. It's beyond every Time, so any bound that
// counts it is none.
const unbounded: i128 = 1 << 63

// Returns the bounds of each task, in the order that the tasks were given.
pub fn bounds_of(set: TaskSet) -> List<TaskBounds> {
  var analysis = Analysis {
    spins: longest_spins(set),
    allowances: List<Time?>.filled(set.uses.size, 0),
    hosts: if set.largest_move_cost > 0 { hosts_of(set) } else { [] },
  }

  var bounds = List.filled_by(set.tasks.size, _ => TaskBounds { response: none, locks: [] })
  for core in 0..set.core_count {
    tasks = set.tasks_on(core)
    analysis.loads.clear()
    analysis.blocking.clear()
    for task in tasks { analysis.add_task(set, task) }
    for rank, task in tasks { bounds[task] = analysis.bounds(set, task, rank) }
  }

  bounds
}

// The longest hold of one lock on the core that's being looked at, and the sum of every core's.
type Holds { longest_here: Int = 0, whole_line: i128 = 0 }

// Returns the longest that each of the set's uses can spin, which is one hold from each other core.
fn longest_spins(set: TaskSet) -> List<i128> {
  var locks = List.filled(set.locks.size, Holds {}), spins = List.filled(set.uses.size, i128(0))
  for core in 0..set.core_count {
    set.each_use_on(core, (_, use) => {
      edit holds = locks[use.lock]
      growth = max(use.longest_hold - holds.longest_here, 0)
      holds.longest_here += growth
      holds.whole_line += growth
    })

    set.each_use_on(core, (at, use) => { spins[at] = -locks[use.lock].longest_here })
    set.each_use_on(core, (_, use) => { locks[use.lock].longest_here = 0 })
  }

  for at, use in set.uses { spins[at] += locks[use.lock].whole_line }
  spins
}

// A core that uses a lock. The tasks that rank before `ceiling` are the lock's interrupters there.
type Host {
  core: CoreId,
  ceiling: Rank,
  move_cost: Time = 0,  // The largest of the lock's users there.
}

fn hosts_of(set: TaskSet) -> List<List<Host>> {
  var hosts = List.filled(set.locks.size, List<Host>())
  for core in 0..set.core_count {
    for task in set.tasks_on(core) {
      for use in set.uses_of(task) {
        edit found = hosts[use.lock]
        if found.last()?.core != core { found.push(Host { core, ceiling: use.ceiling }) }
        edit host = found[found.size - 1]
        host.move_cost = max(host.move_cost, set.move_cost_of(task))
      }
    }
  }

  hosts
}

// Allows one move for the holder from each core that has an interrupter, since no other holder ever
// leaves home. Each job of any interrupter allows one more, for the costliest of them.
fn moves_among(set: TaskSet, hosts: [Host], requester: TaskId) -> Moves {
  home = set.tasks[requester].core
  var fixed = i128(0), largest = 0
  for host in hosts {
    if host.ceiling == 0 { continue }
    cost = if host.core == home { set.move_cost_of(requester) } else { host.move_cost }
    fixed += cost
    largest = max(largest, cost)
  }

  var loads = List<Load>()
  for host in hosts {
    for task in set.tasks_on(host.core)[..host.ceiling] {
      loads.push(Load { cost: largest, period: set.tasks[task].period })
    }
  }

  Moves { fixed, loads }
}

fn limit_of(set: TaskSet, task: TaskId) -> Time {
  max(set.tasks[task].period, set.tasks[task].time_allowed())
}

// Returns the longest time for which a task's allowance could give another task a bound. A search
// that went further could take many seconds, and would change no answer.
fn limit_for_others(set: TaskSet, task: TaskId, use: LockUse, holds: i128, moves: Moves) -> Time {
  Task { core, priority, period, .. } = set.tasks[task]

  // A job that costs its whole period leaves nothing for the less urgent tasks.
  overrun = moves.time_to_spend(period - holds)
  var longest = 0
  for other in set.tasks_on(core)[use.ceiling..] {
    if other == task { continue }

    // A blocked task's backlog outlasts the request, and has only so many jobs in which to clear.
    is_blocked = set.tasks[other].priority > priority
    useful = if is_blocked { i128(longest_backlog) * set.tasks[other].period } else { overrun }
    longest = max(longest, Time(min(useful, i128(limit_of(set, other)))))
  }

  longest
}

type Analysis {
  hosts: List<List<Host>>,  // By lock, if moves have a cost.

  // These are by use. A spin includes its allowance once its task has been added, even one that's
  // none for that task, since others may still use it.
  spins: List<i128>,
  allowances: List<Time?>,

  // These are by rank, for one core at a time.
  loads: List<Load> = [],
  blocking: List<i128> = [],
}

// The core's more urgent tasks have to have been added, since an allowance needs their costs.
fn Analysis.allow_for_moves(edit self, set: TaskSet, task: TaskId) {
  for at in set.use_spans[task].start..set.use_spans[task].end {
    use = set.uses[at]
    hosts = @hosts[use.lock]
    if hosts.size == 1 { continue }

    moves = moves_among(set, hosts, task)
    if moves.fixed == 0 { continue }  // Every holder either stays home or moves for free.

    holds = @spins[at] + use.longest_hold
    interrupters = @loads[..use.ceiling]
    limit = limit_of(set, task)
    var allowance = time_spent_moving(moves, holds, interrupters, limit)
    @allowances[at] = allowance
    if allowance is none {
      further = limit_for_others(set, task, use, holds, moves)
      if further > limit {
        allowance = time_spent_moving(moves, holds, interrupters, further)
      }
    }

    @spins[at] += if allowance is some(time) { i128(time) } else { unbounded }
  }
}

// Counts the holds that can end on a borrowed core with steps still to come.
fn Analysis.trips_home(self, set: TaskSet, task: TaskId) -> Int {
  segments = set.segments_of(task)
  segments[..segments.size - 1].count(segment => {
    segment.lock is some(lock) and @hosts[lock].size > 1 and set.uses[segment.use].ceiling > 0
  })
}

fn Analysis.add_task(edit self, set: TaskSet, task: TaskId) {
  rank = @loads.size
  var cost = i128(0)
  if set.largest_move_cost > 0 {
    @allow_for_moves(set, task)
    cost = i128(set.move_cost_of(task)) * @trips_home(set, task)
  }

  for segment in set.segments_of(task) {
    cost += segment.length
    if segment.lock is not none { cost += @spins[segment.use] }
  }

  // A request holds up the more urgent tasks as far as its ceiling, but each only once a backlog.
  for at, use in set.uses_of(task) {
    request = @spins[set.use_spans[task].start + at] + use.longest_hold
    for edit blocking in @blocking[use.ceiling..rank] { blocking = max(blocking, request) }
  }

  @loads.push(Load { cost, period: set.tasks[task].period })
  @blocking.push(0)
}

fn Analysis.bounds(self, set: TaskSet, task: TaskId, rank: Rank) -> TaskBounds {
  limit = limit_of(set, task)
  Span { start, end } = set.use_spans[task]
  locks = List.filled_by(end - start, at => {
    use = set.uses[start + at]
    moving = @allowances[start + at]
    spin = if moving is none { unbounded } else { @spins[start + at] }
    LockBounds {
      lock: use.lock,
      spin: Time.of(spin),
      wait: time_to_finish(spin, @loads[..use.ceiling], limit),
      moving,
    }
  })

  response = longest_response(@loads[rank], @blocking[rank], @loads[..rank], limit)
  TaskBounds { response, locks }
}
