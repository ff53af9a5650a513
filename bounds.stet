// Calculates the longest that each task can wait, whatever the tasks' offsets are.
//
// The queue is first in, first out, and has at most one request from each core. While a waiter has
// its core, the holder is running somewhere. So a request spends at most one hold from each other
// core spinning or lending. Counting that as part of the task's own work leaves one ordinary core
// with priority ceilings, which the usual response-time analysis covers.
//
// A request also has an *allowance* for the holders' moves. A holder only leaves a core that has
// been taken by an *interrupter*, which is a task above the lock's ceiling there. Each holder can
// make one move for a job that came before its turn or before the request, and a line has one
// holder from each core. Any other move takes a new job of an interrupter. A move takes its
// holder's cost, so a task whose own moves are free may still need an allowance.
//
// A task can only use an allowance whose window is within its own limit, whoever that belongs to.
// `lock_bounds` tests that for the task's own. A response, or a wait behind another task's jobs,
// needs no such test, since it has room for the whole request and so is no shorter than the window.

import ./cutoffs { Cutoffs, cutoffs_of }
import ./demand { Allowance, Load, Moves, find_allowance, longest_response, time_to_finish }
import ./task_set { CoreId, LockId, Rank, Span, Task, TaskId, TaskSet, Time }

// A bound is none if it's too large for an Int, or for `wait` and `response`, if it's longer than
// both the task's period and its deadline. `moving` is none if the whole request may take that
// long, and then so are `spin`, `wait` and the task's response.
pub data LockBounds {
  lock: LockId,
  spin: Time?,        // The time that one request spends spinning or lending its core.
  wait: Time?,        // The time from a request to its grant, which includes being preempted.
  moving: Time? = 0,  // The time that holders spend moving, from a request to its release.
}

pub data TaskBounds {
  response: Time?,          // The time from a job's arrival to its end.
  locks: List<LockBounds>,  // These are in the order that the task first uses them.
}

// This stands for a spin whose allowance no task can use. It's beyond every Time, so any bound that
// counts it is none.
const unbounded: i128 = 1 << 63

// The allowance of a request whose holders all stay home or move for free. It suits any limit.
const no_moves = Allowance { moving: 0, window: 0 }

// Returns the bounds of each task, in the order that the tasks were given.
pub fn bounds_of(set: TaskSet) -> List<TaskBounds> {
  var analysis = Analysis {
    user_cores: if set.largest_move_cost > 0 { user_cores_of(set) } else { [] },
    cutoffs: if set.largest_move_cost > 0 { cutoffs_of(set) } else { [] },
    holds_ahead: holds_ahead_of(set),
    allowances: List<Allowance?>.filled(set.uses.size, no_moves),
  }

  var bounds = List.filled_by(set.tasks.size, _ => TaskBounds { response: none, locks: [] })
  for core in 0..set.core_count {
    tasks = set.tasks_on(core)
    analysis.start_core(tasks.size)
    for task in tasks { analysis.add_task(set, task) }
    for rank, task in tasks { bounds[task] = analysis.task_bounds(set, task, rank) }
  }

  bounds
}

// The longest hold of one lock on the latest core to use it, and the sum of every core's.
type Holds { core: CoreId = 0, longest_here: Int = 0, whole_line: i128 = 0 }

// Adds up, for each of the set's uses, the longest hold of its lock on each other core.
fn holds_ahead_of(set: TaskSet) -> List<i128> {
  var locks = List.filled(set.locks.size, Holds {}), ahead = List.filled(set.uses.size, i128(0))
  for core in 0..set.core_count {
    set.each_use_on(core, (_, use) => {
      edit holds = locks[use.lock]
      if replace(edit holds.core, core) != core { holds.longest_here = 0 }
      growth = max(use.longest_hold - holds.longest_here, 0)
      holds.longest_here += growth
      holds.whole_line += growth
    })

    set.each_use_on(core, (at, use) => { ahead[at] = -locks[use.lock].longest_here })
  }

  for at, use in set.uses { ahead[at] += locks[use.lock].whole_line }
  ahead
}

// A core that uses a lock. The tasks that rank before `ceiling` are the lock's interrupters there.
type UserCore {
  core: CoreId,
  ceiling: Rank,
  move_cost: Time = 0,  // The largest of the lock's users there.
}

fn user_cores_of(set: TaskSet) -> List<List<UserCore>> {
  var by_lock = List.filled(set.locks.size, List<UserCore>())
  for core in 0..set.core_count {
    for task in set.tasks_on(core) {
      for use in set.uses_of(task) {
        edit found = by_lock[use.lock]
        if found.last()?.core != core { found.push(UserCore { core, ceiling: use.ceiling }) }
        edit latest = found[found.size - 1]
        latest.move_cost = max(latest.move_cost, set.move_cost_of(task))
      }
    }
  }

  by_lock
}

// Allows one move for the holder from each core that has an interrupter, since no other holder ever
// leaves home. Each job of any interrupter allows one more, for the costliest of them.
fn list_moves(edit moves: Moves, set: TaskSet, user_cores: [UserCore], requester: TaskId) {
  home = set.tasks[requester].core
  var fixed = i128(0), largest = 0
  for each in user_cores {
    if each.ceiling == 0 { continue }
    cost = if each.core == home { set.move_cost_of(requester) } else { each.move_cost }
    fixed += cost
    largest = max(largest, cost)
  }

  moves.fixed = fixed
  moves.loads.clear()
  moves.loads.reserve(user_cores.sum(each => each.ceiling))
  for each in user_cores {
    for task in set.tasks_on(each.core)[..each.ceiling] {
      moves.loads.push(Load { cost: largest, period: set.tasks[task].period })
    }
  }
}

// Returns the longest window in which an allowance could give a bound to its own task or another.
fn longest_useful_window(task: Task, cutoffs: Cutoffs, holds: i128, moves: Moves) -> Time {
  longest = max(task.limit(), cutoffs.for_blocked)
  if cutoffs.for_less_urgent <= longest { return longest }

  // Once a job costs its whole period, it leaves nothing for the less urgent tasks.
  fills_period = moves.time_to_spend(task.period - holds)
  max(longest, Time(min(fills_period, i128(cutoffs.for_less_urgent))))
}

type Analysis {
  // These are empty unless moves have a cost.
  user_cores: List<List<UserCore>>,  // By lock.
  cutoffs: List<Cutoffs>,            // By use.

  // These are by use. An allowance is none if its window is too long for any task.
  holds_ahead: List<i128>,
  allowances: List<Allowance?>,

  // These are by rank, for one core at a time.
  loads: List<Load> = [],
  blocking: List<i128> = [],

  // This is for one allowance at a time, and is only kept to reuse its memory.
  moves: Moves = Moves { fixed: 0, loads: [] },
}

// Returns the longest that one of a use's requests can spend spinning or lending its core.
fn Analysis.spin(self, at: Size) -> i128 {
  allowance = @allowances[at] else return unbounded
  @holds_ahead[at] + allowance.moving
}

// The core's more urgent tasks have to have been added, since an allowance needs their costs.
fn Analysis.allowance(edit self, set: TaskSet, task: TaskId, at: Size) -> Allowance? {
  use = set.uses[at]
  if @user_cores[use.lock].size == 1 { return no_moves }

  list_moves(edit @moves, set, @user_cores[use.lock], task)
  if @moves.fixed == 0 { return no_moves }

  holds = @holds_ahead[at] + use.longest_hold
  limit = longest_useful_window(set.tasks[task], @cutoffs[at], holds, @moves)
  find_allowance(@moves, holds, @loads[..use.ceiling], limit)
}

// Counts the holds that can end on a borrowed core with steps still to come.
fn Analysis.trips_home(self, set: TaskSet, task: TaskId) -> Int {
  segments = set.segments_of(task)
  segments[..segments.size - 1].count(segment => {
    segment.lock is some(lock) and @user_cores[lock].size > 1 and set.uses[segment.use].ceiling > 0
  })
}

fn Analysis.start_core(edit self, task_count: Size) {
  @loads.clear()
  @loads.reserve(task_count)
  @blocking.clear()
  @blocking.reserve(task_count)
}

inline fn Analysis.add_task(edit self, set: TaskSet, task: TaskId) {
  rank = @loads.size
  Span { start, end } = set.use_spans[task]
  var cost = i128(0)
  if set.largest_move_cost > 0 {
    for at in start..end { @allowances[at] = @allowance(set, task, at) }
    cost = i128(set.move_cost_of(task)) * @trips_home(set, task)
  }

  for segment in set.segments_of(task) {
    cost += segment.length
    if segment.lock is not none { cost += @spin(segment.use) }
  }

  // A request holds up the more urgent tasks as far as its ceiling, but each only once a backlog.
  for at, use in set.uses_of(task) {
    request = @spin(start + at) + use.longest_hold
    for edit blocking in @blocking[use.ceiling..rank] { blocking = max(blocking, request) }
  }

  @loads.push(Load { cost, period: set.tasks[task].period })
  @blocking.push(0)
}

fn Analysis.task_bounds(self, set: TaskSet, task: TaskId, rank: Rank) -> TaskBounds {
  limit = set.tasks[task].limit()
  Span { start, end } = set.use_spans[task]
  TaskBounds {
    response: longest_response(@loads[rank], @blocking[rank], @loads[..rank], limit),
    locks: List.filled_by(end - start, at => @lock_bounds(set, start + at, limit)),
  }
}

inline fn Analysis.lock_bounds(self, set: TaskSet, at: Size, limit: Time) -> LockBounds {
  use = set.uses[at]
  if @allowances[at] is some(allowance) and allowance.window <= limit {
    spin = @spin(at)
    wait = time_to_finish(spin, @loads[..use.ceiling], limit)
    LockBounds { lock: use.lock, spin: Time.of(spin), wait, moving: allowance.moving }
  } else {
    LockBounds { lock: use.lock, spin: none, wait: none, moving: none }
  }
}
