// Calculates the longest that each task can wait, whatever the tasks' offsets are.
//
// The queue is first in, first out, and has at most one request from each core. While a waiter has
// its core, the holder is running somewhere. So a request spends at most one hold from each other
// core spinning or lending. Counting that as part of the task's own work leaves one ordinary core
// with priority ceilings, which the usual response-time analysis covers.

import ./demand { Load, longest_response, time_to_finish }
import ./task_set { LockId, Rank, Span, TaskId, TaskSet, Time }

// A bound is none if it's too large for an Int, or for `wait` and `response`, if it's longer than
// both the task's period and its deadline.
pub data LockBounds {
  lock: LockId,
  spin: Time?,  // The time that one request spends spinning or lending its core.
  wait: Time?,  // The time from a request to its grant, which includes being preempted.
}

pub data TaskBounds {
  response: Time?,          // The time from a job's arrival to its end.
  locks: List<LockBounds>,  // These are in the order that the task first uses them.
}

// Returns the bounds of each task, in the order that the tasks were given.
pub fn bounds_of(set: TaskSet) -> List<TaskBounds> {
  var analysis = Analysis { spins: longest_spins(set) }
  var bounds = List.filled_by(set.tasks.size, _ => TaskBounds { response: none, locks: [] })
  for core in 0..set.core_count {
    tasks = set.tasks_on(core)
    analysis.loads.clear()
    analysis.blocking.clear()
    for task in tasks { analysis.add_task(set, task) }
    for rank, task in tasks { bounds[task] = analysis.bounds(set, task, rank) }
  }

  bounds
}

// The longest hold of one lock on the core that's being looked at, and the sum of every core's.
type Holds { longest_here: Int = 0, whole_line: i128 = 0 }

// Returns the longest that each of the set's uses can spin, which is one hold from each other core.
fn longest_spins(set: TaskSet) -> List<i128> {
  var locks = List.filled(set.locks.size, Holds {}), spins = List.filled(set.uses.size, i128(0))
  for core in 0..set.core_count {
    set.each_use_on(core, (_, use) => {
      edit holds = locks[use.lock]
      growth = max(use.longest_hold - holds.longest_here, 0)
      holds.longest_here += growth
      holds.whole_line += growth
    })

    set.each_use_on(core, (at, use) => { spins[at] = -locks[use.lock].longest_here })
    set.each_use_on(core, (_, use) => { locks[use.lock].longest_here = 0 })
  }

  for at, use in set.uses { spins[at] += locks[use.lock].whole_line }
  spins
}

// `spins` is by use. `loads` and `blocking` are by rank, for one core at a time.
type Analysis { spins: List<i128>, loads: List<Load> = [], blocking: List<i128> = [] }

fn Analysis.add_task(edit self, set: TaskSet, task: TaskId) {
  rank = @loads.size
  var cost = i128(0)
  for segment in set.segments_of(task) {
    cost += segment.length
    if segment.lock is not none { cost += @spins[segment.use] }
  }

  // A request holds up the more urgent tasks as far as its ceiling, but each only once a backlog.
  for at, use in set.uses_of(task) {
    request = @spins[set.use_spans[task].start + at] + use.longest_hold
    for edit blocking in @blocking[use.ceiling..rank] { blocking = max(blocking, request) }
  }

  @loads.push(Load { cost, period: set.tasks[task].period })
  @blocking.push(0)
}

fn Analysis.bounds(self, set: TaskSet, task: TaskId, rank: Rank) -> TaskBounds {
  limit = max(set.tasks[task].period, set.tasks[task].time_allowed())
  Span { start, end } = set.use_spans[task]
  locks = List.filled_by(end - start, at => {
    use = set.uses[start + at]
    spin = @spins[start + at]
    LockBounds {
      lock: use.lock,
      spin: Time.of(spin),
      wait: time_to_finish(spin, @loads[..use.ceiling], limit),
    }
  })

  response = longest_response(@loads[rank], @blocking[rank], @loads[..rank], limit)
  TaskBounds { response, locks }
}
