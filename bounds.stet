// Calculates the longest that each task can wait, whatever the tasks' offsets are.
//
// The queue is first in, first out, and has at most one request from each core. While a waiter has
// its core, the holder is running somewhere. So a request spends at most one hold from each other
// core spinning or lending. Counting that as part of the task's own work leaves one ordinary core
// with priority ceilings, which the usual response-time analysis covers.

import ./demand { Load, time_to_finish }
import ./task_set { CoreId, LockId, Rank, TaskId, TaskSet, Time }

// A bound is none if it's too large for an Int, or for `wait` and `response`, if it's longer than
// the task's period.
pub data LockBounds {
  lock: LockId,
  spin: Time?,  // The time that one request spends spinning or lending its core.
  wait: Time?,  // The time from a request to its grant, which includes being preempted.
}

pub data TaskBounds {
  response: Time?,          // The time from a job's arrival to its end.
  locks: List<LockBounds>,  // These are in the order that the task first uses them.
}

// Returns the bounds of each task, in the order that the tasks were given.
pub fn bounds_of(set: TaskSet) -> List<TaskBounds> {
  var whole_line = List.filled(set.locks.size, i128(0))
  for core in 0..set.core_count {
    for lock, length in longest_holds(set, core) { whole_line[lock] += length }
  }

  var bounds = List.filled(set.tasks.size, TaskBounds { response: none, locks: [] })
  for core in 0..set.core_count {
    own = longest_holds(set, core)
    spins = List.filled_by(own.size, lock => whole_line[lock] - own[lock])
    analysis = CoreAnalysis.new(set, core, spins)
    for rank, task in set.tasks_on(core) { bounds[task] = analysis.bounds(set, task, rank) }
  }

  bounds
}

// Returns how long a core's tasks hold each lock at most, which is 0 if they don't use it.
fn longest_holds(set: TaskSet, core: CoreId) -> List<Int> {
  var longest = List.filled(set.locks.size, 0)
  for task in set.tasks_on(core) {
    for segment in set.segments_of(task) {
      if segment.lock is some(lock) { longest[lock] = max(longest[lock], segment.length) }
    }
  }

  longest
}

// `spins` and `ceilings` are by lock, and `loads` and `blocking` by rank.
type CoreAnalysis {
  spins: List<i128>,
  ceilings: List<Rank?>,
  loads: List<Load>,
  blocking: List<i128>,
}

fn CoreAnalysis.new(set: TaskSet, core: CoreId, take spins: List<i128>) -> CoreAnalysis {
  tasks = set.tasks_on(core)
  blocking = List.filled(tasks.size, i128(0))
  var analysis = CoreAnalysis { spins, ceilings: set.ceilings_on(core), loads: [], blocking }
  for task in tasks { analysis.add_task(set, task) }
  analysis
}

fn CoreAnalysis.add_task(edit self, set: TaskSet, task: TaskId) {
  rank = @loads.size
  var cost = i128(0)
  for segment in set.segments_of(task) {
    cost += segment.length
    lock = segment.lock else continue
    cost += @spins[lock]

    // A request holds up the more urgent tasks as far as its ceiling, though each only once a job.
    for blocked in @ceiling(lock)..rank {
      @blocking[blocked] = max(@blocking[blocked], @spins[lock] + segment.length)
    }
  }

  @loads.push(Load { cost, period: set.tasks[task].period })
}

fn CoreAnalysis.ceiling(self, lock: LockId) -> Rank {
  @ceilings[lock] else panic("a lock has a ceiling on each core that uses it")
}

fn CoreAnalysis.bounds(self, set: TaskSet, task: TaskId, rank: Rank) -> TaskBounds {
  Load { cost, period } = @loads[rank]
  locks = set.locks_of(task).map(lock => LockBounds {
    lock,
    spin: Time.of(@spins[lock]),
    wait: time_to_finish(@spins[lock], @loads[..@ceiling(lock)], period),
  })

  TaskBounds { response: time_to_finish(cost + @blocking[rank], @loads[..rank], period), locks }
}
