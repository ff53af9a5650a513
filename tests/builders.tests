// The tasks that hand-worked tests are built from. Pass their numbers by label, so that a test can
// be read without this file.

import lendlock { CoreId, Length, Step, Task, TaskSet, Time }

pub fn task(
  name: Str,
  steps: List<Step>,
  core: CoreId,
  priority: Int,
  period: Length = 100,
  offset: Time = 0,
) -> Task {
  Task { name, core, priority, period, offset, steps }
}

// A task that only holds the lock "position".
pub fn user(
  name: Str,
  hold: Length,
  core: CoreId,
  priority: Int = 1,
  period: Length = 100,
  offset: Time = 0,
  move_cost: Time? = none,
) -> Task {
  Task { name, core, priority, period, offset, move_cost, steps: [:hold("position", hold)] }
}

// A task that only works. Unless their priorities are given, it preempts a `user`.
pub fn worker(
  name: Str,
  work: Length,
  core: CoreId,
  priority: Int = 2,
  period: Length = 100,
  offset: Time = 0,
) -> Task {
  task(name, [:work(work)], core, priority, period, offset)
}

// A `worker` that's named after its core.
pub fn timer(work: Length, core: CoreId, period: Length = 100, offset: Time = 0) -> Task {
  worker("timer {core}", work, core, period: period, offset: offset)
}

// These are the tasks of README.md's first set.
pub fn writer() -> Task { user("writer", hold: 5, core: 0) }
pub fn brake(work: Length = 50) -> Task { worker("brake", work, core: 0, offset: 2) }
pub fn reader() -> Task { user("reader", hold: 2, core: 1) }

pub fn followed_by(base: Task, step: Step) -> Task { Task { ..base, steps: base.steps + [step] } }

pub fn with_move_cost(base: Task, move_cost: Time) -> Task { Task { ..base, move_cost } }

// A set whose one lock is "position".
pub fn set_of(tasks: List<Task>, cores: Size = 2, move_cost: Time = 0) -> TaskSet {
  TaskSet.new(cores, ["position"], tasks, move_cost)
}
