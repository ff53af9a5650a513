// The bounds, worked out plainly from the tasks as they were given.

import lendlock { CoreId, LockBounds, Task, TaskBounds, TaskSet, Time }
import ./model { is_user }

pub fn plain_bounds(set: TaskSet) -> List<TaskBounds> { set.tasks.map(task => bounds(set, task)) }

fn bounds(set: TaskSet, task: Task) -> TaskBounds {
  var blocking = i128(0)
  for other in set.tasks.filter(
    other => other.core == task.core and other.priority < task.priority
  ) {
    for step in other.steps {
      if step is :hold(lock, length) and ceiling(set, task.core, lock) >= task.priority {
        blocking = max(blocking, spin(set, task.core, lock) + length)
      }
    }
  }

  names = Set.of(task.steps.filter_map(step => if step is :hold(lock, _) {
    some(copy lock)
  } else {
    none
  }))

  TaskBounds {
    response: response(set, task, blocking),
    locks: names.keys().map(lock => LockBounds {
      lock: set.locks.find(lock) else panic("the lock was declared"),
      spin: Time.of(spin(set, task.core, lock)),
      wait: wait(set, task, lock),
    }),
  }
}

fn limit(task: Task) -> Time { max(task.period, task.deadline else task.period) }

fn response(set: TaskSet, task: Task, blocking: i128) -> Time? {
  var responses = List<Time>()
  for n in 1..=1000 {
    arrival = i128(n - 1) * task.period
    work = n * cost(set, task) + blocking
    end = try time_to_finish(set, task, work, task.priority, arrival + limit(task))
    responses.push(Time(end - arrival))
    if end <= arrival + task.period { return responses.max() }
  }

  none
}

fn wait(set: TaskSet, task: Task, lock: Str) -> Time? {
  work = spin(set, task.core, lock)
  Time(try time_to_finish(set, task, work, ceiling(set, task.core, lock), limit(task)))
}

fn ceiling(set: TaskSet, core: CoreId, lock: Str) -> Int {
  users = set.tasks.filter(task => task.core == core and is_user(task, lock))
  users.map(task => task.priority).max() else panic("the core uses the lock")
}

fn spin(set: TaskSet, core: CoreId, lock: Str) -> i128 {
  var longest = List.filled(set.core_count, i128(0))
  for task in set.tasks {
    for step in task.steps {
      if step is :hold(name, length) and name == lock {
        longest[task.core] = max(longest[task.core], i128(length))
      }
    }
  }

  longest.sum() - longest[core]
}

fn cost(set: TaskSet, task: Task) -> i128 {
  task.steps.sum(step => match step {
    :work(length) => i128(length)
    :hold(lock, length) => spin(set, task.core, lock) + length
  })
}

// Only the tasks above `priority` interrupt the work.
fn time_to_finish(set: TaskSet, task: Task, work: i128, priority: Int, latest: i128) -> i128? {
  above = set.tasks.filter(other => other.core == task.core and other.priority > priority)
  loads = above.map(other => (cost(set, other), other.period))
  var window = work
  while window <= latest {
    needed = work + loads.sum(((each, period)) => (window + period - 1) / period * each)
    if needed == window { return window }
    window = needed
  }

  none
}
