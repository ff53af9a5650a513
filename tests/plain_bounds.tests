// The bounds, worked out plainly from the tasks as they were given.

import lendlock { CoreId, LockBounds, Task, TaskBounds, TaskSet, Time }
import ./model { is_user, move_cost }

// What's known while one task's bounds are worked out. Every allowance is judged against that
// task's limit. `jobs` has what a job of each task costs, by name, unless that has no bound.
type Costs { limit: Time, jobs: Map<Text, i128> = Map() }

pub fn plain_bounds(set: TaskSet) -> List<TaskBounds> { set.tasks.map(task => bounds(set, task)) }

fn bounds(set: TaskSet, task: Task) -> TaskBounds {
  var costs = Costs { limit: limit(task) }
  above = tasks_above(set, task.core, task.priority).sorted_by(each => each.priority).reversed()
  for other in above + [task] {
    if cost(set, costs, other) is some(ticks) { costs.jobs[other.name] = ticks }
  }

  names = Set.of(task.steps.filter_map(step => if step is :hold(lock, _) {
    some(copy lock)
  } else {
    none
  }))

  TaskBounds {
    response: response(set, costs, task),
    locks: names.keys().map(lock => LockBounds {
      lock: set.locks.find(lock) else panic("the lock was declared"),
      spin: as_time(spin(set, costs, task, lock)),
      wait: wait(set, costs, task, lock),
      moving: as_time(allowance(set, costs, task, lock)),
    }),
  }
}

fn as_time(ticks: i128?) -> Time? { Time.of(try ticks) }

fn limit(task: Task) -> Time { max(task.period, task.deadline else task.period) }

fn response(set: TaskSet, costs: Costs, task: Task) -> Time? {
  var blocking = i128(0)
  for other in set.tasks.filter(
    other => other.core == task.core and other.priority < task.priority
  ) {
    for step in other.steps {
      if step is :hold(lock, length) and ceiling(set, task.core, lock) >= task.priority {
        blocking = max(blocking, (try spin(set, costs, other, lock)) + length)
      }
    }
  }

  above = tasks_above(set, task.core, task.priority)
  var responses = List<Time>()
  for n in 1..=1000 {
    arrival = i128(n - 1) * task.period
    work = n * (try costs.jobs.get(task.name)) + blocking
    end = try time_to_finish(costs, work, above, arrival + limit(task))
    responses.push(Time(end - arrival))
    if end <= arrival + task.period { return responses.max() }
  }

  none
}

fn wait(set: TaskSet, costs: Costs, task: Task, lock: Str) -> Time? {
  work = try spin(set, costs, task, lock)
  above = tasks_above(set, task.core, ceiling(set, task.core, lock))
  Time(try time_to_finish(costs, work, above, limit(task)))
}

fn ceiling(set: TaskSet, core: CoreId, lock: Str) -> Int {
  users = set.tasks.filter(task => task.core == core and is_user(task, lock))
  users.map(task => task.priority).max() else panic("the core uses the lock")
}

fn tasks_above(set: TaskSet, core: CoreId, priority: Int) -> List<Task> {
  set.tasks.filter(task => task.core == core and task.priority > priority)
}

fn cores_using(set: TaskSet, lock: Str) -> List<CoreId> {
  Set.of(set.tasks.filter(task => is_user(task, lock)).map(task => task.core)).keys()
}

fn allowance(set: TaskSet, costs: Costs, task: Task, lock: Str) -> i128? {
  cores = cores_using(set, lock)
  interrupters = cores.flat_map(core => tasks_above(set, core, ceiling(set, core, lock)))
  if cores.size == 1 or interrupters.is_empty() { return 0 }

  // These can be preempted with the lock between the task's request and its release.
  movers = set.tasks.filter(other => {
    is_user(other, lock)
      and (other.name == task.name or other.core != task.core)
      and interrupters.any(each => each.core == other.core)
  })

  if costliest(set, movers) == 0 { return 0 }

  var hold = 0
  for step in task.steps {
    if step is :hold(name, length) and name == lock { hold = max(hold, length) }
  }

  work = other_holds(set, task.core, lock) + hold
  first_moves = cores.sum(core => costliest(set, movers.filter(each => each.core == core)))
  own_interrupters = interrupters.filter(each => each.core == task.core)
  var time = work
  while time <= costs.limit {
    moving = first_moves + costliest(set, movers) * interrupters.sum(each => jobs_in(time, each))
    needed = work + moving + (try cost_of_jobs_in(time, costs, own_interrupters))
    if needed == time { return moving }
    time = needed
  }

  none
}

fn costliest(set: TaskSet, tasks: [Task]) -> i128 {
  tasks.map(task => move_cost(set, task)).max() else 0
}

fn spin(set: TaskSet, costs: Costs, task: Task, lock: Str) -> i128? {
  other_holds(set, task.core, lock) + (try allowance(set, costs, task, lock))
}

fn other_holds(set: TaskSet, core: CoreId, lock: Str) -> i128 {
  var longest = List.filled(set.core_count, i128(0))
  for task in set.tasks {
    for step in task.steps {
      if step is :hold(name, length) and name == lock {
        longest[task.core] = max(longest[task.core], i128(length))
      }
    }
  }

  longest.sum() - longest[core]
}

fn cost(set: TaskSet, costs: Costs, task: Task) -> i128? {
  var total = i128(0)
  for at, step in task.steps {
    total += match step {
      :work(length) => i128(length)
      :hold(lock, length) => (try spin(set, costs, task, lock)) + length
    }

    if step is :hold(lock, _) and at + 1 < task.steps.size {
      is_shared = cores_using(set, lock).any(core => core != task.core)
      own_interrupters = tasks_above(set, task.core, ceiling(set, task.core, lock))
      if is_shared and not own_interrupters.is_empty() { total += move_cost(set, task) }
    }
  }

  total
}

fn jobs_in(time: i128, task: Task) -> i128 { (time + task.period - 1) / task.period }

fn cost_of_jobs_in(time: i128, costs: Costs, tasks: [Task]) -> i128? {
  var total = i128(0)
  for task in tasks {
    jobs = jobs_in(time, task)
    if jobs > 0 { total += jobs * (try costs.jobs.get(task.name)) }
  }

  total
}

// Only the tasks in `above` interrupt the work.
fn time_to_finish(costs: Costs, work: i128, above: [Task], latest: i128) -> i128? {
  var window = work
  while window <= latest {
    needed = work + (try cost_of_jobs_in(window, costs, above))
    if needed == window { return window }
    window = needed
  }

  none
}
