// Checks that a task's bounds don't depend on any other task's deadline.

import lendlock { Report, Task, TaskReport, TaskSet }
import random
import ./plain_bounds { plain_bounds }
import ./samples { mixed_cost_set, uneven_set }

fn writer() -> Task {
  Task { name: "writer", core: 0, priority: 1, period: 100, steps: [:hold("position", 5)] }
}

fn brake() -> Task {
  Task { name: "brake", core: 0, priority: 2, period: 100, offset: 2, steps: [:work(50)] }
}

fn reader() -> Task {
  Task { name: "reader", core: 1, priority: 1, period: 100, steps: [:hold("position", 2)] }
}

fn logger() -> Task {
  Task { name: "logger", core: 0, priority: 0, period: 50, steps: [:hold("position", 1)] }
}

fn report_for(tasks: List<Task>) -> Report {
  lendlock.simulate_for(TaskSet.new(2, ["position", "samples"], tasks, move_cost: 3), 999)
}

// Returns a task's spin, wait and moving for its first lock, and then its response.
fn figures(task: TaskReport) -> Text {
  lock = task.locks[0]
  "{lock.spin}, {lock.wait}, {lock.moving}, {task.response}"
}

test "a less urgent task with no allowance of its own doesn't take a guarantee away" {
  tasks = report_for([writer(), brake(), reader(), logger()]).tasks
  expect figures(tasks[0]) == "0 / 8, 0 / 58, 3 / 6, 8 / 72" and tasks[0].guarantees_deadline()
  expect figures(tasks[3]) == "0 / none, 0 / none, 0 / none, 53 / none"
  expect tasks[3].missed == 10 and tasks[3].finished == 20
}

test "that task's deadline only decides its own bounds" {
  (deadline, expected) = each(
    (58, "0 / none, 0 / none, 0 / none, 53 / none"),
    (59, "0 / 8, 0 / 58, 0 / 6, 53 / none"),
    (100, "0 / 8, 0 / 58, 0 / 6, 53 / 72"),
  )

  tasks = report_for([writer(), brake(), reader(), Task { ..logger(), deadline }]).tasks
  expect tasks[..3] == report_for([writer(), brake(), reader(), logger()]).tasks[..3]
  expect figures(tasks[3]) == expected and tasks[3].guarantees_deadline() == (deadline == 100)
}

test "a response that's blocked beyond its own task's limit still has no bound" {
  tasks = report_for([Task { ..writer(), period: 71 }, brake(), reader(), logger()]).tasks
  expect figures(tasks[0]) == "0 / 8, 0 / 58, 3 / 6, 47 / none"
}

test "an interrupter with no allowance of its own doesn't take any bound away" {
  sampler = Task { name: "sampler", core: 0, priority: 2, period: 50, steps: [:hold("samples", 1)] }
  tasks = report_for([
    Task { ..writer(), period: 200 },
    Task { ..brake(), period: 200, priority: 3 },
    Task { ..reader(), period: 200, steps: [:hold("position", 2), :hold("samples", 2)] },
    sampler,
  ]).tasks

  expect figures(tasks[0]) == "1 / 14, 1 / 82, 0 / 12, 58 / 87" and tasks[0].guarantees_deadline()
  expect "{tasks[2].response}" == "4 / 25"

  lock = tasks[3].locks[0]
  expect [lock.spin, lock.wait, lock.moving, tasks[3].response].all(each => each.bound is none)
}

test "holders that move forever are noticed at once, however long a bystander's deadline is" {
  timers = [0, 1].map(core => Task {
    name: "timer {core}",
    core,
    priority: 2,
    period: 4,
    offset: 2 + 2 * core,
    steps: [:work(2)],
  })

  patient = Task { ..logger(), period: 100, deadline: Int.max_value(), steps: [:work(1)] }
  tasks = report_for([writer(), reader(), patient] + timers).tasks
  expect tasks[..3].all(task => "{task.response}" == "999 / none")
}

test "changing one task's deadline changes no figure or bound of any other" (seed: Int) {
  var rng = random.new(seed)
  set = if rng.chance(0.7) { uneven_set(edit rng) } else { mixed_cost_set(edit rng) }
  before = lendlock.simulate_for(set, 300).tasks
  for changed in 0..set.tasks.size {
    var tasks = copy set.tasks
    tasks[changed].deadline = [1, rng.between(1, 2000), Int.max_value()][rng.below(3)]
    after = lendlock.simulate_for(TaskSet.new(set.core_count, set.locks, tasks, set.move_cost), 300)
    for id, task in after.tasks { expect id == changed or task == before[id] }
  }
}

test "every allowance that a task needs is judged against that task's limit" (seed: Int) {
  var rng = random.new(seed)
  set = uneven_set(edit rng)
  expect lendlock.bounds_of(set) == plain_bounds(set)
}

// Returns the tasks that have a response bound, though a more urgent one has no allowance.
fn bounded_below_none(seed: Int) -> List<TaskReport> {
  var rng = random.new(seed)
  set = uneven_set(edit rng)
  tasks = lendlock.simulate_for(set, 10_000).tasks
  hurried = tasks.filter(task => task.locks.any(lock => lock.moving.bound is none))
  tasks.filter(
    task => task.response.bound is not none and hurried.any(other => {
      other.core == task.core and priority_of(set, other) > priority_of(set, task)
    })
  )
}

fn priority_of(set: TaskSet, report: TaskReport) -> Int {
  set.tasks.first_where(task => task.name == report.name)?.priority else panic("it's in the set")
}

test "those sets often have a bound that needs such an allowance, and their runs stay within it" {
  tasks = List.filled_by(200, seed => seed).flat_map(seed => bounded_below_none(seed))
  expect tasks.size > 50
  expect tasks.all(task => task.response.bound is some(bound) and task.response.longest <= bound)
}
