// Checks that a task's bounds don't depend on any other task's deadline.

import lendlock { Report, Task, TaskReport, TaskSet }
import random
import ./builders { brake, followed_by, reader, task, timer, user, worker, writer }
import ./figures { guaranteed, jobs, response, task_named, waits }
import ./plain_bounds { plain_bounds }
import ./samples { mixed_cost_set, uneven_set }

fn logger() -> Task { user("logger", hold: 1, core: 0, priority: 0, period: 50) }

fn report_for(tasks: List<Task>) -> Report {
  lendlock.simulate_for(TaskSet.new(2, ["position", "samples"], tasks, move_cost: 3), 999)
}

test "a less urgent task with no allowance of its own doesn't take a guarantee away" {
  report = report_for([writer(), brake(), reader(), logger()])
  expect waits(report, "writer") == "spin 0 / 8, wait 0 / 58, moving 3 / 6"
  expect response(report, "writer") == "8 / 72" and guaranteed(report).has("writer")
  expect waits(report, "logger") == "spin 0 / none, wait 0 / none, moving 0 / none"
  expect response(report, "logger") == "53 / none"
  expect jobs(report, "logger") == "ended 20, missed 10"
}

test "that task's deadline only decides its own bounds" {
  (deadline, its_waits, its_response) = each(
    (58, "spin 0 / none, wait 0 / none, moving 0 / none", "53 / none"),
    (59, "spin 0 / 8, wait 0 / 58, moving 0 / 6", "53 / none"),
    (100, "spin 0 / 8, wait 0 / 58, moving 0 / 6", "53 / 72"),
  )

  report = report_for([writer(), brake(), reader(), Task { ..logger(), deadline }])
  expect report.tasks[..3] == report_for([writer(), brake(), reader(), logger()]).tasks[..3]
  expect waits(report, "logger") == its_waits and response(report, "logger") == its_response
  expect guaranteed(report).has("logger") == (deadline == 100)
}

test "a response that's blocked beyond its own task's limit still has no bound" {
  report = report_for([Task { ..writer(), period: 71 }, brake(), reader(), logger()])
  expect waits(report, "writer") == "spin 0 / 8, wait 0 / 58, moving 3 / 6"
  expect response(report, "writer") == "47 / none"
}

test "an interrupter with no allowance of its own doesn't take any bound away" {
  report = report_for([
    Task { ..writer(), period: 200 },
    Task { ..brake(), period: 200, priority: 3 },
    Task { ..followed_by(reader(), :hold("samples", 2)), period: 200 },
    task("sampler", [:hold("samples", 1)], core: 0, priority: 2, period: 50),
  ])

  expect waits(report, "writer") == "spin 1 / 14, wait 1 / 82, moving 0 / 12"
  expect response(report, "writer") == "58 / 87" and guaranteed(report).has("writer")
  expect response(report, "reader") == "4 / 25"

  sampler = task_named(report, "sampler")
  lock = sampler.locks[0]
  expect [lock.spin, lock.wait, lock.moving, sampler.response].all(each => each.bound is none)
}

test "holders that move forever are noticed at once, however long a bystander's deadline is" {
  report = report_for([
    writer(),
    reader(),
    Task { ..worker("patient", work: 1, core: 0, priority: 0), deadline: Int.max_value() },
    timer(work: 2, core: 0, period: 4, offset: 2),
    timer(work: 2, core: 1, period: 4, offset: 4),
  ])

  for name in ["writer", "reader", "patient"] { expect response(report, name) == "999 / none" }
}

test "changing one task's deadline changes no figure or bound of any other" (seed: Int) {
  var rng = random.new(seed)
  set = if rng.chance(0.7) { uneven_set(edit rng) } else { mixed_cost_set(edit rng) }
  before = lendlock.simulate_for(set, 300).tasks
  for changed in 0..set.tasks.size {
    var tasks = copy set.tasks
    tasks[changed].deadline = [1, rng.between(1, 2000), Int.max_value()][rng.below(3)]
    after = lendlock.simulate_for(TaskSet.new(set.core_count, set.locks, tasks, set.move_cost), 300)
    for id, task in after.tasks { expect id == changed or task == before[id] }
  }
}

test "every allowance that a task needs is judged against that task's limit" (seed: Int) {
  var rng = random.new(seed)
  set = uneven_set(edit rng)
  expect lendlock.bounds_of(set) == plain_bounds(set)
}

// Returns the tasks that have a response bound, though a more urgent one has no allowance.
fn bounded_below_none(seed: Int) -> List<TaskReport> {
  var rng = random.new(seed)
  set = uneven_set(edit rng)
  tasks = lendlock.simulate_for(set, 10_000).tasks
  hurried = tasks.filter(task => task.locks.any(lock => lock.moving.bound is none))
  tasks.filter(
    task => task.response.bound is not none and hurried.any(other => {
      other.core == task.core and priority_of(set, other) > priority_of(set, task)
    })
  )
}

fn priority_of(set: TaskSet, report: TaskReport) -> Int {
  set.tasks.first_where(task => task.name == report.name)?.priority else panic("it's in the set")
}

test "those sets often have a bound that needs such an allowance, and their runs stay within it" {
  tasks = List.filled_by(200, seed => seed).flat_map(seed => bounded_below_none(seed))
  expect tasks.size > 50
  expect tasks.all(task => task.response.bound is some(bound) and task.response.longest <= bound)
}
