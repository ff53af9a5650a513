// Times handoffs and whole simulations, from 2 cores to 1,024, and checks the large runs' bounds.

import lendlock { Measure, Scheduler, Task, TaskSet }
import random

const handoffs = 2_000_000

// Task n is the user of the lock on core n, and task `cores + n` can preempt it.
fn one_contended_lock(cores: Size) -> TaskSet {
  users = List.filled_by(cores, core => Task {
    name: "user {core}",
    core,
    priority: 0,
    period: 1,
    steps: [:hold("x", 1)],
  })

  urgent = List.filled_by(cores, core => Task {
    name: "urgent {core}",
    core,
    priority: 1,
    period: 1,
    steps: [:work(1)],
  })

  TaskSet.new(cores, ["x"], users + urgent)
}

// In each round the holder is preempted, finishes on a borrowed core, and rejoins the line.
fn time_handoffs(cores: Size) {
  var scheduler = Scheduler.new(one_contended_lock(cores))
  for user in 0..cores {
    scheduler.wake(user)
    scheduler.request(user, 0)
  }

  start = Clock.monotonic()
  for _ in 0..handoffs {
    holder = scheduler.holder(0) else panic("every core is in line")
    scheduler.wake(cores + holder)
    scheduler.release(0)
    scheduler.sleep(cores + holder)
    scheduler.request(holder, 0)
  }

  elapsed = Clock.monotonic() - start
  Console.print("{cores} cores: {nanoseconds_each(elapsed, handoffs)} ns for a loan and a handoff")
}

// Each core has eight tasks, whose four less urgent ones share locks with other cores.
fn busy_system(cores: Size) -> TaskSet {
  var rng = random.new(1), tasks = List<Task>()
  locks = List.filled_by(cores, id => "lock {id}")
  for core in 0..cores {
    for priority in 0..8 {
      var task = Task {
        name: "{core}.{priority}",
        core,
        priority,
        period: rng.between(1000, 1500) * (9 - priority),
        steps: [:work(rng.between(100, 400))],
      }

      if priority < 4 {
        task.steps.push(:hold(locks[rng.below(cores)], rng.between(20, 100)))
      }

      tasks.push(task)
    }
  }

  TaskSet.new(cores, locks, tasks)
}

fn time_simulation(cores: Size) {
  set = busy_system(cores)
  start = Clock.monotonic()
  report = lendlock.simulate_for(set, 1_000_000_000 / cores)
  elapsed = Clock.monotonic() - start

  for task in report.tasks {
    is_safe = task.locks.all(lock => is_within(lock.spin) and is_within(lock.wait))
    if not is_safe or not is_within(task.response) { panic("a task exceeded a bound, or has none") }
  }

  jobs = report.tasks.sum(task => task.finished)
  loans = report.tasks.sum(task => task.locks.sum(lock => lock.loans))
  Console.print(
    "{cores} cores: {nanoseconds_each(elapsed, jobs)} ns a job, for {jobs} jobs and {loans} loans within their bounds"
  )
}

fn is_within(measure: Measure) -> Bool { measure.bound is some(bound) and measure.longest <= bound }

fn nanoseconds_each(elapsed: Duration, count: Int) -> Int { elapsed.micros() * 1000 / count }

fn main() {
  for cores in [2, 8, 64, 1024] { time_handoffs(cores) }
  for cores in [2, 8, 64, 1024] { time_simulation(cores) }
}
