// Prints what one handoff and one simulated job cost, from 2 cores to 1,024, and checks the large
// runs' bounds. Run this to see how those grow with the number of cores. To compare two builds, run
// heavy.stet.
//
//     stet build bench/main.stet -o tmp/bench && tmp/bench

import lendlock { Measure, Scheduler }
import random
import ./loads { time_for_jobs, typical_set, users_and_interrupts }

const handoffs = 2_000_000

// In each round the holder is preempted, finishes on a borrowed core, and rejoins the line.
fn time_handoffs(cores: Size) {
  var scheduler = Scheduler.new(users_and_interrupts(cores, lock_count: 1))
  for user in 0..cores {
    scheduler.wake(user)
    scheduler.request(user, 0)
  }

  start = Clock.monotonic()
  for _ in 0..handoffs {
    holder = scheduler.holder(0) else panic("every core is in line")
    scheduler.wake(cores + holder)
    scheduler.release(0)
    scheduler.sleep(cores + holder)
    scheduler.request(holder, 0)
  }

  elapsed = Clock.monotonic() - start
  Console.print("{cores} cores: {nanoseconds_each(elapsed, handoffs)} ns for a loan and a handoff")
}

fn time_simulation(cores: Size) {
  // With fewer locks, some of the tasks with short periods could spin too long to have a bound.
  var rng = random.new(1)
  set = typical_set(edit rng, cores, lock_count: 8 * cores)
  duration = time_for_jobs(set, 1_500_000)
  start = Clock.monotonic()
  report = lendlock.simulate_for(set, duration)
  elapsed = Clock.monotonic() - start

  for task in report.tasks {
    is_safe = task.locks.all(lock => is_within(lock.spin) and is_within(lock.wait))
    if not is_safe or not is_within(task.response) { panic("a task exceeded a bound, or has none") }
  }

  jobs = report.tasks.sum(task => task.finished)
  loans = report.tasks.sum(task => task.locks.sum(lock => lock.loans))
  Console.print(
    "{cores} cores: {nanoseconds_each(elapsed, jobs)} ns a job, for {jobs} jobs and {loans} loans within their bounds"
  )
}

fn is_within(measure: Measure) -> Bool { measure.bound is some(bound) and measure.longest <= bound }

fn nanoseconds_each(elapsed: Duration, count: Int) -> Int { elapsed.micros() * 1000 / count }

fn main() {
  for cores in [2, 8, 64, 1024] { time_handoffs(cores) }
  for cores in [2, 8, 64, 1024] { time_simulation(cores) }
}
