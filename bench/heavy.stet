// Times the package in heavy use. Run this to see whether a change made anything slower, or changed
// an answer. To see how costs grow with the number of cores, run main.stet.
//
// A digest of the answers is printed and the times are logged, so that two builds can be compared:
//
//     stet build bench/heavy.stet -o tmp/new && stet profile tmp/old tmp/new -- moves

import lendlock { Activity, Report, Scheduler, Simulation, Task, TaskSet }
import random { Rng }
import ./loads { time_for_jobs, typical_set, users_and_interrupts }

fn timed(name: Str, work: fn() -> u64 fails lendlock.Problem) {
  start = Clock.monotonic()
  digest = work()
  Log.line("{name}: {(Clock.monotonic() - start).ms()} ms")
  Console.print("{name}: {digest}")
}

fn mix(digest: u64, number: Int) -> u64 { digest *% 31 +% u64(number) }

fn digest_of(report: Report) -> u64 {
  var digest = u64("{report}".size)
  for task in report.tasks {
    for number in [task.finished, task.missed, task.response.longest, task.response.bound else 0] {
      digest = mix(digest, number)
    }

    for lock in task.locks {
      for number in [
        lock.requests,
        lock.spin.longest,
        lock.wait.longest,
        lock.loans,
        lock.borrowed,
      ] {
        digest = mix(digest, number)
      }
    }
  }

  // These come last, and only with a cost, since that's how test/heavy.sh's digests were recorded.
  if report.move_cost > 0 {
    for task in report.tasks {
      for lock in task.locks { digest = mix(digest, lock.moving.longest) }
    }
  }

  digest
}

type MoveCosts = free | by_set | by_task

fn with_costs(take set: TaskSet, costs: MoveCosts, edit rng: Rng) -> TaskSet {
  match costs {
    :free => set
    :by_set => TaskSet.new(set.core_count, set.locks, set.tasks, move_cost: 5)
    :by_task => {
      tasks = set.tasks.map(task => Task { ..task, move_cost: rng.below(11) })
      TaskSet.new(set.core_count, set.locks, tasks)
    }
  }
}

fn simulate_jobs(
  cores: Size,
  locks: Size,
  jobs: Int,
  costs: MoveCosts = :free,
  others: Size = 7,
) -> u64 {
  var rng = random.new(cores)
  free = typical_set(edit rng, cores, locks, others)
  set = with_costs(free, costs, edit rng)
  digest_of(lendlock.simulate_for(set, time_for_jobs(set, jobs)))
}

fn sweep(sets: Int, duration: Int) -> u64 {
  var rng = random.new(1), digest = u64(0)
  for _ in 0..sets {
    cores = rng.between(2, 8)
    set = typical_set(edit rng, cores, cores.ceil_div(rng.between(2, 4)))
    for bounds in lendlock.bounds_of(set) { digest = mix(digest, bounds.response else 0) }
    digest +%= digest_of(lendlock.simulate_for(set, duration))
  }

  digest
}

fn step_through(events: Int) -> u64 {
  var rng = random.new(1)
  var run = Simulation.new(typical_set(edit rng, 4, 2))
  for _ in 0..events {
    run.run_until(run.next_event() else panic("the tasks are periodic"))
  }

  digest_of(Report.of(run))
}

// Makes a scheduler's calls as a kernel would, and looks at the changed cores after each.
type Kernel { scheduler: Scheduler, digest: u64 = 0 }

fn Kernel.look(edit self) {
  while @scheduler.next_changed() is some(core) {
    @digest = mix(@digest, core + code_of(@scheduler.activity(core)))
  }
}

fn code_of(activity: Activity) -> Int {
  match activity {
    :idle => 0
    :running(task) => 1 + task
    :holding(task, lock) => 2 + task + lock
    :spinning(task, lock) => 3 + task + lock
    :lending(task, lock, holder) => 4 + task + lock + holder
    :reserved(task, lock) => 5 + task + lock
  }
}

fn Kernel.wake(edit self, task: Size) {
  @scheduler.wake(task)
  @look()
}

fn Kernel.sleep(edit self, task: Size) {
  @scheduler.sleep(task)
  @look()
}

fn Kernel.request(edit self, task: Size, lock: Size) {
  @scheduler.request(task, lock)
  @look()
}

fn Kernel.release(edit self, lock: Size) {
  @scheduler.release(lock)
  @look()
}

// In each round one to three tasks line up for a lock, and its first holder may be preempted.
fn drive_by_hand(cores: Size, lock_count: Size, handoffs: Int) -> u64 {
  var kernel = Kernel { scheduler: Scheduler.new(users_and_interrupts(cores, lock_count)) }
  for user in 0..cores { kernel.wake(user) }

  var rng = random.new(1), done = 0
  while done < handoffs {
    first = rng.below(cores)
    lock = rng.below(lock_count)
    kind = rng.below(6)
    in_line = [1, 1, 2, 3, 2, 3][kind]
    is_preempted = kind >= 4
    for place in 0..in_line {
      user = first + place
      kernel.request(if user < cores { user } else { user - cores }, lock)
    }

    if is_preempted { kernel.wake(cores + first) }
    for _ in 0..in_line { kernel.release(lock) }
    if is_preempted { kernel.sleep(cores + first) }
    done += in_line
  }

  kernel.digest
}

fn main() {
  match Env.args() {
    ["long"] => for (cores, locks) in [(4, 2), (16, 5), (64, 16)] {
      timed("30 million jobs on {cores} cores", () => simulate_jobs(cores, locks, 30_000_000))
    }
    ["sweep"] => timed("20,000 sets", () => sweep(20_000, 200_000))
    ["hand"] => for (cores, locks) in [(4, 2), (64, 16)] {
      timed("50 million handoffs on {cores} cores", () => drive_by_hand(cores, locks, 50_000_000))
    }
    ["moves"] => for (cores, locks) in [(4, 2), (64, 16), (1024, 1)] {
      timed(
        "3 million jobs with moves on {cores} cores",
        () => simulate_jobs(cores, locks, 3_000_000, :by_set),
      )
      timed(
        "the same with tasks' own costs",
        () => simulate_jobs(cores, locks, 3_000_000, :by_task),
      )
    }
    ["unusual"] => {
      timed("20,000 sets for 100 ticks", () => sweep(20_000, 100))
      timed("one event at a time", () => step_through(5_000_000))
      timed("1,024 cores", () => simulate_jobs(1024, 256, 2_000_000))
      timed("64 cores on one lock", () => simulate_jobs(64, 1, 2_000_000))
      timed("13 tasks a core", () => simulate_jobs(4, 2, 2_000_000, others: 12))
      timed("41 tasks a core", () => simulate_jobs(4, 8, 2_000_000, others: 40))
    }
    else => Log.line("usage: heavy long | sweep | hand | moves | unusual")
  }
}
