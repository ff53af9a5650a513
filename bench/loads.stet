// The task sets that both benchmarks use.

import lendlock { CoreId, Step, Task, TaskSet }
import random { Rng }

const round_periods = [1000, 2000, 2500, 5000, 10_000, 20_000, 25_000, 50_000, 100_000]

// Task n uses every lock from core n, and task `cores + n` can preempt it.
pub fn users_and_interrupts(cores: Size, lock_count: Size) -> TaskSet {
  locks = List.filled_by(lock_count, id => "lock {id}")
  TaskSet.new(cores, locks, List.filled_by(2 * cores, id => Task {
    name: "task {id}",
    core: id % cores,
    priority: id / cores,
    period: 1000,
    steps: if id < cores { locks.map(lock => :hold(lock, 1)) } else { [:work(1)] },
  }))
}

// Draws a set like those of heavy use. Each core has a timer and `others` more tasks, which keep it
// about 60% busy. All but the two most urgent of those hold locks.
pub fn typical_set(edit rng: Rng, cores: Size, lock_count: Size, others: Size = 7) -> TaskSet {
  locks = List.filled_by(lock_count, id => "lock {id}")
  var tasks = List<Task>()
  for core in 0..cores {
    tasks.push(timer(core))
    for place, period in List.filled_by(others, _ => draw_period(edit rng)).sorted() {
      budget = period * 58 / (100 * others)
      tasks.push(Task {
        name: "task {core}.{place}",
        core,
        priority: -1 - place,
        period,
        offset: rng.below(period),
        steps: if place < 2 { [:work(budget)] } else { locking_steps(edit rng, locks, budget) },
      })
    }
  }

  TaskSet.new(cores, locks, tasks)
}

// Returns how long the set takes to start about this many jobs.
pub fn time_for_jobs(set: TaskSet, jobs: Int) -> Int {
  jobs * 1_000_000_000 / set.tasks.sum(task => 1_000_000_000 / task.period)
}

fn timer(core: CoreId) -> Task {
  Task { name: "timer {core}", core, priority: 0, period: 1000, steps: [:work(20)] }
}

// Short periods are as common as long ones, on a logarithmic scale.
fn draw_period(edit rng: Rng) -> Int {
  if rng.chance(0.5) { return round_periods[rng.below(round_periods.size)] }
  (1000.0 * F64(100).pow(rng.float())).to_int_clamped(1000, 100_000)
}

fn locking_steps(edit rng: Rng, locks: [Text], budget: Int) -> List<Step> {
  holds = List.filled_by(rng.between(1, 3), _ => rng.between(5, 50))
  stretch = max(1, (budget - holds.sum()) / (holds.size + 1))
  var steps: List<Step> = [:work(stretch)]
  for length in holds {
    steps.push(:hold(locks[rng.below(locks.size)], length))
    steps.push(:work(stretch))
  }

  steps
}
