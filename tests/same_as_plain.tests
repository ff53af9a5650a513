// Checks that the bounds and the simulation give exactly the plain ones' answers.

import lendlock { Report, Simulation, Step, Task, TaskSet, Time }
import random { Rng }
import ./builders { set_of, task, timer, user }
import ./plain_bounds { plain_bounds }
import ./plain_simulation { PlainSimulation }
import ./samples {
  backlogged_set, costly_set, crowded_set, mixed_cost_set, roomy_set, sample_set, stampede_set,
  tangled_set, with_interrupt,
}

// Stops both runs at a few drawn times, and compares all that a caller can see.
fn compare(set: TaskSet, duration: Int, edit rng: Rng) {
  expect lendlock.bounds_of(set) == plain_bounds(set)
  var run = Simulation.new(set), plain = PlainSimulation.new(set)
  for time in List.filled_by(rng.below(4), _ => rng.below(duration)).sorted() + [duration] {
    run.run_until(time)
    plain.run_until(time)
    expect Report.of(run) == plain.report()
    expect run.next_event() == Int.of(plain.next_event())
    for core in 0..set.core_count {
      expect run.scheduler.activity(core) == plain.scheduler.activity(core)
    }
  }

  expect lendlock.simulate_for(set, duration) == plain.report()
}

test "small sets, which are often overloaded" (seed: Int) {
  var rng = random.new(seed), set = sample_set(edit rng)
  if rng.chance(0.5) { set = with_interrupt(set, edit rng) }
  compare(set, 600, edit rng)
}

test "sets in which a holder often has several cores to choose from" (seed: Int) {
  var rng = random.new(seed)
  compare(crowded_set(edit rng), 600, edit rng)
}

test "sets with time to spare, which leap for most of a run" (seed: Int) {
  var rng = random.new(seed), set = roomy_set(edit rng)
  if rng.chance(0.3) { set = with_interrupt(set, edit rng) }
  compare(set, 3000, edit rng)
}

test "sets in which many cores line up at once" (seed: Int) {
  var rng = random.new(seed)
  compare(stampede_set(edit rng), 2000, edit rng)
}

test "sets whose long holds are preempted again and again" (seed: Int) {
  var rng = random.new(seed)
  compare(tangled_set(edit rng), 3000, edit rng)
}

test "sets whose jobs queue up within long deadlines" (seed: Int) {
  var rng = random.new(seed)
  compare(backlogged_set(edit rng), 600, edit rng)
}

test "sets whose moves have a cost" (seed: Int) {
  var rng = random.new(seed)
  compare(costly_set(edit rng), 1000, edit rng)
}

test "sets whose tasks have their own move costs" (seed: Int) {
  var rng = random.new(seed)
  compare(mixed_cost_set(edit rng), 1000, edit rng)
}

// The first user is booked. The others are interrupted as they wait, so they have to join a line.
test "a line that just fits in a leap, and those that don't" {
  cores = each(7..=12)
  users = List.filled_by(cores, core => {
    user("user {core}", hold: 30 - core, core: core, period: 500, offset: core)
  })

  timers =
    List.filled_by(cores - 1, at => timer(work: 1, core: 1 + at, period: 500, offset: 15 + at))
  var rng = random.new(0)
  compare(set_of(users + timers, cores), 10_000, edit rng)
}

// Task n holds the lock for 10 ticks from core n.
fn users_arriving_at(offsets: [Time]) -> List<Task> {
  List.filled_by(offsets.size, core => {
    user("user {core}", hold: 10, core: core, period: 500, offset: offsets[core])
  })
}

// Each booked request that ends moves the offers behind it, unseen by the line. Their order decides
// whose core the third user borrows, and only one of those cores is then taken from it.
test "a line that forms behind several booked requests" {
  users = users_arriving_at([0, 1, 2, 4, 5])

  // The third user is also preempted from 3 to 7, so for a tick the line has just the booked offer.
  timers = [
    timer(work: 4, core: 2, period: 19, offset: 3),
    timer(work: 2, core: each(3, 4), period: 500, offset: 23),
  ]

  var rng = random.new(0)
  compare(set_of(users + timers, cores: 5), 10_000, edit rng)
}

// Both happen at 10. Their order decides that of the offers, and so whose core the next holder
// borrows at 11.
test "a waiter that gets its core back just as the lock is handed on" {
  users = users_arriving_at([0, 3, 2, 1])
  timers = [
    timer(work: 1, core: 1, period: 500, offset: 9),
    timer(work: 6, core: 2, period: 500, offset: 17),
    timer(work: 5, core: 3, period: 500, offset: 11),
  ]

  var rng = random.new(0)
  compare(set_of(users + timers, cores: 4), 10_000, edit rng)
}

fn stretched(step: Step, factor: Int) -> Step {
  match step {
    :work(length) => :work(length * factor)
    :hold(lock, length) => :hold(lock, length * factor)
  }
}

// A leap counts up to 2^25 ticks, and 32 bits hold eight times that. These sets' waiting work grows
// far past both, in a leap or between two.
test "sets that fall hopelessly behind" {
  period = each(1 << 10, 1 << 17, 1 << 20, 1 << 22)
  work = each(1 << 23, 15 << 20, 31 << 20)
  tasks = [
    user("user 1", hold: 100, core: 1, period: period + 1),
    timer(work: 100, core: 0, period: period + 1, offset: 50),
    task("hopeless", [:hold("position", 1000), :work(work)], core: 0, priority: 0, period: period),
  ]

  var rng = random.new(0)
  compare(set_of(tasks), 300 * period, edit rng)
}

test "sets whose times are near the most that a leap can count, or beyond" (seed: Int) {
  var rng = random.new(seed)
  set = if rng.chance(0.5) { roomy_set(edit rng) } else { sample_set(edit rng) }
  factor = rng.between(1, 1 << 25) / (set.tasks.map(task => task.period).max() else 1)
      * rng.between(1, 2)
    + 1
  delay = [0, 1 << 25, 1 << 62][rng.below(3)]
  tasks = set.tasks.map(task => Task {
    ..task,
    period: task.period * factor,
    offset: task.offset * factor + delay,
    deadline: task.deadline.map(deadline => deadline * factor),
    steps: task.steps.map(step => stretched(step, factor)),
  })

  compare(TaskSet.new(set.core_count, set.locks, tasks), 1500 * factor + delay, edit rng)
}
