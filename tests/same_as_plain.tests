// Checks that the bounds and the simulation give exactly the plain ones' answers.

import lendlock { Report, Simulation, Step, Task, TaskSet }
import random { Rng }
import ./plain_bounds { plain_bounds }
import ./plain_simulation { PlainSimulation }
import ./samples { crowded_set, roomy_set, sample_set, with_interrupt }

// Stops both runs at a few drawn times, and compares all that a caller can see.
fn compare(set: TaskSet, duration: Int, edit rng: Rng) {
  expect lendlock.bounds_of(set) == plain_bounds(set)
  var run = Simulation.new(set), plain = PlainSimulation.new(set)
  for time in List.filled_by(rng.below(4), _ => rng.below(duration)).sorted() + [duration] {
    run.run_until(time)
    plain.run_until(time)
    expect Report.of(run) == plain.report()
    expect run.next_event() == Int.of(plain.next_event())
    for core in 0..set.core_count {
      expect run.scheduler.activity(core) == plain.scheduler.activity(core)
    }
  }

  expect lendlock.simulate_for(set, duration) == plain.report()
}

test "small sets, which are often overloaded" (seed: Int) {
  var rng = random.new(seed), set = sample_set(edit rng)
  if rng.chance(0.5) { set = with_interrupt(set, edit rng) }
  compare(set, 600, edit rng)
}

test "sets in which a holder often has several cores to choose from" (seed: Int) {
  var rng = random.new(seed)
  compare(crowded_set(edit rng), 600, edit rng)
}

test "sets with time to spare, which leap for most of a run" (seed: Int) {
  var rng = random.new(seed), set = roomy_set(edit rng)
  if rng.chance(0.3) { set = with_interrupt(set, edit rng) }
  compare(set, 3000, edit rng)
}

fn stretched(step: Step, factor: Int) -> Step {
  match step {
    :work(length) => :work(length * factor)
    :hold(lock, length) => :hold(lock, length * factor)
  }
}

test "sets whose times are near the most that a leap can count, or beyond" (seed: Int) {
  var rng = random.new(seed)
  set = if rng.chance(0.5) { roomy_set(edit rng) } else { sample_set(edit rng) }
  factor = rng.between(1, 1 << 25) / (set.tasks.map(task => task.period).max() else 1)
      * rng.between(1, 2)
    + 1
  delay = [0, 1 << 25, 1 << 62][rng.below(3)]
  tasks = set.tasks.map(task => Task {
    ..task,
    period: task.period * factor,
    offset: task.offset * factor + delay,
    deadline: task.deadline.map(deadline => deadline * factor),
    steps: task.steps.map(step => stretched(step, factor)),
  })

  compare(TaskSet.new(set.core_count, set.locks, tasks), 1500 * factor + delay, edit rng)
}
