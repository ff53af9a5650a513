// Checks that the bounds and the simulation give exactly the plain ones' answers.

import lendlock { Report, Simulation, TaskSet }
import random { Rng }
import ./plain_bounds { plain_bounds }
import ./plain_simulation { PlainSimulation }
import ./samples { crowded_set, roomy_set, sample_set, with_interrupt }

// Stops both runs at a few drawn times, and compares all that a caller can see.
fn compare(set: TaskSet, duration: Int, edit rng: Rng) {
  expect lendlock.bounds_of(set) == plain_bounds(set)
  var run = Simulation.new(set), plain = PlainSimulation.new(set)
  for time in List.filled_by(rng.below(4), _ => rng.below(duration)).sorted() + [duration] {
    run.run_until(time)
    plain.run_until(time)
    expect Report.of(run) == plain.report()
    expect run.next_event() == Int.of(plain.next_event())
    for core in 0..set.core_count {
      expect run.scheduler.activity(core) == plain.scheduler.activity(core)
    }
  }

  expect lendlock.simulate_for(set, duration) == plain.report()
}

test "small sets, which are often overloaded" (seed: Int) {
  var rng = random.new(seed), set = sample_set(edit rng)
  if rng.chance(0.5) { set = with_interrupt(set, edit rng) }
  compare(set, 600, edit rng)
}

test "sets in which a holder often has several cores to choose from" (seed: Int) {
  var rng = random.new(seed)
  compare(crowded_set(edit rng), 600, edit rng)
}

test "sets with time to spare, which leap for most of a run" (seed: Int) {
  var rng = random.new(seed), set = roomy_set(edit rng)
  if rng.chance(0.3) { set = with_interrupt(set, edit rng) }
  compare(set, 3000, edit rng)
}
