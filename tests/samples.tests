// Makes small, crowded task sets, in which preemptions, ties and overloads are all common.

import lendlock { Step, Task, TaskSet }
import random { Rng }

pub fn sample_set(edit rng: Rng) -> TaskSet {
  cores = rng.between(1, 5)
  locks = List.filled_by(rng.between(1, 3), id => "lock {id}")
  var priorities = List.filled_by(rng.between(1, 4 * cores), id => id - 5)
  rng.shuffle(edit priorities)

  longest_period = rng.between(20, 250)
  var tasks = List<Task>()
  for id, priority in priorities {
    tasks.push(Task {
      name: "task {id}",
      core: rng.below(cores),
      priority,
      period: rng.between(5, longest_period),
      offset: rng.below(12),
      deadline: if rng.chance(0.3) { rng.between(1, 100) } else { none },
      steps: List.filled_by(rng.between(1, 3), _ => sample_step(edit rng, locks)),
    })
  }

  TaskSet.new(cores, locks, tasks)
}

fn sample_step(edit rng: Rng, locks: [Text]) -> Step {
  length = rng.between(1, 5)
  if rng.chance(0.5) { :work(length) } else { :hold(locks[rng.below(locks.size)], length) }
}
