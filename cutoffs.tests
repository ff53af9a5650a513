import random
import /tests/samples { roomy_set }

test "each cutoff is the longest of those of the tasks that it's for" (seed: Int) {
  var rng = random.new(seed)
  set = roomy_set(edit rng)
  cutoffs = cutoffs_of(set)
  for core in 0..set.core_count {
    tasks = set.tasks_on(core).map(id => set.tasks[id])
    for rank, id in set.tasks_on(core) {
      for at, use in set.uses_of(id) {
        expect cutoffs[set.use_spans[id].start + at] == Cutoffs {
          for_blocked: tasks[use.ceiling..rank].map(cutoff_when_blocked).max() else 0,
          for_less_urgent: tasks[rank + 1..].map(task => task.limit()).max() else 0,
        }
      }
    }
  }
}
