// Says how long an allowance's window can be, and still give a bound to another task on its core. A
// search that went further could take many seconds, and would change no answer.

import ./demand { longest_backlog }
import ./task_set { Rank, Task, TaskSet, Time }

// The longest windows that others could use, for one task's use of one lock.
pub data Cutoffs {
  for_blocked: Time = 0,  // These are the more urgent tasks, as far as the lock's ceiling.
  for_less_urgent: Time = 0,
}

// Returns the cutoffs of each of the set's uses.
pub fn cutoffs_of(set: TaskSet) -> List<Cutoffs> {
  var cutoffs = List.filled(set.uses.size, Cutoffs {})
  fill_for_blocked(edit cutoffs, set)
  fill_for_less_urgent(edit cutoffs, set)
  cutoffs
}

// A blocked task's backlog outlasts the request, and has only so many jobs in which to clear.
fn cutoff_when_blocked(task: Task) -> Time {
  backlog = task.period.checked_mul(longest_backlog) else return task.limit()
  min(backlog, task.limit())
}

// A task whose cutoff is longer than any that has come after it so far. So the first peak from a
// ceiling on has the longest from there, and a use needn't look at every task that it blocks.
type Peak { rank: Rank, cutoff: Time }

fn fill_for_blocked(edit cutoffs: [Cutoffs], set: TaskSet) {
  var peaks = List<Peak>()
  for core in 0..set.core_count {
    peaks.clear()
    for rank, task in set.tasks_on(core) {
      for at in set.use_spans[task].start..set.use_spans[task].end {
        ceiling = set.uses[at].ceiling
        if ceiling == rank { continue }
        cutoffs[at].for_blocked = peaks[peaks.partition_point(peak => peak.rank < ceiling)].cutoff
      }

      cutoff = cutoff_when_blocked(set.tasks[task])
      while peaks.last() is some(peak) and peak.cutoff <= cutoff { _ = peaks.pop() }
      peaks.push(Peak { rank, cutoff })
    }
  }
}

fn fill_for_less_urgent(edit cutoffs: [Cutoffs], set: TaskSet) {
  for core in 0..set.core_count {
    var longest_limit = 0
    for task in reverse set.tasks_on(core) {
      for at in set.use_spans[task].start..set.use_spans[task].end {
        cutoffs[at].for_less_urgent = longest_limit
      }

      longest_limit = max(longest_limit, set.tasks[task].limit())
    }
  }
}
