// Decides when a simulation leaps, and how far.

import ../task_set { Length, TaskSet, Time }
import ./leap/leap { Leap, Outcome }
import ./ledger { Ledger }

// A core's tasks each need a lane, and fewer lanes are faster.
type Lanes = eight(Leap<8>) | sixteen(Leap<16>) | thirty_two(Leap<32>)

// Starting and landing cost about half of what the event loop would spend on one job for each task,
// core and lock. So lengths are chosen in rounds, and a round is the time that has that many jobs.
const fewest_rounds = 2
const shortest_stride_rounds = 8
const first_stride_rounds = 128

pub type Leaper {
  lanes: Lanes,
  longest: Time,
  round: Length,
  stride: Length,  // The length of the next leap. A shorter one wastes less if it's abandoned.
  resume_at: Time,
  pause: Time = 0,  // How long to leave to the event loop after trouble.
}

// Returns none if leaps don't suit the set, or wouldn't pay in a run of this length.
pub fn Leaper.new(set: TaskSet, duration: Time) -> Leaper? {
  // A leap's moves take no time.
  if set.largest_move_cost > 0 { return none }

  jobs_per_tick = set.tasks.sum(task => 1.0 / F64(task.period))
  jobs_per_round = set.tasks.size + set.core_count + set.locks.size
  round = max(1, try (F64(jobs_per_round) / jobs_per_tick).to_int())
  if duration / fewest_rounds < round { return none }

  var most_tasks = 0
  for core in 0..set.core_count { most_tasks = max(most_tasks, set.tasks_on(core).size) }
  lanes: Lanes = match most_tasks {
    0..=8 => :eight(try Leap<8>.new(set))
    9..=16 => :sixteen(try Leap<16>.new(set))
    else => :thirty_two(try Leap<32>.new(set))
  }

  longest = lanes.longest()
  if round > longest / 2 { return none }

  // Every task has to be within a leap of its first job.
  var resume_at = 0
  for task in set.tasks { resume_at = max(resume_at, task.offset - longest) }
  Leaper { lanes, longest, round, stride: min(first_stride_rounds * round, longest / 2), resume_at }
}

pub fn Leaper.is_worthwhile(self, now: Time, until: Time) -> Bool {
  now >= @resume_at and until - now >= fewest_rounds * @round
}

// Leaps from the quiet moment `start` for as long as that's worthwhile, and returns the quiet
// moment that the ledger has got to. That's no later than `until`.
pub fn Leaper.leap(edit self, edit ledger: Ledger, start: Time, until: Time) -> Time {
  var now = start
  while @is_worthwhile(now, until) {
    // The last leap aims a little short, to leave it time to find a quiet moment.
    goal = min(@stride, until - now - @round / 8)
    match @lanes.attempt(edit ledger, now, goal, min(2 * goal, until - now)) {
      :landed(ticks) => {
        now += ticks
        @stride = min(@stride + @stride / 16 + 1, @longest / 2)
      }
      :abandoned(trouble) => {
        stuck_at = now + trouble.at

        // What went well can be kept, by going over it again and stopping short of the trouble.
        quiet = trouble.last_quiet
        if quiet > @round / 2 and @lanes.attempt(edit ledger, now, quiet, quiet) is :landed(ticks) {
          now += ticks
        }

        @back_off(now - start, stuck_at)
      }
    }
  }

  now
}

// Where trouble keeps coming early, the event loop gets longer and longer turns.
fn Leaper.back_off(edit self, gained: Time, stuck_at: Time) {
  @stride = min(max(@stride / 2, shortest_stride_rounds * @round), @longest / 2)
  @pause = if gained > @round { 0 } else { max(@round / 8 + 1, @pause.saturating_mul(2)) }
  @resume_at = stuck_at.saturating_add(max(@pause, 1))
}

fn Lanes.longest(self) -> Time {
  match self {
    :eight(leap) => leap.longest()
    :sixteen(leap) => leap.longest()
    :thirty_two(leap) => leap.longest()
  }
}

fn Lanes.attempt(edit self, edit ledger: Ledger, start: Time, goal: Time, limit: Time) -> Outcome {
  match edit self {
    :eight(leap) => leap.attempt(edit ledger, start, goal, limit)
    :sixteen(leap) => leap.attempt(edit ledger, start, goal, limit)
    :thirty_two(leap) => leap.attempt(edit ledger, start, goal, limit)
  }
}
