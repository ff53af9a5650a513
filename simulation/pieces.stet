// Runs a long simulation in pieces, side by side on the machine's processors.
//
// Most sets soon forget their past, since cores go idle. So each piece starts a little early with
// no work waiting, and by its proper start it's usually in the very state that the piece before it
// ends in. That's checked, and a piece that started in any other state is run again from the right
// one.

import parallel
import ../protocol/scheduler { Scheduler }
import ../task_set { TaskSet, Time }
import ./arrivals { Beat }
import ./events { Events }
import ./ledger { Checkpoint, Ledger, Tallies }

const most_pieces = 12

// How early a piece starts, in the set's longest periods.
const warm_up_periods = 3

// A piece has to be long enough to pay for its warm-up and its thread.
const fewest_warm_ups = 8
const fewest_jobs = 10_000

// Returns the ledger of a run from time 0 to `duration`.
pub fn run_for(set: TaskSet, duration: Time) -> Ledger {
  var run = if Plan.new(set, duration) is some(plan) {
    plan.follow(set).0
  } else {
    Run.new(set, duration)
  }

  run.run_until(duration)
  take run.events.ledger
}

// Piece n goes from about `joint(n)` to about `joint(n + 1)`.
type Plan { count: Size, warm_up: Time, length: Time }

fn Plan.new(set: TaskSet, duration: Time) -> Plan? {
  var longest_period = 0
  for task in set.tasks { longest_period = max(longest_period, task.period) }
  warm_up = try longest_period.checked_mul(warm_up_periods)
  if warm_up == 0 or duration / warm_up < 2 * fewest_warm_ups { return none }

  jobs = set.tasks.sum(task => i128(Beat.of(task).count_before(duration)))
  count = Int(min(jobs / fewest_jobs, i128(min(duration / warm_up / fewest_warm_ups, most_pieces))))
  if count < 2 { return none }
  Plan { count, warm_up, length: (duration - 3 * warm_up) / count }
}

fn Plan.joint(self, piece: Size) -> Time { 2 * @warm_up + piece * @length }

type Piece { start: Checkpoint, end: Checkpoint, tallies: Tallies }

// Returns none if either end of the piece has no quiet moment near it.
fn Plan.run_piece(self, set: TaskSet, piece: Size) -> Piece? {
  var run = @warmed_up(set, piece)
  start = try run.events.checkpoint()
  run.events.ledger.clear_tallies()
  run.go_to_joint(self, piece + 1)
  Piece { start, end: try run.events.checkpoint(), tallies: run.into_tallies() }
}

fn Plan.warmed_up(self, set: TaskSet, piece: Size) -> Run {
  var run = Run.new(set, @length)
  run.events.jump(edit run.scheduler, run.events.ledger.idle_at(@joint(piece) - @warm_up))
  run.go_to_joint(self, piece)
  run
}

type Run { events: Events, scheduler: Scheduler }
  claim @events.is_in_step_with(@scheduler)

fn Run.new(set: TaskSet, duration: Time) -> Run {
  Run { events: Events.new(set, duration), scheduler: Scheduler.new(set) }
}

fn Run.run_until(edit self, time: Time) { @events.run_until(edit @scheduler, time) }

// Goes to the first quiet moment from a joint on, unless there's none for half a warm-up.
fn Run.go_to_joint(edit self, plan: Plan, joint: Size) {
  @run_until(plan.joint(joint))
  while not @events.is_quiet()
      and @events.next() is some(next)
      and next - plan.joint(joint) < plan.warm_up / 2 {
    @run_until(next)
  }
}

// Returns a run that has got to the last joint, and the number of pieces whose results it could
// use. It only gets to the first joint if a trial there shows that the set doesn't forget its past.
fn Plan.follow(self, set: TaskSet) -> (Run, Size) {
  var trial = Run.new(set, @length)
  trial.go_to_joint(self, 0)
  first = trial.events.checkpoint() else return (trial, 0)
  if @warmed_up(set, 0).events.checkpoint() != first { return (trial, 0) }

  // The trial's memory is given back, for the pieces to use.
  early_tallies = trial.into_tallies()
  outcomes = parallel.filled_by(@count, piece => @run_piece(set, piece))

  var run = Run.new(set, @length), used = 0
  run.adopt(early_tallies, first)
  for at, outcome in outcomes {
    if outcome is some(piece) and run.events.checkpoint() == piece.start {
      run.adopt(piece.tallies, piece.end)
      used += 1
    } else {
      run.go_to_joint(self, at + 1)
    }
  }

  (run, used)
}

fn Run.into_tallies(take self) -> Tallies { @events.ledger.all_tallies() }

// Takes over what another run measured from this one's time to a later checkpoint.
fn Run.adopt(edit self, tallies: Tallies, end: Checkpoint) {
  @events.ledger.add_tallies(tallies)
  @events.jump(edit @scheduler, end)
}
