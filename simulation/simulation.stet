// A run of a task set that its caller can stop, look at and carry on with.

import ../protocol/scheduler { Scheduler }
import ../task_set { TaskSet, Time }
import ./events { Events }

pub type Simulation {
  pub readonly set: TaskSet,
  pub readonly scheduler: Scheduler,
  pub readonly now: Time = 0,
  internal readonly events: Events,
}
  claim @events.is_in_step_with(@scheduler)

// Starts at time 0, with that instant's events already handled.
pub fn Simulation.new(take set: TaskSet) -> Simulation {
  var simulation = Simulation {
    scheduler: Scheduler.new(set),
    events: Events.new(set, Int.max_value()),
    set,
  }

  simulation.run_until(0)
  simulation
}

// Returns when a job will next arrive or a step or a trip home end, or none if that's beyond the
// last Time.
pub fn Simulation.next_event(self) -> Time? { @events.next() }

// Handles every event up to and including `time`. The scheduler then shows the tick that starts
// there.
pub fn Simulation.run_until(edit self, time: Time) {
  require time >= @now
  claim never allocates

  @events.run_until(edit @scheduler, time)
  @now = time
}
