// Runs a task set under the protocol, by jumping from each event to the next.

import ../protocol/bitmap { Bitmap }
import ../protocol/scheduler { Activity, Scheduler, prefer_home }
import ../task_set { CoreId, TaskId, TaskSet, Time }
import ./progress { Progress, TaskRecord }
import ./timers { Timers, unset }

// What a core has been doing since its time was last charged to a task.
type Stint { activity: Activity = :idle, since: Time = 0 }

pub type Simulation {
  pub readonly set: TaskSet,
  pub readonly scheduler: Scheduler,
  pub readonly now: Time = 0,
  tasks: List<Progress>,
  stints: List<Stint>,
  arrivals: Timers,   // There's one for each task.
  step_ends: Timers,  // There's one for each core.
  stopped: Bitmap,    // The cores that need a new stint before time moves on.
}

// Starts at time 0, with that instant's events already handled.
pub fn Simulation.new(take set: TaskSet) -> Simulation {
  var arrivals = Timers.new(set.tasks.size)
  for id, task in set.tasks { arrivals.set(id, u64(task.offset)) }

  var simulation = Simulation {
    scheduler: Scheduler.new(set),
    tasks: List.filled_by(set.tasks.size, id => Progress.new(set, id)),
    stints: List.filled(set.core_count, Stint {}),
    arrivals,
    step_ends: Timers.new(set.core_count),
    stopped: Bitmap.new(set.core_count),
    set,
  }

  simulation.run_until(0)
  simulation
}

// Returns when a job will next arrive or a step end, or none if that's beyond the last Time.
pub fn Simulation.next_event(self) -> Time? {
  Time.of(min(@arrivals.earliest().due, @step_ends.earliest().due))
}

// Handles every event up to and including `time`. The scheduler then shows the tick that starts
// there.
pub fn Simulation.run_until(edit self, time: Time) {
  require time >= @now
  claim never allocates

  while @next_event() is some(next) and next <= time {
    @now = next
    @handle_instant()
  }

  @now = time
  for core in 0..@stints.size { @charge(core) }
}

internal fn Simulation.record_of(self, task: TaskId) -> TaskRecord { @tasks[task].record_at(@now) }

// The bounds rely on this order. A step that has had all of its time ends before anything can
// preempt it, and a task only makes a request if it's still the one to run once the new jobs have
// arrived.
fn Simulation.handle_instant(edit self) {
  while @step_ends.earliest().due == @now { @end_step(@step_ends.earliest().id) }
  while @arrivals.earliest().due == @now { @arrive(@arrivals.earliest().id) }

  // Every core stops before any starts, so a holder that has moved has been charged for its time.
  while @scheduler.next_changed() is some(core) {
    @review_loan(core)
    @stop(core)
  }

  var from = 0
  while @stopped.first_from(from) is some(core) {
    @start(core)
    from = core
  }
}

fn Simulation.end_step(edit self, core: CoreId) {
  task = executing(@stints[core].activity) else panic("only a core that runs a task has a timer")
  @stop(core)
  @step_ends.set(core, unset)
  if @tasks[task].lock() is some(lock) {
    @scheduler.release(lock)
    if @scheduler.holder(lock) is some(next) { @tasks[next].grant(@now) }
  }

  @tasks[task].end_step(@now)
  if @tasks[task].unfinished == 0 { @scheduler.sleep(task) }
}

fn Simulation.arrive(edit self, task: TaskId) {
  @tasks[task].arrive(@now)
  @scheduler.wake(task)
  @arrivals.set(task, u64(@now) + u64(@tasks[task].period))
}

// The scheduler hears of an instant's events one at a time, so it may have lent this core before it
// heard that the holder's own was free. Only a loan that ran in the last tick has to stand. The
// requests that are still to come can't free or take the holder's core.
fn Simulation.review_loan(edit self, core: CoreId) {
  activity = @scheduler.activity(core)
  if activity is :lending(_, lock, _) and activity != @stints[core].activity {
    prefer_home(edit @scheduler, lock)
  }
}

fn Simulation.stop(edit self, core: CoreId) {
  @charge(core)
  @stints[core].activity = :idle
  @stopped.add(core)
}

fn Simulation.start(edit self, core: CoreId) {
  @stopped.remove(core)
  var activity = @scheduler.activity(core)
  if activity is :running(task) and @tasks[task].lock() is some(lock) {
    @scheduler.request(task, lock)
    @tasks[task].request(@now)
    if @scheduler.holder(lock) == task { @tasks[task].grant(@now) }

    // A request changes no other core, and this one is being dealt with.
    _ = @scheduler.next_changed()
    activity = @scheduler.activity(core)
  }

  @stints[core].activity = activity
  task = executing(activity) else return @step_ends.set(core, unset)
  @tasks[task].run_next_on(core, is_borrowed: activity is :lending(_, _, _))
  @step_ends.set(core, u64(@now) + u64(@tasks[task].time_left))
}

fn Simulation.charge(edit self, core: CoreId) {
  ticks = @now - replace(edit @stints[core].since, @now)
  match @stints[core].activity {
    :idle | :reserved(_, _) => {}
    :running(task) | :holding(task, _) => @tasks[task].run(ticks)
    :spinning(waiter, _) => @tasks[waiter].spin(ticks)
    :lending(waiter, _, holder) => {
      @tasks[waiter].spin(ticks)
      @tasks[holder].run_on_loan(ticks)
    }
  }
}

// Returns the task that's getting work done.
fn executing(activity: Activity) -> TaskId? {
  match activity {
    :running(task) | :holding(task, _) | :lending(_, _, task) => task
    :idle | :spinning(_, _) | :reserved(_, _) => none
  }
}
