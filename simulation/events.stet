// Runs a task set under the protocol, by going from each event to the next. It leaves long
// stretches to a Leaper where it can.
//
// An instant's helpers are `inline`, since the code for moves would otherwise make them too long
// for that, and slow the sets that have no move cost.

import ../protocol/bitmap { Bitmap }
import ../protocol/scheduler { Activity, Scheduler, prefer_home, set_ready }
import ../task_set { CoreId, LockId, TaskId, TaskSet, Time }
import ./arrivals { Arrivals }
import ./leaper { Leaper }
import ./ledger { Checkpoint, Ledger }
import ./timers { Timers, unset }

// What a core has been doing since its time was last charged to a task.
type Stint { activity: Activity = :idle, since: Time = 0 }

// Each call has to be given the same scheduler, which nothing else may change.
pub type Events {
  pub readonly now: Time = 0,
  pub ledger: Ledger,  // Others may change its tallies, but nothing else.
  stints: List<Stint>,
  arrivals: Arrivals,
  step_ends: Timers,   // There's one for each core.
  stopped: Bitmap,     // The cores that need a new stint before time moves on.
  requests: Size = 0,  // How many tasks are waiting for a lock or holding one.
  leaper: Leaper?,
}

// Says whether every core's time is being charged to what the scheduler has it doing.
pub spec fn Events.is_in_step_with(self, scheduler: Scheduler) -> Bool {
  @stints.size == scheduler.core_count()
    and every core, stint in @stints { stint.activity == scheduler.activity(core) }
}

// The same, apart from the cores that have been stopped.
spec fn Events.is_in_step_or_stopped(self, scheduler: Scheduler) -> Bool {
  @stints.size == scheduler.core_count() and every core, stint in @stints {
    stint.activity == scheduler.activity(core) or (stint.activity == :idle and @stopped.has(core))
  }
}

// `duration` is the longest that the run may be.
pub fn Events.new(set: TaskSet, duration: Time) -> Events {
  claim result.stints.size == set.core_count,
    every stint in result.stints { stint.activity == :idle }

  Events {
    ledger: Ledger.new(set),
    stints: List.filled(set.core_count, Stint {}),
    arrivals: Arrivals.new(set),
    step_ends: Timers.new(set.core_count),
    stopped: Bitmap.new(set.core_count),
    leaper: Leaper.new(set, duration),
  }
}

// Returns when a job will next arrive or a step end, or none if that's beyond the last Time.
pub fn Events.next(self) -> Time? {
  Time.of(min(@arrivals.next_due(), @step_ends.earliest().due))
}

// Handles every event up to and including `time`.
pub fn Events.run_until(edit self, edit scheduler: Scheduler, time: Time) {
  proved require @is_in_step_with(scheduler)
  claim @is_in_step_with(scheduler)

  while @next() is some(next) and next <= time {
    is_worth_a_leap = @is_quiet() and @leaper is some(leaper) and leaper.is_worthwhile(@now, time)
    if is_worth_a_leap and @leap(edit scheduler, time) { continue }
    @now = next
    @handle_instant(edit scheduler)
  }

  @now = time
  @charge_all()
}

// Says whether no task is waiting for a lock or holding one.
pub fn Events.is_quiet(self) -> Bool { @requests == 0 }

pub fn Events.checkpoint(self) -> Checkpoint? {
  if not @is_quiet() { return none }
  Checkpoint { time: @now, progress: @ledger.accounts.map(account => account.progress) }
}

// Goes from a quiet moment straight to a later checkpoint, measuring nothing on the way.
pub fn Events.jump(edit self, edit scheduler: Scheduler, checkpoint: Checkpoint) {
  require @is_quiet(), checkpoint.time > @now
  proved require @is_in_step_with(scheduler)
  claim @is_in_step_with(scheduler)

  for task, progress in checkpoint.progress { @ledger.accounts[task].progress = progress }
  @arrivals.skip_to(checkpoint.time + 1)
  @restart(edit scheduler, checkpoint.time)
}

// Leaps toward `time`, and says whether that got anywhere.
fn Events.leap(edit self, edit scheduler: Scheduler, time: Time) -> Bool {
  proved require @is_in_step_with(scheduler)
  claim @is_in_step_with(scheduler)

  @charge_all()
  edit leaper = @leaper else return false
  landing = leaper.leap(edit @ledger, @now, time)
  if landing == @now { return false }

  @arrivals.skip_to(landing)
  @restart(edit scheduler, landing)
  true
}

// Starts every core afresh from the ledger, at a quiet moment whose steps have already ended.
fn Events.restart(edit self, edit scheduler: Scheduler, now: Time) {
  proved require @stints.size == scheduler.core_count()
  claim @is_in_step_with(scheduler)

  @now = now
  for task, account in @ledger.accounts {
    set_ready(edit scheduler, task, account.progress.unfinished > 0)
  }

  for core in 0..@stints.size {
    invariant every done in 0..core { @stints[done].activity == :idle and @stopped.has(done) }

    @stints[core] = Stint { since: now }
    @step_ends.set(core, unset)
    @stopped.add(core)
  }

  @handle_instant(edit scheduler)
}

// The bounds rely on this order. A step that has had all of its time ends before anything can
// preempt it, and a task only makes a request if it's still the one to run once the new jobs have
// arrived. Steps end in order of the core that they're running on, jobs arrive in order of task,
// and requests are made in order of core.
fn Events.handle_instant(edit self, edit scheduler: Scheduler) {
  spec before = old scheduler

  proved require @is_in_step_or_stopped(scheduler)
  claim @is_in_step_with(scheduler)

  // A holder never starts a loan at a tick when its own core could run it.
  claim scheduler.starts_no_needless_loan_since(before)

  while @step_ends.earliest().due == @now {
    invariant @is_in_step_or_stopped(before) and scheduler.lists_changes_since(before)

    @end_step(edit scheduler, @step_ends.earliest().id)
  }

  while @arrivals.next_due() == @now {
    invariant @is_in_step_or_stopped(before) and scheduler.lists_changes_since(before)

    @arrive(edit scheduler)
  }

  // Every core stops before any starts, so a holder that has moved has been charged for its time.
  while scheduler.next_changed() is some(core) {
    invariant @is_in_step_or_stopped(before) and scheduler.core_count() == @stints.size
    invariant every id in 0..@stints.size {
      scheduler.is_listed(id)
        or scheduler.activity(id) == before.activity(id)
        or (@stopped.has(id) and not scheduler.lends_needlessly(id))
    }

    @review_loan(edit scheduler, core)
    @stop(core)
  }

  var from = 0
  while @stopped.first_from(from) is some(core) {
    invariant scheduler.starts_no_needless_loan_since(before)
      and scheduler.core_count() == @stints.size
    invariant every id, stint in @stints {
      if @stopped.has(id) { id >= from } else { stint.activity == scheduler.activity(id) }
    }

    @start(edit scheduler, core)
    from = core
  }
}

inline fn Events.end_step(edit self, edit scheduler: Scheduler, core: CoreId) {
  claim scheduler.lists_changes_since(old scheduler)

  task = executing(@stints[core].activity) else panic("only a core that runs a task has a timer")
  @stop(core)
  @step_ends.set(core, unset)
  if @ledger.lock(task) is some(lock) {
    scheduler.release(lock)
    @requests -= 1
    @ledger.end_hold(task, lock, @now)
    if scheduler.holder(lock) is some(next) { @ledger.grant(next, lock, @now) }
  } else {
    @ledger.end_work(task, @now)
  }

  if @ledger.accounts[task].progress.unfinished == 0 { scheduler.sleep(task) }
}

inline fn Events.arrive(edit self, edit scheduler: Scheduler) {
  task = @arrivals.take_next()
  @ledger.accounts[task].progress.unfinished += 1
  scheduler.wake(task)
}

// The scheduler hears of an instant's events one at a time, so it may have lent this core before it
// heard that the holder's own was free. Only a loan that ran in the last tick has to stand. The
// requests that are still to come can't free or take the holder's core.
fn Events.review_loan(self, edit scheduler: Scheduler, core: CoreId) {
  claim scheduler.lists_changes_since(old scheduler)
  claim every id in 0..scheduler.core_count() {
    if scheduler.lends_needlessly(id) {
      (old scheduler).lends_needlessly(id)
        and (id != core
          or (scheduler.activity(id) != :idle
            and @stints.get(id)?.activity == scheduler.activity(id)))
    }
  }

  activity = scheduler.activity(core)
  if activity is :lending(_, lock, _) and activity != @stints[core].activity {
    prefer_home(edit scheduler, lock)
  }
}

inline fn Events.stop(edit self, core: CoreId) {
  @charge(core)
  @stints[core].activity = :idle
  @stopped.add(core)
}

inline fn Events.start(edit self, edit scheduler: Scheduler, core: CoreId) {
  proved require scheduler.core_count() == @stints.size
  claim scheduler.core_count() == @stints.size and @stints.size == old @stints.size
  claim every id, stint in @stints {
    (not scheduler.lends_needlessly(id)
        or ((old scheduler).lends_needlessly(id)
          and scheduler.activity(id) == (old scheduler).activity(id)))
      and if id == core {
        not @stopped.has(id) and stint.activity == scheduler.activity(id)
      } else {
        @stopped.has(id) == (old @stopped).has(id)
          and stint.activity == (old @stints)[id].activity
          and scheduler.activity(id) == (old scheduler).activity(id)
      }
  }

  @stopped.remove(core)
  var activity = scheduler.activity(core)
  if activity is :running(task) and @ledger.lock(task) is some(lock) {
    scheduler.request(task, lock)
    @requests += 1
    @charge_move(lock)
    @ledger.request(task, lock, @now)
    if scheduler.holder(lock) == task { @ledger.grant(task, lock, @now) }

    // A request changes no other core, and this one is being dealt with.
    _ = scheduler.next_changed()
    activity = scheduler.activity(core)
  }

  @stints[core].activity = activity
  @step_ends.set(core, begin(edit @ledger, activity, core, @now))
}

// Tells the ledger what a core does from now, and returns when that will end unless it's preempted.
inline fn begin(edit ledger: Ledger, activity: Activity, core: CoreId, now: Time) -> u64 {
  ticks = match activity {
    :idle | :spinning(_, _) | :reserved(_, _) => return unset
    :running(task) => ledger.work_left(task)
    :holding(task, lock) | :lending(_, lock, task) => {
      ledger.hold_next_on(task, lock, core)

      // An end that's beyond the last Time needs no timer.
      ledger.time_to_release(task, lock) else return unset
    }
  }

  u64(now) + u64(ticks)
}

fn Events.charge_all(edit self) {
  claim @stints.size == old @stints.size,
    every core, stint in @stints { stint.activity == (old @stints)[core].activity }

  for core in 0..@stints.size { @charge(core) }
}

// A request that's made partway through a move only counts the rest of it.
fn Events.charge_move(edit self, lock: LockId) {
  if @ledger.moving_to(lock) is some(core) { @charge(core) }
}

inline fn Events.charge(edit self, core: CoreId) {
  ticks = @now - replace(edit @stints[core].since, @now)
  match @stints[core].activity {
    :idle | :reserved(_, _) => {}
    :running(task) => @ledger.run(task, ticks)
    :holding(task, lock) => @ledger.hold(task, lock, ticks)
    :spinning(waiter, _) => @ledger.spin(waiter, ticks)
    :lending(waiter, lock, holder) => {
      @ledger.spin(waiter, ticks)
      @ledger.hold_on_loan(holder, lock, ticks)
    }
  }
}

// Returns the task that's getting work done.
fn executing(activity: Activity) -> TaskId? {
  match activity {
    :running(task) | :holding(task, _) | :lending(_, _, task) => task
    :idle | :spinning(_, _) | :reserved(_, _) => none
  }
}
