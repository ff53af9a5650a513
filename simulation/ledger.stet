// Follows each task through its jobs, and measures how long it waits.

import ../task_set { CoreId, Length, LockId, Segment, Span, TaskId, TaskSet, Time }
import ./arrivals { Beat }
import ./transits { Transits }

pub data LockRecord { lock: LockId, requests: Int = 0, tally: LockTally }

// What has been measured of a task. Its longest times include a wait or a job that hasn't ended, so
// that starvation can't hide. The locks are in the order that the task first uses them.
pub data TaskRecord {
  finished: Int = 0,
  missed: Int = 0,
  longest_response: Time = 0,
  locks: List<LockRecord>,
}

// How far a task has got. Jobs that arrive before the last has ended wait their turn, and the rest
// describes the oldest.
pub data Progress {
  finished: Int = 0,
  unfinished: Int = 0,
  segment: Size,                  // Its step, as a place among the ledger's segments.
  is_on_trip_home: Bool = false,  // If so, the step only starts once that's over.
  time_left: Time,                // Of the trip, or else of the step.
}

// What has been measured of a task's jobs that have ended.
pub data JobTally { missed: Int = 0, longest_response: Time = 0 }

// What has been measured of a task's requests for one lock.
pub data LockTally {
  longest_spin: Time = 0,
  longest_wait: Time = 0,
  loans: Int = 0,
  borrowed: Time = 0,
  longest_moving: Time = 0,
}

pub data Account {
  home: CoreId,
  beat: Beat,
  time_allowed: Length,
  segments: Span,
  progress: Progress,
  tally: JobTally = JobTally {},

  // These describe its request, while it has one.
  has_request: Bool = false,
  waiting_since: Time? = none,
  spun: Time = 0,
}

pub data Ledger {
  accounts: List<Account>,  // By task.
  segments: List<Segment>,
  tallies: List<LockTally>,  // By use.
  transits: Transits,
}

pub fn Ledger.new(set: TaskSet) -> Ledger {
  claim result.transits.has_costs_of(set)

  accounts = List.filled_by(set.tasks.size, id => {
    task = set.tasks[id]
    span = set.segment_spans[id]
    Account {
      home: task.core,
      beat: Beat.of(task),
      time_allowed: task.time_allowed(),
      segments: span,
      progress: Progress { segment: span.start, time_left: set.segments[span.start].length },
    }
  })

  Ledger {
    accounts,
    segments: set.segments,
    tallies: List.filled(set.uses.size, LockTally {}),
    transits: Transits.new(set),
  }
}

// How far every task had got at a moment when none had a request, once its events were handled.
pub data Checkpoint { time: Time, progress: List<Progress> }

// Returns the checkpoint at which every job that has arrived has ended.
pub fn Ledger.idle_at(self, time: Time) -> Checkpoint {
  Checkpoint {
    time,
    progress: @accounts.map(account => Progress {
      finished: account.beat.count_before(time + 1),
      segment: account.segments.start,
      time_left: @segments[account.segments.start].length,
    }),
  }
}

// All that has been measured, by task and by use.
pub data Tallies { jobs: List<JobTally>, locks: List<LockTally> }

pub fn Ledger.all_tallies(self) -> Tallies {
  Tallies { jobs: @accounts.map(account => account.tally), locks: @tallies }
}

pub fn Ledger.clear_tallies(edit self) {
  for edit account in @accounts { account.tally = JobTally {} }
  @tallies.fill(LockTally {})
}

pub fn Ledger.add_tallies(edit self, tallies: Tallies) {
  for use, tally in tallies.locks { @tallies[use].add(tally) }
  for task, other in tallies.jobs {
    edit tally = @accounts[task].tally
    tally.missed += other.missed
    tally.longest_response = max(tally.longest_response, other.longest_response)
  }
}

// Returns the lock that the task needs now.
pub fn Ledger.lock(self, task: TaskId) -> LockId? {
  progress = @accounts[task].progress
  if progress.is_on_trip_home { none } else { @segments[progress.segment].lock }
}

fn Ledger.tally(self, task: TaskId) -> edit LockTally {
  @tallies[@segments[@accounts[task].progress.segment].use]
}

// A move of the lock's holder has to have been charged up to now.
pub fn Ledger.request(edit self, task: TaskId, lock: LockId, now: Time) {
  edit account = @accounts[task]
  account.has_request = true
  account.waiting_since = now
  account.spun = 0
  @transits.request(task, lock)
}

pub fn Ledger.grant(edit self, task: TaskId, lock: LockId, now: Time) {
  since = @accounts[task].waiting_since.take()
    else panic("a lock is only granted to a task that's waiting")
  edit tally = @tally(task)
  tally.longest_wait = max(tally.longest_wait, now - since)
  @transits.start_hold(lock, @accounts[task].home)
}

pub fn Ledger.spin(edit self, task: TaskId, ticks: Time) {
  @accounts[task].spun += ticks
  spun = @accounts[task].spun
  edit tally = @tally(task)
  tally.longest_spin = max(tally.longest_spin, spun)
}

pub fn Ledger.run(edit self, task: TaskId, ticks: Time) {
  @accounts[task].progress.time_left -= ticks
}

spec fn Ledger.step_left(self, task: TaskId) -> Int {
  @accounts.get(task)?.progress.time_left else 0
}

// A holder's ticks go to its move first, and only then to its hold.
pub fn Ledger.hold(edit self, task: TaskId, lock: LockId, ticks: Time) {
  spec hold_before = (old self).step_left(task)
  spec move_before = (old @transits).move_left(lock)

  claim @step_left(task) + @transits.move_left(lock) == hold_before + move_before - ticks
  claim @step_left(task) <= hold_before and @transits.move_left(lock) <= move_before
  claim if @transits.has_costs and @transits.move_left(lock) > 0 { @step_left(task) == hold_before }

  rest = @transits.advance(lock, ticks)
  @run(task, rest)
}

pub fn Ledger.hold_on_loan(edit self, task: TaskId, lock: LockId, ticks: Time) {
  @hold(task, lock, ticks)
  @tally(task).borrowed += ticks
}

// Notes the core that a holder is about to run on. If that isn't its host, a whole new move starts,
// which is a loan unless it's going home.
pub fn Ledger.hold_next_on(edit self, task: TaskId, lock: LockId, core: CoreId) {
  claim @step_left(task) == (old self).step_left(task) and @transits.is_host(lock, core)
  claim if not (old @transits).is_host(lock, core) {
    @lock(task) == lock and @transits.move_left(lock) == @transits.costs[task]
  }

  if @transits.host(lock) == core { return }
  if @lock(task) != lock { panic("only a holder changes cores") }

  @transits.start_move(task, lock, core)
  if core != @accounts[task].home { @tally(task).loans += 1 }
}

// Returns the core that a lock's holder is partway through moving to.
pub fn Ledger.moving_to(self, lock: LockId) -> CoreId? {
  if @transits.time_left(lock) > 0 { @transits.host(lock) } else { none }
}

// Returns how long a task has to run to end its step or its trip home, apart from any move.
pub fn Ledger.work_left(self, task: TaskId) -> Time { @accounts[task].progress.time_left }

// Returns how long a holder has to run on its host, or none if that's too long for a Time.
pub fn Ledger.time_to_release(self, task: TaskId, lock: LockId) -> Time? {
  try @work_left(task).checked_add(@transits.time_left(lock))
}

// A task that releases its lock on a borrowed core makes a trip home before its job's next step.
fn Ledger.trip_home_after_hold(self, task: TaskId, lock: LockId) -> Time {
  account = @accounts[task]
  is_away = @transits.host(lock) != account.home
  if is_away and not account.is_on_last_step() { @transits.costs[task] } else { 0 }
}

pub fn Ledger.end_hold(edit self, task: TaskId, lock: LockId, now: Time) {
  var trip = 0
  if @transits.has_costs {
    moving = @transits.spent_since_request(task, lock)
    edit tally = @tally(task)
    tally.longest_moving = max(tally.longest_moving, moving)
    trip = @trip_home_after_hold(task, lock)
  }

  edit account = @accounts[task]
  account.has_request = false
  account.end_step(@segments, now)
  if trip > 0 {
    account.progress.is_on_trip_home = true
    account.progress.time_left = trip
  }
}

// Ends what the task was doing without a lock, which is a step or a trip home.
pub fn Ledger.end_work(edit self, task: TaskId, now: Time) {
  edit account = @accounts[task]
  if not account.progress.is_on_trip_home { return account.end_step(@segments, now) }

  account.progress.is_on_trip_home = false
  account.progress.time_left = @segments[account.progress.segment].length
}

fn Account.is_on_last_step(self) -> Bool { @progress.segment + 1 == @segments.end }

fn Account.end_step(edit self, segments: [Segment], now: Time) {
  if @is_on_last_step() {
    @tally.add(now - @oldest_arrival(), @time_allowed)
    @progress.finished += 1
    @progress.unfinished -= 1
    @progress.segment = @segments.start
  } else {
    @progress.segment += 1
  }

  @progress.time_left = segments[@progress.segment].length
}

pub fn LockTally.add(edit self, other: LockTally) {
  @longest_spin = max(@longest_spin, other.longest_spin)
  @longest_wait = max(@longest_wait, other.longest_wait)
  @loans += other.loans
  @borrowed += other.borrowed
  @longest_moving = max(@longest_moving, other.longest_moving)
}

pub fn JobTally.add(edit self, response: Time, time_allowed: Length) {
  @missed += Int(response > time_allowed)
  @longest_response = max(@longest_response, response)
}

// The task has to have an unfinished job.
fn Account.oldest_arrival(self) -> Time { Time(@beat.arrival_of(@progress.finished)) }

// Returns what has been measured, counting the waits and jobs that are still going on.
pub fn Ledger.record_of(self, set: TaskSet, task: TaskId, now: Time) -> TaskRecord {
  account = @accounts[task]
  JobTally { missed, longest_response } = account.tally
  locks = @lock_records(set, task, now)
  var record = TaskRecord { finished: account.progress.finished, missed, longest_response, locks }
  if account.progress.unfinished > 0 {
    age = now - account.oldest_arrival()
    record.longest_response = max(longest_response, age)
    if age >= account.time_allowed {
      record.missed += (age - account.time_allowed) / account.beat.period + 1
    }
  }

  record
}

fn Ledger.lock_records(self, set: TaskSet, task: TaskId, now: Time) -> List<LockRecord> {
  account = @accounts[task]
  Span { start: first, end } = set.use_spans[task]
  var records = List.filled_by(end - first, at => LockRecord {
    lock: set.uses[first + at].lock,
    tally: @tallies[first + at],
  })

  // Every job makes the same requests, so they needn't be counted as they're made.
  reached = account.progress.segment + Int(account.has_request)
  for at in account.segments.start..account.segments.end {
    if @segments[at].lock is none { continue }
    records[@segments[at].use - first].requests += account.progress.finished + Int(at < reached)
  }

  if account.has_request {
    edit record = records[@segments[account.progress.segment].use - first]
    record.tally.add(LockTally {
      longest_wait: if account.waiting_since is some(since) { now - since } else { 0 },
      longest_moving: @transits.spent_since_request(task, record.lock),
    })
  }

  records
}
