// Follows one task through its jobs, and measures how long it waits.

import ../task_set { CoreId, Length, LockId, TaskId, TaskSet, Time }

// The longest times include a wait or a job that hasn't ended, so that starvation can't hide.
pub data LockRecord {
  lock: LockId,
  requests: Int = 0,
  longest_spin: Time = 0,
  longest_wait: Time = 0,
  loans: Int = 0,
  borrowed: Time = 0,
}

// The locks are in the order that the task first uses them.
pub data TaskRecord {
  finished: Int = 0,
  missed: Int = 0,
  longest_response: Time = 0,
  locks: List<LockRecord>,
}

// `slot` is the position of the stage's lock in the task's record, if it has a lock.
type Stage { length: Length, slot: Size? }

pub type Progress {
  pub readonly period: Length,
  time_allowed: Length,
  stages: List<Stage>,
  record: TaskRecord,

  // Jobs that arrive before the last has ended wait their turn. The rest describes the oldest.
  pub readonly unfinished: Int = 0,
  arrival: Time = 0,
  stage: Size = 0,
  pub readonly time_left: Time,

  // These describe its request, while it has one.
  waiting_since: Time? = none,
  spun: Time = 0,
  last_loan: CoreId? = none,  // The core that it last ran on, if that was borrowed.
}

pub fn Progress.new(set: TaskSet, id: TaskId) -> Progress {
  task = set.tasks[id]
  locks = set.uses_of(id).map(use => use.lock)
  stages = set.segments_of(id).map(segment => Stage {
    length: segment.length,
    slot: if segment.lock is some(lock) { locks.find(lock) } else { none },
  })

  record = TaskRecord { locks: locks.map(lock => LockRecord { lock }) }
  time_left = stages[0].length
  Progress { period: task.period, time_allowed: task.time_allowed(), stages, record, time_left }
}

// Returns the lock that the current step needs.
pub fn Progress.lock(self) -> LockId? { @record.locks[try @stages[@stage].slot].lock }

fn Progress.lock_record(self) -> edit LockRecord {
  @record.locks[@stages[@stage].slot else panic("only a step that holds a lock makes a request")]
}

pub fn Progress.arrive(edit self, now: Time) {
  if @unfinished == 0 { @arrival = now }
  @unfinished += 1
}

pub fn Progress.request(edit self, now: Time) {
  @lock_record().requests += 1
  @waiting_since = now
  @spun = 0
  @last_loan = none
}

pub fn Progress.grant(edit self, now: Time) {
  since = @waiting_since.take() else panic("a lock is only granted to a task that's waiting")
  edit record = @lock_record()
  record.longest_wait = max(record.longest_wait, now - since)
}

pub fn Progress.spin(edit self, ticks: Time) {
  @spun += ticks
  spun = @spun
  edit record = @lock_record()
  record.longest_spin = max(record.longest_spin, spun)
}

pub fn Progress.run(edit self, ticks: Time) { @time_left -= ticks }

pub fn Progress.run_on_loan(edit self, ticks: Time) {
  @run(ticks)
  @lock_record().borrowed += ticks
}

// Notes the core that the task is about to run on.
pub fn Progress.run_next_on(edit self, core: CoreId, is_borrowed: Bool) {
  if is_borrowed and @last_loan != core { @lock_record().loans += 1 }
  @last_loan = if is_borrowed { core } else { none }
}

pub fn Progress.end_step(edit self, now: Time) {
  @stage += 1
  if @stage == @stages.size { @end_job(now) }
  @time_left = @stages[@stage].length
}

fn Progress.end_job(edit self, now: Time) {
  response = now - @arrival
  @record.finished += 1
  @record.missed += Int(response > @time_allowed)
  @record.longest_response = max(@record.longest_response, response)
  @stage = 0
  @unfinished -= 1
  if @unfinished > 0 { @arrival += @period }
}

// Returns what has been measured, counting the waits and jobs that are still going on.
pub fn Progress.record_at(self, now: Time) -> TaskRecord {
  var closed = copy self
  if @waiting_since is not none { closed.grant(now) }
  if @unfinished > 0 {
    age = now - @arrival
    closed.record.longest_response = max(@record.longest_response, age)
    if age >= @time_allowed { closed.record.missed += (age - @time_allowed) / @period + 1 }
  }

  closed.record
}
