// Says which task's job arrives next, and can skip a long stretch of arrivals at once.
//
// Those that share an instant come in the order that their tasks were listed.

import ../task_set { Length, Task, TaskId, TaskSet, Time }
import ./timers { Timer, Timers }

// When a task's jobs arrive.
pub data Beat { offset: Time, period: Length }

pub fn Beat.of(task: Task) -> Beat { Beat { offset: task.offset, period: task.period } }

pub fn Beat.count_before(self, time: Int) -> Int {
  if time <= @offset { 0 } else { (time - 1 - @offset) / @period + 1 }
}

pub fn Beat.arrival_of(self, job: Int) -> u64 { u64(@offset) + u64(job) * u64(@period) }

pub type Arrivals { beats: List<Beat>, timers: Timers }

pub fn Arrivals.new(set: TaskSet) -> Arrivals {
  beats = set.tasks.map(Beat.of)
  var timers = Timers.new(beats.size)
  for id, beat in beats { timers.set(id, u64(beat.offset)) }
  Arrivals { timers, beats }
}

pub fn Arrivals.next_due(self) -> u64 { @timers.earliest().due }

// Moves past the next arrival, and returns its task.
pub fn Arrivals.take_next(edit self) -> TaskId {
  Timer { due, id } = @timers.earliest()
  @timers.set(id, due + u64(@beats[id].period))
  id
}

// Has the same effect as taking every arrival before `time`.
pub fn Arrivals.skip_to(edit self, time: Time) {
  if @next_due() >= time { return }
  @timers.set_all(id => @beats[id].arrival_of(@beats[id].count_before(time)))
}
