// Says which task's job arrives next, and can skip a long stretch of arrivals at once.
//
// The order of the arrivals that share an instant can decide whose core a holder borrows. It comes
// from the order of earlier ones, so skipping has to work out what that would have been.

import ../task_set { Length, Task, TaskId, TaskSet, Time }
import ./timers { Timer, Timers, each_under }

// When a task's jobs arrive.
pub data Beat { offset: Time, period: Length }

pub fn Beat.of(task: Task) -> Beat { Beat { offset: task.offset, period: task.period } }

pub fn Beat.count_before(self, time: Int) -> Int {
  if time <= @offset { 0 } else { (time - 1 - @offset) / @period + 1 }
}

pub fn Beat.arrival_of(self, job: Int) -> u64 { u64(@offset) + u64(job) * u64(@period) }

// A look back at a tie that takes more steps than this is given up.
const most_steps_back = 64

pub type Arrivals { beats: List<Beat>, pub readonly timers: Timers, spare: Timers }

pub fn Arrivals.new(set: TaskSet) -> Arrivals {
  beats = set.tasks.map(Beat.of)
  var timers = Timers.new(beats.size)
  for id, beat in beats { timers.set(id, u64(beat.offset)) }
  Arrivals { timers, spare: Timers.new(beats.size), beats }
}

pub fn Arrivals.next_due(self) -> u64 { @timers.earliest().due }

// Moves past the next arrival, and returns its task.
pub fn Arrivals.take_next(edit self) -> TaskId {
  Timer { due, id } = @timers.earliest()
  @timers.set(id, due + u64(@beats[id].period))
  id
}

// Carries on from the timers of other Arrivals of the same set.
pub fn Arrivals.resume_from(edit self, take timers: Timers) { @timers = timers }

// Has the same effect as taking every arrival before `time`. It has to take them all if some always
// tie and their pattern doesn't repeat by then, so don't skip the same stretch again and again.
pub fn Arrivals.skip_to(edit self, time: Time) {
  if @next_due() >= time { return }

  if rebuild(edit @spare, @beats, time) {
    swap(edit @timers, edit @spare)
  } else {
    @skip_cycles_before(time)
    @take_all_before(time)
  }
}

fn Arrivals.take_all_before(edit self, time: Int) {
  while @next_due() < time { _ = @take_next() }
}

// Once every task has started, the arrivals repeat. Each repeat either settles which of a node's
// sides goes first, or changes their places as often as the last one did. So from the end of the
// first repeat, the ties come back to the same order after every two, which is a *cycle*.
fn Arrivals.skip_cycles_before(edit self, time: Time) {
  var repeat = 1, last_start = 0
  for beat in @beats {
    repeat = repeat.checked_mul(beat.period / repeat.gcd(beat.period)) else return
    last_start = max(last_start, beat.offset)
  }

  if (time - last_start) / 3 < repeat { return }
  @take_all_before(last_start + repeat)
  if @next_due() >= time { return }

  cycle = u64(2 * repeat)
  @timers.put_off_all((u64(time) - @next_due()) / cycle * cycle)
}

fn rebuild(edit timers: Timers, beats: [Beat], time: Time) -> Bool {
  timers.set_all(
    id => beats[id].arrival_of(beats[id].count_before(time)),
    (node, even, odd) => {
      is_odd_later(
        beats,
        node,
        time,
        if beats[even.id] == beats[odd.id] { beats[odd.id] } else { none },
      )
    },
  )
}

// Says whether a node's odd side had the last arrival before `time`. When both sides have arrivals
// at one instant, the side that was last before goes first, so they change places. We look back for
// an instant that only one side had, and count the changes since. If both sides have a task with
// the same beat, such as a timer on every core, its instants are counted without visiting them.
fn is_odd_later(beats: [Beat], node: Size, time: Time, shared_beat: Beat?) -> Bool? {
  var before = time, changes = 0
  for _ in 0..most_steps_back {
    even = latest_under(beats, 2 * node, before, shared_beat)
    odd = latest_under(beats, 2 * node + 1, before, shared_beat)
    latest = max(even, odd)
    var is_shared = even == odd
    if shared_beat is some(beat) {
      changes += beat.count_before(before) - beat.count_before(latest + 1)
      if beat.count_before(latest + 1) > beat.count_before(latest) { is_shared = true }
    }

    if not is_shared { return (odd > even) == (changes % 2 == 0) }
    changes += 1
    before = latest
  }

  none
}

// Returns when a timer under a node was last set. They were first set in order, before time 0.
fn latest_under(beats: [Beat], node: Size, before: Int, ignored: Beat?) -> Int {
  var latest = -beats.size
  each_under(node, beats.size, id => {
    beat = beats[id]
    jobs = if beat == ignored { 0 } else { beat.count_before(before) }
    latest = max(latest, if jobs == 0 { id - beats.size } else { Int(beat.arrival_of(jobs - 1)) })
  })

  latest
}
