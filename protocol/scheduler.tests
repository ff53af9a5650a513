import sim
import tasks
import ../task_set { Step, Task }

const writer = 0
const brake = 1
const reader = 2
const alarm = 3
const chore = 4
const position = 0

// The writer and the reader share a lock from two cores, and each has a more urgent neighbor.
fn two_cores() -> Scheduler {
  uses_lock: List<Step> = [:hold("position", 1)]
  Scheduler.new(
    TaskSet.new(
      2,
      ["position"],
      [
        Task { name: "writer", core: 0, priority: 1, period: 9, steps: uses_lock },
        Task { name: "brake", core: 0, priority: 2, period: 9, steps: [:work(1)] },
        Task { name: "reader", core: 1, priority: 1, period: 9, steps: uses_lock },
        Task { name: "alarm", core: 1, priority: 2, period: 9, steps: [:work(1)] },
        Task { name: "chore", core: 0, priority: 0, period: 9, steps: [:work(1)] },
      ],
    )
  )
}

fn Scheduler.both(self) -> (Activity, Activity) { (@activity(0), @activity(1)) }

fn writer_on_loan() -> Scheduler {
  var scheduler = two_cores()
  for task in [writer, reader] {
    scheduler.wake(task)
    scheduler.request(task, position)
  }

  expect scheduler.both() == (:holding(writer, position), :spinning(reader, position))
  scheduler.wake(brake)
  expect scheduler.both() == (:running(brake), :lending(reader, position, writer))
  scheduler
}

test "a preempted holder finishes on a waiter's core, and then returns home" {
  var scheduler = writer_on_loan()
  scheduler.release(position)
  expect scheduler.both() == (:running(brake), :holding(reader, position))
  scheduler.sleep(brake)
  expect scheduler.both() == (:running(writer), :holding(reader, position))
}

test "a borrowed core's own urgent task preempts the guest, which takes the next core that's free" {
  var scheduler = writer_on_loan()
  scheduler.wake(alarm)
  expect scheduler.both() == (:running(brake), :running(alarm))
  scheduler.sleep(brake)
  expect scheduler.both() == (:holding(writer, position), :running(alarm))
}

test "a less urgent task can't start on the core of a holder that's away" {
  var scheduler = writer_on_loan()
  scheduler.wake(chore)
  scheduler.sleep(brake)
  expect scheduler.both() == (:reserved(writer, position), :lending(reader, position, writer))
  scheduler.release(position)
  scheduler.sleep(writer)
  expect scheduler.activity(0) == :running(chore)
}

type Misuse =
  | request_while_preempted
  | request_while_asleep
  | request_twice
  | request_above_ceiling
  | sleep_with_lock
  | sleep_while_asleep
  | release_while_stopped
  | release_free_lock

fn commit(misuse: Misuse) {
  var scheduler = writer_on_loan()
  match misuse {
    :request_while_preempted => {
      scheduler.release(position)
      scheduler.request(writer, position)
    }
    :request_while_asleep => scheduler.request(chore, position)
    :request_twice => scheduler.request(reader, position)
    :request_above_ceiling => scheduler.request(brake, position)
    :sleep_with_lock => scheduler.sleep(writer)
    :sleep_while_asleep => scheduler.sleep(alarm)
    :release_while_stopped => {
      scheduler.wake(alarm)
      scheduler.release(position)
    }
    :release_free_lock => for _ in 0..3 { scheduler.release(position) }
  }
}

test "a call that would break the protocol panics" {
  misuse = each(Misuse.all)
  sim.allow_panics(1)
  expect tasks.isolated(() => commit(misuse)) fails tasks.StopReport { .. }
}

// Two tasks share a core. Task 0 is the more urgent, and holds lock 0, which is "a".
fn neighbors(low_steps: List<Step>) -> Scheduler {
  Scheduler.new(
    TaskSet.new(
      1,
      ["a", "b"],
      [
        Task { name: "high", core: 0, priority: 2, period: 100, steps: [:hold("a", 2)] },
        Task { name: "low", core: 0, priority: 1, period: 100, steps: low_steps },
      ],
    )
  )
}

test "a request for a lock that's only in a neighbor's steps panics" {
  sim.allow_panics(1)
  expect tasks.isolated(() => {
    var scheduler = neighbors([:hold("b", 5)])
    scheduler.wake(1)
    scheduler.request(1, 0)
  }) fails tasks.StopReport { .. }
}

test "a task may request a lock more often than its steps do" {
  var scheduler = neighbors([:hold("b", 5)])
  scheduler.wake(1)
  scheduler.request(1, 1)
  scheduler.release(1)
  scheduler.request(1, 1)
  scheduler.wake(0)
  scheduler.request(0, 0)
  expect scheduler.activity(0) == :holding(0, 0) and scheduler.holder(1) == 1
}

test "a task may request its locks in any order" {
  var scheduler = neighbors([:hold("a", 1), :hold("b", 1)])
  scheduler.wake(1)
  for lock in [1, 0, 0, 1] {
    scheduler.request(1, lock)
    expect scheduler.activity(0) == :holding(1, lock)
    scheduler.release(lock)
  }
}

// Every core is in line for one lock, and there are as many locks as cores. In each round the
// holder is preempted, finishes on a borrowed core and rejoins the line. This returns the number of
// loans, and test/constant-time.sh counts its work.
fn hand_round(cores: Size, rounds: Size) -> Int {
  locks = List.filled_by(cores, id => "lock {id}")
  lock = cores - 1
  var scheduler = Scheduler.new(TaskSet.new(cores, locks, List.filled_by(2 * cores, id => Task {
    name: "task {id}",
    core: id % cores,
    priority: id / cores,
    period: 9,
    steps: [if id < cores { :hold(locks[lock], 1) } else { :work(1) }],
  })))

  for user in 0..cores {
    scheduler.wake(user)
    scheduler.request(user, lock)
  }

  var loans = scheduler.count_new_loans()
  for _ in 0..rounds {
    holder = scheduler.holder(lock) else panic("every core is in line")
    scheduler.wake(cores + holder)
    loans += scheduler.count_new_loans()
    scheduler.release(lock)
    scheduler.sleep(cores + holder)
    scheduler.request(holder, lock)
  }

  loans
}

fn Scheduler.count_new_loans(edit self) -> Int {
  var loans = 0
  while @next_changed() is some(core) { loans += Int(@activity(core) is :lending(_, _, _)) }
  loans
}

expect hand_round(each(2, 100), 300) == 300
