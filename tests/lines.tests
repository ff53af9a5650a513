// A lock's line and its holder's moves, and the requests that pile up on one core.

import lendlock { CoreId, LockId, Scheduler, Step, TaskId, TaskSet }
import ./builders { set_of, task, timer, user }

const position = 0

// Task n uses the lock from core n, and task 3 + n can preempt it.
fn line_up(homes: [CoreId]) -> Scheduler {
  users = List.filled_by(3, core => user("user {core}", hold: 1, core: core))
  urgent = List.filled_by(3, core => timer(work: 1, core: core))
  var scheduler = Scheduler.new(set_of(users + urgent, cores: 3))
  for home in homes { join(edit scheduler, home, position) }
  scheduler
}

fn join(edit scheduler: Scheduler, id: TaskId, lock: LockId) {
  scheduler.wake(id)
  scheduler.request(id, lock)
}

fn interrupt_on(core: CoreId) -> TaskId { 3 + core }

fn host(scheduler: Scheduler) -> CoreId? {
  [0, 1, 2].find_where(core => scheduler.activity(core) is :holding(_, _) | :lending(_, _, _))
}

test "the lock is granted in request order, as tasks leave and rejoin its line" {
  var scheduler = line_up([2, 0, 1])
  for home in [2, 0, 1, 2, 0, 1, 2] {
    expect scheduler.holder(position) == home and host(scheduler) == home
    scheduler.release(position)
    scheduler.request(home, position)
  }
}

test "a preempted holder moves to a waiter's core, and stays there" {
  var scheduler = line_up([0, 1])
  scheduler.wake(interrupt_on(0))
  expect host(scheduler) == 1
  scheduler.sleep(interrupt_on(0))
  expect host(scheduler) == 1 and scheduler.holder(position) == 0
}

test "a holder that's preempted again prefers its own core" {
  var scheduler = line_up([0, 1])
  scheduler.wake(interrupt_on(0))
  scheduler.sleep(interrupt_on(0))
  join(edit scheduler, 2, position)
  scheduler.wake(interrupt_on(1))
  expect host(scheduler) == 0
}

test "a stopped holder takes the first core that's offered" {
  var scheduler = line_up([0])
  scheduler.wake(interrupt_on(0))
  expect host(scheduler) is none
  join(edit scheduler, 2, position)
  expect host(scheduler) == 2 and scheduler.holder(position) == 0
}

test "a preempted waiter keeps its place, and is helped when its turn comes" {
  var scheduler = line_up([0, 1, 2])
  scheduler.wake(interrupt_on(1))
  scheduler.release(position)
  expect scheduler.holder(position) == 1 and host(scheduler) == 2
}

test "the last holder leaves the lock free" {
  var scheduler = line_up([1])
  scheduler.release(position)
  expect scheduler.holder(position) is none and host(scheduler) is none
}

// Tasks 0 to 4 share core 0, and 0 is the most urgent. The ceilings of locks 0, 1 and 2 are tasks
// 3, 2 and 1. Task 5 + n uses lock n from a core of its own.
fn five_tasks() -> Scheduler {
  locks: List<Text> = ["a", "b", "c"]
  steps: List<Step> = [:work(1), :hold("c", 1), :hold("b", 1), :hold("a", 1), :hold("a", 1)]
  five = List.filled_by(5, id => task("task {id}", [steps[id]], core: 0, priority: -id))
  helpers = List.filled_by(
    3,
    lock => task("helper {lock}", [:hold(locks[lock], 1)], core: 1 + lock, priority: 0),
  )
  Scheduler.new(TaskSet.new(4, locks, five + helpers))
}

test "the most urgent ready task owns the core" {
  var scheduler = five_tasks()
  expect scheduler.activity(0) == :idle
  for id in [4, 1, 3] { scheduler.wake(id) }
  for id in [1, 3, 4] {
    expect scheduler.activity(0) == :running(id)
    scheduler.sleep(id)
  }

  expect scheduler.activity(0) == :idle
}

test "only a task above the ceiling preempts a request" {
  var scheduler = five_tasks()
  join(edit scheduler, 4, 0)
  scheduler.wake(3)
  expect scheduler.activity(0) == :holding(4, 0)
  scheduler.wake(2)
  expect scheduler.activity(0) == :running(2)
  scheduler.sleep(2)
  expect scheduler.activity(0) == :holding(4, 0)
  scheduler.release(0)
  expect scheduler.activity(0) == :running(3)
}

test "requests can end in any order" {
  var scheduler = five_tasks(), left: List<(TaskId, LockId)> = [(1, 2), (2, 1), (4, 0)]
  for (id, lock) in reverse left {
    join(edit scheduler, id, lock)
    join(edit scheduler, 5 + lock, lock)
  }

  for pick in [each(0..3), each(0..2), 0] {
    expect scheduler.activity(0) is :holding(top, held) | :reserved(top, held)
      and (top, held) == left[0]
    (id, lock) = left.remove(pick)
    scheduler.release(lock)
    scheduler.sleep(id)
  }

  expect scheduler.activity(0) == :idle
}
