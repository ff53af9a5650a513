import ../task_set { Task, TaskId }
import /tests/builders { brake, followed_by, reader, set_of, worker, writer }
import ./ledger { LockRecord, LockTally, TaskRecord }

fn Simulation.record_of(self, task: TaskId) -> TaskRecord {
  @events.ledger.record_of(@set, task, @now)
}

fn one_request(tally: LockTally) -> LockRecord { LockRecord { lock: 0, requests: 1, tally } }

// The writer takes the lock at 0, the reader asks for it at 1, and the brake preempts the writer
// at 2.
fn preempted_writer() -> Simulation {
  tasks = [followed_by(writer(), :work(1)), Task { ..reader(), offset: 1 }, brake()]
  Simulation.new(set_of(tasks))
}

test "a waiter isn't delayed by the task that preempted the holder" {
  var simulation = preempted_writer()
  simulation.run_until(99)
  loan = one_request(LockTally { loans: 1, borrowed: 3 })
  wait = one_request(LockTally { longest_spin: 4, longest_wait: 4 })
  expect simulation.record_of(0) == TaskRecord { finished: 1, longest_response: 53, locks: [loan] }
  expect simulation.record_of(1) == TaskRecord { finished: 1, longest_response: 6, locks: [wait] }
  expect simulation.record_of(2) == TaskRecord { finished: 1, longest_response: 50, locks: [] }
}

test "a wait that hasn't ended is counted" {
  var simulation = preempted_writer()
  simulation.run_until(4)
  wait = one_request(LockTally { longest_spin: 3, longest_wait: 3 })
  expect simulation.record_of(1) == TaskRecord { longest_response: 3, locks: [wait] }
  expect simulation.next_event() == 5
}

test "a task that never runs is seen to miss its deadlines" {
  hog = worker("hog", work: 5, core: 0, priority: 2, period: 5)
  starved = worker("starved", work: 1, core: 0, priority: 1, period: 10)
  var simulation = Simulation.new(TaskSet.new(1, [], [hog, starved]))
  simulation.run_until(30)
  expect simulation.record_of(0) == TaskRecord { finished: 6, longest_response: 5, locks: [] }
  expect simulation.record_of(1) == TaskRecord { missed: 3, longest_response: 30, locks: [] }
}

test "a run can reach the last Time" {
  most = Int.max_value()
  task = worker("slow", work: most, core: 0, period: most)
  var simulation = Simulation.new(TaskSet.new(1, [], [task]))
  simulation.run_until(most)
  expect simulation.record_of(0) == TaskRecord { finished: 1, longest_response: most, locks: [] }
  expect simulation.next_event() is none
}

test "an empty set has no events" {
  var simulation = Simulation.new(TaskSet.new(0, [], []))
  simulation.run_until(9)
  expect simulation.now == 9 and simulation.next_event() is none
}
