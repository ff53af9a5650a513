import ../task_set { Task, TaskId }
import ./ledger { LockRecord, LockTally, TaskRecord }

fn Simulation.record_of(self, task: TaskId) -> TaskRecord {
  @events.ledger.record_of(@set, task, @now)
}

// The writer takes the lock at 0, the reader asks for it at 1, and the brake preempts the writer
// at 2.
fn preempted_writer() -> Simulation {
  Simulation.new(
    TaskSet.new(
      2,
      ["position"],
      [
        Task {
          name: "writer",
          core: 0,
          priority: 1,
          period: 100,
          steps: [:hold("position", 5), :work(1)],
        },
        Task {
          name: "reader",
          core: 1,
          priority: 1,
          period: 100,
          offset: 1,
          steps: [:hold("position", 2)],
        },
        Task { name: "brake", core: 0, priority: 2, period: 100, offset: 2, steps: [:work(50)] },
      ],
    )
  )
}

test "a waiter isn't delayed by the task that preempted the holder" {
  var simulation = preempted_writer()
  simulation.run_until(99)
  writer = LockRecord { lock: 0, requests: 1, tally: LockTally { loans: 1, borrowed: 3 } }
  reader = LockRecord {
    lock: 0,
    requests: 1,
    tally: LockTally { longest_spin: 4, longest_wait: 4 },
  }

  expect simulation.record_of(0)
    == TaskRecord { finished: 1, longest_response: 53, locks: [writer] }
  expect simulation.record_of(1) == TaskRecord { finished: 1, longest_response: 6, locks: [reader] }
  expect simulation.record_of(2) == TaskRecord { finished: 1, longest_response: 50, locks: [] }
}

test "a wait that hasn't ended is counted" {
  var simulation = preempted_writer()
  simulation.run_until(4)
  reader = LockRecord {
    lock: 0,
    requests: 1,
    tally: LockTally { longest_spin: 3, longest_wait: 3 },
  }

  expect simulation.record_of(1) == TaskRecord { longest_response: 3, locks: [reader] }
  expect simulation.next_event() == 5
}

test "a task that never runs is seen to miss its deadlines" {
  var simulation = Simulation.new(
    TaskSet.new(
      1,
      [],
      [
        Task { name: "hog", core: 0, priority: 2, period: 5, steps: [:work(5)] },
        Task { name: "starved", core: 0, priority: 1, period: 10, steps: [:work(1)] },
      ],
    )
  )

  simulation.run_until(30)
  expect simulation.record_of(0) == TaskRecord { finished: 6, longest_response: 5, locks: [] }
  expect simulation.record_of(1) == TaskRecord { missed: 3, longest_response: 30, locks: [] }
}

test "a run can reach the last Time" {
  most = Int.max_value()
  task = Task { name: "slow", core: 0, priority: 1, period: most, steps: [:work(most)] }
  var simulation = Simulation.new(TaskSet.new(1, [], [task]))
  simulation.run_until(most)
  expect simulation.record_of(0) == TaskRecord { finished: 1, longest_response: most, locks: [] }
  expect simulation.next_event() is none
}

test "an empty set has no events" {
  var simulation = Simulation.new(TaskSet.new(0, [], []))
  simulation.run_until(9)
  expect simulation.now == 9 and simulation.next_event() is none
}
