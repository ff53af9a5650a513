import ./task_set { CoreId, Step, Task }

fn task(name: Str, core: CoreId, priority: Int, period: Int, steps: List<Step>) -> Task {
  Task { name, core, priority, period, steps }
}

test "a textbook set without locks gets the textbook's response times" {
  set = TaskSet.new(
    1,
    [],
    [
      task("a", 0, 3, 7, [:work(3)]),
      task("b", 0, 2, 12, [:work(3)]),
      task("c", 0, 1, 20, [:work(5)]),
    ],
  )

  expect bounds_of(set).map(bounds => bounds.response) == [some(3), some(6), some(20)]
}

test "bounds that were worked out by hand" {
  bounds = bounds_of(
    TaskSet.new(
      3,
      ["x"],
      [
        task("top", 0, 4, 10, [:work(2)]),
        task("user", 0, 3, 100, [:hold("x", 1), :hold("x", 2)]),
        task("bystander", 0, 2, 100, [:work(1)]),
        task("bottom", 0, 1, 100, [:hold("x", 4)]),
        task("second", 1, 1, 100, [:hold("x", 3), :hold("x", 1)]),
        task("third", 2, 1, 100, [:hold("x", 6)]),
      ],
    )
  )

  // A task above the ceiling is never held up.
  expect bounds[0] == TaskBounds { response: 2, locks: [] }

  // Core 0 spins for 3 + 6, and top can arrive twice meanwhile.
  expect bounds[1].locks == [LockBounds { lock: 0, spin: 9, wait: 13 }]
  expect bounds[3].locks == bounds[1].locks
  expect bounds[4].locks == [LockBounds { lock: 0, spin: 10, wait: 10 }]

  // User costs 10 + 11, and bottom 13, which can block those above it. The rest is top's.
  expect bounds[1].response == 21 + 13 + 10
  expect bounds[2].response == 1 + 21 + 13 + 10
  expect bounds[3].response == 13 + 21 + 1 + 10
  expect bounds[5].response == 6 + 7
}

test "a lock that only one core uses is never waited for" {
  bounds = bounds_of(
    TaskSet.new(
      2,
      ["x"],
      [task("high", 0, 2, 50, [:hold("x", 1)]), task("low", 0, 1, 50, [:hold("x", 5)])],
    )
  )

  expect bounds[0] == TaskBounds { response: 6, locks: [LockBounds { lock: 0, spin: 0, wait: 0 }] }
}

test "a task that may overrun its period has no response bound" {
  set = TaskSet.new(1, [], [task("a", 0, 2, 4, [:work(2)]), task("b", 0, 1, 6, [:work(3)])])
  expect bounds_of(set).map(bounds => bounds.response) == [some(2), none]
}

test "bounds that don't fit in an Int are none" {
  most = Int.max_value()
  tasks = List.filled_by(3, core => task("t{core}", core, 1, most, [:hold("x", most)]))
  expect bounds_of(TaskSet.new(3, ["x"], tasks))[0]
    == TaskBounds { response: none, locks: [LockBounds { lock: 0, spin: none, wait: none }] }
}
