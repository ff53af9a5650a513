import ./task_set { CoreId, Step, Task }

fn task(name: Str, core: CoreId, priority: Int, period: Int, steps: List<Step>) -> Task {
  Task { name, core, priority, period, steps }
}

test "a textbook set without locks gets the textbook's response times" {
  set = TaskSet.new(
    1,
    [],
    [
      task("a", 0, 3, 7, [:work(3)]),
      task("b", 0, 2, 12, [:work(3)]),
      task("c", 0, 1, 20, [:work(5)]),
    ],
  )

  expect bounds_of(set).map(bounds => bounds.response) == [some(3), some(6), some(20)]
}

test "bounds that were worked out by hand" {
  bounds = bounds_of(
    TaskSet.new(
      3,
      ["x"],
      [
        task("top", 0, 4, 10, [:work(2)]),
        task("user", 0, 3, 100, [:hold("x", 1), :hold("x", 2)]),
        task("bystander", 0, 2, 100, [:work(1)]),
        task("bottom", 0, 1, 100, [:hold("x", 4)]),
        task("second", 1, 1, 100, [:hold("x", 3), :hold("x", 1)]),
        task("third", 2, 1, 100, [:hold("x", 6)]),
      ],
    )
  )

  // A task above the ceiling is never held up.
  expect bounds[0] == TaskBounds { response: 2, locks: [] }

  // Core 0 spins for 3 + 6, and top can arrive twice meanwhile.
  expect bounds[1].locks == [LockBounds { lock: 0, spin: 9, wait: 13 }]
  expect bounds[3].locks == bounds[1].locks
  expect bounds[4].locks == [LockBounds { lock: 0, spin: 10, wait: 10 }]

  // User costs 10 + 11, and bottom 13, which can block those above it. The rest is top's.
  expect bounds[1].response == 21 + 13 + 10
  expect bounds[2].response == 1 + 21 + 13 + 10
  expect bounds[3].response == 13 + 21 + 1 + 10
  expect bounds[5].response == 6 + 7
}

test "a lock that only one core uses is never waited for" {
  bounds = bounds_of(
    TaskSet.new(
      2,
      ["x"],
      [task("high", 0, 2, 50, [:hold("x", 1)]), task("low", 0, 1, 50, [:hold("x", 5)])],
    )
  )

  expect bounds[0] == TaskBounds { response: 6, locks: [LockBounds { lock: 0, spin: 0, wait: 0 }] }
}

test "a task that may overrun its period has no response bound, if that's its deadline" {
  set = TaskSet.new(1, [], [task("a", 0, 2, 4, [:work(2)]), task("b", 0, 1, 6, [:work(3)])])
  expect bounds_of(set).map(bounds => bounds.response) == [some(2), none]
}

test "bounds that don't fit in an Int are none" {
  most = Int.max_value()
  tasks = List.filled_by(3, core => task("t{core}", core, 1, most, [:hold("x", most)]))
  expect bounds_of(TaskSet.new(3, ["x"], tasks))[0]
    == TaskBounds { response: none, locks: [LockBounds { lock: 0, spin: none, wait: none }] }
}

// Returns the response bound of the less urgent of two tasks, each given as its work and period.
fn response_under(urgent: (Int, Int), own: (Int, Int), deadline: Int) -> Time? {
  high = task("high", 0, 2, urgent.1, [:work(urgent.0)])
  low = Task { ..task("low", 0, 1, own.1, [:work(own.0)]), deadline }
  bounds_of(TaskSet.new(1, [], [high, low]))[1].response
}

// The jobs respond in 114, 102, 116, 104, 118, 106 and 94.
test "the response bound is the longest in a backlog, unless one is beyond the deadline" {
  expect response_under((26, 70), (62, 100), deadline: each(118, 200, Int.max_value())) == 118
  expect response_under((26, 70), (62, 100), deadline: each(113, 114, 117)) is none
}

test "a deadline that's shorter than the period doesn't take a bound away" {
  expect response_under((26, 70), (30, 100), deadline: 1) == 56
}

test "a backlog has to clear with its 1,000th job" {
  expect response_under((1000, 10_000), (1, 2), deadline: 5000) == 1001
  expect response_under((1001, 10_000), (1, 2), deadline: 5000) is none
}

test "a backlog can clear on a core that has nothing to spare" {
  expect response_under((2, 4), (3, 6), deadline: 7) == 7
}

test "a backlog may last longer than the largest Int" {
  unit = Int.max_value() / 118
  expect response_under((26 * unit, 70 * unit), (62 * unit, 100 * unit), 118 * unit) == 118 * unit
  expect response_under((26 * unit, 70 * unit), (62 * unit, 100 * unit), 118 * unit - 1) is none
}

test "a task that falls ever further behind has no bound, however long its deadline" {
  period = each(10, Int.max_value() - 1)
  alone = Task { ..task("alone", 0, 1, period, [:work(period + 1)]), deadline: Int.max_value() }
  expect bounds_of(TaskSet.new(1, [], [alone]))[0].response is none
}

test "a backlog is blocked once, and a wait may be longer than the period" {
  bounds = bounds_of(
    TaskSet.new(
      2,
      ["x"],
      [
        task("top", 0, 3, 50, [:work(20)]),
        Task { ..task("late", 0, 2, 20, [:work(4), :hold("x", 2)]), deadline: 60 },
        task("bottom", 0, 1, 1000, [:hold("x", 4)]),
        task("other", 1, 1, 100, [:hold("x", 3)]),
      ],
    )
  )

  expect bounds.map(each => each.response) == [some(20), some(36), some(92), some(7)]
  expect bounds[1].locks == [LockBounds { lock: 0, spin: 3, wait: 23 }]
}

test "a wait bound is only none if it's beyond both the period and the deadline" {
  (period, deadline, wait) = each((5, 9, some(9)), (9, 5, some(9)), (5, 8, none), (8, 5, none))
  waiter = Task { ..task("waiter", 0, 1, period, [:hold("x", 1)]), deadline }
  set = TaskSet.new(2, ["x"], [waiter, task("holder", 1, 1, 100, [:hold("x", 9)])])
  expect bounds_of(set)[0].locks[0].wait == wait
}

fn writer_and_reader() -> List<Task> {
  [task("writer", 0, 1, 100, [:hold("x", 5)]), task("reader", 1, 1, 100, [:hold("x", 2)])]
}

fn brake() -> Task { task("brake", 0, 9, 100, [:work(50)]) }

// There's one move for the brake's core, and one for its job.
test "spins, waits and responses allow for moves" {
  expect bounds_of(TaskSet.new(2, ["x"], writer_and_reader() + [brake()], move_cost: 3)) == [
    TaskBounds { response: 63, locks: [LockBounds { lock: 0, spin: 8, wait: 58, moving: 6 }] },
    TaskBounds { response: 13, locks: [LockBounds { lock: 0, spin: 11, wait: 11, moving: 6 }] },
    TaskBounds { response: 50, locks: [] },
  ]
}

test "an allowance is only none if its request may last beyond both the period and the deadline" {
  (period, deadline, moving) =
    each((5, 63, some(6)), (63, 5, some(6)), (5, 62, none), (62, 5, none))
  var tasks = writer_and_reader() + [brake()]
  tasks[0] = Task { ..tasks[0], period, deadline }
  bounds = bounds_of(TaskSet.new(2, ["x"], tasks, move_cost: 3))
  expect bounds[0].locks[0].moving == moving and bounds[1].locks[0].moving == 6
}

test "an allowance that's none takes away just its own task's bounds that need it" {
  bounds = bounds_of(
    TaskSet.new(
      2,
      ["x", "shared", "local"],
      [
        task("top", 0, 4, 1000, [:work(10)]),
        task("blocked", 0, 3, 1000, [:hold("x", 1)]),
        task("hurried", 0, 2, 15, [:hold("x", 1)]),
        task("bottom", 0, 1, Int.max_value(), [:hold("local", 1), :hold("shared", 1)]),
        task("other", 1, 1, 1000, [:hold("x", 2), :hold("shared", 2)]),
      ],
      move_cost: 3,
    )
  )

  expect bounds.map(each => each.response) == [some(10), some(28), none, some(164), some(9 + 15)]
  expect bounds[1].locks == [LockBounds { lock: 0, spin: 8, wait: 18, moving: 6 }]
  expect bounds[2].locks == [LockBounds { lock: 0, spin: none, wait: none, moving: none }]
  expect bounds[3].locks == [
    LockBounds { lock: 2, spin: 0, wait: 0, moving: 0 },
    LockBounds { lock: 1, spin: 44, wait: 162, moving: 42 },
  ]
}

// The writer's allowance is 3 + 3 + 3 * 9, for 90 ticks, so its job costs 40. With a period of 41,
// that leaves a tick of each for the brake's 50 and the patient task's 1.
test "a less urgent task can use an allowance for as long as the job leaves any time over" {
  (period, response) = each((40, none), (41, some(51 * 41)))
  var tasks = writer_and_reader() + [brake(), task("timer", 1, 9, 10, [:work(1)])]
  tasks[0].period = period
  tasks[1].move_cost = 0
  tasks[2].period = 100_000
  tasks.push(task("patient", 0, 0, 100_000, [:work(1)]))
  bounds = bounds_of(TaskSet.new(2, ["x"], tasks, move_cost: 3))
  expect bounds[0].locks[0].moving is none and bounds[4].response == response
}

// Each job of the blocked task costs 2 of its 6 ticks, so 1,000 of them can make up for 4,000
// ticks. The writer's request takes 8 of those.
test "a blocked task can use an allowance for as long as its backlog can clear" {
  (braking, response) = each((3992, some(4002)), (3993, none))
  tasks = [
    task("writer", 0, 1, 100, [:hold("x", 1)]),
    Task { ..task("blocked", 0, 2, 6, [:hold("x", 1)]), deadline: Int.max_value(), move_cost: 0 },
    task("brake", 0, 3, 100_000, [:work(braking)]),
    task("reader", 1, 1, 100, [:hold("x", 1)]),
  ]

  bounds = bounds_of(TaskSet.new(2, ["x"], tasks, move_cost: 3))
  expect bounds[0].locks[0].moving is none and bounds[1].response == response
}

// These periods leave the moves about one part in 10^11 to spare, which takes minutes to search.
test "an allowance isn't searched for beyond where it could give some task a bound" {
  timers = [61_557, 66_706, 74_763, 77_235, 85_977, 94_463, 98_014, 99_792].map(period => {
    task("timer {period}", 1, period, period, [:work(1)])
  })

  var tasks = writer_and_reader() + timers
  tasks[1].move_cost = 10_000
  tasks.push(task("user", 0, 3, 100, [:hold("x", 1)]))
  tasks.push(Task { ..task("patient", 0, each(0, 2), 100, [:work(1)]), deadline: Int.max_value() })
  expect bounds_of(TaskSet.new(2, ["x"], tasks)).last()?.response is none
}

test "moves that could fill all of the time are noticed at once, however far off the limit is" {
  var tasks = writer_and_reader() + [task("timer", 0, 2, 6, [:work(1)])]
  tasks.push(task("other timer", 0, 3, 6, [:work(1)]))
  tasks[1].deadline = Int.max_value()
  set = TaskSet.new(2, ["x"], tasks, move_cost: each(3, 4, 6, 1 << 61, Int.max_value()))
  expect bounds_of(set)[1].locks[0].moving is none
}

test "a job has a trip home for each hold that can end away with a step after it" {
  steps: List<Step> = [:hold("x", 1), :hold("x", 1), :work(1), :hold("x", 1)]
  users = [0, 1].map(core => task("user {core}", core, 1, 100, steps))
  bounds = bounds_of(TaskSet.new(2, ["x"], users + [brake()], move_cost: 3))

  // Each has three spins of 1 + 6, but only the brake's core can lose its holder.
  expect bounds[0].response == 4 + 3 * 7 + 2 * 3 + 50
  expect bounds[1].response == 4 + 3 * 7
}

test "blocking has no trip home" {
  var tasks = writer_and_reader() + [brake(), task("middle", 0, 2, 100, [:hold("x", 1)])]
  tasks[0].steps.push(:work(4))
  bounds = bounds_of(TaskSet.new(2, ["x"], tasks, move_cost: 3))
  expect bounds[3].response == 9 + 13 + 50 and bounds[0].response == 13 + 3 + 4 + 9 + 50
}

fn user(name: Str, core: CoreId, priority: Int, move_cost: Time) -> Task {
  Task { ..task(name, core, priority, 1000, [:hold("x", 1)]), move_cost }
}

fn timer(core: CoreId) -> Task { task("timer {core}", core, 9, 1000, [:work(1)]) }

fn allowances(set: TaskSet) -> List<Time?> {
  bounds_of(set).flat_map(bounds => bounds.locks.map(lock => lock.moving))
}

test "an allowance takes the cost of the holder that can move, and not of one that can't" {
  tasks = [user("mover", 0, 1, 3), user("stayer", 1, 1, each(0, 1, Int.max_value())), timer(0)]
  expect allowances(TaskSet.new(2, ["x"], tasks, move_cost: each(0, 7))) == [some(6), some(6)]
}

test "each core's move takes its own holder's cost, and each job's takes the largest" {
  tasks = [user("heavy", 0, 1, 10), user("light", 1, 1, 1), timer(0), timer(1)]
  allowance = 10 + 1 + 2 * 10
  expect allowances(TaskSet.new(2, ["x"], tasks)) == [some(allowance), some(allowance)]
}

test "a costly task's moves block a task on its own core, but aren't in that one's allowance" {
  tasks = [user("heavy", 0, 1, 10), user("light", 0, 2, 1), user("other", 1, 1, 0), timer(0)]
  set = TaskSet.new(2, ["x"], tasks)
  expect allowances(set) == [some(20), some(2), some(20)]
  expect bounds_of(set)[1].response == (1 + 2 + 1) + (1 + 20 + 1) + 1
}

test "an allowance whose moves are all free is 0, even if its request may outlast the limit" {
  hurried = Task { ..user("hurried", 0, 1, 0), period: 2 }
  set = TaskSet.new(2, ["x"], [hurried, user("other", 1, 1, 0), brake()], move_cost: 3)
  expect allowances(set) == [some(0), some(0)]
}

test "a trip home takes its own task's cost" {
  cost = each(0, 1, 4)
  var light = user("light", 0, 1, cost)
  light.steps.push(:work(1))
  set = TaskSet.new(2, ["x"], [light, user("heavy", 1, 1, 10), timer(0), timer(1)], move_cost: 7)
  spin = 1 + (cost + 10 + 2 * 10)
  expect bounds_of(set)[0].response == spin + 2 + cost + 1
}
