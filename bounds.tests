import ./task_set { Step }
import /tests/builders {
  brake, followed_by, reader, set_of, task, timer, user, with_move_cost, worker, writer,
}

test "a textbook set without locks gets the textbook's response times" {
  set = TaskSet.new(
    1,
    [],
    [
      worker("a", work: 3, core: 0, priority: 3, period: 7),
      worker("b", work: 3, core: 0, priority: 2, period: 12),
      worker("c", work: 5, core: 0, priority: 1, period: 20),
    ],
  )

  expect bounds_of(set).map(bounds => bounds.response) == [some(3), some(6), some(20)]
}

test "bounds that were worked out by hand" {
  tasks = [
    worker("top", work: 2, core: 0, priority: 4, period: 10),
    task("user", [:hold("position", 1), :hold("position", 2)], core: 0, priority: 3),
    worker("bystander", work: 1, core: 0, priority: 2),
    user("bottom", hold: 4, core: 0, priority: 1),
    task("second", [:hold("position", 3), :hold("position", 1)], core: 1, priority: 1),
    user("third", hold: 6, core: 2, priority: 1),
  ]

  bounds = bounds_of(set_of(tasks, cores: 3))

  // A task above the ceiling is never held up.
  expect bounds[0] == TaskBounds { response: 2, locks: [] }

  // Core 0 spins for 3 + 6, and top can arrive twice meanwhile.
  expect bounds[1].locks == [LockBounds { lock: 0, spin: 9, wait: 13 }]
  expect bounds[3].locks == bounds[1].locks
  expect bounds[4].locks == [LockBounds { lock: 0, spin: 10, wait: 10 }]

  // User costs 10 + 11, and bottom 13, which can block those above it. The rest is top's.
  expect bounds[1].response == 21 + 13 + 10
  expect bounds[2].response == 1 + 21 + 13 + 10
  expect bounds[3].response == 13 + 21 + 1 + 10
  expect bounds[5].response == 6 + 7
}

test "a lock that only one core uses is never waited for" {
  high = user("high", hold: 1, core: 0, priority: 2, period: 50)
  low = user("low", hold: 5, core: 0, priority: 1, period: 50)
  bounds = bounds_of(set_of([high, low]))
  expect bounds[0] == TaskBounds { response: 6, locks: [LockBounds { lock: 0, spin: 0, wait: 0 }] }
}

test "a task that may overrun its period has no response bound, if that's its deadline" {
  high = worker("high", work: 2, core: 0, priority: 2, period: 4)
  low = worker("low", work: 3, core: 0, priority: 1, period: 6)
  set = TaskSet.new(1, [], [high, low])
  expect bounds_of(set).map(bounds => bounds.response) == [some(2), none]
}

test "bounds that don't fit in an Int are none" {
  most = Int.max_value()
  tasks = List.filled_by(3, core => user("t{core}", hold: most, core: core, period: most))
  expect bounds_of(set_of(tasks, cores: 3))[0]
    == TaskBounds { response: none, locks: [LockBounds { lock: 0, spin: none, wait: none }] }
}

// Returns the response bound of the less urgent of two tasks, each given as its work and period.
fn response_under(urgent: (Int, Int), own: (Int, Int), deadline: Int) -> Time? {
  high = worker("high", work: urgent.0, core: 0, priority: 2, period: urgent.1)
  low = Task { ..worker("low", work: own.0, core: 0, priority: 1, period: own.1), deadline }
  bounds_of(TaskSet.new(1, [], [high, low]))[1].response
}

// The jobs respond in 114, 102, 116, 104, 118, 106 and 94.
test "the response bound is the longest in a backlog, unless one is beyond the deadline" {
  expect response_under((26, 70), (62, 100), deadline: each(118, 200, Int.max_value())) == 118
  expect response_under((26, 70), (62, 100), deadline: each(113, 114, 117)) is none
}

test "a deadline that's shorter than the period doesn't take a bound away" {
  expect response_under((26, 70), (30, 100), deadline: 1) == 56
}

test "a backlog has to clear with its 1,000th job" {
  expect response_under((1000, 10_000), (1, 2), deadline: 5000) == 1001
  expect response_under((1001, 10_000), (1, 2), deadline: 5000) is none
}

test "a backlog can clear on a core that has nothing to spare" {
  expect response_under((2, 4), (3, 6), deadline: 7) == 7
}

test "a backlog may last longer than the largest Int" {
  unit = Int.max_value() / 118
  expect response_under((26 * unit, 70 * unit), (62 * unit, 100 * unit), 118 * unit) == 118 * unit
  expect response_under((26 * unit, 70 * unit), (62 * unit, 100 * unit), 118 * unit - 1) is none
}

test "a task that falls ever further behind has no bound, however long its deadline" {
  period = each(10, Int.max_value() - 1)
  alone = Task {
    ..worker("alone", work: period + 1, core: 0, priority: 1, period: period),
    deadline: Int.max_value(),
  }

  expect bounds_of(TaskSet.new(1, [], [alone]))[0].response is none
}

test "a backlog is blocked once, and a wait may be longer than the period" {
  tasks = [
    worker("top", work: 20, core: 0, priority: 3, period: 50),
    Task {
      ..task("late", [:work(4), :hold("position", 2)], core: 0, priority: 2, period: 20),
      deadline: 60,
    },
    user("bottom", hold: 4, core: 0, priority: 1, period: 1000),
    user("other", hold: 3, core: 1, priority: 1),
  ]

  bounds = bounds_of(set_of(tasks))

  expect bounds.map(each => each.response) == [some(20), some(36), some(92), some(7)]
  expect bounds[1].locks == [LockBounds { lock: 0, spin: 3, wait: 23 }]
}

test "a wait bound is only none if it's beyond both the period and the deadline" {
  (period, deadline, wait) = each((5, 9, some(9)), (9, 5, some(9)), (5, 8, none), (8, 5, none))
  waiter = Task { ..user("waiter", hold: 1, core: 0, priority: 1, period: period), deadline }
  set = set_of([waiter, user("holder", hold: 9, core: 1, priority: 1)])
  expect bounds_of(set)[0].locks[0].wait == wait
}

// There's one move for the brake's core, and one for its job.
test "spins, waits and responses allow for moves" {
  expect bounds_of(set_of([writer(), reader(), brake()], move_cost: 3)) == [
    TaskBounds { response: 63, locks: [LockBounds { lock: 0, spin: 8, wait: 58, moving: 6 }] },
    TaskBounds { response: 13, locks: [LockBounds { lock: 0, spin: 11, wait: 11, moving: 6 }] },
    TaskBounds { response: 50, locks: [] },
  ]
}

test "an allowance is only none if its request may last beyond both the period and the deadline" {
  (period, deadline, moving) =
    each((5, 63, some(6)), (63, 5, some(6)), (5, 62, none), (62, 5, none))
  tasks = [Task { ..writer(), period, deadline }, reader(), brake()]
  bounds = bounds_of(set_of(tasks, move_cost: 3))
  expect bounds[0].locks[0].moving == moving and bounds[1].locks[0].moving == 6
}

test "an allowance that's none takes away just its own task's bounds that need it" {
  tasks = [
    worker("top", work: 10, core: 0, priority: 4, period: 1000),
    user("blocked", hold: 1, core: 0, priority: 3, period: 1000),
    user("hurried", hold: 1, core: 0, priority: 2, period: 15),
    task(
      "bottom",
      [:hold("local", 1), :hold("shared", 1)],
      core: 0,
      priority: 1,
      period: Int.max_value(),
    ),
    task("other", [:hold("position", 2), :hold("shared", 2)], core: 1, priority: 1, period: 1000),
  ]

  bounds = bounds_of(TaskSet.new(2, ["position", "shared", "local"], tasks, move_cost: 3))

  expect bounds.map(each => each.response) == [some(10), some(28), none, some(164), some(9 + 15)]
  expect bounds[1].locks == [LockBounds { lock: 0, spin: 8, wait: 18, moving: 6 }]
  expect bounds[2].locks == [LockBounds { lock: 0, spin: none, wait: none, moving: none }]
  expect bounds[3].locks == [
    LockBounds { lock: 2, spin: 0, wait: 0, moving: 0 },
    LockBounds { lock: 1, spin: 44, wait: 162, moving: 42 },
  ]
}

// The writer's allowance is 3 + 3 + 3 * 9, for 90 ticks, so its job costs 40. With a period of 41,
// that leaves a tick of each for the brake's 50 and the patient task's 1.
test "a less urgent task can use an allowance for as long as the job leaves any time over" {
  (period, response) = each((40, none), (41, some(51 * 41)))
  tasks = [
    Task { ..writer(), period },
    with_move_cost(reader(), 0),
    Task { ..brake(), period: 100_000 },
    timer(work: 1, core: 1, period: 10),
    worker("patient", work: 1, core: 0, priority: 0, period: 100_000),
  ]

  bounds = bounds_of(set_of(tasks, move_cost: 3))
  expect bounds[0].locks[0].moving is none and bounds[4].response == response
}

// Each job of the blocked task costs 2 of its 6 ticks, so 1,000 of them can make up for 4,000
// ticks. The blocker's request takes 8 of those.
test "a blocked task can use an allowance for as long as its backlog can clear" {
  (braking, response) = each((3992, some(4002)), (3993, none))
  tasks = [
    user("blocker", hold: 1, core: 0, priority: 1),
    Task {
      ..user("blocked", hold: 1, core: 0, priority: 2, period: 6),
      deadline: Int.max_value(),
      move_cost: 0,
    },
    Task { ..brake(work: braking), priority: 3, period: 100_000 },
    user("other", hold: 1, core: 1, priority: 1),
  ]

  bounds = bounds_of(set_of(tasks, move_cost: 3))
  expect bounds[0].locks[0].moving is none and bounds[1].response == response
}

// These periods leave the moves about one part in 10^11 to spare, which takes minutes to search.
test "an allowance isn't searched for beyond where it could give some task a bound" {
  timers = [61_557, 66_706, 74_763, 77_235, 85_977, 94_463, 98_014, 99_792].map(period => {
    worker("timer {period}", work: 1, core: 1, priority: period, period: period)
  })

  patient = Task {
    ..worker("patient", work: 1, core: 0, priority: each(0, 2)),
    deadline: Int.max_value(),
  }

  top = user("top", hold: 1, core: 0, priority: 3)
  tasks = [writer(), with_move_cost(reader(), 10_000)] + timers + [top, patient]
  expect bounds_of(set_of(tasks)).last()?.response is none
}

test "moves that could fill all of the time are noticed at once, however far off the limit is" {
  tasks = [
    writer(),
    Task { ..reader(), deadline: Int.max_value() },
    worker("timer", work: 1, core: 0, priority: 2, period: 6),
    worker("other timer", work: 1, core: 0, priority: 3, period: 6),
  ]

  set = set_of(tasks, move_cost: each(3, 4, 6, 1 << 61, Int.max_value()))
  expect bounds_of(set)[1].locks[0].moving is none
}

test "a job has a trip home for each hold that can end away with a step after it" {
  steps: List<Step> = [:hold("position", 1), :hold("position", 1), :work(1), :hold("position", 1)]
  users = [0, 1].map(core => task("user {core}", steps, core: core, priority: 1))
  bounds = bounds_of(set_of(users + [brake()], move_cost: 3))

  // Each has three spins of 1 + 6, but only the brake's core can lose its holder.
  expect bounds[0].response == 4 + 3 * 7 + 2 * 3 + 50
  expect bounds[1].response == 4 + 3 * 7
}

test "blocking has no trip home" {
  middle = user("middle", hold: 1, core: 0, priority: 2)
  tasks = [followed_by(writer(), :work(4)), reader(), Task { ..brake(), priority: 3 }, middle]
  bounds = bounds_of(set_of(tasks, move_cost: 3))
  expect bounds[3].response == 9 + 13 + 50 and bounds[0].response == 13 + 3 + 4 + 9 + 50
}

fn allowances(set: TaskSet) -> List<Time?> {
  bounds_of(set).flat_map(bounds => bounds.locks.map(lock => lock.moving))
}

test "an allowance takes the cost of the holder that can move, and not of one that can't" {
  tasks = [
    user("mover", hold: 1, core: 0, move_cost: 3),
    user("stayer", hold: 1, core: 1, move_cost: each(0, 1, Int.max_value())),
    timer(work: 1, core: 0),
  ]
  expect allowances(set_of(tasks, move_cost: each(0, 7))) == [some(6), some(6)]
}

test "each core's move takes its own holder's cost, and each job's takes the largest" {
  tasks = [
    user("heavy", hold: 1, core: 0, move_cost: 10),
    user("light", hold: 1, core: 1, move_cost: 1),
    timer(work: 1, core: 0),
    timer(work: 1, core: 1),
  ]
  allowance = 10 + 1 + 2 * 10
  expect allowances(set_of(tasks)) == [some(allowance), some(allowance)]
}

test "a costly task's moves block a task on its own core, but aren't in that one's allowance" {
  tasks = [
    user("heavy", hold: 1, core: 0, priority: 0, move_cost: 10),
    user("light", hold: 1, core: 0, move_cost: 1),
    user("other", hold: 1, core: 1, move_cost: 0),
    timer(work: 1, core: 0),
  ]
  set = set_of(tasks)
  expect allowances(set) == [some(20), some(2), some(20)]
  expect bounds_of(set)[1].response == (1 + 2 + 1) + (1 + 20 + 1) + 1
}

test "an allowance whose moves are all free is 0, even if its request may outlast the limit" {
  hurried = user("hurried", hold: 1, core: 0, period: 2, move_cost: 0)
  other = user("other", hold: 1, core: 1, move_cost: 0)
  set = set_of([hurried, other, brake()], move_cost: 3)
  expect allowances(set) == [some(0), some(0)]
}

test "a trip home takes its own task's cost" {
  cost = each(0, 1, 4)
  light = followed_by(user("light", hold: 1, core: 0, move_cost: cost), :work(1))
  heavy = user("heavy", hold: 1, core: 1, move_cost: 10)
  set = set_of([light, heavy, timer(work: 1, core: 0), timer(work: 1, core: 1)], move_cost: 7)
  spin = 1 + (cost + 10 + 2 * 10)
  expect bounds_of(set)[0].response == spin + 2 + cost + 1
}
