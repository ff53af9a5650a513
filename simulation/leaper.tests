import /tests/builders { brake, followed_by, set_of, task, timer, user, worker }
import ./ledger { Progress }

fn lone_task(work: Length, period: Length, offset: Time = 0, cores: Size = 1) -> TaskSet {
  TaskSet.new(cores, [], [worker("alone", work, core: 0, period: period, offset: offset)])
}

// Returns how much of a run is covered by leaps before the first trouble.
fn leapt(set: TaskSet, duration: Time) -> Time {
  var leaper = Leaper.new(set, duration) else return 0
  var ledger = Ledger.new(set)
  leaper.leap(edit ledger, 0, duration)
}

test "a run whose holders are never preempted is leapt nearly to its end" {
  count = each(1, 8, 9, 16, 17, 32)
  users = List.filled_by(2, core => {
    followed_by(user("user {core}", hold: 5, core: core, period: 1000), :work(1))
  })

  others = List.filled_by(count - 1, at => {
    worker("other {at}", work: 3, core: 0, priority: 2 + at, period: 1000, offset: 500)
  })

  expect leapt(set_of(users + others), 100_000) > 98_000
}

test "so is one whose holders are preempted, and borrow cores" {
  users = List.filled_by(3, core => user("user {core}", hold: 5, core: core, offset: core))
  expect leapt(set_of(users + [brake()], cores: 3), 100_000) > 99_000
}

test "so is one in which jobs queue up, until they're beyond its reach" {
  hog = worker("hog", work: 300, core: 0, period: 1000)
  late = task("late", [:work(10), :hold("position", 5)], core: 0, priority: 1)
  expect leapt(set_of([hog, late], cores: 1), 100_000) > 99_000

  hopeless = lone_task(work: 1 << 17, period: 1 << 16)
  expect 1 << 23 < leapt(hopeless, 1 << 30) < 1 << 26
}

test "a leap doesn't start with more work waiting than it can count" {
  set = lone_task(work: 1 << 24, period: 1 << 20)
  var leap = Leap<8>.new(set) else panic("the set fits the lanes"), ledger = Ledger.new(set)
  time_left = each((1 << 24) - 1, 1 << 24)
  ledger.accounts[0].progress = Progress { unfinished: 2, segment: 0, time_left }
  outcome = leap.attempt(edit ledger, (1 << 20) + 1, goal: 10, limit: 10)
  expect (outcome == :landed(10)) == (time_left < 1 << 24)
}

test "nor does it start before a task's first job is within its reach" {
  offset = each((1 << 25) - 1, 1 << 25, 1 << 40)
  set = lone_task(work: 1, period: 100, offset: offset)
  var leap = Leap<8>.new(set) else panic("the set fits the lanes"), ledger = Ledger.new(set)
  expect (leap.attempt(edit ledger, 0, goal: 10, limit: 10) == :landed(10)) == (offset < 1 << 25)
}

test "a leap gives up when a job would queue behind more work than it can count" {
  set = lone_task(work: 1 << 24, period: 10)
  var leap = Leap<8>.new(set) else panic("the set fits the lanes"), ledger = Ledger.new(set)
  outcome = leap.attempt(edit ledger, 0, goal: 1000, limit: 1000)
  expect outcome is :abandoned(trouble) and trouble.at == 30
}

test "a set that doesn't fit the lanes is left to the event loop" {
  many = List.filled_by(33, at => worker("task {at}", work: 1, core: 0, priority: at, period: 1000))
  expect leapt(TaskSet.new(1, [], many), 100_000) == 0
  expect leapt(lone_task(work: 1, period: 1 << 25), 1 << 40) == 0
  expect leapt(lone_task(work: 1 << 25, period: 10), 1 << 40) == 0
}

test "so is one with too few jobs to pay for visiting its cores" {
  expect Leaper.new(lone_task(work: 1, period: 100, cores: 1000), 100_000) is none
  expect Leaper.new(lone_task(work: 1, period: 1 << 20, cores: 1000), 1 << 60) is none
}

// Both waiters come free at one instant, so the order of their cores decides which is borrowed.
test "a leap stops at the last quiet moment before a choice that it can't make" {
  users = List.filled_by(3, core => {
    user("user {core}", hold: 10, core: core, period: 1000, offset: 50_000 + core)
  })

  timers = List.filled_by(3, core => timer(work: [30, 3, 3][core], core: core, offset: 5))
  expect leapt(set_of(users + timers, cores: 3), 100_000) == 50_000
}
