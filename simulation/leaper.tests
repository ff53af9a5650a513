import ../task_set { Step, Task }
import ./ledger { Progress }

fn task(core: Size, priority: Int, period: Int, offset: Int, steps: List<Step>) -> Task {
  Task { name: "{core}.{priority}", core, priority, period, offset, steps }
}

// Returns how much of a run is covered by leaps before the first trouble.
fn leapt(set: TaskSet, duration: Time) -> Time {
  var leaper = Leaper.new(set, duration) else return 0
  var ledger = Ledger.new(set)
  leaper.leap(edit ledger, 0, duration)
}

test "a run whose holders are never preempted is leapt nearly to its end" {
  count = each(1, 8, 9, 16, 17, 32)
  users = List.filled_by(2, core => task(core, 0, 1000, 0, [:hold("x", 5), :work(1)]))
  others = List.filled_by(count - 1, at => task(0, 1 + at, 1000, 500, [:work(3)]))
  expect leapt(TaskSet.new(2, ["x"], users + others), 100_000) > 98_000
}

test "so is one whose holders are preempted, and borrow cores" {
  users = List.filled_by(3, core => task(core, 0, 100, core, [:hold("x", 5)]))
  brake = task(0, 1, 100, 2, [:work(50)])
  expect leapt(TaskSet.new(3, ["x"], users + [brake]), 100_000) > 99_000
}

test "so is one in which jobs queue up, until they're beyond its reach" {
  hog = task(0, 1, 1000, 0, [:work(300)])
  late = task(0, 0, 100, 0, [:work(10), :hold("x", 5)])
  expect leapt(TaskSet.new(1, ["x"], [hog, late]), 100_000) > 99_000

  hopeless = task(0, 0, 1 << 16, 0, [:work(1 << 17)])
  expect 1 << 23 < leapt(TaskSet.new(1, [], [hopeless]), 1 << 30) < 1 << 26
}

test "a leap doesn't start with more work waiting than it can count" {
  set = TaskSet.new(1, [], [task(0, 0, 1 << 20, 0, [:work(1 << 24)])])
  var leap = Leap<8>.new(set) else panic("the set fits the lanes"), ledger = Ledger.new(set)
  time_left = each((1 << 24) - 1, 1 << 24)
  ledger.accounts[0].progress = Progress { unfinished: 2, segment: 0, time_left }
  outcome = leap.attempt(edit ledger, (1 << 20) + 1, goal: 10, limit: 10)
  expect (outcome == :landed(10)) == (time_left < 1 << 24)
}

test "nor does it start before a task's first job is within its reach" {
  offset = each((1 << 25) - 1, 1 << 25, 1 << 40)
  set = TaskSet.new(1, [], [task(0, 0, 100, offset, [:work(1)])])
  var leap = Leap<8>.new(set) else panic("the set fits the lanes"), ledger = Ledger.new(set)
  expect (leap.attempt(edit ledger, 0, goal: 10, limit: 10) == :landed(10)) == (offset < 1 << 25)
}

test "a leap gives up when a job would queue behind more work than it can count" {
  set = TaskSet.new(1, [], [task(0, 0, 10, 0, [:work(1 << 24)])])
  var leap = Leap<8>.new(set) else panic("the set fits the lanes"), ledger = Ledger.new(set)
  outcome = leap.attempt(edit ledger, 0, goal: 1000, limit: 1000)
  expect outcome is :abandoned(trouble) and trouble.at == 30
}

test "a set that doesn't fit the lanes is left to the event loop" {
  many = List.filled_by(33, at => task(0, at, 1000, 0, [:work(1)]))
  expect leapt(TaskSet.new(1, [], many), 100_000) == 0
  expect leapt(TaskSet.new(1, [], [task(0, 0, 1 << 25, 0, [:work(1)])]), 1 << 40) == 0
  expect leapt(TaskSet.new(1, [], [task(0, 0, 10, 0, [:work(1 << 25)])]), 1 << 40) == 0
}

test "so is one with too few jobs to pay for visiting its cores" {
  expect Leaper.new(TaskSet.new(1000, [], [task(0, 0, 100, 0, [:work(1)])]), 100_000) is none
  expect Leaper.new(TaskSet.new(1000, [], [task(0, 0, 1 << 20, 0, [:work(1)])]), 1 << 60) is none
}

// Both waiters come free at one instant, so the order of their cores decides which is borrowed.
test "a leap stops at the last quiet moment before a choice that it can't make" {
  users = List.filled_by(3, core => task(core, 0, 1000, 50_000 + core, [:hold("x", 10)]))
  timers = List.filled_by(3, core => task(core, 1, 100, 5, [:work(if core == 0 { 30 } else { 3 })]))
  expect leapt(TaskSet.new(3, ["x"], users + timers), 100_000) == 50_000
}
