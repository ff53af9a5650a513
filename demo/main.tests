import system { FakeLog, FakeStdout }

test "the demo shows a holder moving between borrowed cores" {
  var stdout = FakeStdout.new()
  with Console = edit stdout { print_trace(trailer(), 220) }
  expect stdout.out.utf8_lossy().lines().last_items(2) == [
    " 160  brakes              LENT to locate      middle steer spins  rear steer spins",
    " 220  brakes              front valve         middle steer spins  LENT to locate",
  ]
}

test "the trailer's deadlines are guaranteed, and no axle waits out the brakes" {
  report = lendlock.simulate_for(trailer(), 1_000_000)
  expect report.guarantees_deadlines()
  for task in report.tasks.filter(task => task.core > 0) {
    expect task.locks.all(lock => lock.wait.bound is some(bound) and bound <= 430)
  }
}

fn trailer_with_slow_moves() -> TaskSet {
  set = trailer()
  TaskSet.new(set.core_count, set.locks, set.tasks, move_cost: 10)
}

test "the trailer's deadlines are still guaranteed if a move takes 10 microseconds" {
  report = lendlock.simulate_for(trailer_with_slow_moves(), 1_000_000)
  expect report.guarantees_deadlines()

  users = report.tasks.filter(task => not task.locks.is_empty())
  expect users.map(task => task.name) == ["locate", "front steer", "middle steer", "rear steer"]
  expect users.map(task => task.response.bound) == [some(2220), some(1450), some(1470), some(1490)]
  expect users[0].locks.map(lock => lock.moving.bound) == [some(200)]
  for steer in users[1..] {
    expect steer.locks.map(lock => lock.moving.bound) == [some(110), some(60)]
  }
}

test "a minute of that is the same in one go as when it's stopped at every event" {
  set_time_limit(120s)
  set = trailer_with_slow_moves()
  minute = 60_000_000
  var run = Simulation.new(set)
  while run.next_event() is some(next) and next <= minute { run.run_until(next) }
  run.run_until(minute)
  expect lendlock.Report.of(run) == lendlock.simulate_for(set, minute)
}

test "the report is the same if just the tasks that hold locks give that cost" {
  set_time_limit(120s)
  set = trailer()
  var tasks = copy set.tasks
  for edit task in tasks {
    if task.name == "locate" or task.name.ends_with("steer") { task.move_cost = 10 }
  }

  minute = 60_000_000
  report = lendlock.simulate_for(TaskSet.new(set.core_count, set.locks, tasks), minute)
  expect "{report}" == "{lendlock.simulate_for(trailer_with_slow_moves(), minute)}"

  locate = report.tasks[1]
  expect "{locate.locks[0].moving}" == "30 / 200" and "{locate.response}" == "1937 / 2220"
}
