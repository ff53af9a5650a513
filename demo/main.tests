import system { FakeLog, FakeStdout }

test "the demo shows a holder moving between borrowed cores" {
  var stdout = FakeStdout.new()
  with Console = edit stdout { print_trace(trailer(), 220) }
  expect stdout.out.utf8_lossy().lines().last_items(2) == [
    " 160  brakes              LENT to locate      middle steer spins  rear steer spins",
    " 220  brakes              front valve         middle steer spins  LENT to locate",
  ]
}

test "the trailer's deadlines are guaranteed, and no axle waits out the brakes" {
  report = lendlock.simulate_for(trailer(), 1_000_000)
  expect report.guarantees_deadlines()
  for task in report.tasks.filter(task => task.core > 0) {
    expect task.locks.all(lock => lock.wait.bound is some(bound) and bound <= 430)
  }
}
