import /tests/builders { brake, reader, set_of, with_move_cost, worker, writer }

test "the report sets measured waits beside their bounds" {
  report = simulate_for(set_of([writer(), brake(), reader()]), 999)
  expect report.guarantees_deadlines()
  expect "{report}" == """
    Longest measured / calculated bound, over 999 ticks

    task    lock      requests   spin    wait  loans  borrowed
    writer  position        10  0 / 2  0 / 52     10        30
    reader  position        10  5 / 5   5 / 5      0         0

    task    core  jobs  response  deadline  missed  guaranteed
    writer     0    10    5 / 57       100       0  yes
    brake      0    10   50 / 50       100       0  yes
    reader     1    10     7 / 7       100       0  yes

    """
}

test "with a move cost, the report's last column for a lock is the time spent moving" {
  set = set_of([writer(), brake(), reader()], move_cost: 3)
  expect "{simulate_for(set, 999)}" == """
    Longest measured / calculated bound, over 999 ticks

    task    lock      requests    spin    wait  loans  borrowed  moving
    writer  position        10   0 / 8  0 / 58     10        60   3 / 6
    reader  position        10  8 / 11  8 / 11      0         0   3 / 6

    task    core  jobs  response  deadline  missed  guaranteed
    writer     0    10    8 / 63       100       0  yes
    brake      0    10   50 / 50       100       0  yes
    reader     1    10   10 / 13       100       0  yes

    """
}

test "that column is there for any cost above 0, even if nothing can move" {
  move_cost = each(0, 1, Int.max_value())
  set = set_of([writer()], move_cost: move_cost)
  expect "{simulate_for(set, 99)}".contains("moving") == (move_cost > 0)
}

test "the report follows a task's own move cost" {
  set = set_of([with_move_cost(writer(), 1), brake(), reader()], move_cost: 3)
  expect "{simulate_for(set, 999)}" == """
    Longest measured / calculated bound, over 999 ticks

    task    lock      requests   spin    wait  loans  borrowed  moving
    writer  position        10  0 / 4  0 / 54     10        40   1 / 2
    reader  position        10  6 / 7   6 / 7      0         0   1 / 2

    task    core  jobs  response  deadline  missed  guaranteed
    writer     0    10    6 / 59       100       0  yes
    brake      0    10   50 / 50       100       0  yes
    reader     1    10     8 / 9       100       0  yes

    """
}

test "a deadline is only guaranteed if the bound meets it, whatever was measured" {
  deadline = each(56, 57)
  report = simulate_for(set_of([Task { ..writer(), deadline }, brake(), reader()]), 999)
  expect report.tasks[0].missed == 0
  expect report.guarantees_deadlines() == (deadline == 57)
}

test "a task without a bound has no guarantee" {
  task = worker("too long", work: 3, core: 0, period: 2)
  report = simulate_for(TaskSet.new(1, [], [task]), 6)
  expect "{report.tasks[0].response}" == "4 / none" and not report.guarantees_deadlines()
}

// A constant can't hold just anything, so this would stop compiling if a set held a Frozen.
const fixed_set: TaskSet = set_of([writer(), brake(), reader()]) catch _ {
  panic("the set is valid")
}

const fixed_start: Simulation = Simulation.new(fixed_set)
const fixed_report: Report = simulate_for(fixed_set, 999)

test "a set, a simulation and a report can be worked out as the caller is built" {
  var run = copy fixed_start
  run.run_until(999)
  expect Report.of(run) == fixed_report
}
