fn shared_position() -> TaskSet {
  TaskSet.new(
    2,
    ["position"],
    [
      Task { name: "writer", core: 0, priority: 1, period: 100, steps: [:hold("position", 5)] },
      Task { name: "brake", core: 0, priority: 2, period: 100, offset: 2, steps: [:work(50)] },
      Task { name: "reader", core: 1, priority: 1, period: 100, steps: [:hold("position", 2)] },
    ],
  )
}

test "the report sets measured waits beside their bounds" {
  report = simulate_for(shared_position(), 999)
  expect report.guarantees_deadlines()
  expect "{report}" == """
    Longest measured / calculated bound, over 999 ticks

    task    lock      requests   spin    wait  loans  borrowed
    writer  position        10  0 / 2  0 / 52     10        30
    reader  position        10  5 / 5   5 / 5      0         0

    task    core  jobs  response  deadline  missed  guaranteed
    writer     0    10    5 / 57       100       0  yes
    brake      0    10   50 / 50       100       0  yes
    reader     1    10     7 / 7       100       0  yes

    """
}

test "with a move cost, the report's last column for a lock is the time spent moving" {
  set = TaskSet.new(2, ["position"], shared_position().tasks, move_cost: 3)
  expect "{simulate_for(set, 999)}" == """
    Longest measured / calculated bound, over 999 ticks

    task    lock      requests    spin    wait  loans  borrowed  moving
    writer  position        10   0 / 8  0 / 58     10        60   3 / 6
    reader  position        10  8 / 11  8 / 11      0         0   3 / 6

    task    core  jobs  response  deadline  missed  guaranteed
    writer     0    10    8 / 63       100       0  yes
    brake      0    10   50 / 50       100       0  yes
    reader     1    10   10 / 13       100       0  yes

    """
}

test "that column is there for any cost above 0, even if nothing can move" {
  move_cost = each(0, 1, Int.max_value())
  set = TaskSet.new(2, ["position"], [shared_position().tasks[0]], move_cost)
  expect "{simulate_for(set, 99)}".contains("moving") == (move_cost > 0)
}

test "the report follows a task's own move cost" {
  var tasks = copy shared_position().tasks
  tasks[0].move_cost = 1
  set = TaskSet.new(2, ["position"], tasks, move_cost: 3)
  expect "{simulate_for(set, 999)}" == """
    Longest measured / calculated bound, over 999 ticks

    task    lock      requests   spin    wait  loans  borrowed  moving
    writer  position        10  0 / 4  0 / 54     10        40   1 / 2
    reader  position        10  6 / 7   6 / 7      0         0   1 / 2

    task    core  jobs  response  deadline  missed  guaranteed
    writer     0    10    6 / 59       100       0  yes
    brake      0    10   50 / 50       100       0  yes
    reader     1    10     8 / 9       100       0  yes

    """
}

test "a deadline is only guaranteed if the bound meets it, whatever was measured" {
  var tasks = copy shared_position().tasks
  tasks[0].deadline = each(56, 57)
  report = simulate_for(TaskSet.new(2, ["position"], tasks), 999)
  expect report.tasks[0].missed == 0
  expect report.guarantees_deadlines() == (tasks[0].deadline == 57)
}

test "a task without a bound has no guarantee" {
  task = Task { name: "too long", core: 0, priority: 1, period: 2, steps: [:work(3)] }
  report = simulate_for(TaskSet.new(1, [], [task]), 6)
  expect "{report.tasks[0].response}" == "4 / none" and not report.guarantees_deadlines()
}

// A constant can't hold just anything, so this would stop compiling if a set held a Frozen.
const fixed_set: TaskSet = shared_position() catch _ { panic("the set is valid") }
const fixed_start: Simulation = Simulation.new(fixed_set)
const fixed_report: Report = simulate_for(fixed_set, 999)

test "a set, a simulation and a report can be worked out as the caller is built" {
  var run = copy fixed_start
  run.run_until(999)
  expect Report.of(run) == fixed_report
}
