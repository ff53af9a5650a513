// Runs whose moves have a cost, worked out by hand.

import lendlock { CoreId, Length, Report, Simulation, Task, TaskSet, Time }

const writer = 0
const reader = 1

fn user(name: Str, core: CoreId, length: Length) -> Task {
  Task { name, core, priority: 1, period: 100, steps: [:hold("position", length)] }
}

fn pair() -> List<Task> { [user("writer", 0, 5), user("reader", 1, 2)] }

fn brake(length: Length = 50) -> Task {
  Task { name: "brake", core: 0, priority: 2, period: 100, offset: 2, steps: [:work(length)] }
}

fn valve(length: Length = 10) -> Task {
  Task { name: "valve", core: 1, priority: 2, period: 100, offset: 3, steps: [:work(length)] }
}

// Also expects the same report from a run that's stopped at every tick.
fn report_of(tasks: List<Task>, move_cost: Time = 3) -> Report {
  set = TaskSet.new(2, ["position"], tasks, move_cost)
  var run = Simulation.new(set)
  for now in 0..=99 { run.run_until(now) }
  expect Report.of(run) == lendlock.simulate_for(set, 99)
  Report.of(run)
}

fn response(report: Report, task: Size) -> Text { "{report.tasks[task].response}" }

fn moving(report: Report, task: Size) -> Text { "{report.tasks[task].locks[0].moving}" }

fn waits(report: Report, task: Size) -> Text {
  lock = report.tasks[task].locks[0]
  "spin {lock.spin}, wait {lock.wait}, moving {lock.moving}"
}

// Returns how often a task borrowed a core, and for how long in all.
fn loans(report: Report, task: Size) -> (Int, Time) {
  lock = report.tasks[task].locks[0]
  (lock.loans, lock.borrowed)
}

fn guaranteed(report: Report) -> List<Text> {
  report.tasks.filter(task => task.guarantees_deadline()).map(task => task.name)
}

test "a holder spends its first ticks on a borrowed core moving" {
  report = report_of(pair() + [brake()])
  expect waits(report, writer) == "spin 0 / 8, wait 0 / 58, moving 3 / 6"
  expect loans(report, writer) == (1, 6)
  expect response(report, writer) == "8 / 63"
  expect waits(report, reader) == "spin 8 / 11, wait 8 / 11, moving 3 / 6"
  expect response(report, reader) == "10 / 13"
}

test "with a cost of 0, no time is spent moving" {
  report = report_of(pair() + [brake()], move_cost: 0)
  expect moving(report, writer) == "0 / 0" and moving(report, reader) == "0 / 0"
}

// The writer moves from 2 to 5.
test "a request that's made partway through a move counts only the rest of it" {
  offset = each(2..=5)
  tasks = pair() + [brake(), Task { ..user("latecomer", 2, 1), offset }]
  report = lendlock.simulate_for(TaskSet.new(3, ["position"], tasks, move_cost: 3), 99)
  expect moving(report, 3) == "{5 - offset} / 6"
}

test "a release on a borrowed core is followed by a trip home, if the job has steps left" {
  var tasks = pair() + [brake()]
  tasks[writer].steps.push(:work(4))
  report = report_of(tasks)
  expect response(report, writer) == "59 / 70"
  expect report.tasks[reader] == report_of(pair() + [brake()]).tasks[reader]
}

test "a trip home is made at the task's own priority" {
  middle = Task { ..user("middle", 0, 1), priority: 2, offset: 1 }
  var tasks = pair() + [Task { ..brake(), priority: 3 }, middle]
  tasks[writer].steps.push(:work(4))
  report = report_of(tasks)
  expect response(report, 3) == "52 / 72" and response(report, writer) == "60 / 79"
}

test "a hold that follows a trip home is only requested when that ends" {
  var tasks = pair() + [brake()]
  tasks[writer].steps.push(:hold("position", 4))
  var run = Simulation.new(TaskSet.new(2, ["position"], tasks, move_cost: 3))
  run.run_until(each(52..55))
  expect run.scheduler.activity(0) == :running(writer) and run.next_event() == 55
  expect Report.of(run).tasks[writer].locks[0].requests == 1

  run.run_until(55)
  expect run.scheduler.activity(0) == :holding(writer, 0) and run.next_event() == 59
}

test "a preempted move carries on if the holder next runs on the same core" {
  report = report_of(pair() + [brake(), valve()])
  expect loans(report, writer) == (1, 6)
  expect moving(report, writer) == "3 / 12" and response(report, writer) == "18 / 69"
  expect waits(report, reader) == "spin 8 / 17, wait 18 / 27, moving 3 / 12"
  expect response(report, reader) == "20 / 29"
  expect response(report, 3) == "10 / 10"
}

test "going home drops the rest of a move and starts a whole new one, which isn't a loan" {
  report = report_of(pair() + [brake(4), valve()])
  expect loans(report, writer) == (1, 1)
  expect moving(report, writer) == "4 / 12" and response(report, writer) == "12 / 23"
  expect waits(report, reader) == "spin 3 / 17, wait 12 / 27, moving 4 / 12"
  expect response(report, reader) == "15 / 29"
}

test "a holder can be kept moving forever" {
  urgent = [Task { ..brake(2), period: 4 }, Task { ..valve(2), period: 4, offset: 4 }]
  report = report_of(pair() + urgent)
  for task in [writer, reader] {
    expect report.tasks[task].finished == 0 and response(report, task) == "99 / none"
  }

  expect waits(report, writer) == "spin 0 / none, wait 0 / none, moving 97 / none"
  expect waits(report, reader) == "spin 51 / none, wait 99 / none, moving 97 / none"
  expect loans(report, writer) == (25, 49)
  expect response(report, 2) == "2 / 2" and response(report, 3) == "2 / 2"
  expect guaranteed(report) == ["brake", "valve"]
}

test "the largest cost doesn't overflow" {
  tasks = pair() + [brake()]
  report = report_of(tasks, Int.max_value())
  expect loans(report, writer) == (1, 97) and moving(report, writer) == "97 / none"
  expect guaranteed(report) == ["brake"]

  var run = Simulation.new(TaskSet.new(2, ["position"], tasks, Int.max_value()))
  run.run_until(99)
  expect run.scheduler.activity(1) == :lending(reader, 0, writer) and run.next_event() == 100
}

test "nor does it with the longest hold, in a run to the last Time" {
  most = Int.max_value()
  tasks = [user("writer", 0, most), user("reader", 1, most), brake()].map(task => Task {
    ..task,
    period: most,
    offset: most - 10 + task.offset,
  })

  report = lendlock.simulate_for(TaskSet.new(2, ["position"], tasks, most), most)
  expect loans(report, writer) == (1, 8) and moving(report, writer) == "8 / none"
}

test "a lock with no interrupters has no allowance" {
  report = report_of(pair(), Int.max_value())
  expect response(report, writer) == "5 / 7" and response(report, reader) == "7 / 7"
  expect moving(report, writer) == "0 / 0" and moving(report, reader) == "0 / 0"
}

test "a lock that only one core uses has no allowance or trip home" {
  var lone = user("writer", 0, 5)
  lone.steps.push(:work(4))
  report = report_of([lone, brake()], Int.max_value())
  expect response(report, writer) == "59 / 59" and moving(report, writer) == "0 / 0"
}
