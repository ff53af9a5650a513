// Runs whose moves have a cost, most of them worked out by hand.

import lendlock { CoreId, Length, Report, Simulation, Task, TaskSet, Time }
import random
import ./samples { mixed_cost_set, roomy_set }

const writer = 0
const reader = 1

fn user(name: Str, core: CoreId, length: Length) -> Task {
  Task { name, core, priority: 1, period: 100, steps: [:hold("position", length)] }
}

fn pair() -> List<Task> { [user("writer", 0, 5), user("reader", 1, 2)] }

fn brake(length: Length = 50) -> Task {
  Task { name: "brake", core: 0, priority: 2, period: 100, offset: 2, steps: [:work(length)] }
}

fn valve(length: Length = 10) -> Task {
  Task { name: "valve", core: 1, priority: 2, period: 100, offset: 3, steps: [:work(length)] }
}

// Also expects the same report from a run that's stopped at every tick.
fn report_of(tasks: List<Task>, move_cost: Time = 3) -> Report {
  set = TaskSet.new(2, ["position"], tasks, move_cost)
  var run = Simulation.new(set)
  for now in 0..=99 { run.run_until(now) }
  expect Report.of(run) == lendlock.simulate_for(set, 99)
  Report.of(run)
}

fn response(report: Report, task: Size) -> Text { "{report.tasks[task].response}" }

fn moving(report: Report, task: Size) -> Text { "{report.tasks[task].locks[0].moving}" }

fn waits(report: Report, task: Size) -> Text {
  lock = report.tasks[task].locks[0]
  "spin {lock.spin}, wait {lock.wait}, moving {lock.moving}"
}

// Returns how often a task borrowed a core, and for how long in all.
fn loans(report: Report, task: Size) -> (Int, Time) {
  lock = report.tasks[task].locks[0]
  (lock.loans, lock.borrowed)
}

fn guaranteed(report: Report) -> List<Text> {
  report.tasks.filter(task => task.guarantees_deadline()).map(task => task.name)
}

test "a holder spends its first ticks on a borrowed core moving" {
  report = report_of(pair() + [brake()])
  expect waits(report, writer) == "spin 0 / 8, wait 0 / 58, moving 3 / 6"
  expect loans(report, writer) == (1, 6)
  expect response(report, writer) == "8 / 63"
  expect waits(report, reader) == "spin 8 / 11, wait 8 / 11, moving 3 / 6"
  expect response(report, reader) == "10 / 13"
}

test "with a cost of 0, no time is spent moving" {
  report = report_of(pair() + [brake()], move_cost: 0)
  expect moving(report, writer) == "0 / 0" and moving(report, reader) == "0 / 0"
}

// The writer moves from 2 to 5.
test "a request that's made partway through a move counts only the rest of it" {
  offset = each(2..=5)
  tasks = pair() + [brake(), Task { ..user("latecomer", 2, 1), offset }]
  report = lendlock.simulate_for(TaskSet.new(3, ["position"], tasks, move_cost: 3), 99)
  expect moving(report, 3) == "{5 - offset} / 6"
}

test "a release on a borrowed core is followed by a trip home, if the job has steps left" {
  var tasks = pair() + [brake()]
  tasks[writer].steps.push(:work(4))
  report = report_of(tasks)
  expect response(report, writer) == "59 / 70"
  expect report.tasks[reader] == report_of(pair() + [brake()]).tasks[reader]
}

test "a trip home is made at the task's own priority" {
  middle = Task { ..user("middle", 0, 1), priority: 2, offset: 1 }
  var tasks = pair() + [Task { ..brake(), priority: 3 }, middle]
  tasks[writer].steps.push(:work(4))
  report = report_of(tasks)
  expect response(report, 3) == "52 / 72" and response(report, writer) == "60 / 79"
}

test "a hold that follows a trip home is only requested when that ends" {
  var tasks = pair() + [brake()]
  tasks[writer].steps.push(:hold("position", 4))
  var run = Simulation.new(TaskSet.new(2, ["position"], tasks, move_cost: 3))
  run.run_until(each(52..55))
  expect run.scheduler.activity(0) == :running(writer) and run.next_event() == 55
  expect Report.of(run).tasks[writer].locks[0].requests == 1

  run.run_until(55)
  expect run.scheduler.activity(0) == :holding(writer, 0) and run.next_event() == 59
}

test "a preempted move carries on if the holder next runs on the same core" {
  report = report_of(pair() + [brake(), valve()])
  expect loans(report, writer) == (1, 6)
  expect moving(report, writer) == "3 / 12" and response(report, writer) == "18 / 69"
  expect waits(report, reader) == "spin 8 / 17, wait 18 / 27, moving 3 / 12"
  expect response(report, reader) == "20 / 29"
  expect response(report, 3) == "10 / 10"
}

test "going home drops the rest of a move and starts a whole new one, which isn't a loan" {
  report = report_of(pair() + [brake(4), valve()])
  expect loans(report, writer) == (1, 1)
  expect moving(report, writer) == "4 / 12" and response(report, writer) == "12 / 23"
  expect waits(report, reader) == "spin 3 / 17, wait 12 / 27, moving 4 / 12"
  expect response(report, reader) == "15 / 29"
}

test "a holder can be kept moving forever" {
  urgent = [Task { ..brake(2), period: 4 }, Task { ..valve(2), period: 4, offset: 4 }]
  report = report_of(pair() + urgent)
  for task in [writer, reader] {
    expect report.tasks[task].finished == 0 and response(report, task) == "99 / none"
  }

  expect waits(report, writer) == "spin 0 / none, wait 0 / none, moving 97 / none"
  expect waits(report, reader) == "spin 51 / none, wait 99 / none, moving 97 / none"
  expect loans(report, writer) == (25, 49)
  expect response(report, 2) == "2 / 2" and response(report, 3) == "2 / 2"
  expect guaranteed(report) == ["brake", "valve"]
}

test "the largest cost doesn't overflow" {
  tasks = pair() + [brake()]
  report = report_of(tasks, Int.max_value())
  expect loans(report, writer) == (1, 97) and moving(report, writer) == "97 / none"
  expect guaranteed(report) == ["brake"]

  var run = Simulation.new(TaskSet.new(2, ["position"], tasks, Int.max_value()))
  run.run_until(99)
  expect run.scheduler.activity(1) == :lending(reader, 0, writer) and run.next_event() == 100
}

test "nor does it with the longest hold, in a run to the last Time" {
  most = Int.max_value()
  tasks = [user("writer", 0, most), user("reader", 1, most), brake()].map(task => Task {
    ..task,
    period: most,
    offset: most - 10 + task.offset,
  })

  report = lendlock.simulate_for(TaskSet.new(2, ["position"], tasks, most), most)
  expect loans(report, writer) == (1, 8) and moving(report, writer) == "8 / none"
}

test "a lock with no interrupters has no allowance" {
  report = report_of(pair(), Int.max_value())
  expect response(report, writer) == "5 / 7" and response(report, reader) == "7 / 7"
  expect moving(report, writer) == "0 / 0" and moving(report, reader) == "0 / 0"
}

test "a lock that only one core uses has no allowance or trip home" {
  var lone = user("writer", 0, 5)
  lone.steps.push(:work(4))
  report = report_of([lone, brake()], Int.max_value())
  expect response(report, writer) == "59 / 59" and moving(report, writer) == "0 / 0"
}

fn costing(task: Task, move_cost: Time?) -> Task { Task { ..task, move_cost } }

fn pair_costing(writer_cost: Time?, reader_cost: Time?) -> List<Task> {
  [costing(pair()[writer], writer_cost), costing(pair()[reader], reader_cost)]
}

test "a task's own cost applies even if the set's is 0" {
  report = report_of(pair_costing(3, 3) + [brake()], move_cost: 0)
  expect "{report}" == "{report_of(pair() + [brake()], move_cost: 3)}"
  expect loans(report, writer) == (1, 6)
  expect moving(report, writer) == "3 / 6" and response(report, writer) == "8 / 63"
  expect waits(report, reader) == "spin 8 / 11, wait 8 / 11, moving 3 / 6"
  expect response(report, reader) == "10 / 13"
}

test "a task that gives 0 moves for free, and has no trip home, whatever the set's cost is" {
  var tasks = pair_costing(0, 0) + [brake()]
  tasks[writer].steps.push(:work(4))
  report = report_of(tasks)
  expect loans(report, writer) == (1, 3) and response(report, writer) == "56 / 61"
  expect waits(report, reader) == "spin 5 / 5, wait 5 / 5, moving 0 / 0"
  expect response(report, reader) == "7 / 7"
  expect "{report}".contains("moving") and moving(report, writer) == "0 / 0"
}

test "the cost of a task that holds no lock changes no figure" {
  report = report_of(pair_costing(3, none) + [costing(brake(), Int.max_value())])
  expect "{report}" == "{report_of(pair_costing(3, 3) + [brake()], move_cost: 0)}"
}

test "that cost is still enough to show the moving column" {
  report = report_of(pair() + [costing(brake(), 7)], move_cost: 0)
  expect response(report, writer) == "5 / 57" and response(report, reader) == "7 / 7"
  expect "{report}".contains("moving")
  expect moving(report, writer) == "0 / 0" and moving(report, reader) == "0 / 0"
}

test "the users of one lock don't pay for the moves of another's" {
  var tasks = pair() + [
    brake(),
    Task { ..user("second writer", 2, 5), steps: [:hold("bus", 5), :work(4)], move_cost: 1 },
    Task { ..user("second reader", 3, 2), steps: [:hold("bus", 2)], move_cost: 1 },
    Task { ..brake(), name: "second brake", core: 2 },
  ]

  tasks[writer].steps.push(:work(4))
  set = TaskSet.new(4, ["position", "bus"], tasks, move_cost: 3)
  report = lendlock.simulate_for(set, 99)
  expect moving(report, writer) == "3 / 6" and response(report, writer) == "59 / 70"
  expect response(report, reader) == "10 / 13"

  (second_writer, second_reader) = (3, 4)
  expect loans(report, second_writer) == (1, 4)
  expect moving(report, second_writer) == "1 / 2" and response(report, second_writer) == "57 / 64"
  expect waits(report, second_reader) == "spin 6 / 7, wait 6 / 7, moving 1 / 2"
  expect response(report, second_reader) == "8 / 9"

  var run = Simulation.new(set)
  run.run_until(52)
  expect run.scheduler.activity(2) == :running(second_writer) and run.next_event() == 53
}

test "the largest cost doesn't overflow when a task gives it" {
  report = report_of(pair_costing(Int.max_value(), 1), move_cost: 0)
  expect response(report, writer) == "5 / 7" and response(report, reader) == "7 / 7"
  expect moving(report, writer) == "0 / 0" and moving(report, reader) == "0 / 0"
}

test "nor does it when both tasks can move" {
  tasks = pair_costing(Int.max_value(), each(0, 1, Int.max_value())) + [brake(), valve()]
  report = report_of(tasks, move_cost: 0)
  expect moving(report, writer) == "87 / none" and moving(report, reader) == "87 / none"
  expect guaranteed(report) == ["brake", "valve"]
}

test "a task that moves for free still waits for a costly holder's move, and its bounds say so" {
  report = report_of(pair_costing(3, 0) + [brake()], move_cost: each(0, 9))
  expect waits(report, reader) == "spin 8 / 11, wait 8 / 11, moving 3 / 6"
}

// The writer moves from 2 to 5, and releases at 8. The valve then sends the reader to the third
// core.
test "each holder in a line moves at its own cost" {
  tasks = pair_costing(3, 1) + [user("last", 2, 1), brake(), Task { ..valve(), offset: 9 }]
  report = lendlock.simulate_for(TaskSet.new(3, ["position"], tasks, move_cost: 20), 99)
  expect response(report, reader) == "11 / 28"
  expect waits(report, 2) == "spin 11 / 17, wait 11 / 17, moving 4 / 10"
}

test "giving tasks the cost that they already have from the set changes nothing" (seed: Int) {
  var rng = random.new(seed)
  set = if rng.chance(0.3) { roomy_set(edit rng) } else { mixed_cost_set(edit rng) }
  var tasks = copy set.tasks
  for edit task in tasks {
    if task.move_cost is none and rng.chance(0.5) { task.move_cost = set.move_cost }
  }

  given = TaskSet.new(set.core_count, set.locks, tasks, set.move_cost)
  expect lendlock.simulate_for(given, 3000) == lendlock.simulate_for(set, 3000)
}
