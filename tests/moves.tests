// Runs whose moves have a cost, most of them worked out by hand.

import lendlock { Length, Report, Simulation, Task, TaskSet, Time }
import random
import ./builders { brake, followed_by, reader, set_of, task, user, with_move_cost, worker, writer }
import ./figures { guaranteed, loans, moving, requests, response, task_named, waits }
import ./samples { mixed_cost_set, roomy_set }

// Every set here lists these two first.
const writer_id = 0
const reader_id = 1

fn valve(work: Length = 10) -> Task { worker("valve", work, core: 1, offset: 3) }

// Runs for 99 ticks, and expects the same report from a run that's stopped at every one.
fn one_period(tasks: List<Task>, move_cost: Time = 3) -> Report {
  set = set_of(tasks, move_cost: move_cost)
  var run = Simulation.new(set)
  for now in 0..=99 { run.run_until(now) }
  expect Report.of(run) == lendlock.simulate_for(set, 99)
  Report.of(run)
}

test "a holder spends its first ticks on a borrowed core moving" {
  report = one_period([writer(), reader(), brake()])
  expect waits(report, "writer") == "spin 0 / 8, wait 0 / 58, moving 3 / 6"
  expect loans(report, "writer") == (1, 6)
  expect response(report, "writer") == "8 / 63"
  expect waits(report, "reader") == "spin 8 / 11, wait 8 / 11, moving 3 / 6"
  expect response(report, "reader") == "10 / 13"
}

test "with a cost of 0, no time is spent moving" {
  report = one_period([writer(), reader(), brake()], move_cost: 0)
  expect moving(report, "writer") == "0 / 0" and moving(report, "reader") == "0 / 0"
}

// The writer moves from 2 to 5.
test "a request that's made partway through a move counts only the rest of it" {
  offset = each(2..=5)
  tasks = [writer(), reader(), brake(), user("latecomer", hold: 1, core: 2, offset: offset)]
  report = lendlock.simulate_for(set_of(tasks, cores: 3, move_cost: 3), 99)
  expect moving(report, "latecomer") == "{5 - offset} / 6"
}

test "a release on a borrowed core is followed by a trip home, if the job has steps left" {
  report = one_period([followed_by(writer(), :work(4)), reader(), brake()])
  expect response(report, "writer") == "59 / 70"
  expect task_named(report, "reader")
    == task_named(one_period([writer(), reader(), brake()]), "reader")
}

test "a trip home is made at the task's own priority" {
  middle = user("middle", hold: 1, core: 0, priority: 2, offset: 1)
  top = Task { ..brake(), priority: 3 }
  report = one_period([followed_by(writer(), :work(4)), reader(), top, middle])
  expect response(report, "middle") == "52 / 72" and response(report, "writer") == "60 / 79"
}

test "a hold that follows a trip home is only requested when that ends" {
  tasks = [followed_by(writer(), :hold("position", 4)), reader(), brake()]
  var run = Simulation.new(set_of(tasks, move_cost: 3))
  run.run_until(each(52..55))
  expect run.scheduler.activity(0) == :running(writer_id) and run.next_event() == 55
  expect requests(Report.of(run), "writer") == 1

  run.run_until(55)
  expect run.scheduler.activity(0) == :holding(writer_id, 0) and run.next_event() == 59
}

test "a preempted move carries on if the holder next runs on the same core" {
  report = one_period([writer(), reader(), brake(), valve()])
  expect loans(report, "writer") == (1, 6)
  expect moving(report, "writer") == "3 / 12" and response(report, "writer") == "18 / 69"
  expect waits(report, "reader") == "spin 8 / 17, wait 18 / 27, moving 3 / 12"
  expect response(report, "reader") == "20 / 29"
  expect response(report, "valve") == "10 / 10"
}

test "going home drops the rest of a move and starts a whole new one, which isn't a loan" {
  report = one_period([writer(), reader(), brake(work: 4), valve()])
  expect loans(report, "writer") == (1, 1)
  expect moving(report, "writer") == "4 / 12" and response(report, "writer") == "12 / 23"
  expect waits(report, "reader") == "spin 3 / 17, wait 12 / 27, moving 4 / 12"
  expect response(report, "reader") == "15 / 29"
}

test "a holder can be kept moving forever" {
  urgent = [Task { ..brake(work: 2), period: 4 }, Task { ..valve(work: 2), period: 4, offset: 4 }]
  report = one_period([writer(), reader()] + urgent)
  for name in ["writer", "reader"] {
    expect task_named(report, name).finished == 0 and response(report, name) == "99 / none"
  }

  expect waits(report, "writer") == "spin 0 / none, wait 0 / none, moving 97 / none"
  expect waits(report, "reader") == "spin 51 / none, wait 99 / none, moving 97 / none"
  expect loans(report, "writer") == (25, 49)
  expect response(report, "brake") == "2 / 2" and response(report, "valve") == "2 / 2"
  expect guaranteed(report) == ["brake", "valve"]
}

test "the largest cost doesn't overflow" {
  tasks = [writer(), reader(), brake()]
  report = one_period(tasks, move_cost: Int.max_value())
  expect loans(report, "writer") == (1, 97) and moving(report, "writer") == "97 / none"
  expect guaranteed(report) == ["brake"]

  var run = Simulation.new(set_of(tasks, move_cost: Int.max_value()))
  run.run_until(99)
  expect run.scheduler.activity(1) == :lending(reader_id, 0, writer_id) and run.next_event() == 100
}

test "nor does it with the longest hold, in a run to the last Time" {
  most = Int.max_value()
  tasks = [
    user("writer", hold: most, core: 0, period: most, offset: most - 10),
    user("reader", hold: most, core: 1, period: most, offset: most - 10),
    Task { ..brake(), period: most, offset: most - 8 },
  ]

  report = lendlock.simulate_for(set_of(tasks, move_cost: most), most)
  expect loans(report, "writer") == (1, 8) and moving(report, "writer") == "8 / none"
}

test "a lock with no interrupters has no allowance" {
  report = one_period([writer(), reader()], move_cost: Int.max_value())
  expect response(report, "writer") == "5 / 7" and response(report, "reader") == "7 / 7"
  expect moving(report, "writer") == "0 / 0" and moving(report, "reader") == "0 / 0"
}

test "a lock that only one core uses has no allowance or trip home" {
  report = one_period([followed_by(writer(), :work(4)), brake()], move_cost: Int.max_value())
  expect response(report, "writer") == "59 / 59" and moving(report, "writer") == "0 / 0"
}

test "a task's own cost applies even if the set's is 0" {
  report =
    one_period([with_move_cost(writer(), 3), with_move_cost(reader(), 3), brake()], move_cost: 0)
  expect "{report}" == "{one_period([writer(), reader(), brake()], move_cost: 3)}"
  expect loans(report, "writer") == (1, 6)
  expect moving(report, "writer") == "3 / 6" and response(report, "writer") == "8 / 63"
  expect waits(report, "reader") == "spin 8 / 11, wait 8 / 11, moving 3 / 6"
  expect response(report, "reader") == "10 / 13"
}

test "a task that gives 0 moves for free, and has no trip home, whatever the set's cost is" {
  tasks = [with_move_cost(followed_by(writer(), :work(4)), 0), with_move_cost(reader(), 0), brake()]
  report = one_period(tasks)
  expect loans(report, "writer") == (1, 3) and response(report, "writer") == "56 / 61"
  expect waits(report, "reader") == "spin 5 / 5, wait 5 / 5, moving 0 / 0"
  expect response(report, "reader") == "7 / 7"
  expect "{report}".contains("moving") and moving(report, "writer") == "0 / 0"
}

test "the cost of a task that holds no lock changes no figure" {
  report =
    one_period([with_move_cost(writer(), 3), reader(), with_move_cost(brake(), Int.max_value())])
  expect "{report}"
    == "{one_period([with_move_cost(writer(), 3), with_move_cost(reader(), 3), brake()], move_cost: 0)}"
}

test "that cost is still enough to show the moving column" {
  report = one_period([writer(), reader(), with_move_cost(brake(), 7)], move_cost: 0)
  expect response(report, "writer") == "5 / 57" and response(report, "reader") == "7 / 7"
  expect "{report}".contains("moving")
  expect moving(report, "writer") == "0 / 0" and moving(report, "reader") == "0 / 0"
}

test "the users of one lock don't pay for the moves of another's" {
  tasks = [
    followed_by(writer(), :work(4)),
    reader(),
    brake(),
    with_move_cost(task("second writer", [:hold("bus", 5), :work(4)], core: 2, priority: 1), 1),
    with_move_cost(task("second reader", [:hold("bus", 2)], core: 3, priority: 1), 1),
    Task { ..brake(), name: "second brake", core: 2 },
  ]

  set = TaskSet.new(4, ["position", "bus"], tasks, move_cost: 3)
  report = lendlock.simulate_for(set, 99)
  expect moving(report, "writer") == "3 / 6" and response(report, "writer") == "59 / 70"
  expect response(report, "reader") == "10 / 13"

  expect loans(report, "second writer") == (1, 4)
  expect moving(report, "second writer") == "1 / 2"
    and response(report, "second writer") == "57 / 64"
  expect waits(report, "second reader") == "spin 6 / 7, wait 6 / 7, moving 1 / 2"
  expect response(report, "second reader") == "8 / 9"

  second_writer_id = 3
  var run = Simulation.new(set)
  run.run_until(52)
  expect run.scheduler.activity(2) == :running(second_writer_id) and run.next_event() == 53
}

test "the largest cost doesn't overflow when a task gives it" {
  report = one_period(
    [with_move_cost(writer(), Int.max_value()), with_move_cost(reader(), 1)],
    move_cost: 0,
  )
  expect response(report, "writer") == "5 / 7" and response(report, "reader") == "7 / 7"
  expect moving(report, "writer") == "0 / 0" and moving(report, "reader") == "0 / 0"
}

test "nor does it when both tasks can move" {
  most = Int.max_value()
  tasks = [
    with_move_cost(writer(), most),
    with_move_cost(reader(), each(0, 1, most)),
    brake(),
    valve(),
  ]
  report = one_period(tasks, move_cost: 0)
  expect moving(report, "writer") == "87 / none" and moving(report, "reader") == "87 / none"
  expect guaranteed(report) == ["brake", "valve"]
}

test "a task that moves for free still waits for a costly holder's move, and its bounds say so" {
  report = one_period(
    [with_move_cost(writer(), 3), with_move_cost(reader(), 0), brake()],
    move_cost: each(0, 9),
  )
  expect waits(report, "reader") == "spin 8 / 11, wait 8 / 11, moving 3 / 6"
}

// The writer moves from 2 to 5, and releases at 8. The valve then sends the reader to the third
// core.
test "each holder in a line moves at its own cost" {
  tasks = [
    with_move_cost(writer(), 3),
    with_move_cost(reader(), 1),
    user("last", hold: 1, core: 2),
    brake(),
    Task { ..valve(), offset: 9 },
  ]
  report = lendlock.simulate_for(set_of(tasks, cores: 3, move_cost: 20), 99)
  expect response(report, "reader") == "11 / 28"
  expect waits(report, "last") == "spin 11 / 17, wait 11 / 17, moving 4 / 10"
}

test "giving tasks the cost that they already have from the set changes nothing" (seed: Int) {
  var rng = random.new(seed)
  set = if rng.chance(0.3) { roomy_set(edit rng) } else { mixed_cost_set(edit rng) }
  var tasks = copy set.tasks
  for edit task in tasks {
    if task.move_cost is none and rng.chance(0.5) { task.move_cost = set.move_cost }
  }

  given = TaskSet.new(set.core_count, set.locks, tasks, set.move_cost)
  expect lendlock.simulate_for(given, 3000) == lendlock.simulate_for(set, 3000)
}
