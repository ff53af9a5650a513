// README.md's first set, stopped at awkward ticks or with one thing changed.

import lendlock { Report, Simulation, Task, TaskSet, simulate_for }
import ./builders { brake, followed_by, reader, set_of, user, worker, writer }
import ./figures { guaranteed, jobs, loans, moving, requests, response, waits }

test "a run of 0 ticks has the first requests, and every bound" {
  report = simulate_for(set_of([writer(), brake(), reader()]), 0)
  for name in ["writer", "brake", "reader"] { expect jobs(report, name) == "ended 0, missed 0" }
  expect guaranteed(report) == ["writer", "brake", "reader"]
  expect requests(report, "writer") == 1 and requests(report, "reader") == 1
  expect response(report, "writer") == "0 / 57"
  expect response(report, "brake") == "0 / 50"
  expect response(report, "reader") == "0 / 7"
}

test "a run can stop partway through a move, whose end isn't an event" {
  var run = Simulation.new(set_of([writer(), brake(), reader()], move_cost: 3))
  run.run_until(4)
  report = Report.of(run)
  expect loans(report, "writer") == (1, 2)
  expect moving(report, "writer") == "2 / 6" and response(report, "writer") == "4 / 63"
  expect waits(report, "reader") == "spin 4 / 11, wait 4 / 11, moving 2 / 6"
  expect run.next_event() == 8
}

// The first job ends on the reader's core at 8, and the second starts at 52.
test "a job starts at home for free, even if the last one ended on a borrowed core" {
  set = set_of([Task { ..writer(), period: 50 }, brake(), reader()], move_cost: 3)
  (now, ended) = each((56, 1), (57, 2))
  report = simulate_for(set, now)
  expect jobs(report, "writer") == "ended {ended}, missed 0"
  expect loans(report, "writer") == (1, 6) and response(report, "writer") == "8 / none"
}

test "on a borrowed core, a task that's above the waiter but not above the ceiling waits" {
  filter = worker("filter", work: 4, core: 1, priority: 2, offset: 3)
  monitor = user("monitor", hold: 1, core: 1, priority: 3, offset: 60)
  report = simulate_for(set_of([writer(), brake(), reader(), filter, monitor], move_cost: 3), 99)
  expect response(report, "writer") == "8 / 63" and response(report, "reader") == "10 / 29"
  expect response(report, "filter") == "11 / 29" and response(report, "monitor") == "1 / 25"
}

test "a job is missed once, when its deadline comes, unless it ends just then" {
  (deadline, now, expected) = each(
    (7, 6, "ended 0, missed 0"),
    (7, 7, "ended 0, missed 1"),
    (7, 8, "ended 1, missed 1"),
    (8, 8, "ended 1, missed 0"),
  )

  set = set_of([Task { ..writer(), deadline }, brake(), reader()], move_cost: 3)
  report = simulate_for(set, now)
  expect jobs(report, "writer") == expected and guaranteed(report) == ["brake", "reader"]
}

// The trip has a tick from 52, and the other two from 63.
test "a trip home that's preempted carries on afterward" {
  alarm = worker("alarm", work: 10, core: 0, priority: 3, offset: 53)
  set = set_of([followed_by(writer(), :work(4)), brake(), reader(), alarm], move_cost: 3)
  report = simulate_for(set, 99)
  expect moving(report, "writer") == "3 / 9" and response(report, "writer") == "69 / 83"
  expect response(report, "reader") == "10 / 16"
}

test "a core with no tasks and a lock with no users change nothing" {
  set = set_of([writer(), brake(), reader()], move_cost: 3)
  with_spares = TaskSet.new(3, ["position", "spare"], set.tasks, move_cost: 3)
  expect "{simulate_for(with_spares, 999)}" == "{simulate_for(set, 999)}"
}

fn refusal(tasks: List<Task>, locks: List<Text> = ["position"]) -> Text? {
  _ = TaskSet.new(2, locks, tasks) catch problem { return "{problem}" }
  none
}

test "a set with a mistake is refused, with a text that names it" {
  expect refusal([writer(), brake(), reader()], locks: ["position", "position"])
    == "two locks are named position"
  expect refusal([writer(), brake(), Task { ..reader(), name: "writer" }])
    == "two tasks are named writer"
  expect refusal([writer(), Task { ..brake(), steps: [] }, reader()]) == "task brake has no steps"
  expect refusal([writer(), brake(), Task { ..reader(), core: 2 }])
    == "task reader is on core 2, which doesn't exist"
  expect refusal([writer(), Task { ..brake(), priority: 1 }, reader()])
    == "tasks writer and brake share a core and a priority"
}
