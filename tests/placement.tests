// Where a holder runs when several things happen at one instant.

import lendlock { Activity, CoreId, Report, Scheduler, Simulation, Task, Time }
import random
import ./builders { set_of, timer, user, worker }
import ./figures { loans, response, waits }
import ./samples { sample_set, with_interrupt }

const writer = 0
const reader = 1
const position = 0

// The writer holds the lock and the reader spins, until both cores are interrupted from 2 to 7.
fn interrupted_pair(home: CoreId = 0) -> List<Task> {
  [
    user("writer", hold: 10, core: home),
    user("reader", hold: 2, core: 1 - home, offset: 1),
    timer(work: 5, core: 0, offset: 2),
    timer(work: 5, core: 1, offset: 2),
  ]
}

fn start(tasks: List<Task>, cores: Size = 2) -> Simulation { Simulation.new(set_of(tasks, cores)) }

fn activities_at(edit run: Simulation, time: Time) -> List<Activity> {
  run.run_until(time)
  List.filled_by(run.set.core_count, core => run.scheduler.activity(core))
}

fn final_report(edit run: Simulation) -> Report {
  run.run_until(99)
  Report.of(run)
}

test "a holder carries on at home when its core and a waiter's come free together" {
  home = each(0, 1)
  var run = start(interrupted_pair(home))
  cores = activities_at(edit run, 7)
  expect cores[home] == :holding(writer, position)
  expect cores[1 - home] == :spinning(reader, position)

  report = final_report(edit run)
  expect waits(report, "writer") == "spin 0 / 2, wait 0 / 7, moving 0 / 0"
  expect loans(report, "writer") == (0, 0) and response(report, "writer") == "15 / 17"
  expect waits(report, "reader") == "spin 9 / 10, wait 14 / 15, moving 0 / 0"
  expect loans(report, "reader") == (0, 0) and response(report, "reader") == "16 / 17"
}

test "the next holder starts at home when its core comes free as the lock is handed on" {
  second = 1
  third = 2
  tasks = [
    user("first", hold: 10, core: 1),
    user("second", hold: 8, core: 0, offset: 1),
    user("third", hold: 2, core: 2, offset: 2),
    timer(work: 5, core: 0, offset: 5),
  ]

  var run = start(tasks, cores: 3)
  expect activities_at(edit run, 10)
    == [:holding(second, position), :idle, :spinning(third, position)]

  report = final_report(edit run)
  expect waits(report, "second") == "spin 4 / 12, wait 9 / 17, moving 0 / 0"
  expect loans(report, "second") == (0, 0) and response(report, "second") == "17 / 25"
}

test "a holder stays on a borrowed core when its own comes free a tick later" {
  var tasks = interrupted_pair()
  tasks[2] = timer(work: 6, core: 0, offset: 2)
  var run = start(tasks)
  expect activities_at(edit run, 7) == [:running(2), :lending(reader, position, writer)]
  expect activities_at(edit run, 8)
    == [:reserved(writer, position), :lending(reader, position, writer)]

  report = final_report(edit run)
  expect waits(report, "writer") == "spin 0 / 2, wait 0 / 8, moving 0 / 0"
  expect loans(report, "writer") == (1, 8) and response(report, "writer") == "15 / 18"
}

test "a holder borrows a core when its own is taken again at the instant that it comes free" {
  alarm = worker("alarm", work: 3, core: 0, priority: 3, offset: 7)
  var run = start(interrupted_pair() + [alarm])
  expect activities_at(edit run, 7) == [:running(4), :lending(reader, position, writer)]

  report = final_report(edit run)
  expect waits(report, "writer") == "spin 0 / 2, wait 0 / 10, moving 0 / 0"
  expect loans(report, "writer") == (1, 8) and response(report, "writer") == "15 / 20"
}

test "a holder that was stopped on a borrowed core goes home when both come free together" {
  home = each(0, 1)
  away = 1 - home
  var run = start([
    user("writer", hold: 10, core: home),
    user("reader", hold: 2, core: away, offset: 1),
    timer(work: 5, core: home, offset: 2),
    timer(work: 3, core: away, offset: 4),
  ])

  expect activities_at(edit run, 3)[away] == :lending(reader, position, writer)
  expect activities_at(edit run, 7)[home] == :holding(writer, position)

  report = final_report(edit run)
  expect waits(report, "writer") == "spin 0 / 2, wait 0 / 7, moving 0 / 0"
  expect loans(report, "writer") == (1, 2) and response(report, "writer") == "13 / 17"
}

// Expects the same of a core at one tick of every period, whether the run steps there or leaps.
fn expect_in_each_period(tasks: List<Task>, tick: Time, core: CoreId, activity: Activity) {
  var run = start(tasks, cores: 4)
  for period in [0, 1, 2, 3, 50, 101, 1000] {
    expect activities_at(edit run, 100 * period + tick)[core] == activity
  }
}

// Task n is on core n. The writer holds the lock until 10, and the rest wait in that order.
fn line_of_four() -> List<Task> {
  List.filled_by(4, core => user("user {core}", hold: [10, 1, 1, 1][core], core: core))
}

test "jobs arrive in the order that their tasks were listed" {
  (first, second, lender) = each((0, 1, 2), (1, 0, 3))
  tasks = line_of_four()
    + [timer(work: 20, core: first, offset: 2), timer(work: 20, core: second, offset: 2)]
  expect_in_each_period(tasks, 2, lender, :lending(lender, position, writer))
}

// Every core is interrupted. The waiters' come free at 9, and the writer takes the first of them.
test "steps end in order of core, whenever they began and however their tasks were listed" {
  var timers = [1, 2, 3].map(core => {
    offset = each(3, 4)
    timer(work: 9 - offset, core: core, offset: offset)
  })

  if each(false, true) { timers.reverse() }
  tasks = line_of_four() + timers + [timer(work: 20, core: 0, offset: 2)]
  expect_in_each_period(tasks, 9, 1, :lending(1, position, writer))
}

// At 10 the writer finishes on one of cores 2 and 3, and the other comes free. The next holder
// can't run at home, and takes the last core that was offered before the release.
test "a hold on a borrowed core ends in that core's turn" {
  tasks = line_of_four() + [
    timer(work: 20, core: 0, offset: 2),
    timer(work: 20, core: 1, offset: 1),
    timer(work: 9, core: each(2, 3), offset: 1),
  ]
  expect_in_each_period(tasks, 10, 2, :lending(2, position, 1))
}

test "each call takes effect at once when the protocol is driven by hand" {
  timer_0 = 2
  timer_1 = 3
  var scheduler = Scheduler.new(set_of(interrupted_pair()))
  for task in [writer, reader] {
    scheduler.wake(task)
    scheduler.request(task, position)
  }

  scheduler.wake(timer_0)
  scheduler.wake(timer_1)
  scheduler.sleep(timer_1)
  expect scheduler.activity(1) == :lending(reader, position, writer)
  scheduler.sleep(timer_0)
  expect scheduler.activity(0) == :reserved(writer, position)
  expect scheduler.activity(1) == :lending(reader, position, writer)
}

// Watches a run as a user would, with no model, and returns the number of loans that started.
fn watch_loans(seed: Int) -> Int {
  var rng = random.new(seed), loans = 0
  set = with_interrupt(sample_set(edit rng), edit rng)
  var run = Simulation.new(set), before = List.filled(set.core_count, Activity.idle)
  for now in 0..300 {
    cores = activities_at(edit run, now)
    for core, activity in cores {
      if activity is :lending(_, lock, holder) and activity != before[core] {
        expect cores[set.tasks[holder].core] != :reserved(holder, lock)
        loans += 1
      }
    }

    before = cores
  }

  loans
}

test "no loan starts while the holder's own core could run it" (seed: Int) { _ = watch_loans(seed) }

test "loans still start in those runs" {
  expect List.filled_by(200, seed => watch_loans(seed)).sum() > 100
}
