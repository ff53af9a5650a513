// Where a holder runs when several things happen at one instant.

import lendlock { Activity, CoreId, Length, Report, Scheduler, Simulation, Task, TaskSet, Time }
import random
import ./samples { sample_set, with_interrupt }

const writer = 0
const reader = 1
const position = 0

fn user(name: Str, core: CoreId, offset: Time, length: Length) -> Task {
  Task { name, core, priority: 1, period: 100, offset, steps: [:hold("position", length)] }
}

fn timer(core: CoreId, offset: Time, length: Length) -> Task {
  Task { name: "timer {core}", core, priority: 2, period: 100, offset, steps: [:work(length)] }
}

// The writer holds the lock and the reader spins, until both cores are interrupted from 2 to 7.
fn interrupted_pair(home: CoreId = 0) -> List<Task> {
  [user("writer", home, 0, 10), user("reader", 1 - home, 1, 2), timer(0, 2, 5), timer(1, 2, 5)]
}

fn start(cores: Size, tasks: List<Task>) -> Simulation {
  Simulation.new(TaskSet.new(cores, ["position"], tasks))
}

fn activities_at(edit run: Simulation, time: Time) -> List<Activity> {
  run.run_until(time)
  List.filled_by(run.set.core_count, core => run.scheduler.activity(core))
}

data Figures { spin: Time = 0, wait: Time = 0, loans: Int = 0, borrowed: Time = 0, response: Time }

fn final_figures(edit run: Simulation, id: Size) -> Figures {
  run.run_until(99)
  task = Report.of(run).tasks[id]
  lock = task.locks[0]
  Figures {
    spin: lock.spin.longest,
    wait: lock.wait.longest,
    loans: lock.loans,
    borrowed: lock.borrowed,
    response: task.response.longest,
  }
}

test "a holder carries on at home when its core and a waiter's come free together" {
  home = each(0, 1)
  var run = start(2, interrupted_pair(home))
  cores = activities_at(edit run, 7)
  expect cores[home] == :holding(writer, position)
  expect cores[1 - home] == :spinning(reader, position)
  expect final_figures(edit run, writer) == Figures { response: 15 }
  expect final_figures(edit run, reader) == Figures { spin: 9, wait: 14, response: 16 }
}

test "the next holder starts at home when its core comes free as the lock is handed on" {
  second = 1
  third = 2
  var run = start(3, [
    user("first", 1, 0, 10),
    user("second", 0, 1, 8),
    user("third", 2, 2, 2),
    timer(0, 5, 5),
  ])

  expect activities_at(edit run, 10)
    == [:holding(second, position), :idle, :spinning(third, position)]
  expect final_figures(edit run, second) == Figures { spin: 4, wait: 9, response: 17 }
}

test "a holder stays on a borrowed core when its own comes free a tick later" {
  var tasks = interrupted_pair()
  tasks[2] = timer(0, 2, 6)
  var run = start(2, tasks)
  expect activities_at(edit run, 7) == [:running(2), :lending(reader, position, writer)]
  expect activities_at(edit run, 8)
    == [:reserved(writer, position), :lending(reader, position, writer)]
  expect final_figures(edit run, writer) == Figures { loans: 1, borrowed: 8, response: 15 }
}

test "a holder borrows a core when its own is taken again at the instant that it comes free" {
  brake = Task { name: "brake", core: 0, priority: 3, period: 100, offset: 7, steps: [:work(3)] }
  var run = start(2, interrupted_pair() + [brake])
  expect activities_at(edit run, 7) == [:running(4), :lending(reader, position, writer)]
  expect final_figures(edit run, writer) == Figures { loans: 1, borrowed: 8, response: 15 }
}

test "a holder that was stopped on a borrowed core goes home when both come free together" {
  home = each(0, 1)
  away = 1 - home
  var run = start(2, [
    user("writer", home, 0, 10),
    user("reader", away, 1, 2),
    timer(home, 2, 5),
    timer(away, 4, 3),
  ])

  expect activities_at(edit run, 3)[away] == :lending(reader, position, writer)
  expect activities_at(edit run, 7)[home] == :holding(writer, position)
  expect final_figures(edit run, writer) == Figures { loans: 1, borrowed: 2, response: 13 }
}

// Expects the same of a core at one tick of every period, whether the run steps there or leaps.
fn expect_in_each_period(tasks: List<Task>, tick: Time, core: CoreId, activity: Activity) {
  var run = start(4, tasks)
  for period in [0, 1, 2, 3, 50, 101, 1000] {
    expect activities_at(edit run, 100 * period + tick)[core] == activity
  }
}

// Task n is on core n. The writer holds the lock until 10, and the rest wait in that order.
fn line_of_four() -> List<Task> {
  List.filled_by(4, core => user("user {core}", core, 0, if core == writer { 10 } else { 1 }))
}

test "jobs arrive in the order that their tasks were listed" {
  (first, second, lender) = each((0, 1, 2), (1, 0, 3))
  tasks = line_of_four() + [timer(first, 2, 20), timer(second, 2, 20)]
  expect_in_each_period(tasks, 2, lender, :lending(lender, position, writer))
}

// Every core is interrupted. The waiters' come free at 9, and the writer takes the first of them.
test "steps end in order of core, whenever they began and however their tasks were listed" {
  var timers = [1, 2, 3].map(core => {
    offset = each(3, 4)
    timer(core, offset, 9 - offset)
  })

  if each(false, true) { timers.reverse() }
  tasks = line_of_four() + timers + [timer(0, 2, 20)]
  expect_in_each_period(tasks, 9, 1, :lending(1, position, writer))
}

// At 10 the writer finishes on one of cores 2 and 3, and the other comes free. The next holder
// can't run at home, and takes the last core that was offered before the release.
test "a hold on a borrowed core ends in that core's turn" {
  tasks = line_of_four() + [timer(0, 2, 20), timer(1, 1, 20), timer(each(2, 3), 1, 9)]
  expect_in_each_period(tasks, 10, 2, :lending(2, position, 1))
}

test "each call takes effect at once when the protocol is driven by hand" {
  timer_0 = 2
  timer_1 = 3
  var scheduler = Scheduler.new(TaskSet.new(2, ["position"], interrupted_pair()))
  for task in [writer, reader] {
    scheduler.wake(task)
    scheduler.request(task, position)
  }

  scheduler.wake(timer_0)
  scheduler.wake(timer_1)
  scheduler.sleep(timer_1)
  expect scheduler.activity(1) == :lending(reader, position, writer)
  scheduler.sleep(timer_0)
  expect scheduler.activity(0) == :reserved(writer, position)
  expect scheduler.activity(1) == :lending(reader, position, writer)
}

// Watches a run as a user would, with no model, and returns the number of loans that started.
fn watch_loans(seed: Int) -> Int {
  var rng = random.new(seed), loans = 0
  set = with_interrupt(sample_set(edit rng), edit rng)
  var run = Simulation.new(set), before = List.filled(set.core_count, Activity.idle)
  for now in 0..300 {
    cores = activities_at(edit run, now)
    for core, activity in cores {
      if activity is :lending(_, lock, holder) and activity != before[core] {
        expect cores[set.tasks[holder].core] != :reserved(holder, lock)
        loans += 1
      }
    }

    before = cores
  }

  loans
}

test "no loan starts while the holder's own core could run it" (seed: Int) { _ = watch_loans(seed) }

test "loans still start in those runs" {
  expect List.filled_by(200, seed => watch_loans(seed)).sum() > 100
}
