// Checks that nothing a simulation measures exceeds its calculated bound.

import lendlock { Measure, Report, Step, Task, TaskSet }
import random
import ./samples {
  backlogged_set, costly_set, crowded_set, harried_set, mixed_cost_set, roomy_set, sample_set,
  stampede_set, with_interrupt,
}

fn checked_report(set: TaskSet, duration: Int) -> Report {
  report = lendlock.simulate_for(set, duration)
  has_cost = set.move_cost > 0 or set.tasks.any(task => task.move_cost is some(cost) and cost > 0)
  for task in report.tasks {
    expect is_within(task.response)
    expect task.missed == 0 or not task.guarantees_deadline()
    for lock in task.locks {
      expect (lock.spin.bound is none) == (has_cost and lock.moving.bound is none)
      expect is_within(lock.spin) and is_within(lock.wait) and is_within(lock.moving)
    }
  }

  report
}

fn is_within(measure: Measure) -> Bool { measure.longest <= (measure.bound else measure.longest) }

fn random_report(seed: Int) -> Report {
  var rng = random.new(seed)
  checked_report(sample_set(edit rng), 3000)
}

test "no measured time exceeds its bound" (seed: Int) { _ = random_report(seed) }

test "nor does one in a long run, with long lines or cores that are interrupted together" (
  seed: Int,
) {
  var rng = random.new(seed)
  for set in [crowded_set(edit rng), roomy_set(edit rng), stampede_set(edit rng)] {
    _ = checked_report(if rng.chance(0.3) { with_interrupt(set, edit rng) } else { set }, 10_000)
  }
}

// Bounds that were missing or far too large would pass the test above.
test "most tasks get bounds, and long runs often reach them" {
  tasks = List.filled_by(200, seed => random_report(seed)).flat_map(report => report.tasks)
  expect tasks.count(task => task.response.bound is not none) > tasks.size / 2

  contended = tasks.flat_map(task => task.locks).filter(lock => lock.spin.longest > 0)
  expect contended.count(lock => lock.spin.bound == lock.spin.longest) > contended.size / 10
  expect contended.count(lock => lock.wait.longest > lock.spin.longest) > contended.size / 10
  expect contended.count(lock => lock.loans > 0) > contended.size / 10
}

// Returns the responses whose bounds are longer than their tasks' periods.
fn backlog_responses(seed: Int) -> List<Measure> {
  var rng = random.new(seed), responses = List<Measure>()
  set = backlogged_set(edit rng)
  for id, task in checked_report(set, 10_000).tasks {
    if task.response.bound is some(bound) and bound > set.tasks[id].period {
      responses.push(task.response)
    }
  }

  responses
}

test "no measured time exceeds its bound when jobs queue up" (seed: Int) {
  _ = backlog_responses(seed)
}

test "those sets' backlogs often get bounds, and their runs often reach them" {
  responses = List.filled_by(200, seed => seed).flat_map(seed => backlog_responses(seed))
  expect responses.size > 200
  expect responses.count(response => response.bound == response.longest) > responses.size / 10
}

fn costly_reports(seed: Int) -> List<Report> {
  var rng = random.new(seed)
  [costly_set(edit rng), harried_set(edit rng)].map(set => checked_report(set, 10_000))
}

test "no measured time exceeds its bound when moves have a cost" (seed: Int) {
  _ = costly_reports(seed)
}

test "those sets' moves often get allowances, and their runs often use half of one" {
  tasks = List
    .filled_by(100, seed => seed)
    .flat_map(seed => costly_reports(seed))
    .flat_map(report => report.tasks)
  moved = tasks.flat_map(task => task.locks).filter(lock => lock.moving.longest > 0)
  expect moved.count(lock => lock.moving.bound is not none) > 300
  expect moved.count(lock => lock.moving.bound is some(bound) and 2 * lock.moving.longest >= bound)
    > 50
}

test "no measured time exceeds its bound when tasks have their own move costs" (seed: Int) {
  var rng = random.new(seed)
  _ = checked_report(mixed_cost_set(edit rng), 10_000)
}

test "with no locks or offsets, a run reaches every response bound exactly" (seed: Int) {
  var rng = random.new(seed)
  set = backlogged_set(edit rng, hold_chance: 0.0)
  tasks = set.tasks.map(task => Task { ..task, offset: 0 })
  duration = 1000 * (tasks.map(task => task.period).max() else panic("every core has tasks"))
  for task in checked_report(TaskSet.new(set.core_count, [], tasks), duration).tasks {
    expect task.response.bound is none or task.response.bound == task.response.longest
  }
}

test "a deadline that's longer than the period is guaranteed if the longest response meets it" {
  deadline = each(117, 118, 200)
  high = Task { name: "high", core: 0, priority: 2, period: 70, steps: [:work(26)] }
  low = Task { name: "low", core: 0, priority: 1, period: 100, deadline, steps: [:work(62)] }
  report = checked_report(TaskSet.new(1, [], [high, low]), 20_000)
  expect report.tasks[1].response.longest == 118
  expect report.guarantees_deadlines() == (deadline >= 118)
}

test "the bounds hold for every way that a small set's tasks can line up" {
  short: List<Step> = [:hold("x", 1), :work(1), :hold("y", 1)]
  for line_up in 0..6 * 6 * 6 * 6 {
    offset = [line_up % 6, line_up / 6 % 6, line_up / 36 % 6, line_up / 216]
    report = checked_report(
      TaskSet.new(
        2,
        ["x", "y"],
        [
          Task { name: "a", core: 0, priority: 1, period: 60, steps: [:hold("x", 3)], offset: 2 },
          Task {
            name: "b",
            core: 0,
            priority: 2,
            period: 60,
            steps: [:hold("y", 2)],
            offset: offset[0],
          },
          Task {
            name: "c",
            core: 0,
            priority: 3,
            period: 60,
            steps: [:work(9)],
            offset: offset[1],
          },
          Task {
            name: "d",
            core: 1,
            priority: 1,
            period: 60,
            steps: [:hold("x", 2)],
            offset: offset[2],
          },
          Task { name: "e", core: 1, priority: 2, period: 60, steps: short, offset: offset[3] },
        ],
      ),
      70,
    )

    expect report.guarantees_deadlines()
  }
}

// Past 64, a core's ready tasks and the simulation's stopped cores each take several words.
test "the last of 200 cores to ask waits for exactly one hold from each of the others" {
  var tasks = List<Task>()
  for core in 0..200 {
    tasks.push(Task {
      name: "user {core}",
      core,
      priority: 0,
      period: 9000,
      steps: [:hold("x", 3)],
    })
  }

  for n in 1..=100 {
    tasks.push(Task {
      name: "urgent {n}",
      core: 0,
      priority: n,
      period: 9000,
      offset: 1,
      steps: [:work(50)],
    })
  }

  report = checked_report(TaskSet.new(200, ["x"], tasks), 8999)
  expect report.tasks[0].locks[0].borrowed == 2
  expect report.tasks[199].locks[0].wait == Measure { longest: 597, bound: 597 }
  expect report.tasks[200].response == Measure { longest: 5000, bound: 5000 }
}
