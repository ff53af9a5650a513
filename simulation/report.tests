import random
import sim
import tasks as isolation
import unicode
import /tests/builders { set_of, user }
import /tests/samples { sample_set }
import ./pieces { run_for }

fn plain_text(report: Report) -> Text {
  title = "Longest measured / calculated bound, over {report.duration} ticks"
  "{title}\n\n{lock_table(report.tasks, report.move_cost)}\n{task_table(report.tasks)}"
}

fn measure(of: Measure) -> Text {
  if of.bound is some(bound) { "{of.longest} / {bound}" } else { "{of.longest} / none" }
}

fn lock_table(tasks: [TaskReport], move_cost: Time) -> Text {
  var rows: List<List<Text>> = [
    ["task", "lock", "requests", "spin", "wait", "loans", "borrowed", "moving"],
  ]
  for task in tasks {
    for lock in task.locks {
      rows.push([
        task.name,
        lock.name,
        "{lock.requests}",
        measure(lock.spin),
        measure(lock.wait),
        "{lock.loans}",
        "{lock.borrowed}",
        measure(lock.moving),
      ])
    }
  }

  if move_cost == 0 {
    for edit row in rows { _ = row.pop() }
  }

  unicode.format_table(rows, [:left, :left, :right, :right, :right, :right, :right, :right])
}

fn task_table(tasks: [TaskReport]) -> Text {
  var rows: List<List<Text>> = [
    ["task", "core", "jobs", "response", "deadline", "missed", "guaranteed"],
  ]
  for task in tasks {
    guaranteed = if task.guarantees_deadline() { "yes" } else { "no" }
    rows.push([
      task.name,
      "{task.core}",
      "{task.finished}",
      measure(task.response),
      "{task.deadline}",
      "{task.missed}",
      guaranteed,
    ])
  }

  unicode.format_table(rows, [:left, :right, :right, :right, :right, :right, :left])
}

test "any report is laid out as the plain version does it" (drawn: Report) {
  report = Report { ..drawn, move_cost: each(0, 1) }
  expect "{report}" == plain_text(report)
}

test "so is one with any numbers and plain names" (report: Report) {
  var renamed = Report { ..report, move_cost: each(0, 1) }
  for edit task in renamed.tasks {
    task.name = "a ".repeat(task.name.size % 4)
    for edit lock in task.locks { lock.name = " ~".repeat(lock.name.size % 4) }
  }

  expect "{renamed}" == plain_text(renamed)
}

test "so is a run's" (seed: Int) {
  var rng = random.new(seed)
  set = sample_set(edit rng)
  report = report_of(set, run_for(set, 500), 500)
  expect "{report}" == plain_text(report)
}

type Column = spin | wait | moving | response

// A task that's alone never waits, and responds in the length of its job.
test "a time that exceeds its bound is never reported" {
  set = set_of([user("alone", hold: 2, core: 0, period: 9)], cores: 1)
  var ledger = run_for(set, 5)
  match each(Column.all) {
    :spin => ledger.tallies[0].longest_spin += 1
    :wait => ledger.tallies[0].longest_wait += 1
    :moving => ledger.tallies[0].longest_moving += 1
    :response => ledger.accounts[0].tally.longest_response += 1
  }

  sim.allow_panics(1)
  expect isolation.isolated(() => report_of(set, ledger, 5)) fails isolation.StopReport { .. }
}
