// Sets what a simulation measured beside the calculated bounds.

import unicode { Align }
import ../bounds { LockBounds, bounds_of }
import ./ledger { Ledger, LockRecord }
import ./simulation { Simulation }
import ./table { Cell, add_table }
import ../task_set { CoreId, Length, TaskSet, Time }

// The longest time that was seen, even if it hasn't ended, and the longest that's possible. The
// bound is none if the analysis found none (see LockBounds).
pub data Measure { longest: Time, bound: Time? }

// The analysis isn't proved to cover every run, and people size their deadlines by it. So a run
// that disproves a bound mustn't come back as an ordinary report.
fn checked_measure(longest: Time, bound: Time?) -> Measure {
  if bound is some(most) and longest > most {
    panic("a measured time exceeds its bound, which is a bug in lendlock")
  }

  Measure { longest, bound }
}

spec fn is_within_bound(measure: Measure) -> Bool {
  if measure.bound is some(bound) { measure.longest <= bound }
}

spec fn is_within_bounds(task: TaskReport) -> Bool {
  is_within_bound(task.response) and every lock in task.locks {
    is_within_bound(lock.spin) and is_within_bound(lock.wait) and is_within_bound(lock.moving)
  }
}

pub data LockReport {
  name: Text,
  requests: Int,
  spin: Measure,   // The time that one request spent spinning or lending its core.
  wait: Measure,   // The time from a request to its grant, which includes being preempted.
  loans: Int,      // How often the task moved to a borrowed core while it held this lock.
  borrowed: Time,  // How long it ran on borrowed cores, in all.

  // The time that the lock's holders, this task included, spent moving from a request to its
  // release.
  moving: Measure = Measure { longest: 0, bound: 0 },
}

pub data TaskReport {
  name: Text,
  core: CoreId,
  finished: Int,
  missed: Int,        // The jobs that hadn't ended when their deadline came.
  response: Measure,  // The time from a job's arrival to its end.
  deadline: Length,
  locks: List<LockReport>,
}

// The tasks are in the order that they were given. `move_cost` is the largest of the set's and
// theirs.
pub data Report { duration: Time, tasks: List<TaskReport>, move_cost: Time = 0 }

// Says whether the bounds show that no job can be late, however long the system runs.
pub fn Report.guarantees_deadlines(self) -> Bool { @tasks.all(task => task.guarantees_deadline()) }

pub fn TaskReport.guarantees_deadline(self) -> Bool {
  @response.bound is some(bound) and bound <= @deadline
}

pub fn Report.of(simulation: Simulation) -> Report {
  report_of(simulation.set, simulation.events.ledger, simulation.now)
}

pub fn report_of(set: TaskSet, ledger: Ledger, now: Time) -> Report {
  claim every task in result.tasks { is_within_bounds(task) }

  var tasks = List<TaskReport>()
  tasks.reserve(set.tasks.size)
  for id, bounds in bounds_of(set) {
    task = set.tasks[id]
    record = ledger.record_of(set, id, now)
    tasks.push(TaskReport {
      name: task.name,
      core: task.core,
      finished: record.finished,
      missed: record.missed,
      response: checked_measure(record.longest_response, bounds.response),
      deadline: task.time_allowed(),
      locks: List.filled_by(
        record.locks.size,
        at => lock_report(set, record.locks[at], bounds.locks[at]),
      ),
    })
  }

  Report { duration: now, tasks, move_cost: set.largest_move_cost }
}

fn lock_report(set: TaskSet, record: LockRecord, bounds: LockBounds) -> LockReport {
  require record.lock == bounds.lock

  LockReport {
    name: set.locks[record.lock],
    requests: record.requests,
    spin: checked_measure(record.tally.longest_spin, bounds.spin),
    wait: checked_measure(record.tally.longest_wait, bounds.wait),
    loans: record.tally.loans,
    borrowed: record.tally.borrowed,
    moving: checked_measure(record.tally.longest_moving, bounds.moving),
  }
}

Measure is Shown {
  fn text(self) -> Text { @cell().text() }
}

fn Measure.cell(self) -> Cell { :pair(@longest, @bound) }

Report is Shown {
  fn text(self) -> Text {
    var text = "Longest measured / calculated bound, over {@duration} ticks\n\n".into_bytes()
    lock_columns: [Align; 8] = [:left, :left, :right, :right, :right, :right, :right, :right]
    shown = if @move_cost > 0 { 8 } else { 7 }  // The last is `moving`.
    add_table(edit text, lock_rows(@tasks), lock_columns[..shown])
    text.push('\n')
    add_table(edit text, task_rows(@tasks), [:left, :right, :right, :right, :right, :right, :left])
    text.into_text() else panic("the tables are made of whole names and of ASCII")
  }
}

fn lock_rows(tasks: [TaskReport]) -> List<[Cell; 8]> {
  var rows = List<[Cell; 8]>()
  rows.reserve(1 + tasks.sum(task => task.locks.size))
  rows.push(heading(["task", "lock", "requests", "spin", "wait", "loans", "borrowed", "moving"]))
  for task in tasks {
    for lock in task.locks {
      rows.push([
        :word(task.name),
        :word(lock.name),
        :number(lock.requests),
        lock.spin.cell(),
        lock.wait.cell(),
        :number(lock.loans),
        :number(lock.borrowed),
        lock.moving.cell(),
      ])
    }
  }

  rows
}

fn task_rows(tasks: [TaskReport]) -> List<[Cell; 7]> {
  var rows = List<[Cell; 7]>()
  rows.reserve(1 + tasks.size)
  rows.push(heading(["task", "core", "jobs", "response", "deadline", "missed", "guaranteed"]))
  for task in tasks {
    rows.push([
      :word(task.name),
      :number(task.core),
      :number(task.finished),
      task.response.cell(),
      :number(task.deadline),
      :number(task.missed),
      :word(if task.guarantees_deadline() { "yes" } else { "no" }),
    ])
  }

  rows
}

fn heading<columns>(words: [Str; columns]) -> [Cell; columns] {
  var row = [Cell.word(""); columns]
  for column, word in words { row[column] = :word(word) }
  row
}
