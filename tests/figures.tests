// Reads a task's figures from a report, by the task's name. A pair is "measured / bound", as it is
// in the report's text.

import lendlock { LockReport, Report, TaskReport, Time }

pub fn task_named(report: Report, name: Str) -> TaskReport {
  report.tasks.first_where(task => task.name == name) else panic("the report has no such task")
}

pub fn response(report: Report, name: Str) -> Text { "{task_named(report, name).response}" }

pub fn jobs(report: Report, name: Str) -> Text {
  task = task_named(report, name)
  "ended {task.finished}, missed {task.missed}"
}

// Returns the names of the tasks whose deadlines are guaranteed.
pub fn guaranteed(report: Report) -> List<Text> {
  report.tasks.filter(task => task.guarantees_deadline()).map(task => task.name)
}

// The rest are for the first lock that the task uses.
fn first_lock(report: Report, name: Str) -> LockReport { task_named(report, name).locks[0] }

pub fn requests(report: Report, name: Str) -> Int { first_lock(report, name).requests }

pub fn moving(report: Report, name: Str) -> Text { "{first_lock(report, name).moving}" }

pub fn waits(report: Report, name: Str) -> Text {
  lock = first_lock(report, name)
  "spin {lock.spin}, wait {lock.wait}, moving {lock.moving}"
}

// Returns how often the task borrowed a core, and for how long in all.
pub fn loans(report: Report, name: Str) -> (Int, Time) {
  lock = first_lock(report, name)
  (lock.loans, lock.borrowed)
}
