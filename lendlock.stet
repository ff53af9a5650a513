// Spin locks for fixed-priority cores, where a waiter lends its core to a preempted holder.

pub module

import ./bounds
import ./protocol/scheduler
import ./simulation/pieces
import ./simulation/report
import ./simulation/simulation
import ./task_set

pub type Time = task_set.Time
pub type Length = task_set.Length
pub type CoreId = task_set.CoreId
pub type TaskId = task_set.TaskId
pub type LockId = task_set.LockId
pub type Step = task_set.Step
pub type Task = task_set.Task
pub type TaskSet = task_set.TaskSet
pub type Problem = task_set.Problem

pub type Scheduler = scheduler.Scheduler
pub type Activity = scheduler.Activity

pub type TaskBounds = bounds.TaskBounds
pub type LockBounds = bounds.LockBounds

// Calculates each task's worst case, without simulating. They're in the order of the set's tasks.
pub fn bounds_of(set: TaskSet) -> List<TaskBounds> { bounds.bounds_of(set) }

pub type Simulation = simulation.Simulation

pub type Report = report.Report
pub type TaskReport = report.TaskReport
pub type LockReport = report.LockReport
pub type Measure = report.Measure

// Runs the tasks from time 0 to `duration`, and reports the measured waits beside their bounds. A
// long run is shared among the machine's processors, which makes no difference to the report.
pub fn simulate_for(set: TaskSet, duration: Time) -> Report {
  report.report_of(set, pieces.run_for(set, duration), duration)
}
