// Spin locks for fixed-priority cores, where a waiter lends its core to a preempted holder.

pub module

import ./protocol/scheduler
import ./task_set

pub type Time = task_set.Time
pub type Length = task_set.Length
pub type CoreId = task_set.CoreId
pub type TaskId = task_set.TaskId
pub type LockId = task_set.LockId
pub type Step = task_set.Step
pub type Task = task_set.Task
pub type TaskSet = task_set.TaskSet
pub type Problem = task_set.Problem

pub type Scheduler = scheduler.Scheduler
pub type Activity = scheduler.Activity
