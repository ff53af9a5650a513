// A slow, plain version of the protocol, written from the spec. It keeps only who is ready and who
// is in line, and works everything else out afresh. It shares no code with the package.

import lendlock { Activity, CoreId, LockId, Scheduler, Task, TaskId, TaskSet }

pub data Model { set: TaskSet, ready: List<Bool>, lines: List<List<TaskId>> }

pub fn Model.new(set: TaskSet) -> Model {
  Model { set, ready: set.tasks.map(_ => false), lines: set.locks.map(_ => List<TaskId>()) }
}

pub fn is_user(task: Task, lock: Str) -> Bool {
  task.steps.any(step => step is :hold(name, _) and name == lock)
}

pub fn Model.requested_by(self, task: TaskId) -> LockId? {
  @lines.find_where(line => line.has(task))
}

fn Model.priority(self, id: TaskId) -> Int {
  task = @set.tasks[id]
  lock = @requested_by(id) else return task.priority
  var ceiling = task.priority
  for other in @set.tasks {
    if other.core == task.core and is_user(other, @set.locks[lock]) {
      ceiling = max(ceiling, other.priority)
    }
  }

  ceiling
}

// A task that has raised its priority isn't preempted by one that only equals it.
pub fn Model.owner(self, core: CoreId) -> TaskId? {
  var ready = List<TaskId>()
  for id, task in @set.tasks {
    if task.core == core and @ready[id] { ready.push(id) }
  }

  try ready.max_by(id => (@priority(id), @requested_by(id) is not none))
}

// Returns the cores on which a lock's holder could run.
pub fn Model.helpers(self, lock: LockId) -> List<CoreId> {
  @lines[lock].filter(id => @owner(@set.tasks[id].core) == id).map(id => @set.tasks[id].core)
}

// Expects the scheduler to agree with the model, and returns where each lock's holder is running.
// The spec leaves open which waiter lends its core, so any of them will do.
pub fn Model.check(self, scheduler: Scheduler) -> List<CoreId?> {
  var hosts = List<CoreId?>()
  for lock, line in @lines {
    expect scheduler.holder(lock) == line.first()
    helpers = @helpers(lock)
    running = helpers.filter(core => scheduler.activity(core) is :holding(_, _) | :lending(_, _, _))
    expect running.size == min(helpers.size, 1)
    hosts.push(running.first())
  }

  for core in 0..@set.core_count { expect scheduler.activity(core) == @activity(core, hosts) }
  hosts
}

// A holder that can stay where it was running does, and any other runs at home if it can.
pub fn Model.check_moves(self, old_lines: [List<TaskId>], old_hosts: [CoreId?], hosts: [CoreId?]) {
  for lock, line in @lines {
    holder = line.first() else continue
    helpers = @helpers(lock)
    home = @set.tasks[holder].core
    if old_lines[lock].first() == holder and old_hosts[lock] is some(core) and helpers.has(core) {
      expect hosts[lock] == core
    } else if helpers.has(home) {
      expect hosts[lock] == home
    }
  }
}

pub fn Model.activity(self, core: CoreId, hosts: [CoreId?]) -> Activity {
  task = @owner(core) else return :idle
  lock = @requested_by(task) else return :running(task)
  holder = @lines[lock][0]
  if hosts[lock] == core {
    if holder == task { :holding(task, lock) } else { :lending(task, lock, holder) }
  } else {
    if holder == task { :reserved(task, lock) } else { :spinning(task, lock) }
  }
}

pub fn move_cost(set: TaskSet, task: Task) -> Int { task.move_cost else set.move_cost }
