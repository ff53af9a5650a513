// The scheduler, written plainly. Unlike the model, it also settles what the spec leaves open:
// which waiter lends its core, and the order in which changed cores are listed.

import lendlock { Activity, CoreId, LockId, TaskId, TaskSet }
import ./model { Model }

pub data PlainScheduler {
  model: Model,
  offers: List<List<CoreId>>,  // The cores on which each lock's holder could run.
  hosts: List<CoreId?>,
  changed: List<CoreId> = [],
}

pub fn PlainScheduler.new(set: TaskSet) -> PlainScheduler {
  PlainScheduler {
    model: Model.new(set),
    offers: List.filled(set.locks.size, List<CoreId>()),
    hosts: List.filled(set.locks.size, none),
  }
}

pub fn PlainScheduler.activity(self, core: CoreId) -> Activity { @model.activity(core, @hosts) }

pub fn PlainScheduler.wake(edit self, task: TaskId) {
  @model.ready[task] = true
  @update_offer(task)
}

pub fn PlainScheduler.sleep(edit self, task: TaskId) {
  @model.ready[task] = false
  @update_offer(task)
}

pub fn PlainScheduler.request(edit self, task: TaskId, lock: LockId) {
  @model.lines[lock].push(task)
  @update_offer(task)
}

pub fn PlainScheduler.release(edit self, lock: LockId) {
  holder = @model.lines[lock][0]
  home = @model.set.tasks[holder].core
  @changed.push_unique(home)
  @withdraw(lock, home)
  @mark_host(lock)
  _ = @model.lines[lock].remove(0)
  @choose_host(lock)
}

pub fn PlainScheduler.prefer_home(edit self, lock: LockId) {
  if @offered_home(lock) is some(home) and @hosts[lock] != home {
    @mark_host(lock)
    @choose_host(lock)
  }
}

fn PlainScheduler.update_offer(edit self, task: TaskId) {
  core = @model.set.tasks[task].core
  @changed.push_unique(core)
  wanted = if @model.owner(core) is some(owner) { @model.requested_by(owner) } else { none }
  for lock in 0..@hosts.size {
    if wanted == lock {
      @offers[lock].push_unique(core)
      if @hosts[lock] is none { @hosts[lock] = core }
    } else {
      @withdraw(lock, core)
    }
  }
}

fn PlainScheduler.withdraw(edit self, lock: LockId, core: CoreId) {
  place = @offers[lock].find(core) else return
  _ = @offers[lock].swap_remove(place)
  if @hosts[lock] == core { @choose_host(lock) }
  @mark_host(lock)
}

fn PlainScheduler.choose_host(edit self, lock: LockId) {
  @hosts[lock] = @offered_home(lock) else @offers[lock].last()
  @mark_host(lock)
}

fn PlainScheduler.offered_home(self, lock: LockId) -> CoreId? {
  home = @model.set.tasks[try @model.lines[lock].first()].core
  if @offers[lock].has(home) { home } else { none }
}

fn PlainScheduler.mark_host(edit self, lock: LockId) {
  if @hosts[lock] is some(core) { @changed.push_unique(core) }
}
