// A scheduler's other claims only cover calls that return. This says which calls do.

part of scheduler

pub type Call =
  | activity(CoreId)
  | holder(LockId)
  | next_changed
  | wake(TaskId)
  | sleep(TaskId)
  | request(TaskId, LockId)
  | release(LockId)
  | prefer_home(LockId)
  | set_ready(TaskId, Bool)

spec fn Scheduler.allows(self, call: Call) -> Bool {
  set = @set
  match call {
    :activity(core) => core < set.core_count
    :holder(lock) | :prefer_home(lock) => lock < set.locks.size
    :next_changed => true
    :wake(task) => task < set.tasks.size
    :sleep(task) => task < set.tasks.size and @is_ready(task) and not @has_request(task)
    :set_ready(task, _) => task < set.tasks.size and not @has_request(task)
    :request(task, lock) => task < set.tasks.size
      and set.is_user(task, lock)
      and @activity(set.tasks[task].core) == :running(task)
    :release(lock) => any core in 0..set.core_count {
      running_with(@activity(core), lock) is not none
    }
  }
}

// Nothing calls this. It's here for its claims.
pub fn make_valid_call(edit scheduler: Scheduler, call: Call) {
  proved require scheduler.allows(call)
  claim never panics
  claim terminates

  proof offers_have_room(scheduler)
  match call {
    :activity(core) => _ = scheduler.activity(core)
    :holder(lock) => _ = scheduler.holder(lock)
    :next_changed => _ = scheduler.next_changed()
    :wake(task) => scheduler.wake(task)
    :sleep(task) => scheduler.sleep(task)
    :request(task, lock) => scheduler.request(task, lock)
    :release(lock) => scheduler.release(lock)
    :prefer_home(lock) => prefer_home(edit scheduler, lock)
    :set_ready(task, is_ready) => set_ready(edit scheduler, task, is_ready)
  }
}

proof fn offers_have_room(scheduler: Scheduler) {
  claim every id, lock in scheduler.locks {
    every core in 0..scheduler.cores.size {
      scheduler.cores[core].offered_to == id or lock.offer_count < lock.offers.size
    }
  }

  prove every id in 0..scheduler.locks.size, core in 0..scheduler.cores.size {
    if scheduler.cores[core].offered_to != id {
      scheduler.locks[id].offer_count < scheduler.cores.size
    }
  } by {
    lock = scheduler.locks[id]
    pigeonhole_in_range(
      lock.offers[..lock.offer_count] + [core],
      offer => offer,
      0,
      scheduler.cores.size,
    )
  }
}
