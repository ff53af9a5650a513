// The locking protocol. It has no clock: its caller says what the tasks do, and it says what each
// core should run.

import ../task_set { CoreId, LockId, Rank, TaskId, TaskSet }
import ./core { Core }
import ./core_set { CoreSet }
import ./lock { Lock }
import ./queue { Ticket }
import cost

// What a core is doing. The task always belongs to that core.
pub type Activity =
  | idle
  | running(TaskId)  // The task has no request.
  | holding(TaskId, LockId)
  | spinning(TaskId, LockId)         // The task waits, and the holder is running on another core.
  | lending(TaskId, LockId, TaskId)  // The task waits, and the holder, which is last, runs here.
  // The task holds the lock on a borrowed core, and this one waits for it.
  | reserved(TaskId, LockId)

type Place { core: CoreId, rank: Rank }

pub type Scheduler {
  places: List<Place>,
  by_rank: List<List<TaskId>>,
  cores: List<Core>,
  locks: List<Lock>,
  changed: CoreSet,
}

// Every task starts asleep. This is the only call that allocates.
pub fn Scheduler.new(set: TaskSet) -> Scheduler {
  by_rank = List.filled_by(set.core_count, core => copy set.tasks_on(core))
  var places = List.filled(set.tasks.size, Place { core: 0, rank: 0 })
  for core, tasks in by_rank {
    for rank, task in tasks { places[task] = Place { core, rank } }
  }

  cores =
    List.filled_by(set.core_count, core => Core.new(by_rank[core].size, set.ceilings_on(core)))
  locks = List.filled_by(set.locks.size, _ => Lock.new(set.core_count))
  Scheduler { places, by_rank, cores, locks, changed: CoreSet.new(set.core_count) }
}

pub fn Scheduler.activity(self, core: CoreId) -> Activity {
  claim never allocates
  claim cost.steps() <= 100

  match @cores[core].owner() {
    :nobody => :idle
    :task(rank) => :running(@by_rank[core][rank])
    :request(request) => {
      task = @by_rank[core][request.rank]
      holder = @holder(request.lock) else panic("a lock that's requested has a holder")
      match (holder == task, @locks[request.lock].host == core) {
        (true, true) => :holding(task, request.lock)
        (true, false) => :reserved(task, request.lock)
        (false, true) => :lending(task, request.lock, holder)
        (false, false) => :spinning(task, request.lock)
      }
    }
  }
}

pub fn Scheduler.holder(self, lock: LockId) -> TaskId? { @locks[lock].holder()?.task }

// Returns and forgets a core whose activity may have changed, as a kernel would to decide which
// cores to interrupt.
pub fn Scheduler.next_changed(edit self) -> CoreId? {
  claim never allocates
  claim cost.steps() <= 100

  core = try @changed.pick()
  @changed.remove(core)
  core
}

// Makes a task ready, if it isn't already. Should it preempt a holder, that moves to a waiter's
// core.
pub fn Scheduler.wake(edit self, task: TaskId) {
  claim never allocates
  claim cost.steps() <= 100

  Place { core, rank } = @places[task]
  before = @cores[core].offered_to()
  @cores[core].wake(rank)
  update_offer(edit @locks, edit @changed, core, before, @cores[core].offered_to())
}

// Ends a task's job. The task has to be ready, and mustn't be waiting for a lock or holding one.
pub fn Scheduler.sleep(edit self, task: TaskId) {
  claim never allocates

  Place { core, rank } = @places[task]
  before = @cores[core].offered_to()
  @cores[core].sleep(rank)
  update_offer(edit @locks, edit @changed, core, before, @cores[core].offered_to())
}

// Puts a task in line for a lock that's in its steps. Its core's activity has to be
// `running(task)`.
pub fn Scheduler.request(edit self, task: TaskId, lock: LockId) {
  claim never allocates
  claim cost.steps() <= 100

  Place { core, rank } = @places[task]
  before = @cores[core].offered_to()
  @cores[core].raise(rank, lock)
  @locks[lock].join(Ticket { task, home: core })
  update_offer(edit @locks, edit @changed, core, before, @cores[core].offered_to())
}

// Passes a lock to the next in line. Its holder has to be running, at home or on a borrowed core,
// and goes back to its own core and priority.
pub fn Scheduler.release(edit self, lock: LockId) {
  require @locks[lock].host is not none
  claim never allocates
  claim cost.steps() <= 100

  holder = @holder(lock) else panic("a lock that has a host has a holder")
  Place { core, rank } = @places[holder]
  before = @cores[core].offered_to()
  @cores[core].lower(rank)
  update_offer(edit @locks, edit @changed, core, before, @cores[core].offered_to())

  mark_host(edit @changed, @locks[lock])
  @locks[lock].leave()
  mark_host(edit @changed, @locks[lock])
}

// Tells the locks that a core, which was offered to `before`, is now offered to `after`.
fn update_offer(
  edit locks: List<Lock>,
  edit changed: CoreSet,
  core: CoreId,
  before: LockId?,
  after: LockId?,
) {
  changed.add(core)
  if before == after { return }

  if before is some(lock) {
    locks[lock].withdraw(core)
    mark_host(edit changed, locks[lock])
  }

  if after is some(lock) { locks[lock].offer(core) }
}

fn mark_host(edit changed: CoreSet, lock: Lock) {
  if lock.host is some(core) { changed.add(core) }
}
