// The locking protocol. It has no clock: its caller says what the tasks do, and it says what each
// core should run.
//
// Handoffs have to take constant time, so after `new`, nothing here may loop or call code that
// does. The one exception is `sleep`, which searches for its core's next ready task.

import ../task_set { CoreId, LockId, Rank, TaskId, TaskSet }
import ./core { Core }
import ./core_set { CoreSet }
import ./lock { Lock }
import ./queue { Ticket }

// What a core is doing. The task always belongs to that core.
pub type Activity =
  | idle
  | running(TaskId)                  // It has no request.
  | holding(TaskId, LockId)          // It runs here with the lock.
  | spinning(TaskId, LockId)         // It waits, and the holder is running on another core.
  | lending(TaskId, LockId, TaskId)  // It waits, and the holder, which comes last, runs here.
  | reserved(TaskId, LockId)         // It runs with the lock on a borrowed core.

type Place { core: CoreId, rank: Rank }

pub type Scheduler {
  places: List<Place>,
  by_rank: List<List<TaskId>>,
  cores: List<Core>,
  locks: List<Lock>,
  changed: CoreSet,
}
  // Each lock knows exactly which cores its holder could run on.
  claim every id, lock in @locks {
    every core: CoreId {
      lock.offers.has(core) == (core < @cores.size and @cores[core].offered_to() == id)
    }
  }

// Every task starts asleep. This is the only call that allocates.
pub fn Scheduler.new(set: TaskSet) -> Scheduler {
  by_rank = List.filled_by(set.core_count, core => copy set.tasks_on(core))
  var places = List.filled(set.tasks.size, Place { core: 0, rank: 0 })
  for core, tasks in by_rank {
    for rank, task in tasks { places[task] = Place { core, rank } }
  }

  cores =
    List.filled_by(set.core_count, core => Core.new(by_rank[core].size, set.ceilings_on(core)))
  locks = List.filled_by(set.locks.size, _ => Lock.new(set.core_count))
  Scheduler { places, by_rank, cores, locks, changed: CoreSet.new(set.core_count) }
}

pub fn Scheduler.activity(self, core: CoreId) -> Activity {
  claim never allocates

  // A lock's one host runs the task at the front of its line, and no other core runs with the lock.
  claim every id, lock in @locks {
    if lock.host == core {
      running_with(result, id) is some(task) and @holder(id) == task
    } else {
      running_with(result, id) is none
    }
  }

  // Nobody spins behind a holder that has stopped.
  claim if result is :spinning(_, lock) | :reserved(_, lock) {
    @locks[lock].host is some(host) and host < @cores.size
  }

  // A core is only lent, spun on or kept if none of its ready tasks is above the lock's ceiling.
  claim every rank: Rank {
    if @is_ready(Place { core, rank }) { @respects_ready_task(core, rank, result) }
  }

  match @cores[core].owner() {
    :nobody => :idle
    :task(rank) => :running(@by_rank[core][rank])
    :request(request) => {
      task = @by_rank[core][request.rank]
      holder = @holder(request.lock) else panic("a lock that's requested has a holder")
      match (holder == task, @locks[request.lock].host == core) {
        (true, true) => :holding(task, request.lock)
        (true, false) => :reserved(task, request.lock)
        (false, true) => :lending(task, request.lock, holder)
        (false, false) => :spinning(task, request.lock)
      }
    }
  }
}

pub fn Scheduler.holder(self, lock: LockId) -> TaskId? {
  claim result == @line(lock).first()

  @locks[lock].holder()?.task
}

// Returns and forgets a core whose activity may have changed, as a kernel would to decide which
// cores to interrupt.
pub fn Scheduler.next_changed(edit self) -> CoreId? {
  claim never allocates

  core = try @changed.pick()
  @changed.remove(core)
  core
}

// Makes a task ready, if it isn't already. Should it preempt a holder, that moves to a waiter's
// core.
pub fn Scheduler.wake(edit self, task: TaskId) {
  claim never allocates
  claim every id, lock in @locks { lock.queue == (old @locks)[id].queue }
  claim every place: Place {
    @is_ready(place) == (place == @places[task] or (old self).is_ready(place))
  }

  Place { core, rank } = @places[task]
  before = @cores[core].offered_to()
  @cores[core].wake(rank)
  update_offer(edit @locks, edit @changed, core, before, @cores[core].offered_to())
}

// Ends a task's job. The task has to be ready, and mustn't be waiting for a lock or holding one.
pub fn Scheduler.sleep(edit self, task: TaskId) {
  claim never allocates
  claim every id, lock in @locks { lock.queue == (old @locks)[id].queue }
  claim every place: Place {
    @is_ready(place) == (place != @places[task] and (old self).is_ready(place))
  }

  Place { core, rank } = @places[task]
  before = @cores[core].offered_to()
  @cores[core].sleep(rank)
  update_offer(edit @locks, edit @changed, core, before, @cores[core].offered_to())
}

// Puts a task in line for a lock that's in its steps. Its core's activity has to be
// `running(task)`.
pub fn Scheduler.request(edit self, task: TaskId, lock: LockId) {
  claim never allocates
  claim @line(lock) == (old self).line(lock) + [task]
  claim every id, other in @locks { id == lock or other.queue == (old @locks)[id].queue }
  claim every place: Place { @is_ready(place) == (old self).is_ready(place) }

  Place { core, rank } = @places[task]
  before = @cores[core].offered_to()
  @cores[core].raise(rank, lock)
  @locks[lock].join(Ticket { task, home: core })
  update_offer(edit @locks, edit @changed, core, before, @cores[core].offered_to())
}

// Passes a lock to the next in line. Its holder has to be running, at home or on a borrowed core,
// and goes back to its own core and priority.
pub fn Scheduler.release(edit self, lock: LockId) {
  require @locks[lock].host is not none
  claim never allocates
  claim @line(lock) == (old self).line(lock)[1..]
  claim every id, other in @locks { id == lock or other.queue == (old @locks)[id].queue }
  claim every place: Place { @is_ready(place) == (old self).is_ready(place) }

  holder = @holder(lock) else panic("a lock that has a host has a holder")
  Place { core, rank } = @places[holder]
  before = @cores[core].offered_to()
  @cores[core].lower(rank)
  update_offer(edit @locks, edit @changed, core, before, @cores[core].offered_to())

  mark_host(edit @changed, @locks[lock])
  @locks[lock].leave()
  mark_host(edit @changed, @locks[lock])
}

// Moves a lock's holder to its own core, if it can run there. The simulation uses this to take back
// a loan that hasn't begun. It isn't a method, so that the package's users don't get it.
pub fn prefer_home(edit scheduler: Scheduler, lock: LockId) {
  claim never allocates
  claim every id, each in scheduler.locks { each.queue == (old scheduler.locks)[id].queue }
  claim scheduler.cores == old scheduler.cores

  host = scheduler.locks[lock].host else return
  scheduler.locks[lock].prefer_home()

  // The caller is draining `changed`, and would never finish if a core that's still lent came back.
  if scheduler.locks[lock].host == host { return }
  scheduler.changed.add(host)
  mark_host(edit scheduler.changed, scheduler.locks[lock])
}

// Tells the locks that a core, which was offered to `before`, is now offered to `after`.
fn update_offer(
  edit locks: List<Lock>,
  edit changed: CoreSet,
  core: CoreId,
  before: LockId?,
  after: LockId?,
) {
  changed.add(core)
  if before == after { return }

  if before is some(lock) {
    locks[lock].withdraw(core)
    mark_host(edit changed, locks[lock])
  }

  if after is some(lock) { locks[lock].offer(core) }
}

fn mark_host(edit changed: CoreSet, lock: Lock) {
  if lock.host is some(core) { changed.add(core) }
}

// The claims above are written in these terms, which are never compiled.

// Returns the tasks that have requested a lock and not yet released it, in the order that they
// asked.
spec fn Scheduler.line(self, lock: LockId) -> [TaskId] {
  queue = @locks[lock].queue
  range_list(0, queue.size).map(place => queue.at(place).task)
}

spec fn Scheduler.is_ready(self, place: Place) -> Bool {
  place.core < @cores.size and @cores[place.core].is_ready(place.rank)
}

// Returns the task that a core is running with this lock held, if there is one.
spec fn running_with(activity: Activity, lock: LockId) -> TaskId? {
  match activity {
    :holding(task, held) | :lending(_, held, task) if held == lock => task
    else => none
  }
}

// Says whether a core may do this while one of its tasks is ready.
spec fn Scheduler.respects_ready_task(self, core: CoreId, ready: Rank, activity: Activity) -> Bool {
  match activity {
    :idle => false
    :running(task) =>
      @cores[core].owner() is :task(rank) and rank <= ready and @by_rank[core].get(rank) == task
    :holding(_, lock) | :spinning(_, lock) | :lending(_, lock, _) | :reserved(_, lock) =>
      @cores[core].ceilings.get(lock) is some(some(ceiling)) and ceiling <= ready
  }
}
