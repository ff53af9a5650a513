// The locking protocol. It has no clock: its caller says what the tasks do, and it says what each
// core should run.
//
// A core is *offered* to a lock while the task that it would run is waiting for that lock or holds
// it. The holder runs on one of the offered cores, its *host*.
//
// Handoffs have to take constant time, so after `new`, nothing here may loop or call code that
// does. The one exception is `sleep`, which searches for its core's next ready task.
// test/constant-time.sh counts their work.

part invariants, valid_calls

import ../task_set { CoreId, LockId, Span, Task, TaskId, TaskSet, ceilings_are_first_users }
import ./bitmap { Bitmap }

// What a core is doing. The task always belongs to that core.
pub type Activity =
  | idle
  | running(TaskId)                  // It has no request.
  | holding(TaskId, LockId)          // It runs here with the lock.
  | spinning(TaskId, LockId)         // It waits, and the holder is running on another core.
  | lending(TaskId, LockId, TaskId)  // It waits, and the holder, which comes last, runs here.
  | reserved(TaskId, LockId)         // It runs with the lock on a borrowed core.

// The number of a task, a core or a lock, or `nil`, which is past the end of any list. It's quicker
// to store than an optional, and one comparison both tests it and checks it as an index.
type Link = Size

const nil = 1 << 56

// A task's position among all the tasks. Each core's are together, from the most urgent to the
// least, and are followed by one more position, which is always ready and stands for idling.
type Position = Size

type TaskState {
  core: CoreId,
  position: Position,

  // The rest describes its request, while it has one.
  lock: Link = nil,
  ceiling: Position = 0,
  next_in_line: Link = nil,

  // A task can only make a request after preempting those that already have one, so a core's
  // requests pile up with the most urgent ceiling on top. The pile is linked both ways, because a
  // task that finishes on a borrowed core leaves from wherever it is.
  above: Link = nil,
  below: Link = nil,
}

// A request keeps its core even while its task runs on another, so that no less urgent task can
// start there and block the core's tasks a second time.
type Core {
  ceiling_row: Size,       // Where its ceilings start.
  most_urgent: Position,   // Of those that are ready.
  ready_task: Link = nil,  // The task at that position.
  top: Link = nil,         // The task whose request is on top of the pile.
  offered_to: Link = nil,  // That request's lock, unless a ready task is above its ceiling.
  place: Size = 0,         // Where the core is in that lock's offers.
  is_changed: Bool = false,
  next_changed: Link = nil,
  positions: ProofOnly<Span>,  // Those of its tasks.
}

// The line runs from `holder` to `last`, and the first `offer_count` of `offers` are in use.
type Lock {
  holder: Link = nil,
  last: Link = nil,
  host: Link = nil,
  offer_count: Size = 0,
  offers: List<CoreId>,
  users: Bitmap,  // The tasks that have it in their steps.
  line: ProofOnly<List<TaskId>> = proof_only([]),
}

// A stack of the cores whose activity may have changed.
type Changed { top: Link = nil, cores: ProofOnly<List<CoreId>> = proof_only([]) }

pub type Scheduler {
  tasks: List<TaskState>,
  cores: List<Core>,
  locks: List<Lock>,
  task_at: List<Link>,  // By position.
  ready: Bitmap,        // By position.
  changed: Changed = Changed {},

  // These are by core and then by lock. If a core doesn't use a lock, its ceiling is nil.
  ceilings: List<Position>,

  set: ProofOnly<TaskSet>,  // The one that it was made from.
}
  // Its tables stand for the set's tasks, priorities, ceilings and users.
  claim @tasks.size == @set.tasks.size,
    @cores.size == @set.core_count,
    @locks.size == @set.locks.size
  claim is_in_priority_order(@tasks, @set.tasks)
  claim every core in @cores { has_its_ceilings(core, @ceilings, @task_at, @set) }
  claim every id, lock in @locks { has_users_of(@set, id, lock.users, @set.tasks.size) }
  claim every method { identical(@set, old @set) }

  // Each lock knows exactly which cores its holder could run on.
  claim every id, lock in @locks { lists_only_offers(lock, id, @cores) }
  claim every id, core in @cores { is_listed_if_offered(core, id, @locks) }

  // The holder only runs on an offered core, and it's only stopped if there is none.
  claim every id, lock in @locks {
    if lock.host == nil {
      lock.offer_count == 0
    } else {
      lock.host < @cores.size and @cores[lock.host].offered_to == id
    }
  }

  // A lock's links follow its line, which has just the tasks that have requested it.
  claim every id, lock in @locks { follows_its_line(lock, id, @tasks) }
  claim every id, task in @tasks {
    task.lock == nil or (task.lock < @locks.size and @locks[task.lock].line.has(id))
  }

  // A core is offered for the request on top of its pile, unless that's preempted.
  claim every id, task in @tasks {
    task.lock == nil or is_in_its_pile(task, id, @tasks, @cores, @ceilings)
  }
  claim every id, core in @cores { knows_its_top(core, id, @tasks) }
  claim every task in @tasks {
    task.lock == nil or is_piled_in_order(task, @tasks, @cores, @ready)
  }

  // Each core has its own tasks' positions, and knows the most urgent one that's ready.
  claim every id, core in @cores { has_its_tasks(core, id, @tasks, @task_at) }
  claim every core in @cores { knows_what_is_ready(core, @task_at, @ready) }
  claim every id, task in @tasks { is_on_its_core(task, id, @cores, @task_at, @ready) }

  // A core whose activity changes is listed, until `next_changed` returns it.
  claim is_stack_of_changed(@changed, @cores)
  claim every method except [next_changed] { @lists_changes_since(old self) }

  // A holder only leaves a core that it's preempted on, and then goes home if it can.
  claim every method { @moves_no_holder_needlessly_since(old self) }
  claim every method { @starts_no_needless_loan_since(old self) }

  // Only a request or a release changes a line, and only `wake` and `sleep` change who is ready.
  claim every method except [request, release] { @has_lines_of(old self) }
  claim every method except [wake, sleep] { @has_ready_tasks_of(old self) }

// Every task starts asleep. This is the only call that allocates.
pub fn Scheduler.new(set: TaskSet) -> Scheduler {
  claim identical(result.set, set)
  claim every core in 0..set.core_count { result.activity(core) == :idle }
  claim every lock in 0..result.locks.size { result.line(lock).is_empty() }
  claim every task in 0..result.tasks.size { not result.is_ready(task) }

  positions = set.tasks.size + set.core_count
  var tasks = List.filled(set.tasks.size, TaskState { core: 0, position: nil })
  var cores = List<Core>(), task_at = List<Link>(), ready = Bitmap.new(positions)
  cores.reserve(set.core_count)
  task_at.reserve(positions)
  for core in 0..set.core_count {
    invariant cores.size == core and is_asleep(tasks, task_at, ready, cores)
    invariant task_at.size == set.tasks_before(core) + core and is_laid_out_as(set, cores, task_at)

    first = task_at.size
    for rank, task in set.tasks_on(core) {
      invariant is_laid_out_as(set, cores, task_at)
      invariant task_at.size == first + rank
        and every done in 0..rank { task_at[first + done] == set.tasks_on(core)[done] }
      invariant is_asleep(tasks, task_at, ready, cores)
      invariant every other in tasks {
        other.position == nil
          or other.core < core
          or (other.core == core and other.position >= first)
      }

      invariant every at in first..task_at.size {
        task_at[at] < tasks.size
          and tasks[task_at[at]].core == core
          and tasks[task_at[at]].position == at
      }

      if tasks[task].position != nil { panic("a set lists each task once") }
      tasks[task] = TaskState { core, position: task_at.size }
      task_at.push(task)
    }

    idle = task_at.size
    task_at.push(nil)
    ready.add(idle)
    cores.push(Core {
      ceiling_row: core * set.locks.size,
      most_urgent: idle,
      positions: proof_only(Span { start: first, end: idle }),
    })
  }

  // Ceilings keep each core to one request for a lock at a time.
  var locks = List<Lock>()
  locks.reserve(set.locks.size)
  for users in take users_of(set) {
    locks.push(Lock { users, offers: List.filled(set.core_count, 0) })
  }

  ceilings = ceilings_of(set)
  proof layout_follows_set(set, tasks, cores, task_at, ceilings)
  Scheduler { ceilings, tasks, cores, locks, task_at, ready, set: proof_only(set) }
}

fn users_of(set: TaskSet) -> List<Bitmap> {
  claim result.size == set.locks.size
  claim every lock, users in result { has_users_of(set, lock, users, set.tasks.size) }

  var users = List.filled_by(set.locks.size, _ => Bitmap.new(set.tasks.size))
  for task in 0..set.tasks.size {
    // Each lock has its users among the earlier tasks.
    invariant every lock in 0..users.size { has_users_of(set, lock, users[lock], task) }

    Span { start, end } = set.use_spans[task]
    for at in start..end {
      invariant every lock in 0..users.size, id: TaskId {
        users[lock].has(id)
          == if id == task {
            any done in start..at { set.uses[done].lock == lock }
          } else {
            id < task and set.is_user(id, lock)
          }
      }

      users[set.uses[at].lock].add(task)
    }
  }

  users
}

fn ceilings_of(set: TaskSet) -> List<Position> {
  claim result.size == set.core_count * set.locks.size
  claim every core in 0..set.core_count { is_row_of(set, core, result, set.tasks_on(core).size) }

  var ceilings = List<Position>.filled(set.core_count * set.locks.size, nil), first = 0
  for core in 0..set.core_count {
    spec row = core * set.locks.size

    invariant first == set.tasks_before(core) + core
    invariant every at in row..ceilings.size { ceilings[at] == nil }

    spec before = ceilings
    proof ceilings_are_first_users(set, core)
    for rank, task in set.tasks_on(core) {
      invariant is_row_of(set, core, ceilings, rank)
      invariant every at in 0..ceilings.size {
        row <= at < row + set.locks.size or ceilings[at] == before[at]
      }

      for done, use in set.uses_of(task) {
        invariant is_row_of(set, core, ceilings, rank)

        invariant every at in set.use_spans[task].start..set.use_spans[task].start + done {
          ceilings[row + set.uses[at].lock] != nil
        }

        ceilings[core * set.locks.size + use.lock] = first + use.ceiling
      }
    }

    first += set.tasks_on(core).size + 1
  }

  ceilings
}

pub inline fn Scheduler.activity(self, core: CoreId) -> Activity {
  require core < @cores.size
  claim never panics
  claim never allocates

  // A lock's one host runs the task at the front of its line, and no other core runs with the lock.
  claim every id, lock in @locks {
    if lock.host == core {
      running_with(result, id) is some(task) and @holder(id) == task
    } else {
      running_with(result, id) is none
    }
  }

  // Nobody spins behind a holder that has stopped.
  claim if result is :spinning(_, lock) | :reserved(_, lock) { @locks[lock].host < @cores.size }

  // A core is only lent, spun on or kept if none of its ready tasks is above the lock's ceiling.
  claim every id, task in @set.tasks {
    if task.core == core and @is_ready(id) { respects_ready_task(@set, id, result) }
  }

  // The core belongs to one of its own ready tasks, which is above all other requests' ceilings.
  claim @is_rightful(core, result)

  Core { ready_task, top, offered_to: lock, .. } = @cores[core]

  // Without these steps, the last two claims take too long a search for a caller's release.
  spec owner = if lock >= @locks.size { ready_task } else { top }
  proof ceilings_follow_positions(self)
  prove if owner != nil { @is_above_other_requests(owner) } by {
    is_above_requests_by_position(self, owner)
  }

  if lock >= @locks.size {
    return if ready_task == nil { :idle } else { :running(ready_task) }
  }

  holder = @locks[lock].holder
  if @locks[lock].host == core {
    if holder == top { :holding(top, lock) } else { :lending(top, lock, holder) }
  } else {
    if holder == top { :reserved(top, lock) } else { :spinning(top, lock) }
  }
}

// A task that has no request, as after a release, runs on its own core and at its own priority.
pub proof fn runs_at_home(scheduler: Scheduler, task: TaskId, core: CoreId) {
  require task < scheduler.tasks.size, core < scheduler.cores.size, not scheduler.has_request(task)
  claim every lock in 0..scheduler.locks.size {
    running_with(scheduler.activity(core), lock) != task
  }

  claim (scheduler.activity(core) == :running(task))
    == (core == scheduler.set.tasks[task].core and scheduler.outranks_all(task))
}

// The bounds rest on this: a line has at most one request from each core.
pub proof fn has_one_request_from_each_core(scheduler: Scheduler, lock: LockId) {
  spec line = scheduler.line(lock)

  require lock < scheduler.locks.size

  claim every place in 0..line.size, ahead in 0..place {
    scheduler.set.tasks[line[ahead]].core != scheduler.set.tasks[line[place]].core
  }
}

pub fn Scheduler.holder(self, lock: LockId) -> TaskId? {
  require lock < @locks.size
  claim never panics
  claim never allocates
  claim result == @line(lock).first()

  if @locks[lock].holder == nil { none } else { @locks[lock].holder }
}

// Returns and forgets a core whose activity may have changed, as a kernel would to decide which
// cores to interrupt.
pub inline fn Scheduler.next_changed(edit self) -> CoreId? {
  claim never allocates
  claim if result is some(id) {
    id < @cores.size and (old self).is_listed(id)
  } else {
    @lists_nothing()
  }

  claim every id in 0..@cores.size {
    @is_listed(id) == (id != result and (old self).is_listed(id))
      and @activity(id) == (old self).activity(id)
  }

  core = @changed.top
  if core >= @cores.size { return none }
  @cores[core].is_changed = false
  @changed.top = @cores[core].next_changed
  @changed.cores = proof_only(@changed.cores[..@changed.cores.size - 1])
  core
}

// Makes a task ready, if it isn't already. Should it preempt a holder, that moves to a waiter's
// core.
pub inline fn Scheduler.wake(edit self, task: TaskId) {
  claim never allocates
  claim every id in 0..@tasks.size { @is_ready(id) == (id == task or (old self).is_ready(id)) }

  TaskState { core: home, position, .. } = @tasks[task]
  @ready.add(position)
  edit core = @cores[home]
  core.mark(home, edit @changed)
  if position >= core.most_urgent { return }
  core.most_urgent = position
  core.ready_task = task
  if core.offered_to == nil or position >= @tasks[core.top].ceiling { return }

  id = core.offered_to
  edit lock = @locks[id]
  lock.withdraw(edit @cores, home)
  if lock.host == home { lock.choose_host(id, @tasks, @cores) }
  lock.mark_host(edit @cores, edit @changed)
}

// Ends a task's job. The task has to be ready, and mustn't be waiting for a lock or holding one.
pub inline fn Scheduler.sleep(edit self, task: TaskId) {
  require @ready.has(@tasks[task].position), @tasks[task].lock == nil
  claim never allocates
  claim every id in 0..@tasks.size { @is_ready(id) == (id != task and (old self).is_ready(id)) }

  TaskState { core: home, position, .. } = @tasks[task]
  @ready.remove(position)
  edit core = @cores[home]
  core.mark(home, edit @changed)
  if position != core.most_urgent { return }
  core.most_urgent = @ready.first_from(position) else panic("a core can always idle")
  core.ready_task = @task_at[core.most_urgent]
  if core.top == nil or core.offered_to != nil { return }

  TaskState { lock, ceiling, .. } = @tasks[core.top]
  if ceiling <= core.most_urgent { @locks[lock].offer(lock, edit core, home) }
}

// Puts a task in line for a lock. The lock has to be in the task's own steps, since the bounds
// allow for no others, and its core's activity has to be `running(task)`.
pub inline fn Scheduler.request(edit self, task: TaskId, lock: LockId) {
  claim never allocates
  claim @set.is_user(task, lock)
  claim @line(lock) == (old self).line(lock) + [task]
  claim every id in 0..@locks.size { id == lock or @line(id) == (old self).line(id) }
  claim every core in 0..@cores.size {
    @activity(core) == (old self).activity(core) or (old self).activity(core) == :running(task)
  }

  claim every core in 0..@cores.size {
    if @lends_needlessly(core) { (old self).lends_needlessly(core) }
  }

  edit wanted = @locks[lock]
  edit state = @tasks[task]
  home = state.core
  edit core = @cores[home]
  if core.most_urgent != state.position or core.offered_to != nil or state.lock != nil {
    panic("the task isn't running")
  }

  if not wanted.users.has(task) { panic("the lock isn't in the task's steps") }

  // A lock's user is never above its ceiling.
  prove @ceilings[core.ceiling_row + lock] <= state.position

  below = replace(edit core.top, task)
  state.lock = lock
  state.ceiling = @ceilings[core.ceiling_row + lock]
  state.next_in_line = nil
  state.above = nil
  state.below = below
  if below < @tasks.size { @tasks[below].above = task }

  if wanted.holder == nil { wanted.holder = task } else { @tasks[wanted.last].next_in_line = task }
  wanted.last = task
  wanted.line = proof_only(wanted.line + [task])
  wanted.offer(lock, edit core, home)
  core.mark(home, edit @changed)
}

// Passes a lock to the next in line. Its holder has to be running, at home or on a borrowed core,
// and goes back to its own core and priority.
pub inline fn Scheduler.release(edit self, lock: LockId) {
  require @locks[lock].host != nil
  claim never allocates
  claim @line(lock) == (old self).line(lock)[1..]
  claim every id in 0..@locks.size { id == lock or @line(id) == (old self).line(id) }
  claim not @has_request((old self).line(lock)[0])

  // A holder that has nobody behind it can only be running at home.
  prove if @line(lock).size == 1 {
    every id, other in @cores {
      (other.offered_to == lock) == (id == @tasks[@line(lock)[0]].core)
    }
  }

  edit released = @locks[lock]
  edit state = @tasks[released.holder]
  TaskState { core: home, above, below, .. } = state
  released.holder = state.next_in_line
  released.line = proof_only(released.line[1..])
  state.lock = nil

  // The task is above the ceilings of the requests below its own, so none of those gets the core.
  edit core = @cores[home]
  core.mark(home, edit @changed)
  if below < @tasks.size { @tasks[below].above = above }
  if above < @tasks.size { @tasks[above].below = below } else { core.top = below }
  prove every id, task in @tasks {
    task.lock == nil or is_in_its_pile(task, id, @tasks, @cores, @ceilings)
  }

  if released.holder == nil {
    (core.offered_to, released.offer_count, released.host) = (nil, 0, nil)
    return
  }

  if core.offered_to == lock { released.withdraw(edit @cores, home) }
  if released.offer_count == 0 {
    released.host = nil
    return
  }

  if released.host == home { released.host = released.last_offer() }
  released.mark_host(edit @cores, edit @changed)
  released.choose_host(lock, @tasks, @cores)
  released.mark_host(edit @cores, edit @changed)
}

// Moves a lock's holder to its own core, if it can run there. The simulation uses this to take back
// a loan that hasn't begun. It isn't a method, so that the package's users don't get it.
pub fn prefer_home(edit scheduler: Scheduler, lock: LockId) {
  claim never allocates
  claim scheduler.lists_changes_since(old scheduler)
  claim scheduler.has_lines_of(old scheduler), scheduler.has_ready_tasks_of(old scheduler)
  claim every core in 0..scheduler.cores.size {
    if scheduler.lends_needlessly(core) {
      (old scheduler).lends_needlessly(core)
        and scheduler.activity(core) == (old scheduler).activity(core)
        and running_with(scheduler.activity(core), lock) is none
    }
  }

  edit held = scheduler.locks[lock]
  if held.host == nil { return }
  home = scheduler.tasks[held.holder].core

  // The caller is draining `changed`, and would never finish if a core that's still lent came back.
  if held.host == home or scheduler.cores[home].offered_to != lock { return }
  held.mark_host(edit scheduler.cores, edit scheduler.changed)
  held.host = home
  held.mark_host(edit scheduler.cores, edit scheduler.changed)
}

// Wakes a task or puts it to sleep, whichever it is now. The simulation uses this after a leap.
pub fn set_ready(edit scheduler: Scheduler, task: TaskId, is_ready: Bool) {
  claim scheduler.has_lines_of(old scheduler), scheduler.lists_changes_since(old scheduler)
  claim every id in 0..scheduler.tasks.size {
    scheduler.is_ready(id) == if id == task { is_ready } else { (old scheduler).is_ready(id) }
  }

  if is_ready {
    scheduler.wake(task)
  } else if scheduler.ready.has(scheduler.tasks[task].position) {
    scheduler.sleep(task)
  }
}

// Puts a core on the stack of changed ones, unless it's there already.
inline fn Core.mark(edit self, id: CoreId, edit changed: Changed) {
  if @is_changed { return }
  @is_changed = true
  @next_changed = replace(edit changed.top, id)
  changed.cores = proof_only(changed.cores + [id])
}

inline fn Lock.mark_host(self, edit cores: [Core], edit changed: Changed) {
  if @host < cores.size { cores[@host].mark(@host, edit changed) }
}

// A holder that's already running stays where it is, even if this core is its own.
inline fn Lock.offer(edit self, id: LockId, edit core: Core, core_id: CoreId) {
  core.offered_to = id
  core.place = @offer_count
  @offers[@offer_count] = core_id
  @offer_count += 1
  if @host == nil { @host = core_id }
}

// Takes a core's offer back. If that was the host, the caller has to choose another.
inline fn Lock.withdraw(edit self, edit cores: [Core], core: CoreId) {
  place = cores[core].place
  cores[core].offered_to = nil
  last = @last_offer()
  @offers[place] = last
  cores[last].place = place
  @offer_count -= 1
}

inline fn Lock.last_offer(self) -> CoreId { @offers[@offer_count - 1] }

// The holder's own core comes first, so that it never borrows one without need.
inline fn Lock.choose_host(edit self, id: LockId, tasks: [TaskState], cores: [Core]) {
  if @offer_count == 0 {
    @host = nil
    return
  }

  home = tasks[@holder].core
  @host = if cores[home].offered_to == id { home } else { @last_offer() }
}
