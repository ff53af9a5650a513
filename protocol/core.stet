// One fixed-priority core, whose tasks raise their priority to a lock's ceiling while they wait for
// it or hold it. Tasks are known by rank here, so a smaller number is more urgent.

import ../task_set { LockId, Rank }
import ./bitmap { Bitmap }

pub data Request { rank: Rank, lock: LockId, ceiling: Rank }

// The task that a core belongs to for now. A request keeps its core even while its task runs on
// another, so that no less urgent task can start there and block the core's tasks a second time.
pub type Owner = nobody | task(Rank) | request(Request)

// A task can only make a request after preempting those that already have one, so requests pile up
// with the most urgent ceiling on top. The pile is linked both ways, because a task that finishes
// on a borrowed core leaves from wherever it is.
type Link { request: Request? = none, above: Rank? = none, below: Rank? = none }

pub type Core { pub readonly ceilings: List<Rank?>, ready: Bitmap, pile: List<Link>, top: Request? }
  claim has_its_ceiling(@top, @ceilings)
  claim every link in @pile { has_its_ceiling(link.request, @ceilings) }

spec fn has_its_ceiling(entry: Request?, ceilings: [Rank?]) -> Bool {
  if entry is some(request) {
    request.lock < ceilings.size and ceilings[request.lock] == request.ceiling
  } else {
    true
  }
}

pub fn Core.new(tasks: Size, take ceilings: List<Rank?>) -> Core {
  Core { ceilings, ready: Bitmap.new(tasks), pile: List.filled(tasks, Link {}), top: none }
}

pub fn Core.owner(self) -> Owner {
  most_urgent = @ready.least else return :nobody
  if @top is some(request) and request.ceiling <= most_urgent { return :request(request) }
  :task(most_urgent)
}

// Returns the lock whose holder may run here.
pub fn Core.offered_to(self) -> LockId? {
  if @owner() is :request(request) { request.lock } else { none }
}

pub fn Core.is_ready(self, rank: Rank) -> Bool { @ready.has(rank) }

pub fn Core.requested_by(self, rank: Rank) -> LockId? { @pile[rank].request?.lock }

pub fn Core.wake(edit self, rank: Rank) { @ready.add(rank) }

pub fn Core.sleep(edit self, rank: Rank) {
  require @is_ready(rank), @requested_by(rank) is none

  @ready.remove(rank)
}

// Raises the running task's priority to the lock's ceiling.
pub fn Core.raise(edit self, rank: Rank, lock: LockId) {
  require @owner() == :task(rank)

  ceiling = @ceilings[lock] else panic("no task on this core was declared to use that lock")
  if rank < ceiling {
    panic("the task is above the lock's ceiling, so it wasn't declared to use it")
  }

  request = Request { rank, lock, ceiling }
  below = @top?.rank
  if below is some(other) { @pile[other].above = rank }
  @pile[rank] = Link { request, below }
  @top = request
}

// Gives a task its own priority back.
pub fn Core.lower(edit self, rank: Rank) {
  require @requested_by(rank) is not none

  Link { above, below, .. } = replace(edit @pile[rank], Link {})
  if below is some(other) { @pile[other].above = above }
  if above is some(other) {
    @pile[other].below = below
  } else {
    @top = if below is some(other) { @pile[other].request } else { none }
  }
}
