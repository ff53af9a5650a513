// One lock: who is in line for it, and which core its holder runs on.
//
// A core is *offered* to a lock while the task that it would run is waiting for that lock or holds
// it. The holder runs on one of the offered cores, its *host*.

import ../task_set { CoreId }
import ./core_set { CoreSet }
import ./queue { Queue, Ticket }

// The task at the front of the queue is the holder.
pub type Lock {
  pub readonly queue: Queue,
  pub readonly offers: CoreSet,
  pub readonly host: CoreId?,
}
  // The holder only runs on an offered core, and it's only stopped if there is none.
  claim if @host is some(core) {
    @offers.has(core)
  } else {
    every other: CoreId { not @offers.has(other) }
  }

// Ceilings keep each core to one request at a time, so the queue needs a place for each core.
pub fn Lock.new(cores: Size) -> Lock {
  claim result.queue.size == 0 and result.host is none

  Lock { queue: Queue.new(cores), offers: CoreSet.new(cores), host: none }
}

pub fn Lock.holder(self) -> Ticket? {
  if @queue.size == 0 { none } else { @queue.at(0) }
}

// Puts a task at the back of the queue.
pub fn Lock.join(edit self, ticket: Ticket) {
  claim @queue.size == old @queue.size + 1 and @queue.at(old @queue.size) == ticket
  claim every place in 0..old @queue.size { @queue.at(place) == (old @queue).at(place) }

  @queue.push(ticket)
}

// Hands the lock to the next in line.
pub fn Lock.leave(edit self) {
  claim @queue.size == old @queue.size - 1
  claim every place in 0..@queue.size { @queue.at(place) == (old @queue).at(place + 1) }

  @queue.drop_first()
  @host = choose_host(@queue, @offers)
}

// A holder that's already running stays where it is, even if this core is its own.
pub fn Lock.offer(edit self, core: CoreId) {
  claim @queue == old @queue
  claim every other: CoreId {
    @offers.has(other) == (other == core or (old @offers).has(other))
  }

  @offers.add(core)
  if @host is none { @host = core }
}

// The holder moves at once if it was running there.
pub fn Lock.withdraw(edit self, core: CoreId) {
  claim @queue == old @queue
  claim every other: CoreId {
    @offers.has(other) == (other != core and (old @offers).has(other))
  }

  @offers.remove(core)
  if @host == core { @host = choose_host(@queue, @offers) }
}

// Moves the holder to its own core, if that's offered.
pub fn Lock.prefer_home(edit self) {
  claim @queue == old @queue and @offers == old @offers

  if @holder() is some(ticket) and @offers.has(ticket.home) { @host = ticket.home }
}

// The holder's own core comes first, so that it never borrows one without need.
fn choose_host(queue: Queue, offers: CoreSet) -> CoreId? {
  if queue.size > 0 and offers.has(queue.at(0).home) { queue.at(0).home } else { offers.pick() }
}
