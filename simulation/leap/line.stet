// A lock's line during a leap, for as long as someone in it might be preempted. It follows the
// protocol as the Scheduler does, and counts the holder's loans as the event loop does.

// Who is in line. That's a seat's number, or `booked` for all the requests that were settled before
// the line formed. A line has only one from each core, so a ticket also stands for its core.
pub type Ticket = Int where it >= booked

pub const nobody = -1
pub const booked = -2

// The leap has met something that it has to leave to the event loop.
pub data Unsettled {}

const room = 8

pub type Line {
  tickets: [Ticket; room] = [nobody; room],  // A ring.
  head: Int where 0 <= it < room = 0,
  pub readonly size: Size = 0,

  // The cores that the holder could run on, in the Scheduler's order.
  offers: [Ticket; room] = [nobody; room],
  offer_count: Size = 0,

  // A leap doesn't take an instant's step ends and arrivals in the same order as the event loop.
  // So if two of them move the offers, the order of the offers is in doubt until there's only one.
  has_moved: Bool = false,
  is_in_doubt: Bool = false,

  pub readonly host: Ticket = nobody,
  ran_on: Ticket = nobody,     // The host in the tick before `since`.
  last_host: Ticket = nobody,  // The last that there was, however long ago.
  pub readonly since: Int = 0,
  pub readonly time_left: Int = 0,  // Of the hold, at `since`.
  pub readonly loans: Int = 0,
  pub readonly borrowed: Int = 0,

  // The tickets, in the order that they joined.
  pub readonly queue: ProofOnly<List<Ticket>> = proof_only([]),
}
  // The ring has the queue.
  claim @size == @queue.size and @size <= room and is_distinct(@queue) and not @queue.has(nobody)
  claim every place in 0..@queue.size { @tickets[(@head + place) % room] == @queue[place] }

  // Only those in line offer their cores, and each only once.
  claim @offer_count <= min(@size, room)
    and is_distinct(@offers[..@offer_count])
    and every place in 0..@offer_count { @queue.has(@offers[place]) }

  // The holder runs on one offered core, and it's only stopped if there is none.
  claim if @offer_count == 0 {
    @host == nobody
  } else {
    @offer_count <= room and @offers[..@offer_count].has(@host)
  }

  claim every ticket: Ticket {
    if @has_offer(ticket) { @queue.has(ticket) and @has_offer(@host) }
  }

  claim is_time(@since)
    and is_time(@time_left)
    and is_time(@time_left + @borrowed)
    and 0 <= @loans <= @borrowed

  claim every method except [form, join, leave] { @queue == old @queue }
  claim every method except [form, offer, withdraw] {
    every ticket: Ticket { @has_offer(ticket) == (old self).has_offer(ticket) }
  }
  claim every method except [form, grant, pass_time] {
    @since == old @since and @time_left == old @time_left and @ran_on == old @ran_on
  }

pub spec fn Line.has_offer(self, ticket: Int) -> Bool {
  opaque

  any place in 0..min(@offer_count, room) { @offers[place] == ticket }
}

spec fn is_time(time: Int) -> Bool { 0 <= time <= i32.max_value() }

spec fn is_distinct(tickets: [Ticket]) -> Bool {
  every place in 0..tickets.size {
    every ahead in 0..place { tickets[ahead] != tickets[place] }
  }
}

// A core goes back in time when its booking is taken back. It's only checked, and not proved, that
// it can't then meet a line or a core that's further on.
pub fn out_of_order() -> never {
  panic("a leap takes each core's and each line's events in order")
}

pub fn Line.new() -> Line { Line {} }

// Starts a line behind the requests that have been booked, the last of which runs from `start` to
// `end`.
pub fn Line.form(edit self, now: Int, start: Int, end: Int) {
  proved require is_time(now), is_time(end)
  claim never panics
  claim @since == now
    and every ticket: Ticket { @has_offer(ticket) == (ticket == booked and end > now) }
  claim if end > now { @queue == [booked] and @time_left == end - now } else { @queue.is_empty() }

  @queue = proof_only([])
  (@size, @offer_count, @host, @since, @has_moved) = (0, 0, nobody, now, false)
  @is_in_doubt = start > now
  if end <= now { return }

  @tickets[@head] = booked
  @size = 1
  @queue = proof_only([booked])
  @offer(booked)
  @grant(end - now)
}

pub inline fn Line.holder(self) -> Ticket {
  claim @queue.is_empty() or result == @queue[0]

  @tickets[@head]
}

pub inline fn Line.is_offered(self, ticket: Ticket) -> Bool {
  claim never panics
  claim result == @has_offer(ticket)

  @offers[..@offer_count].has(ticket)
}

// Returns when the holder will finish if it isn't stopped, or none if it's stopped now.
pub inline fn Line.release_time(self) -> Int? {
  if @host == nobody { none } else { @since + @time_left }
}

// Moves time on. Where the holder ran is only judged here, once its instant's events are all known.
pub inline fn Line.pass_time(edit self, now: Int) {
  proved require is_time(now), @host == nobody or now <= @since + @time_left
  claim never panics except [out_of_order]

  // The hold goes on for as long as anyone in line has a core.
  claim if succeeds {
    @since == now
      and @time_left == old @time_left - if @host == nobody { 0 } else { now - old @since }
  }

  claim (@host == nobody) == (old @host == nobody)
  claim if now == old @since { @host == old @host and @ran_on == old @ran_on }

  // The holder stays where it ran before. Otherwise it only borrows a core if its own isn't free.
  claim if succeeds and now > old @since {
    @ran_on == @host
      and if old @host == old @ran_on {
        @host == old @host
      } else {
        @host == @holder() or not @has_offer(@holder())
      }
  }

  if now == @since { return }
  if now < @since { out_of_order() }

  holder = @holder()
  if @host != nobody {
    if @host != @ran_on and @host != holder { @loans += Int(@review_loan()) }
    @time_left -= now - @since
    if @host != holder { @borrowed += now - @since }
    @last_host = @host
  }

  if @offer_count <= 1 and holder != booked { @is_in_doubt = false }
  @ran_on = @host
  @since = now
  @has_moved = false
}

// Sends the holder home if it can run there. Otherwise this says whether its loan is a new one.
inline fn Line.review_loan(edit self) -> Bool {
  if @is_offered(@holder()) {
    @host = @holder()
    return false
  }

  if @is_in_doubt and @offer_count > 1 { fail Unsettled {} }
  @host != @last_host
}

// Notes a step end or an arrival that's about to change the line.
pub inline fn Line.note_move(edit self) {
  @is_in_doubt |= @has_moved
  @has_moved = true
}

pub inline fn Line.join(edit self, ticket: Ticket) {
  proved require ticket != nobody, not @queue.has(ticket)
  claim never panics
  claim fails == (old @size == room)
  claim if succeeds { @queue == old @queue + [ticket] }

  if @size == room { fail Unsettled {} }
  @tickets[(@head + @size) % room] = ticket
  @size += 1
  @queue = proof_only(@queue + [ticket])
}

// The caller has to withdraw the holder's offer first, and to call `grant` if anyone is left.
pub inline fn Line.leave(edit self) {
  proved require @queue.size > 0, not @has_offer(@queue[0]), @time_left == 0
  claim never panics
  claim @queue == (old @queue)[1..]

  proof has_room_for_offer(self, @queue[0])
  @head = (@head + 1) % room
  @size -= 1
  @queue = proof_only(@queue[1..])
  @host = choose_host(@tickets[@head], @offers[..@offer_count])
}

// Starts the hold of whoever has come to the front.
pub inline fn Line.grant(edit self, length: Int) {
  proved require is_time(length)
  claim @since == old @since and @time_left == length and @ran_on == nobody

  (@time_left, @ran_on, @last_host, @loans, @borrowed) = (length, nobody, nobody, 0, 0)
}

pub inline fn Line.offer(edit self, ticket: Ticket) {
  proved require @queue.has(ticket), not @has_offer(ticket)
  claim never panics
  claim every other: Ticket {
    @has_offer(other) == (other == ticket or (old self).has_offer(other))
  }

  claim old @host == nobody or @host == old @host

  proof has_room_for_offer(self, ticket)
  @offers[@offer_count] = ticket
  @offer_count += 1
  if @host == nobody { @host = ticket }
}

pub inline fn Line.withdraw(edit self, ticket: Ticket) {
  proved require @has_offer(ticket)
  claim never panics
  claim every other: Ticket {
    @has_offer(other) == (other != ticket and (old self).has_offer(other))
  }

  claim old @host == ticket or @host == old @host

  place =
    @offers[..@offer_count].find(ticket) else panic("only an offer that was made is withdrawn")
  @offer_count -= 1
  @offers[place] = @offers[@offer_count]
  if @host == ticket {
    @host = choose_host(@tickets[@head], @offers[..@offer_count])
  }
}

inline fn choose_host(holder: Ticket, offers: [Ticket]) -> Ticket {
  if offers.has(holder) { holder } else { offers.last() else nobody }
}

proof fn has_room_for_offer(line: Line, ticket: Ticket) {
  require line.queue.has(ticket), not line.has_offer(ticket)
  claim line.offer_count < line.size

  pigeonhole(line.offers[..line.offer_count] + [ticket], each => each, line.queue)
}
