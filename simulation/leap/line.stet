// A lock's line during a leap, for as long as someone in it might be preempted. It follows the
// protocol as the Scheduler does, and counts the holder's loans as the event loop does.

// Who is in line. That's a seat's number, or `booked` for all the requests that were settled before
// the line formed. A line has only one from each core, so a ticket also stands for its core.
pub type Ticket = Int where it >= booked

pub const nobody = -1
pub const booked = -2

// The leap has met something that it has to leave to the event loop.
pub data Unsettled {}

const room = 8

pub type Line {
  tickets: [Ticket; room] = [nobody; room],  // A ring.
  head: Int where 0 <= it < room = 0,
  pub readonly size: Size = 0,

  // The cores that the holder could run on, in the Scheduler's order.
  offers: [Ticket; room] = [nobody; room],
  offer_count: Size = 0,

  // The event loop takes an instant's step ends and arrivals in an order that a leap doesn't know.
  // So if two of them move the offers, the order of the offers is in doubt until there's only one.
  has_moved: Bool = false,
  is_in_doubt: Bool = false,

  host: Ticket = nobody,
  ran_on: Ticket = nobody,     // The host in the tick before `since`.
  last_host: Ticket = nobody,  // The last that there was, however long ago.
  since: Int = 0,
  time_left: Int = 0,  // Of the hold, at `since`.
  pub readonly loans: Int = 0,
  pub readonly borrowed: Int = 0,
}

pub fn Line.new() -> Line { Line {} }

// Starts a line behind the requests that have been booked, the last of which runs from `start` to
// `end`.
pub fn Line.form(edit self, now: Int, start: Int, end: Int) {
  (@size, @offer_count, @host, @since, @has_moved) = (0, 0, nobody, now, false)
  @is_in_doubt = start > now
  if end <= now { return }

  @tickets[@head] = booked
  @size = 1
  @offer(booked)
  @grant(end - now)
}

pub inline fn Line.holder(self) -> Ticket { @tickets[@head] }

pub inline fn Line.is_offered(self, ticket: Ticket) -> Bool { @offers[..@offer_count].has(ticket) }

// Returns when the holder will finish if it isn't stopped, or none if it's stopped now.
pub inline fn Line.release_time(self) -> Int? {
  if @host == nobody { none } else { @since + @time_left }
}

// Moves time on. Where the holder ran is only judged here, once its instant's events are all known.
pub inline fn Line.pass_time(edit self, now: Int) {
  if now == @since { return }

  holder = @holder()
  if @host != nobody {
    if @host != @ran_on and @host != holder { @review_loan() }
    @time_left -= now - @since
    if @host != holder { @borrowed += now - @since }
    @last_host = @host
  }

  if @offer_count <= 1 and holder != booked { @is_in_doubt = false }
  @ran_on = @host
  @since = now
  @has_moved = false
}

inline fn Line.review_loan(edit self) {
  if @is_offered(@holder()) {
    @host = @holder()
    return
  }

  if @is_in_doubt and @offer_count > 1 { fail Unsettled {} }
  @loans += Int(@host != @last_host)
}

// Notes a step end or an arrival that's about to change the line.
pub inline fn Line.note_move(edit self) {
  @is_in_doubt |= @has_moved
  @has_moved = true
}

pub inline fn Line.join(edit self, ticket: Ticket) {
  if @size == room { fail Unsettled {} }
  @tickets[(@head + @size) % room] = ticket
  @size += 1
}

// The caller has to withdraw the holder's offer first, and to call `grant` if anyone is left.
pub inline fn Line.leave(edit self) {
  @head = (@head + 1) % room
  @size -= 1
  @choose_host()
}

// Starts the hold of whoever has come to the front.
pub inline fn Line.grant(edit self, length: Int) {
  (@time_left, @ran_on, @last_host, @loans, @borrowed) = (length, nobody, nobody, 0, 0)
}

pub inline fn Line.offer(edit self, ticket: Ticket) {
  @offers[@offer_count] = ticket
  @offer_count += 1
  if @host == nobody { @host = ticket }
}

pub inline fn Line.withdraw(edit self, ticket: Ticket) {
  place =
    @offers[..@offer_count].find(ticket) else panic("only an offer that was made is withdrawn")
  @offer_count -= 1
  @offers[place] = @offers[@offer_count]
  if @host == ticket { @choose_host() }
}

inline fn Line.choose_host(edit self) {
  @host = if @is_offered(@holder()) {
    @holder()
  } else {
    @offers[..@offer_count].last() else nobody
  }
}
