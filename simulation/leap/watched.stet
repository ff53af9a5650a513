// The events that `book` can't settle, which are mostly those of requests that may be preempted.
//
// Such a request is *open*: it joins a Line, and its hold is taken out of its core's backlog, since
// it may run anywhere. A core with an open request is *watched*, and doesn't run ahead. The time
// that it spends offered to a lock is added back to its backlog afterward, as work at the lock's
// ceiling.
//
// A core is also watched while one of its tasks is *behind*, with jobs queued after an unfinished
// one. A lane only knows when its latest job ends, so the last tick of each earlier job is made an
// event.

part of leap

type Watch {
  behind: u32 = 0,
  open: u32 = 0,          // The lanes that have an open request. The most urgent is on top.
  ceiling: Int = 0,       // The top one's.
  offered: Int = nobody,  // The top one's lane, unless it's preempted.
  since: Int = 0,         // When the backlog was last brought up to date.
  tentative: Tentative = Tentative {},
}

// An open request. While its core is offered, `spun` is less by the time when that began.
type Request { lock: Size = 0, hold: Size = 0, ceiling: Int = 0, time: Int = 0, spun: Int = 0 }

// No request can be booked on a lock that has a line.
const lined_up = Booking { start: 0, end: i32.max_value() }

// Handles an event, and returns its core if that's now free to run ahead.
simd fn Leap.handle<n>(edit self, event: Entry, horizon: Horizon) -> CoreId? {
  now = key_of(event) & -n
  phase = key_of(event) & (n - 1)
  var id = id_of(event)
  if phase == Int(Phase.release) {
    id = try @release(id, now)
  } else {
    if @unbook_for(id, now, phase) { return none }
    if phase == Int(Phase.request) {
      if (@open_requests == 0) & (@busy_until <= now) { @last_quiet = now }
      if @book_tentatively(id, now, horizon) { return id }
    }

    @catch_up(id, now)
    if phase == Int(Phase.arrival) { @arrive(id, now) }
    if phase == Int(Phase.request) { @request_or_end_job(id, now) }
  }

  @update_offer(id, now, is_move: phase != Int(Phase.request))
  if @watch(id) { none } else { id }
}

// Puts a core's next event on the agenda if it's watched, and says whether it is.
inline fn Leap.watch<n>(edit self, id: CoreId) -> Bool {
  watch = @watches[id]
  if (watch.open | watch.behind) == 0 { return false }

  edit core = @cores[id]
  var key = core.next_arrival().1 + Int(Phase.arrival)
  rank = core.requester()

  // This can't be booked. If the lane is past its last hold, it won't request a lock, and any will
  // do.
  hold = core.aims[rank].hold
  core.upcoming = Upcoming { hold, lock: @holds.get(hold)?.lock else 0 }
  if watch.open == 0 or rank < watch.ceiling {
    key = min(key, core.request_time(rank) + Int(Phase.request))
  }

  if watch.open != 0 and watch.offered == nobody {
    key = min(key, core.done[watch.ceiling - 1] + Int(Phase.resumption))
  }

  @agenda.set(id, entry(key, id))
  true
}

inline fn Leap.catch_up<n>(edit self, id: CoreId, now: Int) {
  edit watch = @watches[id]
  if watch.offered != nobody {
    @cores[id].occupy(watch.ceiling, i32(watch.since), i32(now - watch.since))
  }

  watch.since = now
}

inline fn Leap.arrive<n>(edit self, id: CoreId, now: Int) {
  edit core = @cores[id]
  rank = core.next_arrival().0
  if core.job_end[rank] > now or (@watches[id].open & bit(rank)) != 0 {
    if core.done[n - 1] - now >= reach { fail Unsettled {} }
    core.add_next_job(rank)
    @seats[id * n + rank].queued += 1
    @aim(id, rank, Int(@cores[id].aims[rank].hold))
    return
  }

  if not core.accept_response(rank, now) { @seats[id * n + rank].tally_latest(core, rank) }
  core.add_next_job(rank)
  core.aim_at_first(rank)
}

// Points a lane at a hold of its oldest job. If that job has no more, and others are queued, the
// lane's next "request" is the job's last tick.
inline fn Leap.aim<n>(edit self, id: CoreId, rank: Int, hold: Size) {
  Seat { holds, queued, cost, .. } = @seats[id * n + rank]
  var aim = aim_at(@sources, hold, holds)
  if queued > 0 { aim.lead = i32(max(Int(aim.lead), n) + queued * cost) }

  edit core = @cores[id]
  core.aims[rank] = aim
  core.wanting = with_bit(core.wanting, rank, aim.lead != no_request)
  @watches[id].behind = with_bit(@watches[id].behind, rank, queued > 0)
}

inline fn Leap.request_or_end_job<n>(edit self, id: CoreId, now: Int) {
  hold = Int(@cores[id].upcoming.hold)
  rank = if @watches[id].behind == 0 { @sources[hold].rank } else { @cores[id].requester() }
  if hold < @seats[id * n + rank].holds.end {
    @open_request(id, rank, hold, now)
  } else {
    @end_oldest_job(id, rank, now + n)
  }
}

fn Leap.end_oldest_job<n>(edit self, id: CoreId, rank: Int, end: Int) {
  edit seat = @seats[id * n + rank]
  arrival = @cores[id].latest_arrival(rank) - seat.queued * @cores[id].period[rank]
  seat.tally.add((end - arrival) / n, seat.time_allowed)
  seat.queued -= 1
  @aim(id, rank, copy seat.holds.start)
}

inline fn Leap.open_request<n>(edit self, id: CoreId, rank: Int, place: Size, now: Int) {
  Hold { lock, length, .. } = @holds[place]
  ceiling = @sources[place].ceiling
  ticket = id * n + rank
  @seats[ticket].request = Request { lock, hold: place, ceiling, time: now }
  @cores[id].take_out(rank, i32(now), length)
  @watches[id].open |= bit(rank)
  @watches[id].ceiling = ceiling

  @open_requests += 1
  edit line = @lines[lock]
  Booking { start, end, .. } = replace(edit @bookings[lock], lined_up)
  if end == lined_up.end { line.pass_time(now) } else { line.form(now, start, end) }
  line.join(ticket)
  if line.size == 1 { line.grant(length) }
}

// Hands a lock on, and returns the core of the holder, unless that was booked.
inline fn Leap.release<n>(edit self, lock: Size, now: Int) -> CoreId? {
  edit line = @lines[lock]
  line.pass_time(now)
  line.note_move()
  holder = line.holder()
  if holder != booked {
    edit tally = @sources[@seats[holder].request.hold].tally
    tally.loans += line.loans
    tally.borrowed += line.borrowed
  }

  if line.is_offered(holder) { line.withdraw(holder) }
  line.leave()
  if line.size == 0 {
    @bookings[lock] = Booking {}
  } else {
    request = @seats[line.holder()].request
    edit tally = @sources[request.hold].tally
    spin = request.spun + if line.is_offered(line.holder()) { now } else { 0 }
    tally.longest_spin = max(tally.longest_spin, spin)
    tally.longest_wait = max(tally.longest_wait, now - request.time)
    line.grant(@holds[request.hold].length)
  }

  @schedule_release(lock)
  if holder == booked { return none }
  @close_request(holder / n, holder % n, now)
  holder / n
}

inline fn Leap.close_request<n>(edit self, id: CoreId, rank: Int, now: Int) {
  @catch_up(id, now)
  @open_requests -= 1
  @busy_until = max(@busy_until, now)
  edit watch = @watches[id]
  watch.open &= ~bit(rank)
  if watch.offered == rank { watch.offered = nobody }
  if watch.open != 0 {
    watch.ceiling = @seats[id * n + watch.open.trailing_zeros()].request.ceiling
  }

  // A job whose last step is a hold ends with it, even if its own core is busy.
  Seat { request, queued, .. } = @seats[id * n + rank]
  if @sources[request.hold].lead == @holds[request.hold].length {
    if queued > 0 { return @end_oldest_job(id, rank, now) }
    @cores[id].job_end[rank] = i32(now)
  }

  @aim(id, rank, request.hold + 1)
}

// Tells a line if the core has been preempted, or has come free. One event can't do both.
inline fn Leap.update_offer<n>(edit self, id: CoreId, now: Int, is_move: Bool) {
  edit watch = @watches[id]
  if watch.open == 0 { return }
  is_free = watch.ceiling == 0 or @cores[id].done[watch.ceiling - 1] <= now
  if is_free == (watch.offered != nobody) { return }

  top = watch.open.trailing_zeros()
  ticket = id * n + top
  edit request = @seats[ticket].request
  edit line = @lines[request.lock]
  line.pass_time(now)
  if is_move { line.note_move() }
  if is_free {
    watch.offered = top
    request.spun -= now
    line.offer(ticket)
  } else {
    watch.offered = nobody
    request.spun += now
    line.withdraw(ticket)
  }

  @schedule_release(request.lock)
}

inline fn Leap.schedule_release<n>(edit self, lock: Size) {
  time = @lines[lock].release_time()
  @releases.set(
    lock,
    if time is some(end) { entry(end + Int(Phase.release), lock) } else { nothing },
  )
}

inline fn bit(rank: Int) -> u32 { u32(1) << rank }

inline fn with_bit(bits: u32, rank: Int, is_set: Bool) -> u32 {
  (bits & ~bit(rank)) | (u32(is_set) << rank)
}
