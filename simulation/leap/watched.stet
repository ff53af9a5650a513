// The events that `book` can't settle, which are mostly those of requests that may be preempted.
//
// Such a request is *open*: it joins a Line, and its hold is taken out of its core's backlog, since
// it may run anywhere. A core with an open request is *watched*, and doesn't run ahead. The time
// that it spends offered to a lock is added back to its backlog afterward, as work at the lock's
// ceiling.
//
// A core is also watched while one of its tasks is *behind*, with jobs queued after an unfinished
// one. A lane only knows when its latest job ends, so the last tick of each earlier job is made an
// event.

part of leap

type Watch {
  behind: u32 = 0,
  open: u32 = 0,          // The lanes that have an open request. The most urgent is on top.
  ceiling: Int = 0,       // The top one's.
  offered: Int = nobody,  // The top one's lane, unless it's preempted.
  since: Int = 0,         // When the backlog was last brought up to date.
  tentative: Tentative = Tentative {},
}

// An open request. While its core is offered, `spun` is less by the time when that began.
type Request { lock: Size = 0, hold: Size = 0, ceiling: Int = 0, time: Int = 0, spun: Int = 0 }

// No request can be booked on a lock that has a line.
const lined_up = Booking { start: 0, end: i32.max_value() }

// Handles an event, and returns its core if that's now free to run ahead.
simd fn Leap.handle<n>(edit self, event: Entry, horizon: Horizon) -> CoreId? {
  proved require @is_between_events(),
    @has_nothing_before(key_of(event)),
    key_of(event) < origin + reach
  proved require @releases.keys.get(id_of(event)) == key_of(event)
    or (@is_next(id_of(event)) and @agenda.keys[id_of(event)] == key_of(event))
  claim never panics except [
    out_of_order,
    Seat.tally_latest,
    Seat.tally_oldest,
    JobTally.add,
    LockTally.add,
  ]
  claim key_of(event) >= origin
  claim if succeeds {
    @has_sound_locks()
      and @has_every_release()
      and (every id in 0..@cores.size { id == result or @is_settled(id) })
      and if result is some(id) { @is_sound(id) and not @is_watched(id) }
  }

  now = key_of(event) & -n
  phase = key_of(event) & (n - 1)
  prove phase == key_of(event) % n and now == key_of(event) - phase
  proof keys_have_their_phases(self)
  var id = id_of(event)
  if event < @postponed { @check_catching_up(id, phase) }
  if phase == Int(Phase.release) {
    id = try @release(id, now)
  } else {
    if @unbook_for(id, now, phase) {
      @postponed = event
      return none
    }

    if phase == Int(Phase.request) {
      if (@open_requests == 0) & (@busy_until <= now) { @last_quiet = now }
      proof other_cores_are_kept(self, old self, nobody)
      if @book_tentatively(id, now, horizon) {
        proof other_cores_are_kept(self, old self, id)
        return id
      }
    }

    @take_in(id, now, phase)
  }

  prove @has_other_cores_of(old self, id)
  @update_offer(id, now, is_move: phase != Int(Phase.request))
  is_watched = @watch(id)
  proof other_cores_are_kept(self, old self, id)
  if is_watched { none } else { id }
}

// Takes in a core's own event, which is any but a release.
inline fn Leap.take_in<n>(edit self, id: CoreId, now: Int, phase: Int) {
  proved require id < @cores.size,
    @is_settled(id),
    @has_sound_locks(),
    @has_every_release(),
    @has_nothing_before(now)
  proved require phase == @agenda.keys[id] % n,
    now == @agenda.keys[id] - phase,
    now < origin + reach
  proved require phase != Int(Phase.request) or now >= @bookings[@cores[id].upcoming.lock].firm_at
  claim never panics except [out_of_order, Seat.tally_latest, Seat.tally_oldest, JobTally.add]
  claim if succeeds { @is_partway(id, now) and @has_other_cores_of(old self, id) }

  proof unfold @is_settled(id)
  @catch_up(id, now)
  if phase == Int(Phase.arrival) { @arrive(id, now) }
  proof locks_stay_sound(self, old self)
  if phase == Int(Phase.request) { @request_or_end_job(id, now) }
}

// Puts a core's next event on the agenda if it's watched, and says whether it is.
inline fn Leap.watch<n>(edit self, id: CoreId) -> Bool {
  proved require @is_sound(id), @is_offered_if_free(id)
  claim never panics
  claim if result { @is_settled(id) } else { @is_sound(id) and not @is_watched(id) }
  claim @changes_only_work_on(id, old self)

  watch = @watches[id]
  if (watch.open | watch.behind) == 0 { return false }

  proof work_is_within_peak(@cores[id])
  edit core = @cores[id]
  var key = core.next_arrival().1 + Int(Phase.arrival)
  rank = core.requester()
  prove @is_aimed(id, rank) and @has_its_work(id, rank) and @tables.is_sound_seat(id, rank)

  // This can't be booked. If the lane is past its last hold, it won't request a lock, and any will
  // do.
  hold = core.aims[rank].hold
  core.upcoming = Upcoming { hold, lock: @holds.get(hold)?.lock else 0 }
  if watch.open == 0 or rank < watch.ceiling {
    key = min(key, core.request_time(rank) + Int(Phase.request))
  }

  if watch.open != 0 and watch.offered == nobody {
    key = min(key, core.done[watch.ceiling - 1] + Int(Phase.resumption))
  }

  spec time = key - key % n
  prove is_tick(time, n) and core.clock <= time
  @agenda.set(id, entry(key, id))
  prove @is_sound(id)
  prove @is_uneventful_until(id, time)
  prove if key % n == Int(Phase.request) { @requests_at(id, time) } by {
    prove time == core.done[rank] - core.aims[rank].lead
      and (watch.open == 0 or rank < watch.ceiling)
    prove core.aims[rank].lead > 0 and first_bit(core.wanting) == rank
    prove watch.behind != 0
      or (first_bit(watch.behind) == 32
        and @seats[id * n + rank].queued == 0
        and hold < @seats[id * n + rank].holds.end)
  }

  true
}

inline fn Leap.catch_up<n>(edit self, id: CoreId, now: Int) {
  proved require @is_sound(id),
    @is_offered_if_free(id),
    @is_uneventful_until(id, now),
    @cores[id].clock <= now
  claim never panics
  claim @is_sound(id) and @cores[id].clock == now and @changes_only_work_on(id, old self)
  claim @cores[id].next == (old @cores)[id].next
    and @cores[id].upcoming == (old @cores)[id].upcoming
  claim if (old self).requests_at(id, now) {
    @requests_at(id, now) and @watches[id].offered == nobody
  }

  proof work_is_within_peak(@cores[id])
  edit watch = @watches[id]
  if watch.offered != nobody {
    @cores[id].occupy(watch.ceiling, i32(watch.since), i32(now - watch.since))
  } else {
    @cores[id].work_until(proof_only(now))
  }

  watch.since = now
}

inline fn Leap.arrive<n>(edit self, id: CoreId, now: Int) {
  proved require @is_sound(id),
    @cores[id].clock == now,
    @cores[id].is_next_arrival(now),
    now < origin + reach
  claim never panics except [Seat.tally_latest, JobTally.add]
  claim if succeeds {
    @is_sound(id) and @cores[id].clock == now and @changes_only_work_on(id, old self)
  }

  edit core = @cores[id]
  rank = core.next_arrival().0
  prove @is_aimed(id, rank)
    and @has_its_work(id, rank)
    and @tables.is_sound_seat(id, rank)
    and core.is_sound_lane(rank)
  proof work_is_within_peak(core)
  proof bits_are_independent(@watches[id].open, rank)
  proof queued_work_adds_up(@seats[id * n + rank].queued, core.cost(rank), n)
  if core.job_end[rank] > now or (@watches[id].open & bit(rank)) != 0 {
    if core.done[n - 1] - now >= reach { fail Unsettled {} }
    prove @is_open(id, rank) or (core.work(rank) % n == 0 and core.work(rank) >= n)
    core.add_next_job(rank)
    proof work_is_within_peak(core)
    @seats[id * n + rank].queued += 1
    @aim(id, rank, Int(@cores[id].aims[rank].hold))
    prove @cores[id].has_one_more_job(rank, (old @cores)[id])

    // The lane's next request is one more job from the end of its work.
    prove @cores[id].aims[rank].lead
      == max(Int((old @cores)[id].aims[rank].lead), n) + @cores[id].cost(rank)
    prove @has_its_work(id, rank)
    return
  }

  if not core.accept_response(rank, now) { @seats[id * n + rank].tally_latest(core, rank) }
  core.add_next_job(rank)
  core.aim_at_first(rank)
  prove @is_aimed(id, rank) and @has_its_work(id, rank)
}

// Points a lane at a hold of its oldest job. If that job has no more, and others are queued, the
// lane's next "request" is the job's last tick.
inline fn Leap.aim<n>(edit self, id: CoreId, rank: Int, hold: Size) {
  spec seat = (old @seats)[id * n + rank]
  spec before = (old @cores)[id]

  proved require id < @cores.size, 0 <= rank < n
  proved require seat.holds.start <= hold <= seat.holds.end,
    seat.queued >= 0,
    queued_work(seat.queued, seat.cost) < 2 * reach
  proved require seat.queued == 0 or seat.cost > 0
  claim never panics
  claim @cores[id].aims[rank].hold == hold
    and @is_aimed(id, rank)
    and @cores[id].knows_if_wanting(rank)
  claim identical(@cores, (old @cores).with_item_at(id, Backlog {
    ..before,
    aims: @cores[id].aims,
    wanting: @cores[id].wanting,
  }))

  claim @watches
    == (old @watches).with_item_at(id, Watch { ..(old @watches)[id], behind: @watches[id].behind })
  claim every k in 0..n {
    k == rank
      or (@cores[id].aims[k] == before.aims[k]
        and has_bit(@cores[id].wanting, k) == has_bit(before.wanting, k))
  }

  claim every k in 0..32 {
    k == rank or has_bit(@watches[id].behind, k) == has_bit((old @watches)[id].behind, k)
  }

  Seat { holds, queued, cost, .. } = @seats[id * n + rank]
  prove @tables.is_sound_seat(id, rank)
  proof queued_work_adds_up(queued, cost, n)
  var aim = aim_at(@sources, hold, holds)
  if queued > 0 { aim.lead = i32(max(Int(aim.lead), n) + queued * cost) }

  edit core = @cores[id]
  core.aims[rank] = aim
  core.wanting = with_bit(core.wanting, rank, aim.lead != no_request)
  @watches[id].behind = with_bit(@watches[id].behind, rank, queued > 0)
}

inline fn Leap.request_or_end_job<n>(edit self, id: CoreId, now: Int) {
  proved require @is_partway(id, now), @has_every_release(), @requests_at(id, now)
  proved require @watches[id].offered == nobody,
    @watches[id].since == now,
    now >= @bookings[@cores[id].upcoming.lock].firm_at
  claim never panics except [out_of_order, Seat.tally_oldest, JobTally.add]
  claim if succeeds { @is_partway(id, now) and @has_other_cores_of(old self, id) }

  hold = Int(@cores[id].upcoming.hold)
  rank = if @watches[id].behind == 0 { @sources[hold].rank } else { @cores[id].requester() }
  prove @watches[id].behind == 0 or rank == first_bit(@cores[id].wanting)
  prove @is_aimed(id, rank) and not @is_open(id, rank)
  if hold < @seats[id * n + rank].holds.end {
    @open_request(id, rank, hold, now)
  } else {
    @end_oldest_job(id, rank, now + n)
    proof locks_stay_sound(self, old self)
  }
}

fn Leap.end_oldest_job<n>(edit self, id: CoreId, rank: Int, end: Int) {
  proved require 0 <= rank < n, @is_sound_apart_from(id, rank), not @is_open(id, rank)
  proved require @seats[id * n + rank].queued > 0,
    @seats[id * n + rank].cost > 0,
    queued_work(@seats[id * n + rank].queued, @seats[id * n + rank].cost) <= @cores[id].work(rank)
  claim never panics except [Seat.tally_oldest, JobTally.add]
  claim @is_sound(id)
    and @cores[id].clock == (old @cores)[id].clock
    and @changes_only_work_on(id, old self)

  prove @tables.is_sound_seat(id, rank)
  proof work_is_within_peak(@cores[id])
  edit seat = @seats[id * n + rank]
  seat.tally_oldest(@cores[id], rank, end)
  seat.queued -= 1
  proof queued_work_adds_up(seat.queued, seat.cost, n)
  @aim(id, rank, copy seat.holds.start)
}

inline fn Leap.open_request<n>(edit self, id: CoreId, rank: Int, place: Size, now: Int) {
  spec seat = (old @seats)[id * n + rank]
  spec wanted = (old @holds)[place].lock

  proved require 0 <= rank < n, @is_partway(id, now), @has_every_release()
  proved require @watches[id].offered == nobody,
    @watches[id].since == now,
    @watches[id].open == 0 or rank < @watches[id].ceiling
  proved require seat.holds.start <= place < seat.holds.end, place < @holds.size
  proved require @cores[id].reaches(rank) == now,
    @cores[id].work(rank) == @tables.aimed_lead(seat, place)
  proved require now >= @bookings[wanted].firm_at
  claim never panics except [out_of_order]
  claim if succeeds { @is_partway(id, now) and @has_other_cores_of(old self, id) }
  claim @has_other_locks_of(old self, wanted)

  // The request goes behind all those for its lock that aren't over, and is granted if there is
  // none.
  claim if succeeds {
    @lines[wanted].queue == (old self).line_at(wanted, now) + [id * n + rank]
      and (@lines[wanted].size > 1 or @lines[wanted].time_left == @holds[place].length)
  }

  claim if succeeds and not (old self).is_lined_up(wanted) and (old @bookings)[wanted].end > now {
    @release_key(wanted) == (old @bookings)[wanted].end
  }

  prove @is_aimed(id, rank) and not @is_open(id, rank) and @tables.is_sound_seat(id, rank)
  prove @tables.has_sound_hold(place)
  proof queued_work_adds_up(seat.queued, seat.cost, n)
  proof work_is_within_peak(@cores[id])
  proof bits_are_independent(@watches[id].open, rank)
  prove @is_sound_booking(wanted) and (not @is_lined_up(wanted) or @is_sound_line(wanted)) by {
    unfold @has_sound_locks()
  }

  Hold { lock, length, .. } = @holds[place]
  ceiling = @sources[place].ceiling
  ticket = id * n + rank
  @seats[ticket].request = Request { lock, hold: place, ceiling, time: now }
  @cores[id].take_out(rank, i32(now), length)
  @watches[id].open |= bit(rank)
  @watches[id].ceiling = ceiling

  @open_requests += 1
  prove first_bit(@watches[id].open) == rank
  prove @has_its_work(id, rank)
  prove @is_sound(id) and @is_about_to_offer(id, lock)
  edit line = @lines[lock]
  Booking { start, end, .. } = replace(edit @bookings[lock], lined_up)
  if end == lined_up.end { line.pass_time(now) } else { line.form(now, start, end) }
  line.join(ticket)
  if line.size == 1 { line.grant(length) }
  proof locks_follow_one_ticket(self, old self, lock, ticket)
}

// Hands a lock on, and returns the core of the holder, unless that was booked.
inline fn Leap.release<n>(edit self, lock: Size, now: Int) -> CoreId? {
  proved require @is_between_events(),
    @releases.keys.get(lock) == now,
    @has_nothing_before(now),
    now < origin + reach
  claim never panics except [out_of_order, Seat.tally_oldest, JobTally.add, LockTally.add]
  claim if succeeds {
    if result is some(id) {
      @is_partway(id, now) and @has_other_cores_of(old self, id)
    } else {
      @is_between_events()
    }
  }

  claim @has_other_locks_of(old self, lock)

  // The lock goes to the next in line, for the whole of that one's hold.
  claim if succeeds {
    line = @lines[lock]
    line.queue == (old @lines)[lock].queue[1..]
      and if line.queue.first() is some(next) {
        @seats.get(next) is some(seat) and @holds.get(seat.request.hold)?.length == line.time_left
      }
  }

  prove @is_lined_up(lock) and @is_sound_line(lock)
  prove every ticket in @lines[lock].queue { ticket == booked or @has_sound_request(ticket) } by {
    if ticket != booked { open_request_is_sound(self, ticket) }
  }

  edit line = @lines[lock]
  line.pass_time(now)
  line.note_move()
  holder = line.holder()
  if holder != booked {
    edit tally = @sources[@seats[holder].request.hold].tally
    tally.add(LockTally { loans: line.loans, borrowed: line.borrowed })
  }

  if line.is_offered(holder) { line.withdraw(holder) }
  line.leave()
  if line.size == 0 {
    @bookings[lock] = Booking {}
  } else {
    request = @seats[line.holder()].request
    edit tally = @sources[request.hold].tally
    spin = request.spun + if line.is_offered(line.holder()) { now } else { 0 }
    tally.longest_spin = max(tally.longest_spin, spin)
    tally.longest_wait = max(tally.longest_wait, now - request.time)
    prove @tables.has_sound_hold(request.hold)
    line.grant(@holds[request.hold].length)
  }

  @schedule_release(lock)
  proof other_cores_are_kept(self, old self, nobody)
  if holder == booked {
    proof locks_follow_one_ticket(self, old self, lock, holder)
    return none
  }

  proof settled_core_can_wait(self, holder / n, now)
  @close_request(holder / n, holder % n, now)
  prove every ticket in @lines[lock].queue {
    ticket != holder and ticket != booked and (old @lines)[lock].queue.has(ticket)
  }

  prove every ticket in 0..@seats.size {
    ticket == holder
      or (@is_waiting(ticket) == (old self).is_waiting(ticket)
        and @is_offering(ticket) == (old self).is_offering(ticket))
  }

  proof locks_follow_one_ticket(self, old self, lock, holder)
  holder / n
}

inline fn Leap.close_request<n>(edit self, id: CoreId, rank: Int, now: Int) {
  proved require 0 <= rank < n,
    @is_sound(id),
    @is_offered_if_free(id),
    @is_uneventful_until(id, now),
    @is_open(id, rank)
  claim never panics except [out_of_order, Seat.tally_oldest, JobTally.add]
  claim @is_sound(id) and @cores[id].clock == now and @has_other_cores_of(old self, id)
  claim every k in 0..n { @is_open(id, k) == (k != rank and (old self).is_open(id, k)) }
  claim @watches[id].offered
    == if (old @watches)[id].offered == rank { nobody } else { (old @watches)[id].offered }
  claim every at, seat in @seats { seat.request == (old @seats)[at].request }
  claim @busy_until >= old @busy_until

  if now < @watches[id].since { out_of_order() }
  @catch_up(id, now)
  prove @is_aimed(id, rank) and @has_its_work(id, rank) and @tables.is_sound_seat(id, rank)
  proof bits_are_independent(@watches[id].open, rank)
  proof work_is_within_peak(@cores[id])
  proof queued_work_adds_up(@seats[id * n + rank].queued, @seats[id * n + rank].cost, n)
  spec caught_up = self
  prove @tables.has_sound_hold(@seats[id * n + rank].request.hold)
  prove @open_requests >= bit_count(@watches[id].open) > 0
  @open_requests -= 1
  @busy_until = max(@busy_until, now)
  edit watch = @watches[id]
  watch.open &= ~bit(rank)
  if watch.offered == rank { watch.offered = nobody }
  if watch.open != 0 {
    prove watch.open.trailing_zeros() == first_bit(watch.open) by { unfold first_bit(watch.open) }
    prove first_bit(watch.open) < n
      and caught_up.has_its_work(id, first_bit(watch.open))
      and @tables.is_sound_seat(id, first_bit(watch.open))
    watch.ceiling = @seats[id * n + watch.open.trailing_zeros()].request.ceiling
  }

  prove @is_sound_apart_from(id, rank)

  // A job whose last step is a hold ends with it, even if its own core is busy.
  Seat { request, queued, .. } = @seats[id * n + rank]
  if @sources[request.hold].lead == @holds[request.hold].length {
    if queued > 0 { return @end_oldest_job(id, rank, now) }
    @cores[id].job_end[rank] = i32(now)
  }

  @aim(id, rank, request.hold + 1)
  prove @cores[id].has_work_of(caught_up.cores[id])
  prove @has_its_work(id, rank)
}

// Tells a line if the core has been preempted, or has come free. One event can't do both.
inline fn Leap.update_offer<n>(edit self, id: CoreId, now: Int, is_move: Bool) {
  proved require @is_partway(id, now)
  claim never panics except [out_of_order]
  claim if succeeds {
    @is_sound(id) and @is_offered_if_free(id) and @has_other_cores_of(old self, id)
  }

  claim if succeeds { @has_sound_locks() and @has_every_release() }
  claim every lock, line in @lines { line.queue == (old @lines)[lock].queue }

  edit watch = @watches[id]
  if watch.open == 0 { return }
  is_free = watch.ceiling == 0 or @cores[id].done[watch.ceiling - 1] <= now
  if is_free == (watch.offered != nobody) { return }

  top = watch.open.trailing_zeros()
  ticket = id * n + top
  prove top == first_bit(watch.open)
  prove @is_waiting(ticket) and @has_its_work(id, top)
  prove @is_in_line(ticket)
    and @is_sound_line(@seats[ticket].request.lock)
    and @is_sound_booking(@seats[ticket].request.lock)

  edit request = @seats[ticket].request
  edit line = @lines[request.lock]
  line.pass_time(now)
  if is_move { line.note_move() }
  if is_free {
    watch.offered = top
    request.spun -= now
    line.offer(ticket)
  } else {
    watch.offered = nobody
    request.spun += now
    line.withdraw(ticket)
  }

  @schedule_release(request.lock)
  proof locks_follow_one_ticket(self, old self, @seats[ticket].request.lock, ticket)
}

inline fn Leap.schedule_release<n>(edit self, lock: Size) {
  proved require lock < @lines.size, @is_lined_up(lock) or @lines[lock].size == 0
  claim never panics
  claim @releases.keys == (old @releases).keys.with_item_at(lock, @release_key(lock))

  time = @lines[lock].release_time()
  @releases.set(
    lock,
    if time is some(end) { entry(end + Int(Phase.release), lock) } else { nothing },
  )
}

inline fn bit(rank: Int) -> u32 { u32(1) << rank }

inline fn with_bit(bits: u32, rank: Int, is_set: Bool) -> u32 {
  proved require 0 <= rank < 32
  claim every k in 0..32 {
    has_bit(result, k) == if k == rank { is_set } else { has_bit(bits, k) }
  }

  proof bits_are_independent(bits & ~bit(rank), rank)
  (bits & ~bit(rank)) | (u32(is_set) << rank)
}
