// Books a hold that will be preempted, on the chance that nobody asks for its lock in the meantime.
//
// If the lock is free, and the tasks that preempt the holder take no locks, then they just put off
// the end of the hold, as they would any other work. Only a waiter could change that, by lending
// its core. So the core's backlog is saved and it runs ahead. If a request does come before the
// holder's last preemption is over, the core is put back, and its request is opened after all. It
// can safely go back in time, since all that it did since then concerned no other core.

part of leap

// A core's latest booking of this kind, which can be taken back until `firm_at`.
type Tentative { lock: u32 = 0, firm_at: Int = 0 }

// What's needed to take a booking back. There's one for each lock.
type Undo<n> { core: CoreId = 0, time: Int = 0, backlog: Saved<n> }

// Returns false if the core's next request, which is made now, can't be booked like this.
inline fn Leap.book_tentatively<n>(edit self, id: CoreId, now: Int, horizon: Horizon) -> Bool {
  proved require id < @cores.size,
    @is_settled(id),
    @has_sound_locks(),
    @agenda.keys[id] == now + Int(Phase.request),
    now % n == 0
  claim never panics
  claim @has_other_locks_of(old self, (old @cores)[id].upcoming.lock)

  // It's only made on a lock that's free.
  claim if result { (old @bookings)[(old @cores)[id].upcoming.lock].end <= now }
  claim if result {
    Upcoming { lock, length, .. } = (old @cores)[id].upcoming
    @bookings[lock].start == now and @bookings[lock].end >= now + length
  }

  claim if result {
    @is_sound(id)
      and not @is_watched(id)
      and @changes_only_work_on(id, old self)
      and @has_sound_locks()
      and every lock in 0..@lines.size { @is_lined_up(lock) == (old self).is_lined_up(lock) }
  } else {
    identical(self, old self)
  }

  edit core = @cores[id]
  Upcoming { hold, lock, length, latest_start } = core.upcoming
  if latest_start == 0 or @bookings[lock].end > now { return false }
  prove @tables.has_sound_hold(hold)
  prove first_bit(0) == 32 and every k in 0..n {
    @is_aimed(id, k) and @has_its_work(id, k) and @seats[id * n + k].queued == 0
  }

  HoldSource { rank, ceiling, .. } = @sources[hold]
  (firm_at, end) = core.preempted_hold(rank, ceiling, now + length, horizon) else return false

  @undos[lock] = Undo { core: id, time: now, backlog: core.saved() }
  @bookings[lock] = Booking { start: i32(now), end: i32(end), firm_at: i32(firm_at) }
  @watches[id].tentative = Tentative { lock, firm_at }
  @busy_until = max(@busy_until, end)
  prove @tables.is_sound_undo(@undos[lock])
  true
}

// Takes back a booking that an event would upset, and says whether there was one. That's a request
// for its lock, or any event of its own core. The event stays on the agenda, to be handled later.
inline fn Leap.unbook_for<n>(edit self, id: CoreId, now: Int, phase: Int) -> Bool {
  proved require id < @cores.size, @is_between_events(), now >= origin
  claim never panics except [out_of_order]
  claim if result { @is_between_events() } else { identical(self, old self) }

  // No request goes ahead while its lock's holder has a preemption to come.
  claim result or phase != Int(Phase.request) or now >= @bookings[@cores[id].upcoming.lock].firm_at

  var lock = @watches[id].tentative.lock
  if now >= @watches[id].tentative.firm_at {
    lock = @cores[id].upcoming.lock
    if phase != Int(Phase.request) or now >= @bookings[lock].firm_at { return false }
  }

  // Nothing can have been built on the booking, since that would have taken it back.
  if now >= @bookings[lock].firm_at { out_of_order() }
  prove @is_sound_booking(lock) by { unfold @has_sound_locks() }
  undo = @undos[lock]
  Watch { open, behind, .. } = @watches[undo.core]
  if (open | behind) != 0 or @bookings[lock].start != undo.time { out_of_order() }

  prove @is_sound(undo.core)
  prove first_bit(0) == 32 and every k in 0..n {
    @is_aimed(undo.core, k) and @seats[undo.core * n + k].queued == 0
  }

  @cores[undo.core].restore(undo.backlog)
  @cores[undo.core].upcoming.latest_start = 0
  @watches[undo.core].tentative = Tentative {}
  @bookings[lock] = Booking {}
  @agenda.set(undo.core, entry(undo.time + Int(Phase.request), undo.core))
  prove @is_sound(undo.core)
  prove @is_uneventful_until(undo.core, undo.time)
  prove @requests_at(undo.core, undo.time)
  prove @is_settled(undo.core) by { unfold @is_settled(undo.core) }
  proof other_cores_are_kept(self, old self, undo.core)
  true
}

// The other locks have moved on, so until a core that was sent back has caught up, it may only open
// the request that it had booked. That keeps it watched, so `book` can't be given another.
inline fn Leap.check_catching_up<n>(self, id: Size, phase: Int) {
  if phase == Int(Phase.release) or (phase == Int(Phase.request) and @watches[id].open != 0) {
    out_of_order()
  }
}
