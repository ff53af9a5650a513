// Books a hold that will be preempted, on the chance that nobody asks for its lock in the meantime.
//
// If the lock is free, and the tasks that preempt the holder take no locks, then they just put off
// the end of the hold, as they would any other work. Only a waiter could change that, by lending
// its core. So the core's backlog is saved and it runs ahead. If a request does come before the
// holder's last preemption is over, the core is put back, and its request is opened after all. It
// can safely go back in time, since all that it did since then concerned no other core.

part of leap

// A core's latest booking of this kind, which can be taken back until `firm_at`.
type Tentative { lock: u32 = 0, firm_at: Int = 0 }

// What's needed to take a booking back. There's one for each lock.
type Undo<n> { core: CoreId = 0, time: Int = 0, backlog: Saved<n> }

// Returns false if the core's next request, which is made now, can't be booked like this.
inline fn Leap.book_tentatively<n>(edit self, id: CoreId, now: Int, horizon: Horizon) -> Bool {
  edit core = @cores[id]
  Upcoming { hold, lock, length, latest_start } = core.upcoming
  if latest_start == 0 or @bookings[lock].end > now { return false }
  HoldSource { rank, ceiling, .. } = @sources[hold]
  (firm_at, end) = core.preempted_hold(rank, ceiling, now + length, horizon) else return false

  @undos[lock] = Undo { core: id, time: now, backlog: core.saved() }
  @bookings[lock] = Booking { start: i32(now), end: i32(end), firm_at: i32(firm_at) }
  @watches[id].tentative = Tentative { lock, firm_at }
  @busy_until = max(@busy_until, end)
  true
}

// Takes back a booking that an event would upset, and says whether there was one. That's a request
// for its lock, or any event of its own core. The event stays on the agenda, to be handled later.
inline fn Leap.unbook_for<n>(edit self, id: CoreId, now: Int, phase: Int) -> Bool {
  var lock = @watches[id].tentative.lock
  if now >= @watches[id].tentative.firm_at {
    lock = @cores[id].upcoming.lock
    if phase != Int(Phase.request) or now >= @bookings[lock].firm_at { return false }
  }

  undo = @undos[lock]
  @cores[undo.core].restore(undo.backlog)
  @cores[undo.core].upcoming.latest_start = 0
  @watches[undo.core].tentative = Tentative {}
  @bookings[lock] = Booking {}
  @agenda.set(undo.core, entry(undo.time + Int(Phase.request), undo.core))
  true
}
