// What's true of each lock during a leap, and the protocol's rules that follow. None of this is
// compiled.

part of leap

// The leap's main loop keeps this true.
spec fn Leap.is_between_events<n>(self) -> Bool {
  @has_sound_locks() and @has_every_release() and every id in 0..@cores.size { @is_settled(id) }
}

// Says whether no core has an event before this one's, and no line a release. A tie goes to the
// lowest core.
spec fn Leap.is_next<n>(self, id: CoreId) -> Bool {
  key = @agenda.keys.get(id) else return false
  @has_nothing_before(key) and every other in 0..id { key < @agenda.keys[other] }
}

spec fn Leap.has_nothing_before<n>(self, key: Int) -> Bool {
  (every other in @agenda.keys { key <= other }) and every other in @releases.keys { key <= other }
}

spec fn Leap.is_lined_up<n>(self, lock: Int) -> Bool {
  0 <= lock < @lines.size and @bookings[lock].end == lined_up.end
}

// Returns the requests for a lock that aren't over at this time, in the order that they were made.
spec fn Leap.line_at<n>(self, lock: Size, now: Int) -> [Int] {
  require lock < @bookings.size

  if @is_lined_up(lock) {
    @lines[lock].queue
  } else if @bookings[lock].end > now {
    [booked]
  } else {
    []
  }
}

spec fn Leap.is_waiting<n>(self, ticket: Int) -> Bool {
  0 <= ticket < @seats.size and @is_open(ticket / n, ticket % n)
}

spec fn Leap.is_offering<n>(self, ticket: Int) -> Bool {
  0 <= ticket < @seats.size and @watches[ticket / n].offered == ticket % n
}

spec fn Leap.has_sound_locks<n>(self) -> Bool {
  opaque

  (every lock in 0..@bookings.size { @is_sound_booking(lock) })
    and (every lock in 0..@lines.size { not @is_lined_up(lock) or @is_sound_line(lock) })
    and every ticket in 0..@seats.size { not @is_waiting(ticket) or @is_in_line(ticket) }
}

spec fn Leap.is_sound_booking<n>(self, lock: Size) -> Bool {
  require lock < @bookings.size

  Booking { end, firm_at, .. } = @bookings[lock]
  if @is_lined_up(lock) { return firm_at == 0 }
  0 <= firm_at <= end <= min(@busy_until, origin + 2 * reach)
    and end % n == 0
    and (firm_at == 0 or (lock < @undos.size and @tables.is_sound_undo(@undos[lock])))
}

// A line has only open requests for its lock, and knows which of their cores are offered. Those
// that were booked come first, and are never preempted.
spec fn Leap.is_sound_line<n>(self, lock: Size) -> Bool {
  require lock < @lines.size

  line = @lines[lock]
  line.queue.size > 0
    and line.queue[line.queue.size - 1] != booked
    and is_tick(line.since, n)
    and line.time_left % n == 0
    and every place, ticket in line.queue {
      if ticket == booked {
        place == 0 and line.has_offer(booked)
      } else {
        @is_waiting(ticket)
          and @seats[ticket].request.lock == lock
          and line.has_offer(ticket) == @is_offering(ticket)
      }
    }
}

spec fn Leap.is_in_line<n>(self, ticket: Size) -> Bool {
  require ticket < @seats.size

  lock = @seats[ticket].request.lock
  @is_lined_up(lock) and @lines[lock].queue.has(ticket)
}

// Returns when a line's holder will finish, or `no_key` if none is running.
spec fn Leap.release_key<n>(self, lock: Int) -> Int {
  if @is_lined_up(lock) and @lines[lock].host != nobody {
    @lines[lock].since + @lines[lock].time_left
  } else {
    no_key
  }
}

spec fn Leap.has_every_release<n>(self) -> Bool {
  every lock, key in @releases.keys { key == @release_key(lock) }
}

// Describes a core that has taken in an event, but hasn't yet told its line whether it's free.
spec fn Leap.is_partway<n>(self, id: CoreId, now: Int) -> Bool {
  @is_sound(id)
    and @cores[id].clock == now
    and @has_sound_locks()
    and every lock, key in @releases.keys {
      now <= @release_key(lock) and (key == @release_key(lock) or @is_about_to_offer(id, lock))
    }
}

spec fn Leap.is_about_to_offer<n>(self, id: CoreId, lock: Int) -> Bool {
  require id < @cores.size

  Watch { open, ceiling, offered, .. } = @watches[id]
  open != 0
    and offered == nobody
    and @cores[id].reaches(ceiling) == @cores[id].clock
    and @seats.get(id * n + first_bit(open))?.request.lock == lock
}

// An undo has a core that isn't watched, and is about to make a request.
spec fn Tables.is_sound_undo<n>(self, undo: Undo<n>) -> Bool {
  opaque

  if not (@has_sizes() and undo.core < @cores.size) { return false }
  core = @cores[undo.core].restored(undo.backlog)
  hold = core.upcoming.hold
  HoldSource { rank, lead, .. } = @sources.get(hold) else return false
  core.is_sound()
    and core.is_before_its_requests()
    and core.clock == undo.time
    and 0 <= rank < n
    and core.reaches(rank) == undo.time
    and core.done[rank] - lead == undo.time
    and @seats[undo.core * n + rank].holds.start <= hold < @seats[undo.core * n + rank].holds.end
    and @holds[hold].lock == core.upcoming.lock
    and every k in 0..n {
      holds = @seats[undo.core * n + k].holds
      holds.start <= core.aims[k].hold <= holds.end
        and core.aims[k].lead == lead_of(core.aims[k].hold, holds, @sources)
    }
}

spec fn Leap.has_other_locks_of<n>(self, before: Leap<n>, lock: Int) -> Bool {
  @lines.size == before.lines.size
    and (every other, booking in @bookings { other == lock or booking == before.bookings[other] })
    and every other, line in @lines { other == lock or identical(line, before.lines[other]) }
}

proof fn locks_stay_sound<n>(leap: Leap<n>, before: Leap<n>) {
  require before.has_sound_locks(),
    leap.has_requests_of(before),
    identical(leap.lines, before.lines)
  require every lock in 0..leap.bookings.size {
    leap.is_lined_up(lock) == before.is_lined_up(lock)
      and (leap.is_sound_booking(lock) or not before.is_sound_booking(lock))
  }

  claim leap.has_sound_locks()

  unfold leap.has_sound_locks()
  unfold before.has_sound_locks()
}

proof fn no_line_without_requests<n>(leap: Leap<n>) {
  require leap.has_sound_locks(), leap.open_requests == 0
  claim every lock in 0..leap.lines.size { not leap.is_lined_up(lock) }

  unfold leap.has_sound_locks()
}

// A change to one request leaves the locks sound, if its own line has followed it.
proof fn locks_follow_one_ticket<n>(leap: Leap<n>, before: Leap<n>, lock: Size, ticket: Int) {
  spec line = leap.lines[lock]
  spec old_line = before.lines[lock]

  require before.has_sound_locks(), identical(leap.tables, before.tables), lock < leap.lines.size
  require identical(leap.undos, before.undos), leap.busy_until >= before.busy_until
  require leap.has_other_locks_of(before, lock)
  require every other in 0..leap.seats.size {
    other == ticket
      or (leap.is_waiting(other) == before.is_waiting(other)
        and leap.is_offering(other) == before.is_offering(other)
        and leap.seats[other].request.lock == before.seats[other].request.lock)
  }

  require not before.is_waiting(ticket) or before.seats[ticket].request.lock == lock
  require not leap.is_waiting(ticket) or leap.is_in_line(ticket)
  require leap.is_sound_booking(lock), not leap.is_lined_up(lock) or leap.is_sound_line(lock)
  require not before.is_lined_up(lock) or every other in old_line.queue {
    other == ticket or (leap.is_lined_up(lock) and line.queue.has(other))
  }

  claim leap.has_sound_locks()

  unfold leap.has_sound_locks()
  unfold before.has_sound_locks()
}

proof fn keys_have_their_phases<n>(leap: Leap<n>) {
  require leap.is_between_events()
  claim every id, key in leap.agenda.keys { key >= origin and key % n != Int(Phase.release) } by {
    unfold leap.is_settled(id)
  }

  claim every key in leap.releases.keys {
    key == no_key or (key >= origin and key % n == Int(Phase.release))
  }
}

spec fn Leap.has_sound_request<n>(self, ticket: Int) -> Bool {
  Request { hold, time, spun, .. } = @seats.get(ticket)?.request else return false
  hold < @holds.size and 0 <= time <= i32.max_value() and i32.min_value() <= spun <= i32.max_value()
}

proof fn open_request_is_sound<n>(leap: Leap<n>, ticket: Int) {
  require leap.is_waiting(ticket), leap.is_settled(ticket / n)
  claim leap.has_sound_request(ticket)
}
