// What's true of each core during a leap. None of this is compiled.

part of leap

spec fn Leap.is_open<n>(self, id: CoreId, rank: Int) -> Bool {
  id < @watches.size and has_bit(@watches[id].open, rank)
}

spec fn Leap.is_watched<n>(self, id: CoreId) -> Bool {
  id < @watches.size and (@watches[id].open != 0 or @watches[id].behind != 0)
}

// Returns the lead of a lane that's aimed at this hold.
spec fn Tables.aimed_lead<n>(self, seat: Seat, hold: Int) -> Int {
  lead = lead_of(hold, seat.holds, @sources)
  if seat.queued > 0 { max(lead, n) + queued_work(seat.queued, seat.cost) } else { lead }
}

spec fn queued_work(queued: Int, cost: Int) -> Int {
  opaque

  queued * cost
}

proof fn queued_work_adds_up(queued: Int, cost: Int, n: Int) {
  require queued >= 0, cost >= 0, n > 0, cost % n == 0
  claim queued_work(queued, cost) == queued * cost and queued_work(0, cost) == 0
  claim queued_work(queued, cost) % n == 0
    and queued_work(queued, cost) >= 0
    and (cost == 0 or queued_work(queued, cost) >= queued)
  claim queued_work(queued + 1, cost) == queued_work(queued, cost) + cost
}

spec fn Leap.is_aimed<n>(self, id: CoreId, rank: Int) -> Bool {
  require id < @cores.size, 0 <= rank < n

  seat = @seats[id * n + rank]
  Aim { hold, lead } = @cores[id].aims[rank]
  seat.queued >= 0
    and (seat.queued == 0 or seat.cost > 0)
    and has_bit(@watches[id].behind, rank) == (seat.queued > 0)
    and seat.holds.start <= hold <= seat.holds.end
    and lead == @tables.aimed_lead(seat, hold)
}

// A lane with an open request has just the work that follows its hold.
spec fn Leap.has_its_work<n>(self, id: CoreId, rank: Int) -> Bool {
  require id < @cores.size, 0 <= rank < n

  core = @cores[id]
  if not @is_open(id, rank) { return core.aims[rank].lead <= core.work(rank) }

  Seat { holds, queued, cost, request, .. } = @seats[id * n + rank]
  hold = @tables.holds.get(request.hold) else return false
  source = @tables.sources[request.hold]
  holds.start <= request.hold < holds.end
    and request.lock == hold.lock
    and request.ceiling == source.ceiling
    and core.work(rank) == source.lead - hold.length + queued_work(queued, cost)
    and 0 <= request.time <= core.clock
    and 0
      <= request.spun + (if @watches[id].offered == rank { core.clock } else { 0 })
      <= core.clock
}

spec fn Leap.knows_its_top<n>(self, id: CoreId) -> Bool {
  require id < @cores.size

  Watch { open, behind, ceiling, offered, since, .. } = @watches[id]
  top = first_bit(open)
  (every k in n..32 { not has_bit(open, k) and not has_bit(behind, k) })
    and if open == 0 {
      offered == nobody
    } else {
      0 <= ceiling <= top < n
        and ceiling == @seats[id * n + top].request.ceiling
        and since == @cores[id].clock
        and (offered == nobody or offered == top)
    }
}

// This holds even partway through one of the core's events.
spec fn Leap.is_sound<n>(self, id: CoreId) -> Bool { @is_sound_apart_from(id, nobody) }

spec fn Leap.is_sound_apart_from<n>(self, id: CoreId, lane: Int) -> Bool {
  id < @cores.size and @cores[id].is_sound() and @knows_its_top(id) and every rank in 0..n {
    rank == lane or (@is_aimed(id, rank) and @has_its_work(id, rank))
  }
}

// A core is offered for its top request exactly when no task above that one's ceiling has work.
spec fn Leap.is_offered_if_free<n>(self, id: CoreId) -> Bool {
  require id < @cores.size

  Watch { open, ceiling, offered, .. } = @watches[id]
  open == 0 or (offered != nobody) == (@cores[id].reaches(ceiling) == @cores[id].clock)
}

// Says whether a core has no arrival, request or resumption before this time.
spec fn Leap.is_uneventful_until<n>(self, id: CoreId, time: Int) -> Bool {
  require id < @cores.size

  core = @cores[id]
  Watch { open, ceiling, offered, .. } = @watches[id]
  is_tick(time, n)
    and are_arrivals(core.next, time)
    and (open == 0 or offered != nobody or time <= core.reaches(ceiling))
    and every k in 0..n {
      (open != 0 and k >= ceiling) or time <= core.done[k] - core.aims[k].lead
    }
}

// Says whether a core's upcoming request, or the last tick of a job that's behind, is at this time.
spec fn Leap.requests_at<n>(self, id: CoreId, time: Int) -> Bool {
  require id < @cores.size

  core = @cores[id]
  Watch { open, behind, ceiling, .. } = @watches[id]
  hold = core.upcoming.hold
  rank = if behind == 0 {
    @tables.sources.get(hold)?.rank else nobody
  } else {
    first_bit(core.wanting)
  }

  if not (0 <= rank < n) { return false }

  seat = @seats[id * n + rank]
  (open == 0 or rank < ceiling)
    and core.reaches(rank) <= time < core.done[rank]
    and seat.holds.start <= hold <= seat.holds.end
    and time == core.done[rank] - @tables.aimed_lead(seat, hold)
    and (hold == seat.holds.end or @tables.holds.get(hold)?.lock == core.upcoming.lock)
}

// A hold that starts by `latest_start` ends before anything arrives on its core.
spec fn Tables.can_be_booked<n>(self, core: Backlog<n>) -> Bool {
  Upcoming { hold, length, latest_start, .. } = core.upcoming
  @holds.get(hold)?.length == length and are_arrivals(core.next, latest_start + length)
}

// Describes a core between its events, when the agenda has the next of them.
spec fn Leap.is_settled<n>(self, id: CoreId) -> Bool {
  opaque

  require id < @cores.size

  core = @cores[id]
  phase = @agenda.keys[id] % n
  time = @agenda.keys[id] - phase
  is_request = phase == Int(Phase.request)
  @is_sound(id)
    and @is_offered_if_free(id)
    and @is_uneventful_until(id, time)
    and (if @is_watched(id) { core.clock <= time } else { core.clock == time })
    and (phase == Int(Phase.resumption)
      or (phase == Int(Phase.arrival) and core.is_next_arrival(time))
      or (is_request and @requests_at(id, time)))
    and (core.upcoming.latest_start == 0
      or (is_request and not @is_watched(id) and @tables.can_be_booked(core)))
}

// Describes a core whose first lanes have been loaded, with work that lasts until `done`.
spec fn Leap.is_loaded_up_to<n>(self, id: CoreId, lanes: Int, done: Int) -> Bool {
  id < @cores.size
    and 0 <= lanes <= n
    and @cores[id].clock == origin
    and @watches[id].open == 0
    and @knows_its_top(id)
    and done == @cores[id].reaches(lanes)
    and done < origin + reach
    and done % n == 0
    and every rank in 0..lanes { @is_loaded_lane(id, rank) }
}

spec fn Leap.is_loaded_lane<n>(self, id: CoreId, rank: Int) -> Bool {
  require id < @cores.size, 0 <= rank < n

  core = @cores[id]
  core.is_sound_lane(rank)
    and core.knows_if_wanting(rank)
    and is_tick(core.next[rank] - rank, n)
    and (core.cost(rank) > 0 or core.next[rank] >= origin + 2 * reach)
    and @is_aimed(id, rank)
    and core.aims[rank].lead <= core.work(rank)
}

// Describes a core at the start of a leap.
spec fn Leap.is_loaded<n>(self, id: CoreId) -> Bool {
  opaque

  @is_sound(id) and @watches[id].open == 0
}

spec fn Leap.has_core_of<n>(self, before: Leap<n>, id: CoreId) -> Bool {
  id < @cores.size
    and id < before.cores.size
    and identical(@cores[id], before.cores[id])
    and @watches[id] == before.watches[id]
    and @agenda.keys[id] == before.agenda.keys[id]
    and every at in id * n..id * n + n {
      @seats[at].queued == before.seats[at].queued
        and @seats[at].request == before.seats[at].request
    }
}

spec fn Leap.has_other_cores_of<n>(self, before: Leap<n>, id: Int) -> Bool {
  identical(@tables, before.tables)
    and every other in 0..@cores.size { other == id or @has_core_of(before, other) }
}

spec fn Leap.has_requests_of<n>(self, before: Leap<n>) -> Bool {
  identical(@tables, before.tables)
    and (every id, watch in @watches {
      watch.open == before.watches[id].open and watch.offered == before.watches[id].offered
    })
    and every at, seat in @seats { seat.request == before.seats[at].request }
}

spec fn Leap.changes_only_work_on<n>(self, id: CoreId, before: Leap<n>) -> Bool {
  @has_other_cores_of(before, id) and @has_requests_of(before)
}

proof fn other_cores_are_kept<n>(leap: Leap<n>, before: Leap<n>, id: Int) {
  require leap.has_other_cores_of(before, id)
  claim every other in 0..leap.cores.size {
    if other != id and before.is_settled(other) { leap.is_settled(other) }
  } by {
    if other != id { core_is_kept(leap, before, other) }
  }

  claim every other in 0..leap.cores.size {
    if other != id and before.is_loaded(other) { leap.is_loaded(other) }
  } by {
    if other != id { core_is_kept(leap, before, other) }
  }
}

proof fn core_is_kept<n>(leap: Leap<n>, before: Leap<n>, id: CoreId) {
  require identical(leap.tables, before.tables), leap.has_core_of(before, id)
  claim if before.is_settled(id) { leap.is_settled(id) }
  claim if before.is_loaded(id) { leap.is_loaded(id) }

  prove if before.is_sound(id) { leap.is_sound(id) }
}

proof fn settled_core_can_wait<n>(leap: Leap<n>, id: CoreId, now: Int) {
  require id < leap.cores.size, leap.is_settled(id), is_tick(now, n), now <= leap.agenda.keys[id]
  claim leap.is_sound(id) and leap.is_offered_if_free(id) and leap.is_uneventful_until(id, now)
}
