// Simulates a stretch of time many times faster than an event at a time, with the same results.
//
// Cores only affect each other through locks, so each runs ahead by itself as far as its next
// request, and only the requests are taken in order of time. A leap goes from one *quiet* moment,
// when no task has a request, to another. If it meets something that it can't settle, it's
// abandoned.
//
// A request is settled in the cheapest of three ways. It's *booked* if nothing can preempt it,
// booked tentatively if it's preempted with nobody waiting (tentative.stet), and otherwise followed
// event by event (watched.stet). The last two repeat the Scheduler's rules, so a change there is
// needed here too. rules.stet states the rules that a leap is proved to keep.

part tables, tentative, watched
part core_invariants, lock_invariants, rules, table_invariants

import ../../task_set { CoreId, Span, TaskId, TaskSet, Time, ceilings_are_first_users }
import ../ledger { JobTally, Ledger, LockTally, Progress }
import ./agenda { Agenda, Entry, entry, id_of, key_of, first_is_least, no_key, nothing }
import ./backlog {
  Aim, Backlog, Horizon, Phase, Saved, Stop, Upcoming, are_arrivals, bit_count,
  bits_are_independent, first_bit, has_bit, is_lane_count, is_tick, peak_is_within_work,
  work_is_within_peak, no_request, origin, reach, total_cost, total_cost_of_one_change,
}
import ./line { Line, Unsettled, booked, nobody, out_of_order }

// A step that holds a lock. `next_lead` is the lead of the job's next hold, if it has one.
type Hold { lock: u32, length: i32, next_lead: i32, longest_spin: i32 = 0 }

// When the last request that a lock has taken is granted, and when it ends. If its booking is
// tentative, no other can be made before `firm_at`.
type Booking { start: i32 = 0, end: i32 = 0, firm_at: i32 = 0 }

pub type Leap<n> {
  // These are by core, and the seats then by lane.
  cores: List<Backlog<n>>,
  watches: List<Watch>,
  seats: List<Seat>,
  agenda: Agenda,

  // These are by hold.
  holds: List<Hold>,
  sources: List<HoldSource>,

  // These are by lock.
  bookings: List<Booking>,
  undos: List<Undo<n>>,
  lines: List<Line>,
  releases: Agenda,

  open_requests: Size = 0,
  busy_until: Int = 0,  // When the last of the other requests so far ends.
  last_quiet: Int where it >= origin = origin,
  postponed: Entry = 0,  // The last event that had to wait for a core that it sent back in time.

  tables: ProofOnly<Tables<n>>,
}
  // Its tables have the set's tasks and ceilings, and stay as they were made.
  claim @tables.is_sound()
  claim has_cores_of(@tables, @cores), has_seats_of(@tables, @seats)
  claim has_holds_of(@tables, @holds), has_sources_of(@tables, @sources)
  claim @watches.size == @cores.size, @lines.size == @tables.set.locks.size
  claim @bookings.size == @lines.size + 1, @undos.size == @lines.size
  claim @agenda.keys.size == @cores.size, @releases.keys.size == @lines.size

  claim every watch in @watches { watch.tentative.lock < @bookings.size }
  claim @open_requests == @watches.sum(watch => bit_count(watch.open))

// How a leap ended, in ticks from its start. If it was abandoned at `at`, then one that aims for
// `last_quiet` will land there.
pub type Outcome = landed(Time) | abandoned(Trouble)
pub data Trouble { at: Time, last_quiet: Time }

// The longest that a leap can be, in ticks.
pub fn Leap.longest<n>(self) -> Time { reach / n - 1 }

// Goes from the quiet moment `start` to the first one that's at least `goal` ticks later, but no
// more than `limit`. The ledger then has the steps that end at that moment, but not its arrivals.
// If the leap is abandoned, the ledger is left as it was.
pub fn Leap.attempt<n>(
  edit self,
  edit ledger: Ledger,
  start: Time,
  goal: Time,
  limit: Time,
) -> Outcome {
  require goal <= limit <= @longest()

  if not @load(ledger, start) { return :abandoned(Trouble { at: 0, last_quiet: 0 }) }
  outcome = @run(origin + goal * n, origin + limit * n)
  if outcome is :landed(ticks) { @store(edit ledger, start, ticks) }
  outcome
}

simd fn Leap.run<n>(edit self, horizon: Horizon, limit: Int) -> Outcome {
  proved require horizon <= limit < origin + reach
  proved require @has_sound_locks(),
    @has_every_release(),
    every id in 0..@cores.size { @is_loaded(id) }

  // No time overflows, and no index is out of range.
  claim never panics except [
    out_of_order,
    Seat.tally_latest,
    Seat.tally_oldest,
    JobTally.add,
    LockTally.add,
  ]

  // It only lands when no lock has a line.
  claim if result is :landed(_) {
    every lock in 0..@lines.size { not @is_lined_up(lock) }
  }

  for id in 0..@cores.size {
    invariant every other in 0..@cores.size {
      if other < id { @is_settled(other) } else { @is_loaded(other) }
    }

    spec before = self
    proof unfold @is_loaded(id)
    if not @watch(id) { @run_ahead(id, horizon) }
    proof other_cores_are_kept(self, before, id)
    proof locks_stay_sound(self, before)
  }

  loop {
    invariant @is_between_events()

    // Most of the time goes here.
    gate = min(@releases.first, entry(horizon, 0))
    while @agenda.first < gate {
      // The rules in rules.stet follow from this, so they also hold between two bookings.
      invariant @is_between_events()

      spec before = self
      proof first_is_least(@agenda)
      proof first_is_least(@releases)
      id = id_of(@agenda.first)
      if not @book(id, i32(key_of(@agenda.first) & -n)) { break }
      @run_ahead(id, horizon)
      proof other_cores_are_kept(self, before, id)
    }

    proof first_is_least(@agenda)
    proof first_is_least(@releases)
    event = min(@agenda.first, @releases.first)
    now = key_of(event) & -n
    if now >= horizon {
      landing = max(horizon, @busy_until)
      if landing <= min(now, limit) and @open_requests == 0 {
        proof no_line_without_requests(self)
        return :landed((landing - origin) / n)
      }

      if now > limit { return @abandon(limit) }
    }

    free_core = @handle(event, horizon) catch Unsettled(_) { return @abandon(now) }
    if free_core is some(id) {
      spec before = self
      @run_ahead(id, horizon)
      proof other_cores_are_kept(self, before, id)
    }
  }
}

fn Leap.abandon<n>(self, now: Int) -> Outcome {
  :abandoned(Trouble { at: (now - origin) / n, last_quiet: (@last_quiet - origin) / n })
}

// Runs a core ahead, and puts its next event on the agenda. All that `book` needs is looked up now,
// while the processor has other work to overlap with it.
inline fn Leap.run_ahead<n>(edit self, id: CoreId, horizon: Horizon) {
  proved require @is_sound(id), not @is_watched(id)
  claim never panics
  claim @is_settled(id) and @changes_only_work_on(id, old self)

  prove first_bit(0) == 32 and every k in 0..n {
    @is_aimed(id, k) and @has_its_work(id, k) and @seats[id * n + k].queued == 0
  }

  edit core = @cores[id]
  Stop { rank, request, arrival } = core.run_ahead(horizon)
  prove @is_sound(id)
  prove @is_uneventful_until(id, core.clock)
  if request >= arrival {
    core.upcoming.latest_start = 0
    return @agenda.set(id, entry(arrival + Int(Phase.arrival), id))
  }

  @agenda.set(id, entry(request + Int(Phase.request), id))
  hold = core.aims[rank].hold
  prove @is_aimed(id, rank)
    and @tables.is_sound_seat(id, rank)
    and hold < @seats[id * n + rank].holds.end
  prove @tables.has_sound_hold(hold)
  Hold { lock, length, next_lead, .. } = @holds[hold]
  core.upcoming = Upcoming { hold, lock, length, latest_start: i32(arrival - length) }
  core.aims[rank] = Aim { hold: hold + 1, lead: next_lead }
  proof bits_are_independent(core.wanting, rank)
  prove (u32(next_lead == no_request) << rank)
    == if next_lead == no_request { u32(1 << rank) } else { 0 }
  core.wanting ^= u32(next_lead == no_request) << rank
  prove core.knows_if_wanting(rank)
  prove core.knows_who_wants()
  prove @is_aimed(id, rank) and @has_its_work(id, rank)
}

// Settles a core's next request at once, if nothing arrives there before its hold would end. Then
// nothing can preempt it, and those that join the line after it make no difference to it. This
// returns false if something does arrive, or if the core's next event isn't a request.
inline fn Leap.book<n>(edit self, id: CoreId, now: i32) -> Bool {
  spec request = (old @cores)[id].upcoming
  spec ahead = (old @bookings)[request.lock]

  proved require @is_between_events(), @is_next(id), now == @agenda.keys[id] - @agenda.keys[id] % n
  claim never panics
  claim @has_other_locks_of(old self, request.lock)

  // The hold starts as soon as those that asked before it are over, and none of them is preempted
  // while it waits.
  claim if result {
    Booking { start, end, .. } = @bookings[request.lock]
    not (old self).is_lined_up(request.lock)
      and now >= ahead.firm_at
      and start == max(now, ahead.end)
      and @holds.get(request.hold) is some(hold)
      and hold.lock == request.lock
      and end == start + hold.length
  }

  // No task above its ceiling has work, or arrives before it's over.
  claim if result {
    @sources.get(request.hold) is some(source)
      and @tables.set.is_ceiling(id, request.lock, source.ceiling)
      and (old @cores)[id].reaches(source.ceiling) == now
      and are_arrivals(@cores[id].next, @bookings[request.lock].end)
  }

  claim if result {
    @is_sound(id)
      and not @is_watched(id)
      and @changes_only_work_on(id, old self)
      and @has_sound_locks()
      and every lock in 0..@lines.size { @is_lined_up(lock) == (old self).is_lined_up(lock) }
  } else {
    identical(self, old self)
  }

  proof unfold @is_settled(id)
  prove @is_sound_booking(request.lock)
  edit core = @cores[id]
  Upcoming { hold, lock, length, latest_start } = core.upcoming
  edit booking = @bookings[lock]
  start = max(now, booking.end)
  if start > latest_start { return false }

  prove start + length <= core.next[0] and @tables.has_sound_hold(hold)
  spec rank = @sources[hold].rank
  prove first_bit(0) == 32 and @is_aimed(id, rank) and hold < @seats[id * n + rank].holds.end
  if start > now {
    if now < booking.firm_at { return false }
    @holds[hold].longest_spin = max(@holds[hold].longest_spin, start - now)
    core.spin(now, start - now)
  }

  booking.start = start
  booking.end = start + length
  @busy_until = max(@busy_until, Int(booking.end))
  true
}
