// Simulates a stretch of time many times faster than an event at a time, with the same results.
//
// Cores only affect each other through locks, so each runs ahead by itself as far as its next
// request, and only the requests are taken in order of time. A leap goes from one *quiet* moment,
// when no task has a request, to another. If it meets something that it can't settle, it's
// abandoned.
//
// A request is settled in the cheapest of three ways. It's *booked* if nothing can preempt it,
// booked tentatively if it's preempted with nobody waiting (tentative.stet), and otherwise followed
// event by event (watched.stet). The last two repeat the Scheduler's rules, so a change there is
// needed here too.

part table_invariants, tables, tentative, watched

import ../../task_set { CoreId, Span, TaskId, TaskSet, Time, ceilings_are_first_users }
import ../ledger { JobTally, Ledger, LockTally, Progress }
import ./agenda { Agenda, Entry, entry, id_of, key_of, nothing }
import ./backlog {
  Aim, Backlog, Horizon, Phase, Saved, Stop, Upcoming, no_request, origin, reach, total_cost,
  total_cost_of_one_change,
}
import ./line { Line, Unsettled, booked, nobody }

// A step that holds a lock. `next_lead` is the lead of the job's next hold, if it has one.
type Hold { lock: u32, length: i32, next_lead: i32, longest_spin: i32 = 0 }

// When the last request that a lock has taken is granted, and when it ends. If its booking is
// tentative, no other can be made before `firm_at`.
type Booking { start: i32 = 0, end: i32 = 0, firm_at: i32 = 0 }

pub type Leap<n> {
  // These are by core, and the seats then by lane.
  cores: List<Backlog<n>>,
  watches: List<Watch>,
  seats: List<Seat>,
  agenda: Agenda,

  // These are by hold.
  holds: List<Hold>,
  sources: List<HoldSource>,

  // These are by lock.
  bookings: List<Booking>,
  undos: List<Undo<n>>,
  lines: List<Line>,
  releases: Agenda,

  open_requests: Size = 0,
  busy_until: Int = 0,  // When the last of the other requests so far ends.
  last_quiet: Int = 0,

  tables: ProofOnly<Tables<n>>,
}
  // Its tables have the set's tasks and ceilings, and stay as they were made.
  claim @tables.is_sound()
  claim has_cores_of(@tables, @cores), has_seats_of(@tables, @seats)
  claim has_holds_of(@tables, @holds), has_sources_of(@tables, @sources)
  claim @watches.size == @cores.size, @lines.size == @tables.set.locks.size
  claim @bookings.size == @lines.size + 1, @undos.size == @lines.size
  claim @agenda.keys.size == @cores.size, @releases.keys.size == @lines.size

// How a leap ended, in ticks from its start. If it was abandoned at `at`, then one that aims for
// `last_quiet` will land there.
pub type Outcome = landed(Time) | abandoned(Trouble)
pub data Trouble { at: Time, last_quiet: Time }

// The longest that a leap can be, in ticks.
pub fn Leap.longest<n>(self) -> Time { reach / n - 1 }

// Goes from the quiet moment `start` to the first one that's at least `goal` ticks later, but no
// more than `limit`. The ledger then has the steps that end at that moment, but not its arrivals.
// If the leap is abandoned, the ledger is left as it was.
pub fn Leap.attempt<n>(
  edit self,
  edit ledger: Ledger,
  start: Time,
  goal: Time,
  limit: Time,
) -> Outcome {
  require goal <= limit <= @longest()

  if not @load(ledger, start) { return :abandoned(Trouble { at: 0, last_quiet: 0 }) }
  outcome = @run(origin + goal * n, origin + limit * n)
  if outcome is :landed(ticks) { @store(edit ledger, start, ticks) }
  outcome
}

simd fn Leap.run<n>(edit self, horizon: Horizon, limit: Int) -> Outcome {
  for id in 0..@cores.size {
    if not @watch(id) { @run_ahead(id, horizon) }
  }

  loop {
    // Most of the time goes here.
    gate = min(@releases.first, entry(horizon, 0))
    while @agenda.first < gate and @book(id_of(@agenda.first), i32(key_of(@agenda.first) & -n)) {
      @run_ahead(id_of(@agenda.first), horizon)
    }

    event = min(@agenda.first, @releases.first)
    now = key_of(event) & -n
    if now >= horizon {
      landing = max(horizon, @busy_until)
      if landing <= min(now, limit) and @open_requests == 0 {
        return :landed((landing - origin) / n)
      }

      if now > limit { return @abandon(limit) }
    }

    free_core = @handle(event, horizon) catch Unsettled(_) { return @abandon(now) }
    if free_core is some(id) { @run_ahead(id, horizon) }
  }
}

fn Leap.abandon<n>(self, now: Int) -> Outcome {
  :abandoned(Trouble { at: (now - origin) / n, last_quiet: (@last_quiet - origin) / n })
}

// Runs a core ahead, and puts its next event on the agenda. All that `book` needs is looked up now,
// while the processor has other work to overlap with it.
inline fn Leap.run_ahead<n>(edit self, id: CoreId, horizon: Horizon) {
  edit core = @cores[id]
  Stop { rank, request, arrival } = core.run_ahead(horizon)
  if request >= arrival {
    core.upcoming.latest_start = 0
    return @agenda.set(id, entry(arrival + Int(Phase.arrival), id))
  }

  @agenda.set(id, entry(request + Int(Phase.request), id))
  hold = core.aims[rank].hold
  Hold { lock, length, next_lead, .. } = @holds[hold]
  core.upcoming = Upcoming { hold, lock, length, latest_start: i32(arrival - length) }
  core.aims[rank] = Aim { hold: hold + 1, lead: next_lead }
  core.wanting ^= u32(next_lead == no_request) << rank
}

// Settles a core's next request at once, if nothing arrives there before its hold would end. Then
// nothing can preempt it, and those that join the line after it make no difference to it. This
// returns false if something does arrive, or if the core's next event isn't a request.
inline fn Leap.book<n>(edit self, id: CoreId, now: i32) -> Bool {
  edit core = @cores[id]
  Upcoming { hold, lock, length, latest_start } = core.upcoming
  edit booking = @bookings[lock]
  start = max(now, booking.end)
  if start > latest_start { return false }

  if start > now {
    if now < booking.firm_at { return false }
    @holds[hold].longest_spin = max(@holds[hold].longest_spin, start - now)
    core.spin(now, start - now)
  }

  booking.start = start
  booking.end = start + length
  @busy_until = max(@busy_until, Int(booking.end))
  true
}
