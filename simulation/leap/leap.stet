// Simulates a stretch of time many times faster than an event at a time, with the same results.
//
// Cores only affect each other through locks, so each runs ahead by itself as far as its next
// request, and only the requests are taken in order of time. A leap goes from one *quiet* moment,
// when no task has a request, to another. If it meets something that it can't settle, it's
// abandoned.

part tables, watched

import ../../task_set { CoreId, Span, TaskId, TaskSet, Time }
import ../ledger { JobTally, Ledger, LockTally, Progress }
import ./agenda { Agenda, Entry, entry, id_of, key_of, nothing }
import ./backlog { Aim, Backlog, Lane, Phase, no_request, origin, reach }
import ./line { Line, Unsettled, booked, nobody }

// A step that holds a lock. `next_lead` is the lead of the job's next hold, if it has one.
type Hold { lock: u32, length: i32, next_lead: i32, longest_spin: i32 = 0 }

// When the last request that a lock has taken is granted, and when it ends.
type Booking { start: Int = 0, end: Int = 0 }

pub type Leap<n> {
  // These are by core, and the seats then by lane.
  cores: List<Backlog<n>>,
  watches: List<Watch>,
  seats: List<Seat>,
  agenda: Agenda,

  // These are by hold.
  holds: List<Hold>,
  sources: List<HoldSource>,

  // These are by lock.
  bookings: List<Booking>,
  lines: List<Line>,
  releases: Agenda,

  open_requests: Size = 0,
  busy_until: Int = 0,  // When the last of the other requests so far ends.
  last_quiet: Int = 0,
}

// How a leap ended, in ticks from its start. If it was abandoned at `at`, then one that aims for
// `last_quiet` will land there.
pub type Outcome = landed(Time) | abandoned(Trouble)
pub data Trouble { at: Time, last_quiet: Time }

// The longest that a leap can be, in ticks.
pub fn Leap.longest<n>(self) -> Time { reach / n - 1 }

// Goes from the quiet moment `start` to the first one that's at least `goal` ticks later, but no
// more than `limit`. The ledger then has the steps that end at that moment, but not its arrivals.
// If the leap is abandoned, the ledger is left as it was.
pub fn Leap.attempt<n>(
  edit self,
  edit ledger: Ledger,
  start: Time,
  goal: Time,
  limit: Time,
) -> Outcome {
  require goal <= limit <= @longest()

  if not @load(ledger, start) { return :abandoned(Trouble { at: 0, last_quiet: 0 }) }
  outcome = @run(origin + goal * n, origin + limit * n)
  if outcome is :landed(ticks) { @store(edit ledger, start, ticks) }
  outcome
}

simd fn Leap.run<n>(edit self, horizon: Int, limit: Int) -> Outcome {
  for id in 0..@cores.size {
    if not @watch(id) { _ = @run_ahead(id, horizon) }
  }

  loop {
    // Most of the time goes here.
    var first = @agenda.first()
    gate = min(@releases.first(), entry(horizon, 0))
    while first < gate and @book(id_of(first), key_of(first) & -n) {
      first = @run_ahead(id_of(first), horizon)
    }

    event = min(first, @releases.first())
    now = key_of(event) & -n
    if now >= horizon {
      landing = max(horizon, @busy_until)
      if landing <= min(now, limit) and @open_requests == 0 {
        return :landed((landing - origin) / n)
      }

      if now > limit { return @abandon(limit) }
    }

    free_core = @handle(event) catch Unsettled(_) { return @abandon(now) }
    if free_core is some(id) { _ = @run_ahead(id, horizon) }
  }
}

fn Leap.abandon<n>(self, now: Int) -> Outcome {
  :abandoned(Trouble { at: (now - origin) / n, last_quiet: (@last_quiet - origin) / n })
}

inline fn Leap.run_ahead<n>(edit self, id: CoreId, horizon: Int) -> Entry {
  @agenda.set(id, entry(@cores[id].run_ahead(horizon), id))
}

// Settles a core's next request at once, if nothing arrives there before its hold would end. Then
// nothing can preempt it, and those that join the line after it make no difference to it. This
// returns false if something does arrive, which includes the case that the event is an arrival.
inline fn Leap.book<n>(edit self, id: CoreId, now: Int) -> Bool {
  edit core = @cores[id]
  rank = core.requester()
  place = core.lanes[rank].aim.hold
  edit hold = @holds[place]
  edit booking = @bookings[hold.lock]
  start = max(now, booking.end)
  end = start + hold.length
  if end > core.calm_until { return false }

  booking = Booking { start, end }
  @busy_until = max(@busy_until, end)
  spin = i32(start - now)
  hold.longest_spin = max(hold.longest_spin, spin)
  core.spin(i32(now), spin)
  core.lanes[rank].aim = Aim { hold: place + 1, lead: hold.next_lead }
  core.wanting &= core.wanting - u32(hold.next_lead == no_request)
  true
}
