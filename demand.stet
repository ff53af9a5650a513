// Works out how long some work can take on a core that more urgent tasks keep interrupting.

import ./task_set { Length, Time }

// A task that takes up to `cost` ticks of its core in each period.
pub data Load { cost: i128, period: Length } where cost >= 0

// Shares of a core are fixed-point numbers, in which this is the whole core.
const whole_core: i128 = 1 << 126

// Most searches end within this many rounds, which cost less than a good starting point does.
const quick_rounds = 16

// A task has no response bound if its backlog hasn't cleared with this many jobs.
pub const longest_backlog = 1000

// Returns the most that a task's jobs can take of a window, if one arrives as it starts.
spec fn most_taken(load: Load, window: Int) -> Int {
  if window <= 0 { 0 } else { ((window - 1) / load.period + 1) * Int(load.cost) }
}

spec fn has_room(window: Int, work: Int, loads: [Load]) -> Bool {
  work + loads.sum(load => most_taken(load, window)) <= window
}

// Says whether a backlog's first few jobs are sure to have ended by `time`.
spec fn have_ended_by(time: Int, jobs: Int, own: Load, blocking: Int, loads: [Load]) -> Bool {
  any end in 1..=time { has_room(end, jobs * Int(own.cost) + blocking, loads) }
}

// Returns the longest response in a *backlog*, in which each of a task's jobs arrives before the
// last one has ended. Returns none if one is beyond `limit`, or the backlog doesn't clear in time.
pub fn longest_response(own: Load, blocking: i128, loads: [Load], limit: Time) -> Time? {
  require own.cost > 0, blocking >= 0

  // Some job ends by the next one's arrival, and none up to there takes longer than the result.
  claim if result is some(bound) {
    bound <= limit and any last in 1..=1000 {
      have_ended_by(last * own.period, last, own, Int(blocking), loads) and every job in 1..=last {
        have_ended_by((job - 1) * own.period + bound, job, own, Int(blocking), loads)
      }
    }
  }

  var longest = try time_to_finish(own.cost + blocking, loads, limit)

  // If the core can't spare a job's cost in each period, no backlog ever clears.
  if longest > own.period and earliest_finish(own.cost, loads, own.period) is none { return none }

  var jobs = 1, end = i128(longest)
  while end > i128(jobs) * own.period {
    invariant 1 <= jobs <= 1000 and longest <= limit
    invariant end > 0 and has_room(Int(end), jobs * Int(own.cost) + Int(blocking), loads)
    invariant every job in 1..=jobs {
      have_ended_by((job - 1) * own.period + longest, job, own, Int(blocking), loads)
    }

    if jobs == longest_backlog { return none }
    arrival = i128(jobs) * own.period
    jobs += 1
    end = try grow_to_fit(end + own.cost, jobs * own.cost + blocking, loads, arrival + limit)
    longest = max(longest, Time(end - arrival))
  }

  longest
}

// What a lock's holders can spend moving: `fixed` in any stretch of time, and a load's cost for
// each job that it can start there.
pub data Moves { fixed: i128, loads: List<Load> } where fixed >= 0

// Returns a time in which the moves cost at least `ticks`. None of the loads may be free.
pub fn Moves.time_to_spend(self, ticks: i128) -> i128 {
  if ticks <= @fixed { return 0 }
  load = @loads.min_by(each => each.period) else panic("only an interrupter makes a holder move")
  ((ticks - @fixed - 1) / load.cost + 1) * load.period
}

// A request lasts for at most `window`, and holders spend at most `moving` of that on their moves.
pub data Allowance { moving: Time, window: Time }

// Finds the shortest window that has room for its moves, for the work and for every job that can
// arrive during it. Returns none if that's longer than `limit`.
pub fn find_allowance(moves: Moves, work: i128, loads: [Load], limit: Time) -> Allowance? {
  require work > 0
  claim if result is some(Allowance { moving, window }) {
    1 <= window <= limit
      and moving == moves.fixed + moves.loads.sum(load => most_taken(load, window))
      and has_room(window, Int(work) + moving, loads)
  }

  // Joining them with `+` would allocate twice.
  var all_loads = List<Load>()
  all_loads.reserve(loads.size + moves.loads.size)
  all_loads.extend(loads)
  all_loads.extend(moves.loads)
  window = try time_to_finish(work + moves.fixed, all_loads, limit)
  Allowance { moving: try demand(Time(moves.fixed), moves.loads, window, limit), window }
}

// Returns the shortest time that has room for the work and for every job that can arrive during it,
// or none if that's longer than `limit`.
pub inline fn time_to_finish(work: i128, loads: [Load], limit: Time) -> Time? {
  require work >= 0
  claim if result is some(time) { has_room(time, Int(work), loads) and time <= limit }

  if work == 0 { return 0 }
  if work > limit { return none }

  // Every task has a job at the start.
  var window = Int(work)
  for load in loads {
    if load.cost >= load.period or load.cost > limit - window { return none }
    window += Int(load.cost)
  }

  Time(try grow_to_fit(window, work, loads, limit))
}

// Does the same, given a `start` that's no longer than the answer. Its times may not fit in an Int.
inline fn grow_to_fit(start: i128, work: i128, loads: [Load], limit: i128) -> i128? {
  require 0 < work <= start
  claim if result is some(time) {
    has_room(Int(time), Int(work), loads) and start <= time <= limit
  }

  if start > limit { return none }

  var window = start, round = 0
  loop {
    needed = if limit <= Int.max_value() {
      i128(try demand(Int(work), loads, Int(window), Int(limit)))
    } else {
      try wide_demand(work, loads, window, limit)
    }

    if needed <= window { return window }
    round += 1
    window = if round == quick_rounds {
      max(needed, try earliest_finish(work, loads, limit))
    } else {
      needed
    }
  }
}

// Each load's cost has to be less than its period, so that its demand fits in a u64.
inline fn demand(work: Time, loads: [Load], window: Length, limit: Time) -> Time? {
  claim if result is some(needed) {
    needed == work + loads.sum(load => most_taken(load, window)) and needed <= limit
  }

  var room = u64(limit - work)
  for load in loads {
    taken = (u64(window - 1) / u64(load.period) + 1) * u64(load.cost)
    if taken > room { return none }
    room -= taken
  }

  limit - Int(room)
}

// Does the same in 128 bits, which is slower.
fn wide_demand(work: i128, loads: [Load], window: i128, limit: i128) -> i128? {
  require window > 0
  claim if result is some(needed) {
    needed == work + loads.sum(load => most_taken(load, Int(window))) and needed <= limit
  }

  var needed = work
  for load in loads { needed += ((window - 1) / load.period + 1) * load.cost }
  if needed > limit { none } else { needed }
}

// Work can't finish sooner than the core's spare share allows. Without this, the search would creep
// all the way to its limit on a core that has nothing to spare.
fn earliest_finish(work: i128, loads: [Load], limit: i128) -> i128? {
  claim if result is some(time) and work > 0 { time <= limit }

  var spare = whole_core
  for load in loads {
    spare -= share(load)
    if spare <= 0 { return none }
  }

  slowdown = whole_core / spare
  if slowdown > limit / work { none } else { work * slowdown }
}

// This rounds down, and divides in two halves so that it fits in 128 bits.
fn share(load: Load) -> i128 {
  scaled = load.cost << 63
  ((scaled / load.period) << 63) + (((scaled % load.period) << 63) / load.period)
}
