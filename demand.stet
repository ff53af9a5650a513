// Works out how long some work can take on a core that more urgent tasks keep interrupting.

import ./task_set { Length, Time }

// A task that takes up to `cost` ticks of its core in each period.
pub data Load { cost: i128, period: Length } where cost >= 0

// Shares of a core are fixed-point numbers, in which this is the whole core.
const whole_core: i128 = 1 << 126

// Returns the shortest time that has room for the work and for every job that can arrive during it,
// or none if that's longer than `limit`.
pub fn time_to_finish(work: i128, loads: [Load], limit: Time) -> Time? {
  require work >= 0

  if work == 0 { return 0 }
  var window = try earliest_finish(work, loads, limit)
  loop {
    needed = try Time.of(demand(work, loads, window))
    if needed > limit { return none }
    if needed <= window { return window }
    window = needed
  }
}

fn demand(work: i128, loads: [Load], window: Time) -> i128 {
  var total = work
  for load in loads { total += i128(window.ceil_div(load.period)) * load.cost }
  total
}

// Work can't finish sooner than the core's spare share allows. Without this, the search would creep
// all the way to its limit on a core that has nothing to spare.
fn earliest_finish(work: i128, loads: [Load], limit: Time) -> Time? {
  var spare = whole_core
  for load in loads {
    if load.cost >= load.period { return none }
    spare -= share(load)
    if spare <= 0 { return none }
  }

  slowdown = whole_core / spare
  if slowdown > limit / work { none } else { Time(work * slowdown) }
}

// This rounds down, and divides in two halves so that it fits in 128 bits.
fn share(load: Load) -> i128 {
  scaled = load.cost << 63
  ((scaled / load.period) << 63) + (((scaled % load.period) << 63) / load.period)
}
