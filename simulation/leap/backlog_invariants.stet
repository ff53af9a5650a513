// The terms that a backlog's claims are written in, and why its times fit in 32 bits. None of this
// is compiled.
//
// No core's clock passes `origin + 2 * reach`, and less than `2 * reach` of work waits there. Jobs
// that don't queue are added without a check, so the limit is on the *peak*, which counts a whole
// job for each lane that has less.

part of backlog

pub spec fn is_lane_count(n: Int) -> Bool { n is 8 | 16 | 32 }

// Says whether this is a whole tick, and one that a core can get to.
pub spec fn is_tick(time: Int, n: Int) -> Bool {
  n > 0 and origin <= time <= origin + 2 * reach and time % n == 0
}

pub spec fn has_bit(bits: u32, rank: Int) -> Bool {
  opaque

  0 <= rank < 32 and ((bits >> rank) & 1) == 1
}

pub spec fn bit_count(bits: u32) -> Int {
  opaque

  claim 0 <= result <= 32 and (result == 0) == (bits == 0)

  bits.count_ones()
}

pub spec fn first_bit(bits: u32) -> Int {
  opaque

  claim 0 <= result <= 32 and (bits == 0) == (result == 32) and (bits == 0 or has_bit(bits, result))
  claim every k in 0..result { not has_bit(bits, k) }

  bits.trailing_zeros()
}

// Returns when the core will have done the work of the lanes before this one.
pub spec fn Backlog.reaches<n>(self, rank: Int) -> Int {
  if 0 < rank <= n { max(Int(@done[rank - 1]), @clock) } else { @clock }
}

pub spec fn Backlog.work<n>(self, rank: Int) -> Int { @reaches(rank + 1) - @reaches(rank) }

pub spec fn Backlog.cost<n>(self, rank: Int) -> Int { cost_in(@costs, rank) }

spec fn cost_in<n>(costs: [Row<n>; n], rank: Int) -> Int {
  if 0 <= rank < n { Int(costs[rank][rank]) } else { 0 }
}

pub spec fn total_cost<n>(costs: [Row<n>; n]) -> Int {
  opaque

  range_list(0, n).sum(k => cost_in(costs, k))
}

pub spec fn Backlog.peak<n>(self) -> Int { peak_of(@done, @clock, @costs, n) }

spec fn peak_of<n>(done: Row<n>, clock: Int, costs: [Row<n>; n], lanes: Int) -> Int {
  opaque

  if not (0 < lanes <= n) { return 0 }
  k = lanes - 1
  work = max(Int(done[k]), clock) - if k == 0 { clock } else { max(Int(done[k - 1]), clock) }
  peak_of(done, clock, costs, k) + max(work, cost_in(costs, k))
}

// Describes the fields that are set once, from the task set.
pub spec fn Backlog.has_sound_tables<n>(self) -> Bool {
  is_lane_count(n) and are_costs(@costs) and total_cost(@costs) < reach and every k in 0..n {
    @period[k] % n == 0
      and @slack[k] <= 0
      and is_lead(@first_aims[k].lead, n)
      and @first_aims[k].lead <= @cost(k)
      and @wants_lock[k] == if @first_aims[k].lead == no_request { 0 } else { u32(1) << k }
  }
}

pub spec fn Backlog.has_tables_of<n>(self, other: Backlog<n>) -> Bool {
  @period == other.period
    and @costs == other.costs
    and @slack == other.slack
    and @first_aims == other.first_aims
    and @wants_lock == other.wants_lock
}

pub spec fn are_costs<n>(costs: [Row<n>; n]) -> Bool {
  every rank in 0..n {
    costs[rank][rank] >= 0 and costs[rank][rank] % n == 0 and every k in 0..n {
      costs[rank][k] == if k < rank { 0 } else { costs[rank][rank] }
    }
  }
}

spec fn is_lead(lead: Int, n: Int) -> Bool {
  lead == no_request or (n > 0 and lead > 0 and lead % n == 0)
}

pub spec fn Backlog.is_sound<n>(self) -> Bool {
  @has_sound_work()
    and are_arrivals(@next, @clock)
    and @knows_who_wants()
    and every k in 0..n { @cost(k) > 0 or @next[k] >= origin + 2 * reach }
}

pub spec fn Backlog.has_sound_work<n>(self) -> Bool {
  @has_sound_tables()
    and is_tick(@clock, n)
    and @peak() < 2 * reach
    and every k in 0..n { @is_sound_lane(k) }
}

pub spec fn Backlog.is_sound_lane<n>(self, k: Int) -> Bool {
  require 0 <= k < n

  @done[k] >= origin
    and @done[k] % n == 0
    and @work(k) >= 0
    and @worst[k] <= 0
    and if @work(k) == 0 { 0 <= @job_end[k] <= @clock } else { @job_end[k] == @done[k] }
}

pub spec fn are_arrivals<n>(next: Row<n>, clock: Int) -> Bool {
  every k in 0..n { is_tick(next[k] - k, n) and next[k] - k >= clock }
}

pub spec fn Backlog.knows_who_wants<n>(self) -> Bool {
  every k in 0..n { @knows_if_wanting(k) }
}

pub spec fn Backlog.knows_if_wanting<n>(self, k: Int) -> Bool {
  0 <= k < n and is_lead(@aims[k].lead, n) and has_bit(@wanting, k) == (@aims[k].lead != no_request)
}

// Says whether every request that's to come is within the work that's waiting.
pub spec fn Backlog.is_before_its_requests<n>(self) -> Bool {
  every k in 0..n { @aims[k].lead <= @work(k) }
}

pub spec fn Backlog.is_next_arrival<n>(self, time: Int) -> Bool {
  are_arrivals(@next, time) and any k in 0..n { @next[k] - k == time }
}

pub spec fn Backlog.has_room_for_job<n>(self, rank: Int) -> Bool {
  @clock < origin + reach and @cost(rank) > 0 and (@work(rank) == 0 or @reaches(n) - @clock < reach)
}

pub spec fn Backlog.has_work_of<n>(self, other: Backlog<n>) -> Bool {
  every k in 0..n { @work(k) == other.work(k) }
}

pub spec fn Backlog.has_one_more_job<n>(self, rank: Int, before: Backlog<n>) -> Bool {
  every k in 0..n {
    @work(k) == before.work(k) + if k == rank { @cost(k) } else { 0 }
  }
}

pub spec fn Backlog.restored<n>(self, saved: Saved<n>) -> Backlog<n> {
  Saved { next, done, job_end, aims, worst, wanting, upcoming, clock } = saved
  Backlog { ..self, next, done, job_end, aims, worst, wanting, upcoming, clock }
}

// The lanes are done in order, and all within the peak.
pub proof fn work_is_within_peak<n>(backlog: Backlog<n>) {
  require every k in 0..n { backlog.work(k) >= 0 }
  claim every k in 0..n {
    backlog.done[k] <= backlog.clock + backlog.peak() and every above in 0..k {
      backlog.done[above] <= max(Int(backlog.done[k]), backlog.clock)
    }
  }

  lanes_are_within_peak(backlog, n)
}

proof fn lanes_are_within_peak<n>(backlog: Backlog<n>, lanes: Int) {
  require 0 <= lanes <= n, every k in 0..n { backlog.work(k) >= 0 }
  claim backlog.reaches(lanes)
    <= backlog.clock + peak_of(backlog.done, backlog.clock, backlog.costs, lanes)
  claim every k in 0..lanes {
    every above in 0..k {
      backlog.done[above] <= max(Int(backlog.done[k]), backlog.clock)
    }
  }

  if lanes > 0 { lanes_are_within_peak(backlog, lanes - 1) }
}

// The peak only grows if a lane that has more than a job gets more.
pub proof fn peak_is_kept<n>(now: Backlog<n>, before: Backlog<n>, lanes: Int) {
  require 0 <= lanes <= n, now.costs == before.costs
  require every k in 0..n { now.work(k) <= max(before.work(k), before.cost(k)) }
  claim peak_of(now.done, now.clock, now.costs, lanes)
    <= peak_of(before.done, before.clock, before.costs, lanes)

  if lanes > 0 { peak_is_kept(now, before, lanes - 1) }
}

// Even then, it's at most the work that was waiting and one job for each lane.
pub proof fn peak_is_within_work<n>(now: Backlog<n>, before: Backlog<n>, lanes: Int) {
  require 0 <= lanes <= n, now.costs == before.costs, are_costs(now.costs)
  require every k in 0..n {
    before.work(k) >= 0 and now.work(k) <= before.work(k) + before.cost(k)
  }

  claim peak_of(now.done, now.clock, now.costs, lanes)
    <= before.reaches(lanes) - before.clock + range_list(0, lanes).sum(k => cost_in(now.costs, k))

  if lanes > 0 { peak_is_within_work(now, before, lanes - 1) }
}

pub proof fn cost_is_within_total<n>(costs: [Row<n>; n], rank: Int) {
  require are_costs(costs), 0 <= rank < n
  claim costs[rank][rank] <= total_cost(costs)
}

// Says whether each lane has the least of those in `row` that are a multiple of `apart` away.
spec fn has_least_of_each_class<n>(least: Row<n>, row: Row<n>, apart: Int) -> Bool {
  apart > 0 and every k in 0..n {
    (every other in 0..n {
      if other % apart == k % apart { least[k] <= row[other] }
    }) and any other in 0..n { other % apart == k % apart and least[k] == row[other] }
  }
}

pub proof fn bits_are_independent(bits: u32, rank: Int) {
  spec bit = u32(1 << rank)

  require 0 <= rank < 32

  claim every k in 0..32 { has_bit(bits | bit, k) == (k == rank or has_bit(bits, k)) }
  claim every k in 0..32 { has_bit(bits & ~bit, k) == (k != rank and has_bit(bits, k)) }
  claim every k in 0..32 { has_bit(bits ^ bit, k) == ((k == rank) != has_bit(bits, k)) }
  claim ((bits & bit) != 0) == has_bit(bits, rank)
  claim if has_bit(bits, rank) {
    bit_count(bits & ~bit) == bit_count(bits) - 1
  } else {
    bit_count(bits | bit) == bit_count(bits) + 1
  }
}

pub proof fn total_cost_of_one_change<n>(costs: [Row<n>; n], before: [Row<n>; n], rank: Int) {
  require 0 <= rank < n, every k in 0..n { k == rank or costs[k] == before[k] }
  claim total_cost(costs) == total_cost(before) - before[rank][rank] + costs[rank][rank]
}
