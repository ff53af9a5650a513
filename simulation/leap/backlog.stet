// One core's work, with a vector lane for each of its tasks, in order of rank.
//
// Steps and job ends aren't events here. Each lane says when the core will have done all the work
// that has arrived for that task and the more urgent ones. An arrival adds to those times in a few
// vector instructions, and the time of the next request or of a job's end can be read from them.

part backlog_invariants

// Times are in marks. With n lanes there are n marks in a tick, which leaves room for a lane's
// number or a Phase in the low bits. A leap starts at `origin`. It's shorter than `reach`, and so
// is each period. backlog_invariants.stet shows why every time then fits in an i32.
pub const reach = 1 << 28
pub const origin = reach

pub type Horizon = Int where origin <= it < origin + reach

// What happens at one instant, in order. Adding its number to a time makes a key.
pub type Phase = release | resumption | arrival | request

pub type Row<n> = [i32; n]

// A lead is how long before a task's work is done its next request comes. With this one, none does.
pub const no_request = -(1 << 30)

// `hold` is the task's next hold, as a place in the leap's list, and `lead` is that hold's.
pub data Aim { hold: u32 = 0, lead: i32 = no_request }

// A core's next request. If its hold starts by `latest_start`, it ends before anything arrives.
pub data Upcoming { hold: u32 = 0, lock: u32 = 0, length: i32 = 0, latest_start: i32 = 0 }

// Where running ahead stopped: before a request of this lane, or else before the next arrival.
pub data Stop { rank: Int, request: Int, arrival: Int }

type Period = i32 where 0 <= it < reach

pub data Backlog<n> {
  next: Row<n>,  // When the task's next job arrives, plus the lane's number.
  period: [Period; n],
  done: Row<n>,     // When the work of this lane and those before it will be done.
  job_end: Row<n>,  // When the task's latest job ends, or 0 if it has had none.
  aims: [Aim; n],
  first_aims: [Aim; n],
  wants_lock: [u32; n],  // The lane's bit, if the task holds any lock.

  // These are responses less the period: the longest so far, and the longest that's unremarkable,
  // since the job neither missed its deadline nor ran into the next.
  worst: Row<n>,
  slack: Row<n>,

  costs: [Row<n>; n],  // What each task's job adds to `done`.
  wanting: u32 = 0,    // The lanes that have a request to come.
  upcoming: Upcoming = Upcoming {},
  clock: ProofOnly<Int> = proof_only(origin),  // The time that the core has got to.
}

pub fn Backlog.new<n>() -> Backlog<n> {
  claim result.has_sound_tables() and total_cost(result.costs) == 0

  zeros = [i32(0); n]
  Backlog {
    next: zeros,
    period: [0; n],
    done: zeros,
    job_end: zeros,
    aims: [Aim {}; n],
    first_aims: [Aim {}; n],
    wants_lock: [0; n],
    worst: zeros,
    slack: zeros,
    costs: [zeros; n],
  }
}

// All that running ahead changes.
pub type Saved<n> {
  next: Row<n>,
  done: Row<n>,
  job_end: Row<n>,
  aims: [Aim; n],
  worst: Row<n>,
  wanting: u32,
  upcoming: Upcoming,
  clock: ProofOnly<Int>,
}

pub inline fn Backlog.saved<n>(self) -> Saved<n> {
  Saved {
    next: @next,
    done: @done,
    job_end: @job_end,
    aims: @aims,
    worst: @worst,
    wanting: @wanting,
    upcoming: @upcoming,
    clock: @clock,
  }
}

pub inline fn Backlog.restore<n>(edit self, saved: Saved<n>) {
  (@next, @done, @job_end, @aims) = (saved.next, saved.done, saved.job_end, saved.aims)
  (@worst, @wanting, @upcoming) = (saved.worst, saved.wanting, saved.upcoming)
  @clock = saved.clock
}

// Returns the lane that makes the next request, since a more urgent task's work is done first.
pub inline fn Backlog.requester<n>(self) -> Int {
  claim never panics
  claim 0 <= result < n and (has_bit(@wanting, result) or result == n - 1)
  claim every k in 0..result { not has_bit(@wanting, k) }

  (@wanting | (u32(1) << (n - 1))).trailing_zeros()
}

pub inline fn Backlog.request_time<n>(self, rank: Int) -> Int {
  Int(@done[rank]) - @aims[rank].lead
}

// Moves the clock on, as the core does its own work. This compiles to nothing.
pub inline fn Backlog.work_until<n>(edit self, now: ProofOnly<Int>) {
  proved require @has_sound_work(), is_tick(now, n), now >= @clock
  claim @has_sound_work()
  claim identical(self, Backlog { ..old self, clock: now })
  claim every k in 0..n {
    every above in 0..=k {
      if now <= (old self).reaches(above) { @work(k) == (old self).work(k) }
    }
  }

  proof work_is_within_peak(self)
  @clock = now
  proof peak_is_kept(self, old self, n)
}

// Takes in the arrivals that concern no other core, up to the first event that does. That's a
// request, an arrival from `horizon` on, or one that follows a remarkable job.
pub inline fn Backlog.run_ahead<n>(edit self, horizon: Horizon) -> Stop {
  proved require @is_sound(), @is_before_its_requests()
  claim never panics
  claim @is_sound() and @is_before_its_requests() and @clock >= old @clock
  claim @is_next_arrival(result.arrival) and @clock == min(result.request, result.arrival)
  claim 0 <= result.rank < n and result.request == @done[result.rank] - @aims[result.rank].lead
  claim every k in 0..n { @aims[k] == (old @aims)[k] or @aims[k] == @first_aims[k] }

  var next = @next
  loop {
    invariant @has_sound_work() and are_arrivals(next, @clock) and @clock >= old @clock
    invariant @knows_who_wants() and @is_before_its_requests()
    invariant every k in 0..n { next[k] >= (old @next)[k] }

    first = least_in_each(next)
    now = Int(first[0] & i32(-n))
    rank = Int(first[0] & (n - 1))
    requester = @requester()
    request = @request_time(requester)
    prove next[rank] == now + rank and are_arrivals(next, now)
    @work_until(proof_only(min(request, now)))
    prove @is_before_its_requests()
    if request < now or now >= horizon or not @accept_response(rank, now) {
      @next = next
      return Stop { rank: requester, request, arrival: now }
    }

    @add_job(edit next, first, rank)
    @aim_at_first(rank)
  }
}

// Looks ahead at a hold that would end at `end` if nothing preempted it. Returns when its last
// preemption is over and when it really ends. Returns none if that's after `horizon`, or if a task
// arrives first that's as urgent as the holder and either takes locks or isn't above the ceiling.
pub inline fn Backlog.preempted_hold<n>(
  self,
  holder: Int,
  ceiling: Int,
  end: Int,
  horizon: Horizon,
) -> (Int, Int)? {
  proved require @is_sound(), 0 <= end, end % n == 0
  claim never panics
  claim if result is some((resumes, ends)) {
    0 <= resumes <= ends and end <= ends <= horizon and ends % n == 0
  }

  var next = copy @next, resumes = 0, ends = end
  while ends <= horizon {
    invariant 0 <= resumes <= ends and end <= ends and ends % n == 0

    first = least_in_each(next)
    now = Int(first[0] & i32(-n))
    rank = Int(first[0] & (n - 1))
    if now >= ends { return (resumes, ends) }
    if rank <= holder {
      if rank >= ceiling or @wants_lock[rank] != 0 { return none }
      resumes = max(resumes, now) + @costs[rank][rank]
      ends += @costs[rank][rank]
    }

    for k in 0..n { next[k] += @period[k] & mask(next[k] == first[k]) }
  }

  none
}

// Notes the response of a task's latest job as the next arrives, unless it's remarkable.
pub inline fn Backlog.accept_response<n>(edit self, rank: Int, now: Int) -> Bool {
  overshoot = @job_end[rank] - now
  if overshoot <= @worst[rank] { return true }
  if overshoot > @slack[rank] { return false }
  @worst[rank] = i32(overshoot)
  true
}

// Returns the rank of the task whose job arrives next, and when.
pub inline fn Backlog.next_arrival<n>(self) -> (Int, Int) {
  proved require @is_sound()
  claim never panics
  claim 0 <= result.0 < n and @next[result.0] == result.1 + result.0 and @is_next_arrival(result.1)

  first = least_in_each(@next)[0]
  (Int(first & (n - 1)), Int(first & ~(n - 1)))
}

pub inline fn Backlog.latest_arrival<n>(self, rank: Int) -> Int {
  @next[rank] - rank - @period[rank]
}

pub inline fn Backlog.add_next_job<n>(edit self, rank: Int) {
  proved require @is_sound(), 0 <= rank < n, @next[rank] == @clock + rank, @has_room_for_job(rank)
  claim never panics
  claim @is_sound() and @has_one_more_job(rank, old self)

  var next = @next
  @add_job(edit next, [next[rank]; n], rank)
  @next = next
}

inline fn Backlog.add_job<n>(edit self, edit next: Row<n>, first: Row<n>, rank: Int) {
  require every k in 0..n { first[k] < origin + 2 * reach }
  proved require @has_sound_work(), are_arrivals(next, @clock), @has_room_for_job(rank)
  proved require 0 <= rank < n,
    next[rank] == @clock + rank,
    every k in 0..n { first[k] == @clock + rank }
  claim never panics
  claim @has_sound_work() and are_arrivals(next, @clock) and @has_one_more_job(rank, old self)
  claim every k in 0..n { next[k] >= (old next)[k] }

  proof work_is_within_peak(self)
  proof cost_is_within_total(@costs, rank)
  prove every k in 0..n { (next[k] == first[k]) == (k == rank) }
  cost = @costs[rank]
  for k in 0..n {
    invariant every lane in k..n {
      next[lane] == (old next)[lane]
        and @done[lane] == (old @done)[lane]
        and @job_end[lane] == (old @job_end)[lane]
    }

    invariant every lane in 0..k {
      ends = (old @job_end)[lane]
      next[lane] == (old next)[lane] + (if lane == rank { @period[lane] } else { 0 })
        and @done[lane] == (old self).reaches(lane + 1) + cost[lane]
        and @job_end[lane] == if lane == rank or ends > @clock { @done[lane] } else { ends }
    }

    now = first[k] & i32(-n)
    arrives = mask(next[k] == first[k])
    next[k] += @period[k] & arrives
    @done[k] = max(@done[k], now) + cost[k]
    prove now == @clock and arrives == (if k == rank { -1 } else { 0 })
    prove (@done[k] & (arrives | mask(@job_end[k] > now)))
      == (if k == rank or @job_end[k] > now { @done[k] } else { 0 })

    @job_end[k] = max(@job_end[k], @done[k] & (arrives | mask(@job_end[k] > now)))
  }

  prove @has_one_more_job(rank, old self)
  proof if (old self).work(rank) == 0 {
    peak_is_kept(self, old self, n)
  } else {
    peak_is_within_work(self, old self, n)
  }
}

pub inline fn Backlog.aim_at_first<n>(edit self, rank: Int) {
  proved require @has_sound_tables(), @knows_who_wants(), 0 <= rank < n
  proved require @aims[rank].lead == no_request
  claim never panics
  claim @knows_who_wants() and every k in 0..n {
    @aims[k] == if k == rank { @first_aims[k] } else { (old @aims)[k] }
  }

  @aims[rank] = @first_aims[rank]
  @wanting |= @wants_lock[rank]
}

// Puts off all of the core's work by a spin that starts now. Nothing may arrive until the spin and
// its hold are over, so it doesn't matter that the lanes with no work move too.
pub inline fn Backlog.spin<n>(edit self, now: i32, length: i32) {
  proved require @is_sound(),
    now == @clock,
    length >= 0,
    length % n == 0,
    are_arrivals(@next, now + length)
  claim never panics
  claim @is_sound() and @clock == now + length and @has_work_of(old self)

  proof work_is_within_peak(self)
  prove now + length <= @next[0]
  for k in 0..n {
    @done[k] += length
    @job_end[k] += length & mask(@job_end[k] > now)
  }

  @clock = proof_only(Int(now) + length)
  proof peak_is_kept(self, old self, n)
}

// Takes a hold that's requested now out of the work of its task, and of those that wait for that.
pub inline fn Backlog.take_out<n>(edit self, rank: Int, now: i32, length: i32) {
  proved require @is_sound(),
    0 <= rank < n,
    now == @clock,
    0 <= length <= min(@work(rank), reach),
    length % n == 0,
    @reaches(rank) == now
  claim never panics
  claim @is_sound() and every k in 0..n {
    @done[k] == (old @done)[k] - if k >= rank { length } else { 0 }
  }

  claim every k in 0..n {
    @work(k) == (old self).work(k) - if k == rank { length } else { 0 }
  }

  proof work_is_within_peak(self)
  for k in 0..n {
    taken = length & mask(i32(k) >= i32(rank))
    @done[k] -= taken
    @job_end[k] -= taken & mask(@job_end[k] > now)
  }

  prove every k in 0..n {
    @done[k] == (old @done)[k] - if k >= rank { length } else { 0 }
  }

  prove every k in 0..n {
    @job_end[k]
      == (old @job_end)[k] - if k >= rank and (old @job_end)[k] > now { length } else { 0 }
  }

  proof peak_is_kept(self, old self, n)
}

// Puts off the work at or below a ceiling, for a stretch in which a request had the core.
pub inline fn Backlog.occupy<n>(edit self, ceiling: Int, start: i32, length: i32) {
  proved require @is_sound(),
    start == @clock,
    length >= 0,
    length % n == 0,
    are_arrivals(@next, start + length)

  // A request never has the core while a task above its ceiling has work, or as one arrives.
  proved require 0 <= ceiling < n, @reaches(ceiling) == start
  claim never panics
  claim @is_sound()
    and @clock == start + length
    and @has_work_of(old self)
    and @reaches(ceiling) == @clock

  proof work_is_within_peak(self)
  prove start + length <= @next[0]
  for k in 0..n {
    added = length & mask(i32(k) >= i32(ceiling))
    @done[k] = max(@done[k], start) + added
    @job_end[k] += added & mask(@job_end[k] > start)
  }

  @clock = proof_only(Int(start) + length)
  proof peak_is_kept(self, old self, n)
}

inline fn mask(condition: Bool) -> i32 {
  if condition { -1 } else { 0 }
}

// Returns a row whose every lane has the least of this one's.
inline fn least_in_each<n>(row: Row<n>) -> Row<n> {
  proved require is_lane_count(n)
  claim never panics
  claim every k in 0..n { result[k] == result[0] }
  claim (every k in 0..n { result[0] <= row[k] }) and any k in 0..n { result[0] == row[k] }

  var least = row
  if n > 16 { least = paired<n, 16>(least) }
  if n > 8 { least = paired<n, 8>(least) }
  paired<n, 1>(paired<n, 2>(paired<n, 4>(least)))
}

inline fn paired<n, apart>(row: Row<n>) -> Row<n> {
  proved require is_lane_count(n)
  claim never panics
  claim every whole: Row<n> {
    if has_least_of_each_class(row, whole, 2 * apart) {
      has_least_of_each_class(result, whole, apart)
    }
  }

  var least = [i32(0); n]
  for k in 0..n { least[k] = min(row[k], row[k ^ (apart & (n - 1))]) }
  least
}
