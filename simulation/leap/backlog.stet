// One core's work, with a vector lane for each of its tasks, in order of rank.
//
// Steps and job ends aren't events here. Each lane says when the core will have done all the work
// that has arrived for that task and the more urgent ones. An arrival adds to those times in a few
// vector instructions, and the time of the next request or of a job's end can be read from them.

// Times are in marks. With n lanes there are n marks in a tick, which leaves room for a lane's
// number or a Phase in the low bits. A leap starts at `origin`, and neither it, a period nor the
// work that's waiting on a core is as long as `reach`.
pub const reach = 1 << 28
pub const origin = reach

// What happens at one instant, in order. Adding its number to a time makes a key.
pub type Phase = release | resumption | arrival | request

pub type Row<n> = [i32; n]

// A lead is how long before a task's work is done its next request comes. With this one, none does.
pub const no_request = -(1 << 30)

// `hold` is the task's next hold, as a place in the leap's list, and `lead` is that hold's.
pub data Aim { hold: u32 = 0, lead: i32 = no_request }

pub data Lane {
  aim: Aim = Aim {},
  first_aim: Aim = Aim {},
  wants_lock: u32 = 0,  // The lane's bit, if the task holds any lock.

  // These are responses less the period: the longest so far, and the longest that's unremarkable,
  // since the job neither missed its deadline nor ran into the next.
  worst: i32 = 0,
  slack: i32 = 0,
}

pub data Backlog<n> {
  next: Row<n>,  // When the task's next job arrives, plus the lane's number.
  period: Row<n>,
  done: Row<n>,        // When the work of this lane and those before it will be done.
  job_end: Row<n>,     // When the task's latest job ends, or 0 if it has had none.
  costs: [Row<n>; n],  // What each task's job adds to `done`.
  lanes: [Lane; n],
  wanting: u32 = 0,     // The lanes that have a request to come.
  calm_until: Int = 0,  // Nothing arrives before this.
}

pub fn Backlog.new<n>() -> Backlog<n> {
  zeros = [i32(0); n]
  Backlog {
    next: zeros,
    period: zeros,
    done: zeros,
    job_end: zeros,
    costs: [zeros; n],
    lanes: [Lane {}; n],
  }
}

// Returns the lane that makes the next request, since a more urgent task's work is done first.
pub inline fn Backlog.requester<n>(self) -> Int {
  (@wanting | (u32(1) << (n - 1))).trailing_zeros()
}

pub inline fn Backlog.request_time<n>(self, rank: Int) -> Int {
  Int(@done[rank]) - @lanes[rank].aim.lead
}

// Takes in the arrivals that concern no other core, and returns the key of the first event that
// does. That's a request, an arrival from `horizon` on, or one that follows a remarkable job.
pub inline fn Backlog.run_ahead<n>(edit self, horizon: Int) -> Int {
  var next = @next
  loop {
    first = least_in_each(next)
    now = Int(first[0] & i32(-n))
    rank = Int(first[0] & (n - 1))
    request = @request_time(@requester())
    if (request < now) | (now >= horizon) or not @accept_response(rank, now) {
      @next = next
      @calm_until = now
      return min(request + Int(Phase.request), now + Int(Phase.arrival))
    }

    @add_job(edit next, first, rank)
    @aim_at_first(rank)
  }
}

// Notes the response of a task's latest job as the next arrives, unless it's remarkable.
pub inline fn Backlog.accept_response<n>(edit self, rank: Int, now: Int) -> Bool {
  overshoot = @job_end[rank] - now
  if overshoot <= @lanes[rank].worst { return true }
  if overshoot > @lanes[rank].slack { return false }
  @lanes[rank].worst = i32(overshoot)
  true
}

// Returns the rank of the task whose job arrives next, and when.
pub inline fn Backlog.next_arrival<n>(self) -> (Int, Int) {
  first = least_in_each(@next)[0]
  (Int(first & (n - 1)), Int(first & ~(n - 1)))
}

pub inline fn Backlog.latest_arrival<n>(self, rank: Int) -> Int {
  @next[rank] - rank - @period[rank]
}

pub inline fn Backlog.add_next_job<n>(edit self, rank: Int) {
  var next = @next
  @add_job(edit next, [next[rank]; n], rank)
  @next = next
}

inline fn Backlog.add_job<n>(edit self, edit next: Row<n>, first: Row<n>, rank: Int) {
  cost = @costs[rank]
  var done = @done, job_end = @job_end
  for k in 0..n {
    now = first[k] & i32(-n)
    arrives = mask(next[k] == first[k])
    next[k] += @period[k] & arrives
    done[k] = max(done[k], now) + cost[k]
    job_end[k] = max(job_end[k], done[k] & (arrives | mask(job_end[k] > now)))
  }

  @done = done
  @job_end = job_end
}

pub inline fn Backlog.aim_at_first<n>(edit self, rank: Int) {
  @lanes[rank].aim = @lanes[rank].first_aim
  @wanting |= @lanes[rank].wants_lock
}

// Puts off all of the core's work by a spin that starts now. Nothing may arrive until the spin and
// its hold are over, so it doesn't matter that the lanes with no work move too.
pub inline fn Backlog.spin<n>(edit self, now: i32, length: i32) {
  var done = @done, job_end = @job_end
  for k in 0..n {
    done[k] += length
    job_end[k] += length & mask(job_end[k] > now)
  }

  @done = done
  @job_end = job_end
}

// Takes a hold that's requested now out of the work of its task, and of those that wait for that.
pub inline fn Backlog.take_out<n>(edit self, rank: Int, now: i32, length: i32) {
  var done = @done, job_end = @job_end
  for k in 0..n {
    taken = length & mask(i32(k) >= i32(rank))
    done[k] -= taken
    job_end[k] -= taken & mask(job_end[k] > now)
  }

  @done = done
  @job_end = job_end
}

// Puts off the work at or below a ceiling, for a stretch in which a request had the core.
pub inline fn Backlog.occupy<n>(edit self, ceiling: Int, start: i32, length: i32) {
  var done = @done, job_end = @job_end
  for k in 0..n {
    added = length & mask(i32(k) >= i32(ceiling))
    done[k] = max(done[k], start) + added
    job_end[k] += added & mask(job_end[k] > start)
  }

  @done = done
  @job_end = job_end
}

inline fn mask(condition: Bool) -> i32 {
  if condition { -1 } else { 0 }
}

// Returns a row whose every lane has the least of this one's.
inline fn least_in_each<n>(row: Row<n>) -> Row<n> {
  var least = row
  if n > 16 { least = paired<n, 16>(least) }
  if n > 8 { least = paired<n, 8>(least) }
  paired<n, 1>(paired<n, 2>(paired<n, 4>(least)))
}

inline fn paired<n, apart>(row: Row<n>) -> Row<n> {
  var least = [i32(0); n]
  for k in 0..n { least[k] = min(row[k], row[k ^ (apart & (n - 1))]) }
  least
}
