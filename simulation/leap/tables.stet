// Builds a leap's tables from a set, fills them from the ledger, and writes them back.

part of leap

// A task, in its lane.
type Seat {
  task: TaskId? = none,
  cost: Int = 0,  // The length of a job, in marks.
  holds: Span = Span {},
  time_allowed: Int = 1,
  tally: JobTally = JobTally {},
  queued: Int = 0,  // How many jobs wait for an earlier one to end.
  request: Request = Request {},
}

// What's seldom needed of a hold. The tally is of its open requests, in marks.
type HoldSource { use: Size, rank: Int, ceiling: Int, lead: i32, tally: LockTally = LockTally {} }

// Returns none if a core has more than n tasks, or if the set's times are too long for the lanes.
pub fn Leap.new<n>(set: TaskSet) -> Leap<n>? {
  if [set.core_count, set.segments.size, set.locks.size].any(count => count >= u32.max_value()) {
    return none
  }

  for core in 0..set.core_count {
    tasks = set.tasks_on(core)
    work = tasks.sum(task => set.segments_of(task).sum(segment => i128(segment.length)))
    if tasks.size > n or work >= reach / n { return none }
    if tasks.any(task => set.tasks[task].period >= reach / n) { return none }
  }

  var leap = Leap<n> {
    cores: List.filled(set.core_count, Backlog<n>.new()),
    seats: List.filled(set.core_count * n, Seat {}),
    holds: [],
    sources: [],
    bookings: List.filled(set.locks.size + 1, Booking {}),
    agenda: Agenda.new(set.core_count),
    watches: List.filled(set.core_count, Watch {}),
    undos: List.filled(set.locks.size, Undo { backlog: Backlog<n>.new().saved() }),
    lines: List.filled(set.locks.size, Line.new()),
    releases: Agenda.new(set.locks.size),
  }

  hold_count = set.segments.count(segment => segment.lock is not none)
  leap.holds.reserve(hold_count)
  leap.sources.reserve(hold_count)
  for core in 0..set.core_count {
    for rank, task in set.tasks_on(core) { leap.add_task(set, task, core, rank) }
  }

  leap
}

fn Leap.add_task<n>(edit self, set: TaskSet, task: TaskId, core: CoreId, rank: Size) {
  cost = set.segments_of(task).sum(segment => segment.length) * n
  first = @holds.size
  var lead = cost
  for segment in set.segments_of(task) {
    if segment.lock is some(lock) {
      if @holds.size > first { @holds[@holds.size - 1].next_lead = i32(lead) }
      @holds.push(Hold { lock: u32(lock), length: i32(segment.length * n), next_lead: no_request })
      @sources.push(HoldSource {
        use: segment.use,
        rank,
        ceiling: set.uses[segment.use].ceiling,
        lead: i32(lead),
      })
    }

    lead -= segment.length * n
  }

  period = set.tasks[task].period
  time_allowed = set.tasks[task].time_allowed()
  holds = Span { start: first, end: @holds.size }
  @seats[core * n + rank] = Seat { task, cost, holds, time_allowed }

  edit backlog = @cores[core]
  backlog.period[rank] = i32(period * n)
  backlog.costs[rank][rank..].fill(i32(cost))
  backlog.first_aims[rank] = aim_at(@sources, first, holds)
  backlog.wants_lock[rank] = u32(holds.end > first) << rank
  backlog.slack[rank] = i32((min(time_allowed, period) - period) * n)
}

fn aim_at(sources: [HoldSource], hold: Size, holds: Span) -> Aim {
  Aim { hold: u32(hold), lead: if hold < holds.end { sources[hold].lead } else { no_request } }
}

// Returns false if the ledger's state is beyond the lanes' reach.
fn Leap.load<n>(edit self, ledger: Ledger, start: Time) -> Bool {
  @watches.fill(Watch {})
  for id in 0..@cores.size {
    var done = origin
    for rank in 0..n {
      @cores[id].job_end[rank] = 0
      @cores[id].next[rank] = i32(origin + 2 * reach + rank)
      if @seats[id * n + rank].task is some(task) {
        done = @load_task(ledger, task, start, id, rank, done) else return false
      }

      @cores[id].done[rank] = i32(done)
    }
  }

  for edit hold in @holds { hold.longest_spin = 0 }
  for edit source in @sources { source.tally = LockTally {} }
  @bookings.fill(Booking {})
  @releases.clear()
  (@open_requests, @busy_until, @last_quiet) = (0, origin, origin)
  true
}

// Given when the more urgent tasks' work will be done, this returns when this task's will be too.
inline fn Leap.load_task<n>(
  edit self,
  ledger: Ledger,
  task: TaskId,
  start: Time,
  id: CoreId,
  rank: Int,
  begins: Int,
) -> Int? {
  account = ledger.accounts[task]
  Progress { finished, unfinished, segment, time_left } = account.progress
  wait = account.beat.arrival_of(finished + unfinished) - u64(start)
  if wait >= reach / n or unfinished >= reach { return none }

  edit core = @cores[id]
  core.next[rank] = i32(origin + Int(wait) * n + rank)
  longest = min(account.tally.longest_response, account.beat.period)
  core.worst[rank] = min(i32((longest - account.beat.period) * n), core.slack[rank])

  edit seat = @seats[id * n + rank]
  seat.tally = account.tally
  seat.queued = max(unfinished - 1, 0)
  var hold = seat.holds.end, done = begins
  if unfinished > 0 {
    steps = ledger.segments[segment..account.segments.end]
    hold -= steps.count(step => step.lock is not none)
    done += (time_left + steps[1..].sum(step => step.length)) * n + seat.queued * seat.cost
    if done >= origin + reach { return none }
    core.job_end[rank] = i32(done)
  }

  @aim(id, rank, hold)
  done
}

fn Leap.store<n>(edit self, edit ledger: Ledger, start: Time, ticks: Time) {
  now = origin + ticks * n
  for id, core in @cores {
    for rank in 0..n {
      edit seat = @seats[id * n + rank]
      task = seat.task else break
      is_unfinished = core.job_end[rank] > now
      if not is_unfinished { seat.tally_latest(core, rank) }

      // The core gets to this task once the more urgent ones are done.
      begins = if rank == 0 { now } else { max(now, Int(core.done[rank - 1])) }
      work_left = if is_unfinished {
        core.done[rank] - begins - seat.queued * seat.cost
      } else {
        seat.cost
      }

      edit account = ledger.accounts[task]
      var segment = account.segments.end - 1, time_left = work_left / n
      while time_left > ledger.segments[segment].length {
        time_left -= ledger.segments[segment].length
        segment -= 1
      }

      unfinished = Int(is_unfinished) + seat.queued
      finished = account.beat.count_before(start + ticks) - unfinished
      account.progress = Progress { finished, unfinished, segment, time_left }
      account.tally = seat.tally
      worst = account.beat.period + core.worst[rank] / n
      account.tally.longest_response = max(seat.tally.longest_response, worst)
    }
  }

  for place, source in @sources {
    booked_spin = Int(@holds[place].longest_spin)
    ledger.tallies[source.use].add(LockTally {
      longest_spin: max(source.tally.longest_spin, booked_spin) / n,
      longest_wait: max(source.tally.longest_wait, booked_spin) / n,
      loans: source.tally.loans,
      borrowed: source.tally.borrowed / n,
    })
  }
}

// Counts a task's latest job, if it has had one in this leap. It has to have ended.
inline fn Seat.tally_latest<n>(edit self, core: Backlog<n>, rank: Int) {
  if core.job_end[rank] == 0 { return }
  @tally.add((core.job_end[rank] - core.latest_arrival(rank)) / n, @time_allowed)
}
