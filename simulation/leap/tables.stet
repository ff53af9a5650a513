// Builds a leap's tables from a set, fills them from the ledger, and writes them back.

part of leap

// A task, in its lane.
type Seat {
  task: TaskId? = none,
  cost: Int = 0,  // The length of a job, in marks.
  holds: Span = Span {},
  time_allowed: Int = 1,
  tally: JobTally = JobTally {},
  queued: Int = 0,  // How many jobs wait for an earlier one to end.
  request: Request = Request {},
}

// What's seldom needed of a hold. The tally is of its open requests, in marks.
type HoldSource { use: Size, rank: Int, ceiling: Int, lead: i32, tally: LockTally = LockTally {} }

// Returns none if a core has more than n tasks, or if the set's times are too long for the lanes.
pub fn Leap.new<n>(set: TaskSet) -> Leap<n>? {
  proved require is_lane_count(n)
  claim if result is some(leap) {
    identical(leap.tables.set, set)
      and every core in 0..set.core_count { leap.has_seated(core, set.tasks_on(core)) }
  }

  if [set.core_count, set.segments.size, set.locks.size].any(count => count >= u32.max_value()) {
    return none
  }

  for core in 0..set.core_count {
    invariant every done in 0..core {
      work_of(set, set.tasks_on(done)) < reach / n and set.tasks_on(done).size <= n
    }

    tasks = set.tasks_on(core)
    work = tasks.sum(task => set.segments_of(task).sum(segment => i128(segment.length)))
    prove work == work_of(set, tasks)
    if tasks.size > n or work >= reach / n { return none }
    if tasks.any(task => set.tasks[task].period >= reach / n) { return none }
  }

  cores = List.filled(set.core_count, Backlog<n>.new())
  seats = List.filled(set.core_count * n, Seat {})
  var leap = Leap<n> {
    tables: proof_only(Tables { set, cores, seats, holds: [], sources: [] }),
    cores,
    seats,
    holds: [],
    sources: [],
    bookings: List.filled(set.locks.size + 1, Booking {}),
    agenda: Agenda.new(set.core_count),
    watches: List.filled(set.core_count, Watch {}),
    undos: List.filled(set.locks.size, Undo { backlog: Backlog<n>.new().saved() }),
    lines: List.filled(set.locks.size, Line.new()),
    releases: Agenda.new(set.locks.size),
  }

  hold_count = set.segments.count(segment => segment.lock is not none)
  leap.holds.reserve(hold_count)
  leap.sources.reserve(hold_count)
  for core in 0..set.core_count {
    invariant identical(leap.tables.set, set)
    invariant every done in 0..core { leap.has_seated(done, set.tasks_on(done)) }
    invariant every later in core..set.core_count { total_cost(leap.cores[later].costs) == 0 }

    for rank, task in set.tasks_on(core) {
      invariant identical(leap.tables.set, set)
      invariant every done in 0..core { leap.has_seated(done, set.tasks_on(done)) }
      invariant leap.has_seated(core, set.tasks_on(core)[..rank])
      invariant every later in core + 1..set.core_count { total_cost(leap.cores[later].costs) == 0 }
      invariant total_cost(leap.cores[core].costs) <= work_of(set, set.tasks_on(core)[..rank]) * n

      prove work_of(set, set.tasks_on(core)[..rank + 1]) <= work_of(set, set.tasks_on(core))
      leap.add_task(set, task, core, rank)
    }
  }

  leap
}

fn Leap.add_task<n>(edit self, set: TaskSet, task: TaskId, core: CoreId, rank: Size) {
  proved require identical(@tables.set, set),
    core < @cores.size,
    rank < n,
    set.task_of_rank(core, rank) == task
  proved require total_cost(@cores[core].costs) + job_length(set, task) * n < reach
  claim identical(@tables.set, set)
  claim every at, seat in @seats {
    seat.task == if at == core * n + rank { some(task) } else { (old @seats)[at].task }
  }

  claim every id in 0..@cores.size { id == core or @cores[id].costs == (old @cores)[id].costs }
  claim total_cost(@cores[core].costs)
    <= total_cost((old @cores)[core].costs) + job_length(set, task) * n

  proof ceilings_are_first_users(set, core)
  cost = set.segments_of(task).sum(segment => segment.length) * n
  prove 0 < cost < reach and cost == job_length(set, task) * n
  first = @holds.size
  var lead = cost
  for at, segment in set.segments_of(task) {
    invariant lead == set.segments_of(task)[at..].sum(rest => rest.length) * n and lead <= cost
    invariant @holds.size == @sources.size and first <= @holds.size
    invariant every hold in 0..first {
      @holds[hold] == (old @holds)[hold] and @sources[hold] == (old @sources)[hold]
    }

    invariant every hold in first..@holds.size {
      is_sound_hold(hold, @holds, @sources, set.locks.size, n)
        and @sources[hold].rank == rank
        and lead + @holds[hold].length <= @sources[hold].lead <= cost
        and (@holds[hold].next_lead == no_request) == (hold + 1 == @holds.size)
        and set.is_ceiling(core, @holds[hold].lock, @sources[hold].ceiling)
    }

    if segment.lock is some(lock) {
      prove set.is_ceiling(core, lock, set.uses[segment.use].ceiling) and set.is_user(task, lock)
      prove set.uses[segment.use].ceiling <= rank
      if @holds.size > first { @holds[@holds.size - 1].next_lead = i32(lead) }
      @holds.push(Hold { lock: u32(lock), length: i32(segment.length * n), next_lead: no_request })
      @sources.push(HoldSource {
        use: segment.use,
        rank,
        ceiling: set.uses[segment.use].ceiling,
        lead: i32(lead),
      })
    }

    lead -= segment.length * n
  }

  period = set.tasks[task].period
  time_allowed = set.tasks[task].time_allowed()
  holds = Span { start: first, end: u32(@holds.size) }
  @seats[core * n + rank] = Seat { task, cost, holds, time_allowed }

  edit backlog = @cores[core]
  backlog.period[rank] = i32(period * n)
  backlog.costs[rank][rank..].fill(i32(cost))
  backlog.first_aims[rank] = aim_at(@sources, first, holds)
  backlog.wants_lock[rank] = u32(holds.end > first) << rank
  backlog.slack[rank] = i32((min(time_allowed, period) - period) * n)
  proof total_cost_of_one_change(@cores[core].costs, (old @cores)[core].costs, rank)
  @tables =
    proof_only(Tables { set, cores: @cores, seats: @seats, holds: @holds, sources: @sources })
  prove @tables.is_sound_seat(core, rank)
  prove every id in 0..@cores.size, k in 0..n {
    if id != core or k != rank { @tables.is_sound_seat(id, k) }
  } by {
    prove (old @tables).is_sound_seat(id, k)
    prove id * n + k != core * n + rank
  }
}

fn aim_at(sources: [HoldSource], hold: Size, holds: Span) -> Aim {
  Aim { hold: u32(hold), lead: if hold < holds.end { sources[hold].lead } else { no_request } }
}

// Returns false if the ledger's state is beyond the lanes' reach.
fn Leap.load<n>(edit self, ledger: Ledger, start: Time) -> Bool {
  claim if result {
    @has_sound_locks() and @has_every_release() and every id in 0..@cores.size { @is_loaded(id) }
  }

  @watches.fill(Watch {})
  @open_requests = 0
  for id in 0..@cores.size {
    invariant every other, watch in @watches {
      watch.open == 0 and if other < id { @is_loaded(other) } else { watch == Watch {} }
    }

    spec before = self
    if not @load_core(ledger, start, id) { return false }
    proof other_cores_are_kept(self, before, id)
  }

  for edit hold in @holds { hold.longest_spin = 0 }
  for edit source in @sources { source.tally = LockTally {} }
  @bookings.fill(Booking {})
  @releases.clear()
  (@busy_until, @last_quiet, @postponed) = (origin, origin, 0)
  prove first_bit(0) == 32
  true
}

inline fn Leap.load_core<n>(edit self, ledger: Ledger, start: Time, id: CoreId) -> Bool {
  proved require id < @cores.size, @watches[id] == Watch {}
  claim if result {
    @is_loaded(id) and @watches[id].open == 0 and @has_other_cores_of(old self, id)
  }

  @cores[id].clock = proof_only(origin)
  prove first_bit(0) == 32
  var done = origin
  for rank in 0..n {
    invariant @has_other_cores_of(old self, id) and @is_loaded_up_to(id, rank, done)

    if @seats[id * n + rank].task is some(task) {
      done = @load_task(ledger, task, start, id, rank, done) else return false
    } else {
      @clear_lane(id, rank, done)
    }
  }

  proof peak_is_within_work(@cores[id], @cores[id], n)
  prove @cores[id].has_sound_tables()
  prove @cores[id].peak() < 2 * reach by { unfold total_cost(@cores[id].costs) }
  prove @cores[id].is_sound()
  prove @is_sound(id)
  true
}

// A lane that has no task has no work, and its next arrival is out of reach.
inline fn Leap.clear_lane<n>(edit self, id: CoreId, rank: Int, begins: Int) {
  proved require 0 <= rank < n, @is_loaded_up_to(id, rank, begins)
  claim @is_loaded_up_to(id, rank + 1, begins) and @has_other_cores_of(old self, id)

  edit core = @cores[id]
  core.next[rank] = i32(origin + 2 * reach + rank)
  (core.done[rank], core.job_end[rank], core.worst[rank]) = (i32(begins), 0, 0)
  edit seat = @seats[id * n + rank]
  seat.queued = 0
  prove @tables.is_sound_seat(id, rank)
  @aim(id, rank, copy seat.holds.end)
}

// Given when the more urgent tasks' work will be done, this returns when this task's will be too.
inline fn Leap.load_task<n>(
  edit self,
  ledger: Ledger,
  task: TaskId,
  start: Time,
  id: CoreId,
  rank: Int,
  begins: Int,
) -> Int? {
  proved require 0 <= rank < n, @is_loaded_up_to(id, rank, begins), @seats[id * n + rank].cost > 0
  claim if result is some(done) {
    @is_loaded_up_to(id, rank + 1, done) and @has_other_cores_of(old self, id)
  }

  prove @tables.is_sound_seat(id, rank)
  account = ledger.accounts[task]

  // A set that leaps has no move cost, and so no trips home.
  Progress { finished, unfinished, segment, time_left, .. } = account.progress
  wait = account.beat.arrival_of(finished + unfinished) - u64(start)
  if wait >= reach / n or unfinished >= reach { return none }

  edit core = @cores[id]
  core.next[rank] = i32(origin + Int(wait) * n + rank)
  longest = min(account.tally.longest_response, account.beat.period)
  core.worst[rank] = min(i32((longest - account.beat.period) * n), core.slack[rank])

  edit seat = @seats[id * n + rank]
  seat.tally = account.tally
  seat.queued = max(unfinished - 1, 0)
  proof queued_work_adds_up(seat.queued, seat.cost, n)
  var hold = seat.holds.end, done = begins
  core.job_end[rank] = 0
  if unfinished > 0 {
    steps = ledger.segments[segment..account.segments.end]
    hold -= steps.count(step => step.lock is not none)
    ticks = time_left + steps[1..].sum(step => step.length)
    if ticks <= 0
        or hold < seat.holds.start
        or aim_at(@sources, hold, seat.holds).lead > ticks * n {
      panic("the ledger has the job's next hold within what's left of it")
    }

    done += ticks * n + seat.queued * seat.cost
    if done >= origin + reach { return none }
    core.job_end[rank] = i32(done)
  }

  core.done[rank] = i32(done)
  @aim(id, rank, hold)
  prove @is_loaded_lane(id, rank)
  done
}

fn Leap.store<n>(edit self, edit ledger: Ledger, start: Time, ticks: Time) {
  now = origin + ticks * n
  for id, core in @cores {
    for rank in 0..n {
      edit seat = @seats[id * n + rank]
      task = seat.task else break
      is_unfinished = core.job_end[rank] > now
      if not is_unfinished { seat.tally_latest(core, rank) }

      // The core gets to this task once the more urgent ones are done.
      begins = if rank == 0 { now } else { max(now, Int(core.done[rank - 1])) }
      work_left = if is_unfinished {
        core.done[rank] - begins - seat.queued * seat.cost
      } else {
        seat.cost
      }

      edit account = ledger.accounts[task]
      var segment = account.segments.end - 1, time_left = work_left / n
      while time_left > ledger.segments[segment].length {
        time_left -= ledger.segments[segment].length
        segment -= 1
      }

      unfinished = Int(is_unfinished) + seat.queued
      finished = account.beat.count_before(start + ticks) - unfinished
      account.progress = Progress { finished, unfinished, segment, time_left }
      account.tally = seat.tally
      worst = account.beat.period + core.worst[rank] / n
      account.tally.longest_response = max(seat.tally.longest_response, worst)
    }
  }

  for place, source in @sources {
    booked_spin = Int(@holds[place].longest_spin)
    ledger.tallies[source.use].add(LockTally {
      longest_spin: max(source.tally.longest_spin, booked_spin) / n,
      longest_wait: max(source.tally.longest_wait, booked_spin) / n,
      loans: source.tally.loans,
      borrowed: source.tally.borrowed / n,
    })
  }
}

// Counts a task's latest job, if it has had one in this leap. It has to have ended.
inline fn Seat.tally_latest<n>(edit self, core: Backlog<n>, rank: Int) {
  if core.job_end[rank] == 0 { return }
  @tally.add((core.job_end[rank] - core.latest_arrival(rank)) / n, @time_allowed)
}

// Counts a task's oldest job, when others are queued behind it.
inline fn Seat.tally_oldest<n>(edit self, core: Backlog<n>, rank: Int, end: Int) {
  arrival = core.latest_arrival(rank) - @queued * core.period[rank]
  @tally.add((end - arrival) / n, @time_allowed)
}
