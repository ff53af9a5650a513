// What a leap's proofs know of the tables that are made from the set. None of this is compiled.

part of leap

// A leap's lists as they were made. Only the fields that never change are read from here.
spec data Tables<n> {
  set: TaskSet,
  cores: List<Backlog<n>>,
  seats: List<Seat>,
  holds: List<Hold>,
  sources: List<HoldSource>,
}

spec fn Tables.has_sizes<n>(self) -> Bool {
  is_lane_count(n)
    and @cores.size == @set.core_count
    and @seats.size == @cores.size * n
    and @sources.size == @holds.size
    and @cores.size < u32.max_value()
    and @set.locks.size < u32.max_value()
    and @holds.size <= u32.max_value()
}

spec fn Tables.is_sound<n>(self) -> Bool {
  @has_sizes()
    and (every hold in 0..@holds.size { @has_sound_hold(hold) })
    and every id in 0..@cores.size {
      @cores[id].has_sound_tables() and every rank in 0..n { @is_sound_seat(id, rank) }
    }
}

spec fn Tables.has_sound_hold<n>(self, place: Size) -> Bool {
  @has_sizes()
    and place < @holds.size
    and is_sound_hold(place, @holds, @sources, @set.locks.size, n)
}

spec fn is_sound_hold(
  place: Size,
  holds: [Hold],
  sources: [HoldSource],
  locks: Int,
  n: Int,
) -> Bool {
  require place < holds.size, holds.size == sources.size, n > 0

  Hold { lock, length, next_lead, .. } = holds[place]
  HoldSource { rank, ceiling, lead, .. } = sources[place]
  lock < locks
    and 0 <= ceiling <= rank < n
    and 0 < length <= lead < reach
    and length % n == 0
    and lead % n == 0
    and (next_lead == no_request
      or (place + 1 < holds.size
        and next_lead == sources[place + 1].lead
        and next_lead <= lead - length))
}

spec fn Tables.is_sound_seat<n>(self, id: CoreId, rank: Int) -> Bool {
  require @has_sizes(), id < @cores.size, 0 <= rank < n

  Seat { task, cost, holds, .. } = @seats[id * n + rank]
  first = @cores[id].first_aims[rank]
  (task is none or task == @set.task_of_rank(id, rank))
    and cost == @cores[id].cost(rank)
    and 0 <= cost < reach
    and (cost == 0) == (task is none)
    and holds.start <= holds.end <= @holds.size
    and first.hold == holds.start
    and first.lead == lead_of(holds.start, holds, @sources)
    and every hold in holds.start..holds.end {
      @sources[hold].rank == rank
        and @sources[hold].lead <= cost
        and (@holds[hold].next_lead == no_request) == (hold + 1 == holds.end)
        and @set.is_ceiling(id, @holds[hold].lock, @sources[hold].ceiling)
    }
}

spec fn lead_of(hold: Int, holds: Span, sources: [HoldSource]) -> Int {
  if 0 <= hold < min(holds.end, sources.size) { Int(sources[hold].lead) } else { no_request }
}

spec fn has_cores_of<n>(tables: Tables<n>, cores: [Backlog<n>]) -> Bool {
  cores.size == tables.cores.size and every id, core in cores {
    core.has_tables_of(tables.cores[id]) and core.upcoming.lock <= tables.set.locks.size
  }
}

spec fn has_seats_of<n>(tables: Tables<n>, seats: [Seat]) -> Bool {
  seats.size == tables.seats.size and every at, seat in seats {
    Seat { task, cost, holds, .. } = tables.seats[at]
    seat.task == task and seat.cost == cost and seat.holds == holds
  }
}

spec fn has_holds_of<n>(tables: Tables<n>, holds: [Hold]) -> Bool {
  holds.size == tables.holds.size and every at, hold in holds {
    Hold { lock, length, next_lead, .. } = tables.holds[at]
    hold.lock == lock and hold.length == length and hold.next_lead == next_lead
  }
}

spec fn has_sources_of<n>(tables: Tables<n>, sources: [HoldSource]) -> Bool {
  sources.size == tables.sources.size and every at, source in sources {
    HoldSource { rank, ceiling, lead, .. } = tables.sources[at]
    source.rank == rank and source.ceiling == ceiling and source.lead == lead
  }
}

spec fn job_length(set: TaskSet, task: TaskId) -> Int {
  if task < set.tasks.size { set.segments_of(task).sum(segment => segment.length) } else { 0 }
}

spec fn work_of(set: TaskSet, tasks: [TaskId]) -> Int { tasks.sum(task => job_length(set, task)) }

spec fn Leap.has_seated<n>(self, core: CoreId, tasks: [TaskId]) -> Bool {
  core < @cores.size
    and tasks.size <= n
    and every rank, task in tasks { @seats[core * n + rank].task == task }
}
