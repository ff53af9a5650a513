// The rules about lending, as they hold between any two events of a leap. Those about the order of
// grants are claims of `book`, `open_request` and `release`. None of this is compiled.

part of leap

pub proof fn leaps_keep_the_rules(eight: Leap<8>, sixteen: Leap<16>, thirty_two: Leap<32>) {
  claim if eight.is_between_events() { eight.keeps_the_rules() } by { rules_follow(eight) }
  claim if sixteen.is_between_events() { sixteen.keeps_the_rules() } by { rules_follow(sixteen) }
  claim if thirty_two.is_between_events() { thirty_two.keeps_the_rules() } by {
    rules_follow(thirty_two)
  }
}

spec fn Leap.keeps_the_rules<n>(self) -> Bool {
  every id in 0..@cores.size, rank in 0..n {
    @helps_its_holder(id, rank)
      and every lock in 0..@lines.size { @yields_to_urgent_tasks(id, rank, lock) }
  }
}

// While a request has its core, its lock's holder is running, and the release is on the agenda.
spec fn Leap.helps_its_holder<n>(self, id: CoreId, rank: Size) -> Bool {
  require id < @cores.size, rank < n

  if not @is_open(id, rank) or any above in 0..rank { @is_open(id, above) } { return true }
  Request { lock, ceiling, .. } = @seats[id * n + rank].request
  @tables.set.is_ceiling(id, lock, ceiling)
    and if @cores[id].reaches(ceiling) == @cores[id].clock {
      @lines.get(lock) is some(line)
        and line.queue.has(line.host)
        and @releases.keys[lock] == line.since + line.time_left
    }
}

// A core is only lent or spun on while no task above the lock's ceiling has work or a request
// there, and it's looked at again by the tick that one arrives.
spec fn Leap.yields_to_urgent_tasks<n>(self, id: CoreId, rank: Size, lock: Size) -> Bool {
  require id < @cores.size, rank < n

  ticket = id * n + rank
  if not (@is_lined_up(lock) and (@lines[lock].host == ticket or @lines[lock].has_offer(ticket))) {
    return true
  }

  ceiling = @seats[ticket].request.ceiling
  @tables.set.is_ceiling(id, lock, ceiling) and every urgent in 0..min(ceiling, n) {
    @cores[id].work(urgent) == 0
      and not @is_open(id, urgent)
      and @agenda.keys[id] / n <= @cores[id].next[urgent] / n
  }
}

proof fn rules_follow<n>(leap: Leap<n>) {
  require leap.is_between_events()
  claim leap.keeps_the_rules()

  prove every id in 0..leap.cores.size, rank in 0..n { leap.helps_its_holder(id, rank) } by {
    holder_is_helped(leap, id, rank)
  }

  prove every id in 0..leap.cores.size, rank in 0..n, lock in 0..leap.lines.size {
    leap.yields_to_urgent_tasks(id, rank, lock)
  } by {
    urgent_tasks_come_first(leap, id, rank, lock)
  }
}

proof fn holder_is_helped<n>(leap: Leap<n>, id: CoreId, rank: Size) {
  require leap.is_between_events(), id < leap.cores.size, rank < n
  claim leap.helps_its_holder(id, rank)

  ticket = id * n + rank
  if first_bit(leap.watches[id].open) != rank { return }
  unfold leap.is_settled(id)
  prove leap.has_its_work(id, rank) and leap.tables.is_sound_seat(id, rank)
  prove leap.is_waiting(ticket)
  prove leap.is_in_line(ticket) and leap.is_sound_line(leap.seats[ticket].request.lock)
}

proof fn urgent_tasks_come_first<n>(leap: Leap<n>, id: CoreId, rank: Size, lock: Size) {
  require leap.is_between_events(), id < leap.cores.size, rank < n
  claim leap.yields_to_urgent_tasks(id, rank, lock)

  ticket = id * n + rank
  if not leap.is_lined_up(lock) { return }
  if not leap.lines[lock].has_offer(ticket) { return }
  prove leap.is_waiting(ticket) and leap.is_offering(ticket)
  unfold leap.is_settled(id)
  work_is_within_peak(leap.cores[id])
}
