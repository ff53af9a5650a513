// The terms that a set's claims are written in. None of this is compiled.

part of task_set

// Says whether a lock is in a task's steps.
internal spec fn TaskSet.is_user(self, task: Int, lock: Int) -> Bool {
  opaque

  0 <= task < @tasks.size and 0 <= lock < @locks.size and has_hold(@tasks[task].steps, @locks[lock])
}

// Says whether a task has a higher priority than all of a lock's users on its core.
internal spec fn TaskSet.is_above_ceiling(self, task: TaskId, lock: Int) -> Bool {
  task < @tasks.size and every id, other in @tasks {
    if other.core == @tasks[task].core and @is_user(id, lock) {
      @tasks[task].priority > other.priority
    }
  }
}

// Returns how many tasks are on the cores that come before this one.
internal spec fn TaskSet.tasks_before(self, core: Int) -> Int {
  @core_spans.get(core - 1)?.end else 0
}

// Says whether the spans follow one another from 0 to `size`.
spec fn tiles(spans: [Span], size: Int) -> Bool {
  (spans.last()?.end else 0) == size and every at, span in spans {
    span.start == (if at == 0 { 0 } else { spans[at - 1].end })
      and span.start <= span.end <= size
      and every earlier in 0..at { spans[earlier].end <= span.start }
  }
}

// Says whether a span of `ranked` lists all of a core's tasks, and no others.
spec fn lists_tasks_of(core: Int, span: Span, ranked: [TaskId], tasks: [Task]) -> Bool {
  span.end <= ranked.size
    and (every at in span.start..span.end {
      ranked[at] < tasks.size and tasks[ranked[at]].core == core
    })
    and every id, task in tasks {
      task.core != core or any at in span.start..span.end { ranked[at] == id }
    }
}

spec fn is_most_urgent_first(span: Span, ranked: [TaskId], tasks: [Task]) -> Bool {
  span.end <= ranked.size
    and (every at in span.start..span.end { ranked[at] < tasks.size })
    and every at in span.start..span.end {
      every earlier in span.start..at {
        tasks[ranked[earlier]].priority > tasks[ranked[at]].priority
      }
    }
}

spec fn is_ranking(ranked: [TaskId], spans: [Span], tasks: [Task]) -> Bool {
  ranked.size == tasks.size
    and tiles(spans, ranked.size)
    and (every id in ranked { id < tasks.size })
    and (every task in tasks { task.core < spans.size })
    and every core, span in spans {
      lists_tasks_of(core, span, ranked, tasks) and is_most_urgent_first(span, ranked, tasks)
    }
}

spec fn count_on(core: Int, tasks: [Task]) -> Int { tasks.count(task => task.core == core) }

spec fn count_before(core: Int, tasks: [Task]) -> Int { tasks.count(task => task.core < core) }

proof fn counts_add_up(core: Int, tasks: [Task]) {
  claim count_before(core + 1, tasks) == count_before(core, tasks) + count_on(core, tasks)
}

spec fn has_hold(steps: [Step], lock: Str) -> Bool {
  any step in steps { step is :hold(name, _) and name == lock }
}

spec fn has_use(uses: [LockUse], span: Span, lock: Int) -> Bool {
  span.end <= uses.size and any at in span.start..span.end { uses[at].lock == lock }
}

// Says whether a span of `uses` lists just the locks that are in a task's steps.
spec fn lists_locks_of(task: Task, span: Span, uses: [LockUse], locks: [Text]) -> Bool {
  every lock, name in locks { has_use(uses, span, lock) == has_hold(task.steps, name) }
}

spec fn is_numbering(ids: Map<Str, LockId>, locks: [Text]) -> Bool {
  (every id, name in locks { ids.get(name) == id })
    and every name, id in ids { id < locks.size and locks[id] == name }
}

spec fn Steps.lists_uses_of(self, tasks: [Task], locks: [Text]) -> Bool {
  @use_spans.size == tasks.size
    and @segment_spans.size == tasks.size
    and (every id, span in @segment_spans {
      span.end - span.start == tasks[id].steps.size
        and point_to_uses(@segments, span, @uses, @use_spans[id])
    })
    and (every use in @uses { use.lock < locks.size })
    and every id, task in tasks { lists_locks_of(task, @use_spans[id], @uses, locks) }
}

spec fn point_to_uses(segments: [Segment], span: Span, uses: [LockUse], own: Span) -> Bool {
  span.end <= segments.size and own.end <= uses.size and every at in span.start..span.end {
    Segment { lock, use, .. } = segments[at]
    lock is none or (own.start <= use < own.end and lock == uses[use].lock)
  }
}

spec fn are_uses_by_lock(places: [Int], uses: [LockUse]) -> Bool {
  every lock, at in places { at < 0 or (at < uses.size and uses[at].lock == lock) }
}

spec fn has_same_locks(uses: [LockUse], others: [LockUse]) -> Bool {
  uses.size == others.size and every at, use in uses { use.lock == others[at].lock }
}

// Says which tasks use which locks. A task is named by its place in `ranked`.
spec data Users { ranked: List<TaskId>, uses: List<LockUse>, use_spans: List<Span> }

spec fn Users.has(self, place: Int, lock: Int) -> Bool {
  0 <= place < @ranked.size
    and @ranked[place] < @use_spans.size
    and has_use(@uses, @use_spans[@ranked[place]], lock)
}

spec fn Users.is_first(self, first: Int, lock: Int, core: Span) -> Bool {
  first < core.end
    and @has(first, lock)
    and every place in core.start..first { not @has(place, lock) }
}

// Says whether `firsts` has the first user of each lock that a core uses before `end`.
spec fn Users.are_first_before(self, end: Int, firsts: [Int], core: Span) -> Bool {
  every lock, first in firsts {
    if first < core.start {
      every place in core.start..end { not @has(place, lock) }
    } else {
      @is_first(first, lock, core)
    }
  }
}

// Says whether each of a task's ceilings is the rank of that lock's first user on its core.
spec fn Users.has_ceilings(self, uses: [LockUse], task: TaskId, core: Span) -> Bool {
  Span { start, end } = @use_spans.get(task) else return false
  end <= uses.size and every at in start..end {
    @is_first(core.start + uses[at].ceiling, uses[at].lock, core)
  }
}

spec fn Users.has_ceilings_before(
  self,
  end: Int,
  uses: [LockUse],
  cores: [Span],
  tasks: [Task],
) -> Bool {
  require is_ranking(@ranked, cores, tasks), end <= @ranked.size

  has_same_locks(uses, @uses) and every place in 0..end {
    @has_ceilings(uses, @ranked[place], cores[tasks[@ranked[place]].core])
  }
}

proof fn is_in_a_tile(at: Int, spans: [Span], size: Int, count: Int) {
  require tiles(spans, size), 0 < count <= spans.size, 0 <= at < spans[count - 1].end
  decreases count
  claim any span in spans { span.start <= at < span.end }

  if at < spans[count - 1].start { is_in_a_tile(at, spans, size, count - 1) }
}

// Restates the claims about one core's ceilings, for code that reads them through its uses.
internal proof fn ceilings_are_first_users(set: TaskSet, core: CoreId) {
  require core < set.core_count
  claim every task in set.tasks_on(core) {
    every at in set.use_spans[task].start..set.use_spans[task].end {
      set.is_ceiling(core, set.uses[at].lock, set.uses[at].ceiling)
    }
  }
}

// Says whether the task of this rank is a lock's first user on a core.
internal spec fn TaskSet.is_ceiling(self, core: Int, lock: Int, rank: Int) -> Bool {
  opaque

  Span { start, end } = @core_spans.get(core) else return false
  0 <= rank < end - start
    and @is_user(@ranked[start + rank], lock)
    and every place in start..start + rank { not @is_user(@ranked[place], lock) }
}

internal spec fn TaskSet.task_of_rank(self, core: CoreId, rank: Int) -> TaskId? {
  opaque

  if core < @core_count { @tasks_on(core).get(rank) } else { none }
}
