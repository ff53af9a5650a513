// The terms that the scheduler's claims are written in. None of this is compiled.

part of scheduler

// Returns the tasks that have requested a lock and not yet released it, in the order that they
// asked.
spec fn Scheduler.line(self, lock: LockId) -> [TaskId] { @locks[lock].line }

spec fn Scheduler.is_ready(self, task: TaskId) -> Bool { @ready.has(@tasks[task].position) }

spec fn Scheduler.has_request(self, task: TaskId) -> Bool {
  any lock in 0..@locks.size { @line(lock).has(task) }
}

// Says whether a task is above the ceiling of each lock that another on its core has requested.
spec fn Scheduler.is_above_other_requests(self, task: TaskId) -> Bool {
  every lock in 0..@locks.size {
    every other in @line(lock) {
      if other != task and @set.tasks[other].core == @set.tasks[task].core {
        @set.is_above_ceiling(task, lock)
      }
    }
  }
}

// Says whether a task is ready, and should have its core at its own priority.
spec fn Scheduler.outranks_all(self, task: TaskId) -> Bool {
  @is_ready(task) and @is_above_other_requests(task) and every id, other in @set.tasks {
    if other.core == @set.tasks[task].core and @is_ready(id) {
      @set.tasks[task].priority >= other.priority
    }
  }
}

spec fn Scheduler.may_own(self, core: CoreId, task: TaskId) -> Bool {
  task < @tasks.size
    and @set.tasks[task].core == core
    and @is_ready(task)
    and @is_above_other_requests(task)
}

spec fn Scheduler.is_rightful(self, core: CoreId, activity: Activity) -> Bool {
  match activity {
    :idle => true
    :running(task) => @may_own(core, task) and not @has_request(task)
    :holding(task, lock) | :reserved(task, lock) =>
      @may_own(core, task) and lock < @locks.size and @line(lock).first() == task
    :spinning(task, lock) | :lending(task, lock, _) => @may_own(core, task)
      and lock < @locks.size
      and @line(lock).has(task)
      and @line(lock).first() != task
  }
}

// Says whether `next_changed` has yet to return this core.
pub spec fn Scheduler.is_listed(self, core: CoreId) -> Bool { @cores[core].is_changed }

spec fn Scheduler.lists_nothing(self) -> Bool {
  every core in 0..@cores.size { not @is_listed(core) }
}

pub spec fn Scheduler.lists_changes_since(self, before: Scheduler) -> Bool {
  @cores.size == before.cores.size and every core in 0..@cores.size {
    if before.is_listed(core) or @activity(core) != before.activity(core) { @is_listed(core) }
  }
}

// Says whether a core is lent to a holder whose own core could run it.
pub spec fn Scheduler.lends_needlessly(self, core: CoreId) -> Bool {
  opaque

  core < @cores.size
    and @activity(core) is :lending(_, lock, holder)
    and holder < @tasks.size
    and @activity(@set.tasks[holder].core) == :reserved(holder, lock)
}

pub spec fn Scheduler.starts_no_needless_loan_since(self, before: Scheduler) -> Bool {
  @cores.size == before.cores.size and every core in 0..@cores.size {
    if @lends_needlessly(core) { @activity(core) == before.activity(core) }
  }
}

spec fn Scheduler.moves_no_holder_needlessly_since(self, before: Scheduler) -> Bool {
  @cores.size == before.cores.size and every core in 0..@cores.size {
    if @activity(core) is :spinning(_, lock) | :reserved(_, lock) {
      running_with(before.activity(core), lock) != @holder(lock)
    }
  }
}

pub spec fn Scheduler.core_count(self) -> Int { @cores.size }

spec fn Scheduler.has_lines_of(self, other: Scheduler) -> Bool {
  @locks.size == other.locks.size and every id in 0..@locks.size { @line(id) == other.line(id) }
}

spec fn Scheduler.has_ready_tasks_of(self, other: Scheduler) -> Bool {
  @tasks.size == other.tasks.size
    and every id in 0..@tasks.size { @is_ready(id) == other.is_ready(id) }
}

// Returns the task that a core is running with this lock held, if there is one.
spec fn running_with(activity: Activity, lock: LockId) -> TaskId? {
  match activity {
    :holding(task, held) | :lending(_, held, task) if held == lock => task
    else => none
  }
}

// Says whether a core may do this while one of its tasks is ready.
spec fn respects_ready_task(set: TaskSet, ready: TaskId, activity: Activity) -> Bool {
  match activity {
    :idle => false
    :running(task) => task < set.tasks.size
      and set.tasks[task].core == set.tasks[ready].core
      and set.tasks[task].priority >= set.tasks[ready].priority
    :holding(_, lock) | :spinning(_, lock) | :lending(_, lock, _) | :reserved(_, lock) =>
      not set.is_above_ceiling(ready, lock)
  }
}

spec fn is_in_priority_order(states: [TaskState], tasks: [Task]) -> Bool {
  states.size == tasks.size and every id, state in states {
    state.core == tasks[id].core and every other in 0..states.size {
      if states[other].core == state.core and states[other].position < state.position {
        tasks[other].priority > tasks[id].priority
      }
    }
  }
}

spec fn has_its_ceilings(core: Core, ceilings: [Position], task_at: [Link], set: TaskSet) -> Bool {
  Span { start, end } = core.positions
  core.ceiling_row + set.locks.size <= ceilings.size
    and end <= task_at.size
    and every lock in 0..set.locks.size {
      ceiling = ceilings[core.ceiling_row + lock]
      (ceiling == nil or (start <= ceiling < end and set.is_user(task_at[ceiling], lock)))
        and every at in start..min(ceiling, end) { not set.is_user(task_at[at], lock) }
    }
}

// Says whether a bitmap has just a lock's users among the first `count` tasks.
spec fn has_users_of(set: TaskSet, lock: Int, users: Bitmap, count: Int) -> Bool {
  opaque

  every task: TaskId {
    users.has(task) == (task < count and set.is_user(task, lock))
  }
}

spec fn lists_only_offers(lock: Lock, id: Int, cores: [Core]) -> Bool {
  lock.offers.size == cores.size
    and lock.offer_count <= lock.offers.size
    and every place in 0..lock.offer_count {
      lock.offers[place] < cores.size
        and cores[lock.offers[place]].offered_to == id
        and cores[lock.offers[place]].place == place
    }
}

spec fn is_listed_if_offered(core: Core, id: Int, locks: [Lock]) -> Bool {
  if core.offered_to == nil { return true }
  lock = locks.get(core.offered_to) else return false
  core.place < lock.offer_count and lock.offers.get(core.place) == id
}

spec fn is_stack_of_changed(changed: Changed, cores: [Core]) -> Bool {
  stack = changed.cores
  changed.top == (stack.last() else nil)
    and (every id, core in cores { not core.is_changed or stack.has(id) })
    and every place in 0..stack.size {
      stack[place] < cores.size
        and cores[stack[place]].is_changed
        and cores[stack[place]].next_changed == (if place == 0 { nil } else { stack[place - 1] })
        and every below in 0..place { stack[below] != stack[place] }
    }
}

spec fn follows_its_line(lock: Lock, id: Int, tasks: [TaskState]) -> Bool {
  line = lock.line
  if line.size == 0 { return lock.holder == nil }
  lock.holder == line[0] and lock.last == line[line.size - 1] and every place in 0..line.size {
    line[place] < tasks.size
      and tasks[line[place]].lock == id
      and tasks[line[place]].next_in_line
        == (if place + 1 < line.size { line[place + 1] } else { nil })
      and every ahead in 0..place { line[ahead] != line[place] }
  }
}

spec fn is_in_its_pile(
  task: TaskState,
  id: Int,
  tasks: [TaskState],
  cores: [Core],
  ceilings: [Position],
) -> Bool {
  task.core < cores.size
    and ceilings.get(cores[task.core].ceiling_row + task.lock) == task.ceiling
    and (task.below == nil
      or (has_request_on(task.core, task.below, tasks) and tasks[task.below].above == id))
    and if task.above == nil {
      cores[task.core].top == id
    } else {
      has_request_on(task.core, task.above, tasks) and tasks[task.above].below == id
    }
}

// A request is above the ceilings of all those below it.
spec fn is_piled_in_order(
  task: TaskState,
  tasks: [TaskState],
  cores: [Core],
  ready: Bitmap,
) -> Bool {
  ready.has(task.position)
    and task.ceiling <= task.position
    and task.core < cores.size
    and is_as_urgent(cores[task.core].top, task, tasks)
    and (task.below == nil or not is_as_urgent(task.below, task, tasks))
    and every other in tasks {
      if other.lock != nil and other.core == task.core and other.position > task.position {
        task.position < other.ceiling and is_as_urgent(task.below, other, tasks)
      }
    }
}

spec fn is_as_urgent(task: Link, other: TaskState, tasks: [TaskState]) -> Bool {
  task < tasks.size and tasks[task].position <= other.position
}

spec fn has_request_on(core: Int, task: Size, tasks: [TaskState]) -> Bool {
  task < tasks.size and tasks[task].core == core and tasks[task].lock != nil
}

spec fn knows_its_top(core: Core, id: Int, tasks: [TaskState]) -> Bool {
  if core.top == nil { return core.offered_to == nil }
  has_request_on(id, core.top, tasks)
    and tasks[core.top].above == nil
    and core.offered_to
      == if tasks[core.top].ceiling <= core.most_urgent { tasks[core.top].lock } else { nil }
}

spec fn has_its_tasks(core: Core, id: Int, tasks: [TaskState], task_at: [Link]) -> Bool {
  task_at.get(core.positions.end) == nil and every at in core.positions.start..core.positions.end {
    task_at[at] < tasks.size and tasks[task_at[at]].core == id and tasks[task_at[at]].position == at
  }
}

spec fn knows_what_is_ready(core: Core, task_at: [Link], ready: Bitmap) -> Bool {
  core.positions.start <= core.most_urgent <= core.positions.end
    and task_at.get(core.most_urgent) == core.ready_task
    and ready.has(core.most_urgent)
    and ready.has(core.positions.end)
}

spec fn is_on_its_core(
  task: TaskState,
  id: Int,
  cores: [Core],
  task_at: [Link],
  ready: Bitmap,
) -> Bool {
  task.core < cores.size
    and task_at.get(task.position) == id
    and cores[task.core].positions.start <= task.position < cores[task.core].positions.end
    and (not ready.has(task.position) or cores[task.core].most_urgent <= task.position)
}

// Describes a scheduler that's being made, whose cores so far are idle.
spec fn is_asleep(tasks: [TaskState], task_at: [Link], ready: Bitmap, cores: [Core]) -> Bool {
  (every position: Size {
    if ready.has(position) { task_at.get(position) == nil }
  })
    and (every id, core in cores {
      core.top == nil
        and core.offered_to == nil
        and has_its_tasks(core, id, tasks, task_at)
        and knows_what_is_ready(core, task_at, ready)
    })
    and every id, task in tasks {
      task.lock == nil
        and (task.position == nil
          or (task_at.get(task.position) == id
            and (task.core >= cores.size or is_on_its_core(task, id, cores, task_at, ready))))
    }
}

spec fn is_laid_out_as(set: TaskSet, cores: [Core], task_at: [Link]) -> Bool {
  cores.size <= set.core_count and every id, core in cores {
    Span { start, end } = core.positions
    core.ceiling_row == id * set.locks.size
      and start == set.tasks_before(id) + id
      and end == set.tasks_before(id + 1) + id
      and end < task_at.size
      and every at in start..end { task_at[at] == set.tasks_on(id)[at - start] }
  }
}

// Describes a core's row of ceilings, once it has taken in the first `count` tasks' uses.
spec fn is_row_of(set: TaskSet, core: CoreId, ceilings: [Position], count: Int) -> Bool {
  row = core * set.locks.size
  core < set.core_count
    and count <= set.tasks_on(core).size
    and row + set.locks.size <= ceilings.size
    and every lock in 0..set.locks.size {
      if ceilings[row + lock] == nil {
        every rank in 0..count { not set.is_user(set.tasks_on(core)[rank], lock) }
      } else {
        set.is_ceiling(core, lock, ceilings[row + lock] - set.tasks_before(core) - core)
      }
    }
}

proof fn layout_follows_set(
  set: TaskSet,
  tasks: [TaskState],
  cores: [Core],
  task_at: [Link],
  ceilings: [Position],
) {
  require cores.size == set.core_count,
    tasks.size == set.tasks.size,
    is_laid_out_as(set, cores, task_at)
  require every id, core in cores {
    has_its_tasks(core, id, tasks, task_at) and is_row_of(set, id, ceilings, set.tasks_on(id).size)
  }

  claim every task in tasks { task.core < cores.size and task.position < task_at.size }
  claim is_in_priority_order(tasks, set.tasks)
  claim every core in cores { has_its_ceilings(core, ceilings, task_at, set) }

  prove every id, task in set.tasks {
    tasks[id].core == task.core
      and cores[task.core].positions.start <= tasks[id].position < cores[task.core].positions.end
      and task_at[tasks[id].position] == id
  }
}

// The claims speak of priorities, where the code compares positions.
proof fn ceilings_follow_positions(scheduler: Scheduler) {
  claim every request in scheduler.tasks {
    every id, task in scheduler.tasks {
      if request.lock != nil and task.core == request.core {
        scheduler.set.is_above_ceiling(id, request.lock) == (task.position < request.ceiling)
      }
    }
  }

  // The task at a request's ceiling is one of the lock's users on that core.
  prove every request in scheduler.tasks {
    if request.lock != nil {
      first = scheduler.task_at[request.ceiling]
      scheduler.set.is_user(first, request.lock)
        and scheduler.tasks[first].core == request.core
        and scheduler.tasks[first].position == request.ceiling
    }
  }
}

proof fn is_above_requests_by_position(scheduler: Scheduler, task: TaskId) {
  require task < scheduler.tasks.size
  require every id, other in scheduler.tasks {
    if id != task and other.lock != nil and other.core == scheduler.tasks[task].core {
      scheduler.tasks[task].position < other.ceiling
    }
  }

  claim scheduler.is_above_other_requests(task)

  ceilings_follow_positions(scheduler)
}
