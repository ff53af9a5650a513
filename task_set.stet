// Describes the tasks, cores and locks of a system, and checks that the description makes sense.

part task_set/invariants

// Time is counted in whole ticks, which can stand for any unit.
pub type Time = Int where it >= 0
pub type Length = Int where it >= 1

// A core's number, and a task's or a lock's position in the lists given to TaskSet.new.
pub type CoreId = Size
pub type TaskId = Size
pub type LockId = Size

// A task's place among those of its core. The one with the highest priority has rank 0.
internal type Rank = Size

// `hold` waits for the named lock, runs for that long with it, and then releases it.
pub type Step = work(Length) | hold(Text, Length)

// A task starts a job at `offset`, and another after each `period`. A job runs the steps in order.
pub data Task {
  name: Text,
  core: CoreId,
  priority: Int,  // A larger number is more urgent. It's only compared within a core.
  period: Length,
  steps: List<Step>,
  offset: Time = 0,
  // This is counted from a job's arrival, and is the period if it's none.
  deadline: Length? = none,
  // How long it takes to move to another core, which is the set's move cost if it's none.
  move_cost: Time? = none,
}

pub fn Task.time_allowed(self) -> Length { @deadline else @period }

// No wait or response bound is given beyond this.
internal fn Task.limit(self) -> Length { max(@period, @time_allowed()) }

pub type Problem =
  | duplicate_lock(Text)
  | duplicate_task(Text)
  | no_steps(Text)
  | unknown_core(Text, CoreId)
  | unknown_lock(Text, Text)
  | same_priority(Text, Text)

Problem is Shown {
  fn text(self) -> Text {
    match self {
      :duplicate_lock(lock) => "two locks are named {lock}"
      :duplicate_task(task) => "two tasks are named {task}"
      :no_steps(task) => "task {task} has no steps"
      :unknown_core(task, core) => "task {task} is on core {core}, which doesn't exist"
      :unknown_lock(task, lock) => "task {task} holds {lock}, which isn't one of the locks"
      :same_priority(first, second) => "tasks {first} and {second} share a core and a priority"
    }
  }
}

// A step whose lock has been looked up. If it has one, `use` is its place among all the set's uses.
internal data Segment { length: Length, lock: LockId? = none, use: Size = 0 }

// One task's use of one lock, in however many steps. The ceiling is the rank of the most urgent
// task on that core which uses the lock.
internal data LockUse { lock: LockId, longest_hold: Length, ceiling: Rank = 0 }

// Where one task's or one core's items are in a list of everyone's.
internal data Span { start: Size = 0, end: Size = 0 }

pub type TaskSet {
  pub readonly core_count: Size,
  pub readonly locks: List<Text>,
  pub readonly tasks: List<Task>,
  pub readonly move_cost: Time,               // This is for the tasks that don't give their own.
  internal readonly largest_move_cost: Time,  // Of the set's and its tasks'.
  ranked: List<TaskId>,
  core_spans: List<Span>,
  internal readonly segments: List<Segment>,
  internal readonly segment_spans: List<Span>,
  internal readonly uses: List<LockUse>,
  internal readonly use_spans: List<Span>,
}
  claim every task in @tasks { (task.move_cost else @move_cost) <= @largest_move_cost }

  // Each core has just its own tasks, from the highest priority to the lowest.
  claim @core_spans.size == @core_count and is_ranking(@ranked, @core_spans, @tasks)

  // A task's uses are the locks in its steps.
  claim @use_spans.size == @tasks.size and tiles(@use_spans, @uses.size)
  claim every use in @uses { use.lock < @locks.size }
  claim every id, task in @tasks { lists_locks_of(task, @use_spans[id], @uses, @locks) }

  // Each task has segments, and one that holds a lock points to the task's use of it.
  claim @segment_spans.size == @tasks.size
  claim every id, span in @segment_spans {
    span.start < span.end
      and id < @use_spans.size
      and point_to_uses(@segments, span, @uses, @use_spans[id])
  }

  // A use's ceiling is the rank of the lock's most urgent user on that core.
  claim every id, task in @tasks {
    Users { ranked: @ranked, uses: @uses, use_spans: @use_spans }.has_ceilings(
      @uses,
      id,
      @core_spans[task.core],
    )
  }

pub fn TaskSet.new(
  cores: Size,
  take locks: List<Text>,
  take tasks: List<Task>,
  move_cost: Time = 0,
) -> TaskSet fails Problem {
  lock_ids = number_locks(locks)
  check_tasks(tasks, cores)
  (ranked, core_spans) = rank_tasks(tasks, cores)
  var steps = resolve_steps(tasks, lock_ids, proof_only(locks))
  steps.find_ceilings(ranked, core_spans, locks.size, proof_only(tasks))
  Steps { segments, segment_spans, uses, use_spans } = take steps
  largest_move_cost = largest_cost(tasks, move_cost)
  TaskSet {
    core_count: cores,
    locks,
    tasks,
    move_cost,
    largest_move_cost,
    ranked,
    core_spans,
    segments,
    segment_spans,
    uses,
    use_spans,
  }
}

fn largest_cost(tasks: [Task], set_cost: Time) -> Time {
  claim every task in tasks { (task.move_cost else set_cost) <= result }

  var largest = set_cost
  for task in tasks { largest = max(largest, task.move_cost else set_cost) }
  largest
}

fn number_locks(locks: [Text]) -> Map<Str, LockId> {
  claim if succeeds { result.size == locks.size and is_numbering(result, locks) }

  var ids = Map<Str, LockId>()
  for id, lock in locks {
    invariant ids.size == id and is_numbering(ids, locks[..id])

    if ids.get_or_insert(lock, id) != id { fail Problem.duplicate_lock(lock) }
  }

  ids
}

fn check_tasks(tasks: [Task], cores: Size) {
  claim if succeeds {
    every task in tasks { not task.steps.is_empty() }
  }

  var names = Set<Str>()
  names.reserve(tasks.size)
  for id, task in tasks {
    names.add(task.name)
    if names.size == id { fail Problem.duplicate_task(task.name) }
    if task.steps.is_empty() { fail Problem.no_steps(task.name) }
    if task.core >= cores { fail Problem.unknown_core(task.name, task.core) }
  }
}

// Lists the tasks by core and then by rank, and says where each core's are.
fn rank_tasks(tasks: [Task], cores: Size) -> (List<TaskId>, List<Span>) {
  claim if succeeds {
    result.1.size == cores and is_ranking(result.0, result.1, tasks)
  }

  var (ranked, spans) = group_by_core(tasks, cores)
  for done, span in spans {
    invariant every core, other in spans { lists_tasks_of(core, other, ranked, tasks) }
    invariant every core in 0..done { is_most_urgent_first(spans[core], ranked, tasks) }

    sort_by_priority(edit ranked, span, tasks)
  }

  prove every at in 0..ranked.size { ranked[at] < tasks.size } by {
    is_in_a_tile(at, spans, ranked.size, spans.size)
  }

  (ranked, spans)
}

fn group_by_core(tasks: [Task], cores: Size) -> (List<TaskId>, List<Span>) {
  claim result.0.size == tasks.size and result.1.size == cores and tiles(result.1, tasks.size)
  claim every task in tasks { task.core < cores }
  claim every core, span in result.1 { lists_tasks_of(core, span, result.0, tasks) }

  var spans = List.filled(cores, Span {}), total = 0
  for id, task in tasks {
    invariant every core, span in spans { span.end == count_on(core, tasks[..id]) }
    invariant every earlier in 0..id { tasks[earlier].core < cores }

    spans[task.core].end += 1
  }

  for core, edit span in spans {
    invariant total == count_before(core, tasks)
    invariant every later in core..cores { spans[later].end == count_on(later, tasks) }
    invariant every earlier in 0..core {
      spans[earlier].start == spans[earlier].end
        and spans[earlier].start == count_before(earlier, tasks)
    }

    proof counts_add_up(core, tasks)
    count = span.end
    span = Span { start: total, end: total }
    total += count
  }

  var ranked = List<TaskId>.filled(tasks.size, 0)
  prove every core in 0..cores {
    count_before(core + 1, tasks) == count_before(core, tasks) + count_on(core, tasks)
  } by {
    counts_add_up(core, tasks)
  }

  prove every core in 0..=cores {
    every earlier in 0..core {
      count_before(earlier + 1, tasks) <= count_before(core, tasks)
    }
  }

  for id, task in tasks {
    invariant every core, span in spans {
      span.start == count_before(core, tasks)
        and span.end == span.start + count_on(core, tasks[..id])
    }

    invariant every core, span in spans { lists_tasks_of(core, span, ranked, tasks[..id]) }

    prove every core, span in spans { span.end <= count_before(core + 1, tasks) }
    prove spans[task.core].end < count_before(task.core + 1, tasks)
    prove every core, span in spans {
      core == task.core or span.end <= spans[task.core].start or span.start > spans[task.core].end
    }

    ranked[spans[task.core].end] = id
    spans[task.core].end += 1
  }

  (ranked, spans)
}

// A tie is refused, because whichever way we broke it would silently decide both tasks' bounds.
fn sort_by_priority(edit ranked: [TaskId], span: Span, tasks: [Task]) {
  proved require span.start <= span.end <= ranked.size,
    every at in span.start..span.end { ranked[at] < tasks.size }
  claim if succeeds { is_most_urgent_first(span, ranked, tasks) }
  claim every at in 0..ranked.size {
    span.start <= at < span.end or ranked[at] == (old ranked)[at]
  }

  claim every at in span.start..span.end {
    any from in span.start..span.end { ranked[at] == (old ranked)[from] }
  }

  claim every from in span.start..span.end {
    any at in span.start..span.end { ranked[at] == (old ranked)[from] }
  }

  edit ids = ranked[span.start..span.end]
  ids.sort_with((a, b) => tasks[a].priority > tasks[b].priority)
  for rank in 1..ids.size {
    invariant every at in 0..min(rank, ids.size) {
      every earlier in 0..at { tasks[ids[earlier]].priority > tasks[ids[at]].priority }
    }

    above = tasks[ids[rank - 1]]
    below = tasks[ids[rank]]
    if above.priority == below.priority { fail Problem.same_priority(above.name, below.name) }
  }
}

type Steps {
  segments: List<Segment> = [],
  segment_spans: List<Span> = [],
  uses: List<LockUse> = [],
  use_spans: List<Span> = [],
}

fn resolve_steps(tasks: [Task], lock_ids: Map<Str, LockId>, locks: ProofOnly<List<Text>>) -> Steps {
  proved require lock_ids.size == locks.size, is_numbering(lock_ids, locks)
  claim if succeeds {
    result.lists_uses_of(tasks, locks) and tiles(result.use_spans, result.uses.size)
  }

  var steps = Steps {}, latest_uses = List.filled(lock_ids.size, -1)
  steps.segments.reserve(tasks.sum(task => task.steps.size))
  steps.segment_spans.reserve(tasks.size)
  steps.use_spans.reserve(tasks.size)
  steps.uses.reserve(tasks.size)
  for id, task in tasks {
    invariant steps.lists_uses_of(tasks[..id], locks) and tiles(steps.use_spans, steps.uses.size)

    first_segment = steps.segments.size
    first_use = steps.uses.size
    for at, step in task.steps {
      invariant steps.lists_uses_of(tasks[..id], locks) and tiles(steps.use_spans, first_use)
      invariant are_uses_by_lock(latest_uses, steps.uses) and first_use <= steps.uses.size
      invariant steps.segments.size == first_segment + at
        and point_to_uses(
          steps.segments,
          Span { start: first_segment, end: steps.segments.size },
          steps.uses,
          Span { start: first_use, end: steps.uses.size },
        )
      invariant every lock, name in locks {
        has_use(steps.uses, Span { start: first_use, end: steps.uses.size }, lock)
          == has_hold(task.steps[..at], name)
      }

      match step {
        :work(length) => steps.segments.push(Segment { length })
        :hold(name, length) => {
          lock = lock_ids.get(name) else fail Problem.unknown_lock(task.name, name)
          if latest_uses[lock] < first_use {
            latest_uses[lock] = steps.uses.size
            steps.uses.push(LockUse { lock, longest_hold: length })
          }

          use = latest_uses[lock]
          steps.uses[use].longest_hold = max(steps.uses[use].longest_hold, length)
          steps.segments.push(Segment { length, lock, use })
        }
      }
    }

    steps.segment_spans.push(Span { start: first_segment, end: steps.segments.size })
    steps.use_spans.push(Span { start: first_use, end: steps.uses.size })
  }

  steps
}

fn Steps.find_ceilings(
  edit self,
  ranked: [TaskId],
  core_spans: [Span],
  lock_count: Size,
  tasks: ProofOnly<List<Task>>,
) {
  spec users = Users { ranked, uses: old @uses, use_spans: old @use_spans }

  proved require is_ranking(ranked, core_spans, tasks)
  proved require @use_spans.size == tasks.size, tiles(@use_spans, @uses.size)
  claim has_same_locks(@uses, old @uses)
  claim every id, task in tasks { users.has_ceilings(@uses, id, core_spans[task.core]) }

  // Each lock's first user on the last core that had one, as a place in `ranked`.
  var first_users = List.filled(lock_count, -1)
  for id, core in core_spans {
    spec placed = if id == 0 { 0 } else { core_spans[id - 1].end }

    invariant users.has_ceilings_before(placed, @uses, core_spans, tasks)

    for place in core.start..core.end {
      invariant users.has_ceilings_before(place, @uses, core_spans, tasks)
      invariant users.are_first_before(place, first_users, core)

      Span { start, end } = @use_spans[ranked[place]]

      for at in start..end {
        invariant users.are_first_before(place, first_users, core)
        invariant every done in start..at {
          first_users.get(@uses[done].lock) == core.start + @uses[done].ceiling
        }

        edit use = @uses[at]
        if first_users[use.lock] < core.start { first_users[use.lock] = place }
        use.ceiling = first_users[use.lock] - core.start
      }
    }
  }
}

// Returns a core's tasks, from the highest priority to the lowest.
internal fn TaskSet.tasks_on(self, core: CoreId) -> [TaskId] {
  @ranked[@core_spans[core].start..@core_spans[core].end]
}

internal fn TaskSet.move_cost_of(self, task: TaskId) -> Time {
  @tasks[task].move_cost else @move_cost
}

internal fn TaskSet.segments_of(self, task: TaskId) -> [Segment] {
  @segments[@segment_spans[task].start..@segment_spans[task].end]
}

// Returns the locks that a task holds, in the order that it first uses them.
internal fn TaskSet.uses_of(self, task: TaskId) -> [LockUse] {
  @uses[@use_spans[task].start..@use_spans[task].end]
}

// Visits the uses of all of a core's tasks, each with its place among the set's.
internal inline fn TaskSet.each_use_on(self, core: CoreId, visit: fn(Size, LockUse)) {
  for task in @tasks_on(core) {
    for at in @use_spans[task].start..@use_spans[task].end { visit(at, @uses[at]) }
  }
}
