// Describes the tasks, cores and locks of a system, and checks that the description makes sense.

// Time is counted in whole ticks, which can stand for any unit.
pub type Time = Int where it >= 0
pub type Length = Int where it >= 1

// A core's number, and a task's or a lock's position in the lists given to TaskSet.new.
pub type CoreId = Size
pub type TaskId = Size
pub type LockId = Size

// A task's place among those of its core. The one with the highest priority has rank 0.
internal type Rank = Size

// `hold` waits for the named lock, runs for that long with it, and then releases it.
pub type Step = work(Length) | hold(Text, Length)

// A task starts a job at `offset`, and another after each `period`. A job runs the steps in order.
pub data Task {
  name: Text,
  core: CoreId,
  priority: Int,  // A larger number is more urgent. It's only compared within a core.
  period: Length,
  steps: List<Step>,
  offset: Time = 0,
  // This is counted from a job's arrival, and is the period if it's none.
  deadline: Length? = none,
}

pub fn Task.time_allowed(self) -> Length { @deadline else @period }

pub type Problem =
  | duplicate_lock(Text)
  | duplicate_task(Text)
  | no_steps(Text)
  | unknown_core(Text, CoreId)
  | unknown_lock(Text, Text)
  | same_priority(Text, Text)

Problem is Shown {
  fn text(self) -> Text {
    match self {
      :duplicate_lock(lock) => "two locks are named {lock}"
      :duplicate_task(task) => "two tasks are named {task}"
      :no_steps(task) => "task {task} has no steps"
      :unknown_core(task, core) => "task {task} is on core {core}, which doesn't exist"
      :unknown_lock(task, lock) => "task {task} holds {lock}, which isn't one of the locks"
      :same_priority(first, second) => "tasks {first} and {second} share a core and a priority"
    }
  }
}

// A step whose lock has been looked up.
internal data Segment { length: Length, lock: LockId? }

pub type TaskSet {
  pub readonly core_count: Size,
  pub readonly locks: List<Text>,
  pub readonly tasks: List<Task>,
  segments: List<List<Segment>>,
  by_rank: List<List<TaskId>>,
}
  // Each task is listed once, on its own core.
  tested claim every id, task in @tasks {
    task.core < @core_count and @by_rank.get(task.core) is some(ids) and ids.has(id)
  }
  tested claim @by_rank.sum(ids => ids.size) == @tasks.size

pub fn TaskSet.new(cores: Size, take locks: List<Text>, take tasks: List<Task>) -> TaskSet
    fails Problem {
  var lock_ids = Map<Text, LockId>()
  for id, lock in locks {
    if lock_ids.has(lock) { fail Problem.duplicate_lock(lock) }
    lock_ids[lock] = id
  }

  var names = Set<Text>(), by_rank = List.filled(cores, List<TaskId>())
  for id, task in tasks {
    if names.has(task.name) { fail Problem.duplicate_task(task.name) }
    if task.steps.is_empty() { fail Problem.no_steps(task.name) }
    if task.core >= cores { fail Problem.unknown_core(task.name, task.core) }
    names.add(task.name)
    by_rank[task.core].push(id)
  }

  for edit ids in by_rank { sort_by_priority(edit ids, tasks) }
  segments = tasks.map(task => task.steps.map(step => resolve(step, task.name, lock_ids)))
  TaskSet { core_count: cores, locks, tasks, segments, by_rank }
}

// A tie is refused, because whichever way we broke it would silently decide both tasks' bounds.
fn sort_by_priority(edit ids: List<TaskId>, tasks: [Task]) {
  ids.sort_with((a, b) => tasks[a].priority > tasks[b].priority)
  for rank in 1..ids.size {
    above = tasks[ids[rank - 1]]
    below = tasks[ids[rank]]
    if above.priority == below.priority { fail Problem.same_priority(above.name, below.name) }
  }
}

fn resolve(step: Step, task: Str, lock_ids: Map<Text, LockId>) -> Segment {
  match step {
    :work(length) => Segment { length, lock: none }
    :hold(name, length) => {
      lock = lock_ids.get(name) else fail Problem.unknown_lock(task, name)
      Segment { length, lock }
    }
  }
}

internal fn TaskSet.segments_of(self, task: TaskId) -> [Segment] { @segments[task] }

// Returns a core's tasks, from the highest priority to the lowest.
internal fn TaskSet.tasks_on(self, core: CoreId) -> [TaskId] { @by_rank[core] }

// Returns each lock's ceiling on a core, which is the rank of the most urgent task there that uses
// it, or none if no task there does.
internal fn TaskSet.ceilings_on(self, core: CoreId) -> List<Rank?> {
  var ceilings = List<Rank?>.filled(@locks.size, none)
  for rank, task in reverse @by_rank[core] {
    for segment in @segments[task] {
      if segment.lock is some(lock) { ceilings[lock] = rank }
    }
  }

  ceilings
}

// Returns the locks that a task holds, in the order that it first uses them.
internal fn TaskSet.locks_of(self, task: TaskId) -> List<LockId> {
  Set.of(@segments[task].filter_map(segment => segment.lock)).keys()
}
