// The simulation, written plainly. It handles every event in turn, and settles the order of those
// that share an instant, which decides whose core is borrowed when there's a choice.

import lendlock {
  Activity, CoreId, LockId, LockReport, Measure, Report, Step, TaskId, TaskReport, TaskSet,
}
import ./model { move_cost }
import ./plain_scheduler { PlainScheduler }

const unset: i128 = 1 << 100

data PlainTask {
  report: TaskReport,
  jobs: Deque<Int> = Deque(),  // When each unfinished job arrived.
  steps: List<Step>,           // What's left of the oldest job, with any trip home.
  ticks_run: Int = 0,
  lock: Size = 0,  // The place in the report of the lock that it last requested.
  asked: Int = 0,
  spun: Int = 0,
  moves_seen: Int = 0,  // In ticks.
  host: CoreId? = none,
  move_left: Int = 0,
}

pub data PlainSimulation {
  set: TaskSet,
  scheduler: PlainScheduler,
  tasks: List<PlainTask>,
  activities: List<Activity>,
  arrivals: List<i128>,   // By task.
  step_ends: List<i128>,  // By the core that the step is running on.
  now: Int = 0,
}

pub fn PlainSimulation.new(set: TaskSet) -> PlainSimulation {
  var run = PlainSimulation {
    set,
    scheduler: PlainScheduler.new(set),
    tasks: [],
    activities: List.filled(set.core_count, Activity.idle),
    arrivals: set.tasks.map(task => i128(task.offset)),
    step_ends: List.filled(set.core_count, unset),
  }

  for id, bounds in lendlock.bounds_of(set) {
    task = set.tasks[id]
    run.tasks.push(PlainTask {
      steps: task.steps,
      report: TaskReport {
        name: task.name,
        core: task.core,
        finished: 0,
        missed: 0,
        response: Measure { longest: 0, bound: bounds.response },
        deadline: task.deadline else task.period,
        locks: bounds.locks.map(lock => LockReport {
          name: set.locks[lock.lock],
          requests: 0,
          spin: Measure { longest: 0, bound: lock.spin },
          wait: Measure { longest: 0, bound: lock.wait },
          loans: 0,
          borrowed: 0,
          moving: Measure { longest: 0, bound: lock.moving },
        }),
      },
    })
  }

  run
}

pub fn PlainSimulation.next_event(self) -> i128 { (@arrivals + @step_ends).min() else unset }

pub fn PlainSimulation.run_until(edit self, time: Int) {
  while @next_event() <= time {
    @pass_time(Int(@next_event()))
    @handle_instant()
  }

  @pass_time(time)
}

pub fn PlainSimulation.report(self) -> Report {
  tasks = @tasks.map(task => {
    var report = copy task.report
    for arrival in task.jobs {
      report.response.longest = max(report.response.longest, @now - arrival)
      report.missed += Int(@now - arrival >= report.deadline)
    }

    report
  })

  largest_given = @set.tasks.filter_map(task => task.move_cost).max() else 0
  Report { duration: @now, tasks, move_cost: max(@set.move_cost, largest_given) }
}

fn PlainSimulation.pass_time(edit self, time: Int) {
  ticks = time - replace(edit @now, time)
  for activity in copy @activities {
    if executing(activity) is some(task) {
      moving = min(ticks, @tasks[task].move_left)
      @tasks[task].move_left -= moving
      @tasks[task].ticks_run += ticks - moving
      if activity is :holding(_, lock) | :lending(_, lock, _) { @see_move(lock, moving) }
    }

    if activity is :lending(_, _, holder) { @tasks[holder].lock_report().borrowed += ticks }
    if activity is :spinning(waiter, _) | :lending(waiter, _, _) { @tasks[waiter].spun += ticks }
  }

  for line in @scheduler.model.lines {
    for place in 1..line.size {
      PlainTask { spun, asked, .. } = @tasks[line[place]]
      edit report = @tasks[line[place]].lock_report()
      report.spin.longest = max(report.spin.longest, spun)
      report.wait.longest = max(report.wait.longest, time - asked)
    }
  }
}

fn PlainSimulation.see_move(edit self, lock: LockId, ticks: Int) {
  for id in @scheduler.model.lines[lock] {
    edit task = @tasks[id]
    task.moves_seen += ticks
    task.lock_report().moving.longest = max(task.lock_report().moving.longest, task.moves_seen)
  }
}

fn PlainTask.lock_report(self) -> edit LockReport { @report.locks[@lock] }

fn PlainSimulation.handle_instant(edit self) {
  var stopped = List<CoreId>()
  for core in 0..@set.core_count {
    if @step_ends[core] != @now { continue }
    @end_step(executing(@activities[core]) else panic("only a core that runs a task has a timer"))
    @activities[core] = :idle
    stopped.push_unique(core)
  }

  for task in 0..@set.tasks.size {
    if @arrivals[task] != @now { continue }
    @tasks[task].jobs.push_back(@now)
    @scheduler.wake(task)
    @arrivals[task] += @set.tasks[task].period
  }

  while @scheduler.changed.pop() is some(core) {
    activity = @scheduler.activity(core)
    if activity is :lending(_, lock, _) and activity != @activities[core] {
      @scheduler.prefer_home(lock)
    }

    stopped.push_unique(core)
  }

  for core in stopped.sorted() { @start(core) }
  @scheduler.changed.clear()
}

fn PlainSimulation.end_step(edit self, id: TaskId) {
  if @lock_needed(id) is some(lock) { @scheduler.release(lock) }
  edit task = @tasks[id]
  task.ticks_run = 0
  _ = task.steps.remove(0)
  if not task.steps.is_empty() {
    cost = move_cost(@set, @set.tasks[id])
    if task.host != task.report.core and cost > 0 { task.steps.insert(0, :work(cost)) }
    return
  }

  task.steps = @set.tasks[id].steps
  response = @now - (task.jobs.pop_front() else panic("a task that runs has a job"))
  task.report.finished += 1
  task.report.missed += Int(response > task.report.deadline)
  task.report.response.longest = max(task.report.response.longest, response)
  if task.jobs.is_empty() { @scheduler.sleep(id) }
}

fn PlainSimulation.start(edit self, core: CoreId) {
  if @scheduler.activity(core) is :running(id) and @lock_needed(id) is some(lock) {
    @scheduler.request(id, lock)
    edit task = @tasks[id]
    task.lock = task.report.locks.find_where(each => each.name == @set.locks[lock])
      else panic("each lock in a task's steps is in its report")
    task.lock_report().requests += 1
    (task.asked, task.spun, task.moves_seen, task.host) = (@now, 0, 0, core)
  }

  @activities[core] = @scheduler.activity(core)
  @step_ends[core] = unset
  id = executing(@activities[core]) else return
  edit task = @tasks[id]
  if core != task.report.core and task.host != core { task.lock_report().loans += 1 }
  if @activities[core] is not :running(_) and task.host != core {
    task.move_left = move_cost(@set, @set.tasks[id])
  }

  task.host = core
  length = match task.steps[0] {
    :work(length) | :hold(_, length) => length
  }

  @step_ends[core] = i128(@now) + task.move_left + length - task.ticks_run
}

fn PlainSimulation.lock_needed(self, task: TaskId) -> LockId? {
  :hold(name, _) = @tasks[task].steps[0] else return none
  try @set.locks.find(name)
}

fn executing(activity: Activity) -> TaskId? {
  match activity {
    :running(task) | :holding(task, _) | :lending(_, _, task) => task
    :idle | :spinning(_, _) | :reserved(_, _) => none
  }
}
