// Compares the simulation with a plain one, which goes a tick at a time and keeps every job.

import lendlock { CoreId, LockId, Report, Simulation, Step, TaskId, TaskReport, TaskSet }
import random
import ./model { Model, move_cost }
import ./samples { costly_set, mixed_cost_set, sample_set, with_interrupt }

data Job {
  task: TaskId,
  arrival: Int,
  steps: List<Step>,  // Its task's, and the trips home that it has come to owe.
  step: Size = 0,
  ticks_run: Int = 0,
  end: Int? = none,
}

data Request {
  task: TaskId,
  lock: LockId,
  waited: Int = 0,
  spun: Int = 0,
  borrowed: Int = 0,
  hosts: List<CoreId> = [],  // The cores that it has held the lock on, in order.
  move_left: Int = 0,
  moving: Int = 0,  // Its own ticks of moving, and those of the holders ahead of it.
}

data Plain { model: Model, jobs: List<Job> = [], requests: List<Request> = [] }

fn Plain.current_job(self, task: TaskId) -> Size? {
  @jobs.find_where(job => job.task == task and job.end is none)
}

fn Plain.current_request(self, task: TaskId) -> edit Request {
  @requests.last_where(request => request.task == task) else panic("the task is in a line")
}

fn Plain.step_of(self, job: Size) -> Step { @jobs[job].steps[@jobs[job].step] }

fn Plain.handle_events(edit self, now: Int) {
  for id, task in copy @model.set.tasks {
    if @current_job(id) is some(job) { @end_step_if_done(job, now) }
    if now >= task.offset and (now - task.offset) % task.period == 0 {
      @jobs.push(Job { task: id, arrival: now, steps: task.steps })
    }

    @model.ready[id] = @current_job(id) is not none
  }

  for core in 0..@model.set.core_count {
    task = @model.owner(core) else continue
    job = @current_job(task) else panic("a ready task has a job")
    if @step_of(job) is :hold(name, _) and @model.requested_by(task) is none {
      lock = @model.set.locks.find(name) else panic("the lock was declared")
      @model.lines[lock].push(task)
      @requests.push(Request { task, lock })
    }
  }
}

fn Plain.end_step_if_done(edit self, at: Size, now: Int) {
  length = match @step_of(at) {
    :work(length) | :hold(_, length) => length
  }

  if @jobs[at].ticks_run < length { return }

  id = @jobs[at].task
  is_away =
    @step_of(at) is :hold(_, _) and @current_request(id).hosts.last() != @model.set.tasks[id].core
  cost = move_cost(@model.set, @model.set.tasks[id])
  edit job = @jobs[at]
  for edit line in @model.lines { line.retain(task => task != job.task) }
  job.step += 1
  job.ticks_run = 0
  if job.step == job.steps.size {
    job.end = now
  } else if is_away and cost > 0 {
    job.steps.insert(job.step, :work(cost))
  }
}

fn Plain.note_hosts(edit self, hosts: [CoreId?]) {
  for lock, running_on in hosts {
    host = running_on else continue
    holder = @model.lines[lock][0]
    home = @model.set.tasks[holder].core
    cost = move_cost(@model.set, @model.set.tasks[holder])
    edit request = @current_request(holder)
    if (request.hosts.last() else home) != host { request.move_left = cost }
    if request.hosts.last() != host { request.hosts.push(host) }
  }
}

fn Plain.run_tick(edit self, hosts: [CoreId?]) {
  for core in 0..@model.set.core_count {
    if @model.owner(core) is some(task) and @model.requested_by(task) is none { @run(task) }
  }

  for lock, line in copy @model.lines {
    if hosts[lock] is some(host) {
      if @current_request(line[0]).move_left > 0 {
        @current_request(line[0]).move_left -= 1
        for task in line { @current_request(task).moving += 1 }
      } else {
        @run(line[0])
      }

      @current_request(line[0]).borrowed += Int(host != @model.set.tasks[line[0]].core)
    }

    for place in 1..line.size {
      waiter = line[place]
      has_core = @model.owner(@model.set.tasks[waiter].core) == waiter
      @current_request(waiter).waited += 1
      @current_request(waiter).spun += Int(has_core)
    }
  }
}

fn Plain.run(edit self, task: TaskId) {
  job = @current_job(task) else panic("a task that runs has a job")
  @jobs[job].ticks_run += 1
}

fn Plain.check_report(self, id: TaskId, report: TaskReport, now: Int) {
  task = @model.set.tasks[id]
  deadline = task.deadline else task.period
  jobs = @jobs.filter(job => job.task == id)
  expect report.finished == jobs.count(job => job.end is not none)
  expect report.missed == jobs.count(job => (job.end else (now + 1)) - job.arrival > deadline)
  expect report.response.longest == (jobs.map(job => (job.end else now) - job.arrival).max() else 0)

  expect report.locks.sum(lock => lock.requests) == @requests.count(request => request.task == id)
  for lock in report.locks {
    requests =
      @requests.filter(each => each.task == id and @model.set.locks[each.lock] == lock.name)
    expect lock.requests == requests.size
    expect lock.spin.longest == (requests.map(request => request.spun).max() else 0)
    expect lock.wait.longest == (requests.map(request => request.waited).max() else 0)
    expect lock.moving.longest == (requests.map(request => request.moving).max() else 0)
    expect lock.borrowed == requests.sum(request => request.borrowed)
    expect lock.loans == requests.sum(request => request.hosts.count(host => host != task.core))
  }
}

fn compare_with_plain(set: TaskSet, duration: Int) {
  var simulation = Simulation.new(set), plain = Plain { model: Model.new(set) }
  var hosts = List<CoreId?>.filled(set.locks.size, none)
  for now in 0..=duration {
    lines = copy plain.model.lines
    simulation.run_until(now)
    plain.handle_events(now)
    new_hosts = plain.model.check(simulation.scheduler)
    plain.model.check_moves(lines, hosts, new_hosts)
    hosts = new_hosts
    plain.note_hosts(hosts)
    if now < duration { plain.run_tick(hosts) }
  }

  report = Report.of(simulation)
  for id, task in report.tasks { plain.check_report(id, task, duration) }

  // Stopping at each tick made no difference.
  expect report == lendlock.simulate_for(set, duration)
}

test "the simulation agrees with one that goes a tick at a time" (seed: Int) {
  var rng = random.new(seed)
  set = sample_set(edit rng)
  compare_with_plain(set, rng.below(150))
}

test "they agree when every core is interrupted at the same moment" (seed: Int) {
  var rng = random.new(seed)
  set = with_interrupt(sample_set(edit rng), edit rng)
  compare_with_plain(set, rng.below(150))
}

test "they agree when moves have a cost" (seed: Int) {
  var rng = random.new(seed)
  set = costly_set(edit rng)
  compare_with_plain(set, rng.below(150))
}

test "they agree when tasks have their own move costs" (seed: Int) {
  var rng = random.new(seed)
  set = mixed_cost_set(edit rng)
  compare_with_plain(set, rng.below(150))
}
