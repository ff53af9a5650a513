// Has the tasks of several cores act in a random order, and compares the scheduler with the model.

import lendlock { Activity, Scheduler, TaskId }
import random { Rng }
import ./model { Model, is_user }
import ./samples { sample_set }

// Has a task do one thing that the protocol allows it to, if there is one.
fn act(edit scheduler: Scheduler, edit model: Model, task: TaskId, edit rng: Rng) {
  if not model.ready[task] {
    scheduler.wake(task)
    model.ready[task] = true
    return
  }

  if model.requested_by(task) is some(lock) {
    if model.lines[lock][0] == task and not model.helpers(lock).is_empty() {
      scheduler.release(lock)
      _ = model.lines[lock].remove(0)
    }

    return
  }

  lock = rng.below(model.lines.size)
  is_running = model.owner(model.set.tasks[task].core) == task
  if is_running and is_user(model.set.tasks[task], model.set.locks[lock]) and rng.chance(0.7) {
    scheduler.request(task, lock)
    model.lines[lock].push(task)
  } else if is_running or rng.chance(0.5) {
    scheduler.sleep(task)
    model.ready[task] = false
  }
}

fn activities(scheduler: Scheduler, cores: Size) -> List<Activity> {
  List.filled_by(cores, core => scheduler.activity(core))
}

// Returns the number of steps after which some core was lent.
fn compare_with_model(seed: Int) -> Int {
  var rng = random.new(seed), loans = 0
  set = sample_set(edit rng)
  var scheduler = Scheduler.new(set), model = Model.new(set)
  var hosts = model.check(scheduler), seen = activities(scheduler, set.core_count)
  for _ in 0..200 {
    lines = copy model.lines
    act(edit scheduler, edit model, rng.below(set.tasks.size), edit rng)
    new_hosts = model.check(scheduler)
    model.check_moves(lines, hosts, new_hosts)
    hosts = new_hosts

    // A caller that only looks at the cores that it's told about misses nothing.
    while scheduler.next_changed() is some(core) { seen[core] = scheduler.activity(core) }
    expect seen == activities(scheduler, set.core_count)
    loans += Int(seen.any(activity => activity is :lending(_, _, _)))
  }

  loans
}

test "the scheduler agrees with the model" (seed: Int) { _ = compare_with_model(seed) }

test "the random runs often lend a core" {
  var loans = 0
  for seed in 0..100 { loans += compare_with_model(seed) }
  expect loans > 200
}
