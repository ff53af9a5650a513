// Has the tasks of several cores act in a random order, and compares the scheduler with the model,
// and with the plain scheduler.

import lendlock { Activity, Scheduler, TaskId }
import random { Rng }
import ./model { is_user }
import ./plain_scheduler { PlainScheduler }
import ./samples { crowded_set, sample_set }

// Has a task do one thing that the protocol allows it to, if there is one.
fn act(edit scheduler: Scheduler, edit plain: PlainScheduler, task: TaskId, edit rng: Rng) {
  model = plain.model
  if not model.ready[task] {
    scheduler.wake(task)
    plain.wake(task)
    return
  }

  if model.requested_by(task) is some(lock) {
    if model.lines[lock][0] == task and not model.helpers(lock).is_empty() {
      scheduler.release(lock)
      plain.release(lock)
    }

    return
  }

  lock = rng.below(model.lines.size)
  is_running = model.owner(model.set.tasks[task].core) == task
  if is_running and is_user(model.set.tasks[task], model.set.locks[lock]) and rng.chance(0.7) {
    scheduler.request(task, lock)
    plain.request(task, lock)
  } else if is_running or rng.chance(0.5) {
    scheduler.sleep(task)
    plain.sleep(task)
  }
}

fn activities(scheduler: Scheduler, cores: Size) -> List<Activity> {
  List.filled_by(cores, core => scheduler.activity(core))
}

// Returns the number of steps after which some core was lent.
fn compare_with_model(seed: Int) -> Int {
  var rng = random.new(seed), loans = 0
  set = sample_set(edit rng)
  var scheduler = Scheduler.new(set), plain = PlainScheduler.new(set)
  var hosts = plain.model.check(scheduler), seen = activities(scheduler, set.core_count)
  for _ in 0..200 {
    lines = copy plain.model.lines
    act(edit scheduler, edit plain, rng.below(set.tasks.size), edit rng)
    new_hosts = plain.model.check(scheduler)
    plain.model.check_moves(lines, hosts, new_hosts)
    hosts = new_hosts

    // A caller that only looks at the cores that it's told about misses nothing.
    while scheduler.next_changed() is some(core) { seen[core] = scheduler.activity(core) }
    expect seen == activities(scheduler, set.core_count)
    loans += Int(seen.any(activity => activity is :lending(_, _, _)))
  }

  loans
}

test "the scheduler agrees with the model" (seed: Int) { _ = compare_with_model(seed) }

test "the random runs often lend a core" {
  var loans = 0
  for seed in 0..100 { loans += compare_with_model(seed) }
  expect loans > 200
}

test "it lends the same cores as the plain one, and lists changes in the same order" (seed: Int) {
  var rng = random.new(seed)
  set = crowded_set(edit rng)
  var scheduler = Scheduler.new(set), plain = PlainScheduler.new(set)
  for _ in 0..300 {
    act(edit scheduler, edit plain, rng.below(set.tasks.size), edit rng)
    for core in 0..set.core_count { expect scheduler.activity(core) == plain.activity(core) }

    // A caller needn't read every change before its next call.
    for _ in 0..rng.below(4) { expect scheduler.next_changed() == plain.changed.pop() }
  }
}
