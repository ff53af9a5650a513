// Makes small, crowded task sets, in which preemptions, ties and overloads are all common.

import lendlock { Step, Task, TaskSet }
import random { Rng }

pub fn sample_set(edit rng: Rng) -> TaskSet {
  cores = rng.between(1, 5)
  locks = List.filled_by(rng.between(1, 3), id => "lock {id}")
  var priorities = List.filled_by(rng.between(1, 4 * cores), id => id)
  rng.shuffle(edit priorities)

  longest_period = rng.between(20, 250)
  var tasks = List<Task>()
  for id, priority in priorities {
    // Only a task that's above a lock's ceiling can preempt its users, so the urgent ones seldom
    // lock.
    hold_chance = if priority >= priorities.size / 2 { 0.15 } else { 0.6 }
    tasks.push(Task {
      name: "task {id}",
      core: rng.below(cores),
      priority: priority - 5,
      period: rng.between(5, longest_period),
      offset: rng.below(12),
      deadline: if rng.chance(0.3) { rng.between(1, 100) } else { none },
      steps: List.filled_by(rng.between(1, 3), _ => sample_step(edit rng, locks, hold_chance)),
    })
  }

  TaskSet.new(cores, locks, tasks)
}

// Adds a timer interrupt that every core takes at the same moment, so that cores often come free
// together. On some cores it takes a tick longer.
pub fn with_interrupt(set: TaskSet, edit rng: Rng) -> TaskSet {
  period = rng.between(4, 12)
  offset = rng.below(12)
  length = rng.between(1, 2)
  timers = List.filled_by(set.core_count, core => Task {
    name: "timer {core}",
    core,
    priority: Int.max_value(),
    period,
    offset,
    steps: [:work(length + Int(rng.chance(0.2)))],
  })

  TaskSet.new(set.core_count, set.locks, set.tasks + timers)
}

// Makes a set of any of these kinds whose moves have a cost, which may be longer than its steps.
pub fn costly_set(edit rng: Rng) -> TaskSet {
  var set = match rng.below(7) {
    0 => sample_set(edit rng)
    1 => crowded_set(edit rng)
    2 => stampede_set(edit rng)
    3 => tangled_set(edit rng)
    4 => backlogged_set(edit rng)
    5 => harried_set(edit rng)
    else => roomy_set(edit rng)
  }

  if rng.chance(0.2) { set = with_interrupt(set, edit rng) }
  TaskSet.new(set.core_count, set.locks, set.tasks, move_cost: [1, 1, 1, 2, 3, 7][rng.below(6)])
}

// Makes a set in which a few tasks, or most, give their own move cost. Those and the set's are
// often 0, and often far apart.
pub fn mixed_cost_set(edit rng: Rng) -> TaskSet {
  set = if rng.chance(0.5) { harried_set(edit rng) } else { costly_set(edit rng) }
  chance = [0.2, 0.5, 0.9][rng.below(3)]
  tasks = set.tasks.map(task => Task {
    ..task,
    move_cost: if rng.chance(chance) { [0, 0, 1, 2, 4, 9][rng.below(6)] } else { none },
  })

  TaskSet.new(set.core_count, set.locks, tasks, if rng.chance(0.5) { set.move_cost } else { 0 })
}

// Makes a small set whose holders are often chased from core to core, at a cost. Its deadlines are
// long, so that most of its tasks have bounds all the same.
pub fn harried_set(edit rng: Rng) -> TaskSet {
  cores = rng.between(2, 4)
  locks = List.filled_by(rng.between(1, 2), id => "lock {id}")
  var tasks = List<Task>()
  for core in 0..cores {
    for priority in 0..rng.between(1, 3) {
      period = if priority == 0 { rng.between(30, 120) } else { rng.between(15, 150) }
      hold_chance = if priority == 0 { 0.8 } else { 0.15 }
      tasks.push(Task {
        name: "task {core}.{priority}",
        core,
        priority,
        period,
        offset: rng.below(8),
        deadline: 1000,
        steps: List.filled_by(rng.between(1, 3), _ => sample_step(edit rng, locks, hold_chance)),
      })
    }
  }

  TaskSet.new(cores, locks, tasks, move_cost: rng.between(1, 6))
}

// Makes a set with a move cost, whose cores are now and then taken for longer than some of their
// tasks' periods. An allowance is often beyond its own task's limit, and within another's.
pub fn uneven_set(edit rng: Rng) -> TaskSet {
  cores = rng.between(2, 3)
  locks = List.filled_by(rng.between(1, 3), id => "lock {id}")
  var tasks = List<Task>()
  for core in 0..cores {
    count = rng.between(2, 5)
    for priority in 0..count {
      is_brake = priority == count - 1
      tasks.push(Task {
        name: "task {core}.{priority}",
        core,
        priority,
        period: if is_brake or rng.chance(0.6) {
          rng.between(300, 1500)
        } else {
          rng.between(20, 150)
        },
        offset: rng.below(20),
        deadline: if rng.chance(0.4) { rng.between(1, 2000) } else { none },
        move_cost: if rng.chance(0.2) { rng.below(5) } else { none },
        steps: if is_brake {
          [:work(rng.between(20, 200))]
        } else {
          List.filled_by(rng.between(1, 2), _ => sample_step(edit rng, locks, 0.7))
        },
      })
    }
  }

  TaskSet.new(cores, locks, tasks, move_cost: rng.between(1, 3))
}

// Makes a set whose cores line up for one or two locks in bursts, with calm between them. Its
// periods and offsets are multiples of one beat, so that many events share an instant.
pub fn crowded_set(edit rng: Rng) -> TaskSet {
  cores = rng.between(3, 9)
  locks = List.filled_by(rng.between(1, 2), id => "lock {id}")
  beat = rng.between(2, 6)
  slowness = rng.between(2, 12)
  var tasks = List<Task>()
  for core in 0..cores {
    for priority in 0..rng.between(1, 4) {
      is_urgent = priority > rng.below(2)
      tasks.push(Task {
        name: "task {core}.{priority}",
        core,
        priority,
        period: beat * rng.between(2, 6) * if is_urgent { 1 } else { slowness },
        offset: beat * rng.below(3),
        steps: if is_urgent {
          [:work(rng.between(1, 2))]
        } else {
          List.filled_by(rng.between(1, 3), _ => sample_step(edit rng, locks, 0.6))
        },
      })
    }
  }

  if rng.chance(0.5) { rng.shuffle(edit tasks) }
  TaskSet.new(cores, locks, tasks)
}

// Makes a set in which up to 14 cores ask for one lock at nearly the same time, and are interrupted
// while they wait. A leap's line has room for eight.
pub fn stampede_set(edit rng: Rng) -> TaskSet {
  cores = rng.between(4, 14)
  period = cores * rng.between(8, 16)
  spread = rng.between(1, 3 * cores)
  var tasks = List<Task>()
  for core in 0..cores {
    tasks.push(Task {
      name: "user {core}",
      core,
      priority: 0,
      period,
      offset: rng.below(spread),
      steps: [:hold("lock", rng.between(1, 6))],
    })

    if rng.chance(0.2) { continue }
    tasks.push(Task {
      name: "urgent {core}",
      core,
      priority: 1,
      period: rng.between(10, period),
      offset: rng.below(period),
      steps: [:work(rng.between(1, 6))],
    })
  }

  TaskSet.new(cores, ["lock"], tasks)
}

// Makes a set with long holds of several locks, and urgent tasks that come so often that they may
// fall behind. A leap of one often has to take a booking back.
pub fn tangled_set(edit rng: Rng) -> TaskSet {
  cores = rng.between(2, 7)
  locks = List.filled_by(rng.between(1, 4), id => "lock {id}")
  slowness = rng.between(2, 12)
  longest_hold = rng.between(5, 25)
  var tasks = List<Task>()
  for core in 0..cores {
    for priority in 0..rng.between(0, 5) {
      is_urgent = rng.chance(0.25 * F64(priority))
      period = if is_urgent { rng.between(3, 40) } else { slowness * rng.between(10, 100) }
      var steps: List<Step> = [:work(rng.between(1, 5))]
      for _ in 0..if is_urgent { 0 } else { rng.between(1, 2) } {
        steps.push(:hold(locks[rng.below(locks.size)], rng.between(1, longest_hold)))
      }

      rng.shuffle(edit steps)
      tasks.push(Task {
        name: "task {core}.{priority}",
        core,
        priority,
        period,
        offset: rng.below(period),
        steps,
      })
    }
  }

  TaskSet.new(cores, locks, tasks)
}

// Makes a set with long deadlines. A task often has a much shorter period than those that interrupt
// or block it, so that its jobs queue up and then clear.
pub fn backlogged_set(edit rng: Rng, hold_chance: F64 = 0.4) -> TaskSet {
  cores = rng.between(1, 3)
  locks = List.filled_by(rng.between(1, 2), id => "lock {id}")
  var tasks = List<Task>()
  for core in 0..cores {
    count = rng.between(2, 4)
    for priority in 0..count {
      step_count = [1, 1, 2, 8][rng.below(4)]
      period = count * step_count * rng.between(3, 7) + rng.below(3)
      tasks.push(Task {
        name: "task {core}.{priority}",
        core,
        priority,
        period,
        offset: rng.below(period),
        deadline: period + rng.below(200),
        steps: List.filled_by(step_count, _ => sample_step(edit rng, locks, hold_chance)),
      })
    }
  }

  TaskSet.new(cores, locks, tasks)
}

fn sample_step(edit rng: Rng, locks: [Text], hold_chance: F64) -> Step {
  length = rng.between(1, 5)
  if rng.chance(hold_chance) { :hold(locks[rng.below(locks.size)], length) } else { :work(length) }
}

// Makes a set like those of real use, whose cores have time to spare and whose locks are often all
// free, so that long runs leap. It may have up to 40 tasks on a core.
pub fn roomy_set(edit rng: Rng) -> TaskSet {
  most_tasks = [3, 3, 8, 8, 8, 12, 20, 40][rng.below(8)]
  cores = rng.between(1, max(2, 24 / most_tasks))
  locks = List.filled_by(rng.between(1, 3), id => "lock {id}")
  hold_chance = [0.0, 0.1, 0.3, 0.6][rng.below(4)]
  beat = rng.between(1, 10)
  var tasks = List<Task>()
  for core in 0..cores {
    count = rng.between(most_tasks / 2, most_tasks)
    for priority in 0..count {
      period = (count * rng.between(6, 60)).round_up(beat)
      tasks.push(Task {
        name: "task {core}.{priority}",
        core,
        priority,
        period,
        offset: beat * rng.below(2 * period / beat),
        deadline: if rng.chance(0.2) { rng.between(1, 2 * period) } else { none },
        steps: List.filled_by(rng.between(1, 4), _ => sample_step(edit rng, locks, hold_chance)),
      })
    }
  }

  TaskSet.new(cores, locks, tasks)
}
