import random
import ../task_set { Task }
import /tests/builders { brake, followed_by, reader, set_of, writer }
import /tests/samples {
  costly_set, crowded_set, mixed_cost_set, roomy_set, sample_set, with_interrupt,
}
import ./report { report_of }

// Compares a run that follows a plan with a whole one, and returns how many of its pieces could be
// used.
fn follow(set: TaskSet, plan: Plan) -> Size {
  duration = plan.joint(plan.count) + plan.warm_up
  var (run, used) = plan.follow(set), whole = Run.new(set, duration)
  run.run_until(duration)
  whole.run_until(duration)

  expect report_of(set, run.events.ledger, duration)
    == report_of(set, whole.events.ledger, duration)
  used
}

// The warm-ups are short, so that some pieces start in the wrong state.
fn pieces_used(seed: Int) -> Size {
  var rng = random.new(seed)
  var set = match rng.below(3) {
    0 => sample_set(edit rng)
    1 => crowded_set(edit rng)
    else => roomy_set(edit rng)
  }

  if rng.chance(0.3) { set = with_interrupt(set, edit rng) }
  warm_up = rng.between(2, 100)
  follow(set, Plan { count: 4, warm_up, length: warm_up + rng.below(400) })
}

test "a run in pieces measures the same as a whole one" (seed: Int) { _ = pieces_used(seed) }

test "those runs use all of their pieces, some of them and none" {
  counts = List.filled_by(100, seed => pieces_used(seed))
  expect counts.count(used => used == 4) > 10 and counts.count(used => used == 0) > 10
  expect counts.count(used => 0 < used < 4) > 3
}

test "a run in pieces measures the same when moves have a cost" (seed: Int) {
  var rng = random.new(seed)
  set = costly_set(edit rng)
  warm_up = rng.between(2, 100)
  _ = follow(set, Plan { count: 4, warm_up, length: warm_up + rng.below(400) })
}

test "a run in pieces measures the same when tasks have their own move costs" (seed: Int) {
  var rng = random.new(seed)
  set = mixed_cost_set(edit rng)
  warm_up = rng.between(2, 100)
  _ = follow(set, Plan { count: 4, warm_up, length: warm_up + rng.below(400) })
}

// In each period the writer owes a trip home from 8, and makes it from 52 to 55.
test "a piece can start at any tick of a trip home" {
  set = set_of([followed_by(writer(), :hold("position", 3)), reader(), brake()], move_cost: 3)
  expect follow(set, Plan { count: 4, warm_up: 200, length: 200 + each(51..=55) }) == 4
}

fn pair(period: Int) -> TaskSet {
  TaskSet.new(2, ["x"], List.filled_by(2, core => Task {
    name: "user {core}",
    core,
    priority: 0,
    period: period + core,
    steps: [:work(3), :hold("x", 2)],
  }))
}

test "only a run that's long, in jobs and in periods, is split" {
  expect Plan.new(pair(10), 50_000) is none
  expect Plan.new(pair(1 << 62), Int.max_value()) is none
  expect Plan.new(pair(10), Int.max_value())?.count == most_pieces

  plan = Plan.new(pair(10), 110_000) else panic("that's 21,000 jobs")
  expect plan.count == 2 and follow(pair(10), plan) == 2
  expect run_for(pair(10), 110_000).accounts[1].progress.finished == 10_000
}

// Makes 16 identical cores, so that every arrival ties with others. With an even seed the periods
// are round numbers, and with an odd one they're unlikely ever to line up again.
fn twin_cores(seed: Int) -> TaskSet {
  var rng = random.new(seed)
  step = if seed % 2 == 0 { 100 } else { 1 }
  periods = List.filled_by(rng.between(3, 5), _ => rng.between(200, 600).round_up(step))
  TaskSet.new(16, [], List.filled_by(16 * periods.size, id => Task {
    name: "task {id}",
    core: id / periods.size,
    priority: id,
    period: periods[id % periods.size],
    steps: [:work(10)],
  }))
}

// Returns how many jobs the first task finished. test/ties.sh counts the work of this.
fn run_twins(seed: Int, is_split: Bool) -> Int {
  set = twin_cores(seed)
  duration = 2_000_000
  if is_split { return run_for(set, duration).accounts[0].progress.finished }

  var whole = Run.new(set, duration)
  whole.run_until(duration)
  whole.events.ledger.accounts[0].progress.finished
}

expect Plan.new(twin_cores(each(0..8)), 2_000_000)?.count == most_pieces
