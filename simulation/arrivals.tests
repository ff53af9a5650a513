import random { Rng }

fn arrivals_of(beats: [Beat]) -> Arrivals {
  Arrivals.new(TaskSet.new(beats.size, [], List.filled_by(beats.size, id => Task {
    name: "task {id}",
    core: id,
    priority: 0,
    period: beats[id].period,
    offset: beats[id].offset,
    steps: [:work(1)],
  })))
}

fn check_skips(beats: [Beat], times: [Int]) {
  var skipping = arrivals_of(beats), stepping = arrivals_of(beats)
  for time in times {
    skipping.skip_to(time)
    while stepping.next_due() < time { _ = stepping.take_next() }
    expect skipping.timers == stepping.timers
  }
}

test "skipping leaves every tie as taking each arrival would" (seed: Int) {
  var rng = random.new(seed)
  kinds = List.filled_by(rng.between(1, 6), _ => Beat {
    offset: rng.below(4) * rng.below(4),
    period: rng.between(1, 4) * rng.between(1, 6),
  })

  beats = List.filled_by(rng.between(1, 13), _ => kinds[rng.below(kinds.size)])
  check_skips(beats, List.filled_by(4, _ => rng.below(600)).sorted())
}

test "it does so for tasks that have always tied" {
  twins = List.filled_by(4, id => Beat { offset: 0, period: 2 + id % 2 })
  check_skips(twins, [1000, 1001, 2003])
}

test "jobs that arrive together are taken in task order, after any skip" (seed: Int) {
  var rng = random.new(seed)
  count = rng.between(1, 20)
  var arrivals =
    arrivals_of(List.filled_by(count, _ => Beat { offset: 0, period: rng.between(1, 6) }))
  arrivals.skip_to(60 * rng.below(1 << 50))
  for id in 0..count { expect arrivals.take_next() == id }
}

test "timers that always arrive together are skipped at once" {
  var arrivals = arrivals_of(List.filled(5, Beat { offset: 3, period: 10 }))
  arrivals.skip_to(Int.max_value())
  expect arrivals.next_due() == u64(Int.max_value()) + 6
}

test "so are cores that each start the same round periods together" {
  periods = [1000, 2000, 5000, 10_000]
  var arrivals = arrivals_of(List.filled_by(16, id => Beat { offset: 0, period: periods[id % 4] }))
  arrivals.skip_to(1_000_000_000_000_001)
  expect arrivals.next_due() == 1_000_000_000_001_000
}

test "so are cores whose shared periods never line up again" {
  periods = [100_003, 100_019, 100_043, 100_049]
  var arrivals = arrivals_of(List.filled_by(16, id => Beat { offset: 0, period: periods[id % 4] }))
  arrivals.skip_to(100_003 << 40)
  expect arrivals.next_due() == 100_003 << 40 and arrivals.take_next() == 0
}

// Makes the beats of a few identical cores, whose periods all divide 60.
fn twin_beats(edit rng: Rng) -> List<Beat> {
  periods = [2, 3, 4, 5, 6, 10, 12, 15, 20, 30, 60]
  latest_offset = [0, 3, 500][rng.below(3)]
  core = List.filled_by(rng.between(1, 5), _ => Beat {
    offset: rng.between(0, latest_offset),
    period: periods[rng.below(periods.size)],
  })

  List.filled_by(rng.between(2, 20), id => core[id % core.size])
}

test "skipping many repeats of a pattern leaves every tie as taking each arrival would" (
  seed: Int,
) {
  var rng = random.new(seed)
  beats = twin_beats(edit rng)
  check_skips(beats, List.filled_by(4, _ => rng.below(3000)).sorted())
}

test "a pattern that repeats is skipped at once, however far and whatever ties it has" (seed: Int) {
  var rng = random.new(seed)
  beats = twin_beats(edit rng)
  time = Int.max_value() - rng.below(1 << 62)
  var arrivals = arrivals_of(beats)
  arrivals.skip_to(time)
  expect arrivals.next_due() == beats.map(beat => beat.arrival_of(beat.count_before(time))).min()
}
