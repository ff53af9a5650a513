// A skip works out each task's next arrival by itself, so it has no special cases. These tests are
// for what could still go wrong: the order of jobs that arrive together, and overflow.

import random { Rng }
import /tests/builders { timer }

fn arrivals_of(beats: [Beat]) -> Arrivals {
  tasks = List.filled_by(beats.size, id => {
    timer(work: 1, core: id, period: beats[id].period, offset: beats[id].offset)
  })

  Arrivals.new(TaskSet.new(beats.size, [], tasks))
}

// Makes beats that often tie, since the tasks share a few short ones at random.
fn shared_beats(edit rng: Rng) -> List<Beat> {
  kinds = List.filled_by(rng.between(1, 6), _ => Beat {
    offset: rng.below(4) * rng.below(4),
    period: rng.between(1, 4) * rng.between(1, 6),
  })

  List.filled_by(rng.between(1, 13), _ => kinds[rng.below(kinds.size)])
}

// Makes the beats of a few identical cores. A task's first job may come after a skip has ended.
fn twin_beats(edit rng: Rng) -> List<Beat> {
  periods = [2, 3, 4, 5, 6, 10, 12, 15, 20, 30, 60]
  latest_offset = [0, 3, 500][rng.below(3)]
  core = List.filled_by(rng.between(1, 5), _ => Beat {
    offset: rng.between(0, latest_offset),
    period: periods[rng.below(periods.size)],
  })

  List.filled_by(rng.between(2, 20), id => core[id % core.size])
}

fn check_skips(beats: [Beat], times: [Int]) {
  var skipping = arrivals_of(beats), stepping = arrivals_of(beats)
  for time in times {
    skipping.skip_to(time)
    while stepping.next_due() < time { _ = stepping.take_next() }
    expect skipping.timers == stepping.timers
  }
}

test "a skip has the same effect as taking each arrival before its end" (seed: Int) {
  var rng = random.new(seed)
  for (beats, latest) in [(shared_beats(edit rng), 600), (twin_beats(edit rng), 3000)] {
    check_skips(beats, List.filled_by(4, _ => rng.below(latest)).sorted())
  }
}

test "it does if it ends just as tied jobs arrive, or a tick later" {
  check_skips([2, 3, 2, 3].map(period => Beat { offset: 0, period }), [1000, 1001, 2003])
}

test "jobs that arrive together are taken in task order, after any skip" (seed: Int) {
  var rng = random.new(seed)
  count = rng.between(1, 20)
  var arrivals =
    arrivals_of(List.filled_by(count, _ => Beat { offset: 0, period: rng.between(1, 6) }))
  arrivals.skip_to(60 * rng.below(1 << 50))
  for id in 0..count { expect arrivals.take_next() == id }
}

test "after a huge skip, the next arrival is the earliest of any task's" (seed: Int) {
  var rng = random.new(seed)
  beats = twin_beats(edit rng)
  time = Int.max_value() - rng.below(1 << 62)
  var arrivals = arrivals_of(beats)
  arrivals.skip_to(time)
  expect arrivals.next_due() == beats.map(beat => beat.arrival_of(beat.count_before(time))).min()
}

test "a huge skip takes the jobs that arrive a tick before its end" {
  periods = [1000, 2000, 5000, 10_000]
  var arrivals = arrivals_of(List.filled_by(16, id => Beat { offset: 0, period: periods[id % 4] }))
  arrivals.skip_to(1_000_000_000_000_001)
  expect arrivals.next_due() == 1_000_000_000_001_000
}

test "a huge skip leaves the jobs that arrive just as it ends" {
  periods = [100_003, 100_019, 100_043, 100_049]
  var arrivals = arrivals_of(List.filled_by(16, id => Beat { offset: 0, period: periods[id % 4] }))
  arrivals.skip_to(100_003 << 40)
  expect arrivals.next_due() == 100_003 << 40 and arrivals.take_next() == 0
}

test "a skip to the last Time can leave the next arrival beyond it" {
  var arrivals = arrivals_of(List.filled(5, Beat { offset: 3, period: 10 }))
  arrivals.skip_to(Int.max_value())
  expect arrivals.next_due() == u64(Int.max_value()) + 6
}
