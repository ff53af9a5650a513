// There are five tasks. Lock 0 has ceiling 3, lock 1 has ceiling 2, and lock 2 has ceiling 1.
fn five_tasks() -> Core { Core.new(5, [some(3), some(2), some(1)]) }

fn Core.wake_and_raise(edit self, rank: Rank, lock: LockId) {
  @wake(rank)
  @raise(rank, lock)
}

test "the most urgent ready task owns the core" {
  var core = five_tasks()
  expect core.owner() == :nobody
  for rank in [4, 1, 3] { core.wake(rank) }
  for rank in [1, 3, 4] {
    expect core.owner() == :task(rank)
    core.sleep(rank)
  }

  expect core.owner() == :nobody
}

test "only a task above the ceiling preempts a request" {
  var core = five_tasks()
  core.wake_and_raise(4, 0)
  core.wake(3)
  expect core.offered_to() == 0
  core.wake(2)
  expect core.owner() == :task(2) and core.offered_to() is none
  core.sleep(2)
  expect core.offered_to() == 0
  core.lower(4)
  expect core.owner() == :task(3)
}

test "requests can end in any order" {
  var core = five_tasks(), left: List<Rank> = [1, 2, 4]
  core.wake_and_raise(4, 0)
  core.wake_and_raise(2, 1)
  core.wake_and_raise(1, 2)
  for pick in [each(0..3), each(0..2), 0] {
    expect core.owner() is :request(request) and request.rank == left[0]
    rank = left.remove(pick)
    core.lower(rank)
    core.sleep(rank)
  }

  expect core.owner() == :nobody and core.top is none
}
