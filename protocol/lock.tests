// Task 10 is from core 0, task 11 from core 1, and so on.
fn ticket(home: CoreId) -> Ticket { Ticket { task: 10 + home, home } }

fn Lock.request(edit self, home: CoreId) {
  @join(ticket(home))
  @offer(home)
}

fn Lock.release(edit self) {
  @withdraw(@queue.at(0).home)
  @leave()
}

fn lock_with_line(homes: [CoreId]) -> Lock {
  var lock = Lock.new(3)
  for home in homes { lock.request(home) }
  lock
}

test "the lock is granted in request order, as its ring wraps around" {
  var lock = lock_with_line([2, 0, 1])
  for home in [2, 0, 1, 2, 0, 1, 2] {
    expect lock.holder() == ticket(home) and lock.host == home
    lock.release()
    lock.request(home)
  }
}

test "a preempted holder moves to a waiter's core, and stays there" {
  var lock = lock_with_line([0, 1])
  lock.withdraw(0)
  expect lock.host == 1
  lock.offer(0)
  expect lock.host == 1 and lock.holder() == ticket(0)
}

test "a holder that's preempted again prefers its own core" {
  var lock = lock_with_line([0, 1])
  lock.withdraw(0)
  lock.offer(0)
  lock.request(2)
  lock.withdraw(1)
  expect lock.host == 0
}

test "a stopped holder takes the first core that's offered" {
  var lock = lock_with_line([0])
  lock.withdraw(0)
  expect lock.host is none
  lock.request(2)
  expect lock.host == 2 and lock.holder() == ticket(0)
}

test "a preempted waiter keeps its place, and is helped when its turn comes" {
  var lock = lock_with_line([0, 1, 2])
  lock.withdraw(1)
  lock.release()
  expect lock.holder() == ticket(1) and lock.host == 2
}

test "the last holder leaves the lock free" {
  var lock = lock_with_line([1])
  lock.release()
  expect lock.holder() is none and lock.host is none
}
