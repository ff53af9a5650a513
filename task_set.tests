import /tests/builders { task, worker }

test "each core ranks its own tasks by priority" {
  tasks = [
    worker("low", work: 1, core: 0, priority: Int.min_value()),
    worker("other", work: 1, core: 1, priority: 5),
    worker("high", work: 1, core: 0, priority: Int.max_value()),
    worker("middle", work: 1, core: 0, priority: 5),
  ]

  set = TaskSet.new(3, [], tasks)
  expect set.tasks_on(0) == [2, 3, 0] and set.tasks_on(1) == [1] and set.tasks_on(2).is_empty()
}

test "a lock has its own ceiling on each core" {
  tasks = [
    task("low", [:hold("a", 1), :hold("b", 1)], core: 0, priority: 1),
    task("middle", [:hold("a", 1)], core: 0, priority: 2),
    task("high", [:work(1)], core: 0, priority: 3),
    task("other", [:hold("b", 1)], core: 1, priority: 1),
  ]

  set = TaskSet.new(2, ["a", "b"], tasks)
  ceilings = List.filled_by(4, id => set.uses_of(id).map(use => (use.lock, use.ceiling)))
  expect ceilings == [[(0, 1), (1, 2)], [(0, 1)], [], [(1, 0)]]
}

test "a description that makes no sense is refused" {
  valid = worker("t", work: 1, core: 0, priority: 1)
  expect TaskSet.new(1, ["a", "a"], []) fails :duplicate_lock("a")
  expect TaskSet.new(1, [], [Task { ..valid, steps: [] }]) fails :no_steps("t")
  expect TaskSet.new(1, [], [Task { ..valid, core: 1 }]) fails :unknown_core("t", 1)

  namesake = worker("t", work: 1, core: 1, priority: 2)
  expect TaskSet.new(2, [], [valid, namesake]) fails :duplicate_task("t")

  holder = Task { ..valid, steps: [:hold("b", 1)] }
  expect TaskSet.new(1, ["a"], [holder]) fails :unknown_lock("t", "b")

  above = worker("u", work: 1, core: 0, priority: 2)
  tied = worker("v", work: 1, core: 0, priority: 1)
  expect TaskSet.new(1, [], [valid, above, tied]) fails :same_priority("t", "v")
}

expect "{Problem.unknown_lock("t", "b")}" == "task t holds b, which isn't one of the locks"
