fn task(name: Str, core: CoreId, priority: Int, steps: List<Step> = [:work(1)]) -> Task {
  Task { name, core, priority, period: 10, steps }
}

test "each core ranks its own tasks by priority" {
  set = TaskSet.new(
    3,
    [],
    [
      task("low", 0, Int.min_value()),
      task("other", 1, 5),
      task("high", 0, Int.max_value()),
      task("middle", 0, 5),
    ],
  )

  expect set.tasks_on(0) == [2, 3, 0] and set.tasks_on(1) == [1] and set.tasks_on(2).is_empty()
}

test "a lock has its own ceiling on each core" {
  set = TaskSet.new(
    2,
    ["a", "b"],
    [
      task("low", 0, 1, [:hold("a", 1), :hold("b", 1)]),
      task("middle", 0, 2, [:hold("a", 1)]),
      task("high", 0, 3),
      task("other", 1, 1, [:hold("b", 1)]),
    ],
  )

  ceilings = List.filled_by(4, id => set.uses_of(id).map(use => (use.lock, use.ceiling)))
  expect ceilings == [[(0, 1), (1, 2)], [(0, 1)], [], [(1, 0)]]
}

test "a description that makes no sense is refused" {
  expect TaskSet.new(1, ["a", "a"], []) fails :duplicate_lock("a")
  expect TaskSet.new(2, [], [task("t", 0, 1), task("t", 1, 2)]) fails :duplicate_task("t")
  expect TaskSet.new(1, [], [task("t", 0, 1, [])]) fails :no_steps("t")
  expect TaskSet.new(1, [], [task("t", 1, 1)]) fails :unknown_core("t", 1)
  expect TaskSet.new(1, ["a"], [task("t", 0, 1, [:hold("b", 1)])]) fails :unknown_lock("t", "b")
  expect TaskSet.new(
    1,
    [],
    [task("t", 0, 1), task("u", 0, 2), task("v", 0, 1)],
  ) fails :same_priority("t", "v")
}

expect "{Problem.unknown_lock("t", "b")}" == "task t holds b, which isn't one of the locks"
