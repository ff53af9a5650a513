type Small = Int where 1 <= it <= 30

test "it finds the shortest time that has room" (work: Small, tasks: List<(Small, Small)>) {
  loads = tasks.first_items(4).map(((cost, slack)) => Load { cost: cost / 4, period: cost + slack })
  fitting = List.filled_by(201, window => window).first_where(window => {
    work + loads.sum(load => load.cost * ((window + load.period - 1) / load.period)) <= window
  })

  expect time_to_finish(work, loads, 200) == fitting
}

test "a search that takes many rounds ends at the same time" {
  nearly_full = [Load { cost: 49, period: 100 }, Load { cost: 50, period: 101 }]
  work = each(1, 7, 1000)
  var window = 1
  while work + 49 * window.ceil_div(100) + 50 * window.ceil_div(101) > window { window += 1 }
  expect time_to_finish(work, nearly_full, window) == window
  expect time_to_finish(work, nearly_full, window - 1) is none
}

test "a full core is noticed at once, however far off the limit is" {
  thirds = List.filled(3, Load { cost: 1, period: 3 })
  expect time_to_finish(1, thirds, Int.max_value()) is none
  expect time_to_finish(1, List.filled(2, Load { cost: 1, period: 2 }), Int.max_value()) is none
  expect time_to_finish(1, [Load { cost: 7, period: 7 }], Int.max_value()) is none
  expect time_to_finish(0, thirds, 1) == 0
}

test "times can be as large as an Int" {
  most = Int.max_value()
  expect time_to_finish(most, [], most) == most
  expect time_to_finish(1, [Load { cost: most - 1, period: most }], most) == most
  expect time_to_finish(2, [Load { cost: most - 1, period: most }], most) is none
  expect time_to_finish(i128(most) + 1, [], most) is none
}

test "a search can go beyond the largest Int" {
  work = i128(1) << 70
  half = [Load { cost: 1, period: 2 }]
  expect grow_to_fit(work, work, half, 2 * work) == 2 * work
  expect grow_to_fit(work, work, half, 2 * work - 1) is none
}
