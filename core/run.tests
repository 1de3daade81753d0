test "a cycle repeats until the run ends, even partway through a lap" {
  run = Run.new(-10, 13, 10, [-10, -8, -5])
  rungs = [-10, -8, -5, 0, 2, 5, 10, 12]
  for index, rung in rungs { expect run.at(Count(index)) == rung }
  for limit in -10..=13 {
    expect run.count_below(limit) == rungs.count(rung => rung < limit)
  }
}

test "a run can hold every Int" {
  run = Run.new(Int.min_value(), 1 << 63, 1, [Int.min_value()])
  expect run.count_below(run.end) == 1 << 64
  expect run.at(0) == Int.min_value() and run.at((1 << 64) - 1) == Int.max_value()
}
