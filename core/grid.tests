test "indexes carry on across runs and the gaps between them" {
  var grid = Grid.of([7, -3, 7, 0])
  grid.push(Run.new(8, 13, 2, [8]))
  grid.push(Run.new(20, 31, 5, [20]))

  rungs = [-3, 0, 7, 8, 10, 12, 20, 25, 30]
  expect grid.size() == rungs.size
  for index, rung in rungs { expect grid.at(Count(index)) == rung }
  for value in -5..=35 {
    expect grid.has(value) == rungs.has(value)
    expect grid.count_below(value) == rungs.count(rung => rung < value)
  }
}

test "a list can reach from the smallest Int to the largest" {
  grid = Grid.of([Int.max_value(), Int.min_value()])
  expect grid.size() == 2 and grid.at(1) == Int.max_value()
  expect grid.has(Int.min_value()) and grid.has(Int.max_value()) and not grid.has(0)
}

expect Grid.of([]).size() == 0
