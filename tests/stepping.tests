import ladder { Ladder, NotOnLadder }
import ./helpers { Price, Whole, rung, values }
import ./model { Sketch, Small }

fn sizes() -> Ladder<Price> { Ladder<Price>.from_list([2.5, -1, 0.25, 10, 2.5]) }

test "a list is put in order, without its repeats" {
  expect values(sizes()) == [-1, 0.25, 2.5, 10]
  expect "{sizes().bottom()} to {sizes().top()}" == "-1.00 to 10.00"
  expect Ladder<Price>.from_list([]) fails :no_rungs
}

test "a value between rungs can't be made" {
  expect sizes().rung(2.49) is none and not sizes().has(2.49)
}

test "a range of rungs includes its bounds" {
  expect sizes().rungs(0.25, 2.5).map(found => found.value) == [0.25, 2.5]
  expect sizes().rungs(from: 0.26).map(found => found.index) == [2, 3]
  expect sizes().rungs(to: 0).map(found => found.value) == [-1]
  expect sizes().rungs(3, each(9, 0)).count() == 0
}

test "a range matches a filter of every rung" (sketch: Sketch, from: Small?, to: Small?) {
  found =
    sketch.ladder().rungs(from.map(low => Price.units(low)), to.map(high => Price.units(high)))
  expected = sketch.rungs().filter(units => (from else units) <= units <= (to else units))
  expect found.map(listed => listed.value.units) == expected
}

test "a rung from a range can step out of it" {
  only = try sizes().rungs(0.25, 0.25).first()
  expect only.down()?.value == -1 and only.up(2)?.value == 10
}

test "however a rung is found, it keeps its ladder" {
  steps = sizes()
  start = rung(steps, 2.5)
  found = steps.rungs(0, 3).list() + [
    start,
    steps.bottom(),
    steps.top(),
    try steps.rung_at(1),
    try start.up(),
    try start.down(),
    steps.snap(1, :floor).rung,
    steps.snap_decimal<Whole>(1, :floor).rung,
    start.plus(1, :floor).rung,
    start.minus(1, :floor).rung,
    start.times<Whole>(2, :floor).rung,
  ]

  for kept in found {
    expect values(kept.ladder) == values(steps) and steps.has(kept.value)
  }
}

test "a step past either end gives none" {
  expect sizes().top().up() is none and sizes().bottom().down() is none

  far = each(i128.min_value(), i128.max_value())
  expect sizes().top().up(far) is none and sizes().top().down(far) is none
}

test "a distance to another ladder's value is counted on the first ladder" {
  coarse = Ladder<Price>.from_list([-1, 7, 10])
  expect sizes().bottom().distance_to(coarse.top()) == 3
  expect coarse.top().distance_to(sizes().bottom()) == -2
  expect sizes().bottom().distance_to(rung(coarse, 7)) fails NotOnLadder {}
}

test "steps and distances follow a sorted list" (first: Price, rest: List<Price>) {
  listed = rest + [first]
  steps = Ladder<Price>.from_list(listed)
  expected = Set.of(listed).keys().sorted()
  for i, from in expected {
    for j, to in expected {
      start = rung(steps, from)
      expect start.distance_to(rung(steps, to)) == j - i
      expect start.up(j - i)?.value == to and start.down(i - j)?.value == to
    }
  }
}
