import ladder { Band, Direction, Ladder }
import ./helpers { Price, odds, rung }
import ./model { Sketch, Small }

fn snapped(value: Price, direction: Direction) -> (Price, Price) {
  found = odds().snap(value, direction)
  (found.rung.value, found.remainder)
}

expect snapped(3.02, :floor) == (3, 0.02)
expect snapped(3.02, :ceiling) == (3.05, -0.03)
expect snapped(3.02, :nearest) == (3, 0.02)
expect snapped(3.03, :nearest_ties_low) == (3.05, -0.02)

test "a tie goes the way that was asked" {
  expect snapped(2.01, :nearest) == (2.02, -0.01)
  expect snapped(2.01, :nearest_ties_low) == (2, 0.01)
}

test "a number past an end snaps back to it, but can't snap further out" {
  expect snapped(1500, each(:floor, :nearest, :nearest_ties_low)) == (1000, 500)
  expect snapped(-1, each(:ceiling, :nearest, :nearest_ties_low)) == (1.01, -2.01)
  expect snapped(1000.01, :ceiling) fails :no_rung_above
  expect snapped(1, :floor) fails :no_rung_below
}

test "a sum or a difference past an end snaps back to it, but can't snap further out" {
  (bottom, top) = (odds().bottom(), odds().top())
  expect top.plus(0.01, :floor).rung.value == 1000 and top.minus(-0.01, :floor).rung.value == 1000
  expect top.plus(0.01, :ceiling) fails :no_rung_above
  expect top.minus(-0.01, :ceiling) fails :no_rung_above

  expect bottom.plus(-0.01, :ceiling).rung.value == 1.01
  expect bottom.minus(0.01, :ceiling).rung.value == 1.01
  expect bottom.plus(-0.01, :floor) fails :no_rung_below
  expect bottom.minus(0.01, :floor) fails :no_rung_below
}

test "a sum or a remainder that's too large for its type is refused" {
  endless = Ladder<Price>.from_bands([Band { from: 1, step: 1 }])
  smallest = Price.units(Int.min_value())
  expect endless.top().plus(1, :floor) fails :overflow
  expect endless.bottom().minus(smallest, :floor) fails :overflow
  expect endless.snap(smallest, :nearest) fails :overflow
  expect endless.snap(Price.units(Int.max_value()), :nearest).remainder == 0.07
}

test "snapping matches a search of every rung" (sketch: Sketch, direction: Direction) {
  steps = sketch.ladder()
  rungs = sketch.rungs()
  wide_rungs = rungs.map(units => i128(units))
  for units in rungs[0] - 3..=rungs[rungs.size - 1] + 3 {
    value = Price.units(units)
    if model.snap(wide_rungs, units, direction) is some(expected) {
      found = steps.snap(value, direction)
      expect found.rung.value.units == expected and found.remainder.units == units - expected
    } else if direction is :floor {
      expect steps.snap(value, direction) fails :no_rung_below
    } else {
      expect steps.snap(value, direction) fails :no_rung_above
    }
  }
}

test "a sum or a difference snaps as any other number does" (units: Small, direction: Direction) {
  start = rung(odds(), 3)
  amount = Price.units(units)
  sum = start.plus(amount, direction)
  expect (sum.rung.value, sum.remainder) == snapped(3 + amount, direction)

  difference = start.minus(amount, direction)
  expect (difference.rung.value, difference.remainder) == snapped(3 - amount, direction)
}
