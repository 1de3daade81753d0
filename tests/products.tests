import ladder { Band, Direction, Ladder }
import ./helpers { Finest, Price, Rate, Tenths, Whole, odds, rung }
import ./model { Sketch, Small }

test "a product's remainder keeps every place" {
  snapped = rung(odds(), 2.98).times<Rate>(1.0125, :nearest)
  expect snapped.rung.value == 3 and "{snapped.remainder}" == "0.017250"
  expect rung(odds(), 2.5).times(Whole(4), :ceiling).remainder.is_zero()
}

test "a number isn't rounded before it's snapped" {
  // Rounded to cents, these would be the tie 2.01 and the rung 2.00.
  just_under_a_tie: Rate = 2.0099
  just_over_a_rung: Rate = 2.0001
  expect odds().snap_decimal(just_under_a_tie, :nearest).rung.value == 2
  expect odds().snap_decimal(just_over_a_rung, :ceiling).rung.value == 2.02
  expect odds().snap_decimal(just_over_a_rung, :ceiling).remainder.to<Rate>() == -0.0199
}

test "a product can have 36 places" {
  steps = Ladder<Finest>.from_list([-9, Finest.units(1), 9])
  snapped = rung(steps, Finest.units(1)).times(Finest.units(1), :floor)
  expect snapped.rung.value == -9
  expect "{snapped.remainder}" == "9.000000000000000000000000000000000001"
}

test "a product that's too large for the ladder's type is refused" {
  everything = Ladder<Whole>.from_bands([Band { from: Whole(Int.min_value()), step: 1 }])
  factor = Whole(each(Int.min_value(), Int.max_value(), -1, 2))
  expect everything.bottom().times(factor, each(Direction.all)) fails :overflow
}

test "a product matches a search of every rung" (sketch: Sketch, tenths: Small, way: Direction) {
  steps = sketch.ladder()
  thousandths = sketch.rungs().map(units => i128(units) * 10)
  for units in sketch.rungs() {
    start = rung(steps, Price.units(units))
    if model.snap(thousandths, units * tenths, way) is some(expected) {
      found = start.times(Tenths.units(tenths), way)
      expect found.rung.value.units * 10 == expected
      expect found.remainder.units() == units * tenths - expected and found.remainder.places() == 3
    } else if way is :floor {
      expect start.times(Tenths.units(tenths), way) fails :no_rung_below
    } else {
      expect start.times(Tenths.units(tenths), way) fails :no_rung_above
    }
  }
}
