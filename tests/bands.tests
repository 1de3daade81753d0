import ladder { Band, Ladder }
import ./helpers { Price, odds, rung, values }

fn build(bands: [Band<Price>]) -> Ladder<Price> { Ladder<Price>.from_bands(bands) }

test "a rung that two bands share counts once" {
  expect odds().size() == 350
  expect odds().bottom().distance_to(odds().top()) == 349
}

test "the step changes at a boundary" {
  boundary = rung(odds(), 2)
  expect boundary.down()?.value == 1.99 and boundary.up()?.value == 2.02
  expect rung(odds(), 1.98).up(5)?.value == 2.06
}

test "stepping up and back returns to the start" {
  steps = odds()
  rungs = each(1, 2, 7, 120)
  for value in values(steps)[..350 - rungs] {
    expect rung(steps, value).up(rungs)?.down(rungs)?.value == value
  }
}

test "bands can be negative, have gaps between them, or hold one rung" {
  steps = build([
    Band { from: -1, to: 0.5, step: 0.75 },
    Band { from: 0.5, to: 0.5, step: 9 },
    Band { from: 3, to: 3, step: 1 },
    Band { from: 3, to: 7, step: 2 },
  ])

  expect values(steps) == [-1, -0.25, 0.5, 3, 5, 7]
}

test "a band with no end goes as far as its type does" {
  expect build([Band { from: 0, step: 0.05 }]).top().value == 92233720368547758.05

  everything = build([Band { from: Price.units(Int.min_value()), step: 0.01 }])
  expect everything.bottom().distance_to(everything.top()) == (1 << 64) - 1
}

test "a bad band is named" {
  first = Band<Price> { from: 1, to: 2, step: 0.01 }
  expect build([]) fails :no_rungs
  expect build([first, Band { from: 2, step: each(0, -1) }]) fails :step_not_positive(1)
  expect build([first, Band { from: 3, to: 2, step: 1 }]) fails :backward_band(1)
  expect build([first, Band { from: 2.01, to: 3, step: 0.02 }]) fails :uneven_band(1)
  expect build([first, Band { from: 1.99, step: 1 }]) fails :overlapping_band(1)
  expect build([Band { from: 0, step: 1 }, first]) fails :overlapping_band(1)
}
