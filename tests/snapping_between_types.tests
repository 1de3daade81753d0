// Snaps between Decimal types with different numbers of places, from the fewest to the most.

import ladder { Band, Direction, Exact, Ladder, SnapError, Snapped }
import ./helpers { Coin, Finest, Mills, Price, Rate, Tenths, Whole, rung }
import ./model { Small }

fn shown<D: Decimal>(snapped: Snapped<D, Exact>) -> Text { "{snapped.rung} {snapped.remainder}" }

test "a number snaps onto a ladder with fewer places" {
  packs = Ladder<Whole>.from_list([6, 12, 24])
  expect shown(packs.snap_decimal<Price>(17.99, :nearest)) == "12 5.99"
  expect shown(packs.snap_decimal<Coin>(12.00000001, :ceiling)) == "24 -11.99999999"
  expect packs.snap_decimal<Rate>(5.9999, :floor) fails :no_rung_below
  expect shown(packs.bottom().times<Price>(2.25, :floor)) == "12 1.50"
}

test "a number snaps onto a ladder with more places" {
  pips = Ladder<Rate>.from_bands([Band { from: 1, step: 0.0003 }])
  expect shown(pips.snap_decimal<Price>(1.01, :nearest)) == "1.0099 0.000100"

  lots = Ladder<Coin>.from_decades([1, 2.5], from: 0.0000001, to: 1000)
  expect shown(lots.snap_decimal<Whole>(2, :ceiling)) == "2.50000000 -0.50000000"
  expect lots.snap_decimal<Whole>(1001, :ceiling) fails :no_rung_above
  expect shown(lots.bottom().times<Whole>(3, :floor)) == "0.00000025 0.00000005"
}

test "a number with fewer places can be too large for the ladder's type" {
  steps = Ladder<Finest>.from_list([0])
  expect steps.snap_decimal<Price>(each(-9.22, 9.22), :nearest).rung.value == 0
  expect steps.snap_decimal<Price>(each(-9.23, 9.23), each(Direction.all)) fails :overflow
}

// Each of these is a count of units, so that one sample can be tried in every type. The offsets
// put some rungs close to what's snapped, where rungs chosen at random would seldom be.
data Sample { start: Int, number: Int, others: List<Int>, offsets: List<Small> }

test "any number or product matches a search of every rung, whatever the places" (sample: Sample) {
  compare_with_each_type<Whole>(sample)
  compare_with_each_type<Price>(sample)
  compare_with_each_type<Rate>(sample)
  compare_with_each_type<Coin>(sample)
  compare_with_each_type<Finest>(sample)
}

fn compare_with_each_type<D: Decimal>(sample: Sample) {
  compare<D, Whole>(sample)
  compare<D, Price>(sample)
  compare<D, Rate>(sample)
  compare<D, Coin>(sample)
  compare<D, Finest>(sample)
}

// The proofs leave these out, along with Tenths and Mills.
type Places5 = Decimal(5)
type Places6 = Decimal(6)
type Places7 = Decimal(7)
type Places9 = Decimal(9)
type Places10 = Decimal(10)
type Places11 = Decimal(11)
type Places12 = Decimal(12)
type Places13 = Decimal(13)
type Places14 = Decimal(14)
type Places15 = Decimal(15)
type Places16 = Decimal(16)
type Places17 = Decimal(17)

test "a number or product matches a search of every rung in the types that aren't proved" (
  sample: Sample,
) {
  compare_on_both_sides<Tenths>(sample)
  compare_on_both_sides<Mills>(sample)
  compare_on_both_sides<Places5>(sample)
  compare_on_both_sides<Places6>(sample)
  compare_on_both_sides<Places7>(sample)
  compare_on_both_sides<Places9>(sample)
  compare_on_both_sides<Places10>(sample)
  compare_on_both_sides<Places11>(sample)
  compare_on_both_sides<Places12>(sample)
  compare_on_both_sides<Places13>(sample)
  compare_on_both_sides<Places14>(sample)
  compare_on_both_sides<Places15>(sample)
  compare_on_both_sides<Places16>(sample)
  compare_on_both_sides<Places17>(sample)
}

fn compare_on_both_sides<D: Decimal>(sample: Sample) {
  compare<D, Finest>(sample)
  compare<Price, D>(sample)
}

fn compare<D: Decimal, F: Decimal>(sample: Sample) {
  exact_number = with_zeros(sample.number, D.places)
  exact_product = i128(sample.start) * sample.number
  var rungs = sample.others + [sample.start]
  for exact in [exact_number, exact_product] {
    center = exact / with_zeros(1, F.places)
    rungs.extend(sample.offsets.filter_map(offset => Int.of(center + offset)))
  }

  steps = Ladder<D>.from_list(rungs.map(units => D.units(units)))
  start = rung(steps, D.units(sample.start))
  number = F.units(sample.number)
  for way in Direction.all {
    snapped = outcome(steps.snap_decimal(number, way)) catch error { :refused(error) }
    expect snapped == search<D, F>(rungs, exact_number, way)

    product = outcome(start.times(number, way)) catch error { :refused(error) }
    expect product == search<D, F>(rungs, exact_product, way)
  }
}

data Found { rung: Int, remainder: i128, places: Int }
type Outcome = found(Found) | refused(SnapError)

fn outcome<D: Decimal>(snapped: Snapped<D, Exact>) -> Outcome {
  left = snapped.remainder
  :found(Found { rung: snapped.rung.value.units, remainder: left.units(), places: left.places() })
}

// The number has the places of both types.
fn search<D: Decimal, F: Decimal>(rungs: [Int], number: i128, way: Direction) -> Outcome {
  (least, most) = (with_zeros(Int.min_value(), F.places), with_zeros(Int.max_value(), F.places))
  if number < least or number > most { return :refused(:overflow) }

  nearest = model.snap(rungs.map(units => with_zeros(units, F.places)), number, way)
    else return :refused(if way is :floor { :no_rung_below } else { :no_rung_above })
  units = Int(nearest / with_zeros(1, F.places))
  :found(Found { rung: units, remainder: number - nearest, places: D.places + F.places })
}

fn with_zeros(units: Int, zeros: Int) -> i128 {
  var wide: i128 = units
  for _ in 0..zeros { wide *= 10 }
  wide
}
