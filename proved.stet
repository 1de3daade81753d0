// The rules that compare several calls, stated in terms of the package's public functions. D is a
// ladder's type, and F is that of a factor or of a number that's given to snap_decimal.
//
// A generic rule is only proved for the types that it's used with, so add each new one to
// proofs/types.stet. A rule about just one call, such as building or merging, is a claim on that
// call in ladder.stet.

part proofs/types

import ./core/grid { Grid }
import ./core/snapping { Target }
import ./core/tables/describing
import ./core/tables/precision
import ./core/tables/spelling { Format }
import ./ladder { Band, Direction, Exact, Ladder, Rung, Rungs, SnapError, Snapped }

// Rungs, and the ladder that they're on

pub proof fn every_rung_is_between_the_ends<D: Decimal>(steps: Ladder<D>, value: D) {
  require steps.has(value)
  claim steps.bottom().value <= value <= steps.top().value

  grid.ranks_follow_values(steps.as_grid())
}

pub proof fn the_size_counts_from_end_to_end<D: Decimal>(steps: Ladder<D>) {
  claim steps.size() == steps.bottom().distance_to(steps.top()) + 1
}

// Whether a rung's value is on this ladder, and its later steps will be too.
spec fn is_on<D: Decimal>(rung: Rung<D>, steps: Ladder<D>) -> Bool {
  steps.is_rung(rung.value.units) and identical(rung.ladder, steps)
}

// The only other way to get a Rung is from `rungs`, whose own claims say the same.
pub proof fn a_value_stays_on_its_ladder<D: Decimal, F: Decimal>(
  start: Rung<D>,
  rungs: i128,
  value: D,
  number: F,
  way: Direction,
) {
  spec steps = start.ladder
  claim is_on(steps.bottom(), steps) and is_on(steps.top(), steps)
  claim if steps.rung(value) is some(found) { is_on(found, steps) }
  claim if steps.rung_at(rungs) is some(found) { is_on(found, steps) }
  claim if start.up(rungs) is some(moved) { is_on(moved, steps) }
  claim if start.down(rungs) is some(moved) { is_on(moved, steps) }
  claim if steps.snap(value, way) returns snapped { is_on(snapped.rung, steps) }
  claim if steps.snap_decimal(number, way) returns snapped { is_on(snapped.rung, steps) }
  claim if start.plus(value, way) returns snapped { is_on(snapped.rung, steps) }
  claim if start.minus(value, way) returns snapped { is_on(snapped.rung, steps) }
  claim if start.times(number, way) returns snapped { is_on(snapped.rung, steps) }
}

// Stepping and distances

pub proof fn stepping_back_returns_to_the_start<D: Decimal>(start: Rung<D>, rungs: i128) {
  claim if start.up(rungs) is some(moved) { moved.down(rungs)?.value == start.value }
  claim if start.down(rungs) is some(moved) { moved.up(rungs)?.value == start.value }

  grid.ranks_follow_values(start.ladder.as_grid())
}

pub proof fn a_step_skips_no_rung<D: Decimal>(start: Rung<D>, other: D) {
  require start.ladder.has(other)
  claim if other > start.value {
    start.up() is some(next) and start.value < next.value <= other
  }

  claim if other < start.value {
    start.down() is some(next) and other <= next.value < start.value
  }

  grid.ranks_follow_values(start.ladder.as_grid())
}

pub proof fn a_move_is_that_many_single_steps<D: Decimal>(start: Rung<D>, rungs: i128) {
  require rungs > 0
  claim start.up(rungs)?.value == start.up(rungs - 1)?.up()?.value
}

pub proof fn only_the_distance_leads_there<D: Decimal>(
  start: Rung<D>,
  target: Rung<D>,
  rungs: i128,
) {
  require start.ladder.has(target.value)
  claim (start.up(rungs)?.value == target.value) == (rungs == start.distance_to(target))

  grid.ranks_follow_values(start.ladder.as_grid())
}

// Snapping a number

// Whether a snap may leave this remainder.
spec fn allows(way: Direction, remainder: Int) -> Bool {
  not (way is :floor and remainder < 0) and not (way is :ceiling and remainder > 0)
}

// Whether a snap should rather leave this remainder than that of another rung.
spec fn prefers(way: Direction, remainder: Int, other: Int) -> Bool {
  if not allows(way, remainder) { return false }
  if not allows(way, other) { return true }
  if remainder == -other {
    return remainder == 0 or (remainder > 0) == (way is :nearest_ties_low)
  }

  max(remainder, -remainder) <= max(other, -other)
}

// Whether a Decimal can hold this many units.
spec fn fits(units: Int) -> Bool { Int.min_value() <= units <= Int.max_value() }

// Whether a number could snap to this rung, were there no nearer one.
spec fn is_in_reach<D: Decimal>(units: Int, rung: D, way: Direction) -> Bool {
  fits(units) and fits(units - rung.units) and allows(way, units - rung.units)
}

pub proof fn no_rung_is_nearer<D: Decimal>(steps: Ladder<D>, value: D, way: Direction, other: D) {
  require steps.has(other)
  claim if steps.snap(value, way) returns snapped {
    steps.has(snapped.rung.value)
      and prefers(way, snapped.remainder.units, value.units - other.units)
  }
}

pub proof fn a_rung_in_reach_is_found<D: Decimal>(
  steps: Ladder<D>,
  value: D,
  way: Direction,
  rung: D,
) {
  require steps.has(rung), is_in_reach(value.units, rung, way)
  claim steps.has(steps.snap(value, way).rung.value)
}

// Any other failure is an overflow, which can't happen if a rung is in reach.
pub proof fn a_refusal_names_its_cause<D: Decimal>(steps: Ladder<D>, value: D, way: Direction) {
  spec is_below = way is :floor and value < steps.bottom().value
  spec is_above = way is :ceiling and value > steps.top().value
  claim (steps.snap(value, way) fails :no_rung_below) == is_below
  claim (steps.snap(value, way) fails :no_rung_above) == is_above

  grid.ranks_follow_values(steps.as_grid())
}

pub proof fn snapping_keeps_order<D: Decimal>(steps: Ladder<D>, low: D, high: D, way: Direction) {
  require low <= high
  claim if steps.snap(low, way) returns first and steps.snap(high, way) returns second {
    first.rung.value <= second.rung.value
  }

  lower = Target { numerator: low.units }
  higher = Target { numerator: high.units }
  snapping.best_keeps_order(steps.as_grid(), lower, higher, way)
}

// Snapping a sum or a difference

pub proof fn a_sum_is_snapped<D: Decimal>(start: Rung<D>, amount: D, way: Direction, other: D) {
  require start.ladder.has(other)

  spec sum = start.value.units + amount.units
  claim if start.plus(amount, way) returns snapped {
    prefers(way, sum - snapped.rung.value.units, sum - other.units)
  }

  claim if is_in_reach(sum, other, way) { start.plus(amount, way) succeeds }
  claim if not fits(sum) { start.plus(amount, way) fails :overflow }
}

pub proof fn a_difference_is_snapped<D: Decimal>(
  start: Rung<D>,
  amount: D,
  way: Direction,
  other: D,
) {
  require start.ladder.has(other)

  spec difference = start.value.units - amount.units
  claim if start.minus(amount, way) returns snapped {
    prefers(way, difference - snapped.rung.value.units, difference - other.units)
  }

  claim if is_in_reach(difference, other, way) { start.minus(amount, way) succeeds }
  claim if not fits(difference) { start.minus(amount, way) fails :overflow }
}

pub proof fn a_sum_ends_as_a_snap_does<D: Decimal>(
  start: Rung<D>,
  amount: D,
  total: D,
  way: Direction,
  error: SnapError,
) {
  spec is_sum = total.units == start.value.units + amount.units
  spec is_difference = total.units == start.value.units - amount.units
  claim if start.ladder.snap(total, way) returns snapped {
    (not is_sum or identical(start.plus(amount, way), snapped))
      and (not is_difference or identical(start.minus(amount, way), snapped))
  }

  claim if start.ladder.snap(total, way) fails error {
    (not is_sum or start.plus(amount, way) fails error)
      and (not is_difference or start.minus(amount, way) fails error)
  }
}

// Someone who asks for "at most" never gets more, and for "at least" never gets less. This shares
// no terms with the rules above, so a slip in one of those can't hide the harm.
pub proof fn a_limit_is_never_crossed<D: Decimal>(start: Rung<D>, amount: D) {
  spec sum = start.value + amount
  spec difference = start.value - amount
  claim if start.ladder.snap(amount, :floor) returns snapped { snapped.rung.value <= amount }
  claim if start.ladder.snap(amount, :ceiling) returns snapped { snapped.rung.value >= amount }
  claim if start.plus(amount, :floor) returns snapped { snapped.rung.value <= sum }
  claim if start.plus(amount, :ceiling) returns snapped { snapped.rung.value >= sum }
  claim if start.minus(amount, :floor) returns snapped { snapped.rung.value <= difference }
  claim if start.minus(amount, :ceiling) returns snapped { snapped.rung.value >= difference }
}

// Snapping a product, or a number of another type
//
// These count in units that have the places of both D and F, as a product does.

spec fn one<D: Decimal>() -> Int { Int(10).power(D.places) }

spec fn is_exact<D: Decimal, F: Decimal>(snapped: Snapped<D, Exact>, number: Int) -> Bool {
  snapped.remainder.places() == D.places + F.places
    and snapped.rung.value.units * one<F>() + snapped.remainder.units() == number
}

// Whether a number is between the smallest and the largest values of the ladder's type.
spec fn is_in_range<F: Decimal>(number: Int) -> Bool {
  Int.min_value() * one<F>() <= number <= Int.max_value() * one<F>()
}

pub proof fn a_product_is_snapped<D: Decimal, F: Decimal>(
  start: Rung<D>,
  factor: F,
  way: Direction,
  other: D,
) {
  require start.ladder.has(other)

  spec product = start.value.units * factor.units
  spec other_remainder = product - other.units * one<F>()
  claim if start.times(factor, way) returns snapped {
    start.ladder.has(snapped.rung.value)
      and is_exact<D, F>(snapped, product)
      and prefers(way, snapped.remainder.units(), other_remainder)
  }

  claim if allows(way, other_remainder) and is_in_range<F>(product) {
    start.times(factor, way) succeeds
  }
}

pub proof fn another_type_is_snapped<D: Decimal, F: Decimal>(
  steps: Ladder<D>,
  value: F,
  way: Direction,
  other: D,
) {
  require steps.has(other)

  spec number = value.units * one<D>()
  spec other_remainder = number - other.units * one<F>()
  claim if steps.snap_decimal(value, way) returns snapped {
    steps.has(snapped.rung.value)
      and is_exact<D, F>(snapped, number)
      and prefers(way, snapped.remainder.units(), other_remainder)
  }

  claim if allows(way, other_remainder) and is_in_range<F>(number) {
    steps.snap_decimal(value, way) succeeds
  }
}

// Why a number has to be refused, or none if it has to be snapped.
spec fn refusal<D: Decimal, F: Decimal>(
  steps: Ladder<D>,
  number: Int,
  way: Direction,
) -> SnapError? {
  if not is_in_range<F>(number) { return :overflow }
  if way is :floor and number < steps.bottom().value.units * one<F>() { return :no_rung_below }
  if way is :ceiling and number > steps.top().value.units * one<F>() { return :no_rung_above }
  none
}

pub proof fn a_mixed_refusal_names_its_cause<D: Decimal, F: Decimal>(
  start: Rung<D>,
  number: F,
  way: Direction,
  error: SnapError,
) {
  spec steps = start.ladder
  spec for_product = refusal<D, F>(steps, start.value.units * number.units, way)
  spec for_number = refusal<D, F>(steps, number.units * one<D>(), way)
  claim (start.times(number, way) fails error) == (for_product == error)
  claim (steps.snap_decimal(number, way) fails error) == (for_number == error)

  grid.ranks_follow_values(steps.as_grid())
}

pub proof fn products_keep_order<D: Decimal, F: Decimal>(
  a: Rung<D>,
  x: F,
  b: Rung<D>,
  y: F,
  way: Direction,
) {
  require identical(a.ladder, b.ladder), a.value.units * x.units <= b.value.units * y.units
  claim if a.times(x, way) returns first and b.times(y, way) returns second {
    first.rung.value <= second.rung.value
  }

  lower = Target { numerator: a.value.units * x.units, scale: one<F>() }
  higher = Target { numerator: b.value.units * y.units, scale: one<F>() }
  snapping.best_keeps_order(a.ladder.as_grid(), lower, higher, way)
}

pub proof fn another_type_keeps_order<D: Decimal, F: Decimal>(
  steps: Ladder<D>,
  low: F,
  high: F,
  way: Direction,
) {
  require low <= high
  claim if steps.snap_decimal(low, way) returns first
      and steps.snap_decimal(high, way) returns second {
    first.rung.value <= second.rung.value
  }

  lower = Target { numerator: low.units * one<D>(), scale: one<F>() }
  higher = Target { numerator: high.units * one<D>(), scale: one<F>() }
  snapping.best_keeps_order(steps.as_grid(), lower, higher, way)
}

// Writing a table and reading it back

// Someone who's handed a table never gets other rungs from it, even if it has fewer places than
// their type. With the next rule, this covers to_table too.
pub proof fn a_table_reads_back_with_its_own_places_or_fewer<D: Decimal>(
  steps: Ladder<D>,
  places: Int,
  value: D,
) {
  require places <= D.places
  claim if steps.to_table_with_places(places) returns text {
    Ladder<D>.from_table(text).has(value) == steps.has(value)
  }
}

pub proof fn its_own_places_change_nothing<D: Decimal>(steps: Ladder<D>) {
  claim steps.to_table_with_places(D.places) == steps.to_table()
}

// The places that a table needs

pub proof fn a_refusal_names_the_fewest_places<D: Decimal>(
  steps: Ladder<D>,
  asked: Int,
  other: Int,
) {
  require 0 <= asked <= 18, 0 <= other <= 18
  claim if steps.to_table_with_places(asked) fails :too_few(needed) {
    needed <= D.places and (steps.to_table_with_places(other) succeeds) == (other >= needed)
  }
}

// Someone who can write two tables with some places can write their combinations with those too.
pub proof fn combining_needs_no_more_places<D: Decimal>(
  first: Ladder<D>,
  second: Ladder<D>,
  places: Int,
) {
  spec suits_both =
    first.to_table_with_places(places) succeeds and second.to_table_with_places(places) succeeds
  claim if suits_both { first.merge(second).to_table_with_places(places) succeeds }
  claim if suits_both and first.intersect(second) is some(common) {
    common.to_table_with_places(places) succeeds
  }

  if 0 <= places <= 18 {
    format = Format { places: D.places, shown: places }
    precision.places_go_by_rungs(first.as_grid(), format)
    precision.places_go_by_rungs(second.as_grid(), format)
    prove every combined: Grid {
      if combined.is_trim() and precision.keeps_rungs(format, combined) {
        format.suits_all(describing.to_rows(combined))
      }
    } by {
      // A merge or an intersection is trim, and has only rungs of the two.
      precision.places_go_by_rungs(combined, format)
    }
  }
}

// Comparing two ladders

// Someone who's told that a new table changes nothing, or nothing below some value, is never left
// with a value there that only one of the tables allows.
pub proof fn no_change_goes_unseen<D: Decimal>(before: Ladder<D>, after: Ladder<D>, value: D) {
  claim if before.has(value) != after.has(value) {
    before.first_difference(after) is some(found) and found <= value
  }

  claim before.first_difference(after) == after.first_difference(before)
}

// No call panics or runs forever
//
// The rules above say nothing about a call that panics or runs forever, so these rule that out.
// Between them they make every public call, apart from printing.

pub fn building_always_ends<D: Decimal>(bands: [Band<D>], values: [D], from: D, to: D?) {
  claim never panics
  claim terminates

  _ = Ladder<D>.from_bands(bands) catch _ {}
  _ = Ladder<D>.from_list(values) catch _ {}
  _ = Ladder<D>.from_decades(values, from, to) catch _ {}
}

pub fn table_calls_always_end<D: Decimal>(text: Str, steps: Ladder<D>, places: Int) {
  claim never panics
  claim terminates

  _ = Ladder<D>.from_table(text) catch _ {}
  _ = steps.to_table()
  _ = steps.to_table_with_places(places) catch _ {}
}

pub fn ladder_calls_always_end<D: Decimal>(
  steps: Ladder<D>,
  other: Ladder<D>,
  take range: Rungs<D>,
  value: D,
  from: D?,
  to: D?,
  index: i128,
) {
  claim never panics
  claim terminates

  _ = (steps.size(), steps.bottom(), steps.top(), steps.rung_at(index))
  _ = (steps.has(value), steps.rung(value), steps.rungs(from, to), range.next())
  _ = (steps.merge(other), steps.intersect(other), steps.first_difference(other))
}

pub fn rung_calls_always_end<D: Decimal>(
  start: Rung<D>,
  other: Rung<D>,
  value: D,
  rungs: i128,
  way: Direction,
) {
  claim never panics
  claim terminates

  _ = (start.up(rungs), start.down(rungs))
  _ = start.distance_to(other) catch _ {}
  _ = start.ladder.snap(value, way) catch _ {}
  _ = start.plus(value, way) catch _ {}
  _ = start.minus(value, way) catch _ {}
}

pub fn mixed_calls_always_end<D: Decimal, F: Decimal>(
  start: Rung<D>,
  number: F,
  way: Direction,
  remainder: Exact,
  rounding: Round,
) {
  claim never panics
  claim terminates

  _ = start.times(number, way) catch _ {}
  _ = start.ladder.snap_decimal(number, way) catch _ {}
  _ = (remainder.units(), remainder.places(), remainder.is_zero())
  _ = (remainder.to<F>(), remainder.round<F>(rounding))
}
