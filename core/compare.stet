// Finds the lowest value that's on just one of two grids.
//
// It works up through them a stretch at a time, as merging.stet does. If two grids that repeat
// agree for the sum of their periods, they agree for as long as both repeat (the theorem of Fine
// and Wilf). So it never has to go round their common cycle, which can be far longer.

import ./grid { Grid }
import ./run { Edge }
import ./stretches { Stretch }

// How far a grid is moved up before it's compared.
type Shift = i128 where 0 <= it <= 1 << 64

// Whether the grids have the same rungs in start..end, once the left is moved up by the shift.
spec fn agree(left: Grid, shift: Int, right: Grid, start: Int, end: Int) -> Bool {
  every value: Int {
    if start <= value < end { left.is_rung(value - shift) == right.is_rung(value) }
  }
}

spec fn is_first(found: Int?, left: Grid, shift: Int, right: Grid, start: Int, end: Int) -> Bool {
  value = found else return agree(left, shift, right, start, end)
  start <= value < end
    and left.is_rung(value - shift) != right.is_rung(value)
    and agree(left, shift, right, start, value)
}

pub fn first_difference(left: Grid, right: Grid) -> Int? {
  claim if result is some(found) { left.is_rung(found) != right.is_rung(found) }
  claim every value: Int {
    if left.is_rung(value) != right.is_rung(value) { result is some(found) and found <= value }
  }

  var start: Edge = grid.lowest
  while start <= Int.max_value() {
    decreases grid.past_highest - start

    // There's no difference below the start, so the next that's found is the lowest.
    invariant agree(left, 0, right, grid.lowest, start)

    (first, second) = (stretches.rest_of_run(left, start), stretches.rest_of_run(right, start))
    end = min(first.end, second.end)
    found = if first.cycle_size(left) >= second.cycle_size(right) {
      next_difference(left, first, right, end)
    } else {
      next_difference(right, second, left, end)
    }

    if found is not none { return found }
    start = end
  }

  none
}

// Carries on from the start of the stretch, below which the grids agree. `long` has the longer
// cycle, and going round that for each of the other grid's runs could take a very long time. But
// after one lap the other grid has a copy of it, and can be compared with itself instead.
fn next_difference(long: Grid, stretch: Stretch, other: Grid, end: Edge) -> Int? {
  proved require stretch.start < end <= stretch.end
    and agree(long, 0, other, grid.lowest, stretch.start)
  claim is_first(result, long, 0, other, stretch.start, end)

  if follows_a_lap(long, stretch) {
    found = scan(other, stretch.period, other, stretch.start, end)
    proof copies_agree(long, other, stretch.period, stretch.start, found else end)
    found
  } else {
    scan(long, 0, other, stretch.start, end)
  }
}

// Whether the grid was already repeating in this way a whole period before the stretch.
fn follows_a_lap(rungs: Grid, stretch: Stretch) -> Bool {
  claim if result {
    stretch.start - stretch.period >= grid.lowest
      and agree(rungs, stretch.period, rungs, stretch.start, stretch.end)
  }

  start = stretch.start - stretch.period
  if start < grid.lowest { return false }

  earlier = stretches.rest_of_run(rungs, start)
  proof each_lap_is_the_same(rungs, earlier)
  earlier.end == stretch.end and earlier.period == stretch.period
}

// The first difference in start..end, once the left grid is moved up by the shift.
fn scan(left: Grid, shift: Shift, right: Grid, start: Edge, end: Edge) -> Int? {
  proved require start - shift >= grid.lowest
  claim is_first(result, left, shift, right, start, end)

  var from: Edge = start
  while from < end {
    decreases end - from
    invariant start <= from and agree(left, shift, right, start, from)

    first = stretches.rest_of_run(left, from - shift)
    second = stretches.rest_of_run(right, from)
    until = min(min(first.end + shift, second.end), end)
    enough = min(from + first.period + second.period, until)
    if walk(left, shift, right, from, enough) is some(found) { return found }

    proof two_periods_are_enough(left, shift, right, first.period, second.period, from, until)
    from = until
  }

  none
}

// Does the same a rung at a time.
fn walk(left: Grid, shift: Shift, right: Grid, start: Edge, end: Edge) -> Int? {
  proved require start - shift >= grid.lowest
  claim is_first(result, left, shift, right, start, end)

  var from: Edge = start
  while from < end {
    decreases end - from

    on_left = if left.next_from(from - shift) is some(rung) { rung + shift } else { end }
    on_right: Edge = right.next_from(from) else end
    lower = min(on_left, on_right)
    if lower >= end { break }
    if on_left != on_right { return Int(lower) }
    from = lower + 1
  }

  none
}

proof fn each_lap_is_the_same(rungs: Grid, stretch: Stretch) {
  require stretch.suits(rungs)
  claim agree(rungs, stretch.period, rungs, stretch.start + stretch.period, stretch.end)
}

// Each value past the first two periods matches the one that's both periods below it, on either
// grid.
proof fn two_periods_are_enough(
  left: Grid,
  shift: Int,
  right: Grid,
  first: Int,
  second: Int,
  start: Int,
  end: Int,
) {
  require first > 0, second > 0, shift >= 0, start - shift >= grid.lowest, end <= grid.past_highest
  require agree(left, first, left, start - shift + first, end - shift)
  require agree(right, second, right, start + second, end)
  require agree(left, shift, right, start, min(start + first + second, end))
  decreases max(end - start, 0)
  claim agree(left, shift, right, start, end)

  last = end - 1
  if last >= start + first + second {
    two_periods_are_enough(left, shift, right, first, second, start, last)
  }
}

// Grids that have agreed so far go on agreeing while both repeat their last lap.
proof fn copies_agree(left: Grid, right: Grid, period: Int, start: Int, end: Int) {
  require period > 0, start - period >= grid.lowest, agree(left, 0, right, grid.lowest, start)
  require agree(left, period, left, start, end), agree(right, period, right, start, end)
  decreases max(end - start, 0)
  claim agree(left, 0, right, grid.lowest, end)

  if end > start { copies_agree(left, right, period, start, end - 1) }
}
