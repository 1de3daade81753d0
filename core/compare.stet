// Finds the lowest value that's on just one of two grids.
//
// It works up through them a stretch at a time, as combine.stet does. If two grids that repeat
// agree for the sum of their periods, they agree for as long as both repeat (the theorem of Fine
// and Wilf). So it never has to go round their common cycle, which can be far longer.

import ./grid { Grid }
import ./run { Edge }
import ./stretches { Stretch }

// How far a grid is moved up before it's compared.
type Shift = i128 where 0 <= it <= 1 << 64

pub fn first_difference(left: Grid, right: Grid) -> Int? {
  var start: Edge = grid.lowest
  while start <= Int.max_value() {
    (first, second) = (stretches.rest_of_run(left, start), stretches.rest_of_run(right, start))
    end = min(first.end, second.end)
    found = if first.cycle_size(left) >= second.cycle_size(right) {
      next_difference(left, first, right, end)
    } else {
      next_difference(right, second, left, end)
    }

    if found is not none { return found }
    start = end
  }

  none
}

// Carries on from the start of the stretch, below which the grids agree. `long` has the longer
// cycle, and going round that for each of the other grid's runs could take a very long time. But
// after one lap the other grid has a copy of it, and can be compared with itself instead.
fn next_difference(long: Grid, stretch: Stretch, other: Grid, end: Edge) -> Int? {
  if follows_a_lap(long, stretch) {
    scan(other, stretch.period, other, stretch.start, end)
  } else {
    scan(long, 0, other, stretch.start, end)
  }
}

// Whether the grid was already repeating in this way a whole period before the stretch.
fn follows_a_lap(rungs: Grid, stretch: Stretch) -> Bool {
  start = stretch.start - stretch.period
  start >= grid.lowest and stretches.rest_of_run(rungs, start) == Stretch { ..stretch, start }
}

// The first difference in start..end, once the left grid is moved up by the shift.
fn scan(left: Grid, shift: Shift, right: Grid, start: Edge, end: Edge) -> Int? {
  var from: Edge = start
  while from < end {
    first = stretches.rest_of_run(left, from - shift)
    second = stretches.rest_of_run(right, from)
    until = min(min(first.end + shift, second.end), end)
    enough = min(from + first.period + second.period, until)
    if walk(left, shift, right, from, enough) is some(found) { return found }
    from = until
  }

  none
}

// Does the same a rung at a time.
fn walk(left: Grid, shift: Shift, right: Grid, start: Edge, end: Edge) -> Int? {
  var from: Edge = start
  while from < end {
    on_left = if left.next_from(from - shift) is some(rung) { rung + shift } else { end }
    on_right: Edge = right.next_from(from) else end
    lower = min(on_left, on_right)
    if lower >= end { break }
    if on_left != on_right { return Int(lower) }
    from = lower + 1
  }

  none
}
