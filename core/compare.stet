// Finds the lowest value that's on just one of two grids.
//
// It works up through them a stretch at a time, as combine.stet does. If two grids that repeat
// agree for the sum of their periods, they agree for as long as both repeat (the theorem of Fine
// and Wilf). So it never has to go round their common cycle, which can be far longer.

import ./grid { Grid }
import ./run { Edge }
import ./stretches

pub fn first_difference(left: Grid, right: Grid) -> Int? {
  var start: Edge = grid.lowest
  while start <= Int.max_value() {
    (first, second) = (stretches.rest_of_run(left, start), stretches.rest_of_run(right, start))
    end = min(first.end, second.end)
    enough = min(start + first.period + second.period, end)
    if walk(left, right, start, enough) is some(found) { return found }
    start = end
  }

  none
}

// Compares the rungs in start..end one at a time.
fn walk(left: Grid, right: Grid, start: Edge, end: Edge) -> Int? {
  var from: Edge = start
  while from < end {
    on_left: Edge = left.next_from(from) else end
    on_right: Edge = right.next_from(from) else end
    lower = min(on_left, on_right)
    if lower >= end { break }
    if on_left != on_right { return Int(lower) }
    from = lower + 1
  }

  none
}
