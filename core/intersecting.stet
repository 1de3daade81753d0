// Finds the rungs that two grids share, by solving for them or by skipping from one to the next.

import ./grid { Grid }
import ./pieces { Piece }
import ./run { Edge }
import ./series
import ./stretches { Overlap }

// Solving for where two rungs meet takes about as long as skipping past this many.
const solving_overhead = 8

pub fn intersect(left: Grid, right: Grid) -> Grid {
  claim every value: Int {
    result.is_rung(value) == (left.is_rung(value) and right.is_rung(value))
  }

  claim result.is_trim()

  var shared = Grid.empty(), start: Edge = grid.lowest
  while start <= Int.max_value() {
    decreases grid.past_highest - start
    invariant shared.is_trim() and shared.end() <= start

    // The answer is complete below the start, and has nothing else yet.
    invariant every value: Int {
      shared.is_rung(value) == (value < start and (left.is_rung(value) and right.is_rung(value)))
    }

    piece = shared_piece(left, right, start)
    start = piece.stretch.end
    pieces.add(edit shared, piece)
  }

  shared
}

fn shared_piece(left: Grid, right: Grid, start: Edge) -> Piece {
  require start <= Int.max_value()

  // A caller's `must terminate` needs this, and can only use it as a short claim of its own.
  claim result.stretch.start == start
  claim result.is_well_formed()
  claim every value: Int {
    if start <= value < result.stretch.end {
      result.has(value) == (left.is_rung(value) and right.is_rung(value))
    }
  }

  overlap = stretches.of_both(left, right, start)
  end: Edge = start + overlap.common.period
  cycle = if should_solve(left, right, overlap) {
    series.shared(overlap.left.as_series(left), overlap.right.as_series(right), start, end)
  } else {
    shared_rungs(left, right, start, end)
  }

  Piece { stretch: overlap.common, cycle }
}

// Whether solving for each pair of rungs would be quicker than skipping through the common cycle.
// Two bands have just one pair, and can take billions of steps to come round together.
fn should_solve(left: Grid, right: Grid, overlap: Overlap) -> Bool {
  // A period that's too long for an Int comes round twice at most, so there's little to skip.
  if max(overlap.left.period, overlap.right.period) > Int.max_value() { return false }

  skips = min(overlap.common.cycle_size(left), overlap.common.cycle_size(right))
  overlap.left.cycle_size(left).checked_mul(overlap.right.cycle_size(right)) is some(pairs)
    and pairs < skips / solving_overhead
}

// Each grid in turn skips ahead to the other's next rung, so the sparser one sets the pace.
fn shared_rungs(left: Grid, right: Grid, start: Edge, end: Edge) -> List<Int> {
  claim run.is_rising(result)
  claim every value: Int {
    result.has(value) == (start <= value < end and left.is_rung(value) and right.is_rung(value))
  }

  var rungs = List<Int>(), from: Edge = start
  while from < end {
    decreases end - from
    invariant start <= from and run.is_rising(rungs)
    invariant every value: Int {
      rungs.has(value)
        == (start <= value < min(from, end) and left.is_rung(value) and right.is_rung(value))
    }

    on_left = left.next_from(from) else break
    on_right = right.next_from(on_left) else break
    if on_right >= end { break }
    if on_left == on_right { rungs.push(on_left) }
    from = max(on_right, i128(on_left) + 1)
  }

  rungs
}
