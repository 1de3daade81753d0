// Merges two grids, or finds the rungs that they share.
//
// It works up through them a stretch at a time, where a stretch ends wherever a run of either grid
// starts or ends, if not sooner. Both grids repeat within a stretch, so the answer does too, and
// only its first cycle has to be worked out. Where covers.stet finds that a merge can keep one
// grid, only that grid's runs count.

import ./covers { Cover }
import ./grid { Grid }
import ./run { Edge, Run }
import ./series
import ./stretches { Stretch }

// Solving for where two rungs meet takes about as long as skipping past this many.
const solving_overhead = 8

// Which grids a rung has to be on.
pub type Keep = either | both

pub spec fn is_kept(left: Grid, right: Grid, keep: Keep, value: Int) -> Bool {
  match keep {
    :either => left.is_rung(value) or right.is_rung(value)
    :both => left.is_rung(value) and right.is_rung(value)
  }
}

// Part of the answer. The cycle lists its rungs in the stretch's first period.
data Piece { stretch: Stretch, cycle: List<Int> }

spec fn Piece.is_right(self, left: Grid, right: Grid, keep: Keep) -> Bool {
  (@cycle.is_empty() or run.is_cycle(@cycle, @stretch.start, @stretch.period))
    and every value: Int {
      if @stretch.start <= value < @stretch.end {
        @cycle.has(@stretch.fold(value)) == is_kept(left, right, keep, value)
      }
    }
}

pub fn combine(left: Grid, right: Grid, keep: Keep) -> Grid {
  claim every value: Int { result.is_rung(value) == is_kept(left, right, keep, value) }
  claim result.is_trim()

  covered = if keep is :either { covers.find(left, right) } else { [] }
  var combined = Grid.empty(), start: Edge = grid.lowest
  while start <= Int.max_value() {
    decreases grid.past_highest - start
    invariant combined.is_trim()

    // The answer is complete below the start, and has nothing else yet.
    invariant every value: Int {
      combined.is_rung(value) == (value < start and is_kept(left, right, keep, value))
    }

    Piece { stretch, cycle } = match keep {
      :either => merged_piece(left, right, covered, start)
      :both => shared_piece(left, right, start)
    }

    if not cycle.is_empty() { combined.push(trim_run(stretch, cycle)) }
    start = stretch.end
  }

  combined
}

// A cycle that doesn't come round again may have had its period cut to fit the stretch. Ending the
// run on its last rung keeps that from being written as a step.
fn trim_run(stretch: Stretch, take cycle: List<Int>) -> Run {
  proved require run.is_cycle(cycle, stretch.start, stretch.period)
  claim result.is_trim() and result.start == stretch.start and result.end <= stretch.end
  claim every value: Int {
    result.has(value) == (stretch.start <= value < stretch.end and cycle.has(stretch.fold(value)))
  }

  repeats = cycle[0] + stretch.period < stretch.end
  end = if repeats { stretch.end } else { i128(cycle[cycle.size - 1]) + 1 }
  Run.new(stretch.start, end, stretch.period, cycle)
}

fn merged_piece(left: Grid, right: Grid, covered: [Cover], start: Edge) -> Piece {
  require start <= Int.max_value()
  proved require covers.are_right(covered, left, right)
  claim result.stretch.start == start
  claim result.is_right(left, right, :either)

  passed = covered.partition_point(cover => cover.end <= start)
  if covered.get(passed) is some(cover) and cover.start <= start < cover.end {
    kept = cover.side.of(left, right)
    own = stretches.rest_of_run(kept, start)
    stretch = own.until(min(own.end, cover.end))
    return Piece { stretch, cycle: kept.between(start, start + stretch.period) }
  }

  whole = stretches.of_both(left, right, start)
  Piece { stretch: whole, cycle: merged_rungs(left, right, start, start + whole.period) }
}

fn merged_rungs(left: Grid, right: Grid, start: Edge, end: Edge) -> List<Int> {
  claim run.is_rising(result)
  claim every value: Int {
    result.has(value) == (start <= value < end and is_kept(left, right, :either, value))
  }

  var rungs = left.between(start, end) + right.between(start, end)
  rungs.sort()
  rungs.dedup()
  rungs
}

fn shared_piece(left: Grid, right: Grid, start: Edge) -> Piece {
  require start <= Int.max_value()
  claim result.stretch.start == start
  claim result.is_right(left, right, :both)

  (first, second) = (stretches.rest_of_run(left, start), stretches.rest_of_run(right, start))
  stretch = stretches.overlap(first, second)
  proof stretches.still_repeats(left, first, stretch)
  proof stretches.still_repeats(right, second, stretch)

  end: Edge = start + stretch.period
  cycle = if should_solve(left, right, first, second) {
    series.shared(first.as_series(left), second.as_series(right), start, end)
  } else {
    shared_rungs(left, right, start, end)
  }

  Piece { stretch, cycle }
}

// Whether solving for each pair of rungs would be quicker than skipping through the common cycle.
// Two bands have just one pair, and can take billions of steps to come round together.
fn should_solve(left: Grid, right: Grid, first: Stretch, second: Stretch) -> Bool {
  require first.start == second.start

  // A period that's too long for an Int comes round twice at most, so there's little to skip.
  if max(first.period, second.period) > Int.max_value() { return false }

  common = stretches.overlap(first, second)
  skips = min(common.cycle_size(left), common.cycle_size(right))
  first.cycle_size(left).checked_mul(second.cycle_size(right)) is some(pairs)
    and pairs < skips / solving_overhead
}

// Each grid in turn skips ahead to the other's next rung, so the sparser one sets the pace.
fn shared_rungs(left: Grid, right: Grid, start: Edge, end: Edge) -> List<Int> {
  claim run.is_rising(result)
  claim every value: Int {
    result.has(value) == (start <= value < end and is_kept(left, right, :both, value))
  }

  var rungs = List<Int>(), from: Edge = start
  while from < end {
    decreases end - from
    invariant start <= from and run.is_rising(rungs)
    invariant every value: Int {
      rungs.has(value) == (start <= value < min(from, end) and is_kept(left, right, :both, value))
    }

    on_left = left.next_from(from) else break
    on_right = right.next_from(on_left) else break
    if on_right >= end { break }
    if on_left == on_right { rungs.push(on_left) }
    from = max(on_right, i128(on_left) + 1)
  }

  rungs
}
