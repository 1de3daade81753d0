// Merges two grids. Where covers.stet finds that one of them can be kept, only that grid's runs
// count. Elsewhere it lists one cycle of both.

import ./covers { Cover }
import ./grid { Grid }
import ./pieces { Piece }
import ./run { Edge }
import ./stretches

pub fn merge(left: Grid, right: Grid) -> Grid {
  claim every value: Int {
    result.is_rung(value) == (left.is_rung(value) or right.is_rung(value))
  }

  claim result.is_trim()

  covered = covers.find(left, right)
  var merged = Grid.empty(), start: Edge = grid.lowest
  while start <= Int.max_value() {
    decreases grid.past_highest - start

    // The answer is complete below the start, and has nothing else yet.
    invariant every value: Int {
      merged.is_rung(value) == (value < start and (left.is_rung(value) or right.is_rung(value)))
    }

    piece = merged_piece(left, right, covered, start)
    start = piece.stretch.end
    pieces.add(edit merged, piece)
  }

  merged
}

fn merged_piece(left: Grid, right: Grid, covered: [Cover], start: Edge) -> Piece {
  require start <= Int.max_value()
  proved require covers.are_right(covered, left, right)

  // A caller's `must terminate` needs this, and can only use it as a short claim of its own.
  claim result.stretch.start == start
  claim result.is_well_formed()
  claim every value: Int {
    if start <= value < result.stretch.end {
      result.has(value) == (left.is_rung(value) or right.is_rung(value))
    }
  }

  passed = covered.partition_point(cover => cover.end <= start)
  if covered.get(passed) is some(cover) and cover.start <= start < cover.end {
    kept = cover.side.of(left, right)
    own = stretches.rest_of_run(kept, start)
    stretch = own.until(min(own.end, cover.end))
    return Piece { stretch, cycle: kept.between(start, start + stretch.period) }
  }

  whole = stretches.of_both(left, right, start).common
  Piece { stretch: whole, cycle: merged_rungs(left, right, start, start + whole.period) }
}

fn merged_rungs(left: Grid, right: Grid, start: Edge, end: Edge) -> List<Int> {
  claim run.is_rising(result)
  claim every value: Int {
    result.has(value) == (start <= value < end and (left.is_rung(value) or right.is_rung(value)))
  }

  var rungs = left.between(start, end) + right.between(start, end)
  rungs.sort()
  rungs.dedup()
  rungs
}
