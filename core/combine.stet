// Merges two grids, or finds the rungs that they share.
//
// It works up through them a stretch at a time, where a stretch ends wherever a run of either grid
// starts or ends. Both grids repeat within a stretch, so the answer does too, and only its first
// cycle has to be worked out.

import ./grid { Grid }
import ./run { Edge, Run }
import ./stretches { Stretch }

// A split adds two runs, which take about as much memory as this many listed rungs.
const split_overhead = 32

// Which grids a rung has to be on.
pub type Keep = either | both

pub spec fn is_kept(left: Grid, right: Grid, keep: Keep, value: Int) -> Bool {
  match keep {
    :either => left.is_rung(value) or right.is_rung(value)
    :both => left.is_rung(value) and right.is_rung(value)
  }
}

pub fn combine(left: Grid, right: Grid, keep: Keep) -> Grid {
  claim every value: Int { result.is_rung(value) == is_kept(left, right, keep, value) }

  var combined = Grid.empty(), start: Edge = grid.lowest
  while start <= Int.max_value() {
    decreases grid.past_highest - start

    // The answer is complete below the start, and has nothing else yet.
    invariant every value: Int {
      combined.is_rung(value) == (value < start and is_kept(left, right, keep, value))
    }

    stretch = common_stretch(left, right, keep, start)
    if kept_run(left, right, keep, stretch) is some(kept) { combined.push(kept) }
    start = stretch.end
  }

  combined
}

fn common_stretch(left: Grid, right: Grid, keep: Keep, start: Edge) -> Stretch {
  require start <= Int.max_value()
  claim result.start == start
  claim result.suits(left) and result.suits(right)

  var first = stretches.rest_of_run(left, start), second = stretches.rest_of_run(right, start)
  if keep is :either {
    whole = stretches.overlap(first, second)
    if should_split(whole, left, right, second) {
      first = stretches.rung_or_gap(left, start)
    } else if should_split(whole, right, left, first) {
      second = stretches.rung_or_gap(right, start)
    }
  }

  common = stretches.overlap(first, second)

  // A grid that repeats with one period repeats with any multiple of it.
  proof stretches.still_repeats(left, first, common)
  proof stretches.still_repeats(right, second, common)  // The same goes for the other grid.
  common
}

// Whether a merge would take less memory if it gave each of the sparse grid's rungs its own run.
// Otherwise, adding two distant rungs to a fine band would list all of the band between them.
fn should_split(whole: Stretch, sparse: Grid, dense: Grid, dense_stretch: Stretch) -> Bool {
  splits = sparse.count_between(whole.start, whole.end)
  cost_of_each = split_overhead + dense_stretch.cycle_size(dense)
  splits < whole.cycle_size(dense) / cost_of_each
}

fn kept_run(left: Grid, right: Grid, keep: Keep, stretch: Stretch) -> Run? {
  proved require stretch.suits(left) and stretch.suits(right)
  claim if result is some(kept) { kept.start == stretch.start and kept.end == stretch.end }
  claim every value: Int {
    (result is some(kept) and kept.has(value))
      == (stretch.start <= value < stretch.end and is_kept(left, right, keep, value))
  }

  cycle_end: Edge = stretch.start + stretch.period
  cycle = match keep {
    :either => merged_rungs(left, right, stretch.start, cycle_end)
    :both => shared_rungs(left, right, stretch.start, cycle_end)
  }

  if cycle.is_empty() { none } else { Run.new(stretch.start, stretch.end, stretch.period, cycle) }
}

fn merged_rungs(left: Grid, right: Grid, start: Edge, end: Edge) -> List<Int> {
  claim run.is_rising(result)
  claim every value: Int {
    result.has(value) == (start <= value < end and is_kept(left, right, :either, value))
  }

  var rungs = left.between(start, end) + right.between(start, end)
  rungs.sort()
  rungs.dedup()
  rungs
}

// Each grid in turn skips ahead to the other's next rung, so the sparser one sets the pace.
fn shared_rungs(left: Grid, right: Grid, start: Edge, end: Edge) -> List<Int> {
  claim run.is_rising(result)
  claim every value: Int {
    result.has(value) == (start <= value < end and is_kept(left, right, :both, value))
  }

  var rungs = List<Int>(), from: Edge = start
  while from < end {
    decreases end - from
    invariant start <= from and run.is_rising(rungs)
    invariant every value: Int {
      rungs.has(value) == (start <= value < min(from, end) and is_kept(left, right, :both, value))
    }

    on_left = left.next_from(from) else break
    on_right = right.next_from(on_left) else break
    if on_right >= end { break }
    if on_left == on_right { rungs.push(on_left) }
    from = max(on_right, i128(on_left) + 1)
  }

  rungs
}
