// Merges two grids, or finds the rungs that they share.
//
// It works up through them a stretch at a time, where a stretch ends wherever a run of either grid
// starts or ends. Both grids repeat within a stretch, so the answer does too, and only its first
// cycle has to be worked out.

import ./grid { Grid }
import ./run { Edge, Run }
import ./stretches { Stretch }

// Which grids a rung has to be on.
pub type Keep = either | both

pub spec fn is_kept(left: Grid, right: Grid, keep: Keep, value: Int) -> Bool {
  match keep {
    :either => left.is_rung(value) or right.is_rung(value)
    :both => left.is_rung(value) and right.is_rung(value)
  }
}

pub fn combine(left: Grid, right: Grid, keep: Keep) -> Grid {
  claim every value: Int { result.is_rung(value) == is_kept(left, right, keep, value) }

  var combined = Grid.empty(), start: Edge = grid.lowest
  while start <= Int.max_value() {
    decreases grid.past_highest - start
    invariant combined.end() <= start
    invariant every value: Int {
      combined.is_rung(value) == (value < start and is_kept(left, right, keep, value))
    }

    stretch = common_stretch(left, right, start)
    if kept_run(left, right, keep, stretch) is some(kept) { combined.push(kept) }
    start = stretch.end
  }

  combined
}

fn common_stretch(left: Grid, right: Grid, start: Edge) -> Stretch {
  require start <= Int.max_value()
  claim result.start == start
  claim result.suits(left) and result.suits(right)

  (first, second) = (stretches.rest_of_run(left, start), stretches.rest_of_run(right, start))
  common = stretches.overlap(first, second)
  proof stretches.still_repeats(left, first, common)
  proof stretches.still_repeats(right, second, common)
  common
}

fn kept_run(left: Grid, right: Grid, keep: Keep, stretch: Stretch) -> Run? {
  proved require stretch.suits(left) and stretch.suits(right)
  claim if result is some(kept) { kept.start == stretch.start and kept.end == stretch.end }
  claim every value: Int {
    (result is some(kept) and kept.has(value))
      == (stretch.start <= value < stretch.end and is_kept(left, right, keep, value))
  }

  cycle = kept_rungs(left, right, keep, stretch.start, stretch.start + stretch.period)
  if cycle.is_empty() { none } else { Run.new(stretch.start, stretch.end, stretch.period, cycle) }
}

fn kept_rungs(left: Grid, right: Grid, keep: Keep, start: Edge, end: Edge) -> List<Int> {
  claim run.is_rising(result)
  claim every value: Int {
    result.has(value) == (start <= value < end and is_kept(left, right, keep, value))
  }

  if keep is :either {
    var rungs = left.between(start, end) + right.between(start, end)
    rungs.sort()
    rungs.dedup()
    rungs
  } else if left.count_between(start, end) <= right.count_between(start, end) {
    left.between(start, end).filter(rung => right.has(rung))
  } else {
    right.between(start, end).filter(rung => left.has(rung))
  }
}
