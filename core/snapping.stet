// Chooses the rung that a number snaps to.

import ./grid { Grid }
import ./run { Count }

pub type Direction = floor | ceiling | nearest | nearest_ties_low

pub type Scale = Int where 1 <= it <= 1_000_000_000_000_000_000

// The product of any two Ints.
pub type Wide = i128 where -(1 << 126) <= it <= 1 << 126

// A number to snap, which is numerator / scale. A product can fall between two units, and rounding
// it to one of them first could change which rung is nearest.
pub data Target { numerator: Wide, scale: Scale = 1 }

pub fn Target.is_in_range(self) -> Bool {
  @remainder(Int.min_value()) >= 0 and @remainder(Int.max_value()) <= 0
}

// How far the target is above a rung, times the scale.
pub fn Target.remainder(self, rung: Int) -> i128 { @numerator - i128(rung) * @scale }

// Returns the index of the rung, or none if there's no rung in that direction.
pub fn snap(rungs: Grid, target: Target, direction: Direction) -> Count? {
  require target.is_in_range()
  claim if result is some(index) { index < rungs.size() }
  claim is_answer(rungs, target, direction, result)

  (below, above) = neighbors(rungs, target)
  if direction is :floor { return below }
  if direction is :ceiling { return above }

  low = below else return above
  high = above else return below
  drop = target.remainder(rungs.at(low))
  rise = -target.remainder(rungs.at(high))
  if drop < rise or (drop == rise and direction is :nearest_ties_low) { low } else { high }
}

// The indexes of the closest rungs on each side. They're the same if the target is on a rung.
fn neighbors(rungs: Grid, target: Target) -> (Count?, Count?) {
  require target.is_in_range()
  claim is_answer(rungs, target, :floor, result.0) and is_answer(rungs, target, :ceiling, result.1)

  floor = Int(target.numerator.floor_div(target.scale))
  reached = rungs.count_below(i128(floor) + 1)
  prove every rung: Int { (target.remainder(rung) >= 0) == (rung <= floor) }
  proof grid.rank_splits_at(rungs, floor + 1)
  proof grid.ranks_follow_values(rungs)

  below: Count? = if reached > 0 { reached - 1 } else { none }
  if below is some(index) and target.remainder(rungs.at(index)) == 0 { return (below, below) }
  (below, if reached < rungs.size() { reached } else { none })
}

pub spec fn is_answer(rungs: Grid, target: Target, direction: Direction, answer: Count?) -> Bool {
  if answer is some(index) {
    index < rungs.size() and is_best(rungs, target, direction, rungs.at(index))
  } else {
    every rung: Int { not is_candidate(rungs, target, direction, rung) }
  }
}

// Whether a value is a rung on the side of the target that the direction asks for.
pub spec fn is_candidate(rungs: Grid, target: Target, direction: Direction, rung: Int) -> Bool {
  rungs.is_rung(rung) and match direction {
    :floor => rung * target.scale <= target.numerator
    :ceiling => rung * target.scale >= target.numerator
    :nearest | :nearest_ties_low => true
  }
}

// Whether a rung is closer than every other candidate, or as close and wins the tie.
pub spec fn is_best(rungs: Grid, target: Target, direction: Direction, rung: Int) -> Bool {
  is_candidate(rungs, target, direction, rung) and every other: Int {
    if other != rung and is_candidate(rungs, target, direction, other) {
      gap(target, rung) < gap(target, other)
        or (gap(target, rung) == gap(target, other)
          and (rung < other) == (direction is :nearest_ties_low))
    }
  }
}

pub spec fn gap(target: Target, rung: Int) -> Int {
  max(target.numerator - rung * target.scale, rung * target.scale - target.numerator)
}

pub proof fn best_keeps_order(rungs: Grid, low: Target, high: Target, direction: Direction) {
  require low.scale == high.scale, low.numerator <= high.numerator
  claim every first: Int {
    every second: Int {
      if is_best(rungs, low, direction, first) and is_best(rungs, high, direction, second) {
        first <= second
      }
    }
  }
}
