// Finds ranges of values over which a grid repeats itself.

import ./grid { Grid }
import ./run { Count, Edge, Period }
import ./series { Series }

// Unlike a run, a stretch lists no rungs, so it can describe two grids at once, or a gap.
pub data Stretch { start: Edge, end: Edge, period: Period } where start + period <= end

// The value at the same place in the stretch's first period.
pub spec fn Stretch.fold(self, value: Int) -> Int { @start + (value - @start) % @period }

// Whether the grid's rungs in the first period say where they are in the whole stretch.
pub spec fn Stretch.suits(self, rungs: Grid) -> Bool {
  every value: Int {
    if @start <= value < @end { rungs.is_rung(value) == rungs.is_rung(@fold(value)) }
  }
}

pub fn Stretch.cycle_size(self, rungs: Grid) -> Count {
  rungs.count_between(@start, @start + @period)
}

// The part of this stretch that's below the limit.
pub fn Stretch.until(self, limit: Edge) -> Stretch {
  require @start < limit <= @end

  Stretch { start: @start, end: limit, period: min(@period, limit - @start) }
}

// The grid's rungs in this stretch, as one series for each rung of its cycle.
pub fn Stretch.as_series(self, rungs: Grid) -> List<Series> {
  proved require @suits(rungs) and @period <= Int.max_value()
  claim every value: Int {
    if @start <= value < @end { rungs.is_rung(value) == series.is_in_any(result, value) }
  }

  rungs.between(@start, @start + @period).map(anchor => Series { anchor, step: Int(@period) })
}

// The stretch from a value to the end of the run that it's in, or else to the start of the next.
pub fn rest_of_run(rungs: Grid, start: Edge) -> Stretch {
  require start <= Int.max_value()
  claim result.start == start
  claim result.suits(rungs)

  ended = rungs.runs.partition_point(earlier => earlier.end <= start)
  next = rungs.runs.get(ended) else return Stretch { start, end: grid.past_highest, period: 1 }
  if start < next.start { return Stretch { start, end: next.start, period: 1 } }

  Stretch { start, end: next.end, period: min(next.period, next.end - start) }
}

// A stretch of each of two grids, from the same start, and the part that they have in common.
pub data Overlap { left: Stretch, right: Stretch, common: Stretch }

// The common stretch goes from a value to wherever a run of either grid next starts or ends.
pub fn of_both(left: Grid, right: Grid, start: Edge) -> Overlap {
  require start <= Int.max_value()
  claim result.common.start == start
  claim result.common.suits(left) and result.common.suits(right)
  claim result.left.suits(left) and is_part_of(result.common, result.left)
  claim result.right.suits(right) and is_part_of(result.common, result.right)

  (first, second) = (rest_of_run(left, start), rest_of_run(right, start))
  common = common_part(first, second)

  // A grid that repeats with one period repeats with any multiple of it.
  proof still_repeats(left, first, common)
  proof still_repeats(right, second, common)  // The same goes for the other grid.

  Overlap { left: first, right: second, common }
}

// The part that two stretches have in common, with a period that suits both.
fn common_part(first: Stretch, second: Stretch) -> Stretch {
  require first.start == second.start
  claim result.start == first.start
  claim is_part_of(result, first) and is_part_of(result, second)

  end = min(first.end, second.end)
  length = end - first.start

  // A period that's too long for an Int can't come round more than twice, so little is lost.
  period = if Int.of(first.period) is some(a) and Int.of(second.period) is some(b) {
    min(common_multiple(a, b), length)
  } else {
    length
  }

  Stretch { start: first.start, end, period }
}

fn common_multiple(a: Int, b: Int) -> i128 {
  require a > 0, b > 0
  claim result > 0
  claim result % a == 0 and result % b == 0

  divisor = a.gcd(b)
  i128(a / divisor) * b
}

pub spec fn is_part_of(part: Stretch, whole: Stretch) -> Bool {
  part.start == whole.start
    and part.end <= whole.end
    and (part.period == part.end - part.start or part.period % whole.period == 0)
}

proof fn still_repeats(rungs: Grid, whole: Stretch, part: Stretch) {
  require whole.suits(rungs), is_part_of(part, whole)
  claim part.suits(rungs)

  if part.period % whole.period == 0 {
    prove every value: Int {
      if part.start <= value < part.end { whole.fold(part.fold(value)) == whole.fold(value) }
    } by {
      remainder_of_remainder(value - part.start, part.period, whole.period)
    }
  }
}

proof fn remainder_of_remainder(number: Int, multiple: Int, divisor: Int) {
  require number >= 0, multiple > 0, divisor > 0, multiple % divisor == 0
  claim number % multiple % divisor == number % divisor
}
