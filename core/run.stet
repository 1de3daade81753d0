// A run is how a grid stores its rungs: one cycle of them, and the range over which that repeats. A
// band is a run with one rung in its cycle, and a list is a run whose cycle comes only once.
// Merging two bands gives something in between, which is why a merged ladder doesn't have to store
// each of its rungs.
//
// This folder's README.md says how a run differs from a stretch, a piece and a cover.

// One end of a half-open range of Ints, so it can be just past the largest.
pub type Edge = i128 where -(1 << 63) <= it <= 1 << 63

// A number of rungs, or a rung's index. It's too wide for an Int, as every Int can be a rung.
pub type Count = i128 where 0 <= it <= 1 << 64

pub type Period = i128 where 1 <= it <= 1 << 64

// Covers start..end. The cycle lists the rungs in start..start + period.
pub type Run {
  pub readonly start: Edge,
  pub readonly end: Edge,
  pub readonly period: Period,
  pub readonly cycle: List<Int>,
}
  claim @start < @end and is_cycle(@cycle, @start, @period)

pub spec fn is_cycle(cycle: [Int], start: Int, period: Int) -> Bool {
  cycle.size > 0 and is_rising(cycle) and every rung in cycle { start <= rung < start + period }
}

pub spec fn is_rising(values: [Int]) -> Bool {
  every i in 0..values.size {
    every j in 0..i { values[j] < values[i] }
  }
}

pub fn Run.new(start: Edge, end: Edge, period: Period, take cycle: List<Int>) -> Run {
  proved require start < end and is_cycle(cycle, start, period)

  Run { start, end, period, cycle }
}

// The values may be in any order, and may repeat.
pub fn Run.of(values: [Int]) -> Run {
  require values.size > 0
  claim every value: Int { result.has(value) == values.has(value) }
  claim values.has(result.start) and values.has(result.end - 1)

  var rungs = values.sorted()
  rungs.dedup()

  // The claim takes a long search without this step.
  prove every value: Int { rungs.has(value) == values.has(value) }

  start: Edge = rungs[0]
  end: Edge = i128(rungs[rungs.size - 1]) + 1
  Run.new(start, end, end - start, rungs)
}

// Whether the cycle comes round again before the run ends.
pub fn Run.repeats(self) -> Bool { @cycle[0] + @period < @end }

// A run that doesn't repeat never takes the step from its last rung to the next lap. If it also
// ends on that rung, as a list does, a table has no reason to write that step.
pub spec fn Run.is_trim(self) -> Bool { @repeats() or @end == @cycle[@cycle.size - 1] + 1 }

pub spec fn Run.has(self, value: Int) -> Bool {
  @start <= value < @end and @cycle.has(@start + (value - @start) % @period)
}

// How many rungs are below the limit, by counting them one at a time.
pub spec fn Run.rank(self, limit: Int) -> Int {
  decreases max(limit - @start, 0)
  claim 0 <= result <= max(limit - @start, 0)

  if limit <= @start {
    0
  } else {
    @rank(limit - 1) + if @has(limit - 1) { 1 } else { 0 }
  }
}

pub fn Run.count_below(self, limit: Edge) -> Count {
  require @start <= limit <= @end
  claim result == @rank(limit)

  laps = (limit - @start) / @period
  rest = limit - laps * @period
  partial = @cycle.partition_point(rung => rung < rest)
  proof rank_by_laps(self, laps, rest, partial)
  laps * @cycle.size + partial
}

pub fn Run.at(self, index: Count) -> Int {
  proved require index < @rank(@end)
  claim @has(result) and @rank(result) == index

  laps = index / @cycle.size
  place = Int(index - laps * @cycle.size)
  proof rung_by_laps(self, laps, place)
  Int(laps * @period + @cycle[place])
}

// Each whole lap has a cycle's rungs, and the last lap has the `partial` that are below `rest`.
proof fn rank_by_laps(run: Run, laps: Int, rest: Int, partial: Int) {
  require laps >= 0, run.start <= rest <= run.start + run.period
  require laps * run.period + rest <= run.end
  require 0 <= partial <= run.cycle.size
  require partial == 0 or run.cycle[partial - 1] < rest
  require partial == run.cycle.size or rest <= run.cycle[partial]
  decreases (laps, rest - run.start)
  claim run.rank(laps * run.period + rest) == laps * run.cycle.size + partial

  if rest > run.start {
    is_rung = partial > 0 and run.cycle[partial - 1] == rest - 1
    rank_by_laps(run, laps, rest - 1, if is_rung { partial - 1 } else { partial })
  } else if laps > 0 {
    rank_by_laps(run, laps - 1, run.start + run.period, run.cycle.size)
  }
}

// A rung of the cycle comes round again on each lap, until the run has no rungs left.
proof fn rung_by_laps(run: Run, laps: Int, place: Int) {
  require laps >= 0, 0 <= place < run.cycle.size
  require laps * run.cycle.size + place < run.rank(run.end)
  claim run.has(laps * run.period + run.cycle[place])
  claim run.rank(laps * run.period + run.cycle[place]) == laps * run.cycle.size + place

  all_laps = (run.end - run.start) / run.period
  rest = run.end - all_laps * run.period
  partial = run.cycle.find_where(rung => rung >= rest) else run.cycle.size
  rank_by_laps(run, all_laps, rest, partial)
  rank_by_laps(run, laps, run.cycle[place], place)
}
