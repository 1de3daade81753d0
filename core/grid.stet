// A grid is a ladder without its decimal point: a set of Ints, kept as runs in rising order. All
// that a ladder does is built on count_below and at, which go between values and indexes.

import ./run { Count, Edge, Run }

pub type Grid {
  pub readonly runs: List<Run> = [],
  // Item i is the number of rungs in runs[..i].
  totals: List<Count> = [0],
}
  claim @totals.size == @runs.size + 1 and @totals[0] == 0
  claim every i in 0..@runs.size { @totals[i + 1] == @totals[i] + @runs[i].rank(@runs[i].end) }
  claim every i in 0..@runs.size {
    every j in 0..i { @runs[j].end <= @runs[i].start }
  }

pub const lowest: Edge = Int.min_value()
pub const past_highest: Edge = 1 << 63

pub spec fn Grid.is_rung(self, value: Int) -> Bool {
  any run in @runs { run.has(value) }
}

pub spec fn Grid.is_trim(self) -> Bool {
  every run in @runs { run.is_trim() }
}

// How many rungs are below the limit, by counting them one at a time.
pub spec fn Grid.rank(self, limit: Int) -> Int {
  decreases max(limit - lowest, 0)
  claim 0 <= result <= max(limit - lowest, 0)

  if limit <= lowest { return 0 }
  @rank(limit - 1) + if @is_rung(limit - 1) { 1 } else { 0 }
}

// Every rung is below this.
pub fn Grid.end(self) -> Edge { @runs.last()?.end else lowest }

pub fn Grid.empty() -> Grid { Grid {} }

pub fn Grid.of(values: [Int]) -> Grid {
  claim every value: Int { result.is_rung(value) == values.has(value) }

  var grid = Grid.empty()
  if not values.is_empty() { grid.push(Run.of(values)) }
  grid
}

// Adds a run above all the others.
pub fn Grid.push(edit self, take run: Run) {
  proved require @end() <= run.start
  claim @end() == run.end
  claim every value: Int {
    @is_rung(value) == ((old self).is_rung(value) or run.has(value))
  }

  @totals.push(@size() + run.count_below(run.end))
  @runs.push(run)
}

// Adds the rungs in first..end that are whole steps above the first, which may be the top rung now.
pub fn Grid.push_band(edit self, first: Int, end: Edge, step: Int) {
  require step > 0
  proved require first < end and (@end() <= first or (@end() == first + 1 and @is_rung(first)))
  claim @end() <= end
  claim every value: Int {
    @is_rung(value)
      == ((old self).is_rung(value) or (first <= value < end and (value - first) % step == 0))
  }

  start: i128 = if first < @end() { first + step } else { first }
  if start >= end { return }

  @push(Run.new(start, end, step, [Int(start)]))
}

pub fn Grid.size(self) -> Count {
  claim result == @rank(@end())

  proof rank_by_runs(self, @runs.size, @end())
  @totals[@runs.size]
}

pub fn Grid.is_empty(self) -> Bool {
  claim if result {
    every value: Int { not @is_rung(value) }
  } else {
    @is_rung(@at(0))
  }

  prove every value: Int {
    if @is_rung(value) { @size() > 0 }
  }

  @size() == 0
}

pub fn Grid.count_below(self, limit: Edge) -> Count {
  claim result == @rank(limit) and result <= @size()

  started = @runs.partition_point(run => run.start < limit)
  proof rank_by_runs(self, started, limit)
  if started == 0 { return 0 }

  run = @runs[started - 1]
  @totals[started - 1] + run.count_below(min(limit, run.end))
}

pub fn Grid.at(self, index: Count) -> Int {
  require index < @size()
  claim @is_rung(result) and @rank(result) == index

  at = @totals.partition_point(total => total <= index) - 1
  rung = @runs[at].at(index - @totals[at])
  proof rank_by_runs(self, at + 1, rung)
  rung
}

pub fn Grid.has(self, value: Int) -> Bool {
  claim result == @is_rung(value)

  @count_below(i128(value) + 1) > @count_below(value)
}

pub fn Grid.count_between(self, start: Edge, end: Edge) -> Count {
  require start <= end

  @count_below(end) - @count_below(start)
}

// The lowest rung that's at or above the start.
pub fn Grid.next_from(self, start: Edge) -> Int? {
  claim if result is some(next) { next >= start }
  claim if result is some(next) { @is_rung(next) }
  claim every value: Int {
    if value >= start and @is_rung(value) { result is some(next) and next <= value }
  }

  proof ranks_follow_values(self)
  proof rank_splits_at(self, start)
  index = @count_below(start)
  if index >= @size() { return none }

  // A caller's `must terminate` needs this to see that our loops end, and can't use the proof
  // above.
  next = @at(index)
  if next < start { panic("a rung with a higher index is higher") }
  next
}

// Lists the rungs in start..end.
pub fn Grid.between(self, start: Edge, end: Edge) -> List<Int> {
  claim run.is_rising(result)
  claim every value: Int {
    result.has(value) == (start <= value < end and @is_rung(value))
  }

  proof ranks_follow_values(self)
  proof rank_splits_at(self, start)
  proof rank_splits_at(self, end)
  (first, last) = (@count_below(start), @count_below(end))
  var rungs = List<Int>(), index = first
  while index < last {
    invariant first <= index <= max(first, last) and run.is_rising(rungs)
    invariant every value: Int {
      rungs.has(value) == (@is_rung(value) and first <= @rank(value) < index)
    }

    rungs.push(@at(index))
    index += 1
  }

  rungs
}

// No two rungs have the same index, and a higher rung has a higher one.
pub proof fn ranks_follow_values(grid: Grid) {
  claim every low: Int {
    every high: Int {
      if grid.is_rung(low) and low < high { grid.rank(low) < grid.rank(high) }
    }
  }

  claim every rung: Int {
    if grid.is_rung(rung) { grid.rank(rung) < grid.size() }
  }
}

// The rungs below a limit are those whose indexes are below its rank.
pub proof fn rank_splits_at(grid: Grid, limit: Int) {
  claim every rung: Int {
    if grid.is_rung(rung) { (rung < limit) == (grid.rank(rung) < grid.rank(limit)) }
  }
}

// The rungs below a limit are those of the runs that have started, of which only the last can reach
// past it.
proof fn rank_by_runs(grid: Grid, started: Int, limit: Int) {
  require 0 <= started <= grid.runs.size
  require started == 0 or grid.runs[started - 1].start <= limit
  require started == grid.runs.size or limit <= grid.runs[started].start
  decreases (started, max(limit - lowest, 0))
  claim grid.rank(limit)
    == if started == 0 {
      0
    } else {
      grid.totals[started - 1] + grid.runs[started - 1].rank(min(limit, grid.runs[started - 1].end))
    }

  if started > 0 and limit == grid.runs[started - 1].start {
    rank_by_runs(grid, started - 1, limit)
  } else if limit > lowest {
    rank_by_runs(grid, started, limit - 1)
  }
}
