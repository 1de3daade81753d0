// Finds where a merge can just keep one of its grids, instead of listing a cycle of both.
//
// Either grid can be kept through a stretch, if it's split at each rung that the other adds. So
// what that costs goes by the rungs that are added, however many the two share.

import ./grid { Grid }
import ./run { Edge, Run }
import ./stretches { Stretch }

// A run takes about as much memory as this many listed rungs. Costs are all counted in those.
const run_overhead = 16
const split_overhead = 2 * run_overhead

pub type Side = left | right

pub fn Side.of(self, left: Grid, right: Grid) -> read Grid {
  if self is :left { left } else { right }
}

fn Side.other(self) -> Side {
  if self is :left { :right } else { :left }
}

// A range in which one of the grids has all the other's rungs.
pub data Cover { side: Side, start: Edge, end: Edge }

pub spec fn Cover.is_right(self, left: Grid, right: Grid) -> Bool {
  every value: Int {
    if @start <= value < @end and (left.is_rung(value) or right.is_rung(value)) {
      @side.of(left, right).is_rung(value)
    }
  }
}

pub spec fn are_right(covers: [Cover], left: Grid, right: Grid) -> Bool {
  every cover in covers { cover.is_right(left, right) }
}

// A grid to keep through a stretch, and the rungs that the other adds to it there.
data Base { side: Side, added: Grid?, cost: i128 }

spec fn Base.is_right(self, left: Grid, right: Grid, whole: Stretch) -> Bool {
  every value: Int {
    (@added is some(added) and added.is_rung(value))
      == (whole.start <= value < whole.end
        and (left.is_rung(value) or right.is_rung(value))
        and not @side.of(left, right).is_rung(value))
  }
}

// They go from low to high, and leave out the stretches that are cheaper to list.
pub fn find(left: Grid, right: Grid) -> List<Cover> {
  claim are_right(result, left, right)

  var covers = List<Cover>(), start: Edge = grid.lowest
  while start <= Int.max_value() {
    decreases grid.past_highest - start

    whole = stretches.of_both(left, right, start).common
    cover_stretch(edit covers, left, right, whole)
    start = whole.end
  }

  covers
}

// Each added rung is a cover of its own, and the base covers the rest.
fn cover_stretch(edit covers: List<Cover>, left: Grid, right: Grid, whole: Stretch) {
  proved require are_right(covers, left, right) and whole.suits(left) and whole.suits(right)
  claim are_right(covers, left, right)

  base = cheapest_base(left, right, whole, covers.last()?.side) else return
  var from = whole.start
  while base.added is some(added) and added.next_from(from) is some(rung) {
    decreases grid.past_highest - from
    invariant whole.start <= from and are_right(covers, left, right)

    add(edit covers, Cover { side: base.side, start: from, end: rung })
    from = i128(rung) + 1
    add(edit covers, Cover { side: base.side.other(), start: rung, end: from })
  }

  add(edit covers, Cover { side: base.side, start: from, end: whole.end })
}

// Covers that meet are joined, so a band isn't cut where a run of the other grid starts or ends.
fn add(edit covers: List<Cover>, cover: Cover) {
  if cover.start >= cover.end { return }

  if edit covers.last() is some(last) and last.side == cover.side and last.end == cover.start {
    last.end = cover.end
  } else {
    covers.push(cover)
  }
}

// Returns none if it's cheaper to list the stretch's cycle. The denser grid usually wins, and
// trying it first limits the search for what's added to the sparser. If they're alike, the side
// that was kept just before carries on.
fn cheapest_base(left: Grid, right: Grid, whole: Stretch, previous: Side?) -> Base? {
  proved require whole.suits(left) and whole.suits(right)
  claim if result is some(base) { base.is_right(left, right, whole) }

  (on_left, on_right) = (whole.cycle_size(left), whole.cycle_size(right))
  prefers_left = if on_left == on_right { previous == :left } else { on_left > on_right }
  denser: Side = if prefers_left { :left } else { :right }
  listing = run_overhead + max(on_left, on_right)
  first = base_within(left, right, denser, whole, listing)
  budget = if first is some(base) { base.cost - 1 } else { listing }

  // The sparser would have to be split at least this often.
  if (on_left - on_right).abs() > budget / split_overhead { return first }
  base_within(left, right, denser.other(), whole, budget) else first
}

// Returns none if keeping that side would cost more than the budget.
fn base_within(left: Grid, right: Grid, side: Side, whole: Stretch, budget: i128) -> Base? {
  proved require whole.suits(left) and whole.suits(right)
  claim if result is some(base) { base.is_right(left, right, whole) }

  kept = side.of(left, right)
  own = stretches.rest_of_run(kept, whole.start)
  cycle_size = kept.count_between(whole.start, whole.start + min(own.period, whole.period))

  // A run that goes on past the stretch is needed anyway.
  unsplit = cycle_size + if own.end > whole.end { 0 } else { run_overhead }
  if unsplit > budget { return none }

  // A split makes two more runs, one of which lists the cycle again.
  split = split_overhead + cycle_size
  most_splits = (budget - unsplit) / split
  whole_laps = (whole.end - whole.start) / whole.period
  cycle = try added_rungs(kept, side.other().of(left, right), whole, most_splits / whole_laps)
  if cycle.is_empty() { return Base { side, added: none, cost: unsplit } }

  var added = Grid.empty()
  added.push(Run.new(whole.start, whole.end, whole.period, cycle))
  splits = added.size()
  if splits > most_splits { return none }

  Base { side, added, cost: unsplit + splits * split }
}

// The other grid's rungs in the stretch's first period that the kept one lacks, or none if there
// are more than the limit.
fn added_rungs(kept: Grid, other: Grid, whole: Stretch, limit: i128) -> List<Int>? {
  claim if result is some(added) {
    run.is_rising(added) and every value: Int {
      added.has(value)
        == (whole.start <= value < whole.start + whole.period
          and other.is_rung(value)
          and not kept.is_rung(value))
    }
  }

  end: Edge = whole.start + whole.period
  var added = List<Int>(), from: Edge = whole.start
  while other.next_from(from) is some(rung) and rung < end {
    decreases end - from
    invariant whole.start <= from <= end and run.is_rising(added)
    invariant every value: Int {
      added.has(value)
        == (whole.start <= value < from and other.is_rung(value) and not kept.is_rung(value))
    }

    if not kept.has(rung) {
      if added.size >= limit { return none }
      added.push(rung)
    }

    from = i128(rung) + 1
  }

  added
}
