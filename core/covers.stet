// Finds where a merge can just keep one of its grids, instead of listing a cycle of both.
//
// Either grid can be kept through a stretch, if it's split at each rung that the other adds. So
// what that costs goes by the rungs that are added, however many the two share.

import ./grid { Grid }
import ./run { Count, Edge, Run }
import ./stretches { Stretch }

// A run takes about as much memory as this many listed rungs. Costs are all counted in those.
const run_overhead = 16
const split_overhead = 2 * run_overhead

pub type Side = left | right

pub fn Side.of(self, left: Grid, right: Grid) -> read Grid {
  if self is :left { left } else { right }
}

fn Side.other(self) -> Side {
  if self is :left { :right } else { :left }
}

// A range in which one of the grids has all the other's rungs. Unlike a stretch, it has no period,
// and can go on past the end of a run.
pub data Cover { side: Side, start: Edge, end: Edge }

pub spec fn Cover.is_right(self, left: Grid, right: Grid) -> Bool {
  every value: Int {
    if @start <= value < @end and (left.is_rung(value) or right.is_rung(value)) {
      @side.of(left, right).is_rung(value)
    }
  }
}

pub spec fn are_right(covers: [Cover], left: Grid, right: Grid) -> Bool {
  every cover in covers { cover.is_right(left, right) }
}

// One way to merge a stretch: keep a side's grid, and split it at each rung that the other adds.
data Plan { kept: Side, added: Added, cost: i128 }

spec fn Plan.is_right(self, left: Grid, right: Grid, whole: Stretch) -> Bool {
  every value: Int {
    @added.has(value)
      == (whole.start <= value < whole.end
        and (left.is_rung(value) or right.is_rung(value))
        and not @kept.of(left, right).is_rung(value))
  }
}

// The rungs that one grid adds to another in a stretch. If there are none, no grid is made for
// them, since even an empty one takes an allocation.
data Added { rungs: Grid? }

fn Added.size(self) -> Count { @rungs?.size() else 0 }

spec fn Added.has(self, value: Int) -> Bool { @rungs is some(rungs) and rungs.is_rung(value) }

// What it costs to keep a grid through a stretch.
data Costs { unsplit: i128, per_split: i128 }

// They go from low to high, and leave out the stretches that are cheaper to list.
pub fn find(left: Grid, right: Grid) -> List<Cover> {
  claim are_right(result, left, right)

  var covers = List<Cover>(), start: Edge = grid.lowest
  while start <= Int.max_value() {
    decreases grid.past_highest - start

    whole = stretches.of_both(left, right, start).common
    cover_stretch(edit covers, left, right, whole)
    start = whole.end
  }

  covers
}

// Each added rung is a cover of its own, and the kept grid covers the rest.
fn cover_stretch(edit covers: List<Cover>, left: Grid, right: Grid, whole: Stretch) {
  proved require are_right(covers, left, right) and whole.suits(left) and whole.suits(right)
  claim are_right(covers, left, right)

  plan = cheapest_plan(left, right, whole, covers.last()?.side) else return
  var from = whole.start
  while plan.added.rungs is some(added) and added.next_from(from) is some(rung) {
    decreases grid.past_highest - from
    invariant whole.start <= from and are_right(covers, left, right)

    add(edit covers, Cover { side: plan.kept, start: from, end: rung })
    from = i128(rung) + 1
    add(edit covers, Cover { side: plan.kept.other(), start: rung, end: from })
  }

  add(edit covers, Cover { side: plan.kept, start: from, end: whole.end })
}

// Covers that meet are joined, so a band isn't cut where a run of the other grid starts or ends.
fn add(edit covers: List<Cover>, cover: Cover) {
  if cover.start >= cover.end { return }

  if edit covers.last() is some(last) and last.side == cover.side and last.end == cover.start {
    last.end = cover.end
  } else {
    covers.push(cover)
  }
}

// Returns none if it's cheaper to list the stretch's cycle. The denser grid usually wins, and
// trying it first limits the search for what's added to the sparser. If they're alike, the side
// that was kept just before carries on.
fn cheapest_plan(left: Grid, right: Grid, whole: Stretch, previous: Side?) -> Plan? {
  proved require whole.suits(left) and whole.suits(right)
  claim if result is some(plan) { plan.is_right(left, right, whole) }

  (on_left, on_right) = (whole.cycle_size(left), whole.cycle_size(right))
  prefers_left = if on_left == on_right { previous == :left } else { on_left > on_right }
  denser: Side = if prefers_left { :left } else { :right }
  listing = run_overhead + max(on_left, on_right)
  first = plan_within(left, right, denser, whole, listing)
  budget = if first is some(plan) { plan.cost - 1 } else { listing }

  // The sparser would have to be split at least this often.
  if (on_left - on_right).abs() > budget / split_overhead { return first }
  plan_within(left, right, denser.other(), whole, budget) else first
}

// Returns none if keeping that side would cost more than the budget.
fn plan_within(left: Grid, right: Grid, side: Side, whole: Stretch, budget: i128) -> Plan? {
  proved require whole.suits(left) and whole.suits(right)
  claim if result is some(plan) { plan.is_right(left, right, whole) }

  (kept, other) = (side.of(left, right), side.other().of(left, right))
  Costs { unsplit, per_split } = costs_of_keeping(kept, whole)
  if unsplit > budget { return none }

  added = try added_in_stretch(kept, other, whole, (budget - unsplit) / per_split)
  Plan { kept: side, added, cost: unsplit + added.size() * per_split }
}

fn costs_of_keeping(kept: Grid, whole: Stretch) -> Costs {
  own = stretches.rest_of_run(kept, whole.start)
  cycle_size = kept.count_between(whole.start, whole.start + min(own.period, whole.period))
  Costs {
    // A run that goes on past the stretch is needed anyway.
    unsplit: cycle_size + if own.end > whole.end { 0 } else { run_overhead },
    // A split makes two more runs, one of which lists the cycle again.
    per_split: split_overhead + cycle_size,
  }
}

// The other grid's rungs in the stretch that the kept one lacks, or none if there are more than the
// limit.
fn added_in_stretch(kept: Grid, other: Grid, whole: Stretch, limit: i128) -> Added? {
  require limit >= 0
  proved require whole.suits(kept) and whole.suits(other)
  claim if result is some(added) { added.size() <= limit }
  claim if result is some(added) {
    every value: Int {
      added.has(value)
        == (whole.start <= value < whole.end and other.is_rung(value) and not kept.is_rung(value))
    }
  }

  whole_laps = (whole.end - whole.start) / whole.period
  cycle = try added_in_first_period(kept, other, whole, limit / whole_laps)
  if cycle.is_empty() { return Added { rungs: none } }

  var rungs = Grid.empty()
  rungs.push(Run.new(whole.start, whole.end, whole.period, cycle))
  if rungs.size() > limit { none } else { Added { rungs } }
}

// Lists those that are in the stretch's first period, or none if there are more than the limit.
fn added_in_first_period(kept: Grid, other: Grid, whole: Stretch, limit: i128) -> List<Int>? {
  claim if result is some(added) {
    run.is_rising(added) and every value: Int {
      added.has(value)
        == (whole.start <= value < whole.start + whole.period
          and other.is_rung(value)
          and not kept.is_rung(value))
    }
  }

  end: Edge = whole.start + whole.period
  var added = List<Int>(), from: Edge = whole.start
  while other.next_from(from) is some(rung) and rung < end {
    decreases end - from
    invariant whole.start <= from <= end and run.is_rising(added)
    invariant every value: Int {
      added.has(value)
        == (whole.start <= value < from and other.is_rung(value) and not kept.is_rung(value))
    }

    if not kept.has(rung) {
      if added.size >= limit { return none }
      added.push(rung)
    }

    from = i128(rung) + 1
  }

  added
}
