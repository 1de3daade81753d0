// The rows of a table, apart from how they're spelled, and how to get from them to a grid and back.

import ../decades
import ../grid { Grid }
import ../run { Edge, Run }

pub type Numbers = List<Int> where it.size > 0

// With no `to`, a row goes on to just short of the next row's start.
pub data Span { from: Int, to: Int? = none }

pub type Row = band(Span, Numbers) | pattern(Span, Numbers) | list(Numbers)

// Why a table was refused.
pub type Cause =
  | no_rungs
  | lone_cr
  | not_a_row
  | not_a_number
  | too_many_places
  | too_large
  | out_of_order
  | step_not_positive
  | end_not_a_rung
  | start_not_positive
  | pattern_not_positive
  | pattern_needs_more_places
  | pattern_has_no_rung

// `at` is the index of the row or the line that's at fault.
pub data Fault { at: Size, cause: Cause }

pub fn Row.span(self) -> Span {
  claim never panics
  claim match self {
    :band(span, _) | :pattern(span, _) => result == span
    :list(values) => result.to is some(to)
      and values.has(result.from)
      and values.has(to)
      and every value in values { result.from <= value <= to }
  }

  match self {
    :band(span, _) | :pattern(span, _) => span
    :list(values) => Span { from: values.min() else panic("a list isn't empty"), to: values.max() }
  }
}

fn Span.can_follow(self, previous: Span) -> Bool {
  if previous.to is some(to) { to <= @from } else { previous.from < @from }
}

// The grid is empty if there are no rows.
pub fn to_grid(rows: [Row]) -> Grid fails Fault {
  claim succeeds == every at in 0..rows.size { is_sound(rows, at) }
  claim if fails fault { is_fault(rows, fault.at, fault.cause) }
  claim if succeeds {
    every value: Int { result.is_rung(value) == describes(rows, value) }
  }

  var runs = List<Run>()
  for at, row in rows {
    invariant if 0 < at < rows.size { runs[at - 1].end <= rows[at].span().from + 1 }
    invariant every earlier in 0..at {
      every value: Int {
        runs[earlier].has(value) == rows[earlier].has(next_start(rows, earlier), value)
      }
    }

    next = rows.get(at + 1)?.span()
    if next is some(span) and not span.can_follow(row.span()) {
      fail Fault { at: at + 1, cause: :out_of_order }
    }

    runs.push(row.to_run(next?.from) catch cause { fail Fault { at, cause } })
  }

  join(runs)
}

// Each run starts on a rung, so if it starts on the last of the run before, that one can give it
// up.
fn join(runs: [Run]) -> Grid {
  proved require can_join(runs)
  claim every value: Int {
    result.is_rung(value) == any whole in runs { whole.has(value) }
  }

  var joined = Grid.empty()
  for at, whole in runs {
    invariant every value: Int {
      if runs.get(at)?.start != value {
        joined.is_rung(value) == any earlier in 0..at { runs[earlier].has(value) }
      }
    }

    end = min(whole.end, runs.get(at + 1)?.start else grid.past_highest)
    if whole.start < end {
      joined.push(Run.new(whole.start, end, whole.period, whole.cycle))
    }
  }

  joined
}

// `next` is where the next row starts, if there is one.
fn Row.to_run(self, next: Int?) -> Run fails Cause {
  proved require @span().can_precede(next)
  claim succeeds == @is_sound(next)
  claim if fails cause { @has_fault(next, cause) }
  claim if succeeds {
    result.has(result.start)
      and @span().from <= result.start
      and result.end <= @span().end(next)
      and every value: Int { result.has(value) == @has(next, value) }
  }

  match self {
    :band(span, steps) => band_run(span, steps, next)
    :pattern(span, pattern) => Run.of(pattern_rungs(span, pattern, next))
    :list(values) => Run.of(values)
  }
}

fn Span.end(self, next: Int?) -> Edge {
  if @to is some(to) { i128(to) + 1 } else { next else grid.past_highest }
}

fn band_run(span: Span, steps: Numbers, next: Int?) -> Run fails Cause {
  proved require span.can_precede(next)
  claim succeeds == (are_positive(steps) and ends_on_a_rung(span, steps))
  claim if fails cause {
    cause == if are_positive(steps) { Cause.end_not_a_rung } else { Cause.step_not_positive }
  }

  claim if succeeds {
    result.start == span.from
      and result.end == span.end(next)
      and result.has(span.from)
      and every value: Int {
        result.has(value) == (span.covers(next, value) and is_reached(steps, value - span.from))
      }
  }

  if steps.any(step => step <= 0) { fail :step_not_positive }
  if span.to is some(to) and to < span.from { fail :end_not_a_rung }

  band = repeat_steps(span.from, span.end(next), steps)
  if span.to is some(to) and band.count_below(to) == band.count_below(band.end) {
    fail :end_not_a_rung
  }

  band
}

fn repeat_steps(start: Int, end: Edge, steps: Numbers) -> Run {
  proved require start < end and are_positive(steps)
  claim result.start == start and result.end == end and result.has(start)
  claim every value: Int {
    result.has(value) == (start <= value < end and is_reached(steps, value - start))
  }

  var cycle = List<Int>(), offset: i128 = 0
  for at, step in steps {
    invariant cycle.size == at and offset == steps[..at].sum() and at <= offset < 1 << 65
    invariant every taken in 0..at { cycle[taken] == start + steps[..taken].sum() }

    if start + offset >= end { break }
    cycle.push(Int(start + offset))
    offset += step
  }

  // Steps that add up to more than the whole range of Ints never come round again.
  Run.new(start, end, min(offset, 1 << 64), cycle)
}

fn pattern_rungs(span: Span, pattern: Numbers, next: Int?) -> Numbers fails Cause {
  claim succeeds == Row.pattern(span, pattern).is_sound(next)
  claim if fails cause { Row.pattern(span, pattern).has_fault(next, cause) }
  claim if succeeds {
    every value: Int {
      result.has(value) == (span.covers(next, value) and is_repeat(pattern, value))
    }
  }

  if span.from <= 0 { fail :start_not_positive }

  // This includes the next row's start, so as to catch a repeat that's less than a unit below it.
  high = span.to else next else Int.max_value()
  var rungs = List<Int>()
  for at, number in pattern {
    invariant every earlier in pattern[..at] {
      earlier > 0 and not needs_more_places(earlier, span, next)
    }

    invariant every value: Int {
      rungs.has(value) == (span.from <= value <= high and is_repeat(pattern[..at], value))
    }

    if number <= 0 { fail :pattern_not_positive }
    rungs.extend(decades.repeats(number, span.from, high) else fail :pattern_needs_more_places)
  }

  rungs.retain(rung => rung < span.end(next))
  if rungs.is_empty() { fail :pattern_has_no_rung }
  rungs
}

// There's at most one row for each run, with no more numbers than two laps of its cycle.
pub fn of_grid(rungs: Grid) -> List<Row> {
  claim result.size <= rungs.runs.size and every at in 0..result.size { is_sound(result, at) }
  claim every value: Int { describes(result, value) == rungs.is_rung(value) }
  claim every row in result { row is not :pattern(_, _) }
  claim if rungs.is_trim() {
    every row in result { row.is_measured_on(rungs) }
  }

  var rows = List<Row>()
  for at, whole in rungs.runs {
    invariant rows.size <= at
      and every row in rows { row.is_sound(none) and row is not :pattern(_, _) }
    invariant every later in 1..rows.size { rows[later - 1].ends_below(rows[later].span().from) }
    invariant if at < rungs.runs.size and rows.last() is some(row) {
      row.ends_below(rungs.runs[at].start)
    }

    invariant every value: Int {
      (any row in rows { row.has(none, value) })
        == any earlier in 0..at { rungs.runs[earlier].has(value) }
    }

    if of_run(rungs, whole) is some(row) { rows.push(row) }
  }

  rows
}

fn of_run(rungs: Grid, whole: Run) -> Row? {
  proved require every value: Int {
    whole.has(value) == (whole.start <= value < whole.end and rungs.is_rung(value))
  }

  claim every value: Int {
    (result is some(row) and row.has(none, value)) == whole.has(value)
  }

  claim if result is some(row) {
    row.is_sound(none)
      and row is not :pattern(_, _)
      and row.span().from >= whole.start
      and (whole.end == grid.past_highest or row.ends_below(whole.end))
  }

  claim if whole.is_trim() and result is some(row) { row.is_measured_on(rungs) }

  proof grid.ranks_follow_values(rungs)
  proof grid.rank_splits_at(rungs, whole.start)
  proof grid.rank_splits_at(rungs, whole.end)
  if rungs.count_between(whole.start, whole.end) == 0 { return none }

  last = rungs.at(rungs.count_below(whole.end) - 1)
  if should_list(whole) { return :list(rungs.between(whole.start, whole.end)) }

  to: Int? = if whole.end == grid.past_highest { none } else { last }
  :band(Span { from: whole.cycle[0], to }, steps_of(whole))
}

fn should_list(whole: Run) -> Bool {
  // Its steps might not fit in an Int, and it comes round twice at most.
  if whole.period > Int.max_value() { return true }

  // An endless band is still written as one, even if its second rung is too large for the type.
  is_endless = whole.end == grid.past_highest and whole.cycle.last() != Int.max_value()
  not whole.repeats() and not is_endless
}

fn steps_of(whole: Run) -> Numbers {
  require whole.period <= Int.max_value()
  claim are_positive(result)
  claim every value: Int {
    whole.has(value)
      == (whole.cycle[0] <= value < whole.end and is_reached(result, value - whole.cycle[0]))
  }

  claim if whole.repeats() {
    every step in result {
      any low: Int { whole.has(low) and whole.has(low + step) }
    }
  }

  next_lap = whole.cycle[0] + whole.period
  var steps = List<Int>()
  for at, rung in whole.cycle {
    invariant steps.size == at and are_positive(steps)
    invariant steps.sum() == (whole.cycle.get(at) else next_lap) - whole.cycle[0]
    invariant every taken in 0..at { steps[..taken].sum() == whole.cycle[taken] - whole.cycle[0] }
    invariant every taken in 0..at {
      whole.cycle[taken] + steps[taken] == (whole.cycle.get(taken + 1) else next_lap)
    }

    steps.push(Int((whole.cycle.get(at + 1) else next_lap) - rung))
  }

  prove every at in 0..steps.size {
    if whole.repeats() {
      whole.has(whole.cycle[at]) and whole.has(whole.cycle[at] + steps[at])
    }
  }

  steps
}

// Terms for the claims

// Whether a value is a rung of one of the rows.
pub spec fn describes(rows: [Row], value: Int) -> Bool {
  any at in 0..rows.size { rows[at].has(next_start(rows, at), value) }
}

pub spec fn next_start(rows: [Row], at: Int) -> Int? {
  if 0 <= at + 1 < rows.size { rows[at + 1].span().from } else { none }
}

pub spec fn Row.has(self, next: Int?, value: Int) -> Bool {
  match self {
    :band(span, steps) => span.covers(next, value) and is_reached(steps, value - span.from)
    :pattern(span, pattern) => span.covers(next, value) and is_repeat(pattern, value)
    :list(values) => values.has(value)
  }
}

// Whether each of a row's numbers is one of a grid's rungs, or the distance between two of them.
pub spec fn Row.is_measured_on(self, rungs: Grid) -> Bool {
  match self {
    :band(span, steps) => rungs.is_rung(span.from)
      and rungs.is_rung(span.to else span.from)
      and every step in steps {
        any low: Int { rungs.is_rung(low) and rungs.is_rung(low + step) }
      }
    :pattern(_, _) => false
    :list(values) => every value in values { rungs.is_rung(value) }
  }
}

pub spec fn Span.covers(self, next: Int?, value: Int) -> Bool {
  if @to is some(to) { return @from <= value <= to }
  @from <= value and not (next is some(start) and value >= start)
}

pub spec fn Span.can_precede(self, next: Int?) -> Bool {
  start = next else return true
  if @to is some(to) { start >= to } else { start > @from }
}

// Whether a distance is some whole laps of the steps, and then the first few of them.
pub spec fn is_reached(steps: [Int], distance: Int) -> Bool {
  steps.sum() > 0 and any taken in 0..steps.size { distance % steps.sum() == steps[..taken].sum() }
}

pub spec fn is_repeat(pattern: [Int], value: Int) -> Bool {
  any number in pattern { decades.significant(number) == decades.significant(value) }
}

// Whether a row follows the rules, and the next doesn't start too low.
pub spec fn is_sound(rows: [Row], at: Int) -> Bool {
  next = next_start(rows, at)
  rows.get(at) is some(row) and row.is_sound(next) and row.span().can_precede(next)
}

pub spec fn Row.is_sound(self, next: Int?) -> Bool {
  match self {
    :band(span, steps) => are_positive(steps) and ends_on_a_rung(span, steps)
    :pattern(span, pattern) => span.from > 0
      and every number in pattern { number > 0 and not needs_more_places(number, span, next) }
      and any value: Int { @has(next, value) }
    :list(_) => true
  }
}

// Whether what a refusal says about a row is true.
pub spec fn is_fault(rows: [Row], at: Int, cause: Cause) -> Bool {
  row = rows.get(at) else return false
  if cause is :out_of_order {
    return at > 0 and not rows[at - 1].span().can_precede(row.span().from)
  }

  row.has_fault(next_start(rows, at), cause)
}

pub spec fn Row.has_fault(self, next: Int?, cause: Cause) -> Bool {
  match (self, cause) {
    (:band(_, steps), :step_not_positive) => not are_positive(steps)
    (:band(span, steps), :end_not_a_rung) => not ends_on_a_rung(span, steps)
    (:pattern(span, _), :start_not_positive) => span.from <= 0
    (:pattern(_, pattern), :pattern_not_positive) => not are_positive(pattern)
    (:pattern(span, pattern), :pattern_needs_more_places) => any number in pattern {
      needs_more_places(number, span, next)
    }
    (:pattern(_, _), :pattern_has_no_rung) => every value: Int { not @has(next, value) }
    else => false
  }
}

pub spec fn are_positive(numbers: [Int]) -> Bool {
  every number in numbers { number > 0 }
}

pub spec fn ends_on_a_rung(span: Span, steps: [Int]) -> Bool {
  to = span.to else return true
  to >= span.from and is_reached(steps, to - span.from)
}

// A repeat that isn't whole can't equal the next row's start, so the range may as well include
// that.
pub spec fn needs_more_places(number: Int, span: Span, next: Int?) -> Bool {
  decades.has_fraction(
    decades.significant(number),
    span.from,
    span.to else next else Int.max_value(),
  )
}

spec fn can_join(runs: [Run]) -> Bool {
  every at in 0..runs.size {
    runs[at].has(runs[at].start) and (at == 0 or runs[at - 1].end <= runs[at].start + 1)
  }
}

spec fn Row.ends_below(self, limit: Int) -> Bool { @span().to is some(to) and to < limit }
