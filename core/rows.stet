// The rows of a table, apart from how they're spelled, and how to get from them to a grid and back.

import ./decades
import ./grid { Grid }
import ./run { Count, Edge, Run }

pub type Numbers = List<Int> where it.size > 0

// With no `to`, a row goes on to just short of the next row's start.
pub data Span { from: Int, to: Int? = none }

pub type Row = band(Span, Numbers) | pattern(Span, Numbers) | list(Numbers)

// Why a table was refused.
pub type Cause =
  | no_rungs
  | not_a_row
  | not_a_number
  | too_many_places
  | too_large
  | out_of_order
  | step_not_positive
  | end_not_a_rung
  | start_not_positive
  | pattern_not_positive
  | pattern_needs_more_places
  | pattern_has_no_rung

// `at` is the row's position among the rows.
pub data Fault { at: Int, cause: Cause }

pub fn Row.span(self) -> Span {
  match self {
    :band(span, _) | :pattern(span, _) => span
    :list(values) => Span { from: values.min() else panic("a list isn't empty"), to: values.max() }
  }
}

fn Span.can_follow(self, previous: Span) -> Bool {
  if previous.to is some(to) { to <= @from } else { previous.from < @from }
}

// The grid is empty if there are no rows.
pub fn to_grid(rows: [Row]) -> Grid fails Fault {
  var runs = List<Run>()
  for at, row in rows {
    next = rows.get(at + 1)?.span()
    if next is some(span) and not span.can_follow(row.span()) {
      fail Fault { at: at + 1, cause: :out_of_order }
    }

    runs.push(row.to_run(next?.from) catch cause { fail Fault { at, cause } })
  }

  join(runs)
}

// Each run starts on a rung, so if it starts on the last of the run before, that one can give it
// up.
fn join(runs: [Run]) -> Grid {
  var joined = Grid.empty()
  for at, whole in runs {
    end = min(whole.end, runs.get(at + 1)?.start else grid.past_highest)
    if whole.start < end {
      joined.push(Run.new(whole.start, end, whole.period, whole.cycle))
    }
  }

  joined
}

// `next` is where the next row starts, if there is one.
fn Row.to_run(self, next: Int?) -> Run fails Cause {
  match self {
    :band(span, steps) => band_run(span, steps, next)
    :pattern(span, pattern) => Run.of(pattern_rungs(span, pattern, next))
    :list(values) => Run.of(values)
  }
}

fn Span.end(self, next: Int?) -> Edge {
  if @to is some(to) { i128(to) + 1 } else { next else grid.past_highest }
}

fn band_run(span: Span, steps: Numbers, next: Int?) -> Run fails Cause {
  if steps.any(step => step <= 0) { fail :step_not_positive }
  if span.to is some(to) and to < span.from { fail :end_not_a_rung }

  band = repeat_steps(span.from, span.end(next), steps)
  if span.to is some(to) and band.count_below(to) == band.count_below(band.end) {
    fail :end_not_a_rung
  }

  band
}

fn repeat_steps(start: Int, end: Edge, steps: Numbers) -> Run {
  var cycle = List<Int>(), offset: i128 = 0
  for step in steps {
    if start + offset >= end { break }
    cycle.push(Int(start + offset))
    offset += step
  }

  // Steps that add up to more than the whole range of Ints never come round again.
  Run.new(start, end, min(offset, 1 << 64), cycle)
}

fn pattern_rungs(span: Span, pattern: Numbers, next: Int?) -> Numbers fails Cause {
  if span.from <= 0 { fail :start_not_positive }

  // This includes the next row's start, so as to catch a repeat that's less than a unit below it.
  high = span.to else next else Int.max_value()
  var rungs = List<Int>()
  for number in pattern {
    if number <= 0 { fail :pattern_not_positive }
    rungs.extend(decades.repeats(number, span.from, high) else fail :pattern_needs_more_places)
  }

  rungs.retain(rung => rung < span.end(next))
  if rungs.is_empty() { fail :pattern_has_no_rung }
  rungs
}

// There's at most one row for each run, with no more numbers than two laps of its cycle.
pub fn of_grid(rungs: Grid) -> List<Row> { rungs.runs.filter_map(of_run) }

fn of_run(whole: Run) -> Row? {
  count = whole.count_below(whole.end)
  if count == 0 { return none }
  if should_list(whole, count) {
    return :list(List.filled_by(Int(count), index => whole.at(index)))
  }

  to: Int? = if whole.end == grid.past_highest { none } else { whole.at(count - 1) }
  :band(Span { from: whole.cycle[0], to }, steps_of(whole))
}

fn should_list(whole: Run, count: Count) -> Bool {
  // Its steps might not fit in an Int, and it comes round twice at most.
  if whole.period > Int.max_value() { return true }

  // An endless band is still written as one, even if its second rung is too large for the type.
  is_endless = whole.end == grid.past_highest and whole.cycle.last() != Int.max_value()
  count <= whole.cycle.size and not is_endless
}

fn steps_of(whole: Run) -> Numbers {
  require whole.period <= Int.max_value()

  next_lap = whole.cycle[0] + whole.period
  List.filled_by(
    whole.cycle.size,
    at => Int((whole.cycle.get(at + 1) else next_lap) - whole.cycle[at]),
  )
}
