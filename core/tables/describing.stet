// Chooses the rows that describe a grid, for writing as a table.

import ../grid { Grid }
import ../run { Run }
import ./rows { Numbers, Row, Span, are_positive, describes, is_reached, is_sound }

// There's at most one row for each run, with no more numbers than two laps of its cycle.
pub fn to_rows(rungs: Grid) -> List<Row> {
  claim result.size <= rungs.runs.size and every at in 0..result.size { is_sound(result, at) }
  claim every value: Int { describes(result, value) == rungs.is_rung(value) }
  claim every row in result { row is not :pattern(_, _) }
  claim if rungs.is_trim() {
    every row in result { is_measured_on(row, rungs) }
  }

  var rows = List<Row>()
  for at, whole in rungs.runs {
    invariant rows.size <= at
      and every row in rows { row.is_sound(none) and row is not :pattern(_, _) }
    invariant every later in 1..rows.size { ends_below(rows[later - 1], rows[later].span().from) }
    invariant if at < rungs.runs.size and rows.last() is some(row) {
      ends_below(row, rungs.runs[at].start)
    }

    invariant every value: Int {
      (any row in rows { row.has(none, value) })
        == any earlier in 0..at { rungs.runs[earlier].has(value) }
    }

    if to_row(rungs, whole) is some(row) { rows.push(row) }
  }

  rows
}

fn to_row(rungs: Grid, whole: Run) -> Row? {
  proved require every value: Int {
    whole.has(value) == (whole.start <= value < whole.end and rungs.is_rung(value))
  }

  claim every value: Int {
    (result is some(row) and row.has(none, value)) == whole.has(value)
  }

  claim if result is some(row) {
    row.is_sound(none)
      and row is not :pattern(_, _)
      and row.span().from >= whole.start
      and (whole.end == grid.past_highest or ends_below(row, whole.end))
  }

  claim if whole.is_trim() and result is some(row) { is_measured_on(row, rungs) }

  proof grid.ranks_follow_values(rungs)
  proof grid.rank_splits_at(rungs, whole.start)
  proof grid.rank_splits_at(rungs, whole.end)
  if rungs.count_between(whole.start, whole.end) == 0 { return none }

  last = rungs.at(rungs.count_below(whole.end) - 1)
  if should_list(whole) { return :list(rungs.between(whole.start, whole.end)) }

  to: Int? = if whole.end == grid.past_highest { none } else { last }
  :band(Span { from: whole.cycle[0], to }, steps_of(whole))
}

fn should_list(whole: Run) -> Bool {
  // Its steps might not fit in an Int, and it comes round twice at most.
  if whole.period > Int.max_value() { return true }

  // An endless band is still written as one, even if its second rung is too large for the type.
  is_endless = whole.end == grid.past_highest and whole.cycle.last() != Int.max_value()
  not whole.repeats() and not is_endless
}

fn steps_of(whole: Run) -> Numbers {
  require whole.period <= Int.max_value()
  claim are_positive(result)
  claim every value: Int {
    whole.has(value)
      == (whole.cycle[0] <= value < whole.end and is_reached(result, value - whole.cycle[0]))
  }

  claim if whole.repeats() {
    every step in result {
      any low: Int { whole.has(low) and whole.has(low + step) }
    }
  }

  next_lap = whole.cycle[0] + whole.period
  var steps = List<Int>()
  for at, rung in whole.cycle {
    invariant steps.size == at and are_positive(steps)
    invariant steps.sum() == (whole.cycle.get(at) else next_lap) - whole.cycle[0]
    invariant every taken in 0..at { steps[..taken].sum() == whole.cycle[taken] - whole.cycle[0] }
    invariant every taken in 0..at {
      whole.cycle[taken] + steps[taken] == (whole.cycle.get(taken + 1) else next_lap)
    }

    steps.push(Int((whole.cycle.get(at + 1) else next_lap) - rung))
  }

  prove every at in 0..steps.size {
    if whole.repeats() {
      whole.has(whole.cycle[at]) and whole.has(whole.cycle[at] + steps[at])
    }
  }

  steps
}

// Terms for the claims

// Whether each of a row's numbers is one of a grid's rungs, or the distance between two of them.
pub spec fn is_measured_on(row: Row, rungs: Grid) -> Bool {
  match row {
    :band(span, steps) => rungs.is_rung(span.from)
      and rungs.is_rung(span.to else span.from)
      and every step in steps {
        any low: Int { rungs.is_rung(low) and rungs.is_rung(low + step) }
      }
    :pattern(_, _) => false
    :list(values) => every value in values { rungs.is_rung(value) }
  }
}

spec fn ends_below(row: Row, limit: Int) -> Bool { row.span().to is some(to) and to < limit }
