// Builds the grid that a table's rows describe, or finds the row that's at fault.

import ../decades
import ../grid { Grid }
import ../run { Edge, Run }
import ./causes { Cause }
import ./rows {
  Numbers, Row, Span, are_positive, describes, ends_on_a_rung, is_reached, is_sound,
  needs_more_places, next_start,
}

pub data RowFault { row_index: Size, cause: Cause }

// The grid is empty if there are no rows.
pub fn to_grid(rows: [Row]) -> Grid fails RowFault {
  claim succeeds == every at in 0..rows.size { is_sound(rows, at) }
  claim if fails fault { is_fault(rows, fault.row_index, fault.cause) }
  claim if succeeds {
    every value: Int { result.is_rung(value) == describes(rows, value) }
  }

  var runs = List<Run>()
  for at, row in rows {
    invariant if 0 < at < rows.size { runs[at - 1].end <= rows[at].span().from + 1 }
    invariant every earlier in 0..at {
      every value: Int {
        runs[earlier].has(value) == rows[earlier].has(next_start(rows, earlier), value)
      }
    }

    next = rows.get(at + 1)?.span()
    if next is some(span) and not can_follow(span, row.span()) {
      fail RowFault { row_index: at + 1, cause: :out_of_order }
    }

    runs.push(row_run(row, next?.from) catch cause { fail RowFault { row_index: at, cause } })
  }

  join(runs)
}

fn can_follow(span: Span, previous: Span) -> Bool {
  if previous.to is some(to) { to <= span.from } else { previous.from < span.from }
}

// Each run starts on a rung, so if it starts on the last of the run before, that one can give it
// up.
fn join(runs: [Run]) -> Grid {
  proved require can_join(runs)
  claim every value: Int {
    result.is_rung(value) == any whole in runs { whole.has(value) }
  }

  var joined = Grid.empty()
  for at, whole in runs {
    invariant every value: Int {
      if runs.get(at)?.start != value {
        joined.is_rung(value) == any earlier in 0..at { runs[earlier].has(value) }
      }
    }

    end = min(whole.end, runs.get(at + 1)?.start else grid.past_highest)
    if whole.start < end {
      joined.push(Run.new(whole.start, end, whole.period, whole.cycle))
    }
  }

  joined
}

// `next` is where the next row starts, if there is one.
fn row_run(row: Row, next: Int?) -> Run fails Cause {
  proved require row.span().can_precede(next)
  claim succeeds == row.is_sound(next)
  claim if fails cause { has_fault(row, next, cause) }
  claim if succeeds {
    result.has(result.start)
      and row.span().from <= result.start
      and result.end <= span_end(row.span(), next)
      and every value: Int { result.has(value) == row.has(next, value) }
  }

  match row {
    :band(span, steps) => band_run(span, steps, next)
    :pattern(span, pattern) => Run.of(pattern_rungs(span, pattern, next))
    :list(values) => Run.of(values)
  }
}

fn span_end(span: Span, next: Int?) -> Edge {
  if span.to is some(to) { i128(to) + 1 } else { next else grid.past_highest }
}

fn band_run(span: Span, steps: Numbers, next: Int?) -> Run fails Cause {
  proved require span.can_precede(next)
  claim succeeds == (are_positive(steps) and ends_on_a_rung(span, steps))
  claim if fails cause {
    cause == if are_positive(steps) { Cause.end_not_a_rung } else { Cause.step_not_positive }
  }

  claim if succeeds {
    result.start == span.from
      and result.end == span_end(span, next)
      and result.has(span.from)
      and every value: Int {
        result.has(value) == (span.covers(next, value) and is_reached(steps, value - span.from))
      }
  }

  if steps.any(step => step <= 0) { fail :step_not_positive }
  if span.to is some(to) and to < span.from { fail :end_not_a_rung }

  band = repeat_steps(span.from, span_end(span, next), steps)
  if span.to is some(to) and band.count_below(to) == band.count_below(band.end) {
    fail :end_not_a_rung
  }

  band
}

fn repeat_steps(start: Int, end: Edge, steps: Numbers) -> Run {
  proved require start < end and are_positive(steps)
  claim result.start == start and result.end == end and result.has(start)
  claim every value: Int {
    result.has(value) == (start <= value < end and is_reached(steps, value - start))
  }

  var cycle = List<Int>(), offset: i128 = 0
  for at, step in steps {
    invariant cycle.size == at and offset == steps[..at].sum() and at <= offset < 1 << 65
    invariant every taken in 0..at { cycle[taken] == start + steps[..taken].sum() }

    if start + offset >= end { break }
    cycle.push(Int(start + offset))
    offset += step
  }

  // Steps that add up to more than the whole range of Ints never come round again.
  Run.new(start, end, min(offset, 1 << 64), cycle)
}

fn pattern_rungs(span: Span, pattern: Numbers, next: Int?) -> Numbers fails Cause {
  claim succeeds == Row.pattern(span, pattern).is_sound(next)
  claim if fails cause { has_fault(:pattern(span, pattern), next, cause) }
  claim if succeeds {
    every value: Int {
      result.has(value) == (span.covers(next, value) and decades.is_repeat(pattern, value))
    }
  }

  // This includes the next row's start, so as to catch a repeat that's less than a unit below it.
  high = span.to else next else Int.max_value()
  var rungs = decades.expand(pattern, span.from, high) catch fault {
    match fault {
      :start_not_positive => fail :start_not_positive
      :not_positive(_) => fail :pattern_not_positive
      :needs_more_places(_) => fail :pattern_needs_more_places
    }
  }

  rungs.retain(rung => rung < span_end(span, next))
  if rungs.is_empty() { fail :pattern_has_no_rung }
  rungs
}

// Terms for the claims

// Whether what a refusal says about a row is true.
pub spec fn is_fault(rows: [Row], at: Int, cause: Cause) -> Bool {
  row = rows.get(at) else return false
  if cause is :out_of_order {
    return at > 0 and not rows[at - 1].span().can_precede(row.span().from)
  }

  has_fault(row, next_start(rows, at), cause)
}

spec fn has_fault(row: Row, next: Int?, cause: Cause) -> Bool {
  match (row, cause) {
    (:band(_, steps), :step_not_positive) => not are_positive(steps)
    (:band(span, steps), :end_not_a_rung) => not ends_on_a_rung(span, steps)
    (:pattern(span, _), :start_not_positive) => span.from <= 0
    (:pattern(_, pattern), :pattern_not_positive) => not are_positive(pattern)
    (:pattern(span, pattern), :pattern_needs_more_places) => any number in pattern {
      needs_more_places(number, span, next)
    }
    (:pattern(_, _), :pattern_has_no_rung) => every value: Int { not row.has(next, value) }
    else => false
  }
}

spec fn can_join(runs: [Run]) -> Bool {
  every at in 0..runs.size {
    runs[at].has(runs[at].start) and (at == 0 or runs[at - 1].end <= runs[at].start + 1)
  }
}
