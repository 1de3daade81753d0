// The rows of a table, apart from how they're spelled, and the terms that say which rungs they
// describe and when they're sound.

import ../decades

pub type Numbers = List<Int> where it.size > 0

// With no `to`, a row goes on to just short of the next row's start.
pub data Span { from: Int, to: Int? = none }

pub type Row = band(Span, Numbers) | pattern(Span, Numbers) | list(Numbers)

pub fn Row.span(self) -> Span {
  claim never panics
  claim match self {
    :band(span, _) | :pattern(span, _) => result == span
    :list(values) => result.to is some(to)
      and values.has(result.from)
      and values.has(to)
      and every value in values { result.from <= value <= to }
  }

  match self {
    :band(span, _) | :pattern(span, _) => span
    :list(values) => Span { from: values.min() else panic("a list isn't empty"), to: values.max() }
  }
}

// Terms for the claims

// Whether a value is a rung of one of the rows.
pub spec fn describes(rows: [Row], value: Int) -> Bool {
  any at in 0..rows.size { rows[at].has(next_start(rows, at), value) }
}

pub spec fn next_start(rows: [Row], at: Int) -> Int? {
  if 0 <= at + 1 < rows.size { rows[at + 1].span().from } else { none }
}

pub spec fn Row.has(self, next: Int?, value: Int) -> Bool {
  match self {
    :band(span, steps) => span.covers(next, value) and is_reached(steps, value - span.from)
    :pattern(span, pattern) => span.covers(next, value) and decades.is_repeat(pattern, value)
    :list(values) => values.has(value)
  }
}

pub spec fn Span.covers(self, next: Int?, value: Int) -> Bool {
  if @to is some(to) { return @from <= value <= to }
  @from <= value and not (next is some(start) and value >= start)
}

pub spec fn Span.can_precede(self, next: Int?) -> Bool {
  start = next else return true
  if @to is some(to) { start >= to } else { start > @from }
}

// Whether a distance is some whole laps of the steps, and then the first few of them.
pub spec fn is_reached(steps: [Int], distance: Int) -> Bool {
  steps.sum() > 0 and any taken in 0..steps.size { distance % steps.sum() == steps[..taken].sum() }
}

// Whether a row follows the rules, and the next doesn't start too low.
pub spec fn is_sound(rows: [Row], at: Int) -> Bool {
  next = next_start(rows, at)
  rows.get(at) is some(row) and row.is_sound(next) and row.span().can_precede(next)
}

pub spec fn Row.is_sound(self, next: Int?) -> Bool {
  match self {
    :band(span, steps) => are_positive(steps) and ends_on_a_rung(span, steps)
    :pattern(span, pattern) => span.from > 0
      and every number in pattern { number > 0 and not needs_more_places(number, span, next) }
      and any value: Int { @has(next, value) }
    :list(_) => true
  }
}

pub spec fn are_positive(numbers: [Int]) -> Bool {
  every number in numbers { number > 0 }
}

pub spec fn ends_on_a_rung(span: Span, steps: [Int]) -> Bool {
  to = span.to else return true
  to >= span.from and is_reached(steps, to - span.from)
}

// A repeat that isn't whole can't equal the next row's start, so the range may as well include
// that.
pub spec fn needs_more_places(number: Int, span: Span, next: Int?) -> Bool {
  decades.has_fraction(
    decades.significant(number),
    span.from,
    span.to else next else Int.max_value(),
  )
}
