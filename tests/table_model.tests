// Compares the reader with a slow model of a table's rules, on tables with and without faults.
// Everything counts in cents.

import ./helpers { Price, difference, prices, written }
import ./model { Step }

// The model lists a last row with no end only this far. Every other row ends below it.
const horizon = 1999

type Kind = band | pattern | list
type Rise = Int where -1 <= it <= 30
type Digits = Int where 0 <= it <= 99

// `rise` is how far the row starts above the end of the one before, or above its start if it has no
// end. A band's `length` is in steps, and any other's is in cents.
data RowSketch {
  kind: Kind,
  rise: Rise,
  length: Rise?,
  overshoots: Bool,
  steps: List<Step>,
  digits: List<Digits>,
} where 1 <= steps.size <= 4 and 1 <= digits.size <= 3

type TableSketch = List<RowSketch> where 1 <= it.size <= 6

data ModelRow { kind: Kind, from: Int, to: Int?, numbers: List<Int> }

fn RowSketch.after(self, previous: ModelRow?) -> ModelRow {
  from = (previous?.to else previous?.from else 0) + @rise
  match @kind {
    :band => {
      steps = @steps.map(step => Int(step))
      to = @length.map(count => {
        from
          + List.filled_by(max(count, 0), at => steps[at % steps.size]).sum()
          + if @overshoots { count.sign() } else { 0 }
      })

      ModelRow { kind: :band, from, to, numbers: steps }
    }
    :pattern => {
      numbers = @digits.map(number => Int(number))
      ModelRow { kind: :pattern, from, to: @length.map(cents => from + cents), numbers }
    }
    :list => {
      numbers = @steps[1..].map(step => from + step) + [from]
      ModelRow { kind: :list, from, to: numbers.max(), numbers }
    }
  }
}

fn ModelRow.line(self) -> Text {
  numbers = @numbers.map(number => "{Price.units(number)}").join(" ")
  to = if @to is some(last) { " to {Price.units(last)}" } else { "" }
  match @kind {
    :band => "from {Price.units(@from)}{to} by {numbers}"
    :pattern => "from {Price.units(@from)}{to} decades {numbers}"
    :list => "at {numbers}"
  }
}

fn text_of(rows: [ModelRow]) -> Text { rows.map(row => row.line()).join("\n") }

// Returns none if the row is faulty.
fn ModelRow.rungs(self, next: Int?) -> List<Int>? {
  var rungs = List<Int>()
  match @kind {
    :band => {
      var rung = @from
      while rung <= (@to else next.map(start => start - 1) else horizon) {
        rungs.push(rung)
        rung += @numbers[(rungs.size - 1) % @numbers.size]
      }

      if @to is some(to) and not rungs.has(to) { return none }
    }
    :pattern => {
      if @from <= 0 or @numbers.has(0) { return none }
      for number in @numbers {
        for power in 0..8 {
          hundredths = number * Int(10).pow(power)
          is_past = if @to is some(to) {
            hundredths > to * 100
          } else {
            next is some(start) and hundredths >= start * 100
          }

          if hundredths < @from * 100 or is_past { continue }
          if hundredths % 100 != 0 { return none }
          rungs.push(hundredths / 100)
        }
      }

      if rungs.is_empty() { return none }
    }
    :list => rungs.extend(@numbers)
  }

  rungs
}

data Verdict { rungs: List<Int>, faulty_lines: List<Int> }

fn judge(rows: [ModelRow]) -> Verdict {
  var rungs = Set<Int>(), faulty_lines = List<Int>()
  for at, row in rows {
    if at > 0 and row.from < (rows[at - 1].to else (rows[at - 1].from + 1)) {
      faulty_lines.push(at + 1)
    }

    match row.rungs(rows.get(at + 1)?.from) {
      some(found) => rungs.extend(found.filter(rung => rung <= horizon))
      none => faulty_lines.push(at + 1)
    }
  }

  Verdict { rungs: rungs.keys().sorted(), faulty_lines }
}

fn rungs_read(text: Str) -> List<Int> {
  prices(text).rungs(to: Price.units(horizon)).map(rung => rung.value.units)
}

// A row that makes the table faulty is tried and then left out, so that sound tables get long.
fn checked_rows(sketches: TableSketch) -> List<ModelRow> {
  var rows = List<ModelRow>()
  for sketch in sketches {
    longer = rows + [sketch.after(rows.last())]
    verdict = judge(longer)
    found = rungs_read(text_of(longer)) catch error {
      expect verdict.faulty_lines.has(error.line)
      continue
    }

    expect verdict.faulty_lines.is_empty() and found == verdict.rungs
    rows = longer
  }

  rows
}

test "a table has the model's rungs, or is refused at a faulty line" (sketches: TableSketch) {
  _ = checked_rows(sketches)
}

test "two tables first differ where the model's rungs do" (
  sketches: TableSketch,
  other: RowSketch,
) {
  (first, second) = (checked_rows(sketches), checked_rows(sketches[..sketches.size - 1] + [other]))
  if first.is_empty() or second.is_empty() { return }

  found = difference(prices(text_of(first)), prices(text_of(second)))
  match model.first_difference(judge(first).rungs, judge(second).rungs) {
    some(expected) => expect found?.units == expected
    none => expect not (found is some(value) and value.units <= horizon)
  }
}

test "a table that's written again keeps the model's rungs" (sketches: TableSketch) {
  rows = checked_rows(sketches)
  if rows.is_empty() { return }

  text = written(prices(text_of(rows)))
  expect rungs_read(text) == judge(rows).rungs and text.lines().size <= rows.size
}
