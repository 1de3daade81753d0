// Works out how many decimal places a table needs if none of its numbers is to be rounded.

import decimal { Places }
import ../grid { Grid }
import ./describing { is_measured_on }
import ./rows { Row }
import ./spelling { Format }

// The fewest places that show each of the rows' numbers exactly.
pub fn places_needed(written: [Row], places: Places) -> Places {
  claim result <= places
  claim every shown: Places {
    (shown >= result) == Format { places, shown }.suits_all(written)
  }

  var needed: Places = 0
  for row in written { needed = max(needed, places_for_row(row, places)) }

  needed
}

fn places_for_row(row: Row, places: Places) -> Places {
  claim result <= places
  claim every shown: Places { (shown >= result) == Format { places, shown }.suits(row) }

  numbers = numbers_in(row)
  var needed: Places = 0
  for at, number in numbers {
    invariant every shown: Places {
      (shown >= needed) == Format { places, shown }.keeps_all(numbers[..at])
    }

    needed = max(needed, places_for(number, places))
  }

  needed
}

// Each number that's written in the row.
fn numbers_in(row: Row) -> List<Int> {
  match row {
    :band(span, numbers) | :pattern(span, numbers) => if span.to is some(to) {
      [span.from, to] + numbers
    } else {
      [span.from] + numbers
    }
    :list(values) => values
  }
}

fn places_for(units: Int, places: Places) -> Places {
  claim result <= places
  claim every shown: Places { (shown >= result) == Format { places, shown }.keeps(units) }

  var needed = places, rest = units
  while needed > 0 and rest % 10 == 0 {
    invariant needed <= places and units == rest * pow10(places - needed)

    needed -= 1
    rest /= 10
  }

  prove every shown: Places { (shown >= needed) == Format { places, shown }.keeps(units) } by {
    zeros_are_counted(rest, places - needed, places - shown)
  }

  needed
}

proof fn zeros_are_counted(rest: Int, zeros: Int, cut: Int) {
  require zeros >= 0, cut <= zeros or rest % 10 != 0
  claim (rest * pow10(zeros) % pow10(cut) == 0) == (cut <= zeros)

  if 0 <= cut <= zeros { pow10_of_sum(zeros - cut, cut) }
  if cut > zeros { pow10_of_sum(cut - zeros, zeros) }
}

// How a table's places go by its grid's rungs

pub spec fn keeps_rungs(format: Format, rungs: Grid) -> Bool {
  every value: Int {
    if rungs.is_rung(value) { format.keeps(value) }
  }
}

// A grid's table needs at least the places that its rungs do, and a trim grid's needs no more.
pub proof fn places_go_by_rungs(rungs: Grid, format: Format) {
  spec written = describing.to_rows(rungs)
  claim if format.suits_all(written) { keeps_rungs(format, rungs) }
  claim if rungs.is_trim() and keeps_rungs(format, rungs) { format.suits_all(written) }

  prove every row in written {
    if is_measured_on(row, rungs) and keeps_rungs(format, rungs) { format.suits(row) }
  } by {
    measures_are_kept(row, rungs, format)
  }

  prove every at in 0..written.size {
    every value: Int {
      if format.suits(written[at]) and written[at].has(rows.next_start(written, at), value) {
        format.keeps(value)
      }
    }
  } by {
    a_row_keeps_its_rungs(written[at], rows.next_start(written, at), format)
  }
}

proof fn measures_are_kept(row: Row, rungs: Grid, format: Format) {
  claim if is_measured_on(row, rungs) and keeps_rungs(format, rungs) { format.suits(row) }
}

proof fn a_row_keeps_its_rungs(row: Row, next: Int?, format: Format) {
  require row is not :pattern(_, _)
  claim every value: Int {
    if format.suits(row) and row.has(next, value) { format.keeps(value) }
  }

  if row is :band(span, steps) and format.keeps_all(steps) {
    prove every taken in 0..=steps.size { format.keeps(steps[..taken].sum()) }
  }
}
