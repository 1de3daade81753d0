// Numbers that may take only certain values, such as price ticks or preferred sizes.
//
// A Ladder is the set of values that are allowed, and a Rung is one of them. D is the Decimal type
// that they're written in, so nothing here is ever approximate.
//
// A caller's release checks this generic code again, without the help of most claims. So what only
// a claim can show is tested here with an explicit panic, and proved.stet shows that none happens.

pub module

must only panic explicitly

import decimal
import ./core/compare
import ./core/decades
import ./core/exact
import ./core/grid { Grid }
import ./core/intersecting
import ./core/merging
import ./core/run { Edge }
import ./core/snapping { Target }
import ./core/tables/building
import ./core/tables/causes
import ./core/tables/describing
import ./core/tables/precision
import ./core/tables/reading
import ./core/tables/rows
import ./core/tables/spelling { Format }
import ./core/tables/writing

// A ladder never changes, and its copies share their memory.
pub type Ladder<D: Decimal> { grid: Frozen<Grid> } where grid.size() > 0

// A value on a ladder. It keeps its ladder with it, so it can't be stepped along the wrong one.
pub type Rung<D: Decimal> {
  pub readonly value: D,
  // The bottom rung's index is 0.
  pub readonly index: i128,
  pub readonly ladder: Ladder<D>,
} where index >= 0
  claim @ladder.is_rung(@value.units) and @index == @ladder.rank(@value.units)

// Evenly spaced rungs, including both ends. With no `to`, they go on as far as D does.
pub data Band<D: Decimal> { from: D, to: D? = none, step: D }

// Where to look for a rung. A number that's already on one always stays there.
// - floor: the highest rung that's at or below the number
// - ceiling: the lowest rung that's at or above it
// - nearest: the closest rung, or the higher of two that are equally close
// - nearest_ties_low: the closest rung, or the lower of two that are equally close
pub type Direction = snapping.Direction

// The rung's value plus the remainder is exactly the number that was snapped.
pub data Snapped<D: Decimal, Remainder> { rung: Rung<D>, remainder: Remainder }

// A remainder that may have more places than D has.
pub type Exact = exact.Exact

// Why a ladder couldn't be built. Each number is the position in the list of the item at fault.
pub type BuildError =
  | no_rungs
  | step_not_positive(Int)
  | backward_band(Int)
  | uneven_band(Int)
  | overlapping_band(Int)
  | start_not_positive
  | pattern_not_positive(Int)
  | too_many_places(Int)

// Why a table was refused, and where. Every line counts, from 1.
pub data TableError { line: Int, cause: TableCause }

// README.md lists the cases.
pub type TableCause = causes.Cause

// Why a table couldn't be written with some number of places. :too_few has the fewest that would
// do.
pub type PlacesError = out_of_range | too_few(Int)

// Why a number couldn't be snapped. :overflow means that it, or its remainder, is out of D's range.
pub type SnapError = no_rung_below | no_rung_above | overflow

// A distance was asked for to a value that isn't on the ladder.
pub data NotOnLadder {}

// Building a ladder

// The bands go from low to high. Each may start on the last rung of the one before, or above it.
pub fn Ladder.from_bands(bands: [Band<D>]) -> Ladder<D> fails BuildError {
  claim succeeds == (bands.size > 0 and every at in 0..bands.size { is_sound(bands, at) })
  claim if fails error { is_band_fault(error, bands) }
  claim if succeeds {
    every units: Int {
      result.is_rung(units) == any band in bands { band.is_rung(units) }
    }
  }

  var built = Grid.empty()
  for at, band in bands {
    invariant every earlier in 0..at { is_sound(bands, earlier) }
    invariant built.end() <= if at == 0 { grid.lowest } else { just_past(bands[at - 1].to) }
    invariant every units: Int {
      built.is_rung(units) == any earlier in 0..at { bands[earlier].is_rung(units) }
    }

    band.check(at)
    if at > 0 and not band.can_follow(bands[at - 1]) { fail :overlapping_band(at) }
    built.push_band(band.from.units, just_past(band.to), band.step.units)
  }

  Ladder<D>.of_grid(built) else fail :no_rungs
}

fn Band.check(self, at: Int) fails BuildError {
  claim if succeeds { @step.units > 0 }

  if @step.units <= 0 { fail :step_not_positive(at) }
  to = @to else return
  if to.units < @from.units { fail :backward_band(at) }

  // A table that says "2.01 to 3, by 0.02" means 2.02, 2.04 and so on, and taking it at its word
  // would make every rung wrong.
  if (i128(to.units) - @from.units) % @step.units != 0 { fail :uneven_band(at) }
}

fn Band.can_follow(self, previous: Band<D>) -> Bool {
  previous.to is some(to) and to.units <= @from.units
}

fn just_past<D: Decimal>(last: D?) -> Edge { i128(last?.units else Int.max_value()) + 1 }

// The values may be in any order, and may repeat.
pub fn Ladder.from_list(values: [D]) -> Ladder<D> fails BuildError {
  claim fails == values.is_empty()
  claim if succeeds {
    every value: D { result.is_rung(value.units) == values.has(value) }
  }

  Ladder<D>.of_grid(Grid.of(values.map(value => value.units))) else fail :no_rungs
}

// Each number in the pattern is multiplied and divided by every power of ten, so [1, 2, 5] and
// [10, 20, 50] make the same ladder. It has those in from..=to, which needn't be rungs themselves.
// With no `to`, it goes on as far as D does.
pub fn Ladder.from_decades(pattern: [D], from: D, to: D? = none) -> Ladder<D> fails BuildError {
  claim if fails error { is_pattern_fault(error, pattern, from, to) }
  claim if succeeds {
    from.units > 0
      and every number in pattern { number.units > 0 and not needs_more_places(number, from, to) }
  }

  claim if succeeds {
    every units: Int {
      result.is_rung(units) == (is_within(units, from, to) and is_repeat(units, pattern))
    }
  }

  numbers = pattern.map(number => number.units)
  rungs = decades.expand(numbers, from.units, to?.units else Int.max_value()) catch fault {
    match fault {
      :start_not_positive => fail :start_not_positive
      :not_positive(at) => fail :pattern_not_positive(at)
      :needs_more_places(at) => fail :too_many_places(at)
    }
  }

  Ladder<D>.of_grid(Grid.of(rungs)) else fail :no_rungs
}

fn Ladder.of_grid(take grid: Grid) -> Ladder<D>? {
  if grid.is_empty() { none } else { Ladder { grid: Frozen.of(grid) } }
}

// Finding a rung

// How many rungs there are. An Int is too small, since every value of D can be one.
pub fn Ladder.size(self) -> i128 { @grid.size() }

pub fn Ladder.has(self, value: D) -> Bool {
  claim result == @is_rung(value.units)

  @grid.has(value.units)
}

// Returns none unless the value is exactly on a rung.
pub fn Ladder.rung(self, value: D) -> Rung<D>? {
  claim if result is some(rung) { rung.value == value } else { not @is_rung(value.units) }

  if not @has(value) { return none }
  Rung { value, index: @grid.count_below(value.units), ladder: self }
}

pub fn Ladder.rung_at(self, index: i128) -> Rung<D>? {
  claim if 0 <= index < @size() { result?.index == index } else { result is none }

  if 0 <= index < @size() { @at(index) } else { none }
}

pub fn Ladder.bottom(self) -> Rung<D> { @at(0) }

pub fn Ladder.top(self) -> Rung<D> { @at(@size() - 1) }

fn Ladder.at(self, index: i128) -> Rung<D> {
  require 0 <= index < @size()

  Rung { value: D.units(@grid.at(index)), index, ladder: self }
}

// Goes through some of a ladder's rungs from low to high, making each only when it's needed.
pub type Rungs<D: Decimal> { ladder: Ladder<D>, index: i128, end: i128 }
  claim @index >= 0

// The rungs in from..=to, which needn't be rungs themselves. Either bound can be left out.
pub fn Ladder.rungs(self, from: D? = none, to: D? = none) -> Rungs<D> {
  claim identical(result.source(), self)
  claim every units: Int {
    result.is_ahead(units) == (@is_rung(units) and is_within(units, from, to))
  }

  start = from?.units else Int.min_value()
  proof grid.rank_splits_at(@grid.value, start)
  proof grid.rank_splits_at(@grid.value, just_past(to))
  Rungs { ladder: self, index: @grid.count_below(start), end: @grid.count_below(just_past(to)) }
}

pub Rungs<D> is Iterator {
  fn next(edit self) -> Rung<D>? {
    // This shows a caller that its loop ends.
    claim @end == old @end and (result is none or old @index < @index <= @end)

    claim identical(@source(), (old self).source())
    claim if result is some(rung) {
      identical(rung.ladder, @source()) and (old self).is_ahead(rung.value.units)
    }

    // It gives the lowest rung that's ahead, and stops only when there are none.
    claim every units: Int {
      if (old self).is_ahead(units) { result is some(rung) and rung.value.units <= units }
    }

    claim every units: Int {
      @is_ahead(units) == ((old self).is_ahead(units) and result?.value.units != units)
    }

    proof grid.ranks_follow_values(@ladder.grid.value)
    if @index >= @end { return none }
    @index += 1
    @ladder.rung_at(@index - 1)
  }
}

// Stepping

// Returns none if the ladder ends first. A negative number of rungs goes the other way.
pub fn Rung.up(self, rungs: i128 = 1) -> Rung<D>? { @ladder.rung_at(try rungs.checked_add(@index)) }

pub fn Rung.down(self, rungs: i128 = 1) -> Rung<D>? {
  @ladder.rung_at(try @index.checked_sub(rungs))
}

// How many steps up this rung's ladder lead to the other's value, which is negative if that's
// lower. It can only fail if the other rung is from a different ladder.
pub fn Rung.distance_to(self, other: Rung<D>) -> i128 fails NotOnLadder {
  claim fails == not @ladder.is_rung(other.value.units)

  target = @ladder.rung(other.value) else fail NotOnLadder {}
  target.index - @index
}

// Snapping

pub fn Ladder.snap(self, value: D, direction: Direction) -> Snapped<D, D> fails SnapError {
  claim if succeeds { total(result) == value.units }

  rung = @rung_for(Target { numerator: value.units }, direction)
  Snapped { rung, remainder: narrow<D>(i128(value.units) - rung.value.units) }
}

pub fn Rung.plus(self, amount: D, direction: Direction) -> Snapped<D, D> fails SnapError {
  claim if succeeds { total(result) == @value.units + amount.units }

  @ladder.snap(narrow<D>(i128(@value.units) + amount.units), direction)
}

pub fn Rung.minus(self, amount: D, direction: Direction) -> Snapped<D, D> fails SnapError {
  claim if succeeds { total(result) == @value.units - amount.units }

  @ladder.snap(narrow<D>(i128(@value.units) - amount.units), direction)
}

// Snaps the exact product. The remainder has as many places as D and F have between them.
pub fn Rung.times<D: Decimal, F: Decimal>(
  self,
  factor: F,
  direction: Direction,
) -> Snapped<D, Exact> fails SnapError {
  @ladder.snap_product(@value.units, factor, direction)
}

// Snaps a number of another Decimal type, such as an average price, without rounding it to D first.
// The remainder has as many places as D and F have between them.
pub fn Ladder.snap_decimal<D: Decimal, F: Decimal>(
  self,
  value: F,
  direction: Direction,
) -> Snapped<D, Exact> fails SnapError {
  @snap_product(units_in_one<D>(), value, direction)
}

fn Ladder.snap_product<D: Decimal, F: Decimal>(
  self,
  units: Int,
  factor: F,
  direction: Direction,
) -> Snapped<D, Exact> fails SnapError {
  target = Target { numerator: i128(units) * factor.units, scale: units_in_one<F>() }
  rung = @rung_for(target, direction)
  Snapped { rung, remainder: exact.of(target.remainder(rung.value.units), D.places + F.places) }
}

// Decimal's own methods, such as checked_add, aren't found in a project that has yet to declare a
// Decimal, and the package couldn't be added to one if it used them.
fn narrow<D: Decimal>(units: i128) -> D fails SnapError {
  D.units(Int.of(units) else fail :overflow)
}

fn units_in_one<D: Decimal>() -> snapping.Scale { Int(10).pow(D.places) }

fn Ladder.rung_for(self, target: Target, direction: Direction) -> Rung<D> fails SnapError {
  // A ladder with no end should have rungs out there, so its top rung would be the wrong answer.
  if not target.is_in_range() { fail :overflow }

  index = snapping.snap(@grid.value, target, direction)
    else fail if direction is :floor { SnapError.no_rung_below } else { SnapError.no_rung_above }
  @rung_at(index) else panic("a snap chooses one of the ladder's rungs")
}

// Combining two ladders

// The ladder that has every rung of both. Long bands whose steps seldom line up can take a great
// deal of memory to merge: see Cost in README.md.
pub fn Ladder.merge(self, other: Ladder<D>) -> Ladder<D> {
  claim terminates
  claim every units: Int {
    result.is_rung(units) == (@is_rung(units) or other.is_rung(units))
  }

  Ladder<D>.of_grid(merging.merge(@grid.value, other.grid.value))
    else panic("a merge keeps every rung, and each ladder has one")
}

// The ladder of the rungs that are on both, or none if there aren't any. Rows with many steps can
// take a great deal of time and memory to intersect: see Cost in README.md.
pub fn Ladder.intersect(self, other: Ladder<D>) -> Ladder<D>? {
  claim terminates
  claim every units: Int {
    (result is some(common) and common.is_rung(units)) == (@is_rung(units) and other.is_rung(units))
  }

  Ladder<D>.of_grid(intersecting.intersect(@grid.value, other.grid.value))
}

// Tables

// Reads text that has a row on each line, from low to high. README.md has all the rules.
//     from 0.01 by 0.01  # This goes on until the next row starts.
//     from 1 to 5 by 0.1 0.4
//     from 5 to 100 decades 1 2 5
//     at 470 510
pub fn Ladder.from_table(text: Str) -> Ladder<D> fails TableError {
  // Whoever wrote a CR meant it to end a line, so no row can be hidden behind one.
  claim if succeeds {
    every at, byte in text.bytes { byte != '\r' or text.get(at + 1) == '\n' }
  }

  claim succeeds
    == (reading.read(text, D.places) returns sheet
      and sheet.rows.size > 0
      and every at in 0..sheet.rows.size { rows.is_sound(sheet.rows, at) })
  claim if succeeds {
    reading.read(text, D.places) returns sheet
      and every units: Int { result.is_rung(units) == rows.describes(sheet.rows, units) }
  }

  claim if fails error and reading.read(text, D.places) returns sheet {
    (error.cause is :no_rungs and sheet.rows.is_empty()) or any at, index in sheet.lines {
      error.line == index + 1 and building.is_fault(sheet.rows, at, error.cause)
    }
  }

  sheet = reading.read(text, D.places) catch fault {
    fail TableError { line: fault.line_index + 1, cause: fault.cause }
  }

  built = building.to_grid(sheet.rows) catch fault {
    index = sheet.lines.get(fault.row_index) else panic("a fault is in one of the rows")
    fail TableError { line: index + 1, cause: fault.cause }
  }

  Ladder<D>.of_grid(built) else fail TableError { line: 1, cause: :no_rungs }
}

// Writes text from which from_table gets the same rungs, in proportion to the ladder's memory.
pub fn Ladder.to_table(self) -> Text {
  writing.write(describing.to_rows(@grid.value), Format { places: D.places, shown: D.places })
}

// Writes the same rows as to_table, with 0 to 18 decimal places in each number. Nothing is rounded.
pub fn Ladder.to_table_with_places(self, places: Int) -> Text fails PlacesError {
  claim (fails :out_of_range) == not 0 <= places <= 18
  claim if 0 <= places <= 18 {
    format = Format { places: D.places, shown: places }
    succeeds == format.suits_all(describing.to_rows(@grid.value))
      and (fails or result == spelling.text_of(describing.to_rows(@grid.value), format))
  }

  shown = decimal.Places.of(places) else fail :out_of_range
  written = describing.to_rows(@grid.value)

  // A table whose numbers were rounded would describe other rungs, without saying so.
  needed = precision.places_needed(written, D.places)
  if shown < needed { fail :too_few(needed) }
  writing.write(written, Format { places: D.places, shown })
}

// Comparing two ladders

// The lowest value that's on just one of the two, or none if they have the same rungs.
pub fn Ladder.first_difference(self, other: Ladder<D>) -> D? {
  claim if result is some(found) { @is_rung(found.units) != other.is_rung(found.units) }
  claim every units: Int {
    if @is_rung(units) != other.is_rung(units) { result is some(found) and found.units <= units }
  }

  D.units(try compare.first_difference(@grid.value, other.grid.value))
}

// Printing

pub Rung<D> is Shown {
  fn text(self) -> Text { decimal.text(@value.units, D.places) }
}

pub BuildError is Shown {
  fn text(self) -> LogLine {
    match self {
      :no_rungs => "a ladder needs at least one rung"
      :step_not_positive(at) => "the band at index {at} needs a step that's more than 0"
      :backward_band(at) => "the band at index {at} ends below its start"
      :uneven_band(at) => "the band at index {at} doesn't end on one of its steps"
      :overlapping_band(at) => "the band at index {at} starts before the previous one ends"
      :start_not_positive => "a ladder of decades has to start above 0"
      :pattern_not_positive(at) => "the pattern's number at index {at} has to be more than 0"
      :too_many_places(at) => "a repeat of the number at index {at} has too many decimal places"
    }
  }
}

pub TableError is Shown {
  fn text(self) -> LogLine {
    match @cause {
      :no_rungs => "the table has no rungs, since there's no row on line {@line} or after it"
      :lone_cr => "line {@line} has a CR with no LF after it, but lines have to end in LF or CRLF"
      :not_a_row => "line {@line} isn't a band, a pattern or a list"
      :not_a_number => "line {@line} has something else where a number should be"
      :too_many_places => "a number on line {@line} has too many decimal places"
      :too_large => "a number on line {@line} is too large for the ladder's type"
      :out_of_order => "the row on line {@line} starts too low to follow the one before it"
      :step_not_positive => "each step on line {@line} has to be more than 0"
      :end_not_a_rung => "the band on line {@line} doesn't end on one of its rungs"
      :start_not_positive => "the pattern on line {@line} has to start above 0"
      :pattern_not_positive => "each number of the pattern on line {@line} has to be more than 0"
      :pattern_needs_more_places =>
        "a rung of the pattern on line {@line} has too many decimal places"
      :pattern_has_no_rung => "the pattern on line {@line} has no rung in its range"
    }
  }
}

pub PlacesError is Shown {
  fn text(self) -> LogLine {
    match self {
      :out_of_range => "a table can only be written with 0 to 18 decimal places"
      :too_few(needed) => "the table's numbers need {needed} or more decimal places"
    }
  }
}

pub SnapError is Shown {
  fn text(self) -> LogLine {
    match self {
      :no_rung_below => "the number is below the bottom rung"
      :no_rung_above => "the number is above the top rung"
      :overflow => "the number or its remainder is too large for the ladder's type"
    }
  }
}

pub NotOnLadder is Shown {
  fn text(self) -> LogLine { "the other value isn't on this ladder" }
}

// Terms for the claims, which count in D's smallest units

pub spec fn Ladder.is_rung(self, units: Int) -> Bool { @grid.is_rung(units) }

// How many rungs are below a number.
pub spec fn Ladder.rank(self, units: Int) -> Int { @grid.rank(units) }

pub spec fn Rungs.source(self) -> Ladder<D> { @ladder }

// Whether a number is a rung that the iterator has yet to give.
pub spec fn Rungs.is_ahead(self, units: Int) -> Bool {
  @ladder.is_rung(units) and @index <= @ladder.rank(units) < @end
}

pub spec fn total<D: Decimal>(snapped: Snapped<D, D>) -> Int {
  snapped.rung.value.units + snapped.remainder.units
}

pub spec fn Band.is_rung(self, units: Int) -> Bool {
  @step.units > 0 and is_within(units, @from, @to) and (units - @from.units) % @step.units == 0
}

pub spec fn is_within<D: Decimal>(units: Int, from: D?, to: D?) -> Bool {
  not (from is some(first) and units < first.units)
    and not (to is some(last) and units > last.units)
}

// Whether a number differs from one of the pattern's by a power of ten.
pub spec fn is_repeat<D: Decimal>(units: Int, pattern: [D]) -> Bool {
  any number in pattern {
    decades.significant(number.units) == decades.significant(units)
  }
}

// Whether a band's ends are its own rungs, and it starts no lower than the previous band ends.
pub spec fn is_sound<D: Decimal>(bands: [Band<D>], at: Int) -> Bool {
  bands.get(at) is some(band)
    and band.is_rung((band.to else band.from).units)
    and (at == 0 or (bands[at - 1].to is some(to) and to.units <= band.from.units))
}

// Whether what an error says about these bands is true.
pub spec fn is_band_fault<D: Decimal>(error: BuildError, bands: [Band<D>]) -> Bool {
  match error {
    :no_rungs => bands.is_empty()
    :step_not_positive(at) => bands.get(at) is some(band) and band.step.units <= 0
    :backward_band(at) =>
      bands.get(at) is some(band) and band.to is some(to) and to.units < band.from.units
    :uneven_band(at) =>
      bands.get(at) is some(band) and band.to is some(to) and not band.is_rung(to.units)
    :overlapping_band(at) => bands.get(at) is some(band)
      and at > 0
      and not (bands[at - 1].to is some(to) and to.units <= band.from.units)
    :start_not_positive | :pattern_not_positive(_) | :too_many_places(_) => false
  }
}

// Whether what an error says about this pattern and its range is true.
pub spec fn is_pattern_fault<D: Decimal>(error: BuildError, pattern: [D], from: D, to: D?) -> Bool {
  match error {
    :no_rungs => every value: D {
      not (is_within(value.units, from, to) and is_repeat(value.units, pattern))
    }
    :start_not_positive => from.units <= 0
    :pattern_not_positive(at) => pattern.get(at) is some(number) and number.units <= 0
    :too_many_places(at) => pattern.get(at) is some(number) and needs_more_places(number, from, to)
    :step_not_positive(_) | :backward_band(_) | :uneven_band(_) | :overlapping_band(_) => false
  }
}

// Whether one of a number's repeats in the range falls between two of D's units.
pub spec fn needs_more_places<D: Decimal>(number: D, from: D, to: D?) -> Bool {
  decades.has_fraction(
    decades.significant(number.units),
    from.units,
    to?.units else Int.max_value(),
  )
}

internal spec fn Ladder.as_grid(self) -> Grid { @grid.value }
