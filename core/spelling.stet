// How a table's rows are spelled as text.

import decimal { Places }
import ./grid { Grid }
import ./rows { Cause, Fault, Numbers, Row, Span }

// `lines` has the index of each row's line.
pub data Sheet { rows: List<Row>, lines: List<Size> } where rows.size == lines.size

// Numbers count in units of 10^-places, and are written with `shown` places.
pub data Format { places: Places, shown: Places }

// A fault's position is the index of its line.
pub fn read(text: Str, places: Places) -> Sheet fails Fault {
  claim every written: List<Row>, format: Format {
    if format.is_within(places) and format.suits_all(written) and text == text_of(written, format) {
      succeeds and result.rows == written
    }
  }

  contents = text.lines()
  prove every written: List<Row>, format: Format {
    if text == text_of(written, format) {
      not text.bytes.has('\r') and contents == written.map(row => line_of(row, format))
    }
  } by {
    lines_come_apart(written, format)
  }

  // If lines end in CR alone, a comment would swallow all the rows after it.
  if find_lone_cr(text) is some(at) {
    fail Fault { at: text.bytes[..at].count(byte => byte == '\n'), cause: :lone_cr }
  }

  var found = List<Row>(), lines = List<Size>()
  for at, content in contents {
    invariant every written: List<Row>, format: Format {
      if format.is_within(places)
          and format.suits_all(written)
          and text == text_of(written, format) {
        found == written[..at]
      }
    }

    row = read_row(content, places) catch cause { fail Fault { at, cause } }
    found.push(row else continue)
    lines.push(at)
  }

  Sheet { rows: found, lines }
}

// The position of the first CR that has no LF directly after it.
fn find_lone_cr(text: Str) -> Size? {
  for at, byte in text.bytes {
    if byte == '\r' and text.get(at + 1) != '\n' { return at }
  }

  none
}

// Returns none for a line that's blank, or has only a comment.
fn read_row(line: Str, places: Places) -> Row? fails Cause {
  claim every row: Row, format: Format {
    if format.is_within(places) and format.suits(row) and line == line_of(row, format) {
      succeeds and result == row
    }
  }

  spaced = line.cut('#').0.replace("\t", " ")
  words = spaced.split(' ').filter(word => not word.is_empty())
  prove every row: Row, format: Format {
    if line == line_of(row, format) { words == words_of(row, format) }
  } by {
    words_are_plain(row, format)
    words_come_apart(words_of(row, format))
  }

  if words.is_empty() { none } else { read_words(words, places) }
}

fn read_words(words: [Str], places: Places) -> Row fails Cause {
  claim every row: Row, format: Format {
    if format.is_within(places) and format.suits(row) and words == words_of(row, format) {
      succeeds and result == row
    }
  }

  match words {
    ["at", ..] => :list(read_numbers(words[1..], places))
    ["from", from, "to", to, ..] => {
      span = Span { from: read_number(from, places), to: read_number(to, places) }
      read_repeating(span, words[4..], places)
    }
    ["from", from, ..] =>
      read_repeating(Span { from: read_number(from, places) }, words[2..], places)
    else => fail :not_a_row
  }
}

// Reads what comes after a row's span.
fn read_repeating(span: Span, words: [Str], places: Places) -> Row fails Cause {
  claim every numbers: Numbers, format: Format {
    if format.is_within(places)
        and format.keeps_all(numbers)
        and words == labeled("by", numbers, format) {
      succeeds and result == :band(span, numbers)
    }
  }

  claim every numbers: Numbers, format: Format {
    if format.is_within(places)
        and format.keeps_all(numbers)
        and words == labeled("decades", numbers, format) {
      succeeds and result == :pattern(span, numbers)
    }
  }

  match words {
    ["by", ..] => :band(span, read_numbers(words[1..], places))
    ["decades", ..] => :pattern(span, read_numbers(words[1..], places))
    else => fail :not_a_row
  }
}

fn read_numbers(words: [Str], places: Places) -> Numbers fails Cause {
  claim every numbers: Numbers, format: Format {
    if format.is_within(places)
        and format.keeps_all(numbers)
        and words == numerals(numbers, format) {
      succeeds and result == numbers
    }
  }

  if words.is_empty() { fail :not_a_row }
  words.map(word => read_number(word, places))
}

fn read_number(word: Str, places: Places) -> Int fails Cause {
  claim every units: Int, format: Format {
    if format.is_within(places) and format.keeps(units) and word == numeral(units, format) {
      succeeds and result == units
    }
  }

  prove every units: Int, format: Format {
    if format.is_within(places) and format.keeps(units) and word == numeral(units, format) {
      decimal.read(word, places) == units
    }
  } by {
    more_places_read_it(word, units / pow10(places - format.shown), format.shown, places)
  }

  // decimal.read would also take +1, .5, 1. and 1e3.
  (whole, after_point) = word.trim_prefix("-").cut('.')
  fraction = after_point else "0"
  if not is_digits(whole) or not is_digits(fraction) { fail :not_a_number }

  extra = fraction.bytes[min(places, fraction.size)..]
  if extra.any(digit => digit != '0') { fail :too_many_places }
  decimal.read(word, places) else fail :too_large
}

fn is_digits(text: Str) -> Bool {
  not text.is_empty() and text.bytes.all(byte => byte.is_digit())
}

// The fewest places that show each of the rows' numbers exactly.
pub fn places_needed(written: [Row], places: Places) -> Places {
  claim result <= places
  claim every shown: Places {
    (shown >= result) == Format { places, shown }.suits_all(written)
  }

  var needed: Places = 0
  for row in written { needed = max(needed, places_for_row(row, places)) }

  needed
}

fn places_for_row(row: Row, places: Places) -> Places {
  claim result <= places
  claim every shown: Places { (shown >= result) == Format { places, shown }.suits(row) }

  numbers = row.numbers()
  var needed: Places = 0
  for at, number in numbers {
    invariant every shown: Places {
      (shown >= needed) == Format { places, shown }.keeps_all(numbers[..at])
    }

    needed = max(needed, places_for(number, places))
  }

  needed
}

fn places_for(units: Int, places: Places) -> Places {
  claim result <= places
  claim every shown: Places { (shown >= result) == Format { places, shown }.keeps(units) }

  var needed = places, rest = units
  while needed > 0 and rest % 10 == 0 {
    invariant needed <= places and units == rest * pow10(places - needed)

    needed -= 1
    rest /= 10
  }

  prove every shown: Places { (shown >= needed) == Format { places, shown }.keeps(units) } by {
    zeros_are_counted(rest, places - needed, places - shown)
  }

  needed
}

pub fn write(written: [Row], format: Format) -> Text {
  proved require format.suits_all(written)
  claim result == text_of(written, format)

  var text = ""
  for row in written { write_row(edit text, row, format) }
  text
}

fn write_row(edit text: Text, row: Row, format: Format) {
  claim text == old text + line_of(row, format) + "\n"

  match row {
    :band(span, steps) => {
      write_span(edit text, span, format)
      write_numbers(edit text, " by", steps, format)
    }
    :pattern(span, pattern) => {
      write_span(edit text, span, format)
      write_numbers(edit text, " decades", pattern, format)
    }
    :list(values) => write_numbers(edit text, "at", values, format)
  }

  text.push('\n')
}

fn write_span(edit text: Text, span: Span, format: Format) {
  claim text == old text + span_words(span, format).join(" ")

  write_numbers(edit text, "from", [span.from], format)
  if span.to is some(to) { write_numbers(edit text, " to", [to], format) }
}

fn write_numbers(edit text: Text, label: Str, numbers: [Int], format: Format) {
  claim text == old text + labeled(label, numbers, format).join(" ")

  text.add(label)
  for at, number in numbers {
    invariant text == old text + labeled(label, numbers[..at], format).join(" ")

    prove labeled(label, numbers[..at + 1], format)
      == labeled(label, numbers[..at], format) + [numeral(number, format)]
    text.add(" {format.text(number)}")
  }
}

fn Format.text(self, units: Int) -> Text {
  claim result == numeral(units, self)

  if @shown <= @places {
    count = units / Int(10).pow(@places - @shown)
    prove count == units * pow10(@shown - @places) / pow10(@places - @shown)
    return decimal.text(count, @shown)
  }

  proof zeros_fill_out(units, @places, @shown - @places)
  var text = decimal.text(units, @places)
  if @places == 0 { text.push('.') }
  text + "0".repeat(@shown - @places)
}

// Terms for the claims

pub spec fn text_of(written: [Row], format: Format) -> [u8] {
  written.flat_map(row => line_of(row, format) + "\n")
}

pub spec fn line_of(row: Row, format: Format) -> [u8] { words_of(row, format).join(" ") }

pub spec fn words_of(row: Row, format: Format) -> [[u8]] {
  match row {
    :band(span, steps) => span_words(span, format) + labeled("by", steps, format)
    :pattern(span, pattern) => span_words(span, format) + labeled("decades", pattern, format)
    :list(values) => labeled("at", values, format)
  }
}

pub spec fn span_words(span: Span, format: Format) -> [[u8]] {
  labeled("from", [span.from], format)
    + if span.to is some(to) { labeled("to", [to], format) } else { [] }
}

pub spec fn labeled(label: [u8], numbers: [Int], format: Format) -> [[u8]] {
  [label] + numerals(numbers, format)
}

pub spec fn numerals(numbers: [Int], format: Format) -> [[u8]] {
  numbers.map(number => numeral(number, format))
}

pub spec fn numeral(units: Int, format: Format) -> [u8] {
  count = units * pow10(format.shown - format.places) / pow10(format.places - format.shown)
  fixed_point_text(count, format.shown)
}

// Whether it's for a type with these places, and shows no more than those.
pub spec fn Format.is_within(self, places: Int) -> Bool { @places == places and @shown <= places }

// Whether any digits that aren't shown are zeros.
pub spec fn Format.keeps(self, units: Int) -> Bool { units % pow10(@places - @shown) == 0 }

pub spec fn Format.keeps_all(self, numbers: [Int]) -> Bool {
  every number in numbers { @keeps(number) }
}

pub spec fn Format.suits(self, row: Row) -> Bool {
  match row {
    :band(span, numbers) | :pattern(span, numbers) =>
      @keeps(span.from) and @keeps(span.to else span.from) and @keeps_all(numbers)
    :list(values) => @keeps_all(values)
  }
}

pub spec fn Format.suits_all(self, written: [Row]) -> Bool {
  every row in written { @suits(row) }
}

pub spec fn Format.keeps_rungs(self, rungs: Grid) -> Bool {
  every value: Int {
    if rungs.is_rung(value) { @keeps(value) }
  }
}

// A grid's table needs at least the places that its rungs do, and a trim grid's needs no more.
pub proof fn places_go_by_rungs(rungs: Grid, format: Format) {
  spec written = rows.of_grid(rungs)
  claim if format.suits_all(written) { format.keeps_rungs(rungs) }
  claim if rungs.is_trim() and format.keeps_rungs(rungs) { format.suits_all(written) }

  prove every row in written {
    if row.is_measured_on(rungs) and format.keeps_rungs(rungs) { format.suits(row) }
  } by {
    measures_are_kept(row, rungs, format)
  }

  prove every at in 0..written.size {
    every value: Int {
      if format.suits(written[at]) and written[at].has(rows.next_start(written, at), value) {
        format.keeps(value)
      }
    }
  } by {
    a_row_keeps_its_rungs(written[at], rows.next_start(written, at), format)
  }
}

proof fn measures_are_kept(row: Row, rungs: Grid, format: Format) {
  claim if row.is_measured_on(rungs) and format.keeps_rungs(rungs) { format.suits(row) }
}

proof fn a_row_keeps_its_rungs(row: Row, next: Int?, format: Format) {
  require row is not :pattern(_, _)
  claim every value: Int {
    if format.suits(row) and row.has(next, value) { format.keeps(value) }
  }

  if row is :band(span, steps) and format.keeps_all(steps) {
    prove every taken in 0..=steps.size { format.keeps(steps[..taken].sum()) }
  }
}

proof fn zeros_are_counted(rest: Int, zeros: Int, cut: Int) {
  require zeros >= 0, cut <= zeros or rest % 10 != 0
  claim (rest * pow10(zeros) % pow10(cut) == 0) == (cut <= zeros)

  if 0 <= cut <= zeros { pow10_of_sum(zeros - cut, cut) }
  if cut > zeros { pow10_of_sum(cut - zeros, zeros) }
}

proof fn zeros_fill_out(units: Int, places: Int, zeros: Int) {
  require places >= 0, zeros > 0
  decreases zeros
  claim fixed_point_text(units * pow10(zeros), places + zeros)
    == fixed_point_text(units, places)
      + (if places == 0 { ['.'] } else { [] })
      + repeated_byte('0', zeros)

  if zeros > 1 { zeros_fill_out(units, places, zeros - 1) }
  a_zero_fills_out(units * pow10(zeros - 1), places + zeros - 1)
}

proof fn a_zero_fills_out(units: Int, places: Int) {
  require places >= 0
  claim fixed_point_text(units * 10, places + 1)
    == fixed_point_text(units, places) + if places == 0 { ".0" } else { "0" }

  spec magnitude = max(units, -units)
  spec fraction = magnitude % pow10(places)
  division_is_unique(magnitude * 10, pow10(places + 1), magnitude / pow10(places), fraction * 10)
}

proof fn more_places_read_it(word: Str, count: Int, fewer: Places, more: Places) {
  require decimal.read(word, fewer) == count, fewer <= more
  require Int.min_value() <= count * pow10(more - fewer) <= Int.max_value()
  decreases more - fewer
  claim decimal.read(word, more) == count * pow10(more - fewer)

  if fewer < more {
    prove decimal.read(word, fewer + 1) == count * 10
    more_places_read_it(word, count * 10, fewer + 1, more)
  }
}

// Whether a word has nothing that would end it, or its line. All of those come before $ in ASCII.
spec fn is_plain(word: [u8]) -> Bool {
  word.size > 0 and every byte in word { '$' <= byte <= 'z' }
}

proof fn words_are_plain(row: Row, format: Format) {
  claim words_of(row, format).size > 0 and every word in words_of(row, format) { is_plain(word) }
  claim every byte in line_of(row, format) { byte == ' ' or '$' <= byte <= 'z' }
}

proof fn words_come_apart(words: [[u8]]) {
  require words.size > 0, every word in words { is_plain(word) }
  decreases words.size
  claim words.join(" ").parts(' ') == words

  if words.size > 1 {
    words_come_apart(words[1..])
    parts_join(words[0], ' ', words[1..].join(" "))
  }
}

proof fn lines_come_apart(written: [Row], format: Format) {
  decreases written.size
  claim text_of(written, format).line_list() == written.map(row => line_of(row, format))
  claim every byte in text_of(written, format) { byte <= 'z' and byte != '\r' }

  if written.size > 0 {
    words_are_plain(written[0], format)
    lines_come_apart(written[1..], format)
  }
}
