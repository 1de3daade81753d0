// Says how a table's rows are spelled as text. Apart from Format, these are all terms for claims:
// writing.stet is proved to give this spelling, and reading.stet to get the rows back from it.

import decimal { Places }
import ./rows { Row, Span }

// Numbers count in units of 10^-places, and are written with `shown` places.
pub data Format { places: Places, shown: Places }

pub spec fn text_of(written: [Row], format: Format) -> [u8] {
  written.flat_map(row => line_of(row, format) + "\n")
}

pub spec fn line_of(row: Row, format: Format) -> [u8] { words_of(row, format).join(" ") }

pub spec fn words_of(row: Row, format: Format) -> [[u8]] {
  match row {
    :band(span, steps) => span_words(span, format) + labeled("by", steps, format)
    :pattern(span, pattern) => span_words(span, format) + labeled("decades", pattern, format)
    :list(values) => labeled("at", values, format)
  }
}

pub spec fn span_words(span: Span, format: Format) -> [[u8]] {
  labeled("from", [span.from], format)
    + if span.to is some(to) { labeled("to", [to], format) } else { [] }
}

pub spec fn labeled(label: [u8], numbers: [Int], format: Format) -> [[u8]] {
  [label] + numerals(numbers, format)
}

pub spec fn numerals(numbers: [Int], format: Format) -> [[u8]] {
  numbers.map(number => numeral(number, format))
}

pub spec fn numeral(units: Int, format: Format) -> [u8] {
  count = units * pow10(format.shown - format.places) / pow10(format.places - format.shown)
  fixed_point_text(count, format.shown)
}

// Whether it's for a type with these places, and shows no more than those.
pub spec fn Format.is_within(self, places: Int) -> Bool { @places == places and @shown <= places }

// Whether any digits that aren't shown are zeros.
pub spec fn Format.keeps(self, units: Int) -> Bool { units % pow10(@places - @shown) == 0 }

pub spec fn Format.keeps_all(self, numbers: [Int]) -> Bool {
  every number in numbers { @keeps(number) }
}

pub spec fn Format.suits(self, row: Row) -> Bool {
  match row {
    :band(span, numbers) | :pattern(span, numbers) =>
      @keeps(span.from) and @keeps(span.to else span.from) and @keeps_all(numbers)
    :list(values) => @keeps_all(values)
  }
}

pub spec fn Format.suits_all(self, written: [Row]) -> Bool {
  every row in written { @suits(row) }
}
