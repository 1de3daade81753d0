// Writes a table's rows as text.

import decimal
import ./rows { Row, Span }
import ./spelling { Format, labeled, line_of, numeral, span_words, text_of }

pub fn write(written: [Row], format: Format) -> Text {
  proved require format.suits_all(written)
  claim result == text_of(written, format)

  var text = ""
  for row in written { write_row(edit text, row, format) }
  text
}

fn write_row(edit text: Text, row: Row, format: Format) {
  claim text == old text + line_of(row, format) + "\n"

  match row {
    :band(span, steps) => {
      write_span(edit text, span, format)
      write_numbers(edit text, " by", steps, format)
    }
    :pattern(span, pattern) => {
      write_span(edit text, span, format)
      write_numbers(edit text, " decades", pattern, format)
    }
    :list(values) => write_numbers(edit text, "at", values, format)
  }

  text.push('\n')
}

fn write_span(edit text: Text, span: Span, format: Format) {
  claim text == old text + span_words(span, format).join(" ")

  write_numbers(edit text, "from", [span.from], format)
  if span.to is some(to) { write_numbers(edit text, " to", [to], format) }
}

fn write_numbers(edit text: Text, label: Str, numbers: [Int], format: Format) {
  claim text == old text + labeled(label, numbers, format).join(" ")

  text.add(label)
  for at, number in numbers {
    invariant text == old text + labeled(label, numbers[..at], format).join(" ")

    prove labeled(label, numbers[..at + 1], format)
      == labeled(label, numbers[..at], format) + [numeral(number, format)]
    text.add(" {number_text(number, format)}")
  }
}

fn number_text(units: Int, format: Format) -> Text {
  claim result == numeral(units, format)

  Format { places, shown } = format
  if shown <= places {
    count = units / Int(10).pow(places - shown)
    prove count == units * pow10(shown - places) / pow10(places - shown)
    return decimal.text(count, shown)
  }

  proof zeros_fill_out(units, places, shown - places)
  var text = decimal.text(units, places)
  if places == 0 { text.push('.') }
  text + "0".repeat(shown - places)
}

proof fn zeros_fill_out(units: Int, places: Int, zeros: Int) {
  require places >= 0, zeros > 0
  decreases zeros
  claim fixed_point_text(units * pow10(zeros), places + zeros)
    == fixed_point_text(units, places)
      + (if places == 0 { ['.'] } else { [] })
      + repeated_byte('0', zeros)

  if zeros > 1 { zeros_fill_out(units, places, zeros - 1) }
  a_zero_fills_out(units * pow10(zeros - 1), places + zeros - 1)
}

proof fn a_zero_fills_out(units: Int, places: Int) {
  require places >= 0
  claim fixed_point_text(units * 10, places + 1)
    == fixed_point_text(units, places) + if places == 0 { ".0" } else { "0" }

  spec magnitude = max(units, -units)
  spec fraction = magnitude % pow10(places)
  division_is_unique(magnitude * 10, pow10(places + 1), magnitude / pow10(places), fraction * 10)
}
