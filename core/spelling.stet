// How a table's rows are spelled as text.

import decimal { Places }
import ./rows { Cause, Numbers, Row, Span }

const blanks = ascii_set(" \t")

// Returns none for a line that's blank, or has only a comment.
pub fn read_row(line: Str, places: Places) -> Row? fails Cause {
  words = line.cut('#').0.split_in(blanks).filter(word => not word.is_empty())
  match words {
    [] => none
    ["at", ..] => Row.list(read_numbers(words[1..], places))
    ["from", from, "to", to, ..] => {
      span = Span { from: read_number(from, places), to: read_number(to, places) }
      read_repeating(span, words[4..], places)
    }
    ["from", from, ..] =>
      read_repeating(Span { from: read_number(from, places) }, words[2..], places)
    else => fail :not_a_row
  }
}

// Reads what comes after a row's span.
fn read_repeating(span: Span, words: [Str], places: Places) -> Row fails Cause {
  match words {
    ["by", ..] => :band(span, read_numbers(words[1..], places))
    ["decades", ..] => :pattern(span, read_numbers(words[1..], places))
    else => fail :not_a_row
  }
}

fn read_numbers(words: [Str], places: Places) -> Numbers fails Cause {
  if words.is_empty() { fail :not_a_row }
  words.map(word => read_number(word, places))
}

fn read_number(word: Str, places: Places) -> Int fails Cause {
  // decimal.read would also take +1, .5, 1. and 1e3.
  (whole, after_point) = word.trim_prefix("-").cut('.')
  fraction = after_point else "0"
  if not is_digits(whole) or not is_digits(fraction) { fail :not_a_number }

  extra = fraction.bytes[min(places, fraction.size)..]
  if extra.any(digit => digit != '0') { fail :too_many_places }
  decimal.read(word, places) else fail :too_large
}

fn is_digits(text: Str) -> Bool {
  not text.is_empty() and text.bytes.all(byte => byte.is_digit())
}

pub fn write_row(edit text: Text, row: Row, places: Places) {
  match row {
    :band(span, steps) => {
      write_span(edit text, span, places)
      write_numbers(edit text, " by", steps, places)
    }
    :pattern(span, pattern) => {
      write_span(edit text, span, places)
      write_numbers(edit text, " decades", pattern, places)
    }
    :list(values) => write_numbers(edit text, "at", values, places)
  }

  text.push('\n')
}

fn write_span(edit text: Text, span: Span, places: Places) {
  write_numbers(edit text, "from", [span.from], places)
  if span.to is some(to) { write_numbers(edit text, " to", [to], places) }
}

fn write_numbers(edit text: Text, label: Str, numbers: [Int], places: Places) {
  text.add(label)
  for number in numbers { text.add(" {decimal.text(number, places)}") }
}
