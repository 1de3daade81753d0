// Reads a table's text into rows. Whether those make a ladder is left to building.stet.

import decimal { Places }
import ./causes { Cause }
import ./rows { Numbers, Row, Span }
import ./spelling { Format, labeled, line_of, numeral, numerals, text_of, words_of }

// `lines` has the index of each row's line.
pub data Sheet { rows: List<Row>, lines: List<Size> } where rows.size == lines.size

pub data LineFault { line_index: Size, cause: Cause }

pub fn read(text: Str, places: Places) -> Sheet fails LineFault {
  claim every written: List<Row>, format: Format {
    if format.is_within(places) and format.suits_all(written) and text == text_of(written, format) {
      succeeds and result.rows == written
    }
  }

  contents = text.lines()
  prove every written: List<Row>, format: Format {
    if text == text_of(written, format) {
      not text.bytes.has('\r') and contents == written.map(row => line_of(row, format))
    }
  } by {
    lines_come_apart(written, format)
  }

  // If lines end in CR alone, a comment would swallow all the rows after it.
  if find_lone_cr(text) is some(at) {
    fail LineFault { line_index: text.bytes[..at].count(byte => byte == '\n'), cause: :lone_cr }
  }

  var found = List<Row>(), lines = List<Size>()
  for at, content in contents {
    invariant every written: List<Row>, format: Format {
      if format.is_within(places)
          and format.suits_all(written)
          and text == text_of(written, format) {
        found == written[..at]
      }
    }

    row = read_row(content, places) catch cause { fail LineFault { line_index: at, cause } }
    found.push(row else continue)
    lines.push(at)
  }

  Sheet { rows: found, lines }
}

// The position of the first CR that has no LF directly after it.
fn find_lone_cr(text: Str) -> Size? {
  for at, byte in text.bytes {
    if byte == '\r' and text.get(at + 1) != '\n' { return at }
  }

  none
}

// Returns none for a line that's blank, or has only a comment.
fn read_row(line: Str, places: Places) -> Row? fails Cause {
  claim every row: Row, format: Format {
    if format.is_within(places) and format.suits(row) and line == line_of(row, format) {
      succeeds and result == row
    }
  }

  spaced = line.cut('#').0.replace("\t", " ")
  words = spaced.split(' ').filter(word => not word.is_empty())
  prove every row: Row, format: Format {
    if line == line_of(row, format) { words == words_of(row, format) }
  } by {
    words_are_plain(row, format)
    words_come_apart(words_of(row, format))
  }

  if words.is_empty() { none } else { read_words(words, places) }
}

fn read_words(words: [Str], places: Places) -> Row fails Cause {
  claim every row: Row, format: Format {
    if format.is_within(places) and format.suits(row) and words == words_of(row, format) {
      succeeds and result == row
    }
  }

  match words {
    ["at", ..] => :list(read_numbers(words[1..], places))
    ["from", from, "to", to, ..] => {
      span = Span { from: read_number(from, places), to: read_number(to, places) }
      read_repeating(span, words[4..], places)
    }
    ["from", from, ..] =>
      read_repeating(Span { from: read_number(from, places) }, words[2..], places)
    else => fail :not_a_row
  }
}

// Reads what comes after a row's span.
fn read_repeating(span: Span, words: [Str], places: Places) -> Row fails Cause {
  claim every numbers: Numbers, format: Format {
    if format.is_within(places)
        and format.keeps_all(numbers)
        and words == labeled("by", numbers, format) {
      succeeds and result == :band(span, numbers)
    }
  }

  claim every numbers: Numbers, format: Format {
    if format.is_within(places)
        and format.keeps_all(numbers)
        and words == labeled("decades", numbers, format) {
      succeeds and result == :pattern(span, numbers)
    }
  }

  match words {
    ["by", ..] => :band(span, read_numbers(words[1..], places))
    ["decades", ..] => :pattern(span, read_numbers(words[1..], places))
    else => fail :not_a_row
  }
}

fn read_numbers(words: [Str], places: Places) -> Numbers fails Cause {
  claim every numbers: Numbers, format: Format {
    if format.is_within(places)
        and format.keeps_all(numbers)
        and words == numerals(numbers, format) {
      succeeds and result == numbers
    }
  }

  if words.is_empty() { fail :not_a_row }
  words.map(word => read_number(word, places))
}

fn read_number(word: Str, places: Places) -> Int fails Cause {
  claim every units: Int, format: Format {
    if format.is_within(places) and format.keeps(units) and word == numeral(units, format) {
      succeeds and result == units
    }
  }

  prove every units: Int, format: Format {
    if format.is_within(places) and format.keeps(units) and word == numeral(units, format) {
      decimal.read(word, places) == units
    }
  } by {
    more_places_read_it(word, units / pow10(places - format.shown), format.shown, places)
  }

  // decimal.read would also take +1, .5, 1. and 1e3.
  (whole, after_point) = word.trim_prefix("-").cut('.')
  fraction = after_point else "0"
  if not is_digits(whole) or not is_digits(fraction) { fail :not_a_number }

  extra = fraction.bytes[min(places, fraction.size)..]
  if extra.any(digit => digit != '0') { fail :too_many_places }
  decimal.read(word, places) else fail :too_large
}

fn is_digits(text: Str) -> Bool {
  not text.is_empty() and text.bytes.all(byte => byte.is_digit())
}

// Why a table that was written reads back

proof fn more_places_read_it(word: Str, count: Int, fewer: Places, more: Places) {
  require decimal.read(word, fewer) == count, fewer <= more
  require Int.min_value() <= count * pow10(more - fewer) <= Int.max_value()
  decreases more - fewer
  claim decimal.read(word, more) == count * pow10(more - fewer)

  if fewer < more {
    prove decimal.read(word, fewer + 1) == count * 10
    more_places_read_it(word, count * 10, fewer + 1, more)
  }
}

// Whether a word has nothing that would end it, or its line. All of those come before $ in ASCII.
spec fn is_plain(word: [u8]) -> Bool {
  word.size > 0 and every byte in word { '$' <= byte <= 'z' }
}

proof fn words_are_plain(row: Row, format: Format) {
  claim words_of(row, format).size > 0 and every word in words_of(row, format) { is_plain(word) }
  claim every byte in line_of(row, format) { byte == ' ' or '$' <= byte <= 'z' }
}

proof fn words_come_apart(words: [[u8]]) {
  require words.size > 0, every word in words { is_plain(word) }
  decreases words.size
  claim words.join(" ").parts(' ') == words

  if words.size > 1 {
    words_come_apart(words[1..])
    parts_join(words[0], ' ', words[1..].join(" "))
  }
}

proof fn lines_come_apart(written: [Row], format: Format) {
  decreases written.size
  claim text_of(written, format).line_list() == written.map(row => line_of(row, format))
  claim every byte in text_of(written, format) { byte <= 'z' and byte != '\r' }

  if written.size > 0 {
    words_are_plain(written[0], format)
    lines_come_apart(written[1..], format)
  }
}
