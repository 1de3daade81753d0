import ./writing

test "any row reads back as it was written, with any places" (row: Row, places: Places) {
  text = writing.write([row], Format { places, shown: places })
  expect read_row(try text.strip_suffix("\n"), places) == row
}

type Zeros = Int where 0 <= it <= 25

test "a number is read exactly, or refused for the right cause" (
  digits: Int,
  written_places: Places,
  leading: Zeros,
  trailing: Zeros,
  places: Places,
) {
  sign = if digits < 0 { "-" } else { "" }
  plain = decimal.text(i128(digits).abs(), written_places)
  point = if written_places == 0 and trailing > 0 { "." } else { "" }
  word = "{sign}{"0".repeat(leading)}{plain}{point}{"0".repeat(trailing)}"

  (scaled, divisor) = (i128(digits) * Int(10).pow(places), Int(10).pow(written_places))
  if scaled % divisor != 0 {
    expect read_number(word, places) fails :too_many_places
  } else if Int.of(scaled / divisor) is some(units) {
    expect read_number(word, places) == units
  } else {
    expect read_number(word, places) fails :too_large
  }
}

table Blank | spelled: Str {
  space     | " "
  tab       | "\t"
  several   | " \t  "
}

data Layout { blank: Blank, is_padded: Bool, comment: Text?, has_cr: Bool }

test "blanks, comments and line ends change no row, and every line counts" (
  lines: List<(Row?, Layout)>,
) {
  var text = "", expected = List<Row>(), indexes = List<Size>()
  for index, (row, layout) in lines {
    padding = if layout.is_padded { layout.blank.spelled } else { "" }
    text.add(padding)
    if row is some(present) {
      line = writing.write([present], Format { places: 2, shown: 2 })
      text.add(line.trim().replace(" ", layout.blank.spelled) + padding)
      expected.push(present)
      indexes.push(index)
    }

    if layout.comment is some(comment) {
      text.add("#" + comment.replace("\n", "").replace("\r", ""))
    }

    text.add(if layout.has_cr { "\r\n" } else { "\n" })
  }

  expect read(text, 2) == Sheet { rows: expected, lines: indexes }
}
