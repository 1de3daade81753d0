test "any row reads back as it was written, with any places" (row: Row, places: Places) {
  var text = ""
  write_row(edit text, row, places)
  expect read_row(try text.strip_suffix("\n"), places) == row
}
