import ./helpers { prices }

fn complaint(text: Str) -> Text? {
  _ = prices(text) catch error { return "{error}" }
  none
}

fn about_line_ends(line: Int) -> Text {
  "line {line} has a CR with no LF after it, but lines have to end in LF or CRLF"
}

test "a table whose lines end in CR alone is refused, and doesn't lose rows" {
  text = "from 0.01 by 0.01{each(" # pennies", "")}\rfrom 3 by 0.05\r"
  expect complaint(text) == about_line_ends(1)

  ticks = prices(text.replace("\r", "\r\n"))
  expect ticks.has(3.05) and not ticks.has(3.01)
}

expect complaint("at 1\n# old\rat 2\nat 3") == about_line_ends(2)
expect complaint("at 1 # one\r") == about_line_ends(1)

table Scrap | spelled: Str {
  row       | "at 1"
  word      | "x"
  space     | " "
  comment   | "#"
  mark      | "\u{feff}"
  lf        | "\n"
  crlf      | "\r\n"
  cr        | "\r"
}

test "the first lone CR is reported, wherever it is and whatever else is wrong" (
  scraps: List<Scrap>,
) {
  text = scraps.map(scrap => scrap.spelled).join("")
  (before, after) = text.replace("\r\n", "\n").cut('\r')
  if after is none {
    expect complaint(text) == complaint(before)
  } else {
    expect complaint(text) == about_line_ends(before.count("\n") + 1)
  }
}
