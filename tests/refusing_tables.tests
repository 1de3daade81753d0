// Which tables are refused, at which line and why. errors.tests has how each refusal is printed.

import ladder { TableCause }
import ./helpers { prices, values }

fn refusal(text: Str) -> (Int, TableCause)? {
  _ = prices(text) catch error { return (error.line, error.cause) }
  none
}

test refusal {
  ""                                    => (1, :no_rungs)
  "# nothing"                           => (1, :no_rungs)
  "from 1 to 4.99 by 0.05"              => (1, :end_not_a_rung)
  "from -1 to 1.2 by 0.1 0.4 0.5"       => (1, :end_not_a_rung)
  "from 5 to 1 by 1"                    => (1, :end_not_a_rung)
  "from 0 by 1 0"                       => (1, :step_not_positive)
  "from 0 to 1 by 1 1 -1"               => (1, :step_not_positive)
  "at 92233720368547758.08"             => (1, :too_large)
  "at -92233720368547758.09"            => (1, :too_large)
  "from 0 decades 1"                    => (1, :start_not_positive)
  "from 1 decades 1 0"                  => (1, :pattern_not_positive)
  "from 0.01 decades 0 4.7"             => (1, :pattern_not_positive)
  "from 0.01 decades 4.7 0"             => (1, :pattern_needs_more_places)
  "from 0.01 decades 4.7"               => (1, :pattern_needs_more_places)
  "from 0.01 decades 1 4.7\nat 0.05"    => (1, :pattern_needs_more_places)
  "from 3 to 4 decades 1 2 5\nat 9"     => (1, :pattern_has_no_rung)
  "from 3 decades 1 2 5\nat 5"          => (1, :pattern_has_no_rung)
  "from 1 decades 0.001"                => (1, :too_many_places)
  "# ticks\nfrom 1 by 0.005"            => (2, :too_many_places)
  "from 5 by 1\nfrom 5 by 2"            => (2, :out_of_order)
  "from 1 to 5 by 1\nat 9 4"            => (2, :out_of_order)
  "from 1 to 7 decades 1 2 5\nat 6"     => (2, :out_of_order)
  "\r\nat 5\r\n\r\n# lower\r\nat 4\r\n" => (5, :out_of_order)
  "at 1\r2"                             => (1, :lone_cr)
  "at 1\r\r\n"                          => (1, :lone_cr)
  "at x\nat 2\r"                        => (2, :lone_cr)
}

test "a line that can't be read is reported before a row's order, and that before its steps" {
  faulty = "# ticks\n\nfrom 1 by 0\n"
  expect refusal(faulty + "at 2") == (3, :step_not_positive)
  expect refusal(faulty + "at 0") == (4, :out_of_order)
  expect refusal(faulty + "at x") == (4, :not_a_number)
}

test "a byte order mark is only ignored before the first line" {
  expect values(prices("\u{feff}at 1\nat 2")) == [1, 2]
  expect refusal("at 1\n\u{feff}at 2") == (2, :not_a_row)
}

test "a number has one spelling, wherever it is" {
  word = each("1,000", "1e3", "+1", ".5", "1.", "-", "--1", "-.5", "1.2.3", "1_0", "١")
  row = each("at N", "from N by 1", "from 0 to N by 1", "from 0 by 1 N", "from 1 decades N")
  expect refusal(row.replace("N", word)) == (1, :not_a_number)
}

test "a line that isn't a band, a pattern or a list is refused" {
  text = each(
    "from 1 by",
    "from 1 decades",
    "at",
    "at # 1",
    "from",
    "from 1",
    "from 1 to",
    "from 1 to 2",
    "from 1 to 2 by",
    "from 1 at 2",
    "At 1",
    "from 1 BY 1",
    "1 2",
    "at\u{c}1",
    "at\u{a0}1",
  )

  expect refusal(text) == (1, :not_a_row)
}

// Line ends

test "a table whose lines end in CR alone is refused, and doesn't lose rows" {
  text = "from 0.01 by 0.01{each(" # pennies", "")}\rfrom 3 by 0.05\r"
  expect refusal(text) == (1, :lone_cr)

  ticks = prices(text.replace("\r", "\r\n"))
  expect ticks.has(3.05) and not ticks.has(3.01)
}

expect refusal("at 1\n# old\rat 2\nat 3") == (2, :lone_cr)
expect refusal("at 1 # one\r") == (1, :lone_cr)

table Scrap | spelled: Str {
  row       | "at 1"
  word      | "x"
  space     | " "
  comment   | "#"
  mark      | "\u{feff}"
  lf        | "\n"
  crlf      | "\r\n"
  cr        | "\r"
}

test "the first lone CR is reported, wherever it is and whatever else is wrong" (
  scraps: List<Scrap>,
) {
  text = scraps.map(scrap => scrap.spelled).join("")
  (before, after) = text.replace("\r\n", "\n").cut('\r')
  if after is none {
    expect refusal(text) == refusal(before)
  } else {
    expect refusal(text) == (before.count("\n") + 1, :lone_cr)
  }
}
