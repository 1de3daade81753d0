import ladder { Band, Ladder, TableCause, TableError }
import ./helpers { Finest, Price, Rate, Whole, difference, endless, prices, rung, values, written }

fn options() -> Ladder<Price> {
  Ladder<Price>.from_bands([
    Band { from: 0.01, to: 3, step: 0.01 },
    Band { from: 3, to: 10, step: 0.05 },
    Band { from: 10, to: 20, step: 0.25 },
  ])
}

const options_table = """
  # Options
  from 0.01 by 0.01

  from 3 by 0.0500 # nickels
  from 10 to 20 by 0.25
  """

test "a table of thresholds is read, whatever its line ends" {
  text = (options_table + each("", "\n")).replace("\n", each("\n", "\r\n"))
  ticks = prices(text)
  expect ticks.size() == 480
  expect rung(ticks, 2.98).distance_to(rung(ticks, 3.15)) == 5
  expect difference(ticks, options()) is none
  expect written(ticks).lines().size == 3
  expect difference(prices(text.replace("from 3", "from 5")), options()) == 3.01
}

test "rows of every kind can be mixed" {
  steps = Ladder<Price>.from_table(
    "from 0 by 0.3\nfrom 1 to 2 by 0.5\nat 7 2 4.7 7\nfrom 8 decades 1 2 5\nat 100"
  )

  expect values(steps) == [0, 0.3, 0.6, 0.9, 1, 1.5, 2, 4.7, 7, 10, 20, 50, 100]
  snapped = steps.snap(0.95, :nearest)
  expect snapped.rung.value == 1 and snapped.remainder == -0.05
}

test "several steps can describe a merge" {
  merged = endless<Price>(0, 0.02).merge(endless<Price>(0, 0.05))
  expect difference(merged, prices("from 0 by 0.02 0.02 0.01 0.01 0.02 0.02")) is none
}

// It stops at 100, since a thorough run damages these tables, which can make them endless.
fn rungs_of(text: Str) -> List<Price> {
  steps = prices(text)
  List.filled_by(100, index => steps.rung_at(index)).filter_map(found => found?.value)
}

test rungs_of {
  "from -1 to 1.1 by 0.1 0.4 0.5"                  => [-1, -0.9, -0.5, 0, 0.1, 0.5, 1, 1.1]
  "from 1 to 1 by 5 6"                             => [1]
  "from 1 to 2 by 1\nat 2\nat 2\nfrom 2 to 3 by 1" => [1, 2, 3]
  "at 1\nfrom 1 to 5 by 1 2"                       => [1, 2, 4, 5]
  "from 1 to 3 by 1\nfrom 3 to 9 decades 5"        => [1, 2, 3, 5]
  "from 1 by 1\nfrom 3 to 9 decades 5"             => [1, 2, 5]
  "from 1 decades 1\nfrom 10 to 99 decades 5"      => [1, 50]
  "from 1 to 7 decades 1 2 5\nat 7"                => [1, 2, 5, 7]
  "from 0.01 decades 1 4.7\nat 0.04"               => [0.01, 0.04]
  " \tat\t1  2#3 é\n \t"                           => [1, 2]
  "at -0 007 0.500000000000000000000000000000000000000000" => [0, 0.5, 7]
  "at -92233720368547758.08 92233720368547758.07"  => [-92233720368547758.08, 92233720368547758.07]
  "\u{feff}at 1"                                   => [1]
}

test "numbers are read in the ladder's own type" {
  finer = Ladder<Rate>.from_table("from 1.00 by 0.05\n")
  expect finer.has(1.05) and finer.has(1_000_000) and not finer.has(1.0005)
  expect Ladder<Whole>.from_table("from 1.00 by 0.05\n") fails TableError {
    line: 1,
    cause: :too_many_places,
  }
}

test "a table that's cut short can be accepted, with other rungs" {
  text = "from 0.01 by 0.01\nfrom 3 by 0.25"
  expect difference(prices(text), prices(text.first_bytes(text.size - 1))) == 3.2
}

test "steps can add up to more than the type holds" {
  expect values(Ladder<Finest>.from_table("from -9 by 9 8 1 9 9 9")) == [-9, 0, 8, 9]
  expect values(Ladder<Finest>.from_table("from -9 by 2 9")) == [-9, -7, 2, 4]
}

fn refusal(text: Str) -> (Int, TableCause)? {
  _ = prices(text) catch error { return (error.line, error.cause) }
  none
}

test refusal {
  ""                                    => (1, :no_rungs)
  "# nothing"                           => (1, :no_rungs)
  "from 1 to 4.99 by 0.05"              => (1, :end_not_a_rung)
  "from -1 to 1.2 by 0.1 0.4 0.5"       => (1, :end_not_a_rung)
  "from 5 to 1 by 1"                    => (1, :end_not_a_rung)
  "from 0 by 1 0"                       => (1, :step_not_positive)
  "from 0 to 1 by 1 1 -1"               => (1, :step_not_positive)
  "at 92233720368547758.08"             => (1, :too_large)
  "at -92233720368547758.09"            => (1, :too_large)
  "from 0 decades 1"                    => (1, :start_not_positive)
  "from 1 decades 1 0"                  => (1, :pattern_not_positive)
  "from 0.01 decades 0 4.7"             => (1, :pattern_not_positive)
  "from 0.01 decades 4.7 0"             => (1, :pattern_needs_more_places)
  "from 0.01 decades 4.7"               => (1, :pattern_needs_more_places)
  "from 0.01 decades 1 4.7\nat 0.05"    => (1, :pattern_needs_more_places)
  "from 3 to 4 decades 1 2 5\nat 9"     => (1, :pattern_has_no_rung)
  "from 3 decades 1 2 5\nat 5"          => (1, :pattern_has_no_rung)
  "from 1 decades 0.001"                => (1, :too_many_places)
  "# ticks\nfrom 1 by 0.005"            => (2, :too_many_places)
  "from 5 by 1\nfrom 5 by 2"            => (2, :out_of_order)
  "from 1 to 5 by 1\nat 9 4"            => (2, :out_of_order)
  "from 1 to 7 decades 1 2 5\nat 6"     => (2, :out_of_order)
  "\r\nat 5\r\n\r\n# lower\r\nat 4\r\n" => (5, :out_of_order)
  "at 1\r2"                             => (1, :lone_cr)
  "at 1\r\r\n"                          => (1, :lone_cr)
  "at x\nat 2\r"                        => (2, :lone_cr)
}

test "a line that can't be read is reported before a row's order, and that before its steps" {
  faulty = "# ticks\n\nfrom 1 by 0\n"
  expect refusal(faulty + "at 2") == (3, :step_not_positive)
  expect refusal(faulty + "at 0") == (4, :out_of_order)
  expect refusal(faulty + "at x") == (4, :not_a_number)
}

test "a byte order mark is only ignored before the first line" {
  expect values(prices("\u{feff}at 1\nat 2")) == [1, 2]
  expect refusal("at 1\n\u{feff}at 2") == (2, :not_a_row)
}

test "a number has one spelling, wherever it is" {
  word = each("1,000", "1e3", "+1", ".5", "1.", "-", "--1", "-.5", "1.2.3", "1_0", "١")
  row = each("at N", "from N by 1", "from 0 to N by 1", "from 0 by 1 N", "from 1 decades N")
  expect refusal(row.replace("N", word)) == (1, :not_a_number)
}

test "anything else isn't a row" {
  text = each(
    "from 1 by",
    "from 1 decades",
    "at",
    "at # 1",
    "from",
    "from 1",
    "from 1 to",
    "from 1 to 2",
    "from 1 to 2 by",
    "from 1 at 2",
    "At 1",
    "from 1 BY 1",
    "1 2",
    "at\u{c}1",
    "at\u{a0}1",
  )

  expect refusal(text) == (1, :not_a_row)
}
