import ladder { Band, Ladder, TableError }
import ./helpers { Finest, Price, Rate, Whole, difference, endless, prices, rung, values, written }

fn options() -> Ladder<Price> {
  Ladder<Price>.from_bands([
    Band { from: 0.01, to: 3, step: 0.01 },
    Band { from: 3, to: 10, step: 0.05 },
    Band { from: 10, to: 20, step: 0.25 },
  ])
}

const options_table = """
  # Options
  from 0.01 by 0.01

  from 3 by 0.0500 # nickels
  from 10 to 20 by 0.25
  """

test "a table of thresholds is read, whatever its line ends" {
  text = (options_table + each("", "\n")).replace("\n", each("\n", "\r\n"))
  ticks = prices(text)
  expect ticks.size() == 480
  expect rung(ticks, 2.98).distance_to(rung(ticks, 3.15)) == 5
  expect difference(ticks, options()) is none
  expect written(ticks).lines().size == 3
  expect difference(prices(text.replace("from 3", "from 5")), options()) == 3.01
}

test "rows of every kind can be mixed" {
  steps = Ladder<Price>.from_table(
    "from 0 by 0.3\nfrom 1 to 2 by 0.5\nat 7 2 4.7 7\nfrom 8 decades 1 2 5\nat 100"
  )

  expect values(steps) == [0, 0.3, 0.6, 0.9, 1, 1.5, 2, 4.7, 7, 10, 20, 50, 100]
  snapped = steps.snap(0.95, :nearest)
  expect snapped.rung.value == 1 and snapped.remainder == -0.05
}

test "several steps can describe a merge" {
  merged = endless<Price>(0, 0.02).merge(endless<Price>(0, 0.05))
  expect difference(merged, prices("from 0 by 0.02 0.02 0.01 0.01 0.02 0.02")) is none
}

// It stops at 100, since a thorough run damages these tables, which can make them endless.
fn rungs_of(text: Str) -> List<Price> {
  steps = prices(text)
  List.filled_by(100, index => steps.rung_at(index)).filter_map(found => found?.value)
}

test rungs_of {
  "from -1 to 1.1 by 0.1 0.4 0.5"                  => [-1, -0.9, -0.5, 0, 0.1, 0.5, 1, 1.1]
  "from 1 to 1 by 5 6"                             => [1]
  "from 1 to 2 by 1\nat 2\nat 2\nfrom 2 to 3 by 1" => [1, 2, 3]
  "at 1\nfrom 1 to 5 by 1 2"                       => [1, 2, 4, 5]
  "from 1 to 3 by 1\nfrom 3 to 9 decades 5"        => [1, 2, 3, 5]
  "from 1 by 1\nfrom 3 to 9 decades 5"             => [1, 2, 5]
  "from 1 decades 1\nfrom 10 to 99 decades 5"      => [1, 50]
  "from 1 to 7 decades 1 2 5\nat 7"                => [1, 2, 5, 7]
  "from 0.01 decades 1 4.7\nat 0.04"               => [0.01, 0.04]
  " \tat\t1  2#3 é\n \t"                           => [1, 2]
  "at -0 007 0.500000000000000000000000000000000000000000" => [0, 0.5, 7]
  "at -92233720368547758.08 92233720368547758.07"  => [-92233720368547758.08, 92233720368547758.07]
  "\u{feff}at 1"                                   => [1]
}

test "numbers are read in the ladder's own type" {
  finer = Ladder<Rate>.from_table("from 1.00 by 0.05\n")
  expect finer.has(1.05) and finer.has(1_000_000) and not finer.has(1.0005)
  expect Ladder<Whole>.from_table("from 1.00 by 0.05\n") fails TableError {
    line: 1,
    cause: :too_many_places,
  }
}

test "a table that's cut short can be accepted, with other rungs" {
  text = "from 0.01 by 0.01\nfrom 3 by 0.25"
  expect difference(prices(text), prices(text.first_bytes(text.size - 1))) == 3.2
}

test "steps can add up to more than the type holds" {
  expect values(Ladder<Finest>.from_table("from -9 by 9 8 1 9 9 9")) == [-9, 0, 8, 9]
  expect values(Ladder<Finest>.from_table("from -9 by 2 9")) == [-9, -7, 2, 4]
}
