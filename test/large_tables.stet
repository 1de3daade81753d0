// Reads, writes and compares tables of a megabyte or so. Each takes a moment, and would take from
// minutes to years if its cost went by the number of rungs, or by the square of the text's length.

import ladder { Ladder }

type Whole = Decimal(0)

const many = 100_000
const time_limit = 30s

fn read(text: Str) -> Ladder<Whole> { Ladder<Whole>.from_table(text) }

fn check(title: Str, first: Str, second: Str, expected: Int?) {
  began = Clock.monotonic()
  (left, right) = (read(first), read(second))
  for (one, other) in [(left, right), (right, left)] {
    if one.first_difference(other)?.units != expected { panic("the difference is wrong") }
    for text in [one.to_table(), one.to_table_with_places(18)] {
      if read(text).first_difference(one) is not none { panic("it didn't read back") }
    }
  }

  taken = Clock.monotonic() - began
  Console.print("{title}: {taken}")
  if taken > time_limit { panic("that was too slow") }
}

fn main() {
  rows = List.filled_by(many, at => "from {at * 1_000_000_000} by 1\n").join("")
  ones = "from 0 by" + " 1".repeat(many)
  zeros = "0".repeat(10 * many)
  listed = List.filled_by(many, at => "{many - at}").join(" ")

  check("many rows", rows, "from 0 by 1", none)
  check("many rows and a long cycle", rows, ones, none)
  check("long cycles that seldom line up", ones, "{ones} 1", none)
  check("a late step that differs", ones, "{ones} 2", many + 1)
  check("a long list", "at {listed}", "from 1 by 1", many + 1)
  check("a long pattern", "from {many} decades {listed}", "from {many} by 10", 10 * many + 10)
  check("a long number", "at {zeros}1.{zeros}", "at 1", none)
}
