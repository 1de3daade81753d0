// Adds one rung to a band, by merges in which the two ladders share a great many. Each takes a
// moment, and would fill memory if its cost went by the band's rungs.

import ladder { Ladder }

type Coin = Decimal(8)

const many = 100_000

fn read(text: Str) -> Ladder<Coin> { Ladder<Coin>.from_table(text) }

fn check(title: Str, first: Ladder<Coin>, others: [Ladder<Coin>], time_limit: Duration) {
  for is_swapped in [false, true] {
    began = Clock.monotonic()
    var merged = copy first
    for other in others {
      merged = if is_swapped { other.merge(merged) } else { merged.merge(other) }
    }

    taken = Clock.monotonic() - began
    Console.print("{title}: {taken}")
    if merged.size() != 9_223_372_036_854_777 { panic("the size is wrong") }
    if merged.to_table().size >= 1000 { panic("the table is too long") }
    if taken > time_limit { panic("that was too slow") }
  }
}

fn main() {
  bands = List.filled_by(9, at => read("from 0 by {Coin.units(Int(10).pow(11 - at))}"))
  check("ever finer bands", read("at 0.12345678 10000"), bands, 1s)

  finest = [read("from 0 by 0.00001")]
  listed = List.filled_by(many, at => "{Coin.units(at * 1000)}").join(" ")
  rows = List.filled_by(many, at => "from {at + 1} by 0.001\n").join("")
  steps = " 1".repeat(many)
  check("a list of the band's first rungs", read("at 0.12345678 {listed}"), finest, 30s)
  check("many rows", read("at 0.12345678\n{rows}"), finest, 30s)
  check("a long cycle", read("at 0.12345678\nfrom 1 by{steps} 2"), finest, 30s)
}
