import ladder { Band, Ladder }
import ./helpers { Coin, Price, Whole, difference, endless, odds, prices, values }
import ./model { Few, Sketch, Small, Step }

test "how a ladder was built makes no difference" {
  expect difference(odds(), Ladder<Price>.from_list(values(odds()))) is none

  interleaved = endless<Price>(0, 0.02).merge(endless<Price>(0.01, 0.02))
  expect difference(interleaved, endless<Price>(0, 0.01)) is none
}

test "endless bands are compared at once" {
  expect difference(endless<Coin>(0, 0.33333333), endless<Coin>(0, 1)) == 0.33333333

  holed = Ladder<Coin>.from_bands([
    Band { from: 0, to: 90_000_000_000, step: 0.00000001 },
    Band { from: 90_000_000_000.00000002, step: 0.00000001 },
  ])

  expect difference(endless<Coin>(0, 0.00000001), holed) == 90_000_000_000.00000001
}

test "a difference can be at either end of the type's range" {
  (least, most) = (Whole(Int.min_value()), Whole(Int.max_value()))
  everything = endless<Whole>(least, 1)
  all_but_most = Ladder<Whole>.from_bands([Band { from: least, to: most - 1, step: 1 }])
  expect difference(everything, everything) is none
  expect difference(everything, endless<Whole>(least + 1, 1)) == least
  expect difference(everything, all_but_most) == most

  ends = Ladder<Whole>.from_list([least, most])
  expect difference(ends, Ladder<Whole>.from_list([least])) == most
}

test "the first difference matches a search of every rung" (
  common: Sketch,
  first: Sketch,
  second: Sketch,
) {
  found = difference(common.ladder().merge(first.ladder()), second.ladder().merge(common.ladder()))
  expect found?.units
    == model.first_difference(common.rungs() + first.rungs(), common.rungs() + second.rungs())
}

test "one rung that's added anywhere is found" (from: Small, steps: (Step, Step), added: Price) {
  start = Price.units(from)
  merged = endless(start, Price.units(steps.0)).merge(endless(start, Price.units(steps.1)))
  found = difference(merged, merged.merge(Ladder<Price>.from_list([added])))
  expect found == if merged.has(added) { none } else { added }
}

test "a rung that's missing far up an endless band's table is found at once" {
  holed = Ladder<Coin>.from_table(
    "from 0 to 90000000000 by 0.00000001\nfrom 90000000000.00000002 by 0.00000001"
  )

  expect difference(Ladder<Coin>.from_table("from 0 by 0.00000001"), holed)
    == 90_000_000_000.00000001
}

test "bands can agree for longer than either one's cycle, and then differ" {
  expect difference(prices("from 0 by 1 2 1"), prices("from 0 by 1 2 1 1 2")) == 9
}

type Steps = List<Step> where 1 <= it.size <= 5

// The band from 0 by these steps, cut into rows of these lengths and then an endless one, which is
// moved up by `late`. It also returns where that row would have started.
fn in_pieces(steps: Steps, lengths: [Few], late: Int) -> (Ladder<Whole>, Whole) {
  var text = "", rung = 0, cycle: List<Step> = copy steps
  for length in lengths {
    (from, needed) = (rung, spell(cycle.first_items(length + 1)))
    for _ in 0..=length {
      rung += cycle[0]
      cycle = cycle[1..] + [cycle[0]]
    }

    text.add("from {from} to {rung - cycle[cycle.size - 1]} by {needed}\n")
  }

  (Ladder<Whole>.from_table("{text}from {rung + late} by {spell(cycle)}"), Whole(rung))
}

fn spell(steps: [Step]) -> Text { steps.map(step => "{step}").join(" ") }

test "a band that's cut into rows differs only if one is moved" (steps: Steps, lengths: List<Few>) {
  whole = in_pieces(steps, [], 0).0
  expect difference(whole, in_pieces(steps, lengths, 0).0) is none

  (moved, lost) = in_pieces(steps, lengths + [3], 1)
  expect difference(whole, moved) == lost
}
