// Writes tables with a chosen number of decimal places.

import ladder { Ladder }
import ./helpers { Coin, Finest, Price, Tenths, Whole, endless, prices, read_back, values }
import ./model { Sketch }

fn ticks() -> Ladder<Coin> { Ladder<Coin>.from_table("from 0.01 by 0.01\nfrom 3 by 0.05") }

test "a table can have fewer places than its type" {
  expect ticks().to_table_with_places(2) == "from 0.01 to 2.99 by 0.01\nfrom 3.00 by 0.05\n"
  expect ticks().to_table_with_places(4)
    == "from 0.0100 to 2.9900 by 0.0100\nfrom 3.0000 by 0.0500\n"
}

test "the type's own places give the same text as not asking" {
  expected = "from 0.01000000 to 2.99000000 by 0.01000000\nfrom 3.00000000 by 0.05000000\n"
  expect ticks().to_table_with_places(8) == expected and ticks().to_table() == expected
}

test "with no places there's no point, and the zeros before it stay" {
  listed = Ladder<Price>.from_list([470, 0, 100, -20, 1000])
  expect listed.to_table_with_places(0) == "at -20 0 100 470 1000\n"
}

test "a number keeps its minus and its leading 0" {
  band = prices("from -0.5 to 1.1 by 0.1 0.4")
  expect band.to_table_with_places(1) == "from -0.5 to 1.1 by 0.1 0.4\n"
  expect band.to_table_with_places(3) == "from -0.500 to 1.100 by 0.100 0.400\n"
}

test "whole numbers can be given places" {
  band = Ladder<Whole>.from_table("from 5 to 50 by 5")
  expect band.to_table_with_places(2) == "from 5.00 to 50.00 by 5.00\n"
}

test "numbers are filled out with zeros, however large they are" {
  ends = Ladder<Price>.from_list([Price.units(Int.min_value()), Price.units(Int.max_value())])
  expect ends.to_table_with_places(18)
    == "at -92233720368547758.080000000000000000 92233720368547758.070000000000000000\n"
}

test "each step of a merge's cycle has the chosen places" {
  merged = endless<Coin>(0, 0.02).merge(endless<Coin>(0, 0.05))
  expect merged.to_table_with_places(2) == "from 0.00 by 0.02 0.02 0.01 0.01 0.02 0.02\n"
}

test "a count that isn't from 0 to 18 is refused" {
  places = each(Int.min_value(), -1, 19, Int.max_value())
  expect ticks().to_table_with_places(places) fails :out_of_range
}

test "no start, end, step or value is ever rounded" {
  text = each(
    "from 0.05 by 1",
    "from 0 to 0.25 by 0.25",
    "from 0 to 1 by 0.25",
    "from 0 by 1 0.25",
    "at -0.01",
    "from 0 to 5 by 1\nat 6 7.25 8",
  )

  expect prices(text).to_table_with_places(each(0, 1)) fails :too_few(2)
}

test "a step isn't rounded even if the type has no room to take it" {
  expect prices("from 92233720368547758 by 0.25").to_table_with_places(0) fails :too_few(2)
}

test "only the numbers that are written have to fit" {
  common = try endless<Price>(0.25, 0.25).intersect(endless<Price>(0.04, 0.04))
  expect common.to_table_with_places(0) == "from 1 by 1\n"
}

fn check_every_count<D: Decimal>(steps: Ladder<D>) {
  text = steps.to_table()
  var needed = 0
  while model.with_places(text, needed) is none { needed += 1 }

  for places in 0..needed {
    expect steps.to_table_with_places(places) fails :too_few(needed)
  }

  for places in needed..=18 {
    chosen = steps.to_table_with_places(places)
    expect chosen == model.with_places(text, places)
    _ = read_back(steps, chosen)
  }
}

test "any count of places only adds or trims zeros, or else is refused" (
  first: Sketch,
  second: Sketch,
) {
  check_every_count(first.ladder())
  check_every_count(first.ladder().merge(second.ladder()))
  if first.ladder().intersect(second.ladder()) is some(common) { check_every_count(common) }
}

type Zeros = Int where 0 <= it <= 18

// A number whose last few digits are zeros, so that it may need any count of places.
data Rounded { units: Int, zeros: Zeros }

fn Rounded.value<D: Decimal>(self) -> D { D.units(@units - @units % Int(10).pow(@zeros)) }

fn check_list_and_band<D: Decimal>(from: Rounded, step: Rounded, others: [Rounded]) {
  check_every_count(Ladder<D>.from_list(([from] + others).map(number => number.value<D>())))
  if step.value<D>().units > 0 { check_every_count(endless(from.value<D>(), step.value<D>())) }
}

test "a count of places only adds or trims zeros, or is refused, in any type and at any size" (
  from: Rounded,
  step: Rounded,
  others: List<Rounded>,
) {
  check_list_and_band<Whole>(from, step, others)
  check_list_and_band<Tenths>(from, step, others)
  check_list_and_band<Price>(from, step, others)
  check_list_and_band<Coin>(from, step, others)
  check_list_and_band<Finest>(from, step, others)
}

// A count of places that suits two ladders also suits their merge and their intersection.

test "a merge that ends near the top of its type needs no more places than its rungs" {
  (ones, half) = (endless<Finest>(0, 1), Ladder<Finest>.from_table("at 8.5"))
  merged = if each(true, false) { ones.merge(half) } else { half.merge(ones) }
  expect values(read_back(merged, merged.to_table_with_places(1)))
    == [0, 1, 2, 3, 4, 5, 6, 7, 8, 8.5, 9]
  expect merged.to_table_with_places(0) fails :too_few(1)
}

test "a band that's merged with itself needs no more places than its rungs" {
  fives = endless<Finest>(5, 5)
  merged = fives.merge(fives)
  expect values(read_back(merged, merged.to_table_with_places(0))) == [5]
}

test "a band that outgrows its type goes on in a larger one, but its merge with itself doesn't" {
  fives = Ladder<Finest>.from_table("from 5 by 5")
  (band, merged) = (fives.to_table_with_places(0), fives.merge(fives).to_table_with_places(0))
  expect band == "from 5 by 5\n" and merged == "at 5\n"
  expect prices(band).has(10) and not prices(merged).has(10)
}

test "a merge whose cycle is too long for the type needs no more places than its rungs" {
  merged = endless<Finest>(1, 0.07).merge(endless<Finest>(1, 1.25))
  again = read_back(merged, merged.to_table_with_places(2))
  expect again.size() == 124 and again.bottom().value == 1 and again.top().value == 9.19
}

test "an intersection whose cycle is too long for the type needs no more places than its rungs" {
  common = try endless<Coin>(1, 100_000).intersect(endless<Coin>(1, 10_000.03))
  expect values(read_back(common, common.to_table_with_places(2))) == [1]
}

type TenthCount = Int where -92 <= it <= 92
type Stride = Int where 1 <= it <= 92

// Some values, and perhaps an endless band from the highest. A Finest holds up to 9.2, so such a
// band has few rungs, and may stop partway through its first cycle.
data Coarse { first: TenthCount, others: List<TenthCount>, steps: List<Stride> }
  where others.size <= 3 and steps.size <= 3

fn tenths(count: Int) -> Text { "{Finest.units(count * Int(10).pow(17))}" }

fn Coarse.ladder(self) -> Ladder<Finest> {
  listed = ([@first] + @others).sorted()
  var text = "at " + listed.map(value => tenths(value)).join(" ")
  if not @steps.is_empty() {
    text.add("\nfrom {tenths(listed[listed.size - 1])} by ")
    text.add(@steps.map(step => tenths(step)).join(" "))
  }

  Ladder<Finest>.from_table(text)
}

fn expect_places_of_rungs(steps: Ladder<Finest>) {
  is_whole = values(steps).all(value => value.units % Int(10).pow(18) == 0)
  _ = read_back(steps, steps.to_table_with_places(if is_whole { 0 } else { 1 }))
}

test "any merge or intersection needs only the places that its rungs do" (
  first: Coarse,
  others: List<Coarse>,
) {
  var merged = first.ladder()
  for other in others {
    if merged.intersect(other.ladder()) is some(common) { expect_places_of_rungs(common) }
    merged = merged.merge(other.ladder())
    expect_places_of_rungs(merged)
  }
}
