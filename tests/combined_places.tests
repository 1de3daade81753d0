// A count of places that suits two ladders also suits their merge and their intersection.

import ladder { Ladder }
import ./helpers { Coin, Finest, endless, prices, read_back, values }

test "a merge that ends near the top of its type needs no more places than its rungs" {
  (ones, half) = (endless<Finest>(0, 1), Ladder<Finest>.from_table("at 8.5"))
  merged = if each(true, false) { ones.merge(half) } else { half.merge(ones) }
  expect values(read_back(merged, merged.to_table_with_places(1)))
    == [0, 1, 2, 3, 4, 5, 6, 7, 8, 8.5, 9]
  expect merged.to_table_with_places(0) fails :too_few(1)
}

test "nor does a band that's merged with itself" {
  fives = endless<Finest>(5, 5)
  merged = fives.merge(fives)
  expect values(read_back(merged, merged.to_table_with_places(0))) == [5]
}

test "a band that outgrows its type goes on in a larger one, but its merge with itself doesn't" {
  fives = Ladder<Finest>.from_table("from 5 by 5")
  (band, merged) = (fives.to_table_with_places(0), fives.merge(fives).to_table_with_places(0))
  expect band == "from 5 by 5\n" and merged == "at 5\n"
  expect prices(band).has(10) and not prices(merged).has(10)
}

test "nor does a merge whose cycle is too long for the type" {
  merged = endless<Finest>(1, 0.07).merge(endless<Finest>(1, 1.25))
  again = read_back(merged, merged.to_table_with_places(2))
  expect again.size() == 124 and again.bottom().value == 1 and again.top().value == 9.19
}

test "nor does such an intersection" {
  common = try endless<Coin>(1, 100_000).intersect(endless<Coin>(1, 10_000.03))
  expect values(read_back(common, common.to_table_with_places(2))) == [1]
}

type TenthCount = Int where -92 <= it <= 92
type Stride = Int where 1 <= it <= 92

// Some values, and perhaps an endless band from the highest. A Finest holds up to 9.2, so such a
// band has few rungs, and may stop partway through its first cycle.
data Coarse { first: TenthCount, others: List<TenthCount>, steps: List<Stride> }
  where others.size <= 3 and steps.size <= 3

fn tenths(count: Int) -> Text { "{Finest.units(count * Int(10).pow(17))}" }

fn Coarse.ladder(self) -> Ladder<Finest> {
  listed = ([@first] + @others).sorted()
  var text = "at " + listed.map(value => tenths(value)).join(" ")
  if not @steps.is_empty() {
    text.add("\nfrom {tenths(listed[listed.size - 1])} by ")
    text.add(@steps.map(step => tenths(step)).join(" "))
  }

  Ladder<Finest>.from_table(text)
}

fn expect_places_of_rungs(steps: Ladder<Finest>) {
  is_whole = values(steps).all(value => value.units % Int(10).pow(18) == 0)
  _ = read_back(steps, steps.to_table_with_places(if is_whole { 0 } else { 1 }))
}

test "any merge or intersection needs only the places that its rungs do" (
  first: Coarse,
  others: List<Coarse>,
) {
  var merged = first.ladder()
  for other in others {
    if merged.intersect(other.ladder()) is some(common) { expect_places_of_rungs(common) }
    merged = merged.merge(other.ladder())
    expect_places_of_rungs(merged)
  }
}
