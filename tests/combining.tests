// Which rungs a merge or an intersection has. merge_size.tests has what a merge stores.

import ladder { Band, Ladder }
import ./helpers { Price, Whole, odds, values }
import ./model { Sketch, Step }

fn band(from: Price, to: Price?, step: Price) -> Ladder<Price> {
  Ladder<Price>.from_bands([Band { from, to, step }])
}

test "ladders of different kinds combine" {
  coins = Ladder<Price>.from_decades([1, 2, 5], from: 0.5, to: 2000)
  common = odds().intersect(coins) else panic("they share rungs")
  expect values(common) == [2, 5, 10, 20, 50, 100, 200, 500, 1000]
  expect odds().merge(coins).size() == 353
}

test "ladders that share no rung have no intersection" {
  expect band(0, 10, 2).intersect(band(1, 11, 2)) is none
  expect band(0, 10, 2).intersect(band(12, 20, 2)) is none
}

test "long bands intersect without listing their rungs" {
  (twos, fives) = (band(0, 1_000_000_000_000, 0.02), band(0, 1_000_000_000_000, 0.05))
  expect twos.intersect(fives)?.size() == 10_000_000_000_001
}

test "bands with no end can be merged and intersected" {
  (twos, fives) = (band(0, none, 0.02), band(-1, none, 0.05))
  expect twos.merge(fives).top().value == 92233720368547758.06
  expect twos.intersect(fives)?.top().value == 92233720368547758
}

test "lists combine at the ends of the type's range" {
  (least, most) = (Whole(Int.min_value()), Whole(Int.max_value()))
  first = Ladder<Whole>.from_list([least, 1, most])
  second = Ladder<Whole>.from_list([least, 2, most])
  expect values(first.merge(second)) == [least, 1, 2, most]
  expect first.intersect(second).map(common => values(common)) == [least, most]
}

test "bands whose steps have no common factor meet at their product" {
  common = band(0, 1_000_700, 100.07).intersect(band(0, none, 30.01))
  expect common.map(steps => values(steps)) == [0, 300_310.07, 600_620.14, 900_930.21]
}

test "bands that seldom meet, or never do, intersect at once" {
  first = band(0, 90_000_001_680_000_007.03, 30_000_000.19)
  common = first.intersect(band(0, 90_000_001_680_000_007.03, 30_000_000.37))
  expect common.map(steps => values(steps)) == [0, 90_000_001_680_000_007.03]
  expect band(0, none, 20_000_000.14).intersect(band(0.01, none, 20_000_000.18)) is none
}

test "a list combines with a band that has no end" (listed: List<Price>, from: Price, step: Step) {
  spaced = band(from, none, Price.units(step))
  scattered = Ladder<Price>.from_list(listed + [0])
  on_both = values(scattered).filter(value => spaced.has(value))
  expect (spaced.intersect(scattered).map(common => values(common)) else []) == on_both

  merged = spaced.merge(scattered)
  expect merged.size() == spaced.size() + scattered.size() - on_both.size
  expect listed.all(value => merged.has(value)) and merged.has(spaced.top().value)
}

type Change = merge(Sketch) | intersect(Sketch)

test "a series of changes matches the same changes to a set" (
  first: Sketch,
  changes: List<Change>,
) {
  var steps = first.ladder(), expected = Set.of(first.rungs())
  for change in changes {
    match change {
      :merge(sketch) => {
        steps = steps.merge(sketch.ladder())
        expected.extend(sketch.rungs())
      }
      :intersect(sketch) => {
        common = expected.intersection(Set.of(sketch.rungs()))
        reduced = steps.intersect(sketch.ladder())
        expect (reduced is none) == common.is_empty()
        steps = reduced else continue
        expected = common
      }
    }

    expect values(steps).map(value => value.units) == expected.keys().sorted()
    for found in steps.rungs() { expect steps.rung(found.value)?.index == found.index }
  }
}

// These ladders have far too many rungs to visit, even in one of their common cycles. Code that
// tries to visit them runs out of time here.

type Stride = Int where 1 <= it <= 3_000_000_000
type Factor = Int where 1 <= it <= 1000

// Every number that's a whole number of steps above or below the anchor.
fn through(anchor: Int, step: Int) -> Ladder<Whole> {
  from = Int.min_value() + (i128(anchor) - Int.min_value()) % step
  Ladder<Whole>.from_bands([Band { from: Whole(Int(from)), step: Whole(step) }])
}

// Checks the ladder's size, and the rungs at its ends and around the anchor.
fn expect_spaced(steps: Ladder<Whole>, anchor: Int, step: i128) {
  below = (i128(anchor) - Int.min_value()) / step
  above = (Int.max_value() - i128(anchor)) / step
  expect steps.size() == below + 1 + above
  for index in [0, below - 1, below, below + 1, below + above] {
    found = steps.rung_at(index) else continue
    expect found.value.units == anchor + (index - below) * step
  }
}

test "two bands meet once in each common multiple of their steps" (
  anchor: Int,
  first: Stride,
  second: Stride,
  factor: Factor,
) {
  common = try through(anchor, first * factor).intersect(through(anchor, second * factor))
  expect_spaced(common, anchor, i128(first / first.gcd(second)) * second * factor)
}

test "even rungs never meet odd ones" (first: Stride, second: Stride) {
  expect through(0, first * 2).intersect(through(1, second * 2)) is none
}

test "a merged ladder meets a band wherever its parts do" (
  anchors: (Int, Int, Int),
  first: Stride,
  second: Stride,
) {
  parts = [through(anchors.0, first), through(anchors.1, first)]
  other = through(anchors.2, second)
  common = parts[0].merge(parts[1]).intersect(other)
  pieces = parts.filter_map(part => other.intersect(part))
  if pieces.is_empty() {
    expect common is none
  } else {
    expected = pieces[0].merge(pieces[pieces.size - 1])
    expect common?.size() == expected.size()
    expect common?.intersect(expected)?.size() == expected.size()
  }
}
