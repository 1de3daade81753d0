// Combines ladders that have far too many rungs to visit, even in one of their common cycles. Code
// that tries to visit them runs out of time here.

import ladder { Band, Ladder }
import ./helpers { Whole }

type Stride = Int where 1 <= it <= 3_000_000_000
type Factor = Int where 1 <= it <= 1000

// Every number that's a whole number of steps above or below the anchor.
fn through(anchor: Int, step: Int) -> Ladder<Whole> {
  from = Int.min_value() + (i128(anchor) - Int.min_value()) % step
  Ladder<Whole>.from_bands([Band { from: Whole(Int(from)), step: Whole(step) }])
}

// Checks the ladder's size, and the rungs at its ends and around the anchor.
fn expect_spaced(steps: Ladder<Whole>, anchor: Int, step: i128) {
  below = (i128(anchor) - Int.min_value()) / step
  above = (Int.max_value() - i128(anchor)) / step
  expect steps.size() == below + 1 + above
  for index in [0, below - 1, below, below + 1, below + above] {
    found = steps.rung_at(index) else continue
    expect found.value.units == anchor + (index - below) * step
  }
}

test "two bands meet once in each common multiple of their steps" (
  anchor: Int,
  first: Stride,
  second: Stride,
  factor: Factor,
) {
  common = try through(anchor, first * factor).intersect(through(anchor, second * factor))
  expect_spaced(common, anchor, i128(first / first.gcd(second)) * second * factor)
}

test "even rungs never meet odd ones" (first: Stride, second: Stride) {
  expect through(0, first * 2).intersect(through(1, second * 2)) is none
}

test "a merged ladder meets a band wherever its parts do" (
  anchors: (Int, Int, Int),
  first: Stride,
  second: Stride,
) {
  parts = [through(anchors.0, first), through(anchors.1, first)]
  other = through(anchors.2, second)
  common = parts[0].merge(parts[1]).intersect(other)
  pieces = parts.filter_map(part => other.intersect(part))
  if pieces.is_empty() {
    expect common is none
  } else {
    expected = pieces[0].merge(pieces[pieces.size - 1])
    expect common?.size() == expected.size()
    expect common?.intersect(expected)?.size() == expected.size()
  }
}
