import ladder { Band, Ladder }
import ./helpers { Finest, Price, Whole, difference, endless, prices, written }
import ./model { Sketch }

expect written(Ladder<Price>.from_list([5, 1, 2.2])) == "at 1.00 2.20 5.00\n"
expect written(endless<Price>(1, 0.05)) == "from 1.00 by 0.05\n"
expect written(endless<Whole>(-3, 2)) == "from -3 by 2\n"
expect written(prices("from -1 to 1.1 by 0.1 0.4 0.5")) == "from -1.00 to 1.10 by 0.10 0.40 0.50\n"
expect written(Ladder<Whole>.from_decades([1, 5], from: 2, to: 70)) == "at 5 10 50\n"

test "a merge is written as one cycle of steps" {
  merged = endless<Price>(0, 0.02).merge(endless<Price>(0, 0.05))
  expect written(merged) == "from 0.00 by 0.02 0.02 0.01 0.01 0.02 0.02\n"
}

test "rungs can be further apart than any step of their type" {
  common = try endless<Finest>(-9, 3).intersect(endless<Finest>(-9, 4))
  expect written(common) == "at -9.000000000000000000 3.000000000000000000\n"
}

test "any list is written with `at`, from low to high" (others: List<Whole>) {
  var listed = others + [Whole(each(Int.min_value(), 0, Int.max_value()))]
  text = written(Ladder<Whole>.from_list(listed))
  listed.sort()
  listed.dedup()
  expect text == "at {listed.map(value => "{value}").join(" ")}\n"
}

type Stride = Int where it > 0

test "any endless band is written with no `to`" (from: Whole, step: Stride) {
  expect written(endless(from, Whole(step)))
    == if from.units == Int.max_value() { "at {from}\n" } else { "from {from} by {step}\n" }
}

test "plain bands take at most a row each" (sketch: Sketch) {
  expect written(sketch.ladder()).lines().size <= sketch.bands.size
}

test "a rung that two bands share is written once" {
  ticks =
    Ladder<Price>.from_bands([Band { from: 0.01, to: 3, step: 0.01 }, Band { from: 3, step: 0.05 }])

  expect written(ticks) == "from 0.01 to 3.00 by 0.01\nfrom 3.05 by 0.05\n"

  read = prices("from 0.01 to 3 by 0.01\nfrom 3 by 0.05")
  expect written(read) == "from 0.01 to 2.99 by 0.01\nfrom 3.00 by 0.05\n"
  expect difference(read, ticks) is none
}

test "merges and intersections read back" (first: Sketch, changes: List<(Bool, Sketch)>) {
  var steps = first.ladder()
  for (is_merge, sketch) in changes {
    steps = if is_merge {
      steps.merge(sketch.ladder())
    } else {
      steps.intersect(sketch.ladder()) else continue
    }

    _ = written(steps)
  }
}

// A band with such a step has few rungs, so any merge of them is small.
type Leap = Int where it >= 1 << 58

test "merges and intersections that span the whole type read back" (
  first: (Whole, Leap),
  others: List<(Whole, Leap)>,
) {
  var steps = endless(first.0, Whole(first.1))
  for (from, step) in others {
    band = endless(from, Whole(step))
    if steps.intersect(band) is some(common) { _ = written(common) }
    steps = steps.merge(band)
    _ = written(steps)
  }
}
