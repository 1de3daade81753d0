// How much a merge stores, which should be little if it adds few rungs to an evenly spaced band.
// A ladder's table is in proportion to what it stores.

import ladder { Band, Ladder }
import ../core/grid { Grid }
import ../core/merging { merge }
import ./helpers { Coin, Finest, Mills, Price, Whole, difference, endless, rung, written }
import ./model { Small, Step }

fn merged<D: Decimal>(first: Ladder<D>, second: Ladder<D>, is_swapped: Bool) -> Ladder<D> {
  if is_swapped { second.merge(first) } else { first.merge(second) }
}

test "long bands merge without listing their rungs" {
  twos = Ladder<Price>.from_bands([Band { from: 0, to: 1_000_000_000_000, step: 0.02 }])
  fives = Ladder<Price>.from_bands([Band { from: 0, to: 1_000_000_000_000, step: 0.05 }])
  both = twos.merge(fives)
  expect both.size() == 60_000_000_000_001
  expect rung(both, 7_000_000.04).up()?.value == 7_000_000.05
}

test "a coarse band adds nothing to a fine one that has all its rungs" {
  wei = Ladder<Finest>.from_bands([Band { from: 0, to: 9, step: 0.000000000000000001 }])
  gwei = Ladder<Finest>.from_bands([Band { from: 0, to: 9, step: 0.000000001 }])
  expect wei.merge(gwei).size() == wei.size() and gwei.merge(wei).size() == wei.size()
}

test "ever finer bands don't get listed because of one rung that they lack" {
  is_swapped = each(false, true)
  listed = Ladder<Coin>.from_table("at 0.12345678 10000")
  bands = List.filled_by(9, at => endless<Coin>(0, Coin.units(Int(10).pow(11 - at))))

  var from_coarse = copy listed, from_fine = copy listed
  for band in bands {
    from_coarse = merged(from_coarse, band, is_swapped)
    expect written(from_coarse).size < 1000
  }

  for band in reverse bands { from_fine = merged(from_fine, band, is_swapped) }
  expect from_coarse.size() == 9_223_372_036_854_777
  expect difference(from_coarse, from_fine) is none
}

test "a merge doesn't list a band that has all but one of a long list's rungs" {
  quarters = List.filled_by(4001, at => Mills.units(at * 250))
  listed = Ladder<Mills>.from_list(quarters + [0.005])
  text = written(merged(endless<Mills>(0, 0.01), listed, each(false, true)))
  expect text.size < 1000

  expected = Ladder<Mills>.from_table("at 0 0.005\nfrom 0.01 by 0.01")
  expect difference(Ladder<Mills>.from_table(text), expected) is none
}

test "a merge splits a band at the one rung that it adds" {
  band = Ladder<Mills>.from_table("from 0 to 10 by 0.01")
  expect written(merged(band, Ladder<Mills>.from_table("at 5.005"), each(false, true)))
    == "from 0.000 to 5.000 by 0.010\nat 5.005\nfrom 5.010 to 10.000 by 0.010\n"
}

type Stride = Int where 1 <= it <= 60
type Many = Int where 1 <= it <= 400
type Offset = Int where -100 <= it <= 50_000

// The ways to describe the same rungs, each of which is stored differently.
type Form = list | steps | row_each | row_for_two

// Some of a band's rungs, which are `stride` steps apart, and a few other values.
data Sharer { form: Form, skipped: Stride, stride: Stride, count: Many, others: List<Offset> }
  where others.size <= 3

fn Sharer.rungs(self, from: Int, step: Int) -> List<Int> {
  shared = List.filled_by(@count, at => from + (@skipped - 1 + at * @stride) * step)
  Set.of(shared + @others.map(offset => from + offset)).keys().sorted()
}

fn band_through(rungs: [Int]) -> Text {
  if rungs.size == 1 { return "at {rungs[0]}" }

  steps = List.filled_by(rungs.size - 1, at => "{rungs[at + 1] - rungs[at]}")
  "from {rungs[0]} to {rungs[rungs.size - 1]} by {steps.join(" ")}"
}

fn Form.table_of(self, rungs: [Int]) -> Text {
  match self {
    :list => "at " + rungs.map(rung => "{rung}").join(" ")
    :steps => band_through(rungs)
    :row_each => rungs.map(rung => "at {rung}").join("\n")
    :row_for_two => rungs.chunks(2).map(pair => band_through(pair)).join("\n")
  }
}

// A band's row has up to six words. An added rung may take a row or two, or a short list.
fn expect_small(band: Ladder<Whole>, other: Ladder<Whole>) {
  added = other.size() - (other.intersect(band)?.size() else 0)
  for both in [band.merge(other), other.merge(band)] {
    expect both.size() == band.size() + added
    expect written(both).words().count() <= 6 + 60 * added
  }
}

test "a merge's size goes by the rungs that it adds to a band, and not those that it shares" (
  from: Small,
  step: Step,
  has_end: Bool,
  sharer: Sharer,
) {
  to = if has_end { " to {from + 30_000 * step}" } else { "" }
  band = Ladder<Whole>.from_table("from {from}{to} by {step}")
  expect_small(band, Ladder<Whole>.from_table(sharer.form.table_of(sharer.rungs(from, step))))
}

test "a merge's size goes by the rungs that it adds, even if they come round in a long cycle" (
  stride: Stride,
  count: Many,
  laps: Step,
) {
  steps = " {2 * stride}".repeat(count) + " 1 1"
  other = Ladder<Whole>.from_table("from 0 to {laps * (2 * stride * count + 2)} by{steps}")
  expect_small(endless<Whole>(0, 2), other)
}

test "a band stays whole if the other ladder's last row is its last rung" {
  expect_small(Ladder<Whole>.from_table("from 0 to 9 by 1"), Ladder<Whole>.from_table("at 0\nat 9"))
}

test "a lap that has only just begun isn't counted as adding rungs" {
  other = Ladder<Whole>.from_table("from 4 to 464 by 1 1 90 92 92 92 92")
  expect_small(endless<Whole>(0, 4), other)
}

// The rest look inside a grid, and count the rungs that its runs list.

fn band_grid(last: Int, step: Int) -> Grid {
  var rungs = Grid.empty()
  rungs.push_band(0, last + 1, step)
  rungs
}

fn stored(rungs: Grid) -> Int { rungs.runs.sum(kept => kept.cycle.size) }

const far = 1_000_000_000_000

expect stored(merge(band_grid(far, 2), band_grid(far, 5))) == 6

test "a few distant rungs don't make a merge list a fine band" {
  (fine, few) = (band_grid(far, 2), Grid.of([1, 1000, far - 1]))
  both = if each(true, false) { merge(fine, few) } else { merge(few, fine) }
  expect stored(both) <= 7 and both.size() == fine.size() + 2
  expect both.between(0, 5) == [0, 1, 2, 4]
  expect both.between(997, 1003) == [998, 1000, 1002]
  expect both.between(far - 4, far + 9) == [far - 4, far - 2, far - 1, far]
}

test "a very coarse band doesn't make a merge list a fine one" {
  both = merge(band_grid(far, 2), band_grid(far, far / 10 + 1))
  expect stored(both) <= 20 and both.size() == band_grid(far, 2).size() + 5
}

type Multiple = Int where 1 <= it <= 100_000

// A band that has every so many rungs of one of two finer bands, starting at any of them.
data Coarser { is_of_first: Bool, skipped: Multiple, multiple: Multiple }

test "rungs that a grid already has never lengthen its cycle" (
  first: Step,
  second: Step,
  additions: List<Coarser>,
) {
  fine = merge(band_grid(far, first), band_grid(far, second))
  var both = copy fine
  for at, addition in additions {
    step = if addition.is_of_first { first } else { second }
    var coarse = Grid.empty()
    coarse.push_band(step * addition.skipped, far + 1, step * addition.multiple)
    both = if at % 2 == 0 { merge(both, coarse) } else { merge(coarse, both) }

    expect both.size() == fine.size()
    expect both.runs.all(kept => kept.cycle.size <= stored(fine))
  }
}

test "a long list that's nearly all on a band only splits it where it adds a rung" {
  listed = Grid.of(List.filled_by(20_000, at => at * 1000) + [far - 1])
  both = merge(band_grid(far, 2), listed)
  expect stored(both) == 3 and both.size() == band_grid(far, 2).size() + 1
}
