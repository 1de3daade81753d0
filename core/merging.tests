fn band(last: Int, step: Int) -> Grid {
  var rungs = Grid.empty()
  rungs.push_band(0, last + 1, step)
  rungs
}

fn stored(rungs: Grid) -> Int { rungs.runs.sum(kept => kept.cycle.size) }

const far = 1_000_000_000_000

expect stored(merge(band(far, 2), band(far, 5))) == 6

test "a few distant rungs don't make a merge list a fine band" {
  (fine, few) = (band(far, 2), Grid.of([1, 1000, far - 1]))
  merged = if each(true, false) { merge(fine, few) } else { merge(few, fine) }
  expect stored(merged) <= 7 and merged.size() == fine.size() + 2
  expect merged.between(0, 5) == [0, 1, 2, 4]
  expect merged.between(997, 1003) == [998, 1000, 1002]
  expect merged.between(far - 4, far + 9) == [far - 4, far - 2, far - 1, far]
}

test "nor does a very coarse band" {
  merged = merge(band(far, 2), band(far, far / 10 + 1))
  expect stored(merged) <= 20 and merged.size() == band(far, 2).size() + 5
}

type Step = Int where 1 <= it <= 9
type Multiple = Int where 1 <= it <= 100_000

// A band that has every so many rungs of one of two finer bands, starting at any of them.
data Coarser { is_of_first: Bool, skipped: Multiple, multiple: Multiple }

test "rungs that a grid already has never lengthen its cycle" (
  first: Step,
  second: Step,
  additions: List<Coarser>,
) {
  fine = merge(band(far, first), band(far, second))
  var merged = copy fine
  for at, addition in additions {
    step = if addition.is_of_first { first } else { second }
    var coarse = Grid.empty()
    coarse.push_band(step * addition.skipped, far + 1, step * addition.multiple)
    merged = if at % 2 == 0 { merge(merged, coarse) } else { merge(coarse, merged) }

    expect merged.size() == fine.size()
    expect merged.runs.all(kept => kept.cycle.size <= stored(fine))
  }
}

test "a long list that's nearly all on a band only splits it where it adds a rung" {
  listed = Grid.of(List.filled_by(20_000, at => at * 1000) + [far - 1])
  merged = merge(band(far, 2), listed)
  expect stored(merged) == 3 and merged.size() == band(far, 2).size() + 1
}
