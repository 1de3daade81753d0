import ladder { Ladder }
import ./helpers { Finest, Price, Whole, values }

test "a pattern repeats both up and down, however it's written" {
  patterns: List<List<Price>> = [[1, 2, 5], [500, 200, 100], [1, 2, 5, 10], [0.01, 20, 0.5]]
  for pattern in patterns {
    coins = Ladder<Price>.from_decades(pattern, from: 0.02, to: 30)
    expect values(coins) == [0.02, 0.05, 0.1, 0.2, 0.5, 1, 2, 5, 10, 20]
  }
}

test "a pattern with no end goes as far as its type does" {
  steps = Ladder<Whole>.from_decades([1, 2, 5], from: 1)
  expect steps.size() == 57 and steps.top().value == 5_000_000_000_000_000_000
}

test "a number above the last rung that an endless pattern's type holds snaps back to it" {
  steps = Ladder<Finest>.from_decades([1, 2, 5], from: 1)
  nearest = steps.snap(9, :nearest)
  expect steps.size() == 3 and nearest.rung.value == 5 and nearest.remainder == 4
  expect steps.snap(9, :ceiling) fails :no_rung_above
}

test "a rung that the type can't hold is refused, but only if it's in range" {
  expect Ladder<Price>.from_decades([1, 4.7], from: 0.04) fails :too_many_places(1)
  expect values(Ladder<Price>.from_decades([1, 4.7], from: 0.05, to: 1)) == [0.1, 0.47, 1]
  expect values(Ladder<Price>.from_decades([1, 4.7], from: 0.01, to: 0.04)) == [0.01]

  largest = Whole.units(Int.max_value())
  expect Ladder<Whole>.from_decades([largest], from: 9, to: 10) fails :too_many_places(0)
  expect values(Ladder<Whole>.from_decades([largest], from: largest)) == [largest]
}

test "a bad pattern or range is refused" {
  expect Ladder<Price>.from_decades([1], from: each(0, -1)) fails :start_not_positive
  expect Ladder<Price>.from_decades([1, each(0, -2)], from: 1) fails :pattern_not_positive(1)
  expect Ladder<Price>.from_decades([], from: 1) fails :no_rungs
  expect Ladder<Price>.from_decades([1], from: 2, to: each(9, 1, -5)) fails :no_rungs
}

test "the first faulty number of a pattern is the one that's reported" {
  expect Ladder<Price>.from_decades([4.7, 0], from: 0.01) fails :too_many_places(0)
  expect Ladder<Price>.from_decades([0, 4.7], from: 0.01) fails :pattern_not_positive(0)
}

type Small = Int where 1 <= it <= 999

test "a pattern's rungs match trying every power of ten" (number: Small, from: Small, to: Small) {
  thousandths = List
    .filled_by(7, power => number * Int(10).pow(power))
    .filter(repeat => from * 1000 <= repeat <= to * 1000)

  if thousandths.is_empty() {
    expect repeated(number, from, to) fails :no_rungs
  } else if thousandths.any(repeat => repeat % 1000 != 0) {
    expect repeated(number, from, to) fails :too_many_places(0)
  } else {
    expect repeated(number, from, to) == thousandths.map(repeat => Whole(repeat / 1000))
  }
}

fn repeated(number: Int, from: Int, to: Int) -> List<Whole> {
  values(Ladder<Whole>.from_decades([Whole(number)], Whole(from), Whole(to)))
}
