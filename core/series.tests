type Near = Int where -30 <= it <= 30
type Short = Int where 1 <= it <= 12

fn listed(sketches: [(Near, Short)]) -> List<Series> {
  sketches.map(((anchor, step)) => Series { anchor, step })
}

fn is_in(all: [Series], value: Int) -> Bool { all.any(one => (value - one.anchor) % one.step == 0) }

test "solving matches trying every number" (
  firsts: List<(Near, Short)>,
  seconds: List<(Near, Short)>,
  start: Near,
) {
  (left, right) = (listed(firsts), listed(seconds))
  numbers = List.filled_by(150, offset => start + offset)
  expected = numbers.filter(value => is_in(left, value) and is_in(right, value))
  expect shared(left, right, start, start + numbers.size) == expected
}

test "the largest steps don't overflow" {
  (least, most) = (Int.min_value(), Int.max_value())
  first = Series { anchor: least, step: most }
  second = Series { anchor: most - 2, step: most - 1 }
  expect shared([first], [second], least, 1 << 63) == [-1]
  expect shared([second], [first], least, 1 << 63) == [-1]
}
