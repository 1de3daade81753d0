type Cents = Decimal(2)

expect "{of(-125, 5)} {of(1250, 2)} {of(0, 0)}" == "-0.00125 12.50 0"
expect "{of(i128.min_value(), 36)}" == "-170.141183460469231731687303715884105728"

test "a conversion never rounds unless it's asked to" {
  expect of(-1200, 4).to<Cents>() == -0.12 and of(7, 0).to<Cents>() == 7
  expect of(-1250, 4).to<Cents>() is none
  expect of(-1250, 4).round<Cents>(:half_even) == -0.12
  expect of(1, 36).round<Cents>(:ceiling) == 0.01
}

test "a number that's too large doesn't convert" {
  large = of(each(i128(Int.max_value()), i128.max_value(), i128.min_value()), 0)
  expect large.to<Cents>() is none and large.round<Cents>(:down) is none
}
