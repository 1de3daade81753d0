type Cents = Decimal(2)
type Mills = Decimal(3)
type Whole = Decimal(0)
type Finest = Decimal(18)

expect "{of(-125, 5)} {of(1250, 2)} {of(0, 0)}" == "-0.00125 12.50 0"
expect "{of(i128.min_value(), 36)}" == "-170.141183460469231731687303715884105728"

test "a conversion never rounds unless it's asked to" {
  expect of(-1200, 4).to<Cents>() == -0.12 and of(7, 0).to<Cents>() == 7
  expect of(-1250, 4).to<Cents>() is none
  expect of(-1250, 4).round<Cents>(:half_even) == -0.12
  expect of(1, 36).round<Cents>(:ceiling) == 0.01
}

test "a number that's too large doesn't convert" {
  large = of(each(i128(Int.max_value()), i128.max_value(), i128.min_value()), 0)
  expect large.to<Cents>() is none and large.round<Cents>(:down) is none
}

test "each way of rounding breaks a tie as it says" {
  ties = [-135, -125, 125, 135].map(units => of(units, 3))
  expect ties.filter_map(tie => tie.round<Cents>(:half_up)) == [-0.14, -0.13, 0.13, 0.14]
  expect ties.filter_map(tie => tie.round<Cents>(:half_down)) == [-0.13, -0.12, 0.12, 0.13]
  expect ties.filter_map(tie => tie.round<Cents>(:half_even)) == [-0.14, -0.12, 0.12, 0.14]
}

type Zeros = Int where 0 <= it <= 18

test "an Exact rounds as a Decimal does, however many zeros it ends with" (
  value: Mills,
  zeros: Zeros,
) {
  number = of(i128(value.units) * Int(10).pow(zeros), Mills.places + zeros)
  for rounding in Round.all {
    expect number.round<Whole>(rounding) == Whole.from_decimal(value, rounding)
    expect number.round<Cents>(rounding) == Cents.from_decimal(value, rounding)
    expect number.round<Finest>(rounding) == Finest.from_decimal(value, rounding)
  }
}

test "an Exact's text has every digit, with the point in the right place" (
  units: i128,
  places: Places,
) {
  number = of(units, places)
  text = "{number}"
  (whole, fraction) = text.trim_prefix("-").cut('.')
  expect fraction?.size == if places == 0 { none } else { places }
  expect whole == "0" or whole[0] != '0'

  sign = if text.starts_with("-") { -1 } else { 1 }
  var read_back: i128 = 0
  for digit in concat([whole, fraction else ""]) {
    read_back = read_back * 10 + sign * (try digit.to_digit(10))
  }

  expect read_back == units
}

expect of(0, 4).is_zero() and not of(1, 36).is_zero() and not of(-1, 36).is_zero()
