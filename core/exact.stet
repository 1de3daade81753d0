// The remainder of a product, which can have more decimal places than any Decimal does.

// As many as two Decimals have between them.
pub type Places = Int where 0 <= it <= 36

// The number count / 10^scale. The fields are private so that users don't get an == by which 0.5
// isn't 0.50.
pub type Exact { count: i128, scale: Places }

pub fn of(units: i128, places: Places) -> Exact { Exact { count: units, scale: places } }

pub fn Exact.units(self) -> i128 { @count }

pub fn Exact.places(self) -> Int { @scale }

pub fn Exact.is_zero(self) -> Bool {
  claim result == (@gap(0, 0) == 0)

  @count == 0
}

// Returns none if D is too small or has too few places for it. Nothing is rounded.
pub fn Exact.to<D: Decimal>(self) -> D? {
  claim every value: D { (result == value) == (@gap(value.units, D.places) == 0) }

  floor = @round<D>(:floor)
  if floor == @round<D>(:ceiling) { floor } else { none }
}

// Rounds to D's places, or returns none if D is too small for the result.
pub fn Exact.round<D: Decimal>(self, rounding: Round) -> D? {
  claim every value: D {
    (result == value) == @is_rounded_to(value.units, D.places, rounding)
  }

  D.units(try Int.of(try @units_at(D.places, rounding)))
}

fn Exact.units_at(self, places: Places, rounding: Round) -> i128? {
  claim every units: i128 { (result == units) == @is_rounded_to(units, places, rounding) }

  if places >= @scale {
    @count.checked_mul(power_of_ten(places - @scale))
  } else {
    @count.div_round(power_of_ten(@scale - places), rounding)
  }
}

// It's worked out in halves, since each of those fits in an Int.
fn power_of_ten(exponent: Places) -> i128 {
  claim result == Int(10).power(exponent)

  i128(Int(10).pow(exponent / 2)) * Int(10).pow(exponent - exponent / 2)
}

// It prints with all of its places, as a Decimal does.
pub Exact is Shown {
  fn text(self) -> Text {
    var digits = @count.text().trim_prefix("-").pad_start(@scale + 1, '0')
    if @scale > 0 { digits.insert(digits.size - @scale, ".") }
    if @count < 0 { "-{digits}" } else { digits }
  }
}

// Terms for the claims, which count in the smaller unit of the two numbers that they compare

// How far this is above units / 10^places.
pub spec fn Exact.gap(self, units: Int, places: Int) -> Int {
  @count * Int(10).power(max(places - @scale, 0)) - units * Int(10).power(max(@scale - places, 0))
}

// Whether units / 10^places is less than one of its units from this, and on the side that's asked
// for.
pub spec fn Exact.is_rounded_to(self, units: Int, places: Int, rounding: Round) -> Bool {
  gap = @gap(units, places)
  unit = Int(10).power(max(@scale - places, 0))
  is_nearest = -unit < 2 * gap < unit
  is_tie = 2 * gap == unit or 2 * gap == -unit
  is_toward_zero = if @count < 0 { gap <= 0 } else { gap >= 0 }
  is_away_from_zero = if @count < 0 { gap >= 0 } else { gap <= 0 }
  -unit < gap < unit and match rounding {
    :floor => gap >= 0
    :ceiling => gap <= 0
    :down => is_toward_zero
    :up => is_away_from_zero
    :half_down => is_nearest or (is_tie and is_toward_zero)
    :half_up => is_nearest or (is_tie and is_away_from_zero)
    :half_even => is_nearest or (is_tie and units % 2 == 0)
  }
}
