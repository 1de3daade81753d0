// Repeats a number at each power of ten, as 4.7 gives 0.47, 47 and 470.

// Two numbers differ by a power of ten just when this is the same for both.
pub spec fn significant(number: Int) -> Int {
  decreases max(number, 0)
  claim if number > 0 { 0 < result <= number and result % 10 != 0 }

  if number > 0 and number % 10 == 0 { significant(number / 10) } else { number }
}

// Whether digits / 10, digits / 100 or a smaller one is in low..=high. The bounds are scaled up
// instead, since those aren't whole numbers.
pub spec fn has_fraction(digits: Int, low: Int, high: Int) -> Bool {
  any shift: Int { shift >= 1 and is_shifted_between(digits, shift, low, high) }
}

pub spec fn is_shifted_between(digits: Int, shift: Int, low: Int, high: Int) -> Bool {
  low * Int(10).power(shift) <= digits <= high * Int(10).power(shift)
}

// Returns the number's repeats in low..=high, or none if one of them isn't a whole number.
pub fn repeats(number: Int, low: Int, high: Int) -> List<Int>? {
  require number > 0, low > 0
  claim terminates
  claim (result is none) == has_fraction(significant(number), low, high)
  claim if result is some(found) {
    every value: Int {
      found.has(value) == (low <= value <= high and significant(value) == significant(number))
    }
  }

  digits = without_trailing_zeros(number)
  if has_fraction_between(digits, low, high) { return none }

  var found = List<Int>(), repeat: i128 = digits
  while repeat <= high {
    decreases high - repeat
    invariant repeat > 0 and significant(repeat) == digits

    // Every repeat below this one has been found, and nothing else.
    invariant every value: Int {
      found.has(value) == (low <= value <= high and value < repeat and significant(value) == digits)
    }

    prove every value: Int {
      if repeat < value < repeat * 10 { significant(value) != digits }
    }

    if repeat >= low { found.push(Int(repeat)) }
    repeat *= 10
  }

  found
}

fn without_trailing_zeros(number: Int) -> Int {
  require number > 0
  claim result > 0 and result == significant(number)

  var digits = number
  while digits % 10 == 0 {
    decreases digits

    digits /= 10
  }

  digits
}

fn has_fraction_between(digits: Int, low: Int, high: Int) -> Bool {
  require low > 0
  claim result == has_fraction(digits, low, high)

  var scale = 1
  spec var shift = 0
  while scale <= digits / 10 {
    invariant shift >= 0 and scale == Int(10).power(shift)
    invariant every tried in 1..=shift { not is_shifted_between(digits, tried, low, high) }

    scale *= 10
    spec shift += 1
    if i128(low) * scale <= digits <= i128(high) * scale {
      prove is_shifted_between(digits, shift, low, high)
      return true
    }
  }

  prove every further: Int {
    if further > shift { not is_shifted_between(digits, further, low, high) }
  } by {
    prove if further > shift { Int(10).power(further) >= Int(10).power(shift + 1) }
  }

  false
}
