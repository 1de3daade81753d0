// Repeats a number at each power of ten, as 4.7 gives 0.47, 47 and 470.

// Two numbers differ by a power of ten just when this is the same for both.
pub spec fn significant(number: Int) -> Int {
  decreases max(number, 0)
  claim if number > 0 { 0 < result <= number and result % 10 != 0 }

  if number > 0 and number % 10 == 0 { significant(number / 10) } else { number }
}

// Returns the number's repeats in low..=high, or none if one of them isn't a whole number.
pub fn repeats(number: Int, low: Int, high: Int) -> List<Int>? {
  require number > 0, low > 0
  claim terminates
  claim if result is some(found) {
    every value: Int {
      found.has(value) == (low <= value <= high and significant(value) == significant(number))
    }
  }

  digits = without_trailing_zeros(number)
  if has_fraction_between(digits, low, high) { return none }

  var found = List<Int>(), repeat: i128 = digits
  while repeat <= high {
    decreases high - repeat
    invariant repeat > 0 and significant(repeat) == digits
    invariant every value: Int {
      found.has(value) == (low <= value <= high and value < repeat and significant(value) == digits)
    }

    prove every value: Int {
      if repeat < value < repeat * 10 { significant(value) != digits }
    }

    if repeat >= low { found.push(Int(repeat)) }
    repeat *= 10
  }

  found
}

fn without_trailing_zeros(number: Int) -> Int {
  require number > 0
  claim result > 0 and result == significant(number)

  var digits = number
  while digits % 10 == 0 {
    decreases digits

    digits /= 10
  }

  digits
}

// Whether digits / 10, digits / 100 or a smaller one is in low..=high. The bounds are scaled up
// instead, since those aren't whole numbers.
fn has_fraction_between(digits: Int, low: Int, high: Int) -> Bool {
  var scale = 1
  while scale <= digits / 10 {
    scale *= 10
    if i128(low) * scale <= digits <= i128(high) * scale { return true }
  }

  false
}
