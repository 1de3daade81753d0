// Repeats a pattern's numbers at each power of ten, as 4.7 gives 0.47, 47 and 470.

// Why a pattern was refused. Each number is a position in the pattern.
pub type Fault = start_not_positive | not_positive(Int) | needs_more_places(Int)

// Two numbers differ by a power of ten just when this is the same for both.
pub spec fn significant(number: Int) -> Int {
  decreases max(number, 0)
  claim if number > 0 { 0 < result <= number and result % 10 != 0 }

  if number > 0 and number % 10 == 0 { significant(number / 10) } else { number }
}

// Whether a value differs from one of the pattern's numbers by a power of ten.
pub spec fn is_repeat(pattern: [Int], value: Int) -> Bool {
  any number in pattern { significant(number) == significant(value) }
}

// Whether digits / 10, digits / 100 or a smaller one is in low..=high. The bounds are scaled up
// instead, since those aren't whole numbers.
pub spec fn has_fraction(digits: Int, low: Int, high: Int) -> Bool {
  any shift: Int { shift >= 1 and is_shifted_between(digits, shift, low, high) }
}

pub spec fn is_shifted_between(digits: Int, shift: Int, low: Int, high: Int) -> Bool {
  low * Int(10).power(shift) <= digits <= high * Int(10).power(shift)
}

// Lists the pattern's repeats in low..=high. They aren't in order, and may be listed twice.
pub fn expand(pattern: [Int], low: Int, high: Int) -> List<Int> fails Fault {
  claim terminates
  claim if fails fault {
    match fault {
      :start_not_positive => low <= 0
      :not_positive(at) => pattern.get(at) is some(number) and number <= 0
      :needs_more_places(at) =>
        pattern.get(at) is some(number) and has_fraction(significant(number), low, high)
    }
  }

  claim succeeds
    == (low > 0 and every number in pattern {
      number > 0 and not has_fraction(significant(number), low, high)
    })

  claim if succeeds {
    every value: Int {
      result.has(value) == (low <= value <= high and is_repeat(pattern, value))
    }
  }

  if low <= 0 { fail :start_not_positive }

  var rungs = List<Int>()
  for at, number in pattern {
    // The list has the repeats of the numbers so far, and nothing else.
    invariant every value: Int {
      rungs.has(value) == (low <= value <= high and is_repeat(pattern[..at], value))
    }

    if number <= 0 { fail :not_positive(at) }

    // Rounding such a rung, or leaving it out, would make a different ladder without saying so.
    digits = without_trailing_zeros(number)
    if has_fraction_between(digits, low, high) { fail :needs_more_places(at) }
    add_repeats(edit rungs, digits, low, high)
  }

  rungs
}

// Adds the repeats in low..=high of a number that has no trailing zeros.
fn add_repeats(edit rungs: List<Int>, digits: Int, low: Int, high: Int) {
  require digits > 0, digits % 10 != 0, low > 0
  claim terminates
  claim every value: Int {
    rungs.has(value)
      == ((old rungs).has(value) or (low <= value <= high and significant(value) == digits))
  }

  var repeat: i128 = digits
  while repeat <= high {
    decreases high - repeat
    invariant repeat > 0 and significant(repeat) == digits

    // Every repeat below this one has been added, and nothing else.
    invariant every value: Int {
      rungs.has(value)
        == ((old rungs).has(value)
          or (low <= value <= high and value < repeat and significant(value) == digits))
    }

    prove every value: Int {
      if repeat < value < repeat * 10 { significant(value) != digits }
    }

    if repeat >= low { rungs.push(Int(repeat)) }
    repeat *= 10
  }
}

fn without_trailing_zeros(number: Int) -> Int {
  require number > 0
  claim result > 0 and result == significant(number)

  var digits = number
  while digits % 10 == 0 {
    decreases digits

    digits /= 10
  }

  digits
}

fn has_fraction_between(digits: Int, low: Int, high: Int) -> Bool {
  require low > 0
  claim result == has_fraction(digits, low, high)

  var scale = 1
  spec var shift = 0
  while scale <= digits / 10 {
    invariant shift >= 0 and scale == Int(10).power(shift)
    invariant every tried in 1..=shift { not is_shifted_between(digits, tried, low, high) }

    scale *= 10
    spec shift += 1
    if i128(low) * scale <= digits <= i128(high) * scale {
      prove is_shifted_between(digits, shift, low, high)
      return true
    }
  }

  prove every further: Int {
    if further > shift { not is_shifted_between(digits, further, low, high) }
  } by {
    prove if further > shift { Int(10).power(further) >= Int(10).power(shift + 1) }
  }

  false
}
