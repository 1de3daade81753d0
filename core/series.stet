// Finds where two evenly spaced series meet, without going through either one. This is the Chinese
// remainder theorem.

import ./run { Edge }

pub type Step = Int where it > 0

// The numbers that are a whole number of steps above or below the anchor.
pub data Series { anchor: Int, step: Step }

pub spec fn Series.has(self, value: Int) -> Bool { (value - @anchor) % @step == 0 }

pub spec fn is_in_any(all: [Series], value: Int) -> Bool {
  any one in all { one.has(value) }
}

// Lists the numbers in start..end that are in a series of each list.
pub fn shared(firsts: [Series], seconds: [Series], start: Edge, end: Edge) -> List<Int> {
  claim run.is_rising(result)
  claim every value: Int {
    result.has(value)
      == (start <= value < end and is_in_any(firsts, value) and is_in_any(seconds, value))
  }

  var found = List<Int>()
  for i, first in firsts {
    invariant every value: Int {
      found.has(value)
        == (start <= value < end and is_in_any(firsts[..i], value) and is_in_any(seconds, value))
    }

    found.extend(seconds.flat_map(second => meetings(first, second, start, end)))
  }

  found.sort()
  found.dedup()
  found
}

// Lists the numbers in start..end that are in both series.
fn meetings(first: Series, second: Series, start: Edge, end: Edge) -> List<Int> {
  claim every value: Int {
    result.has(value) == (start <= value < end and first.has(value) and second.has(value))
  }

  (divisor, inverse) = euclid(first.step, second.step)
  gap = i128(second.anchor) - first.anchor

  // Steps of either series only change the gap by multiples of the divisor.
  if gap % divisor != 0 {
    prove every value: Int { not (first.has(value) and second.has(value)) } by {
      if first.has(value) and second.has(value) { gap_is_divisible(first, second, divisor, value) }
    }

    return []
  }

  // The first series meets the second after `steps` steps, and then after every `spacing` more.
  spacing = second.step / divisor
  steps = (gap / divisor * inverse).floor_mod(spacing)

  meeting = first.anchor + steps * first.step
  period = i128(spacing) * first.step
  prove every value: Int {
    (first.has(value) and second.has(value)) == ((value - meeting) % period == 0)
  } by {
    meet_once_a_period(first, second, divisor, inverse, spacing, steps, value)
  }

  list_repeats(meeting, period, start, end)
}

// Lists the numbers in start..end that are a whole number of periods from the anchor.
fn list_repeats(anchor: i128, period: i128, start: Edge, end: Edge) -> List<Int> {
  require -(1 << 126) <= anchor <= 1 << 126, 0 < period <= 1 << 126
  claim every value: Int {
    result.has(value) == (start <= value < end and (value - anchor) % period == 0)
  }

  var found = List<Int>(), next = start + (anchor - start).floor_mod(period)
  while next < end {
    decreases end - next
    invariant next >= start and (next - anchor) % period == 0

    found.push(Int(next))
    next += period
  }

  found
}

// Returns the greatest common divisor, and a number of steps that ends that far above a multiple of
// the modulus.
fn euclid(step: Step, modulus: Step) -> (Step, Int) {
  claim step % result.0 == 0 and modulus % result.0 == 0
  claim 0 <= result.1 < modulus and (result.1 * step - result.0) % modulus == 0

  var divisor: Int = modulus, rest: Int = step, inverse = 0, next = 1 % modulus
  while rest > 0 {
    decreases rest
    invariant divisor > 0 and rest >= 0 and divisor.gcd(rest) == modulus.gcd(step)
    invariant 0 <= inverse < modulus and (inverse * step - divisor) % modulus == 0
    invariant 0 <= next < modulus and (next * step - rest) % modulus == 0

    proof remainder_keeps_divisor(divisor, rest)
    (inverse, next) = (next, Int((inverse - i128(divisor / rest) * next).floor_mod(modulus)))
    (divisor, rest) = (rest, divisor % rest)
  }

  (divisor, inverse)
}

proof fn remainder_keeps_divisor(a: Step, b: Step) { claim b.gcd(a % b) == a.gcd(b) }

proof fn gap_is_divisible(first: Series, second: Series, divisor: Int, value: Int) {
  require divisor > 0, first.step % divisor == 0, second.step % divisor == 0
  require first.has(value), second.has(value)
  claim (second.anchor - first.anchor) % divisor == 0
}

proof fn meet_once_a_period(
  first: Series,
  second: Series,
  divisor: Int,
  inverse: Int,
  spacing: Int,
  steps: Int,
  value: Int,
) {
  require divisor > 0, first.step % divisor == 0, second.step == spacing * divisor, spacing > 0
  require (inverse * first.step - divisor) % second.step == 0
  require (second.anchor - first.anchor) % divisor == 0
  require steps == ((second.anchor - first.anchor) / divisor * inverse).floor_mod(spacing)
  claim (first.has(value) and second.has(value))
    == ((value - (first.anchor + steps * first.step)) % (spacing * first.step) == 0)
}
