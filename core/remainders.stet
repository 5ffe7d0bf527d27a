// The machine for the numbers that leave a given remainder.

import ./digits { Radix }
import ./machine { Machine, StateLimit, TooManyStates, explore }

pub type Modulus = Int where it >= 1

// A state is a remainder that the unread digits still have to leave, or none if it's too late.
// A factor that the modulus shares with the radix is used up as digits are read, so the multiples
// of 10^18 need only 20 states in base 10.
pub fn with_remainder(radix: Radix, limit: StateLimit, modulus: Modulus, remainder: Int) -> Machine
    fails TooManyStates {
  require 0 <= remainder < modulus

  stages = stages_of(modulus, radix)
  start: Need? = Need { stage: 0, remainder }
  found = explore(radix, limit, start, (need, digit) => (try need).after(digit, stages))
  accepts = found.keys.map(key => key is some(need) and need.remainder == 0)
  Machine { radix, targets: found.targets, accepts }
}

// How reading a digit changes a modulus. It loses the factor that it has in `common` with the
// radix, and `inverse` undoes multiplying by the rest of the radix, modulo `next_modulus`.
type Stage { common: Int, next_modulus: Int, inverse: Int }

// The last stage has no common factor left, and serves for all further digits.
fn stages_of(modulus: Modulus, radix: Radix) -> List<Stage> {
  var stages = List<Stage>(), rest: Int = modulus
  loop {
    common = rest.gcd(radix)
    rest /= common
    stages.push(Stage { common, next_modulus: rest, inverse: inverse_of(radix / common, rest) })
    if common == 1 { return stages }
  }
}

type Need { stage: Int, remainder: Int }

// Solves "digit + radix * rest leaves this remainder" for the remainder of `rest`.
fn Need.after(self, digit: Int, stages: [Stage]) -> Need? {
  stage = stages[@stage]
  owed = @remainder - digit
  if owed % stage.common != 0 { return none }

  scaled = (owed / stage.common).floor_mod(stage.next_modulus)
  remainder = Int(i128(scaled) * stage.inverse % stage.next_modulus)
  Need { stage: min(@stage + 1, stages.size - 1), remainder }
}

// Returns the number whose product with `number` leaves 1, by Euclid's extended algorithm. The two
// arguments must have no common factor.
fn inverse_of(number: Int, modulus: Int) -> Int {
  var larger = modulus, smaller = number % modulus
  var larger_factor: i128 = 0, smaller_factor: i128 = 1
  while smaller > 0 {
    times = larger / smaller
    (larger, smaller) = (smaller, larger % smaller)
    (larger_factor, smaller_factor) = (smaller_factor, larger_factor - times * smaller_factor)
  }

  Int(larger_factor).floor_mod(modulus)
}
