// The machine for the numbers that leave a given remainder.

part proofs/remainders

import ./digits { Radix }
import ./machine { AnyList, AnyNumber, Machine, StateLimit, TooManyStates, explore }

pub type Modulus = Int where it >= 1

// A state is a remainder that the unread digits still have to leave, or none if it's too late.
// A factor that the modulus shares with the radix is used up as digits are read, so the multiples
// of 10^18 need only 20 states in base 10.
pub fn with_remainder(radix: Radix, limit: StateLimit, modulus: Modulus, remainder: Int) -> Machine
    fails TooManyStates {
  require 0 <= remainder < modulus
  claim if modulus < limit { succeeds }
  claim if succeeds {
    result.radix == radix and result.size() <= limit and result.is_breadth_first()
  }

  claim if succeeds {
    every number: AnyNumber {
      result.holds(0, number.value) == (number.value >= 0 and number.value % modulus == remainder)
    }
  }

  stages = stages_of(modulus, radix)
  start: Need? = Need { stage: 0, remainder }
  spec closed = AnyList<Need?> { items: possible_needs(stages, remainder) }
  proof needs_are_few(stages, radix, remainder)
  prove every key in closed.items {
    every digit in 0..radix {
      if key is some(need) {
        need.after(digit, stages) returns _ and closed.items.has(need.after(digit, stages))
      }
    }
  } by {
    if key is some(need) {
      step_is_sound(need, digit, need.after(digit, stages), stages, radix)
    }
  }

  found = explore(radix, limit, start, (need, digit) => (try need).after(digit, stages))
  accepts = found.keys.map(key => key is some(need) and need.remainder == 0)
  spec needs = found.keys
  machine = Machine { radix, targets: found.targets, accepts }
  prove every number: AnyNumber {
    machine.holds(0, number.value) == (number.value >= 0 and number.value % modulus == remainder)
  } by {
    needs_hold(machine, needs, stages, 0, number.value)
  }

  machine
}

// How reading a digit changes a modulus. It loses the factor that it has in `common` with the
// radix, and `inverse` undoes multiplying by the rest of the radix, modulo `next_modulus`.
type Stage { common: Int, next_modulus: Int, inverse: Int }

// The last stage has no common factor left, and serves for all further digits.
fn stages_of(modulus: Modulus, radix: Radix) -> List<Stage> {
  claim are_stages(result, radix) and result[0].modulus() == modulus

  var stages = List<Stage>(), rest: Int = modulus
  loop {
    invariant every stage in stages { stage.common >= 2 }

    common = rest.gcd(radix)
    proof quotients_are_coprime(radix, rest, common)
    rest /= common
    stages.push(Stage { common, next_modulus: rest, inverse: inverse_of(radix / common, rest) })
    if common == 1 { return stages }
  }
}

type Need { stage: Int, remainder: Int }

// Solves "digit + radix * rest leaves this remainder" for the remainder of `rest`.
fn Need.after(self, digit: Int, stages: [Stage]) -> Need? {
  stage = stages[@stage]
  owed = @remainder - digit
  if owed % stage.common != 0 { return none }

  scaled = (owed / stage.common).floor_mod(stage.next_modulus)
  remainder = Int(i128(scaled) * stage.inverse % stage.next_modulus)
  Need { stage: min(@stage + 1, stages.size - 1), remainder }
}

// Returns the number whose product with `number` leaves 1, by Euclid's extended algorithm. The two
// arguments must have no common factor.
fn inverse_of(number: Int, modulus: Int) -> Int {
  proved require number >= 0, modulus >= 1, are_coprime(number, modulus)
  claim 0 <= result < modulus and (result * number - 1) % modulus == 0

  var larger = modulus, smaller = number % modulus
  var larger_factor: i128 = 0, smaller_factor: i128 = 1

  // Each of the pair is its factor times `number`, plus some laps of the modulus. And both
  // arguments are made of multiples of the pair, so the last `larger` divides them.
  spec var laps = (1, -(number / modulus))
  spec var number_parts = (number / modulus, 1)
  spec var modulus_parts = (1, 0)
  while smaller > 0 {
    invariant larger > 0 and smaller >= 0
    invariant larger == larger_factor * number + laps.0 * modulus
    invariant smaller == smaller_factor * number + laps.1 * modulus
    invariant number == number_parts.0 * larger + number_parts.1 * smaller
    invariant modulus == modulus_parts.0 * larger + modulus_parts.1 * smaller

    times = larger / smaller
    spec laps = (laps.1, laps.0 - times * laps.1)
    spec number_parts = (number_parts.0 * times + number_parts.1, number_parts.0)
    spec modulus_parts = (modulus_parts.0 * times + modulus_parts.1, modulus_parts.0)
    (larger, smaller) = (smaller, larger % smaller)
    (larger_factor, smaller_factor) = (smaller_factor, larger_factor - times * smaller_factor)
  }

  proof {
    // `larger` divides both arguments.
    is_multiple(number, number_parts.0, larger)
    is_multiple(modulus, modulus_parts.0, larger)

    // And they have no common factor.
    prove larger == 1
  }

  Int(larger_factor).floor_mod(modulus)
}
