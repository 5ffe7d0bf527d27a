// A claim on a function that takes a closure is only proved for the closures that the package gives
// it. These give it a lookup in any table, which can stand for any test or rule of a caller's.

import ./digitsets { Base, DigitSet, TooManyStates, Width }

pub fn neighbors_from(base: Base, allowed: Set<(Int, Int)>, width: Width?) -> DigitSet
    fails TooManyStates {
  base.neighbors((left, right) => allowed.has((left, right)), width)
}

pub fn digits_from(base: Base, allowed: Set<Int>, width: Width?) -> DigitSet fails TooManyStates {
  base.only_digits(digit => allowed.has(digit), width)
}

pub fn rule_from(
  base: Base,
  start: Int,
  steps: Map<(Int, Int), Int>,
  accepted: Set<Int>,
  width: Width?,
) -> DigitSet fails TooManyStates {
  base.custom(
    start,
    (memory, digit) => steps.get((memory, digit)),
    memory => accepted.has(memory),
    width,
  )
}
