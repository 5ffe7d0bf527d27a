// Makes sets from lists, bounds and remainders.

part of digitsets

// All of the numbers from 0 up.
pub fn Base.everything(self) -> DigitSet {
  claim result.base == self and result.state_count() == 1
  claim every number: AnyNumber { result.contains(number.value) == (number.value >= 0) }

  @set_of(algebra.constant(@radix, true))
}

// The empty set.
pub fn Base.nothing(self) -> DigitSet {
  claim result.base == self
  claim every number: AnyNumber { not result.contains(number.value) }

  @set_of(algebra.constant(@radix, false))
}

// Just these numbers, which may be in any order and may repeat. None of them may be negative.
pub fn Base.exactly(self, numbers: [any Numeric]) -> DigitSet fails TooManyStates {
  claim if succeeds { result.base == self }
  claim if 2 * numbers.sum(listed => @digits(listed.exact()).size) + 4 <= @max_states { succeeds }
  claim if succeeds {
    every number: AnyNumber {
      result.contains(number.value) == any listed in numbers { listed.exact() == number.value }
    }
  }

  members = numbers.map(number => natural(number) else panic("a set can't have a negative number"))
  @set_of(listed.machine_for(@radix, @max_states, members))
}

// The numbers from `start` up.
pub fn Base.at_least(self, start: any Numeric) -> DigitSet fails TooManyStates {
  claim if succeeds { result.base == self }
  claim if start.exact() <= 0 or 2 * @digits(start.exact()).size < @max_states { succeeds }
  claim if succeeds {
    every number: AnyNumber {
      result.contains(number.value) == (number.value >= max(start.exact(), 0))
    }
  }

  if start.as_integer().sign() <= 0 { @everything() } else { @everything().shift(start) }
}

// The numbers from 0 up to `end`, without `end` itself.
pub fn Base.below(self, end: any Numeric) -> DigitSet fails TooManyStates {
  claim if succeeds { result.base == self }
  claim if end.exact() <= 0 or 2 * @digits(end.exact()).size < @max_states { succeeds }
  claim if succeeds {
    every number: AnyNumber {
      result.contains(number.value) == (0 <= number.value < end.exact())
    }
  }

  @at_least(end).complement()
}

// The numbers that leave this remainder when they're divided by `modulus`.
pub fn Base.remainder(self, modulus: Modulus, remainder: Int) -> DigitSet fails TooManyStates {
  require 0 <= remainder < modulus
  claim if succeeds { result.base == self }
  claim if modulus < @max_states { succeeds }
  claim if succeeds {
    every number: AnyNumber {
      result.contains(number.value) == (number.value >= 0 and number.value % modulus == remainder)
    }
  }

  @set_of(remainders.with_remainder(@radix, @max_states, modulus, remainder))
}
