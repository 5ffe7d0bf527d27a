// Combines, shifts and compares sets.

part of digitsets

// The numbers from 0 up that aren't in this set.
pub fn DigitSet.complement(self) -> DigitSet {
  claim result.base == @base
  claim every number: AnyNumber {
    result.contains(number.value) == (number.value >= 0 and not @contains(number.value))
  }

  DigitSet { base: @base, minimal: @minimal.complement() }
}

// The base of a combination of two sets, for claims. It has the lower of their state limits.
pub spec fn DigitSet.base_with(self, other: DigitSet) -> Base {
  Base { radix: @base.radix, max_states: min(@base.max_states, other.base.max_states) }
}

// Two sets can always be combined if the product of their sizes is within both of their limits.
pub spec fn DigitSet.fits_with(self, other: DigitSet) -> Bool {
  @base.radix == other.base.radix
    and @state_count() * other.state_count() <= min(@base.max_states, other.base.max_states)
}

// The numbers that are in either set.
pub fn DigitSet.union(self, other: DigitSet) -> DigitSet fails TooManyStates | DifferentBases {
  claim if succeeds { result.base == @base_with(other) }
  claim (fails DifferentBases(_)) == (@base.radix != other.base.radix)
  claim if @fits_with(other) { succeeds }
  claim if succeeds {
    every number: AnyNumber {
      result.contains(number.value) == (@contains(number.value) or other.contains(number.value))
    }
  }

  @combined(:union, other)
}

// The numbers that are in both sets.
pub fn DigitSet.intersection(self, other: DigitSet) -> DigitSet
    fails TooManyStates | DifferentBases {
  claim if succeeds { result.base == @base_with(other) }
  claim (fails DifferentBases(_)) == (@base.radix != other.base.radix)
  claim if @fits_with(other) { succeeds }
  claim if succeeds {
    every number: AnyNumber {
      result.contains(number.value) == (@contains(number.value) and other.contains(number.value))
    }
  }

  @combined(:intersection, other)
}

// The numbers that are in this set, and not in the other.
pub fn DigitSet.difference(self, other: DigitSet) -> DigitSet fails TooManyStates | DifferentBases {
  claim if succeeds { result.base == @base_with(other) }
  claim (fails DifferentBases(_)) == (@base.radix != other.base.radix)
  claim if @fits_with(other) { succeeds }
  claim if succeeds {
    every number: AnyNumber {
      result.contains(number.value)
        == (@contains(number.value) and not other.contains(number.value))
    }
  }

  @combined(:difference, other)
}

// The numbers that are in just one of the sets.
pub fn DigitSet.symmetric_difference(self, other: DigitSet) -> DigitSet
    fails TooManyStates | DifferentBases {
  claim if succeeds { result.base == @base_with(other) }
  claim (fails DifferentBases(_)) == (@base.radix != other.base.radix)
  claim if @fits_with(other) { succeeds }
  claim if succeeds {
    every number: AnyNumber {
      result.contains(number.value) == (@contains(number.value) != other.contains(number.value))
    }
  }

  @combined(:symmetric_difference, other)
}

fn DigitSet.combined(self, operator: Operator, other: DigitSet) -> DigitSet {
  claim if succeeds { result.base == @base_with(other) }

  check_same_radix(@base, other.base)
  base = Base { radix: @base.radix, max_states: min(@base.max_states, other.base.max_states) }
  base.set_of(algebra.combined(operator, @minimal.machine, other.minimal.machine, base.max_states))
}

// Adds `amount` to every member. If it's negative, the members that fall below 0 are dropped.
pub fn DigitSet.shift(self, amount: any Numeric) -> DigitSet fails TooManyStates {
  claim if succeeds { result.base == @base }
  claim if 2 * @base.digits(amount.exact().abs()).size * @state_count() < @base.max_states {
    succeeds
  }

  claim if succeeds {
    every number: AnyNumber {
      result.contains(number.value)
        == (number.value >= 0 and @contains(number.value - amount.exact()))
    }
  }

  @base.set_of(shifting.shifted(@minimal.machine, amount.as_integer(), @base.max_states))
}

// Returns true if the sets have the same members, however each was built.
pub fn DigitSet.equals(self, other: DigitSet) -> Bool fails DifferentBases {
  claim fails == (@base.radix != other.base.radix)
  claim if succeeds {
    result == every number: AnyNumber { @contains(number.value) == other.contains(number.value) }
  }

  check_same_radix(@base, other.base)
  proof if are_alike(@minimal.machine, 0, other.minimal.machine, 0) {
    canonical.is_unique(@minimal.machine, other.minimal.machine)
  }

  @minimal.machine == other.minimal.machine
}

// Returns the smallest number that's in just one of the sets, or none if they're equal.
pub fn DigitSet.first_difference(self, other: DigitSet) -> Nat? fails DifferentBases {
  claim fails == (@base.radix != other.base.radix)
  claim if succeeds and result is some(first) {
    @contains(first.value()) != other.contains(first.value())
      and every lower in 0..first.value() { @contains(lower) == other.contains(lower) }
  }

  claim if succeeds and result is none {
    every number: AnyNumber { @contains(number.value) == other.contains(number.value) }
  }

  check_same_radix(@base, other.base)
  number_of(try comparison.first_difference(@minimal.machine, other.minimal.machine), @base.radix)
}

// Returns true if the set has no members.
pub fn DigitSet.is_empty(self) -> Bool {
  claim result == every number: AnyNumber { not @contains(number.value) }

  proof canonical.empty_has_one_state(@minimal.machine)
  @minimal.machine.accepts == [false]
}

fn check_same_radix(left: Base, right: Base) {
  if left.radix != right.radix { fail DifferentBases { left: left.radix, right: right.radix } }
}
