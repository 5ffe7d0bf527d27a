// Sets of whole numbers that are described by their digits and remainders.
//
// A `Base` makes sets from conditions. Each set is kept as the smallest machine that reads a
// number's digits, so nothing here has to visit the numbers one by one.

pub module

import big { Integer, Nat }
import ./core/digits { digits_of }
import ./core/machine { Machine }
import ./core/minimize { minimized }
import ./core/remainders

pub type Radix = digits.Radix
pub type Modulus = remainders.Modulus
pub type StateLimit = machine.StateLimit
pub type TooManyStates = machine.TooManyStates

// A number that's given to a set may be an Int, a big.Nat or a big.Integer.
pub trait Numeric { as_integer(self) -> Integer uses nothing }

Int is Numeric {
  fn as_integer(self) -> Integer { Integer.from_int(self) }
}

Nat is Numeric {
  fn as_integer(self) -> Integer { @to_integer() }
}

Integer is Numeric {
  fn as_integer(self) -> Integer { self }
}

// A way of writing numbers, and the most states that a machine for its sets may have.
pub type Base { pub readonly radix: Radix, pub readonly max_states: StateLimit }

// The default limit is a million states. Above base 64 it's lower, to keep a table within 256 MB.
pub fn Base.new(radix: Radix, max_states: StateLimit? = none) -> Base {
  Base { radix, max_states: max_states else min(1_000_000, 64_000_000 / radix) }
}

// A set of the numbers from 0 up, which may be infinite.
pub type DigitSet { pub readonly base: Base, machine: Machine }

fn Base.set_of(self, machine: Machine) -> DigitSet {
  DigitSet { base: self, machine: minimized(machine) }
}

// The numbers that leave this remainder when they're divided by `modulus`.
pub fn Base.remainder(self, modulus: Modulus, remainder: Int) -> DigitSet fails TooManyStates {
  require 0 <= remainder < modulus

  @set_of(remainders.with_remainder(@radix, @max_states, modulus, remainder))
}

// Returns true if the number is a member. A negative one never is.
pub fn DigitSet.has(self, number: any Numeric) -> Bool {
  value = number.as_integer()
  not value.negative and @machine.accepts_digits(digits_of(value.magnitude, @base.radix))
}

// The number of states in the set's machine, which is the fewest that could read it.
pub fn DigitSet.state_count(self) -> Size { @machine.size() }
