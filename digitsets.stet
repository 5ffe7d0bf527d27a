// Sets of whole numbers that are described by their digits and remainders.
//
// A `Base` makes sets from conditions. Each set is kept as the smallest machine that reads a
// number's digits, so nothing here has to visit the numbers one by one.
//
// This file has the types, has, state_count and with_max_states. The other calls are in calls/:
// - making.stet: everything, nothing, exactly, at_least, below and remainder
// - digit_rules.stet: digit sums, neighbors, only_digits, checksum, custom and pattern
// - combining.stet: the set algebra, shift, equals, first_difference and is_empty
// - ranges.stet: count, sum, member_at and member_in
// - audits.stet: audit and codes_at_risk
//
// A call's `claim` lines are what it's proved to do. A `by` block only helps the prover.

pub module

part calls/making, calls/digit_rules, calls/combining, calls/ranges, calls/audits

import big { Integer, Nat, power }
import ./core/algebra { Operator }
import ./core/auditing
import ./core/canonical { are_alike, is_canonical }
import ./core/codes
import ./core/comparison
import ./core/conditions { Checksum }
import ./core/counting
import ./core/digits { digits_of, number_of }
import ./core/indexing
import ./core/listed
import ./core/machine { AnyList, AnyNumber, Machine }
import ./core/minimize { Minimal, minimized }
import ./core/patterns
import ./core/reader { Trace }
import ./core/remainders
import ./core/risks
import ./core/shifting
import ./core/slips

pub type Radix = digits.Radix
pub type Width = digits.Width
pub type Modulus = remainders.Modulus
pub type StateLimit = machine.StateLimit
pub type TooManyStates = machine.TooManyStates
pub type Slip = slips.Slip
pub type Mistake = auditing.Mistake
pub type Audit = auditing.Audit

// Two sets in different bases can't be combined or compared. Most sets that have a machine in one
// base have none in another.
pub data DifferentBases { left: Radix, right: Radix }

DifferentBases is Shown {
  fn text(self) -> Text {
    "a set in base {@left} can't be used with one in base {@right}"
  }
}

// A number that's given to a set may be an Int, a big.Nat or a big.Integer.
pub trait Numeric {
  spec exact(self) -> Int
  as_integer(self) -> Integer uses nothing
    claim result.value() == @exact()
}

Int is Numeric {
  spec fn exact(self) -> Int { self }
  fn as_integer(self) -> Integer { Integer.from_int(self) }
}

Nat is Numeric {
  spec fn exact(self) -> Int { @value() }
  fn as_integer(self) -> Integer { @to_integer() }
}

Integer is Numeric {
  spec fn exact(self) -> Int { @value() }
  fn as_integer(self) -> Integer { self }
}

// Returns none for a negative number.
fn natural(number: any Numeric) -> Nat? {
  claim if result is some(found) { found.value() == number.exact() } else { number.exact() < 0 }

  integer = number.as_integer()
  proof digits.negative_is_below_zero(integer)
  if integer.sign() < 0 { none } else { integer.magnitude }
}

// A way of writing numbers, and the most states that a machine for its sets may have.
pub type Base { pub readonly radix: Radix, pub readonly max_states: StateLimit }

// The default limit is a million states. Above base 64 it's lower, to keep a table within 256 MB.
pub fn Base.new(radix: Radix, max_states: StateLimit? = none) -> Base {
  claim result.radix == radix
  claim if max_states is some(limit) {
    result.max_states == limit
  } else {
    result.max_states * radix <= 64_000_000
  }

  Base { radix, max_states: max_states else min(1_000_000, 64_000_000 / radix) }
}

// A number's digits, for claims. The lowest is first, and 0 is the one digit 0.
pub spec fn Base.digits(self, number: Int) -> [u32] { digits.written(number, @radix) }

// Whether a number can be written at all, for claims. At a width, that makes it a code.
pub spec fn Base.can_write(self, number: Int, width: Width?) -> Bool {
  number >= 0 and if width is some(size) { number < power(@radix, size) }
}

// A set of the numbers from 0 up, which may be infinite.
pub type DigitSet { pub readonly base: Base, minimal: Minimal }
  claim @minimal.machine.radix == @base.radix
  // No set has more states than its limit.
  claim @minimal.machine.accepts.size <= @base.max_states
  // Its machine is the smallest one, and is numbered in the one standard way.
  claim is_canonical(@minimal.machine)

// Whether a number is a member, for claims. It's what `has` returns.
pub spec fn DigitSet.contains(self, number: Int) -> Bool { @minimal.machine.holds(0, number) }

fn Base.set_of(self, machine: Machine) -> DigitSet {
  proved require machine.radix == @radix, machine.size() <= @max_states, machine.is_breadth_first()
  claim result.base == self and result.state_count() <= machine.size()
  claim every number: AnyNumber {
    result.contains(number.value) == machine.holds(0, number.value)
  }

  DigitSet { base: self, minimal: minimized(machine) }
}

// Returns true if the number is a member. A negative one never is.
pub fn DigitSet.has(self, number: any Numeric) -> Bool {
  claim result == @contains(number.exact())

  natural(number) is some(value) and @minimal.machine.accepts_digits(digits_of(value, @base.radix))
}

// The number of states in the set's machine. It's the fewest for one that reads the lowest digit
// first, and gives the same answer with or without leading zeros.
pub fn DigitSet.state_count(self) -> Size {
  claim result == @minimal.machine.accepts.size
  claim every other: Machine {
    if other.radix == @base.radix and are_alike(@minimal.machine, 0, other, 0) {
      result <= other.accepts.size
    }
  } by {
    if other.radix == @base.radix and are_alike(@minimal.machine, 0, other, 0) {
      canonical.is_smallest(@minimal.machine, other)
    }
  }

  @minimal.machine.size()
}

// The same set under another state limit, higher or lower, which all later work on it goes by. It's
// refused if the set already has more states than that.
pub fn DigitSet.with_max_states(self, max_states: StateLimit) -> DigitSet fails TooManyStates {
  claim fails == (@state_count() > max_states)
  claim if fails TooManyStates(refusal) { refusal.limit == max_states }
  claim if succeeds {
    result.base.radix == @base.radix and result.base.max_states == max_states
  }

  claim if succeeds {
    every number: AnyNumber { result.contains(number.value) == @contains(number.value) }
  }

  // Nobody gets a set that's larger than the limit they named, or that compares as another set.
  claim if succeeds { result.state_count() <= max_states }
  claim if succeeds { result.equals(self) returns is_equal and is_equal }

  if @state_count() > max_states { fail TooManyStates { limit: max_states } }
  DigitSet { base: Base(@base.radix, max_states), minimal: @minimal }
}
