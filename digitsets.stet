// Sets of whole numbers that are described by their digits and remainders.
//
// A `Base` makes sets from conditions. Each set is kept as the smallest machine that reads a
// number's digits, so nothing here has to visit the numbers one by one.

pub module

import big { Integer, Nat, power }
import ./core/algebra { Operator }
import ./core/auditing
import ./core/canonical { are_alike, is_canonical }
import ./core/codes
import ./core/comparison
import ./core/conditions { Checksum }
import ./core/counting
import ./core/digits { digits_of, number_of }
import ./core/indexing
import ./core/listed
import ./core/machine { AnyList, AnyNumber, Machine }
import ./core/minimize { Minimal, minimized }
import ./core/patterns
import ./core/reader { Trace }
import ./core/remainders
import ./core/risks
import ./core/shifting
import ./core/slips

pub type Radix = digits.Radix
pub type Width = digits.Width
pub type Modulus = remainders.Modulus
pub type StateLimit = machine.StateLimit
pub type TooManyStates = machine.TooManyStates
pub type Slip = slips.Slip
pub type Mistake = auditing.Mistake
pub type Audit = auditing.Audit

// Two sets in different bases can't be combined or compared. Most sets that have a machine in one
// base have none in another.
pub data DifferentBases { left: Radix, right: Radix }

DifferentBases is Shown {
  fn text(self) -> Text {
    "a set in base {@left} can't be used with one in base {@right}"
  }
}

// A number that's given to a set may be an Int, a big.Nat or a big.Integer.
pub trait Numeric {
  spec exact(self) -> Int
  as_integer(self) -> Integer uses nothing
    claim result.value() == @exact()
}

Int is Numeric {
  spec fn exact(self) -> Int { self }
  fn as_integer(self) -> Integer { Integer.from_int(self) }
}

Nat is Numeric {
  spec fn exact(self) -> Int { @value() }
  fn as_integer(self) -> Integer { @to_integer() }
}

Integer is Numeric {
  spec fn exact(self) -> Int { @value() }
  fn as_integer(self) -> Integer { self }
}

// Returns none for a negative number.
fn natural(number: any Numeric) -> Nat? {
  claim if result is some(found) { found.value() == number.exact() } else { number.exact() < 0 }

  integer = number.as_integer()

  // A caller that passes an Integer needs this step, since `sign` has no claim of its own.
  prove if integer.sign() < 0 { not integer.is_zero() }
  if integer.sign() < 0 { none } else { integer.magnitude }
}

// A way of writing numbers, and the most states that a machine for its sets may have.
pub type Base { pub readonly radix: Radix, pub readonly max_states: StateLimit }

// The default limit is a million states. Above base 64 it's lower, to keep a table within 256 MB.
pub fn Base.new(radix: Radix, max_states: StateLimit? = none) -> Base {
  claim result.radix == radix
  claim if max_states is some(limit) {
    result.max_states == limit
  } else {
    result.max_states * radix <= 64_000_000
  }

  Base { radix, max_states: max_states else min(1_000_000, 64_000_000 / radix) }
}

// A number's digits, for claims. The lowest is first, and 0 is the one digit 0.
pub spec fn Base.digits(self, number: Int) -> [u32] { digits.written(number, @radix) }

// The digits that a condition sees, for claims. At a width, those include leading zeros.
pub spec fn Base.seen(self, number: Int, width: Width?) -> [u32] {
  opaque

  claim result.size >= 1 and digits.are_digits(result, @radix)

  if width is some(size) { digits.padded(number, @radix, size) } else { @digits(number) }
}

// Whether a number can be written at all, for claims. At a width, that makes it a code.
pub spec fn Base.can_write(self, number: Int, width: Width?) -> Bool {
  number >= 0 and if width is some(size) { number < power(@radix, size) }
}

// Whether the limit is enough for any rule with this many memories, for claims.
pub spec fn Base.has_room(self, memories: Int, width: Width?) -> Bool {
  (width else 2) * memories + 2 <= @max_states
}

// A set of the numbers from 0 up, which may be infinite.
pub type DigitSet { pub readonly base: Base, minimal: Minimal }
  claim @minimal.machine.radix == @base.radix
  // No set has more states than its limit.
  claim @minimal.machine.accepts.size <= @base.max_states
  // Its machine is the smallest one, and is numbered in the one standard way.
  claim is_canonical(@minimal.machine)

// Whether a number is a member, for claims. It's what `has` returns.
pub spec fn DigitSet.contains(self, number: Int) -> Bool { @minimal.machine.holds(0, number) }

// How many members a range has, for claims, found by trying each number. It's what `count` returns.
pub spec fn DigitSet.plain_count(self, start: Int, end: Int) -> Int {
  range_list(start, end).count(number => @contains(number))
}

fn Base.set_of(self, machine: Machine) -> DigitSet {
  proved require machine.radix == @radix, machine.size() <= @max_states, machine.is_breadth_first()
  claim result.base == self and result.state_count() <= machine.size()
  claim every number: AnyNumber {
    result.contains(number.value) == machine.holds(0, number.value)
  }

  DigitSet { base: self, minimal: minimized(machine) }
}

// All of the numbers from 0 up.
pub fn Base.everything(self) -> DigitSet {
  claim result.base == self and result.state_count() == 1
  claim every number: AnyNumber { result.contains(number.value) == (number.value >= 0) }

  @set_of(algebra.constant(@radix, true))
}

// The empty set.
pub fn Base.nothing(self) -> DigitSet {
  claim result.base == self
  claim every number: AnyNumber { not result.contains(number.value) }

  @set_of(algebra.constant(@radix, false))
}

// Just these numbers, which may be in any order and may repeat. None of them may be negative.
pub fn Base.exactly(self, numbers: [any Numeric]) -> DigitSet fails TooManyStates {
  claim if succeeds { result.base == self }
  claim if 2 * numbers.sum(listed => @digits(listed.exact()).size) + 4 <= @max_states { succeeds }
  claim if succeeds {
    every number: AnyNumber {
      result.contains(number.value) == any listed in numbers { listed.exact() == number.value }
    }
  }

  members = numbers.map(number => natural(number) else panic("a set can't have a negative number"))
  @set_of(listed.machine_for(@radix, @max_states, members))
}

// The numbers from `start` up.
pub fn Base.at_least(self, start: any Numeric) -> DigitSet fails TooManyStates {
  claim if succeeds { result.base == self }
  claim if start.exact() <= 0 or 2 * @digits(start.exact()).size < @max_states { succeeds }
  claim if succeeds {
    every number: AnyNumber {
      result.contains(number.value) == (number.value >= max(start.exact(), 0))
    }
  }

  if start.as_integer().sign() <= 0 { @everything() } else { @everything().shift(start) }
}

// The numbers from 0 up to `end`, without `end` itself.
pub fn Base.below(self, end: any Numeric) -> DigitSet fails TooManyStates {
  claim if succeeds { result.base == self }
  claim if end.exact() <= 0 or 2 * @digits(end.exact()).size < @max_states { succeeds }
  claim if succeeds {
    every number: AnyNumber {
      result.contains(number.value) == (0 <= number.value < end.exact())
    }
  }

  @at_least(end).complement()
}

// The numbers that leave this remainder when they're divided by `modulus`.
pub fn Base.remainder(self, modulus: Modulus, remainder: Int) -> DigitSet fails TooManyStates {
  require 0 <= remainder < modulus
  claim if succeeds { result.base == self }
  claim if modulus < @max_states { succeeds }
  claim if succeeds {
    every number: AnyNumber {
      result.contains(number.value) == (number.value >= 0 and number.value % modulus == remainder)
    }
  }

  @set_of(remainders.with_remainder(@radix, @max_states, modulus, remainder))
}

// Each condition on digits, from here to `custom`, may be given a `width`. It then sees exactly
// that many digits, leading zeros included, and has no member that needs more.

// The numbers whose digits add up to `total`.
pub fn Base.digit_sum(self, total: Int, width: Width? = none) -> DigitSet fails TooManyStates {
  claim if succeeds { result.base == self }
  claim if @has_room(max(total, 0) + 1, width) { succeeds } by { conditions.sums_are_few(total) }

  claim every number: AnyNumber {
    if succeeds {
      result.contains(number.value)
        == (@can_write(number.value, width) and @seen(number.value, width).sum() == total)
    }
  } by {
    conditions.traces(number, conditions.sum_memories(@seen(number.value, width), total))
  }

  @custom(0, (sum, digit) => conditions.sum_after(sum, digit, total), sum => sum == total, width)
}

// The numbers whose digits add up to `total` or less.
pub fn Base.digit_sum_at_most(self, total: Int, width: Width? = none) -> DigitSet
    fails TooManyStates {
  claim if succeeds { result.base == self }
  claim if @has_room(max(total, 0) + 1, width) { succeeds } by { conditions.sums_are_few(total) }

  claim every number: AnyNumber {
    if succeeds {
      result.contains(number.value)
        == (@can_write(number.value, width) and @seen(number.value, width).sum() <= total)
    }
  } by {
    conditions.traces(number, conditions.sum_memories(@seen(number.value, width), total))
  }

  @custom(0, (sum, digit) => conditions.sum_after(sum, digit, total), _ => true, width)
}

// The numbers in which no digit is next to an equal one.
pub fn Base.no_repeated_neighbors(self, width: Width? = none) -> DigitSet fails TooManyStates {
  claim if succeeds { result.base == self }
  claim if @has_room(@radix + 1, width) { succeeds }
  claim if succeeds {
    every number: AnyNumber {
      written = @seen(number.value, width)
      result.contains(number.value)
        == (@can_write(number.value, width)
          and every at in 1..written.size { written[at] != written[at - 1] })
    }
  }

  @neighbors((left, right) => left != right, width)
}

// The numbers in which every two adjacent digits are allowed. The higher one is on the left.
pub fn Base.neighbors(
  self,
  are_allowed: pure fn(Int, Int) -> Bool,
  width: Width? = none,
) -> DigitSet fails TooManyStates {
  claim if succeeds { result.base == self }
  claim if @has_room(@radix + 1, width) { succeeds } by { conditions.neighbors_are_few(@radix) }

  claim every number: AnyNumber {
    if succeeds {
      written = @seen(number.value, width)
      result.contains(number.value)
        == (@can_write(number.value, width)
          and every at in 1..written.size { are_allowed(written[at], written[at - 1]) })
    }
  } by {
    conditions.traces(number, conditions.neighbor_memories(@seen(number.value, width), are_allowed))
  }

  @custom<Int?>(
    none,
    (previous, digit) => {
      if previous is some(right) and not are_allowed(digit, right) { return none }
      some(some(digit))
    },
    _ => true,
    width,
  )
}

// The numbers in which every digit is allowed.
pub fn Base.only_digits(self, is_allowed: pure fn(Int) -> Bool, width: Width? = none) -> DigitSet
    fails TooManyStates {
  claim if succeeds { result.base == self }
  claim if @has_room(1, width) { succeeds } by { conditions.has_one_memory() }

  claim every number: AnyNumber {
    if succeeds {
      result.contains(number.value)
        == (@can_write(number.value, width)
          and every digit in @seen(number.value, width) { is_allowed(digit) })
    }
  } by {
    conditions.traces(number, conditions.digit_memories(@seen(number.value, width), is_allowed))
  }

  @custom((), (_, digit) => if is_allowed(digit) { some(()) } else { none }, _ => true, width)
}

// The numbers whose digits, each times its weight, add up to a sum with this remainder. The first
// weight is for the lowest digit, and the weights repeat. So a bar code's are [1, 3], modulo 10.
pub fn Base.checksum(
  self,
  weights: [Int],
  modulus: Modulus,
  remainder: Int,
  width: Width? = none,
) -> DigitSet fails TooManyStates {
  require not weights.is_empty(), 0 <= remainder < modulus
  claim if succeeds { result.base == self }
  claim if @has_room(weights.size * modulus, width) { succeeds } by {
    conditions.checksums_are_few(weights.size, modulus)
  }

  claim every number: AnyNumber {
    if succeeds {
      written = @seen(number.value, width)
      sum = range_list(0, written.size).sum(at => written[at] * weights[at % weights.size])
      result.contains(number.value)
        == (@can_write(number.value, width) and sum.floor_mod(modulus) == remainder)
    }
  } by {
    written = @seen(number.value, width)
    conditions.traces(number, conditions.checksum_memories(written, weights, modulus))
  }

  @custom(
    Checksum { at: 0, sum: 0 },
    (checksum, digit) => checksum.after(digit, weights, modulus),
    checksum => checksum.sum == remainder,
    width,
  )
}

// The numbers that pass a rule of your own, which reads their digits from the lowest to the
// highest.
//
// It remembers `start` at first. `step` returns what to remember after one more digit, or none to
// reject the number, and `accepts` judges what's remembered at the end. Leading zeros don't count,
// and the number 0 is the single digit 0. Each different memory takes one or two states, and so do
// the rejected numbers. A rule that needs more states than the limit is refused.
//
// The rule is run at once on all that it can remember, for numbers of every length. So it has to
// cap or reject a value that keeps growing. A product of digits overflows before the limit is
// reached, and a text that gets longer at each digit can fill the computer's memory first.
//
// At a width, the rule reads just that many digits, and leading zeros do count. Each different
// memory then takes a state for each position at which the rule can have it.
pub fn Base.custom<Memory: Key + Copy + Owned>(
  self,
  start: Memory,
  step: pure fn(Memory, Int) -> Memory?,
  accepts: pure fn(Memory) -> Bool,
  width: Width? = none,
) -> DigitSet fails TooManyStates {
  claim if succeeds { result.base == self }

  // It's never refused if there's room for all that it can remember.
  claim every closed: AnyList<Memory> {
    if @has_room(closed.items.size, width)
        and closed.items.has(start)
        and every memory in closed.items {
          every digit in 0..@radix {
            step(memory, digit) returns next and if next is some(after) { closed.items.has(after) }
          } and accepts(memory) returns _
        } {
      succeeds
    }
  }

  claim if succeeds {
    every number: AnyNumber {
      if result.contains(number.value) { @can_write(number.value, width) }
    }
  }

  // If a trace follows the rule, its number is a member just when its last memory is accepted.
  claim every trace: Trace<Memory> {
    (written, memories) = (@seen(trace.number, width), trace.memories)
    if succeeds
        and @can_write(trace.number, width)
        and memories.size == written.size + 1
        and memories[0] == some(start)
        and every at, digit in written {
          memories[at + 1] == if memories[at] is some(memory) { step(memory, digit) } else { none }
        } {
      result.contains(trace.number) == (memories[written.size] is some(last) and accepts(last))
    }
  }

  size = width else return @set_of(reader.machine_for(@radix, @max_states, start, step, accepts))
  machine = codes.machine_for(
    @radix,
    @max_states,
    size,
    start,
    (memory, digit, _) => step(memory, digit),
    accepts,
  )

  @set_of(machine)
}

// The codes that have an allowed digit at each position. `positions` lists those from left to right
// as printed, and its length is the width. Each digit has to be in the base.
pub fn Base.pattern(self, positions: [List<Int>]) -> DigitSet fails TooManyStates {
  require not positions.is_empty()
  require every allowed in positions {
    every digit in allowed { 0 <= digit < @radix }
  }

  claim if succeeds { result.base == self }
  claim if @has_room(1, positions.size) { succeeds }
  claim every number: AnyNumber {
    if succeeds {
      written = @seen(number.value, positions.size)
      result.contains(number.value)
        == (@can_write(number.value, positions.size)
          and every at, digit in written { positions[positions.size - 1 - at].has(digit) })
    }
  }

  @set_of(patterns.machine_for(@radix, @max_states, positions))
}

// Returns true if the number is a member. A negative one never is.
pub fn DigitSet.has(self, number: any Numeric) -> Bool {
  claim result == @contains(number.exact())

  natural(number) is some(value) and @minimal.machine.accepts_digits(digits_of(value, @base.radix))
}

// The number of states in the set's machine. It's the fewest for one that reads the lowest digit
// first, and gives the same answer with or without leading zeros.
pub fn DigitSet.state_count(self) -> Size {
  claim result == @minimal.machine.accepts.size
  claim every other: Machine {
    if other.radix == @base.radix and are_alike(@minimal.machine, 0, other, 0) {
      result <= other.accepts.size
    }
  } by {
    if other.radix == @base.radix and are_alike(@minimal.machine, 0, other, 0) {
      canonical.is_smallest(@minimal.machine, other)
    }
  }

  @minimal.machine.size()
}

// The same set under another state limit, higher or lower, which all later work on it goes by. It's
// refused if the set already has more states than that.
pub fn DigitSet.with_max_states(self, max_states: StateLimit) -> DigitSet fails TooManyStates {
  claim fails == (@state_count() > max_states)
  claim if fails TooManyStates(refusal) { refusal.limit == max_states }
  claim if succeeds {
    result.base.radix == @base.radix and result.base.max_states == max_states
  }

  claim if succeeds {
    every number: AnyNumber { result.contains(number.value) == @contains(number.value) }
  }

  // Nobody gets a set that's larger than the limit they named, or that compares as another set.
  claim if succeeds { result.state_count() <= max_states }
  claim if succeeds { result.equals(self) returns is_equal and is_equal }

  if @state_count() > max_states { fail TooManyStates { limit: max_states } }
  DigitSet { base: Base(@base.radix, max_states), minimal: @minimal }
}

// The numbers from 0 up that aren't in this set.
pub fn DigitSet.complement(self) -> DigitSet {
  claim result.base == @base
  claim every number: AnyNumber {
    result.contains(number.value) == (number.value >= 0 and not @contains(number.value))
  }

  DigitSet { base: @base, minimal: @minimal.complement() }
}

// The base of a combination of two sets, for claims. It has the lower of their state limits.
pub spec fn DigitSet.base_with(self, other: DigitSet) -> Base {
  Base { radix: @base.radix, max_states: min(@base.max_states, other.base.max_states) }
}

// Two sets can always be combined if the product of their sizes is within both of their limits.
pub spec fn DigitSet.fits_with(self, other: DigitSet) -> Bool {
  @base.radix == other.base.radix
    and @state_count() * other.state_count() <= min(@base.max_states, other.base.max_states)
}

// The numbers that are in either set.
pub fn DigitSet.union(self, other: DigitSet) -> DigitSet fails TooManyStates | DifferentBases {
  claim if succeeds { result.base == @base_with(other) }
  claim (fails DifferentBases(_)) == (@base.radix != other.base.radix)
  claim if @fits_with(other) { succeeds }
  claim if succeeds {
    every number: AnyNumber {
      result.contains(number.value) == (@contains(number.value) or other.contains(number.value))
    }
  }

  @combined(:union, other)
}

// The numbers that are in both sets.
pub fn DigitSet.intersection(self, other: DigitSet) -> DigitSet
    fails TooManyStates | DifferentBases {
  claim if succeeds { result.base == @base_with(other) }
  claim (fails DifferentBases(_)) == (@base.radix != other.base.radix)
  claim if @fits_with(other) { succeeds }
  claim if succeeds {
    every number: AnyNumber {
      result.contains(number.value) == (@contains(number.value) and other.contains(number.value))
    }
  }

  @combined(:intersection, other)
}

// The numbers that are in this set, and not in the other.
pub fn DigitSet.difference(self, other: DigitSet) -> DigitSet fails TooManyStates | DifferentBases {
  claim if succeeds { result.base == @base_with(other) }
  claim (fails DifferentBases(_)) == (@base.radix != other.base.radix)
  claim if @fits_with(other) { succeeds }
  claim if succeeds {
    every number: AnyNumber {
      result.contains(number.value)
        == (@contains(number.value) and not other.contains(number.value))
    }
  }

  @combined(:difference, other)
}

// The numbers that are in just one of the sets.
pub fn DigitSet.symmetric_difference(self, other: DigitSet) -> DigitSet
    fails TooManyStates | DifferentBases {
  claim if succeeds { result.base == @base_with(other) }
  claim (fails DifferentBases(_)) == (@base.radix != other.base.radix)
  claim if @fits_with(other) { succeeds }
  claim if succeeds {
    every number: AnyNumber {
      result.contains(number.value) == (@contains(number.value) != other.contains(number.value))
    }
  }

  @combined(:symmetric_difference, other)
}

fn DigitSet.combined(self, operator: Operator, other: DigitSet) -> DigitSet {
  claim if succeeds { result.base == @base_with(other) }

  check_same_radix(@base, other.base)
  base = Base { radix: @base.radix, max_states: min(@base.max_states, other.base.max_states) }
  base.set_of(algebra.combined(operator, @minimal.machine, other.minimal.machine, base.max_states))
}

// Adds `amount` to every member. If it's negative, the members that fall below 0 are dropped.
pub fn DigitSet.shift(self, amount: any Numeric) -> DigitSet fails TooManyStates {
  claim if succeeds { result.base == @base }
  claim if 2 * @base.digits(amount.exact().abs()).size * @state_count() < @base.max_states {
    succeeds
  }

  claim if succeeds {
    every number: AnyNumber {
      result.contains(number.value)
        == (number.value >= 0 and @contains(number.value - amount.exact()))
    }
  }

  @base.set_of(shifting.shifted(@minimal.machine, amount.as_integer(), @base.max_states))
}

// Returns true if the sets have the same members, however each was built.
pub fn DigitSet.equals(self, other: DigitSet) -> Bool fails DifferentBases {
  claim fails == (@base.radix != other.base.radix)
  claim if succeeds {
    result == every number: AnyNumber { @contains(number.value) == other.contains(number.value) }
  }

  check_same_radix(@base, other.base)
  proof if are_alike(@minimal.machine, 0, other.minimal.machine, 0) {
    canonical.is_unique(@minimal.machine, other.minimal.machine)
  }

  @minimal.machine == other.minimal.machine
}

// Returns the smallest number that's in just one of the sets, or none if they're equal.
pub fn DigitSet.first_difference(self, other: DigitSet) -> Nat? fails DifferentBases {
  claim fails == (@base.radix != other.base.radix)
  claim if succeeds and result is some(first) {
    @contains(first.value()) != other.contains(first.value())
      and every lower in 0..first.value() { @contains(lower) == other.contains(lower) }
  }

  claim if succeeds and result is none {
    every number: AnyNumber { @contains(number.value) == other.contains(number.value) }
  }

  check_same_radix(@base, other.base)
  number_of(try comparison.first_difference(@minimal.machine, other.minimal.machine), @base.radix)
}

// Returns true if the set has no members.
pub fn DigitSet.is_empty(self) -> Bool {
  claim result == every number: AnyNumber { not @contains(number.value) }

  proof canonical.empty_has_one_state(@minimal.machine)
  @minimal.machine.accepts == [false]
}

fn check_same_radix(left: Base, right: Base) {
  if left.radix != right.radix { fail DifferentBases { left: left.radix, right: right.radix } }
}

// Counts the members from `start` up to `end`, without `end` itself.
pub fn DigitSet.count(self, start: any Numeric, end: any Numeric) -> Nat {
  claim result.value() == @plain_count(start.exact(), end.exact())

  range = Range.of(start.as_integer(), end.as_integer())
  proof counting.totals_in_range(@minimal.machine, start.exact(), end.exact())
  excess(
    counting.count_below(@minimal.machine, range.end),
    counting.count_below(@minimal.machine, range.start),
  )
}

// Adds up the members from `start` up to `end`, without `end` itself.
pub fn DigitSet.sum(self, start: any Numeric, end: any Numeric) -> Nat {
  claim result.value()
    == range_list(start.exact(), end.exact())
      .sum(number => if @contains(number) { number } else { 0 })

  range = Range.of(start.as_integer(), end.as_integer())
  proof counting.totals_in_range(@minimal.machine, start.exact(), end.exact())
  excess(
    counting.sum_below(@minimal.machine, range.end),
    counting.sum_below(@minimal.machine, range.start),
  )
}

// Returns the member that has `index` members below it, so the millionth is at 999_999. Returns
// none if there's no such member.
//
// The time grows with the length of the answer, which in a sparse set can be vast: the power of ten
// at index i has i zeros. If an index comes from outside, use `member_in`, which has a bound.
pub fn DigitSet.member_at(self, index: any Numeric) -> Nat? {
  claim if result is some(member) {
    @contains(member.value()) and @plain_count(0, member.value()) == index.exact()
  } else {
    index.exact() < 0 or every end: AnyNumber { @plain_count(0, end.value) <= index.exact() }
  }

  indexing.member_at(@minimal, try natural(index))
}

// Like `member_at`, but among only the members from `start` up to `end`, without `end` itself. The
// time goes by the length of the answer or of `end`, whichever is shorter.
pub fn DigitSet.member_in(self, start: any Numeric, end: any Numeric, index: any Numeric) -> Nat? {
  claim if result is some(member) {
    start.exact() <= member.value() < end.exact()
      and @contains(member.value())
      and @plain_count(start.exact(), member.value()) == index.exact()
  } else {
    not 0 <= index.exact() < @plain_count(start.exact(), end.exact())
  }

  proof counting.totals_in_range(@minimal.machine, start.exact(), end.exact())
  wanted = try natural(index)
  range = Range.of(start.as_integer(), end.as_integer())
  overall = counting.count_below(@minimal.machine, range.start).add(wanted)
  member = try indexing.member_below(@minimal, overall, range.end)
  proof {
    counting.totals_in_range(@minimal.machine, start.exact(), member.value())
    if member.value() < range.start.value() {
      counting.count_grows(@minimal.machine, 0, member.value() + 1, range.start.value())
    }
  }

  member
}

// Each code that one slip of this kind can make of a code, for claims.
pub spec fn Base.typos(self, kind: Slip, code: Int, width: Width) -> List<Int> {
  kind.typos(@radix, code, width)
}

// Counts the mistakes of one kind that can be made in the valid codes, which are the members that
// fit the width, and those of them that give another valid code.
pub fn DigitSet.audit(self, kind: Slip, width: Width) -> Audit fails TooManyStates {
  spec codes = range_list(0, power(@base.radix, width))
  spec ways = if kind is :jump_swap { @base.radix * @base.radix } else { @base.radix }

  claim if @state_count() * max(@state_count(), ways) <= @base.max_states { succeeds }
  claim if succeeds {
    result.mistakes.value()
      == codes.sum(code => if @contains(code) { @base.typos(kind, code, width).size } else { 0 })
  }

  claim if succeeds {
    result.missed.value() == codes.sum(code => if @contains(code) {
      @base.typos(kind, code, width).count(typed => @contains(typed))
    } else {
      0
    })
  }

  // The first miss is a miss, and one that could really be typed.
  claim if succeeds and result.first_miss is some(first) {
    (code, typed) = (first.code.value(), first.typed.value())
    @base.typos(kind, code, width).has(typed)
      and @contains(code)
      and @base.can_write(code, width)
      and @contains(typed)
      and @base.can_write(typed, width)
      and code != typed
  } by {
    if succeeds and result.first_miss is some(miss) {
      slips.typos_are_codes(kind, @base.radix, miss.code.value(), width, width)
    }
  }

  // If there's any miss, then there's a first, and it comes no later.
  claim if succeeds {
    every code in 0..power(@base.radix, width) {
      every typed in @base.typos(kind, code, width) {
        if @contains(code) and @contains(typed) {
          result.first_miss is some(first)
            and (first.code.value() < code
              or (first.code.value() == code and first.typed.value() <= typed))
        }
      }
    }
  }

  auditing.audit(@minimal.machine, kind, width, @base.max_states)
}

// The valid codes that have at least one missed mistake of this kind. This can need far more states
// than the audit does.
pub fn DigitSet.codes_at_risk(self, kind: Slip, width: Width) -> DigitSet fails TooManyStates {
  claim if succeeds { result.base == @base }
  claim if succeeds {
    every code: AnyNumber {
      result.contains(code.value)
        == (@base.can_write(code.value, width)
          and @contains(code.value)
          and any typed in @base.typos(kind, code.value, width) { @contains(typed) })
    }
  }

  @base.set_of(risks.machine_for(@minimal.machine, kind, width, @base.max_states))
}

// The part of a caller's range that can have members. It never ends before it starts.
type Range { start: Nat, end: Nat }

fn Range.of(start: Integer, end: Integer) -> Range {
  if end.sign() < 0 or end.compare(start) <= 0 {
    return Range { start: Nat.zero(), end: Nat.zero() }
  }

  Range { start: if start.sign() < 0 { Nat.zero() } else { start.magnitude }, end: end.magnitude }
}

fn excess(below_end: Nat, below_start: Nat) -> Nat {
  below_end.checked_sub(below_start) else panic("a total can't shrink as its bound rises")
}
