import big { Nat }
import digitsets { Base, DifferentBases }

test "sets with the same members are equal, however they were built" {
  base = Base(each(2, 6, 10))
  twelves = base.remainder(4, 0).intersection(base.remainder(6, 0))
  expect twelves.equals(base.remainder(12, 0))
  expect twelves.first_difference(base.remainder(12, 0)) is none
  expect base.remainder(2, 0).complement().equals(base.remainder(2, 1))
  expect base.remainder(1, 0).equals(Base(base.radix, max_states: 1).everything())
  expect twelves.intersection(base.remainder(2, 1)).is_empty()
  expect not twelves.is_empty() and not base.everything().is_empty()
}

test "unequal sets give the smallest number on which they differ" {
  base = Base(10)
  expect not base.remainder(4, 0).equals(base.remainder(6, 0))
  expect base.remainder(4, 0).first_difference(base.remainder(6, 0)) == Nat.from_u64(4)
  expect base.everything().first_difference(base.nothing()) == Nat.zero()

  rare = base.remainder(1_000_000_000_000, 123_456_789_012)
  expect base.nothing().first_difference(rare) == Nat.from_u64(123_456_789_012)
}

test "sets can be compared even if they're too large to combine" {
  base = Base(10, max_states: 1100)
  expect base.remainder(1009, 0).first_difference(base.remainder(1013, 0)) == Nat.from_u64(1009)
}

test "sets in different bases aren't called unequal" {
  expect Base(2).nothing().equals(Base(3).nothing()) fails DifferentBases { left: 2, right: 3 }
  expect Base(2).nothing().first_difference(Base(3).nothing()) fails DifferentBases { .. }
}
