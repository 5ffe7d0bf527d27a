import big { Integer, Nat }
import digitsets { Base, TooManyStates }

test "a remainder's set has the numbers that leave it" {
  for radix in [2, 3, 6, 10, 12, 16] {
    for modulus in 1..=24 {
      for remainder in 0..modulus {
        set = Base(radix).remainder(modulus, remainder)
        for number in 0..150 { expect set.has(number) == (number % modulus == remainder) }
      }
    }
  }
}

test "a number may be of any size, and a negative one is never a member" {
  sevens = Base(10).remainder(7, 0)
  power = Nat.from_u64(7).pow(500)
  expect sevens.has(power) and not sevens.has(power.to_integer().add_int(1))
  expect not sevens.has(-7) and not sevens.has(Integer.from_int(-14))
}

test "a huge modulus is cheap if it's mostly factors of the radix" {
  expect Base(10).remainder(1_000_000_000_000_000_000, 0).state_count() == 20

  modulus = 9_000_000_000_000_000_000
  set = Base(10).remainder(modulus, modulus - 2)
  member = Integer.from_int(modulus).mul_int(12_345).sub_int(2)
  expect set.has(modulus - 2) and set.has(member)
  expect not set.has(member.add_int(1)) and not set.has(member.add_int(modulus / 9))
}

test "a remainder that needs too many states is refused" {
  expect Base(10, max_states: 97).remainder(97, 1).state_count() == 97
  expect Base(10, max_states: 96).remainder(97, 1) fails TooManyStates { limit: 96 }
  expect Base(10, max_states: 500).remainder(Int.max_value(), 5) fails TooManyStates { limit: 500 }
}

test "the default limit is lower in a large base" {
  expect Base(64).max_states == 1_000_000 and Base(1000).max_states == 64_000
}
