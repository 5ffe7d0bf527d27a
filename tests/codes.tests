// Conditions at a fixed width.

import big { Nat }
import digitsets { Base, DigitSet, TooManyStates }
import random
import ./summaries { member_count }
import ./written { has_repeated_neighbors, printed }

type Radix = Int where 2 <= it <= 5
type Width = Int where 1 <= it <= 4
type Total = Int where -1 <= it <= 9

// Tries each code, and makes sure that nothing larger is a member.
fn expect_codes(set: DigitSet, width: Int, is_valid: fn([Int]) -> Bool) {
  radix = set.base.radix
  valid = List
    .filled_by(radix.pow(width), code => code)
    .filter(code => is_valid(printed(code, radix, width)))
  expect set.equals(Base(radix).exactly(valid))
}

test "no repeated neighbors, where leading zeros count" {
  set = Base(10).no_repeated_neighbors(width: 4)
  expect member_count(set) == "7290" and set.member_at(0) == Nat.from_u64(101)
  expect not set.has(12) and not set.has(10_101)
  expect set.complement().has(12) and set.complement().has(10_101)
  expect Base(10).no_repeated_neighbors().has(12)
  expect member_count(Base(10).no_repeated_neighbors(width: 12)) == "313810596090"
}

test "a rule of the user's own sees leading zeros" {
  set = Base(10).custom(0, (zeros, digit) => zeros + Int(digit == 0), zeros => zeros == 2, width: 3)
  expect member_count(set) == "27" and set.member_at(0) == Nat.from_u64(1) and not set.has(0)
}

test "a set of codes combines, shifts and compares with any other" {
  base = Base(10)
  three_digits = base.at_least(100).intersection(base.below(1000))
  codes = base.only_digits(digit => digit != 0, width: 3)
  expect codes.equals(base.only_digits(digit => digit != 0).intersection(three_digits))
  expect codes.shift(1).has(1000)
  expect base.digit_sum(1, width: 2).first_difference(base.digit_sum(1, width: 5))
    == Nat.from_u64(100)
}

test "each condition has just the codes that pass it" (radix: Radix, width: Width, total: Total) {
  base = Base(radix)
  expect_codes(base.digit_sum(total, width), width, digits => digits.sum() == total)
  expect_codes(base.digit_sum_at_most(total, width), width, digits => digits.sum() <= total)
  expect_codes(base.no_repeated_neighbors(width), width, code => not has_repeated_neighbors(code))
  expect_codes(base.only_digits(digit => digit != total, width), width, code => not code.has(total))
  expect_codes(base.neighbors((left, right) => left < right, width), width, digits => {
    every at in 1..digits.size { digits[at - 1] < digits[at] }
  })

  expect_codes(base.checksum([total, 3], 4, 1, width), width, digits => {
    var sum = 0
    for at, digit in digits.reversed() {
      sum += digit * if at % 2 == 0 { total } else { 3 }
    }

    sum.floor_mod(4) == 1
  })
}

test "a random rule has just the codes that pass it" (radix: Radix, width: Width, seed: u64) {
  var rng = random.new(seed)
  table = List.filled_by(4 * radix, _ => rng.below(5))

  // The table has no row for the memory 4, which stands for a rejection.
  set = Base(radix, max_states: 4 * width + 2).custom(
    0,
    (memory, digit) => {
      next = table[memory * radix + digit]
      if next < 4 { next } else { none }
    },
    memory => memory % 2 == 0,
    width,
  )

  expect_codes(set, width, digits => {
    var memory = 0
    for digit in digits.reversed() {
      memory = table[memory * radix + digit]
      if memory == 4 { return false }
    }

    memory % 2 == 0
  })
}

test "a rule is never run past its width, or judged before it" {
  weights = [1, 10, 100]
  set = Base(10).custom(
    (0, 0),
    ((at, sum), digit) => (at + 1, sum + weights[at] * digit),
    ((at, sum)) => if at == 3 { sum == 7 } else { panic("judged too soon") },
    width: 3,
  )

  expect set.equals(Base(10).exactly([7]))
}

test "a width that needs too many states is refused" {
  base = Base(10, max_states: 50)
  expect base.no_repeated_neighbors(width: each(100, Int.max_value())) fails TooManyStates {
    limit: 50,
  }
}

test "a pattern reads from left to right" {
  any_digit = List.filled_by(10, digit => digit)
  set = Base(10).pattern([[0, 4], any_digit, any_digit, [1, 3, 5, 7, 9]])
  expect member_count(set) == "1000"
  expect set.member_at(0) == Nat.from_u64(1) and set.member_at(500) == Nat.from_u64(4001)
}

test "a random pattern has just the codes that fit it" (radix: Radix, width: Width, seed: u64) {
  var rng = random.new(seed)

  // A position's digits are in no order, and may repeat or be missing altogether.
  positions = List.filled_by(width, _ => List.filled_by(rng.below(6), _ => rng.below(radix)))
  expect_codes(Base(radix, max_states: width + 2).pattern(positions), width, digits => {
    every at, digit in digits { positions[at].has(digit) }
  })
}

expect Base(10).pattern([[1, 2], [], [3]]).is_empty()
expect Base(10, max_states: 4).pattern([[1], [2], [3]]) fails TooManyStates { limit: 4 }
