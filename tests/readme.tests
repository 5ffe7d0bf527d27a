// The examples in README.md.

import big { Nat }
import digitsets { Base }
import ./written { written }

// These answers came from a separate program, which counts from the highest digit with no machine.
test "a numbering scheme" {
  decimal = Base(10)
  ids = decimal.no_repeated_neighbors()
    .intersection(decimal.digit_sum(40))
    .intersection(decimal.remainder(97, 1))

  expect "{ids.count(0, 1_000_000_000_000)}" == "45360358"
  expect ids.member_at(999_999) == Nat.from_u64(5_172_067_840)
  expect "{ids.sum(0, Nat.from_u64(10).pow(30))}" == "2150069162649909910783367465804222167290359"
  expect ids.member_at(10_000_000_000_000) == Nat.parse_decimal("152016010101203120104301320")

  // The set is finite, since zeros can't repeat.
  expect ids.member_at(213_605_210_758_801) is not none
  expect ids.member_at(213_605_210_758_802) is none
}

test "card numbers" {
  cards = Base(10).custom(
    (false, 0),
    ((is_doubled, sum), digit) => {
      worth = if is_doubled { digit * 2 % 10 + digit / 5 } else { digit }
      (not is_doubled, (sum + worth) % 10)
    },
    ((_, sum)) => sum == 0,
  )

  expect cards.has(79_927_398_713) and not cards.has(79_927_398_731)
  expect cards.count(0, Nat.from_u64(10).pow(16)) == Nat.from_u64(10).pow(15)
}

test "a product of digits, with a cap" {
  set = Base(10).custom(1, (product, digit) => min(product * digit, 25), product => product == 24)
  for number in 0..12_000 {
    var product = 1
    for digit in written(number, 10) { product *= digit }
    expect set.has(number) == (product == 24)
  }
}

test "codes of a fixed width" {
  accounts = Base(10).no_repeated_neighbors(width: 4)
  expect accounts.has(101) and not accounts.has(12) and not accounts.has(10_101)
  expect Base(10).pattern([[0, 4], [1, 3, 5]]).equals(Base(10).exactly([1, 3, 5, 41, 43, 45]))
}
