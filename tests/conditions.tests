import digitsets { Base, TooManyStates }
import ./written { has_repeated_neighbors, written }

test "digit sums" {
  radix = each(2, 3, 10, 40)
  for total in [Int.min_value(), -1, 0, 1, 2, 7, 19] {
    exactly = Base(radix).digit_sum(total)
    at_most = Base(radix).digit_sum_at_most(total)
    for number in 0..1200 {
      sum = written(number, radix).sum()
      expect exactly.has(number) == (sum == total) and at_most.has(number) == (sum <= total)
    }
  }
}

test "neighbors, where zeros count unless they're leading" {
  radix = each(2, 3, 10, 40)
  unrepeated = Base(radix).no_repeated_neighbors()
  rising = Base(radix).neighbors((left, right) => left <= right)
  for number in 0..2000 {
    digits = written(number, radix)
    expect unrepeated.has(number) == not has_repeated_neighbors(digits)
    expect rising.has(number) == digits.is_sorted()
  }
}

test "allowed digits, where the number 0 has the digit 0" {
  banned = each(0, 4)
  set = Base(10).only_digits(digit => digit != banned)
  for number in 0..1200 {
    expect set.has(number) == not written(number, 10).has(banned)
  }
}

test "checksums of real bar codes and books" {
  bar_codes = Base(10).checksum([1, 3], 10, 0)
  expect bar_codes.has(4_006_381_333_931) and not bar_codes.has(4_006_381_333_913)

  books = Base(10).checksum([1, 2, 3, 4, 5, 6, 7, 8, 9, 10], 11, 0)
  expect books.has(306_406_152) and not books.has(306_406_125)
}

test "a checksum's weights may be negative or huge" (weight: Int) {
  expect Base(10).checksum([1, -1], 11, 3).equals(Base(10).remainder(11, 3))
  expect Base(10).checksum([weight], 7, 1).equals(Base(10).checksum([weight.floor_mod(7)], 7, 1))
}

test "a custom rule sees a number's digits, lowest first, and no leading zeros" {
  even_length = Base(10).custom(true, (is_even, _) => not is_even, is_even => is_even)
  begins_with_7 = Base(10).custom(0, (_, digit) => digit, highest => highest == 7)
  for number in 0..1200 {
    expect even_length.has(number) == (written(number, 10).size % 2 == 0)
    expect begins_with_7.has(number) == (written(number, 10)[0] == 7)
  }
}

test "ignoring leading zeros can take twice as many states as a rule has memories" {
  even_length = Base(10).custom(true, (is_even, _) => not is_even, is_even => is_even)
  expect even_length.state_count() == 4
}

test "a condition that needs too many states is refused" {
  base = Base(10, max_states: 50)
  expect base.digit_sum(Int.max_value()) fails TooManyStates { limit: 50 }
  expect base.checksum([1, 3], Int.max_value(), 0) fails TooManyStates { limit: 50 }
  expect base.custom(0, (length, _) => length + 1, _ => true) fails TooManyStates { limit: 50 }
}

test "a list's set has just its numbers" (numbers: List<u8>) {
  for radix in [2, 10] {
    set = Base(radix).exactly(numbers.map(number => Int(number)))
    for number in 0..1100 {
      expect set.has(number) == numbers.any(each => Int(each) == number)
    }
  }
}

test "a list may have 0, repeats, and numbers that end with one another" {
  set = Base(10).exactly([1005, 5, 0, 5, 500])
  for number in 0..11_000 { expect set.has(number) == (number is 0 | 5 | 500 | 1005) }
  expect Base(10).exactly([2, 0, 1]).equals(Base(10).below(3))
}

expect Base(10, max_states: 5).exactly([1_234_567]) fails TooManyStates { limit: 5 }
