// How high a state limit has to be to make a set, as in README.md's table of limits.

import big { Integer, Nat }
import digitsets { Base, DigitSet, TooManyStates }
import ./written { written }

type Radix = Int where 2 <= it <= 12
type Numbers = List<u16> where it.size <= 8

// Returns the lowest limit at which the set can be made.
fn cost(radix: Int, make: fn(Base) -> DigitSet fails TooManyStates) -> Int {
  for limit in 1..1000 {
    _ = make(Base(radix, max_states: limit)) catch refusal {
      expect refusal.limit == limit
      continue
    }

    return limit
  }

  panic("no limit was enough")
}

test "the smallest bounds and lists take a few states more than their digits" {
  expect cost(10, base => base.below(1)) == 3
  expect cost(10, base => base.exactly([0])) == 4
  expect cost(10, base => base.exactly(List<Int>())) == 2
  expect cost(10, base => base.below(0)) == 1

  // No way of building these could take fewer, since their finished machines need as many.
  expect Base(10).below(5).state_count() == 3 and Base(10).exactly([5]).state_count() == 3
}

test "a list takes a state for each different ending, and at most three more" (
  radix: Radix,
  numbers: Numbers,
) {
  var endings = Set<List<Int>>()
  for number in numbers {
    digits = written(number, radix)
    for at in 0..digits.size { endings.add(copy digits[at..]) }
  }

  states = cost(radix, base => base.exactly(numbers.map(number => Int(number))))
  expect endings.size < states <= endings.size + 3
}

test "a bound takes two states for each digit, and one more" (radix: Radix, bound: i32) {
  enough = if bound > 0 { 2 * written(bound, radix).size + 1 } else { 1 }
  expect cost(radix, base => base.at_least(Int(bound))) <= enough
  expect cost(radix, base => base.below(Int(bound))) <= enough
}

test "a bound below 0 takes one state, however far below it is" {
  base = Base(10, max_states: 1)
  bound = Integer.from_int(-5).pow(each(1, 1001))
  expect base.at_least(bound).equals(base.everything())
  expect base.below(bound).is_empty()
}

test "some sets need all that the table allows" {
  expect cost(10, base => base.below(555)) == 2 * 3 + 1
  expect cost(10, base => base.remainder(2, 0)) == 2 + 1
  expect cost(10, base => base.only_digits(digit => digit != 0)) == 4
  expect cost(10, base => base.everything().shift(-5)) == 2 * 1 * 1 + 1
  expect cost(10, base => base.exactly([5, 15, 25])) == 3 + 3
}

test "a long bound fits a limit of twice its digits, and one more" {
  bound = Nat.from_u64(7).pow(1000)
  base = Base(10, max_states: 2 * "{bound}".size + 1)
  expect base.below(bound).first_difference(base.everything()) == bound
}
