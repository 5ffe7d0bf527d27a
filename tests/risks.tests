// The codes at risk.

import digitsets { Base, Slip, TooManyStates }
import ./numbers { nat }
import ./schemes { cards }
import ./summaries { member_count, summary }

test "Luhn's rule is at risk from a swap where a 0 is next to a 9" {
  base = Base(10)
  valid = cards().intersection(base.below(10_000_000_000_000_000))
  risky = cards().codes_at_risk(:swap, 16)
  expect member_count(risky) == "245278524596468"

  apart = base.neighbors((left, right) => min(left, right) != 0 or max(left, right) != 9, width: 16)
  expect risky.equals(valid.difference(apart))

  safe = valid.difference(risky)
  expect member_count(safe) == "754721475403532"
  expect summary(safe.audit(:swap, 16)) == "0 of 10167410206450007, none"
}

test "the default limit does for Luhn's rule, whatever the kind" {
  kind = each(Slip.all)
  first = cards().audit(kind, 16).first_miss.map(miss => miss.code)
  expect cards().codes_at_risk(kind, 16).member_at(0) == first
}

test "only members that fit the width are at risk" {
  base = Base(10)
  set = base.exactly([7, 70, 77, 700])
  expect set.codes_at_risk(:swap, 1).is_empty()
  expect set.codes_at_risk(:swap, 2).equals(base.exactly([7, 70]))
  expect set.codes_at_risk(:swap, 3).equals(base.exactly([7, 70, 700]))
}

test "the multiples of 3 in base 2" {
  set = Base(2).remainder(3, 0)
  expect set.codes_at_risk(:wrong_digit, 4).is_empty()
  expect set.codes_at_risk(:jump_swap, 4).equals(Base(2).exactly([3, 6, 9, 12]))
}

test "the multiples of 7 and of 9 in base 16, for jump swaps" {
  sevens = Base(16).remainder(7, 0)
  expect summary(sevens.audit(:jump_swap, 4)) == "1616 of 17554, 7 to 1792"
  expect member_count(sevens.codes_at_risk(:jump_swap, 4)) == "1540"

  nines = Base(16).remainder(9, 0)
  expect summary(nines.audit(:jump_swap, 4)) == "3988 of 13654, 9 to 2304"
  expect member_count(nines.codes_at_risk(:jump_swap, 4)) == "3420"
}

test "digits that never fall in base 12, for twins" {
  codes = Base(12).neighbors((left, right) => left <= right, width: 4)
  expect member_count(codes) == "1365"
  expect summary(codes.audit(:twin, 4)) == "6006 of 12012, 0 to 13"
  expect member_count(codes.codes_at_risk(:twin, 4)) == "870"
}

test "codes that have been shifted, some of them past the width" {
  codes = Base(10).no_repeated_neighbors(width: 3)
  moved = codes.shift(50)
  expect member_count(codes) == "810" and moved.count(0, 1000) == nat(774)
  expect summary(moved.audit(:swap, 3)) == "1116 of 1381, 67 to 76"
  expect member_count(moved.codes_at_risk(:swap, 3)) == "704"
}

test "a set that's easy to stay in has few states, though its typos can be in many" {
  set = Base(10).remainder(97, 0).complement()
  expect set.codes_at_risk(:wrong_digit, 8).equals(set.intersection(Base(10).below(100_000_000)))
}

test "a refusal of the codes at risk leaves the audit" {
  set = Base(10, max_states: 50).everything()
  expect set.codes_at_risk(:wrong_digit, each(49, 100, Int.max_value())) fails TooManyStates {
    limit: 50,
  }

  expect set.codes_at_risk(:wrong_digit, 48).state_count() == 50

  all = "9{"0".repeat(102)}"
  expect summary(set.audit(:wrong_digit, 100)) == "{all} of {all}, 0 to 1"
}

test "a width above the limit is refused, even if no code is at risk" {
  empty = Base(10, max_states: 50).nothing()
  expect empty.codes_at_risk(:swap, 50).is_empty()
  expect empty.codes_at_risk(:swap, 51) fails TooManyStates { limit: 50 }
  expect summary(empty.audit(:swap, 51)) == "0 of 0, none"
}

expect Base(1 << 24).everything().codes_at_risk(:wrong_digit, 1) fails TooManyStates { limit: 3 }
