// Audits, in the cases that the owner gave.

import big { Nat }
import digitsets { Base, Slip, TooManyStates }
import ./schemes { cards }
import ./summaries { summary }

test "Luhn's rule at width 16" {
  set = cards()
  expect summary(set.audit(:wrong_digit, 16)) == "0 of 144000000000000000, none"
  expect summary(set.audit(:swap, 16)) == "300000000000000 of 13500000000000000, 91 to 901"
  expect summary(set.audit(:jump_swap, 16)) == "12600000000000000 of 12600000000000000, 18 to 810"
  expect summary(set.audit(:twin, 16)) == "900000000000000 of 13500000000000000, 133 to 166"
}

test "Luhn's rule at width 100" {
  expect summary(cards().audit(:swap, 100))
    == "198{"0".repeat(97)} of 891{"0".repeat(98)}, 91 to 901"
}

test "leading zeros can be mistyped, and members that are too large play no part" {
  set = Base(10).exactly([7, 70, 77, 700])
  expect summary(set.audit(:swap, 1)) == "0 of 0, none"
  expect summary(set.audit(:swap, 2)) == "2 of 2, 7 to 70"
  expect summary(set.audit(:swap, 3)) == "4 of 5, 7 to 70"
}

test "the multiples of 3 in base 2" {
  set = Base(2).remainder(3, 0)
  expect summary(set.audit(:wrong_digit, 4)) == "0 of 24, none"
  expect summary(set.audit(:twin, 4)) == "12 of 12, 0 to 3"
  expect summary(set.audit(:jump_swap, 4)) == "8 of 8, 3 to 6"
}

test "a book's check digit misses only twins" {
  books = Base(10).checksum([1, 2, 3, 4, 5, 6, 7, 8, 9, 10], 11, 0)
  expect summary(books.audit(:wrong_digit, 10)) == "0 of 81818181900, none"
  expect summary(books.audit(:swap, 10)) == "0 of 7363636370, none"
  expect summary(books.audit(:jump_swap, 10)) == "0 of 6545454560, none"
  expect summary(books.audit(:twin, 10)) == "818181900 of 7363636380, 0 to 110000"
}

test "a first miss can be past 64 bits" {
  high = Nat.from_u64(10).pow(30)
  set = Base(10).at_least(high)
  miss = set.audit(:wrong_digit, 31).first_miss else panic("it misses most mistakes")
  expect miss.code == high and miss.typed == high.add(Nat.from_u64(1))
}

test "a width that's too short for the kind has no mistakes, at any limit" {
  kind = each(Slip.swap, Slip.jump_swap, Slip.twin)
  expect summary(Base(10, max_states: 1).everything().audit(kind, kind.span - 1)) == "0 of 0, none"
}

test "an audit takes a state for each pair that a code and its typo can be in" {
  // After enough digits, a typo can leave any remainder but the code's.
  pairs = 97 * 96
  expect Base(10, max_states: pairs).remainder(97, 1).audit(:wrong_digit, 30).missed.is_zero()
  expect Base(10, max_states: pairs - 1)
    .remainder(97, 1)
    .audit(:wrong_digit, 30) fails TooManyStates { limit: 9311 }
}

test "an audit that needs too many states is refused" {
  expect Base(10, max_states: 200).remainder(97, 1).audit(:wrong_digit, 12) fails TooManyStates {
    limit: 200,
  }

  // It would take days to try each digit in place of each other one.
  expect Base(1 << 24).everything().audit(each(Slip.all), 3) fails TooManyStates { limit: 3 }
}

test "the default limit allows audits up to base 8,000, or 400 for jump swaps" {
  kind = each(Slip.all)
  largest = if kind is :jump_swap { 400 } else { 8000 }

  // A limit this high is proved to be enough for one state. slow/largest.stet runs these audits.
  expect Base(largest).max_states >= if kind is :jump_swap { largest * largest } else { largest }
  expect Base(largest + 1).everything().audit(kind, kind.span) fails TooManyStates { .. }
}
