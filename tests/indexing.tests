import digitsets { Base }
import ./numbers { nat }

test "indexes start at 0, and may be huge" {
  set = Base(each(2, 10, 1000)).remainder(7, 3)
  expect set.member_at(0) == nat(3) and set.member_at(999_999) == nat(6_999_996)
  expect set.member_at(-1) is none

  index = nat(11).pow(150)
  expect set.member_at(index) == index.mul(nat(7)).add(nat(3))
}

test "a finite set runs out of members" {
  set = Base(10).exactly([0, 5, 1_000_005])
  expect set.member_at(0) == nat(0) and set.member_at(2) == nat(1_000_005)
  expect set.member_at(3) is none and set.member_at(nat(10).pow(100)) is none
  expect Base(10).nothing().member_at(0) is none and Base(10).exactly([0]).member_at(1) is none
}

test "a sparse set's members can be very long" {
  expect Base(10).digit_sum(1).member_at(5000) == nat(10).pow(5000)
}

test "an index can be within a range" {
  sevens = Base(10).remainder(7, 0)
  expect sevens.member_in(8, 22, 0) == nat(14) and sevens.member_in(8, 22, 1) == nat(21)
  expect sevens.member_in(8, 21, 1) is none and sevens.member_in(8, 22, -1) is none
  expect sevens.member_in(-50, 1, 0) == nat(0) and sevens.member_in(22, 8, 0) is none
}

test "a range bounds the search in a sparse set" {
  expect Base(10).digit_sum(1).member_in(0, nat(10).pow(50), Int.max_value()) is none
}

test "a long range has a member just below its end, and not one at it" {
  powers = Base(2).digit_sum(1)
  (start, end) = (nat(10).pow(30).to_integer().neg(), nat(2).pow(1000))
  expect powers.member_in(start, end, 999) == nat(2).pow(999)
  expect powers.member_in(start, end, 1000) is none
  expect powers.member_in(start, end.add(nat(1)), 1000) == end
}
