import digitsets { Base, DifferentBases, TooManyStates }

test "each operation keeps the numbers that it should" {
  base = Base(each(2, 10))
  fours = base.remainder(4, 0)
  sixes = base.remainder(6, 0)
  either = fours.union(sixes)
  both = fours.intersection(sixes)
  only_fours = fours.difference(sixes)
  just_one = fours.symmetric_difference(sixes)
  not_fours = fours.complement()
  for number in 0..200 {
    expect either.has(number) == (number % 4 == 0 or number % 6 == 0)
    expect both.has(number) == (number % 12 == 0)
    expect only_fours.has(number) == (number % 12 is 4 | 8)
    expect just_one.has(number) == (number % 12 is 4 | 6 | 8)
    expect not_fours.has(number) == (number % 4 != 0)
    expect base.everything().has(number) and not base.nothing().has(number)
  }
}

expect not Base(10).nothing().complement().has(-1)

test "a combination is minimized" {
  sevens = Base(10).remainder(7, 0)
  expect sevens.union(sevens.complement()).state_count() == 1
  expect sevens.intersection(Base(10).remainder(21, 1)).state_count() == 1
}

test "a combination keeps to the lower limit, whichever side it's on" {
  sevens = Base(10).remainder(7, 0)
  elevens = Base(10, max_states: 76).remainder(11, 0)
  expect sevens.intersection(elevens) fails TooManyStates { limit: 76 }
  expect elevens.union(sevens) fails TooManyStates { limit: 76 }

  both = sevens.intersection(Base(10, max_states: 77).remainder(11, 0))
  expect both.state_count() == 77 and both.base.max_states == 77
}

test "sets in different bases can't be combined" {
  expect Base(2).everything().union(Base(10).nothing()) fails DifferentBases { left: 2, right: 10 }
}

test "a refusal says why" {
  too_many = TooManyStates { limit: 5 }
  different = DifferentBases { left: 2, right: 10 }
  expect "{too_many}" == "the set needs more states than max_states, which is 5"
  expect "{different}" == "a set in base 2 can't be used with one in base 10"
}
