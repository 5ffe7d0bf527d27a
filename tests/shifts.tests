import big { Integer }
import digitsets { Base, TooManyStates }

test "a shift up leaves a gap at the bottom, and a shift down drops members" {
  base = Base(10)
  sevens = base.remainder(7, 0)
  expect sevens.shift(0).equals(sevens) and sevens.shift(3).equals(base.remainder(7, 3))
  expect sevens.shift(-10).equals(base.remainder(7, 4))
  expect sevens.shift(14).equals(sevens.intersection(base.at_least(14)))
  expect base.below(100).shift(-100).is_empty()
  expect base.everything().shift(Int.min_value()).equals(base.everything())
}

test "a member that a shift down has dropped doesn't come back" {
  expect Base(10).exactly([5, 7]).shift(-6).shift(6).equals(Base(10).exactly([7]))
}

test "a huge shift can be undone" {
  set = Base(10).no_repeated_neighbors()
  amount = Integer.from_int(7).pow(200)
  moved = set.shift(amount)
  expect moved.has(amount.add_int(121)) and not moved.has(amount.add_int(122))
  expect moved.shift(amount.neg()).equals(set)
}

test "bounds" {
  base = Base(each(2, 10))
  bound = each(-5, 0, 1, 64, 99, 100)
  high = base.at_least(bound)
  low = base.below(bound)
  for number in 0..300 {
    expect high.has(number) == (number >= bound) and low.has(number) == (number < bound)
  }
}

test "a shift that needs too many states is refused" {
  sevens = Base(10, max_states: 30).remainder(7, 0)
  expect sevens.shift(123_456_789) fails TooManyStates { limit: 30 }
}
