// Remembers whether the sum of the digits is even.
fn parity_after(is_even: Bool, digit: Int) -> Bool { is_even == (digit % 2 == 0) }

test "explore makes a row for each key that it reaches" {
  found = explore(3, 2, true, parity_after)
  expect found.keys == [true, false] and found.targets == [0, 1, 0, 1, 0, 1]

  machine = Machine { radix: 3, targets: found.targets, accepts: found.keys }
  expect machine.accepts_digits([]) and machine.accepts_digits([1, 2, 1])
  expect not machine.accepts_digits([2, 1])
}

test "explore stops at the limit, even if the keys never end" {
  expect explore(3, 1, true, parity_after) fails TooManyStates { limit: 1 }
  expect explore(10, 500, 0, (sum, digit) => sum + digit) fails TooManyStates { limit: 500 }
}
