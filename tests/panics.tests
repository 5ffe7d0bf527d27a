// The invalid arguments that README.md lists. Each has to panic, and not give some set.

import big { Integer }
import digitsets { Base, DigitSet, TooManyStates }
import runtime
import sim
import tasks

// Says how the call panicked, so that a stray index or overflow isn't taken for the right panic.
fn panic_of(make: concurrent fn() -> DigitSet fails TooManyStates) -> Text? {
  sim.allow_panics(1)
  _ = tasks.isolated(() => make().state_count()) catch tasks.StopReport(_) {
    stop = try runtime.last_stop()
    return if stop.message.is_empty() { stop.kind } else { stop.message }
  }

  none
}

test "a remainder outside 0..modulus is a panic" {
  remainder = each(Int.min_value(), -1, 0, 6, 7, Int.max_value())
  expected: Text? = if 0 <= remainder < 7 { none } else { "Requires" }
  expect panic_of(() => Base(10).remainder(7, remainder)) == expected
  expect panic_of(() => Base(10).checksum([1, 3], 7, remainder)) == expected
}

test "a checksum with no weights is a panic" {
  expect panic_of(() => Base(10).checksum([], 7, 0)) == "Requires"
}

test "a negative number in a list is a panic, even if the list is also too large" {
  base = Base(10, max_states: each(1, 1000))
  message = "a set can't have a negative number"
  expect panic_of(() => base.exactly([123, -1])) == message
  expect panic_of(() => base.exactly([Integer.from_int(-10).pow(41)])) == message
}

test "a width below 1 is a panic" {
  width = each(Int.min_value(), -1, 0, 1)
  expected: Text? = if width >= 1 { none } else { "Where" }
  expect panic_of(() => Base(10).no_repeated_neighbors(width)) == expected
  expect panic_of(() => Base(10).custom(0, (_, digit) => digit, _ => true, width)) == expected
  expect panic_of(() => Base(10).everything().codes_at_risk(:swap, width)) == expected
  expect panic_of(() => Base(10).exactly([Base(10).everything().audit(:swap, width).missed]))
    == expected
}

test "a state limit outside 1 to 2^32 - 1 is a panic, for a base or for a set" {
  limit = each(Int.min_value(), -1, 0, 1, 0xffff_ffff, 0x1_0000_0000, Int.max_value())
  expected: Text? = if 1 <= limit <= 0xffff_ffff { none } else { "Where" }
  expect panic_of(() => Base(10, max_states: limit).everything()) == expected
  expect panic_of(() => Base(10).everything().with_max_states(limit)) == expected
}

test "a pattern with no positions is a panic" {
  expect panic_of(() => Base(10).pattern([])) == "Requires"
}

test "a pattern's digit outside the base is a panic, even if the set would be empty or refused" {
  digit = each(-1, 0, 9, 10)
  expected: Text? = if 0 <= digit < 10 { none } else { "Requires" }
  expect panic_of(() => Base(10).pattern([[1, digit], []])) == expected
  expect panic_of(() => Base(10, max_states: 1).pattern([[10], [digit]])) == "Requires"
}
