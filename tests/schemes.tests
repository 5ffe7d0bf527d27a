// Real schemes that several tests use.

import digitsets { Base, DigitSet }

// The valid card numbers, by Luhn's rule.
pub fn cards() -> DigitSet {
  Base(10).custom(
    (false, 0),
    ((is_doubled, sum), digit) => {
      worth = if is_doubled { digit * 2 % 10 + digit / 5 } else { digit }
      (not is_doubled, (sum + worth) % 10)
    },
    ((_, sum)) => sum == 0,
  )
}
