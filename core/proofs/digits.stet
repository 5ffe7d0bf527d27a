// Lemmas about digits and powers, for digits.stet and the modules that use it.

part of digits

// Both parts of a long number are smaller than the whole, if it's split at half of its bits.
proof fn half_splits(radix: Radix, digit_bits: Int, number: Int, bits: Int, half: Int) {
  require 1 <= digit_bits <= 25, radix < 1 << digit_bits, half == bits / digit_bits / 2
  require number > 0xffff_ffff_ffff_ffff, power(2, bits - 1) <= number < power(2, bits)
  claim 2 <= power(radix, half) <= number

  if bits <= 60 { big.power_of_two_is_monotonic(bits, 60) }
  digits_fit_bits(radix, digit_bits, half)
  big.power_of_two_is_monotonic(digit_bits * half, bits - 1)
}

proof fn digits_fit_bits(radix: Radix, digit_bits: Int, length: Int) {
  require digit_bits >= 0, length >= 0, radix <= power(2, digit_bits)
  claim power(radix, length) <= power(2, digit_bits * length)
  decreases length

  if length == 0 { return }
  digits_fit_bits(radix, digit_bits, length - 1)
  big.exponents_add(2, digit_bits, digit_bits * (length - 1))
}

proof fn spelled_in_parts(digits: [Digit], at: Int, radix: Radix) {
  require 0 <= at <= digits.size
  claim spelled(digits, radix)
    == spelled(digits[..at], radix) + power(radix, at) * spelled(digits[at..], radix)

  if at > 0 { spelled_in_parts(digits[1..], at - 1, radix) }
}

proof fn zeros_spell_nothing(digits: [Digit], radix: Radix) {
  require every digit in digits { digit == 0 }
  claim spelled(digits, radix) == 0
}

// A number that's below a power of the radix has no more digits than the exponent.
proof fn length_is_bounded(digits: [Digit], radix: Radix, length: Int) {
  require digits.is_empty() or digits[digits.size - 1] > 0
  require 0 <= length, spelled(digits, radix) < power(radix, length)
  claim digits.size <= length

  if digits.size > 0 and length > 0 { length_is_bounded(digits[1..], radix, length - 1) }
}

// There's only one way to write a number with no leading zeros.
pub proof fn written_as_spelled(digits: [Digit], radix: Radix) {
  require are_digits(digits, radix), not digits.is_empty(), digits[digits.size - 1] > 0
  claim spelled(digits, radix) > 0 and written(spelled(digits, radix), radix) == digits

  if digits.size > 1 { written_as_spelled(digits[1..], radix) }
}

// A number's low and high parts take no more digits together than apart.
pub proof fn lengths_add(radix: Radix, low: Int, low_length: Int, high: Int, high_length: Int) {
  require low_length >= 0, high_length >= 0
  require 0 <= low < power(radix, low_length), 0 <= high < power(radix, high_length)
  claim 0 <= low + power(radix, low_length) * high < power(radix, low_length + high_length)

  powers_multiply(radix, low_length, high_length)
}

pub proof fn powers_multiply(radix: Radix, one: Int, other: Int) {
  require one >= 0, other >= 0
  claim power(radix, one + other) == power(radix, one) * power(radix, other)

  if one > 0 { powers_multiply(radix, one - 1, other) }
}

// `Integer.sign` has no claim of its own.
pub proof fn negative_is_below_zero(integer: Integer) {
  claim (integer.sign() < 0) == (integer.value() < 0)

  prove if integer.sign() < 0 { not integer.is_zero() }
}
