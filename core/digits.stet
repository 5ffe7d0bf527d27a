// Converts between numbers and their digits. A list of digits always has the lowest first.
//
// Both directions split a long number in half, so that a million digits take seconds and not hours.

part proofs/digits

import big { Integer, Nat, power }

// A machine has a table entry for each digit in each state, so the largest radix already takes
// 64 MB for a single state.
pub const max_radix = 1 << 24

pub type Radix = Int where 2 <= it <= max_radix
pub type Digit = u32

// How many digits a code is written with.
pub type Width = Int where it >= 1

// The number that these digits spell.
pub spec fn spelled(digits: [Digit], radix: Radix) -> Int {
  claim result >= 0

  if digits.is_empty() { 0 } else { digits[0] + radix * spelled(digits[1..], radix) }
}

// The digits that a number is written with. There are no leading zeros, but 0 is the one digit 0.
pub spec fn written(number: Int, radix: Radix) -> [Digit] {
  claim result.size >= 1 and are_digits(result, radix)
  claim spelled(result, radix) == max(number, 0)
  decreases number

  if number < radix { return [Digit(max(number, 0))] }
  [Digit(number % radix)] + written(number / radix, radix)
}

// A number's lowest `width` digits, with leading zeros if it has fewer.
pub spec fn padded(number: Int, radix: Radix, width: Int) -> [Digit] {
  claim result.size == max(width, 0) and are_digits(result, radix)
  decreases width

  if width <= 0 { return [] }
  [Digit(max(number, 0) % radix)] + padded(number / radix, radix, width - 1)
}

pub spec fn are_digits(digits: [Digit], radix: Radix) -> Bool {
  every digit in digits { digit < radix }
}

spec fn are_digits_of(digits: [Digit], number: Int, radix: Radix) -> Bool {
  are_digits(digits, radix)
    and spelled(digits, radix) == number
    and (digits.is_empty() or digits[digits.size - 1] > 0)
}

// Returns the digits of a number, with no leading zeros. So 0 has none.
pub fn digits_of(number: Nat, radix: Radix) -> List<Digit> {
  claim are_digits_of(result, number.value(), radix)
  claim terminates
  decreases number.value()

  if number.to_u64() is some(small) { return digits_of_small(small, radix) }

  half = Size(number.bit_length() / u64(radix).bit_width() / 2)
  proof half_splits(radix, u64(radix).bit_width(), number.value(), number.bit_length(), half)
  parts = number.div_rem(place(radix, half)) else panic("a power of the radix isn't zero")

  // allow(deep-input): each part has about half of the number's bits.
  var digits = digits_of(parts.remainder, radix)
  spec low = digits
  proof length_is_bounded(low, radix, half)
  digits.grow_to(half, 0)
  proof zeros_spell_nothing(digits[low.size..], radix)
  proof spelled_in_parts(digits, low.size, radix)
  spec padded = digits
  digits.append(digits_of(parts.quotient, radix))
  proof spelled_in_parts(digits, half, radix)
  digits
}

fn digits_of_small(number: u64, radix: Radix) -> List<Digit> {
  claim are_digits_of(result, number, radix)

  var digits = List<Digit>(), rest = number
  while rest > 0 {
    invariant spelled(digits, radix) + power(radix, digits.size) * rest == number
    invariant rest > 0 or digits.is_empty() or digits[digits.size - 1] > 0

    digits.push(Digit(rest % u64(radix)))
    proof spelled_in_parts(digits, digits.size - 1, radix)
    rest /= u64(radix)
  }

  digits
}

// Returns the number that has these digits.
pub fn number_of(digits: [Digit], radix: Radix) -> Nat {
  claim result.value() == spelled(digits, radix)
  claim terminates

  if digits.is_empty() { return Nat.zero() }
  if digits.size == 1 { return Nat.from_u64(digits[0]) }

  half = digits.size / 2
  proof spelled_in_parts(digits, half, radix)

  // allow(deep-input): each call has half of the digits.
  high = number_of(digits[half..], radix)
  high.mul(place(radix, half)).add(number_of(digits[..half], radix))
}

// What a 1 is worth at this position.
pub fn place(radix: Radix, position: Size) -> Nat {
  claim result.value() == power(radix, position)

  Nat.from_u64(u64(radix)).pow(position)
}
