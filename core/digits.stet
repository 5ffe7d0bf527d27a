// Converts between numbers and their digits. A list of digits always has the lowest first.
//
// Both directions split a long number in half, so that a million digits take seconds and not hours.

import big { Nat }

// A machine has a table entry for each digit in each state, so the largest radix already takes
// 64 MB for a single state.
pub const max_radix = 1 << 24

pub type Radix = Int where 2 <= it <= max_radix
pub type Digit = u32

// Returns the digits of a number, with no leading zeros. So 0 has none.
pub fn digits_of(number: Nat, radix: Radix) -> List<Digit> {
  if number.to_u64() is some(small) { return digits_of_small(small, radix) }

  half = Size(number.bit_length() / u64(radix).bit_width() / 2)
  parts = number.div_rem(place(radix, half)) else panic("a power of the radix isn't zero")
  var digits = digits_of(parts.remainder, radix)
  digits.grow_to(half, 0)
  digits.append(digits_of(parts.quotient, radix))
  digits
}

fn digits_of_small(number: u64, radix: Radix) -> List<Digit> {
  var digits = List<Digit>(), rest = number
  while rest > 0 {
    digits.push(Digit(rest % u64(radix)))
    rest /= u64(radix)
  }

  digits
}

// Returns the number that has these digits.
pub fn number_of(digits: [Digit], radix: Radix) -> Nat {
  if digits.is_empty() { return Nat.zero() }
  if digits.size == 1 { return Nat.from_u64(digits[0]) }

  half = digits.size / 2
  high = number_of(digits[half..], radix)
  high.mul(place(radix, half)).add(number_of(digits[..half], radix))
}

// What a 1 is worth at this position.
fn place(radix: Radix, position: Size) -> Nat { Nat.from_u64(u64(radix)).pow(position) }
