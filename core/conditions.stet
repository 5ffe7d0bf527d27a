// The steps of the conditions on digits.

part proofs/conditions

import ./digits { Digit, Radix }
import ./machine { AnyList, AnyNumber }
import ./reader { Trace }
import ./remainders { Modulus }

// Rejects the number as soon as its sum is over the total.
pub fn sum_after(sum: Int, digit: Int, total: Int) -> Int? {
  if i128(sum) + digit <= total { sum.checked_add(digit) } else { none }
}

// Which weight is next, and the remainder of the weighted sum so far.
pub data Checksum { at: Size, sum: Int }

// `at` is always in range. But the proof about refusals needs a step that can't panic on any
// memory.
pub fn Checksum.after(self, digit: Int, weights: [Int], modulus: Modulus) -> Checksum? {
  weighted = i128((try weights.get(@at)).floor_mod(modulus)) * digit
  Checksum { at: (@at + 1) % weights.size, sum: Int((weighted + @sum) % modulus) }
}
