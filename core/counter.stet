// A big number that's added to in place. Counting does an addition for each entry of a machine's
// table at each digit, and a Nat would allocate for every one.

import big { Nat }

// Enough for a digit times a radix, and small enough that a limb's product fits in an i128.
pub type Factor = Int where 0 <= it <= 1 << 48

// The limbs are digits in base 2^64, with the lowest first.
pub type Counter { limbs: List<u64> = [] }

pub fn Counter.zero() -> Counter { Counter {} }

pub fn Counter.to_nat(self) -> Nat { Nat.from_limbs(@limbs) }

// Sets the counter to a small number, and keeps its memory.
pub fn Counter.reset(edit self, value: Factor) {
  @limbs.clear()
  if value > 0 { @limbs.push(u64(value)) }
}

// Adds `factor` times the other counter.
pub fn Counter.add(edit self, other: Counter, factor: Factor = 1) {
  if factor == 0 { return }
  if @limbs.size < other.limbs.size { @limbs.grow_to(other.limbs.size, 0) }

  var carry: u64 = 0
  for at, limb in other.limbs {
    total = i128(limb) * factor + @limbs[at] + carry
    @limbs[at] = u64.wrap(total)
    carry = u64(total >> 64)
  }

  for at in other.limbs.size..@limbs.size {
    total = i128(@limbs[at]) + carry
    @limbs[at] = u64.wrap(total)
    carry = u64(total >> 64)
  }

  if carry > 0 { @limbs.push(carry) }
}
