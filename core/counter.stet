// A big number that's added to in place. Counting does an addition for each entry of a machine's
// table at each digit, and a Nat would allocate for every one.

import big { Nat, limbs_value, place_value }

// Enough for a digit times a radix, and small enough that a limb's product fits in an i128.
pub type Factor = Int where 0 <= it <= 1 << 48

// The limbs are digits in base 2^64, with the lowest first.
pub type Counter { limbs: List<u64> = [] }

pub spec fn Counter.value(self) -> Int { limbs_value(@limbs) }

pub fn Counter.zero() -> Counter {
  claim result.value() == 0

  Counter {}
}

pub fn Counter.to_nat(self) -> Nat {
  claim result.value() == @value()

  Nat.from_limbs(@limbs)
}

// Sets the counter to a small number, and keeps its memory.
pub fn Counter.reset(edit self, value: Factor) {
  claim @value() == value

  @limbs.clear()
  if value > 0 { @limbs.push(u64(value)) }
}

// Adds `factor` times the other counter.
pub fn Counter.add(edit self, other: Counter, factor: Factor = 1) {
  claim @value() == (old self).value() + factor * other.value()

  if factor == 0 { return }
  if @limbs.size < other.limbs.size { @limbs.grow_to(other.limbs.size, 0) }
  prove @value() == (old self).value() by {
    big.value_of_concat(old @limbs, @limbs[old @limbs.size..])
    big.value_of_zeros(@limbs[old @limbs.size..])
  }

  var carry: u64 = 0
  for at, limb in other.limbs {
    invariant @value() + place_value(2 * at) * carry
      == (old self).value() + factor * limbs_value(other.limbs[..at])

    proof big.prefix_value_step(other.limbs, at)
    carry = @add_at(at, i128(limb) * factor + carry)
  }

  for at in other.limbs.size..@limbs.size {
    invariant @value() + place_value(2 * at) * carry == (old self).value() + factor * other.value()

    carry = @add_at(at, carry)
  }

  proof big.value_after_push(@limbs, carry)
  if carry > 0 { @limbs.push(carry) }
}

// Adds an amount to one limb, and returns what has to be carried to the next.
inline fn Counter.add_at(edit self, at: Size, amount: i128) -> u64 {
  require at < @limbs.size, amount >= 0
  claim @limbs.size == old @limbs.size
  claim @value() + place_value(2 * at + 2) * result
    == (old self).value() + place_value(2 * at) * amount

  total = amount + @limbs[at]
  proof big.value_after_store(@limbs, at, u64.wrap(total))
  @limbs[at] = u64.wrap(total)
  u64(total >> 64)
}
