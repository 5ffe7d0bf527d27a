// Audits small sets in large bases for jump swaps, which has to take a few seconds at most.

import big { Nat }
import digitsets { Audit, Base, DigitSet, Mistake, Width }
import ./costs { confirm, nat, timed }

fn audited(name: Str, set: DigitSet, width: Width) -> Audit {
  timed(name, 5s, () => set.audit(:jump_swap, width))
}

fn hex_characters() {
  hex = Base(256).only_digits(byte => byte is 48..=57 | 97..=102, width: 64)
  mistakes = nat(62 * 15).mul(nat(16).pow(63))
  first_miss = Mistake {
    code: Nat.from_bytes("{"0".repeat(63)}1"),
    typed: Nat.from_bytes("{"0".repeat(61)}100"),
  }

  confirm(audited("64 hex characters", hex, 64) == Audit { mistakes, missed: mistakes, first_miss })
}

fn tiny_sets() {
  one = audited("just 12,345", Base(256).exactly([12_345]), 64)
  confirm(one == Audit { mistakes: nat(2), missed: nat(0), first_miss: none })

  empty = audited("the empty set", Base(256).nothing(), 32)
  confirm(empty == Audit { mistakes: nat(0), missed: nat(0), first_miss: none })
}

fn main() {
  hex_characters()
  tiny_sets()
}
