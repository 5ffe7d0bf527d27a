// Audits small sets in large bases for jump swaps, which has to take a few seconds at most.

import big { Nat }
import digitsets { Audit, Base, DigitSet, Mistake, Width }
import random
import /tests/numbers { nat }
import ./costs { confirm, timed_within }

fn audited(name: Str, set: DigitSet, width: Width) -> Audit {
  timed_within(name, 5s, () => set.audit(:jump_swap, width))
}

fn hex_characters() {
  hex = Base(256).only_digits(byte => byte is 48..=57 | 97..=102, width: 64)
  mistakes = nat(62 * 15).mul(nat(16).pow(63))
  first_miss = Mistake {
    code: Nat.from_bytes("{"0".repeat(63)}1"),
    typed: Nat.from_bytes("{"0".repeat(61)}100"),
  }

  confirm(audited("64 hex characters", hex, 64) == Audit { mistakes, missed: mistakes, first_miss })
}

fn tiny_sets() {
  one = audited("just 12,345", Base(256).exactly([12_345]), 64)
  confirm(one == Audit { mistakes: nat(2), missed: nat(0), first_miss: none })

  empty = audited("the empty set", Base(256).nothing(), 32)
  confirm(empty == Audit { mistakes: nat(0), missed: nat(0), first_miss: none })
}

// The set has as many states at each position as the default limit allows this audit. Each position
// has its own random table, so no two digits or positions can be treated alike.
fn drawn(seed: Int) {
  var rng = random.new(u64(seed))
  base = Base(if seed % 2 == 0 { 256 } else { rng.between(200, 400) })
  (radix, width) = (base.radix, Size(rng.between(24, 40)))
  states = base.max_states / (radix * radix)
  rows = List.filled_by(width * states, _ => List.filled_by(radix, _ => rng.below(states)))
  set = base.custom(
    (0, 0),
    ((at, state), digit) => (at + 1, rows[at * states + state][digit]),
    ((_, state)) => state == 0,
    width,
  )

  name = "{states} states at each of {width} positions in base {radix}"
  inside = audited(name, set, width)
  outside = audited("their complement", set.complement(), width)

  // Each code is in one of the two, and a second jump swap undoes one that leaves the set.
  all = nat((width - 2) * (radix - 1)).mul(nat(radix).pow(width - 1))
  confirm(inside.mistakes.add(outside.mistakes) == all)
  confirm(inside.mistakes.add(outside.missed) == outside.mistakes.add(inside.missed))
  confirm(inside.first_miss is some(miss) and set.has(miss.code) and set.has(miss.typed))
}

fn main() {
  for seed in 0..6 { drawn(seed) }
  hex_characters()
  tiny_sets()
}
