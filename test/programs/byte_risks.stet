// Finds the codes at risk from a wrong digit in base 256, for sets with a state for each byte.

import big { Nat }
import digitsets { Base, DigitSet, Width }
import random
import /tests/numbers { nat }
import ./costs { confirm, timed_within }

fn at_risk(name: Str, set: DigitSet, width: Width) -> DigitSet {
  timed_within(
    name,
    if width <= 4 { 10s } else { 1m },
    () => set.codes_at_risk(:wrong_digit, width),
  )
}

fn four_bytes() {
  (base, end) = (Base(256), nat(256).pow(4))
  codes = base.no_repeated_neighbors(width: 4)
  risky = at_risk("the codes of width 4, and 0", codes.union(base.exactly([0])), 4)
  confirm(risky.equals(codes) and risky.count(0, end) == nat(4_244_832_000))

  numbers = base.no_repeated_neighbors()
  all = at_risk("the numbers with no width", numbers, 4)
  confirm(all.equals(numbers.intersection(base.below(end))))
  confirm(all.count(0, end) == nat(4_244_897_281))
}

fn sixteen_bytes() {
  ids = Base(256).no_repeated_neighbors(width: 16)
  confirm(at_risk("the 16-byte ids", ids, 16).equals(ids))
}

// Sorts of rule for which bytes may be neighbors.
type Rule = far_apart | close_together | rising | falling | random_table

fn Rule.allowed_pairs(self, edit rng: random.Rng) -> Set<(Int, Int)> {
  amount = rng.between(60, 90)
  var pairs = Set<(Int, Int)>()
  for left in 0..256 {
    for right in 0..256 {
      is_allowed = match self {
        :far_apart => (left - right).abs() > amount / 10
        :close_together => (left - right).abs() <= amount
        :rising => left <= right
        :falling => left > right
        :random_table => rng.below(100) < amount
      }

      if is_allowed { pairs.add((left, right)) }
    }
  }

  pairs
}

fn drawn(seed: Int) {
  var rng = random.new(u64(seed))
  rule = Rule.all[seed % Rule.all.size]
  (allowed, is_wide) = (rule.allowed_pairs(edit rng), rng.chance(0.5))
  width: Width? = if is_wide { 4 } else { none }
  regular = Base(256).neighbors((left, right) => allowed.has((left, right)), width)

  // Members that break the rule may have no missed mistake.
  strays = [0, rng.below(1 << 32)]
  set = regular.union(Base(256).exactly(strays))
  risky = at_risk("{rule}, {if is_wide { "at a" } else { "with no" }} width", set, 4)

  size = small(set.count(0, 1 << 32))
  for _ in 0..20 {
    code = small(set.member_at(rng.below(size)) else panic("it has that many"))
    confirm(risky.has(code) == has_valid_typo(set, code))
  }

  for code in strays { confirm(risky.has(code) == has_valid_typo(set, code)) }
  confirm(risky.difference(set).is_empty())
}

fn small(number: Nat) -> Int { number.to_integer().to_int() else panic("it's at most 2^32") }

fn has_valid_typo(set: DigitSet, code: Int) -> Bool {
  any position in 0..4 {
    any change in 1..256 { set.has(code ^ (change << (8 * position))) }
  }
}

fn main() {
  for seed in 0..Rule.all.size { drawn(seed) }
  four_bytes()
  sixteen_bytes()
}
