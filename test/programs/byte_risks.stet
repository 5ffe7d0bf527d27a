// Finds the codes at risk from a wrong digit in base 256, for sets with a state for each byte.

import digitsets { Base, DigitSet, Width }
import ./costs { confirm, nat, timed }

fn at_risk(name: Str, set: DigitSet, width: Width) -> DigitSet {
  timed(name, if width <= 4 { 10s } else { 1m }, () => set.codes_at_risk(:wrong_digit, width))
}

fn four_bytes() {
  (base, end) = (Base(256), nat(256).pow(4))
  codes = base.no_repeated_neighbors(width: 4)
  risky = at_risk("the codes of width 4, and 0", codes.union(base.exactly([0])), 4)
  confirm(risky.equals(codes) and risky.count(0, end) == nat(4_244_832_000))

  numbers = base.no_repeated_neighbors()
  all = at_risk("the numbers with no width", numbers, 4)
  confirm(all.equals(numbers.intersection(base.below(end))))
  confirm(all.count(0, end) == nat(4_244_897_281))
}

fn sixteen_bytes() {
  ids = Base(256).no_repeated_neighbors(width: 16)
  confirm(at_risk("the 16-byte ids", ids, 16).equals(ids))
}

fn main() {
  four_bytes()
  sixteen_bytes()
}
