// Finds early members of long ranges, which mustn't take longer for a distant end.

import big { Nat }
import digitsets { Base, DigitSet }
import ./costs { confirm, nat, timed }

fn found(name: Str, set: DigitSet, start: Nat, end: Nat, index: Nat) -> Nat? {
  timed(name, 1s, () => set.member_in(start, end, index))
}

fn multiples() {
  (set, end) = (Base(10).remainder(997, 0), nat(10).pow(10_000))
  confirm(found("index 5 from 0", set, nat(0), end, nat(5)) == nat(4985))
  confirm(found("index 0 from 1,000", set, nat(1000), end, nat(0)) == nat(1994))
  confirm(found("index 3, just within", set, nat(1000), nat(4986), nat(3)) == nat(4985))
  confirm(found("index 3, at the end", set, nat(1000), nat(4985), nat(3)) is none)
}

fn powers_of_ten() {
  (set, end) = (Base(10).digit_sum(1), nat(10).pow(100))
  confirm(found("the last power", set, nat(0), end, nat(99)) == nat(10).pow(99))
  confirm(found("the next power", set, nat(0), end, nat(100)) is none)
  confirm(found("a vast power", set, nat(0), end, nat(10).pow(12)) is none)
}

fn main() {
  multiples()
  powers_of_ten()
}
