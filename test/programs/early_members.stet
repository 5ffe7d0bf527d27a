// Finds early members of long ranges, which mustn't take longer for a distant end.

import big { Nat }
import digitsets { Base, DigitSet }
import random
import /tests/numbers { nat }
import ./costs { confirm, timed_within }

fn found(name: Str, set: DigitSet, start: Nat, end: Nat, index: Nat) -> Nat? {
  timed_within(name, 1s, () => set.member_in(start, end, index))
}

fn multiples() {
  (set, end) = (Base(10).remainder(997, 0), nat(10).pow(10_000))
  confirm(found("index 5 from 0", set, nat(0), end, nat(5)) == nat(4985))
  confirm(found("index 0 from 1,000", set, nat(1000), end, nat(0)) == nat(1994))
  confirm(found("index 3, just within", set, nat(1000), nat(4986), nat(3)) == nat(4985))
  confirm(found("index 3, at the end", set, nat(1000), nat(4985), nat(3)) is none)
}

fn powers_of_ten() {
  (set, end) = (Base(10).digit_sum(1), nat(10).pow(100))
  confirm(found("the last power", set, nat(0), end, nat(99)) == nat(10).pow(99))
  confirm(found("the next power", set, nat(0), end, nat(100)) is none)
  confirm(found("a vast power", set, nat(0), end, nat(10).pow(12)) is none)
}

// Sorts of set, from dense to sparse.
type Sort = remainder | unrepeated | shifted | digit_sum | power

fn Sort.set(self, base: Base, edit rng: random.Rng) -> DigitSet {
  match self {
    :remainder => base.remainder(rng.between(100, 1000), 1)
    :unrepeated => base.no_repeated_neighbors().intersection(base.remainder(7, 0))
    :shifted => base.remainder(97, 0).shift(rng.below(1 << 40))
    :digit_sum => base.digit_sum(rng.between(5, 30))
    :power => base.digit_sum(1)
  }
}

// The wait goes by the shorter of the member and the range's end, however long the other is.
fn drawn(seed: Int) {
  var rng = random.new(u64(seed))
  (sort, radix) = (Sort.all[seed % Sort.all.size], rng.between(3, 36))
  (name, set) = ("{sort} in base {radix}", sort.set(Base(radix), edit rng))
  (start, index) = (nat(rng.below(1 << 50)), nat(rng.below(100)))
  member = set.member_at(set.count(0, start).add(index)) else panic("it never ends")

  vast = nat(1).shl(Size(rng.between(1_000_000, 10_000_000)))
  confirm(found("{name}, with a vast end", set, start, vast, index) == member)
  confirm(found("{name}, with a vast index", set, start, member, vast) is none)
  confirm(found("{name}, with a large index", set, start, member, nat(1 << 60)) is none)
}

fn main() {
  for seed in 0..20 { drawn(seed) }
  multiples()
  powers_of_ten()
}
