// Counts, sums and indexes a set with a long width or bound, in about the memory that makes it.

import digitsets { Base, DigitSet }
import random
import /tests/numbers { nat }
import ./costs { confirm, peak_megabytes }

// Call this once the set is made. The work may take as much memory again, and a little for the
// range's own digits.
fn measured<T: Owned>(name: Str, work: fn() -> T) -> T {
  made = peak_megabytes()
  result = work()
  Console.print("{name}: {made} MB to make, and {peak_megabytes()} MB in all")
  if peak_megabytes() > 2 * made + 3 { panic("too much memory") }
  result
}

fn wide_codes() {
  codes = Base(10).no_repeated_neighbors(width: 20_000)
  count = measured("codes of width 20,000", () => codes.count(0, nat(10).pow(20_000)))
  confirm(count == nat(10).mul(nat(9).pow(19_999)))
  if peak_megabytes() >= 100 { panic("too much memory") }
}

fn long_bound() {
  bound = nat(10).pow(3000)
  set = Base(10).below(bound).intersection(Base(10).remainder(97, 1))
  end = nat(10).pow(3001)
  (count, sum) = measured("a bound of 10^3000", () => (set.count(0, end), set.sum(0, end)))

  // Twice the sum is 2n + 97n(n - 1).
  n = (bound.add(nat(95)).div_rem(nat(97)) else panic("97 isn't zero")).quotient
  confirm(count == n)
  confirm(sum.mul(nat(2)).add(n.mul(nat(95))) == n.mul(n).mul(nat(97)))
  if peak_megabytes() >= 150 { panic("too much memory") }
}

fn early_member() {
  bound = nat(7).pow(100_000)
  set = Base(10).below(bound)
  member = measured("a bound of 7^100000", () => set.member_in(0, bound, 5))
  confirm(member == nat(5))
}

// The ways in which a set comes to need different states at each position.
type Shape = width | pattern | bound | shift | list | repeating_weights

fn Shape.set(self, base: Base, length: Size, edit rng: random.Rng) -> DigitSet {
  radix = base.radix
  number = nat(radix).pow(length).add(nat(radix + 1).pow(length / 2))
  match self {
    :width => base.checksum([1], 3, rng.below(3), width: length)
    :pattern => base.pattern(List.filled_by(length, _ => [0, rng.between(1, radix - 1)]))
    :bound => base.at_least(number)
    :shift => base.everything().difference(base.exactly([1])).shift(number)
    :list => base.exactly([number]).complement()

    // These states come round again, so they're out of use for a while and not for good.
    :repeating_weights => base.checksum(List.filled_by(length / 2, _ => rng.below(2)), 2, 0)
  }
}

fn drawn(seed: Int) {
  var rng = random.new(u64(seed))
  shape = Shape.all[seed % Shape.all.size]
  (radix, length) = (rng.between(2, 12), Size(rng.between(9000, 12_000)))
  set = shape.set(Base(radix), length, edit rng)
  end = nat(radix).pow(length + 2)
  measured("{shape} of {length} digits in base {radix}", () => {
    // All of the members but the last add up to the total without it.
    count = set.count(0, end)
    last = set.member_in(0, end, count.to_integer().sub_int(1)) else panic("it has members")
    confirm(set.sum(0, last).add(last) == set.sum(0, end))
  })
}

fn main() {
  [name] = Env.args() else panic("name one case")
  match "{name}" {
    "wide_codes" => wide_codes()
    "long_bound" => long_bound()
    "early_member" => early_member()
    else => drawn(name.to_int() else panic("a case is a name or a seed"))
  }
}
