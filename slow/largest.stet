// Times each operation on the largest machines that the default limit allows, and on very long
// numbers. Each answer is checked against a formula or against another operation.

import digitsets { Base, Slip }
import /test/programs/costs { confirm, timed }
import /tests/numbers { nat }

fn large_machines() {
  base = Base(10)
  left = base.remainder(997, 0)
  right = base.remainder(1003, 0)
  both = timed("intersect, to 999,991 states", () => left.intersection(right))
  confirm(timed("compare them", () => both.first_difference(both)) is none)

  count = nat(10).pow(94)
  end = count.mul(nat(999_991))
  confirm(timed("count them, to 100 digits", () => both.count(0, end)) == count)

  sum = timed("sum them, to 100 digits", () => both.sum(1, end.add(nat(1))))
  confirm(sum.mul(nat(2)) == end.mul(count.add(nat(1))))
  confirm(timed("find a member of 100 digits", () => both.member_at(count)) == end)
  timed("refuse a larger machine", () => {
    _ = both.union(base.remainder(7, 0)) catch digitsets.TooManyStates(_) { return }
    confirm(false)
  })
}

fn typical_scheme() {
  base = Base(10)
  ids = timed("build a scheme from three conditions", () => {
    base.no_repeated_neighbors()
      .intersection(base.digit_sum(50))
      .intersection(base.remainder(97, 1))
  })

  _ = timed(
    "count its {ids.state_count()} states, to 18 digits",
    () => ids.count(0, nat(10).pow(18)),
  )
  member =
    timed("find its millionth member", () => ids.member_at(999_999)) else panic("it has that many")
  confirm(ids.count(0, member) == nat(999_999))

  moved = timed("shift it by 123,456", () => ids.shift(123_456))
  confirm(moved.member_at(999_999) == member.add(nat(123_456)))
}

fn long_numbers() {
  base = Base(10)
  bound = nat(7).pow(100_000)
  low = timed("make a bound of 84,510 digits", () => base.below(bound))
  confirm(timed("count below it", () => low.count(0, bound.add(bound))) == bound)
  confirm(timed("find where it ends", () => low.first_difference(base.everything())) == bound)

  power = timed("find the millionth power of ten", () => base.digit_sum(1).member_at(999_999))
  confirm(power == nat(10).pow(999_999))
  confirm(
    timed("test a number of a million digits", () => base.digit_sum(1).has(power else nat(0)))
  )
}

fn largest_base() {
  odd = timed("make the odd numbers in base 2^24", () => Base(1 << 24).remainder(2, 1))
  count = nat(10).pow(50)
  confirm(timed("sum them, to 50 digits", () => odd.sum(0, count.add(count))) == count.mul(count))
}

fn audits() {
  // This has up to 997 * 996 pairs of states, which is just within the default limit.
  ids = Base(10).remainder(997, 0)
  audit = timed("audit the multiples of 997 at width 80", () => ids.audit(:wrong_digit, 80))
  confirm(audit.missed.is_zero() and audit.mistakes == ids.count(0, nat(10).pow(80)).mul(nat(720)))

  nines = Base(10).remainder(9, 0)
  wide = timed("audit the multiples of 9 at width 10,000", () => nines.audit(:swap, 10_000))
  confirm(wide.missed == wide.mistakes)

  for kind in [Slip.wrong_digit, :swap, :twin] {
    all = timed("audit base 8000 for {kind}", () => Base(8000).everything().audit(kind, kind.span))
    confirm(all.missed == nat(8000 * 7999))
  }

  jumps = timed("audit base 400 for jump_swap", () => Base(400).everything().audit(:jump_swap, 3))
  confirm(jumps.missed == nat(400 * 400 * 399))

  // Only the codes whose digits are all the same have no swap.
  risky = timed("find the codes at risk at width 500", () => nines.codes_at_risk(:swap, 500))
  confirm(risky.count(0, nat(10).pow(500)).add(nat(2)) == nines.count(0, nat(10).pow(500)))
}

fn large_widths() {
  codes = timed("make codes of width 99,999", () => Base(10).no_repeated_neighbors(width: 99_999))
  confirm(codes.state_count() == 999_983)
  count = timed("count them", () => codes.count(0, nat(10).pow(99_999)))
  confirm(count == nat(10).mul(nat(9).pow(99_998)))

  positions = List.filled(999_998, List.filled_by(9, digit => digit + 1))
  pattern = timed("make a pattern of width 999,998", () => Base(10).pattern(positions))
  confirm(pattern.state_count() == 1_000_000)
}

fn main() {
  typical_scheme()
  large_machines()
  long_numbers()
  largest_base()
  large_widths()
  audits()
}
