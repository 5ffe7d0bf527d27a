import ../tests/machines { is_member, random_machine }
import ../tests/written { printed }

// A base has to have twice as many digits as states for its middles to be grouped.
type LargerRadix = Int where 4 <= it <= 7

test "jump swaps that are taken in groups are those found one by one" (
  radix: LargerRadix,
  seed: u64,
) {
  (machine, width) = (random_machine(radix, 2, seed), if radix <= 5 { 5 } else { 4 })
  var mistakes: u64 = 0, missed = List<(Int, Int)>()
  for code in 0..radix.pow(width) {
    if not is_member(machine, code) { continue }
    for at in 0..width - 2 {
      var digits = printed(code, radix, width), typed = 0
      if digits[at] == digits[at + 2] { continue }
      digits.swap(at, at + 2)
      for digit in digits { typed = typed * radix + digit }
      mistakes += 1
      if is_member(machine, typed) { missed.push((code, typed)) }
    }
  }

  found = audit(machine, :jump_swap, width, 1000)
  expect found.mistakes == Nat.from_u64(mistakes) and found.missed == Nat.from_u64(u64(missed.size))
  expect found.first_miss.map(miss => "{miss.code} {miss.typed}")
    == missed.min().map(((code, typed)) => "{code} {typed}")
}
