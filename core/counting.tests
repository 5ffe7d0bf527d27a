import ../tests/machines { SmallRadix, is_member, random_machine }

test "counts agree with visiting each number" (radix: SmallRadix, seed: u64) {
  machine = random_machine(radix, 7, seed)
  var count: u64 = 0
  for bound in 0..130 {
    expect count_below(machine, Nat.from_u64(u64(bound))) == Nat.from_u64(count)
    if is_member(machine, bound) { count += 1 }
  }
}

test "sums agree with visiting each number" (radix: SmallRadix, seed: u64) {
  machine = random_machine(radix, 7, seed)
  var sum: u64 = 0
  for bound in 0..130 {
    expect sum_below(machine, Nat.from_u64(u64(bound))) == Nat.from_u64(sum)
    if is_member(machine, bound) { sum += u64(bound) }
  }
}
