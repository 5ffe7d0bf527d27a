import ./counting { count_below }
import ./digits { digits_of }
import ./minimize { minimized }
import ../tests/machines { SmallRadix, is_member, random_machine }
import ../tests/numbers { nat }

test "the members come in the order that visiting each number gives" (
  radix: SmallRadix,
  seed: u64,
) {
  minimal = minimized(random_machine(radix, 7, seed))
  machine = minimal.machine
  var index: u64 = 0
  for number in 0..130 {
    if not is_member(machine, number) { continue }
    expect member_at(minimal, Nat.from_u64(index)) == Nat.from_u64(u64(number))
    index += 1
  }
}

test "a member has as many below it as its index says" (radix: SmallRadix, seed: u64, index: u8) {
  minimal = minimized(random_machine(radix, 4, seed))
  machine = minimal.machine
  if member_at(minimal, Nat.from_u64(index)) is some(member) {
    expect machine.accepts_digits(digits_of(member, radix))
    expect count_below(machine, member) == Nat.from_u64(index)
  } else {
    // A finite set's members have fewer digits than its machine has states.
    expect count_below(machine, Nat.from_u64(5).pow(20)).compare(Nat.from_u64(index)) <= 0
  }
}

test "a member below an end is the one at its index, and no other is given" (
  radix: SmallRadix,
  seed: u64,
  end: u8,
) {
  minimal = minimized(random_machine(radix, 7, seed))
  numbers = List.filled_by(Int(end), number => number)
  members = numbers.filter(number => is_member(minimal.machine, number))
  for index in 0..members.size + 3 {
    expect member_below(minimal, nat(index), nat(end))
      == members.get(index).map(member => nat(member))
  }
}
