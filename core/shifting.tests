import ../tests/machines { SmallRadix, is_member, random_machine }

type Amount = Int where -700 <= it <= 700

test "a shift moves every member" (radix: SmallRadix, seed: u64, amount: Amount) {
  machine = random_machine(radix, 6, seed)
  moved = shifted(machine, Integer.from_int(amount), 10_000)
  for number in 0..1000 {
    expect is_member(moved, number) == is_member(machine, number - amount)
  }
}
