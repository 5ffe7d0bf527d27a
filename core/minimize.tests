import ./machine { explore }
import ../tests/machines { SmallRadix, distinct_state_count, is_member, random_machine }

type MachineSize = Int where 1 <= it <= 40

test "minimizing keeps the members, with the fewest states" (
  radix: SmallRadix,
  size: MachineSize,
  seed: u64,
) {
  machine = random_machine(radix, size, seed)
  smallest = minimized(machine).machine
  expect smallest.size() == distinct_state_count(machine)
  for number in 0..300 {
    expect is_member(smallest, number) == is_member(machine, number)
  }
}

test "a machine that also remembers something useless minimizes to the same one" (
  radix: SmallRadix,
  size: MachineSize,
  seed: u64,
) {
  machine = random_machine(radix, size, seed)
  useless = random_machine(radix, 6, ~seed)
  found = explore(radix, 1000, (State(0), State(0)), ((state, other), digit) => {
    (machine.next(state, digit), useless.next(other, digit))
  })

  accepts = found.keys.map(key => machine.accepts[key.0])
  expect minimized(Machine { radix, targets: found.targets, accepts }) == minimized(machine)
}

test "a long chain of states that all differ is kept" {
  found = explore(2, 30_000, 0, (ones, digit) => min(ones + digit, 20_001))
  accepts = found.keys.map(ones => ones == 20_000)
  expect minimized(Machine { radix: 2, targets: found.targets, accepts }).machine.size() == 20_002
}
