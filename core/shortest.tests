import ../tests/machines { SmallRadix, random_machine }

test "a state fits a length just when it has a member that short" (radix: SmallRadix, seed: u64) {
  machine = random_machine(radix, 8, seed)
  shortest = Shortest.of(machine, 3)
  for state in 0..machine.size() {
    for length in 0..=3 {
      expect shortest.fits(State(state), length) == any number in 0..radix.pow(length) {
        machine.accepts[machine.after(State(state), number, length)]
      }
    }
  }
}
