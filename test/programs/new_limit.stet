// Gives another limit to a set of nearly a million states, which has to be quick.

import digitsets { Base, DigitSet }

fn main() {
  first = Base(10).remainder(999_983, 0)

  // The sets are kept, since a build may skip the copy for one that's only read.
  var kept = List<DigitSet>()
  for max_states in [first.state_count(), 0xffff_ffff] {
    start = Clock.monotonic()
    kept.push(first.with_max_states(max_states))
    time = Clock.monotonic() - start
    Console.print("{first.state_count()} states are given a limit of {max_states}, in {time}")
    if time > 1s { panic("too slow") }
  }

  for set in kept {
    if not set.equals(first) { panic("a wrong answer") }
  }
}
