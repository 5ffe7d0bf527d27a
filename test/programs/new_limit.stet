// Gives another limit to a set of nearly a million states, which has to be quick.

import digitsets { Base }
import ./costs { confirm, timed_within }

fn main() {
  first = Base(10).remainder(999_983, 0)
  for max_states in [first.state_count(), 0xffff_ffff] {
    // The whole set is returned, since a build may skip the copy for one that's only read.
    set = timed_within("a new limit of {max_states}", 1s, () => first.with_max_states(max_states))
    confirm(set.equals(first))
  }
}
