// Reduces a machine to the one smallest machine for its set.

import ./machine { Machine, State }
import ./partition

// Merges the states that accept the same numbers. If the states were numbered breadth first, as
// `explore` does, then so are the result's, and machines for the same set come out equal.
pub fn minimized(machine: Machine) -> Machine {
  blocks = partition.equivalent_states(machine)

  // Each block becomes a state, in the order in which the blocks first appear.
  var state_of_block = List<State?>.filled(machine.size(), none)
  var kept = List<State>(), image = List<State>()
  for state, block in blocks {
    merged = state_of_block[block] else State(kept.size)
    if merged == kept.size { kept.push(State(state)) }
    state_of_block[block] = merged
    image.push(merged)
  }

  var targets = List<State>()
  for state in kept {
    for digit in 0..machine.radix { targets.push(image[machine.next(state, digit)]) }
  }

  Machine { radix: machine.radix, targets, accepts: kept.map(state => machine.accepts[state]) }
}
