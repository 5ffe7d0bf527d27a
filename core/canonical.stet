// What it means for a machine to be the one machine for its set.

part proofs/canonical

import ./machine { AnyNumber, Machine, is_found_at, reads_digit }

// A state of one machine and a state of another stand for the same set.
pub spec fn are_alike(left: Machine, left_state: Int, right: Machine, right_state: Int) -> Bool {
  opaque

  every number: AnyNumber {
    left.holds(left_state, number.value) == right.holds(right_state, number.value)
  }
}

// No two states stand for the same set.
pub spec fn is_reduced(machine: Machine) -> Bool {
  every one in 0..machine.accepts.size {
    every other in 0..machine.accepts.size {
      if are_alike(machine, one, machine, other) { one == other }
    }
  }
}

pub spec fn is_canonical(machine: Machine) -> Bool {
  is_reduced(machine) and machine.is_breadth_first()
}
