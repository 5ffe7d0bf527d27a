// How few digits each state needs to reach a member. A search of a fixed width uses that to drop a
// state as soon as too few digits are left for it.

part proofs/shortest

import big { power }
import ./digits { Width }
import ./machine { Machine, State }

// A state that needs more digits than the width has the largest Int.
pub type Shortest { lengths: List<Int> }

pub fn Shortest.of(machine: Machine, width: Width) -> Shortest {
  claim result.is_for(machine, width)

  var lengths = machine.accepts.map(has_zero => if has_zero { 0 } else { Int.max_value() })

  // Each pass settles the states that need one more digit. Most digits lead to a later state, so
  // going backward often settles them all at once.
  loop {
    invariant has_zeros(machine, lengths)

    var is_settled = true
    for state in reverse 0..machine.size() {
      for digit in 0..machine.radix {
        invariant if is_settled {
          is_row_settled(machine, width, lengths, state, digit)
            and every later in state + 1..machine.size() {
              is_row_settled(machine, width, lengths, later, machine.radix)
            }
        }

        rest = lengths[machine.next(state, digit)]
        if rest >= width or lengths[state] <= rest + 1 { continue }
        lengths[state] = rest + 1
        is_settled = false
      }
    }

    if is_settled { return Shortest { lengths } }
  }
}

// Returns false if the state's set has no member that can be written with `length` digits.
pub fn Shortest.fits(self, state: State, length: Int) -> Bool {
  claim result == (@length(state) <= length)

  @lengths[state] <= length
}

pub spec fn Shortest.length(self, state: Int) -> Int { @lengths.get(state) else 0 }

pub spec fn Shortest.is_for(self, machine: Machine, width: Int) -> Bool {
  opaque

  claim if result { @lengths.size == machine.accepts.size }

  has_zeros(machine, @lengths) and every state in 0..machine.accepts.size {
    is_row_settled(machine, width, @lengths, state, machine.radix)
  }
}
