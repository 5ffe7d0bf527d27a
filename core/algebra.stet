// Complements of machines, and combinations of two.

import ./digits { Radix }
import ./machine { Machine, State, StateLimit, TooManyStates, explore }

pub type Operator = union | intersection | difference | symmetric_difference

// Whether a number is in the result, given which of the two operands it's in.
pub fn Operator.keeps(self, in_left: Bool, in_right: Bool) -> Bool {
  match self {
    :union => in_left or in_right
    :intersection => in_left and in_right
    :difference => in_left and not in_right
    :symmetric_difference => in_left != in_right
  }
}

// The machine that gives every number the same verdict.
pub fn constant(radix: Radix, verdict: Bool) -> Machine {
  Machine { radix, targets: List<State>.filled(radix, 0), accepts: [verdict] }
}

// The complement of a minimal machine is minimal too.
pub fn complement(machine: Machine) -> Machine {
  Machine { ..machine, accepts: machine.accepts.map(is_accepted => not is_accepted) }
}

// Runs two machines side by side.
pub fn combined(operator: Operator, left: Machine, right: Machine, limit: StateLimit) -> Machine
    fails TooManyStates {
  require left.radix == right.radix

  found = explore(left.radix, limit, (State(0), State(0)), (pair, digit) => {
    (left.next(pair.0, digit), right.next(pair.1, digit))
  })

  accepts = found.keys.map(pair => operator.keeps(left.accepts[pair.0], right.accepts[pair.1]))
  Machine { radix: left.radix, targets: found.targets, accepts }
}
