// Complements of machines, and combinations of two.

part proofs/algebra

import ./canonical { are_alike, is_reduced }
import ./digits { Radix }
import ./machine {
  AnyList, AnyNumber, Machine, State, StateLimit, TooManyStates, all_pairs, explore,
}

pub type Operator = union | intersection | difference | symmetric_difference

// Whether a number is in the result, given which of the two operands it's in.
pub fn Operator.keeps(self, in_left: Bool, in_right: Bool) -> Bool {
  match self {
    :union => in_left or in_right
    :intersection => in_left and in_right
    :difference => in_left and not in_right
    :symmetric_difference => in_left != in_right
  }
}

// The machine that gives every number the same verdict.
pub fn constant(radix: Radix, verdict: Bool) -> Machine {
  claim result.radix == radix and result.size() == 1 and result.is_breadth_first()
  claim every number: AnyNumber {
    result.holds(0, number.value) == (number.value >= 0 and verdict)
  }

  machine = Machine { radix, targets: List<State>.filled(radix, 0), accepts: [verdict] }
  prove every number: AnyNumber {
    machine.holds(0, number.value) == (number.value >= 0 and verdict)
  } by {
    canonical.one_state_holds(machine, number.value)
  }

  machine
}

// The complement of a minimal machine is minimal too.
pub fn complement(machine: Machine) -> Machine {
  claim result.radix == machine.radix and result.size() == machine.size()
  claim result.targets == machine.targets and if is_reduced(machine) { is_reduced(result) }
  claim every number: AnyNumber {
    result.holds(0, number.value) == (number.value >= 0 and not machine.holds(0, number.value))
  }

  flipped = Machine { ..machine, accepts: machine.accepts.map(is_accepted => not is_accepted) }
  prove every number: AnyNumber {
    flipped.holds(0, number.value) == (number.value >= 0 and not machine.holds(0, number.value))
  } by {
    flipped_holds(machine, flipped, 0, number.value)
  }

  prove every one in 0..machine.accepts.size {
    every other in 0..machine.accepts.size {
      if are_alike(flipped, one, flipped, other) { are_alike(machine, one, machine, other) }
    }
  } by {
    if are_alike(flipped, one, flipped, other) {
      prove every number: AnyNumber {
        machine.holds(one, number.value) == machine.holds(other, number.value)
      } by {
        flipped_holds(machine, flipped, one, number.value)
        flipped_holds(machine, flipped, other, number.value)
      }
    }
  }

  flipped
}

// Runs two machines side by side.
pub fn combined(operator: Operator, left: Machine, right: Machine, limit: StateLimit) -> Machine
    fails TooManyStates {
  require left.radix == right.radix
  claim if left.accepts.size * right.accepts.size <= limit { succeeds }
  claim if succeeds {
    result.radix == left.radix and result.size() <= limit and result.is_breadth_first()
  }

  claim if succeeds {
    every number: AnyNumber {
      result.holds(0, number.value)
        == operator.keeps(left.holds(0, number.value), right.holds(0, number.value))
    }
  }

  spec closed = AnyList { items: all_pairs(left.states(), right.states()) }
  prove closed.items.has((State(0), State(0))) and every pair in closed.items {
    every digit in 0..left.radix {
      closed.items.has((left.next(pair.0, digit), right.next(pair.1, digit)))
    }
  } by {
    prove every pair in closed.items {
      every digit in 0..left.radix {
        closed.items.has((left.next(pair.0, digit), right.next(pair.1, digit)))
      }
    } by {
      prove left.states()[left.target(pair.0, digit)] == left.next(pair.0, digit)
      prove right.states()[right.target(pair.1, digit)] == right.next(pair.1, digit)
    }
  }

  found = explore(left.radix, limit, (State(0), State(0)), (pair, digit) => {
    (left.next(pair.0, digit), right.next(pair.1, digit))
  })

  accepts = found.keys.map(pair => operator.keeps(left.accepts[pair.0], right.accepts[pair.1]))
  spec pairs = found.keys
  both = Machine { radix: left.radix, targets: found.targets, accepts }
  prove every number: AnyNumber {
    both.holds(0, number.value)
      == operator.keeps(left.holds(0, number.value), right.holds(0, number.value))
  } by {
    pairs_hold(operator, left, right, both, pairs, 0, number.value)
  }

  both
}
