// A machine's table, reversed, so that it lists the states which lead to a given one.

part proofs/sources

import ./machine { Machine, State }

// Each digit has its own part of both lists, with an entry per state. In that part, `states` is
// sorted by target, and `starts` says where each target's sources begin.
pub type Sources { size: Size, starts: List<u32>, states: List<State> }

pub fn Sources.of(machine: Machine) -> Sources {
  claim result.is_for(machine)

  size = machine.size()
  var starts = List<u32>.filled(machine.targets.size, 0)
  var states = List<State>.filled(machine.targets.size, 0)
  for digit in 0..machine.radix {
    invariant every lower in 0..digit {
      is_sorted(machine, lower, part_of(starts, size, lower), part_of(states, size, lower))
    }

    part = digit * size
    sort_by_target(machine, digit, edit starts[part..part + size], edit states[part..part + size])
  }

  Sources { size, starts, states }
}

pub fn Sources.leading_to(self, target: Int, digit: Int) -> [State] {
  part = digit * @size
  end = if target + 1 < @size { Int(@starts[part + target + 1]) } else { @size }
  @states[part + @starts[part + target]..part + end]
}

pub spec fn Sources.is_for(self, machine: Machine) -> Bool {
  opaque

  @size == machine.accepts.size
    and @starts.size == @size * machine.radix
    and @states.size == @starts.size
    and every digit in 0..machine.radix {
      is_sorted(machine, digit, part_of(@starts, @size, digit), part_of(@states, @size, digit))
    }
}

// A counting sort. `starts` has to be all zeros at first.
fn sort_by_target(machine: Machine, digit: Int, edit starts: [u32], edit states: [State]) {
  require starts.size == machine.size(), states.size == machine.size(), 0 <= digit < machine.radix
  proved require every start in starts { start == 0 }
  claim is_sorted(machine, digit, starts, states)

  size = machine.size()
  for state in 0..size {
    invariant every target, count in starts { count == same_count(machine, digit, target, state) }

    starts[machine.next(state, digit)] += 1
  }

  for target in 1..size {
    invariant every other, count in starts {
      count
        == if other < target {
          lower_count(machine, digit, other + 1)
        } else {
          same_count(machine, digit, other, size)
        }
    }

    starts[target] += starts[target - 1]
  }

  for state in 0..size {
    invariant every target, start in starts {
      start == lower_count(machine, digit, target + 1) - same_count(machine, digit, target, state)
    }

    spec before = states
    edit start = starts[machine.next(state, digit)]
    start -= 1
    states[start] = State(state)
    proof placing(machine, digit, before, states, state)
  }
}
