// Reduces a machine to the one smallest machine for its set.

import ./machine { AnyNumber, Machine, State }
import ./partition

// Merges the states that accept the same numbers. If the states were numbered breadth first, as
// `explore` does, then so are the result's, and machines for the same set come out equal.
pub fn minimized(machine: Machine) -> Machine {
  claim result.radix == machine.radix and result.size() <= machine.size()
  claim every number: AnyNumber {
    result.holds(0, number.value) == machine.holds(0, number.value)
  }

  blocks = partition.equivalent_states(machine)

  // Each block becomes a state, in the order in which the blocks first appear.
  var state_of_block = List<State?>.filled(machine.size(), none)
  var kept = List<State>(), image = List<State>()
  for state, block in blocks {
    merged = state_of_block[block] else State(kept.size)
    if merged == kept.size { kept.push(State(state)) }
    state_of_block[block] = merged
    image.push(merged)
  }

  var targets = List<State>()
  for state in kept {
    for digit in 0..machine.radix { targets.push(image[machine.next(state, digit)]) }
  }

  accepts = kept.map(state => machine.accepts[state])
  smallest = Machine { radix: machine.radix, targets, accepts }
  confirm_image(machine, smallest, image)
  prove every number: AnyNumber {
    smallest.holds(0, number.value) == machine.holds(0, number.value)
  } by {
    image_holds(machine, smallest, image, 0, number.value)
  }

  smallest
}

// Whenever `machine` is in some state, `merged` is in its image, and gives the same verdict.
spec fn is_image(machine: Machine, merged: Machine, image: [State]) -> Bool {
  image.size == machine.accepts.size
    and every state in 0..image.size { is_image_at(machine, merged, image, state) }
}

spec fn is_image_at(machine: Machine, merged: Machine, image: [State], state: Int) -> Bool {
  require image.size == machine.accepts.size, 0 <= state < image.size

  merged.accepts.get(image[state]) == machine.accepts[state] and every digit in 0..machine.radix {
    merged.target(image[state], digit) == image[machine.target(state, digit)]
  }
}

// The partition isn't proved, so one more pass confirms that merging changed no verdict.
fn confirm_image(machine: Machine, merged: Machine, image: [State]) {
  require merged.radix == machine.radix, merged.size() <= machine.size()
  require image.size == machine.size(), image[0] == 0
  claim is_image(machine, merged, image)

  for state, to in image {
    invariant every earlier in 0..state { is_image_at(machine, merged, image, earlier) }

    if merged.accepts[to] != machine.accepts[state] { panic("merging changed a verdict") }
    for digit in 0..machine.radix {
      invariant every earlier in 0..digit {
        merged.target(to, earlier) == image[machine.target(state, earlier)]
      }

      if merged.next(to, digit) != image[machine.next(state, digit)] {
        panic("merging changed a row")
      }
    }
  }
}

proof fn image_holds(machine: Machine, merged: Machine, image: [State], state: Int, number: Int) {
  require merged.radix == machine.radix, is_image(machine, merged, image), 0 <= state < image.size
  claim merged.holds(image[state], number) == machine.holds(state, number)
  decreases number

  if number > 0 {
    image_holds(
      machine,
      merged,
      image,
      machine.target(state, number % machine.radix),
      number / machine.radix,
    )
  }
}
