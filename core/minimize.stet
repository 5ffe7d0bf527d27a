// Reduces a machine to the one smallest machine for its set.

part proofs/minimize

import ./algebra
import ./canonical { are_alike, is_canonical, is_reduced }
import ./machine { AnyNumber, Machine, State, is_found_at }
import ./partition { keeps_alike_together }

// A machine in which no two states stand for the same set.
//
// Code that relies on this takes a Minimal. A `proved require` on a `pub` function would make every
// program that imports the package prove the package's claims again.
pub type Minimal { pub readonly machine: Machine }
  claim is_reduced(@machine)

pub fn Minimal.complement(self) -> Minimal { Minimal { machine: algebra.complement(@machine) } }

// Merges the states that accept the same numbers. If the states were numbered breadth first, as
// `explore` does, then so are the result's, and machines for the same set come out equal.
pub fn minimized(machine: Machine) -> Minimal {
  claim result.machine.radix == machine.radix and result.machine.size() <= machine.size()
  claim if machine.is_breadth_first() { is_canonical(result.machine) }
  claim every number: AnyNumber {
    result.machine.holds(0, number.value) == machine.holds(0, number.value)
  }

  blocks = partition.equivalent_states(machine)
  Numbering { kept, image } = number_blocks(blocks)

  var targets = List<State>()
  for state in kept {
    for digit in 0..machine.radix { targets.push(image[machine.next(state, digit)]) }
  }

  accepts = kept.map(state => machine.accepts[state])
  smallest = Machine { radix: machine.radix, targets, accepts }
  confirm_image(machine, smallest, image)
  prove every number: AnyNumber {
    smallest.holds(0, number.value) == machine.holds(0, number.value)
  } by {
    image_holds(machine, smallest, image, 0, number.value)
  }

  proof merged_is_reduced(machine, smallest, blocks, kept, image)
  proof if machine.is_breadth_first() {
    merged_is_breadth_first(machine, smallest, blocks, kept, image)
  }

  Minimal { machine: smallest }
}

// The states that are kept, and the position among those of the one that stands for each state.
data Numbering { kept: List<State>, image: List<State> }

// Each block becomes a state, in the order in which the blocks first appear.
fn number_blocks(blocks: [u32]) -> Numbering {
  claim is_numbering(blocks, result.kept, result.image)

  var state_of_block = List<State?>.filled(blocks.size, none)
  var kept = List<State>(), image = List<State>()
  for state, block in blocks {
    merged = state_of_block[block] else State(kept.size)
    if merged == kept.size { kept.push(State(state)) }
    state_of_block[block] = merged
    image.push(merged)
  }

  Numbering { kept, image }
}

// It isn't proved that the partition separates all states that differ, so one more pass confirms
// that merging changed no verdict.
fn confirm_image(machine: Machine, merged: Machine, image: [State]) {
  require merged.radix == machine.radix, merged.size() <= machine.size()
  require image.size == machine.size(), image[0] == 0
  claim is_image(machine, merged, image)

  for state, to in image {
    invariant every earlier in 0..state { is_image_at(machine, merged, image, earlier) }

    if merged.accepts[to] != machine.accepts[state] { panic("merging changed a verdict") }
    for digit in 0..machine.radix {
      invariant every earlier in 0..digit {
        merged.target(to, earlier) == image[machine.target(state, earlier)]
      }

      if merged.next(to, digit) != image[machine.next(state, digit)] {
        panic("merging changed a row")
      }
    }
  }
}
