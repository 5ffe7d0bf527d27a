// Reduces a machine to the one smallest machine for its set.

import ./algebra
import ./canonical { are_alike, is_canonical, is_reduced }
import ./machine { AnyNumber, Machine, State, is_found_at }
import ./partition { keeps_alike_together }

// A machine in which no two states stand for the same set.
//
// Code that relies on this takes a Minimal. A `proved require` on a `pub` function would make every
// program that imports the package prove the package's claims again.
pub type Minimal { pub readonly machine: Machine }
  claim is_reduced(@machine)

pub fn Minimal.complement(self) -> Minimal { Minimal { machine: algebra.complement(@machine) } }

// Merges the states that accept the same numbers. If the states were numbered breadth first, as
// `explore` does, then so are the result's, and machines for the same set come out equal.
pub fn minimized(machine: Machine) -> Minimal {
  claim result.machine.radix == machine.radix and result.machine.size() <= machine.size()
  claim if machine.is_breadth_first() { is_canonical(result.machine) }
  claim every number: AnyNumber {
    result.machine.holds(0, number.value) == machine.holds(0, number.value)
  }

  blocks = partition.equivalent_states(machine)
  Numbering { kept, image } = number_blocks(blocks)

  var targets = List<State>()
  for state in kept {
    for digit in 0..machine.radix { targets.push(image[machine.next(state, digit)]) }
  }

  accepts = kept.map(state => machine.accepts[state])
  smallest = Machine { radix: machine.radix, targets, accepts }
  confirm_image(machine, smallest, image)
  prove every number: AnyNumber {
    smallest.holds(0, number.value) == machine.holds(0, number.value)
  } by {
    image_holds(machine, smallest, image, 0, number.value)
  }

  proof merged_is_reduced(machine, smallest, blocks, kept, image)
  proof if machine.is_breadth_first() {
    merged_is_breadth_first(machine, smallest, blocks, kept, image)
  }

  Minimal { machine: smallest }
}

// The states that are kept, and the position among those of the one that stands for each state.
data Numbering { kept: List<State>, image: List<State> }

// Each block becomes a state, in the order in which the blocks first appear.
fn number_blocks(blocks: [u32]) -> Numbering {
  claim is_numbering(blocks, result.kept, result.image)

  var state_of_block = List<State?>.filled(blocks.size, none)
  var kept = List<State>(), image = List<State>()
  for state, block in blocks {
    merged = state_of_block[block] else State(kept.size)
    if merged == kept.size { kept.push(State(state)) }
    state_of_block[block] = merged
    image.push(merged)
  }

  Numbering { kept, image }
}

// The first state of each block is kept, in order, and is the image of the others.
spec fn is_numbering(blocks: [u32], kept: [State], image: [State]) -> Bool {
  image.size == blocks.size
    and kept.size <= image.size
    and (every state, merged in image { merged < kept.size and kept[merged] <= state })
    and (every merged, first in kept { first < image.size and image[first] == merged })
    and every merged, first in kept {
      every earlier in 0..merged {
        kept[earlier] < first and blocks[kept[earlier]] != blocks[first]
      }
    }
}

// Whenever `machine` is in some state, `merged` is in its image, and gives the same verdict.
spec fn is_image(machine: Machine, merged: Machine, image: [State]) -> Bool {
  image.size == machine.accepts.size
    and every state in 0..image.size { is_image_at(machine, merged, image, state) }
}

spec fn is_image_at(machine: Machine, merged: Machine, image: [State], state: Int) -> Bool {
  require image.size == machine.accepts.size, 0 <= state < image.size

  merged.accepts.get(image[state]) == machine.accepts[state] and every digit in 0..machine.radix {
    merged.target(image[state], digit) == image[machine.target(state, digit)]
  }
}

// It isn't proved that the partition separates all states that differ, so one more pass confirms
// that merging changed no verdict.
fn confirm_image(machine: Machine, merged: Machine, image: [State]) {
  require merged.radix == machine.radix, merged.size() <= machine.size()
  require image.size == machine.size(), image[0] == 0
  claim is_image(machine, merged, image)

  for state, to in image {
    invariant every earlier in 0..state { is_image_at(machine, merged, image, earlier) }

    if merged.accepts[to] != machine.accepts[state] { panic("merging changed a verdict") }
    for digit in 0..machine.radix {
      invariant every earlier in 0..digit {
        merged.target(to, earlier) == image[machine.target(state, earlier)]
      }

      if merged.next(to, digit) != image[machine.next(state, digit)] {
        panic("merging changed a row")
      }
    }
  }
}

proof fn image_holds(machine: Machine, merged: Machine, image: [State], state: Int, number: Int) {
  require merged.radix == machine.radix, is_image(machine, merged, image), 0 <= state < image.size
  claim merged.holds(image[state], number) == machine.holds(state, number)
  decreases number

  if number > 0 {
    image_holds(
      machine,
      merged,
      image,
      machine.target(state, number % machine.radix),
      number / machine.radix,
    )
  }
}

// Two merged states that were alike would come from states that are, and so from one block.
proof fn merged_is_reduced(
  machine: Machine,
  merged: Machine,
  blocks: [u32],
  kept: [State],
  image: [State],
) {
  require merged.radix == machine.radix, is_image(machine, merged, image)
  require keeps_alike_together(machine, blocks), is_numbering(blocks, kept, image)
  require kept.size == merged.accepts.size
  claim is_reduced(merged)

  prove every one in 0..kept.size {
    every other in 0..kept.size {
      if are_alike(merged, one, merged, other) {
        are_alike(machine, kept[one], machine, kept[other])
      }
    }
  } by {
    if are_alike(merged, one, merged, other) {
      prove every number: AnyNumber {
        machine.holds(kept[one], number.value) == machine.holds(kept[other], number.value)
      } by {
        image_holds(machine, merged, image, kept[one], number.value)
      }
    }
  }
}

proof fn merged_is_breadth_first(
  machine: Machine,
  merged: Machine,
  blocks: [u32],
  kept: [State],
  image: [State],
) {
  require merged.radix == machine.radix, is_image(machine, merged, image)
  require machine.is_breadth_first(), is_numbering(blocks, kept, image)
  require kept.size == merged.accepts.size
  claim merged.is_breadth_first()

  prove every state in 1..kept.size {
    any at in 0..merged.targets.size { is_found_at(merged.targets, merged.radix, state, at) }
  } by {
    merged_is_found(machine, merged, blocks, kept, image, state, machine.found_at(kept[state]))
  }
}

// A merged state is found in the image of the row in which its first state was.
proof fn merged_is_found(
  machine: Machine,
  merged: Machine,
  blocks: [u32],
  kept: [State],
  image: [State],
  state: Int,
  at: Int,
) {
  require merged.radix == machine.radix, is_image(machine, merged, image)
  require is_numbering(blocks, kept, image), kept.size == merged.accepts.size
  require 1 <= state < kept.size, is_found_at(machine.targets, machine.radix, kept[state], at)
  claim any found in 0..merged.targets.size {
    is_found_at(merged.targets, merged.radix, state, found)
  }

  radix = machine.radix
  (row, digit) = (at / radix, at % radix)
  merged_at = image[row] * radix + digit
  prove every earlier in 0..merged_at { merged.targets[earlier] < state } by {
    (earlier_row, earlier_digit) = (earlier / radix, earlier % radix)
    prove machine.target(kept[earlier_row], earlier_digit) < kept[state]
  }
}
