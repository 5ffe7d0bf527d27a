// Why the merged machine of minimize.stet has the same members, and is the one smallest machine.

part of minimize

// The first state of each block is kept, in order, and is the image of the others.
spec fn is_numbering(blocks: [u32], kept: [State], image: [State]) -> Bool {
  image.size == blocks.size
    and kept.size <= image.size
    and (every state, merged in image { merged < kept.size and kept[merged] <= state })
    and (every merged, first in kept { first < image.size and image[first] == merged })
    and every merged, first in kept {
      every earlier in 0..merged {
        kept[earlier] < first and blocks[kept[earlier]] != blocks[first]
      }
    }
}

// Whenever `machine` is in some state, `merged` is in its image, and gives the same verdict.
spec fn is_image(machine: Machine, merged: Machine, image: [State]) -> Bool {
  image.size == machine.accepts.size
    and every state in 0..image.size { is_image_at(machine, merged, image, state) }
}

spec fn is_image_at(machine: Machine, merged: Machine, image: [State], state: Int) -> Bool {
  require image.size == machine.accepts.size, 0 <= state < image.size

  merged.accepts.get(image[state]) == machine.accepts[state] and every digit in 0..machine.radix {
    merged.target(image[state], digit) == image[machine.target(state, digit)]
  }
}

proof fn image_holds(machine: Machine, merged: Machine, image: [State], state: Int, number: Int) {
  require merged.radix == machine.radix, is_image(machine, merged, image), 0 <= state < image.size
  claim merged.holds(image[state], number) == machine.holds(state, number)
  decreases number

  if number > 0 {
    image_holds(
      machine,
      merged,
      image,
      machine.target(state, number % machine.radix),
      number / machine.radix,
    )
  }
}

// Two merged states that were alike would come from states that are, and so from one block.
proof fn merged_is_reduced(
  machine: Machine,
  merged: Machine,
  blocks: [u32],
  kept: [State],
  image: [State],
) {
  require merged.radix == machine.radix, is_image(machine, merged, image)
  require keeps_alike_together(machine, blocks), is_numbering(blocks, kept, image)
  require kept.size == merged.accepts.size
  claim is_reduced(merged)

  prove every one in 0..kept.size {
    every other in 0..kept.size {
      if are_alike(merged, one, merged, other) {
        are_alike(machine, kept[one], machine, kept[other])
      }
    }
  } by {
    if are_alike(merged, one, merged, other) {
      prove every number: AnyNumber {
        machine.holds(kept[one], number.value) == machine.holds(kept[other], number.value)
      } by {
        image_holds(machine, merged, image, kept[one], number.value)
      }
    }
  }
}

proof fn merged_is_breadth_first(
  machine: Machine,
  merged: Machine,
  blocks: [u32],
  kept: [State],
  image: [State],
) {
  require merged.radix == machine.radix, is_image(machine, merged, image)
  require machine.is_breadth_first(), is_numbering(blocks, kept, image)
  require kept.size == merged.accepts.size
  claim merged.is_breadth_first()

  prove every state in 1..kept.size {
    any at in 0..merged.targets.size { is_found_at(merged.targets, merged.radix, state, at) }
  } by {
    merged_is_found(machine, merged, blocks, kept, image, state, machine.found_at(kept[state]))
  }
}

// A merged state is found in the image of the row in which its first state was.
proof fn merged_is_found(
  machine: Machine,
  merged: Machine,
  blocks: [u32],
  kept: [State],
  image: [State],
  state: Int,
  at: Int,
) {
  require merged.radix == machine.radix, is_image(machine, merged, image)
  require is_numbering(blocks, kept, image), kept.size == merged.accepts.size
  require 1 <= state < kept.size, is_found_at(machine.targets, machine.radix, kept[state], at)
  claim any found in 0..merged.targets.size {
    is_found_at(merged.targets, merged.radix, state, found)
  }

  radix = machine.radix
  (row, digit) = (at / radix, at % radix)
  merged_at = image[row] * radix + digit
  prove every earlier in 0..merged_at { merged.targets[earlier] < state } by {
    (earlier_row, earlier_digit) = (earlier / radix, earlier % radix)
    prove machine.target(kept[earlier_row], earlier_digit) < kept[state]
  }
}
