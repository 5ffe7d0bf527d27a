// Finds the states of a machine that accept the same numbers, by Hopcroft's algorithm.

part proofs/partition

import ./canonical { alike_both_ways, alike_on, alike_step, are_alike }
import ./machine { Machine, State }
import ./sources { Sources, lists_sources }

// Returns a block for each state. Two states share a block exactly when they accept the same
// numbers, though only one direction is proved. It takes time in proportion to radix * states *
// log(states).
pub fn equivalent_states(machine: Machine) -> List<u32> {
  claim keeps_alike_together(machine, result)

  sources = Sources.of(machine)
  var partition = Partition.new(machine.size()), splitter = List<State>()
  for state, is_accepted in machine.accepts {
    invariant every other in 0..machine.accepts.size {
      partition.is_marked(other) == (other < state and machine.accepts[other])
    }

    if is_accepted { partition.mark(State(state)) }
  }

  prove every one in 0..machine.accepts.size {
    every other in 0..machine.accepts.size {
      if are_alike(machine, one, machine, other) { machine.accepts[one] == machine.accepts[other] }
    }
  } by {
    if are_alike(machine, one, machine, other) { alike_on(machine, one, machine, other, 0) }
  }

  partition.split_marked()

  // A new block is the smaller half of an old one, so each state is in few of the splitters.
  // Block 0 is never needed, since it splits nothing that all of the others leave whole.
  var done = 1
  while done < partition.blocks.size {
    // No split separates states that stand for the same set.
    invariant partition.is_settled(machine)

    block = partition.blocks[done]
    splitter.clear()
    splitter.extend(partition.order[block.start..block.end])
    proof block_is_splitter(machine, partition, done, splitter)
    for digit in 0..machine.radix { partition.split_by(machine, sources, splitter, digit) }

    done += 1
  }

  partition.block_of
}

// States that stand for the same set are in the same block.
pub spec fn keeps_alike_together(machine: Machine, block_of: [u32]) -> Bool {
  block_of.size == machine.accepts.size and every one in 0..block_of.size {
    every other in 0..block_of.size {
      if are_alike(machine, one, machine, other) { block_of[one] == block_of[other] }
    }
  }
}

// A range of a Partition's `order`. Its marked states come first, and end at `marked_end`.
type Block { start: u32, marked_end: u32, end: u32 }

type Partition {
  order: List<State>,
  position_of: List<u32>,
  block_of: List<u32>,
  blocks: List<Block>,
  marked_blocks: List<u32> = [],
}

// Starts with all of the states in one block.
fn Partition.new(size: Size) -> Partition {
  claim result.is_valid() and result.order.size == size
  claim every state in 0..size { result.block_of[state] == 0 and not result.is_marked(state) }

  order = List.filled_by(size, state => State(state))
  blocks: List<Block> = [Block { start: 0, marked_end: 0, end: u32(size) }]
  Partition { order, position_of: order, block_of: List<u32>.filled(size, 0), blocks }
}

// Separates the states that this digit takes into the splitter from those that it doesn't.
inline fn Partition.split_by(
  edit self,
  machine: Machine,
  sources: Sources,
  splitter: [State],
  digit: Int,
) {
  proved require @is_settled(machine), is_splitter(machine, splitter)
  proved require sources.is_for(machine), 0 <= digit < machine.radix
  claim @is_settled(machine)

  for done, target in splitter {
    invariant every state in 0..machine.accepts.size {
      @is_marked(state) == any at in 0..done { splitter[at] == machine.target(state, digit) }
    }

    proof lists_sources(sources, machine, target, digit)
    @mark_all(sources.leading_to(target, digit))
  }

  prove every one in 0..machine.accepts.size {
    every other in 0..machine.accepts.size {
      if are_alike(machine, one, machine, other) { @treats_alike(one, other) }
    }
  } by {
    if are_alike(machine, one, machine, other) {
      alike_step(machine, one, machine, other, digit)
      alike_both_ways(machine, machine.target(one, digit), machine, machine.target(other, digit))
    }
  }

  @split_marked()
}

inline fn Partition.mark_all(edit self, states: [State]) {
  proved require @is_valid(), states.all_distinct(state => state)
  proved require every state in states { not @is_marked(state) }
  claim @is_valid() and @block_of == old @block_of
  claim every state in 0..@order.size {
    @is_marked(state) == ((old self).is_marked(state) or any listed in states { listed == state })
  }

  for source in states { @mark(source) }
}

// Marks a state that isn't marked yet.
fn Partition.mark(edit self, state: State) {
  proved require @is_valid(), not @is_marked(state)
  claim @is_valid() and @block_of == old @block_of
  claim every other in 0..@order.size {
    @is_marked(other) == (other == state or (old self).is_marked(other))
  }

  edit block = @blocks[@block_of[state]]
  if block.marked_end == block.start { @marked_blocks.push(@block_of[state]) }

  position = @position_of[state]
  @position_of[@order[block.marked_end]] = position
  @position_of[state] = block.marked_end
  @order.swap(position, block.marked_end)
  block.marked_end += 1
}

// Separates the marked states from the others in each block, and clears the marks.
fn Partition.split_marked(edit self) {
  proved require @is_valid()
  claim @is_valid() and @order.size == old @order.size
  claim every state in 0..@order.size { not @is_marked(state) }
  claim @keeps_together(old self)

  while not @marked_blocks.is_empty() { @split_last_marked() }
}

inline fn Partition.split_last_marked(edit self) {
  proved require @is_valid()
  claim @is_valid() and @order.size == old @order.size
  claim @keeps_together(old self)

  index = @marked_blocks.pop() else return
  Block { start, marked_end, end } = @blocks[index]
  marked = Block { start, marked_end: start, end: marked_end }
  unmarked = Block { start: marked_end, marked_end, end }
  (smaller, larger) = if marked_end - start < end - marked_end {
    (marked, unmarked)
  } else {
    (unmarked, marked)
  }

  @blocks[index] = larger
  if smaller.start == smaller.end { return }
  for done, state in @order[smaller.start..smaller.end] {
    invariant every other, at in @position_of {
      @block_of[other]
        == if smaller.start <= at < smaller.start + done {
          @blocks.size
        } else {
          Int((old @block_of)[other])
        }
    }

    @block_of[state] = u32(@blocks.size)
  }

  @blocks.push(smaller)
}
