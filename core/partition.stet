// Finds the states of a machine that accept the same numbers, by Hopcroft's algorithm.

import ./machine { Machine, State }

// Returns a block for each state. Two states share a block exactly when they accept the same
// numbers. It takes time in proportion to radix * states * log(states).
pub fn equivalent_states(machine: Machine) -> List<u32> {
  sources = Sources.of(machine)
  var partition = Partition.new(machine.size()), splitter = List<State>()
  for state, is_accepted in machine.accepts {
    if is_accepted { partition.mark(State(state)) }
  }

  partition.split_marked()

  // A new block is the smaller half of an old one, so each state is in few of the splitters.
  // Block 0 is never needed, since it splits nothing that all of the others leave whole.
  var done = 1
  while done < partition.blocks.size {
    block = partition.blocks[done]
    splitter.clear()
    splitter.extend(partition.order[block.start..block.end])
    for digit in 0..machine.radix {
      for target in splitter {
        for source in sources.leading_to(target, digit) { partition.mark(source) }
      }

      partition.split_marked()
    }

    done += 1
  }

  partition.block_of
}

// A machine's table, reversed. Each digit has its own part of both lists, with an entry per state.
// In that part, `states` is sorted by target, and `starts` says where each target's sources begin.
type Sources { size: Size, starts: List<u32>, states: List<State> }

fn Sources.of(machine: Machine) -> Sources {
  size = machine.size()
  var starts = List<u32>.filled(machine.targets.size, 0)
  var states = List<State>.filled(machine.targets.size, 0)
  for digit in 0..machine.radix {
    part = digit * size
    for state in 0..size { starts[part + machine.next(state, digit)] += 1 }
    for target in 1..size { starts[part + target] += starts[part + target - 1] }
    for state in 0..size {
      edit start = starts[part + machine.next(state, digit)]
      start -= 1
      states[part + start] = State(state)
    }
  }

  Sources { size, starts, states }
}

fn Sources.leading_to(self, target: Int, digit: Int) -> [State] {
  part = digit * @size
  end = if target + 1 < @size { Int(@starts[part + target + 1]) } else { @size }
  @states[part + @starts[part + target]..part + end]
}

// A range of a Partition's `order`. Its marked states come first, and end at `marked_end`.
type Block { start: u32, marked_end: u32, end: u32 }

type Partition {
  order: List<State>,
  position_of: List<u32>,
  block_of: List<u32>,
  blocks: List<Block>,
  marked_blocks: List<u32> = [],
}

// Starts with all of the states in one block.
fn Partition.new(size: Size) -> Partition {
  order = List.filled_by(size, state => State(state))
  blocks: List<Block> = [Block { start: 0, marked_end: 0, end: u32(size) }]
  Partition { order, position_of: order, block_of: List<u32>.filled(size, 0), blocks }
}

// Marks a state that isn't marked yet.
fn Partition.mark(edit self, state: State) {
  edit block = @blocks[@block_of[state]]
  if block.marked_end == block.start { @marked_blocks.push(@block_of[state]) }

  position = @position_of[state]
  @position_of[@order[block.marked_end]] = position
  @position_of[state] = block.marked_end
  @order.swap(position, block.marked_end)
  block.marked_end += 1
}

// Separates the marked states from the others in each block, and clears the marks.
fn Partition.split_marked(edit self) {
  while @marked_blocks.pop() is some(index) {
    Block { start, marked_end, end } = @blocks[index]
    marked = Block { start, marked_end: start, end: marked_end }
    unmarked = Block { start: marked_end, marked_end, end }
    (smaller, larger) = if marked_end - start < end - marked_end {
      (marked, unmarked)
    } else {
      (unmarked, marked)
    }

    @blocks[index] = larger
    if smaller.start == smaller.end { continue }
    for state in @order[smaller.start..smaller.end] { @block_of[state] = u32(@blocks.size) }
    @blocks.push(smaller)
  }
}
