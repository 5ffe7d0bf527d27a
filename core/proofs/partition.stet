// Why the splits of partition.stet never separate states that stand for the same set.

part of partition

// It lists different states, and doesn't have one without those that are like it.
spec fn is_splitter(machine: Machine, states: [State]) -> Bool {
  opaque

  states.all_distinct(state => state) and every state in states {
    state < machine.accepts.size and every other in 0..machine.accepts.size {
      if are_alike(machine, state, machine, other) {
        any listed in states { listed == other }
      }
    }
  }
}

proof fn block_is_splitter(machine: Machine, partition: Partition, index: Int, states: [State]) {
  require partition.is_settled(machine), 0 <= index < partition.blocks.size
  require partition.blocks[index].start <= partition.blocks[index].end <= partition.order.size
  require states == partition.order[partition.blocks[index].start..partition.blocks[index].end]
  claim is_splitter(machine, states)
}

spec fn Partition.is_valid(self) -> Bool {
  @position_of.size == @order.size
    and @block_of.size == @order.size
    and (every at, state in @order { state < @order.size and @position_of[state] == at })
    and (every state, at in @position_of { at < @order.size and @order[at] == state })
    and (every index in @block_of { index < @blocks.size })
    and (every block in @blocks { block.start <= block.marked_end <= block.end <= @order.size })
    and (every index, block in @blocks {
      every state, at in @position_of {
        (@block_of[state] == index) == (block.start <= at < block.end)
      }
    })
    and every index, block in @blocks {
      block.marked_end == block.start or any marked in @marked_blocks { marked == index }
    }
}

spec fn Partition.is_marked(self, state: Int) -> Bool {
  @position_of.get(state) is some(at)
    and @block_of.get(state) is some(index)
    and @blocks.get(index) is some(block)
    and at < block.marked_end
}

// Two states are in one block, and either both are marked or neither is.
spec fn Partition.treats_alike(self, one: Int, other: Int) -> Bool {
  @block_of.get(one) == @block_of.get(other) and @is_marked(one) == @is_marked(other)
}

// What holds between one split and the next.
spec fn Partition.is_settled(self, machine: Machine) -> Bool {
  @is_valid()
    and keeps_alike_together(machine, @block_of)
    and every state in 0..@order.size { not @is_marked(state) }
}

spec fn Partition.keeps_together(self, before: Partition) -> Bool {
  every one in 0..@order.size {
    every other in 0..@order.size {
      if before.treats_alike(one, other) { @treats_alike(one, other) }
    }
  }
}
