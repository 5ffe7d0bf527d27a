// Why the counting sort of sources.stet lists just the states that lead to a target.

part of sources

// `leading_to` lists each state that a digit takes to the target, just once, and no others.
pub proof fn lists_sources(sources: Sources, machine: Machine, target: Int, digit: Int) {
  require sources.is_for(machine), 0 <= target < machine.accepts.size, 0 <= digit < machine.radix

  spec listed = sources.leading_to(target, digit)
  claim listed.all_distinct(state => state)
  claim every state in listed {
    state < machine.accepts.size and machine.target(state, digit) == target
  }

  claim every state in 0..machine.accepts.size {
    if machine.target(state, digit) == target {
      any found in listed { found == state }
    }
  }

  size = machine.accepts.size
  starts = part_of(sources.starts, size, digit)
  states = part_of(sources.states, size, digit)
  prove is_sorted(machine, digit, starts, states)
  every_position_is_a_slot(machine, digit, states)
  all_are_lower(machine, digit)

  prove every state in listed { machine.target(state, digit) == target } by {
    other = machine.target(state, digit)
    slot_is_in_range(machine, digit, state)
    if other != target {
      lower_grows(machine, digit, min(other, target) + 1, max(other, target))
    }
  }
}

spec fn part_of(list: [u32], size: Int, digit: Int) -> [u32] {
  if 0 <= digit * size <= digit * size + size <= list.size {
    list[digit * size..digit * size + size]
  } else {
    []
  }
}

// How many of the states below `end` have this target.
spec fn same_count(machine: Machine, digit: Int, target: Int, end: Int) -> Int {
  claim result >= 0

  if end <= 0 { return 0 }
  same_count(machine, digit, target, end - 1)
    + if machine.target(end - 1, digit) == target { 1 } else { 0 }
}

// How many states have a target that's below this one.
spec fn lower_count(machine: Machine, digit: Int, target: Int) -> Int {
  claim result >= 0

  if target <= 0 { return 0 }
  lower_count(machine, digit, target - 1)
    + same_count(machine, digit, target - 1, machine.accepts.size)
}

// Where a state goes. Each target's range is filled from its end.
spec fn slot(machine: Machine, digit: Int, state: Int) -> Int {
  target = machine.target(state, digit)
  lower_count(machine, digit, target + 1) - same_count(machine, digit, target, state + 1)
}

// The states below `end` are in their slots.
spec fn are_placed(machine: Machine, digit: Int, states: [State], end: Int) -> Bool {
  every state in 0..end {
    states.get(slot(machine, digit, state)) is some(found) and found == state
  }
}

spec fn is_sorted(machine: Machine, digit: Int, starts: [u32], states: [State]) -> Bool {
  opaque

  starts.size == machine.accepts.size
    and states.size == starts.size
    and (every target, start in starts { start == lower_count(machine, digit, target) })
    and are_placed(machine, digit, states, states.size)
}

proof fn lower_grows(machine: Machine, digit: Int, low: Int, high: Int) {
  require low <= high
  claim lower_count(machine, digit, low) <= lower_count(machine, digit, high)
  decreases high - low

  if low < high { lower_grows(machine, digit, low, high - 1) }
}

// A state's slot is in its target's range.
proof fn slot_is_in_range(machine: Machine, digit: Int, state: Int) {
  require 0 <= state < machine.accepts.size

  spec target = machine.target(state, digit)
  claim lower_count(machine, digit, target)
    <= slot(machine, digit, state)
    < lower_count(machine, digit, target + 1)
}

proof fn placing(machine: Machine, digit: Int, before: [State], after: [State], state: Int) {
  require 0 <= state < machine.accepts.size, 0 <= slot(machine, digit, state) < before.size
  require are_placed(machine, digit, before, state)
  require after == before.with_item_at(slot(machine, digit, state), State(state))
  claim are_placed(machine, digit, after, state + 1)

  prove every earlier in 0..state { slot(machine, digit, earlier) != slot(machine, digit, state) }
}

// The slots are all different, and there are as many as there are positions. So each position is
// the slot of the state that's there.
proof fn every_position_is_a_slot(machine: Machine, digit: Int, states: [State]) {
  require states.size == machine.accepts.size, are_placed(machine, digit, states, states.size)
  claim every at, state in states { state < states.size and slot(machine, digit, state) == at }

  pigeonhole_in_range(
    range_list(0, states.size),
    state => slot(machine, digit, state),
    0,
    states.size,
  )
}

proof fn all_are_lower(machine: Machine, digit: Int) {
  claim lower_count(machine, digit, machine.accepts.size) == machine.accepts.size

  lower_is_count(machine, digit, machine.accepts.size)
}

proof fn lower_is_count(machine: Machine, digit: Int, target: Int) {
  require target >= 0
  claim lower_count(machine, digit, target)
    == range_list(0, machine.accepts.size).count(state => machine.target(state, digit) < target)

  if target > 0 {
    lower_is_count(machine, digit, target - 1)
    counts_add(machine, digit, target - 1, machine.accepts.size)
  }
}

proof fn counts_add(machine: Machine, digit: Int, target: Int, end: Int) {
  claim range_list(0, end).count(state => machine.target(state, digit) < target + 1)
    == range_list(0, end).count(state => machine.target(state, digit) < target)
      + same_count(machine, digit, target, end)

  if end > 0 { counts_add(machine, digit, target, end - 1) }
}
