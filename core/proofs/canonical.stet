// Why a set has just one canonical machine, and why no machine for it is smaller.

part of canonical

// States that are alike give the same verdict, and lead to states that are alike.
pub proof fn alike_step(
  left: Machine,
  left_state: Int,
  right: Machine,
  right_state: Int,
  digit: Int,
) {
  require left.radix == right.radix, 0 <= digit < left.radix
  require 0 <= left_state < left.accepts.size, 0 <= right_state < right.accepts.size
  require are_alike(left, left_state, right, right_state)
  claim are_alike(left, left.target(left_state, digit), right, right.target(right_state, digit))

  prove every rest: AnyNumber {
    left.holds(left.target(left_state, digit), rest.value)
      == right.holds(right.target(right_state, digit), rest.value)
  } by {
    reads_digit(left, left_state, digit, rest.value)
  }
}

pub proof fn alike_on(
  left: Machine,
  left_state: Int,
  right: Machine,
  right_state: Int,
  number: Int,
) {
  require are_alike(left, left_state, right, right_state)
  claim left.holds(left_state, number) == right.holds(right_state, number)
}

// Two states that are each like a third are like one another.
proof fn alike_through(left: Machine, state: Int, right: Machine, one: Int, other: Int) {
  claim if are_alike(left, state, right, one) and are_alike(left, state, right, other) {
    are_alike(right, one, right, other)
  }
}

pub proof fn alike_both_ways(left: Machine, left_state: Int, right: Machine, right_state: Int) {
  claim are_alike(left, left_state, right, right_state)
    == are_alike(right, right_state, left, left_state)
}

spec fn are_alike_below(left: Machine, right: Machine, end: Int) -> Bool {
  end <= left.accepts.size
    and end <= right.accepts.size
    and every state in 0..end { are_alike(left, state, right, state) }
}

// Where the left machine finds its next state, the right one has a state that's new too.
proof fn finds_new_state(left: Machine, right: Machine, state: Int, at: Int) {
  require left.radix == right.radix, is_reduced(left), are_alike_below(left, right, state)
  require is_found_at(left.targets, left.radix, state, at)
  claim at < right.targets.size and right.targets[at] >= state
  claim are_alike(left, state, right, right.targets[at])

  (row, digit) = (at / left.radix, at % left.radix)
  alike_step(left, row, right, row, digit)
  other = right.target(row, digit)
  prove other == right.targets[at] and left.target(row, digit) == state
  alike_both_ways(left, other, right, other)
}

proof fn states_line_up(left: Machine, right: Machine, end: Int) {
  require left.radix == right.radix, is_canonical(left), is_canonical(right)
  require are_alike(left, 0, right, 0), 1 <= end <= left.accepts.size
  claim are_alike_below(left, right, end)
  decreases end

  if end > 1 {
    state = end - 1
    states_line_up(left, right, state)

    left_at = left.found_at(state)
    finds_new_state(left, right, state, left_at)
    right_at = right.found_at(state)
    finds_new_state(right, left, state, right_at)

    // Neither machine can find the state before the other does.
    prove left_at == right_at
  }
}

// A set has just one machine that's reduced and numbered breadth first.
pub proof fn is_unique(left: Machine, right: Machine) {
  require left.radix == right.radix, is_canonical(left), is_canonical(right)
  require are_alike(left, 0, right, 0)
  claim left == right

  states_line_up(left, right, left.accepts.size)
  prove every state in 0..left.accepts.size { left.accepts[state] == right.accepts[state] } by {
    alike_on(left, state, right, state, 0)
  }

  prove every at in 0..left.targets.size { left.targets[at] == right.targets[at] } by {
    (row, digit) = (at / left.radix, at % left.radix)
    alike_step(left, row, right, row, digit)
    alike_through(left, left.targets[at], right, left.targets[at], right.targets[at])
  }
}

// The state that another machine is in, after the digits that first lead to this one.
spec fn counterpart(machine: Machine, state: Int, other: Machine) -> Int {
  claim 0 <= result < other.accepts.size
  decreases state

  at = machine.found_at(state)
  row = at / machine.radix
  if not 0 <= row < state { return 0 }
  other.target(counterpart(machine, row, other), at % machine.radix)
}

proof fn counterpart_is_alike(machine: Machine, state: Int, other: Machine) {
  require machine.radix == other.radix, machine.is_breadth_first(), are_alike(machine, 0, other, 0)
  require 0 <= state < machine.accepts.size
  claim are_alike(machine, state, other, counterpart(machine, state, other))
  decreases state

  if state > 0 {
    at = machine.found_at(state)
    (row, digit) = (at / machine.radix, at % machine.radix)
    counterpart_is_alike(machine, row, other)
    alike_step(machine, row, other, counterpart(machine, row, other), digit)
  }
}

// No machine for the same set has fewer states, since it needs a different one for each of these.
pub proof fn is_smallest(machine: Machine, other: Machine) {
  require machine.radix == other.radix, is_canonical(machine), are_alike(machine, 0, other, 0)
  claim machine.accepts.size <= other.accepts.size

  prove every one in 0..machine.accepts.size {
    every earlier in 0..one {
      counterpart(machine, one, other) != counterpart(machine, earlier, other)
    }
  } by {
    counterpart_is_alike(machine, one, other)
    counterpart_is_alike(machine, earlier, other)
  }

  pigeonhole_in_range(
    range_list(0, machine.accepts.size),
    state => counterpart(machine, state, other),
    0,
    other.accepts.size,
  )
}

// A machine with one state gives every number the same verdict.
pub proof fn one_state_holds(machine: Machine, number: Int) {
  require machine.accepts.size == 1
  claim machine.holds(0, number) == (number >= 0 and machine.accepts[0])
  decreases number

  if number > 0 { one_state_holds(machine, number / machine.radix) }
}

// In the empty set's machine, the start is like every state that it leads to. So it leads to no
// other.
pub proof fn empty_has_one_state(machine: Machine) {
  require is_canonical(machine)

  spec is_empty = every number: AnyNumber { not machine.holds(0, number.value) }
  claim is_empty == (machine.accepts == [false])

  if machine.accepts.size == 1 {
    prove every number: AnyNumber {
      machine.holds(0, number.value) == (number.value >= 0 and machine.accepts[0])
    } by {
      one_state_holds(machine, number.value)
    }
  } else if is_empty {
    digit = machine.found_at(1)
    prove every rest: AnyNumber { not machine.holds(1, rest.value) } by {
      reads_digit(machine, 0, digit, rest.value)
    }
  }
}
