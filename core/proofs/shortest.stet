// Why the lengths of shortest.stet never drop a state that could still reach a member.

part of shortest

spec fn has_zeros(machine: Machine, lengths: [Int]) -> Bool {
  lengths.size == machine.accepts.size
    and every state, length in lengths { not machine.accepts[state] or length <= 0 }
}

// No digit below `end` is a shorter way to a member.
spec fn is_row_settled(machine: Machine, width: Int, lengths: [Int], state: Int, end: Int) -> Bool {
  require lengths.size == machine.accepts.size, 0 <= state < lengths.size

  every digit in 0..end {
    rest = lengths[machine.target(state, digit)]
    rest >= width or lengths[state] <= rest + 1
  }
}

// A state isn't dropped while it has a member that's short enough.
pub proof fn member_fits(
  shortest: Shortest,
  machine: Machine,
  width: Int,
  state: Int,
  number: Int,
  length: Int,
) {
  require shortest.is_for(machine, width), 0 <= state < machine.accepts.size, 0 <= length <= width
  claim if machine.holds(state, number) and number < power(machine.radix, length) {
    shortest.length(state) <= length
  }

  decreases length

  if length > 0 and number >= 0 {
    (digit, rest) = (number % machine.radix, number / machine.radix)
    member_fits(shortest, machine, width, machine.target(state, digit), rest, length - 1)
  }
}
