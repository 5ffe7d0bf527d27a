// Why the machines of algebra.stet have the members that they should.

part of algebra

proof fn flipped_holds(machine: Machine, flipped: Machine, state: Int, number: Int) {
  require flipped.radix == machine.radix, flipped.targets == machine.targets
  require flipped.accepts.size == machine.accepts.size, 0 <= state < machine.accepts.size
  require every at, is_accepted in machine.accepts { flipped.accepts[at] != is_accepted }
  claim flipped.holds(state, number) == (number >= 0 and not machine.holds(state, number))
  decreases number

  if number > 0 {
    flipped_holds(
      machine,
      flipped,
      machine.target(state, number % machine.radix),
      number / machine.radix,
    )
  }
}

proof fn pairs_hold(
  operator: Operator,
  left: Machine,
  right: Machine,
  both: Machine,
  pairs: [(State, State)],
  state: Int,
  number: Int,
) {
  require left.radix == both.radix, right.radix == both.radix, pairs.size == both.accepts.size
  require every at, pair in pairs {
    pair.0 < left.accepts.size
      and pair.1 < right.accepts.size
      and both.accepts[at] == operator.keeps(left.accepts[pair.0], right.accepts[pair.1])
  }

  require every at, pair in pairs {
    every digit in 0..both.radix {
      pairs[both.target(at, digit)].0 == left.target(pair.0, digit)
        and pairs[both.target(at, digit)].1 == right.target(pair.1, digit)
    }
  }

  require 0 <= state < pairs.size
  claim both.holds(state, number)
    == operator.keeps(left.holds(pairs[state].0, number), right.holds(pairs[state].1, number))
  decreases number

  if number > 0 {
    pairs_hold(
      operator,
      left,
      right,
      both,
      pairs,
      both.target(state, number % both.radix),
      number / both.radix,
    )
  }
}
