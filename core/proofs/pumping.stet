// The pumping lemma: a set that has a long member has a short one too.

import big { power }
import ../counting { plain_count }
import ../machine { Machine }

// If a state's set has a member above 0, it has one with no more digits than there are states. A
// longer one would pass through some state twice, and the digits between could be cut out.
pub proof fn has_short_member(machine: Machine, state: Int, number: Int) {
  spec (size, bound) = (machine.accepts.size, power(machine.radix, machine.accepts.size))

  require 0 <= state < size

  claim if number > 0 and machine.holds(state, number) {
    plain_count(machine, state, 1) < plain_count(machine, state, bound)
  }

  decreases number

  if number <= 0 or not machine.holds(state, number) { return }
  if number < bound { return }

  lengths = range_list(0, size + 1)
  if lengths.all_distinct(length => machine.state_after(state, number, length)) {
    pigeonhole_in_range(lengths, length => machine.state_after(state, number, length), 0, size)
  }

  prove every longer in 0..=size {
    every shorter in 0..longer {
      if machine.state_after(state, number, shorter) == machine.state_after(state, number, longer) {
        plain_count(machine, state, 1) < plain_count(machine, state, bound)
      }
    }
  } by {
    (kept, cut) = (rest_after(machine, number, longer), rest_after(machine, number, shorter))
    rests_shrink(machine, number, shorter, longer, size)
    splicing(machine, state, number, longer, kept)
    splicing(machine, state, number, shorter, kept)

    // So the spliced number is a smaller member, and still above 0.
    prove 0 < kept < cut
    has_short_member(machine, state, spliced(machine, number, shorter, kept))
  }
}

// The number without its lowest `length` digits.
spec fn rest_after(machine: Machine, number: Int, length: Int) -> Int {
  decreases length

  if length <= 0 { number } else { rest_after(machine, number / machine.radix, length - 1) }
}

// The number's lowest `length` digits, with `rest` in place of the others.
spec fn spliced(machine: Machine, number: Int, length: Int, rest: Int) -> Int {
  decreases length

  if length <= 0 { return rest }
  number % machine.radix
    + machine.radix * spliced(machine, number / machine.radix, length - 1, rest)
}

proof fn splicing(machine: Machine, state: Int, number: Int, length: Int, rest: Int) {
  spec (joined, own_rest) =
    (spliced(machine, number, length, rest), rest_after(machine, number, length))

  require 0 <= state < machine.accepts.size, number >= 0, rest > 0

  claim machine.holds(state, joined)
    == machine.holds(machine.state_after(state, number, length), rest)
  claim joined > 0
    and (if rest < own_rest { joined < number })
    and if rest == own_rest { joined == number }

  decreases length

  if length > 0 {
    (digit, higher) = (number % machine.radix, number / machine.radix)
    splicing(machine, machine.target(state, digit), higher, length - 1, rest)
  }
}

proof fn rests_shrink(machine: Machine, number: Int, shorter: Int, longer: Int, size: Int) {
  require 0 <= shorter <= longer <= size, number >= power(machine.radix, size)
  claim 0 < rest_after(machine, number, longer) <= rest_after(machine, number, shorter)
  claim if shorter < longer {
    rest_after(machine, number, longer) < rest_after(machine, number, shorter)
  }

  decreases longer

  if longer > 0 {
    rests_shrink(machine, number / machine.radix, max(shorter - 1, 0), longer - 1, size - 1)
  }
}
