// The machine for a list of numbers.

import big { Nat }
import ./digits { Radix, digits_of }
import ./machine { Machine, StateLimit, TooManyStates }
import ./reader

// Puts the numbers' digits in a trie, whose root is node 0, and reads by walking it.
pub fn machine_for(radix: Radix, limit: StateLimit, numbers: [Nat]) -> Machine fails TooManyStates {
  var children = Map<(Int, Int), Int>(), ends = Set<Int>()
  for number in numbers {
    var node = 0, digits = digits_of(number, radix)
    if digits.is_empty() { digits.push(0) }
    for digit in digits {
      unused = children.size + 1
      node = children.get_or_insert((node, Int(digit)), unused)
    }

    // Each node will take a state, so there's no use in growing the trie past the limit.
    if children.size >= limit { fail TooManyStates { limit } }
    ends.add(node)
  }

  reader.machine_for(
    radix,
    limit,
    0,
    (node, digit) => children.get((node, digit)),
    node => ends.has(node),
  )
}
