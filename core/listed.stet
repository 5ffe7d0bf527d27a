// The machine for a list of numbers.

part proofs/listed

import big { Nat }
import ./conditions { ints_below }
import ./digits { Digit, Radix, digits_of, written, written_as_spelled }
import ./machine { AnyNumber, Machine, StateLimit, TooManyStates }
import ./reader { Trace }

// A trie, whose root is node 0. It gives the child for a node and a digit.
type Children = Map<(Int, Int), Int>

// Puts the numbers' digits in a trie, and reads by walking it.
pub fn machine_for(radix: Radix, limit: StateLimit, numbers: [Nat]) -> Machine fails TooManyStates {
  claim if 2 * digit_count(numbers, radix) + 4 <= limit { succeeds }
  claim if succeeds {
    result.radix == radix and result.size() <= limit and result.is_breadth_first()
  }

  claim if succeeds {
    every number: AnyNumber {
      result.holds(0, number.value) == any listed in numbers { listed.value() == number.value }
    }
  }

  var children = Children(), ends = Set<Int>()
  spec var paths: List<List<Digit>> = [[]]
  spec var end_of: List<Int> = []
  for done, number in numbers {
    invariant is_trie(children, paths) and are_ends(radix, numbers[..done], paths, end_of)
    invariant children.size <= digit_count(numbers[..done], radix)
    invariant every node: Int { ends.has(node) == end_of.has(node) }

    var node = 0, digits = digits_of(number, radix)
    proof if not digits.is_empty() { written_as_spelled(digits, radix) }
    if digits.is_empty() { digits.push(0) }
    for at, digit in digits {
      invariant 0 <= node < paths.size and paths[node] == digits[..at]

      spec (before, parent) = (children, node)
      unused = children.size + 1
      node = children.get_or_insert((node, Int(digit)), unused)
      proof descending(before, children, paths, parent, digit)
      spec paths = if node == unused { paths + [paths[parent] + [digit]] } else { paths }
    }

    // Each node will take a state, so there's no use in growing the trie past the limit.
    if children.size >= limit { fail TooManyStates { limit } }
    ends.add(node)
    spec end_of = end_of + [node]
  }

  prove ints_below(paths.size).items.size == paths.size
  prove every _, child in children { 0 <= child < paths.size }
  machine = reader.machine_for(
    radix,
    limit,
    0,
    (node, digit) => children.get((node, digit)),
    node => ends.has(node),
  )

  prove every number: AnyNumber {
    machine.holds(0, number.value) == any listed in numbers { listed.value() == number.value }
  } by {
    spelling = written(number.value, radix)
    trace = Trace<Int> { number: number.value, memories: walk(children, spelling) }
    prove if number.value >= 0 {
      machine.holds(0, trace.number)
        == (node_at(children, spelling) is some(node) and ends.has(node))
    }

    if number.value >= 0 {
      ends_are_listed(radix, numbers, children, paths, end_of, number.value)
    }
  }

  machine
}

spec fn digit_count(numbers: [Nat], radix: Radix) -> Int {
  numbers.sum(number => written(number.value(), radix).size)
}
