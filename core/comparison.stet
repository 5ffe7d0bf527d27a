// Finds the smallest number on which two machines differ, by Hopcroft and Karp's algorithm.

part proofs/comparison

import graph { UnionFind }
import ./digits { Digit, Radix, spelled }
import ./machine { AnyNumber, Machine, State, reads_digit }

// The states that the machines reach on the digits of the visit at `parent`, and then `digit`.
type Visit { left: State, right: State, parent: Int, digit: Digit }

// Just one of the machines accepts the number.
pub spec fn differ_on(left: Machine, right: Machine, number: Int) -> Bool {
  left.holds(0, number) != right.holds(0, number)
}

pub spec fn differ_first_on(left: Machine, right: Machine, number: Int) -> Bool {
  opaque

  differ_on(left, right, number) and every lower in 0..number { not differ_on(left, right, lower) }
}

// Returns the digits of the smallest number that only one of the machines accepts.
//
// It tries shorter strings of digits first, and those of one length in order of their value. A
// string is dropped if earlier ones already tie its two states together, since any difference that
// it leads to would then show in a smaller number too. Each one that's kept joins two groups of
// states, so there are fewer visits than states, and no limit is needed.
pub fn first_difference(left: Machine, right: Machine) -> List<Digit>? {
  require left.radix == right.radix
  claim if result is some(digits) {
    differ_first_on(left, right, spelled(digits, left.radix))
  } else {
    every number: AnyNumber { not differ_on(left, right, number.value) }
  }

  if left.accepts[0] != right.accepts[0] { return List<Digit>() }

  var visits: List<Visit> = [Visit { left: 0, right: 0, parent: 0, digit: 0 }]
  var tied = UnionFind.new(), done = 0
  spec var trail = Trail { lows: [Low { value: 0, place: 1 }], level: [0], longer: [], place: 1 }
  spec untied = tied
  _ = tied.union(0, left.size())
  proof search_starts(left, right, visits, trail.lows, untied, tied)
  while done < visits.size {
    invariant trail.describes(left, right, visits, tied, done, 0) and trail.longer.is_empty()

    shorter = visits.size

    // The new digit is the highest so far, so it has to be the outer loop.
    for digit in 0..left.radix {
      invariant trail.describes(left, right, visits, tied, done, digit * trail.place)
      invariant shorter == done + trail.level.size

      proof digit_starts(left, right, trail.level, trail.longer, trail.place, digit)
      for parent in done..shorter {
        spec low = trail.next_low(left.radix, digit, parent - done)

        invariant trail.describes(left, right, visits, tied, done, low.value)
        invariant shorter == done + trail.level.size

        visit = Visit {
          left: left.next(visits[parent].left, digit),
          right: right.next(visits[parent].right, digit),
          parent,
          digit: Digit(digit),
        }

        spec was_tied = tied
        is_new = tied.union(visit.left, left.size() + visit.right)
        proof trying(left, right, visits, was_tied, tied, done, trail, visit)
        if not is_new { continue }
        visits.push(visit)
        spec trail = trail.keeping(low)
        if left.accepts[visit.left] != right.accepts[visit.right] {
          return last_digits(visits, left.radix, proof_only(trail.lows))
        }
      }
    }

    proof level_ends(left, right, visits, tied, done, trail)
    done = shorter
    spec trail = trail.next_level(left.radix)
  }

  proof search_ends(left, right, trail.level, trail.place)
  none
}

// Returns the digits that lead to the last visit.
fn last_digits(visits: [Visit], radix: Radix, lows: ProofOnly<List<Low>>) -> List<Digit> {
  proved require are_linked(visits, lows, radix)
  claim spelled(result, radix) == lows[lows.size - 1].value

  var digits = List<Digit>(), at = visits.size - 1
  while at > 0 {
    invariant lows[lows.size - 1].value
      == lows[at].value + lows[at].place * spelled(digits.reversed(), radix)

    digits.push(visits[at].digit)
    at = visits[at].parent
  }

  digits.reverse()
  digits
}
