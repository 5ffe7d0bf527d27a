// Finds the smallest number on which two machines differ, by Hopcroft and Karp's algorithm.

import graph { UnionFind }
import ./digits { Digit }
import ./machine { Machine, State }

// The states that the machines reach on the digits of the visit at `parent`, and then `digit`.
type Visit { left: State, right: State, parent: Int, digit: Digit }

// Returns the digits of the smallest number that only one of the machines accepts.
//
// It tries shorter strings of digits first, and those of one length in order of their value. A
// string is dropped if earlier ones already tie its two states together, since any difference that
// it leads to would then show in a smaller number too. Each one that's kept joins two groups of
// states, so there are fewer visits than states, and no limit is needed.
pub fn first_difference(left: Machine, right: Machine) -> List<Digit>? {
  require left.radix == right.radix

  if left.accepts[0] != right.accepts[0] { return List<Digit>() }

  var visits: List<Visit> = [Visit { left: 0, right: 0, parent: 0, digit: 0 }]
  var tied = UnionFind.new(), done = 0
  _ = tied.union(0, left.size())
  while done < visits.size {
    shorter = visits.size

    // The new digit is the highest so far, so it has to be the outer loop.
    for digit in 0..left.radix {
      for parent in done..shorter {
        visit = Visit {
          left: left.next(visits[parent].left, digit),
          right: right.next(visits[parent].right, digit),
          parent,
          digit: Digit(digit),
        }

        if not tied.union(visit.left, left.size() + visit.right) { continue }
        visits.push(visit)
        if left.accepts[visit.left] != right.accepts[visit.right] { return last_digits(visits) }
      }
    }

    done = shorter
  }

  none
}

// Returns the digits that lead to the last visit.
fn last_digits(visits: [Visit]) -> List<Digit> {
  var digits = List<Digit>(), at = visits.size - 1
  while at > 0 {
    digits.push(visits[at].digit)
    at = visits[at].parent
  }

  digits.reverse()
  digits
}
