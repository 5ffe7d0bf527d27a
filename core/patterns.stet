// The machine for the codes that have a listed digit at each position.

import big { power }
import ./codes
import ./conditions { has_one_memory, traces, until_banned }
import ./digits { Radix, padded }
import ./machine { AnyNumber, Machine, StateLimit, TooManyStates }

// `positions` is in the order that a code is printed in, with the highest first.
pub fn machine_for(radix: Radix, limit: StateLimit, positions: [List<Int>]) -> Machine
    fails TooManyStates {
  require not positions.is_empty()
  claim if positions.size + 2 <= limit { succeeds } by { has_one_memory() }
  claim if succeeds {
    result.radix == radix and result.size() <= limit and result.is_breadth_first()
  }

  claim if succeeds {
    every number: AnyNumber {
      result.holds(0, number.value)
        == (0 <= number.value < power(radix, positions.size)
          and every at, digit in padded(number.value, radix, positions.size) {
            positions[positions.size - 1 - at].has(digit)
          })
    }
  }

  allowed = positions.reversed().map(listed => Set.of(listed))
  prove every at, digits in allowed {
    every digit: Int {
      digits.has(digit) == positions[positions.size - 1 - at].has(digit)
    }
  }

  machine = codes.machine_for(
    radix,
    limit,
    positions.size,
    (),
    (_, digit, at) => if allowed[at].has(digit) { some(()) } else { none },
    _ => true,
  )

  prove every number: AnyNumber {
    written = padded(number.value, radix, positions.size)
    if 0 <= number.value < power(radix, positions.size) {
      machine.holds(0, number.value) == every at, digit in written { allowed[at].has(digit) }
    }
  } by {
    written = padded(number.value, radix, positions.size)
    banned = range_list(0, written.size).find_where(at => not allowed[at].has(written[at]))
      else written.size
    prove every at in 0..banned { allowed[at].has(written[at]) }
    prove banned == written.size or not allowed[banned].has(written[banned])
    traces(number, until_banned(written, banned))
  }

  machine
}
