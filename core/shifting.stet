// Adds a constant to every member of a set.

part proofs/shifting

import big { Integer }
import ./digits { Digit, are_digits, digits_of, spelled, written, written_as_spelled }
import ./machine {
  AnyList, AnyNumber, Machine, State, StateLimit, TooManyStates, explore, reads_digit,
}

// How far a subtraction has got. `state` is the old machine's, after the digits of the difference
// so far. `position` stops at the end of the amount's digits. A borrow is a `carry` of -1.
type Progress { state: State, position: Size, carry: Carry }
type Carry = Int where -1 <= it <= 1

// The new machine subtracts the amount from a number as it reads it, and gives the digits of the
// difference to the old one. If the difference is negative, a borrow is left over for ever.
pub fn shifted(machine: Machine, amount: Integer, limit: StateLimit) -> Machine
    fails TooManyStates {
  claim if 2 * written(amount.magnitude.value(), machine.radix).size * machine.accepts.size
      < limit {
    succeeds
  }

  claim if succeeds {
    result.radix == machine.radix and result.size() <= limit and result.is_breadth_first()
  }

  claim if succeeds {
    every number: AnyNumber {
      result.holds(0, number.value)
        == (number.value >= 0 and machine.holds(0, number.value - amount.value()))
    }
  }

  digits = digits_of(amount.magnitude, machine.radix)
  start = Progress { state: 0, position: 0, carry: 0 }
  proof if not digits.is_empty() { written_as_spelled(digits, machine.radix) }
  spec closed = AnyList<Progress> {
    items: [start] + later_progress(machine, digits.size, amount.negative),
  }

  prove every progress in closed.items {
    every digit in 0..machine.radix {
      progress.after(digit, machine, digits, amount.negative) returns _
        and closed.items.has(progress.after(digit, machine, digits, amount.negative))
    }
  }

  found = explore(machine.radix, limit, start, (progress, digit) => {
    progress.after(digit, machine, digits, amount.negative)
  })

  // While the amount has digits left, the verdict is that after a leading zero. That leads to the
  // next position, and so to a later state, which this loop has already decided.
  var accepts = List.filled(found.keys.size, false)
  for state, progress in reverse found.keys {
    accepts[state] = if progress.position < digits.size {
      accepts[found.targets[state * machine.radix]]
    } else {
      progress.carry >= 0 and machine.accepts[machine.next(progress.state, progress.carry)]
    }
  }

  spec keys = found.keys
  moved = Machine { radix: machine.radix, targets: found.targets, accepts }
  prove every number: AnyNumber {
    moved.holds(0, number.value)
      == (number.value >= 0 and machine.holds(0, number.value - amount.value()))
  } by {
    progress_holds(machine, moved, keys, digits, amount.negative, 0, number.value)
  }

  moved
}

fn Progress.after(
  self,
  digit: Int,
  machine: Machine,
  amount: [Digit],
  is_negative: Bool,
) -> Progress {
  require @state < machine.size(), 0 <= digit < machine.radix
  proved require are_digits(amount, machine.radix)
  claim never panics
  claim is_step(self, digit, result, machine, amount, is_negative)
  claim if is_carry(@carry, is_negative) { is_carry(result.carry, is_negative) }

  part = if @position < amount.size { Int(amount[@position]) } else { 0 }
  total = digit + @carry + if is_negative { part } else { -part }
  carry = if total < 0 { -1 } else if total < machine.radix { 0 } else { 1 }
  Progress {
    state: machine.next(@state, total - carry * machine.radix),
    position: min(@position + 1, amount.size),
    carry,
  }
}
