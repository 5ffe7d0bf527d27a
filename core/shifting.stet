// Adds a constant to every member of a set.

import big { Integer }
import ./digits { Digit, digits_of }
import ./machine { Machine, State, StateLimit, TooManyStates, explore }

// How far a subtraction has got. `state` is the old machine's, after the digits of the difference
// so far. `position` stops at the end of the amount's digits. A borrow is a `carry` of -1.
type Progress { state: State, position: Int, carry: Int }

// The new machine subtracts the amount from a number as it reads it, and gives the digits of the
// difference to the old one. If the difference is negative, a borrow is left over for ever.
pub fn shifted(machine: Machine, amount: Integer, limit: StateLimit) -> Machine
    fails TooManyStates {
  digits = digits_of(amount.magnitude, machine.radix)
  start = Progress { state: 0, position: 0, carry: 0 }
  found = explore(machine.radix, limit, start, (progress, digit) => {
    progress.after(digit, machine, digits, amount.negative)
  })

  // While the amount has digits left, the verdict is that after a leading zero. That leads to the
  // next position, and so to a later state, which this loop has already decided.
  var accepts = List.filled(found.keys.size, false)
  for state, progress in reverse found.keys {
    accepts[state] = if progress.position < digits.size {
      accepts[found.targets[state * machine.radix]]
    } else {
      progress.carry >= 0 and machine.accepts[machine.next(progress.state, progress.carry)]
    }
  }

  Machine { radix: machine.radix, targets: found.targets, accepts }
}

fn Progress.after(
  self,
  digit: Int,
  machine: Machine,
  amount: [Digit],
  is_negative: Bool,
) -> Progress {
  part = if @position < amount.size { Int(amount[@position]) } else { 0 }
  total = digit + @carry + if is_negative { part } else { -part }
  carry = if total < 0 { -1 } else if total < machine.radix { 0 } else { 1 }
  Progress {
    state: machine.next(@state, total - carry * machine.radix),
    position: min(@position + 1, amount.size),
    carry,
  }
}
