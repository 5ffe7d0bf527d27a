// Adds a constant to every member of a set.

import big { Integer }
import ./digits { Digit, are_digits, digits_of, spelled, written, written_as_spelled }
import ./machine {
  AnyList, AnyNumber, Machine, State, StateLimit, TooManyStates, explore, reads_digit,
}

// How far a subtraction has got. `state` is the old machine's, after the digits of the difference
// so far. `position` stops at the end of the amount's digits. A borrow is a `carry` of -1.
type Progress { state: State, position: Size, carry: Carry }
type Carry = Int where -1 <= it <= 1

// The new machine subtracts the amount from a number as it reads it, and gives the digits of the
// difference to the old one. If the difference is negative, a borrow is left over for ever.
pub fn shifted(machine: Machine, amount: Integer, limit: StateLimit) -> Machine
    fails TooManyStates {
  claim if 2 * written(amount.magnitude.value(), machine.radix).size * machine.accepts.size
      < limit {
    succeeds
  }

  claim if succeeds {
    result.radix == machine.radix and result.size() <= limit and result.is_breadth_first()
  }

  claim if succeeds {
    every number: AnyNumber {
      result.holds(0, number.value)
        == (number.value >= 0 and machine.holds(0, number.value - amount.value()))
    }
  }

  digits = digits_of(amount.magnitude, machine.radix)
  start = Progress { state: 0, position: 0, carry: 0 }
  proof if not digits.is_empty() { written_as_spelled(digits, machine.radix) }
  spec closed = AnyList<Progress> {
    items: [start] + later_progress(machine, digits.size, amount.negative),
  }

  prove every progress in closed.items {
    every digit in 0..machine.radix {
      progress.after(digit, machine, digits, amount.negative) returns _
        and closed.items.has(progress.after(digit, machine, digits, amount.negative))
    }
  }

  found = explore(machine.radix, limit, start, (progress, digit) => {
    progress.after(digit, machine, digits, amount.negative)
  })

  // While the amount has digits left, the verdict is that after a leading zero. That leads to the
  // next position, and so to a later state, which this loop has already decided.
  var accepts = List.filled(found.keys.size, false)
  for state, progress in reverse found.keys {
    accepts[state] = if progress.position < digits.size {
      accepts[found.targets[state * machine.radix]]
    } else {
      progress.carry >= 0 and machine.accepts[machine.next(progress.state, progress.carry)]
    }
  }

  spec keys = found.keys
  moved = Machine { radix: machine.radix, targets: found.targets, accepts }
  prove every number: AnyNumber {
    moved.holds(0, number.value)
      == (number.value >= 0 and machine.holds(0, number.value - amount.value()))
  } by {
    progress_holds(machine, moved, keys, digits, amount.negative, 0, number.value)
  }

  moved
}

fn Progress.after(
  self,
  digit: Int,
  machine: Machine,
  amount: [Digit],
  is_negative: Bool,
) -> Progress {
  require @state < machine.size(), 0 <= digit < machine.radix
  proved require are_digits(amount, machine.radix)
  claim never panics
  claim is_step(self, digit, result, machine, amount, is_negative)
  claim if is_carry(@carry, is_negative) { is_carry(result.carry, is_negative) }

  part = if @position < amount.size { Int(amount[@position]) } else { 0 }
  total = digit + @carry + if is_negative { part } else { -part }
  carry = if total < 0 { -1 } else if total < machine.radix { 0 } else { 1 }
  Progress {
    state: machine.next(@state, total - carry * machine.radix),
    position: min(@position + 1, amount.size),
    carry,
  }
}

// A shift only ever borrows, or only ever carries.
spec fn is_carry(carry: Int, is_negative: Bool) -> Bool {
  carry == 0 or carry == if is_negative { 1 } else { -1 }
}

// All that a shift may remember at this position, in the states below `end`.
spec fn progress_at(position: Size, end: Int, is_negative: Bool) -> List<Progress> {
  require end <= 0xffff_ffff
  claim result.size == 2 * max(end, 0)
  claim every progress: Progress {
    result.has(progress)
      == (progress.position == position
        and progress.state < end
        and is_carry(progress.carry, is_negative))
  }

  if end <= 0 { return [] }
  plain = Progress { state: State(end - 1), position, carry: 0 }
  progress_at(position, end - 1, is_negative)
    + [plain, Progress { ..plain, carry: if is_negative { 1 } else { -1 } }]
}

// All that it may remember after its first digit, if the amount has `length` digits.
spec fn later_progress(machine: Machine, length: Size, is_negative: Bool) -> List<Progress> {
  claim result.size == 2 * max(length, 1) * machine.accepts.size
  claim every progress: Progress {
    result.has(progress)
      == (min(length, 1) <= progress.position <= length
        and progress.state < machine.accepts.size
        and is_carry(progress.carry, is_negative))
  }

  last = progress_at(length, machine.accepts.size, is_negative)
  if length <= 1 { last } else { later_progress(machine, length - 1, is_negative) + last }
}

spec fn final_verdict(machine: Machine, progress: Progress) -> Bool {
  progress.carry >= 0 and machine.accepts[machine.target(progress.state, progress.carry)]
}

// What still has to be added to the unread digits.
spec fn Progress.offset(self, machine: Machine, amount: [Digit], is_negative: Bool) -> Int {
  rest = spelled(amount[min(@position, amount.size)..], machine.radix)
  @carry + if is_negative { rest } else { -rest }
}

// A step gives the old machine one digit, and the rest of the total stays in the offset.
spec fn is_step(
  before: Progress,
  digit: Int,
  after: Progress,
  machine: Machine,
  amount: [Digit],
  is_negative: Bool,
) -> Bool {
  given = digit
    + before.offset(machine, amount, is_negative)
    - machine.radix * after.offset(machine, amount, is_negative)
  0 <= given < machine.radix
    and after.state == machine.target(before.state, given)
    and after.position == min(before.position + 1, amount.size)
}

proof fn progress_holds(
  machine: Machine,
  moved: Machine,
  keys: [Progress],
  amount: [Digit],
  is_negative: Bool,
  state: Int,
  number: Int,
) {
  require moved.radix == machine.radix, keys.size == moved.accepts.size
  require every at, key in keys {
    if key.position >= amount.size { moved.accepts[at] == final_verdict(machine, key) }
  }

  require every at, key in keys {
    every digit in 0..moved.radix {
      if key.state < machine.accepts.size {
        is_step(key, digit, keys[moved.target(at, digit)], machine, amount, is_negative)
      }
    }
  }

  require 0 <= state < keys.size, keys[state].state < machine.accepts.size
  claim moved.holds(state, number)
    == (number >= 0
      and machine.holds(
        keys[state].state,
        number + keys[state].offset(machine, amount, is_negative),
      ))
  decreases (max(number, 0), max(amount.size - keys[state].position, 0))

  key = keys[state]
  if number > 0 or (number == 0 and key.position < amount.size) {
    (digit, rest) = (number % moved.radix, number / moved.radix)
    next = moved.target(state, digit)
    offset = keys[next].offset(machine, amount, is_negative)
    given = digit + key.offset(machine, amount, is_negative) - machine.radix * offset
    reads_digit(machine, key.state, given, rest + offset)
    progress_holds(machine, moved, keys, amount, is_negative, next, rest)
  }
}
