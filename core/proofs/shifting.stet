// Why the machine of shifting.stet has each member moved by the amount, and how large it can be.

part of shifting

// A shift only ever borrows, or only ever carries.
spec fn is_carry(carry: Int, is_negative: Bool) -> Bool {
  carry == 0 or carry == if is_negative { 1 } else { -1 }
}

// All that a shift may remember at this position, in the states below `end`.
spec fn progress_at(position: Size, end: Int, is_negative: Bool) -> List<Progress> {
  require end <= 0xffff_ffff
  claim result.size == 2 * max(end, 0)
  claim every progress: Progress {
    result.has(progress)
      == (progress.position == position
        and progress.state < end
        and is_carry(progress.carry, is_negative))
  }

  if end <= 0 { return [] }
  plain = Progress { state: State(end - 1), position, carry: 0 }
  progress_at(position, end - 1, is_negative)
    + [plain, Progress { ..plain, carry: if is_negative { 1 } else { -1 } }]
}

// All that it may remember after its first digit, if the amount has `length` digits.
spec fn later_progress(machine: Machine, length: Size, is_negative: Bool) -> List<Progress> {
  claim result.size == 2 * max(length, 1) * machine.accepts.size
  claim every progress: Progress {
    result.has(progress)
      == (min(length, 1) <= progress.position <= length
        and progress.state < machine.accepts.size
        and is_carry(progress.carry, is_negative))
  }

  last = progress_at(length, machine.accepts.size, is_negative)
  if length <= 1 { last } else { later_progress(machine, length - 1, is_negative) + last }
}

spec fn final_verdict(machine: Machine, progress: Progress) -> Bool {
  progress.carry >= 0 and machine.accepts[machine.target(progress.state, progress.carry)]
}

// What still has to be added to the unread digits.
spec fn Progress.offset(self, machine: Machine, amount: [Digit], is_negative: Bool) -> Int {
  rest = spelled(amount[min(@position, amount.size)..], machine.radix)
  @carry + if is_negative { rest } else { -rest }
}

// A step gives the old machine one digit, and the rest of the total stays in the offset.
spec fn is_step(
  before: Progress,
  digit: Int,
  after: Progress,
  machine: Machine,
  amount: [Digit],
  is_negative: Bool,
) -> Bool {
  given = digit
    + before.offset(machine, amount, is_negative)
    - machine.radix * after.offset(machine, amount, is_negative)
  0 <= given < machine.radix
    and after.state == machine.target(before.state, given)
    and after.position == min(before.position + 1, amount.size)
}

proof fn progress_holds(
  machine: Machine,
  moved: Machine,
  keys: [Progress],
  amount: [Digit],
  is_negative: Bool,
  state: Int,
  number: Int,
) {
  require moved.radix == machine.radix, keys.size == moved.accepts.size
  require every at, key in keys {
    if key.position >= amount.size { moved.accepts[at] == final_verdict(machine, key) }
  }

  require every at, key in keys {
    every digit in 0..moved.radix {
      if key.state < machine.accepts.size {
        is_step(key, digit, keys[moved.target(at, digit)], machine, amount, is_negative)
      }
    }
  }

  require 0 <= state < keys.size, keys[state].state < machine.accepts.size
  claim moved.holds(state, number)
    == (number >= 0
      and machine.holds(
        keys[state].state,
        number + keys[state].offset(machine, amount, is_negative),
      ))
  decreases (max(number, 0), max(amount.size - keys[state].position, 0))

  key = keys[state]
  if number > 0 or (number == 0 and key.position < amount.size) {
    (digit, rest) = (number % moved.radix, number / moved.radix)
    next = moved.target(state, digit)
    offset = keys[next].offset(machine, amount, is_negative)
    given = digit + key.offset(machine, amount, is_negative) - machine.radix * offset
    reads_digit(machine, key.state, given, rest + offset)
    progress_holds(machine, moved, keys, amount, is_negative, next, rest)
  }
}
