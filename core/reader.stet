// Makes a machine from a rule that reads a number's digits as they're written.

part proofs/reader

import ./digits { Digit, Radix, written }
import ./machine { AnyList, AnyNumber, Machine, StateLimit, TooManyStates, explore }

// What a rule remembers at first, and after each of a number's digits. It's none once the number
// has been rejected.
pub spec data Trace<Memory> { number: Int, memories: List<Memory?> }

// `step` gives what's remembered after one more digit, or none to reject the number, and `accepts`
// judges what's remembered after the highest digit. The number 0 is read as the digit 0.
pub fn machine_for<Memory: Key + Copy + Owned>(
  radix: Radix,
  limit: StateLimit,
  start: Memory,
  step: fn(Memory, Int) -> Memory?,
  accepts: fn(Memory) -> Bool,
) -> Machine fails TooManyStates {
  claim if succeeds {
    result.radix == radix and result.size() <= limit and result.is_breadth_first()
  }

  // It's never refused if there's room for two states for each memory, and two for a rejection.
  claim every closed: AnyList<Memory> {
    if 2 * closed.items.size + 2 <= limit
        and closed.items.has(start)
        and every memory in closed.items {
          every digit in 0..radix {
            step(memory, digit) returns next and if next is some(after) { closed.items.has(after) }
          } and accepts(memory) returns _
        } {
      succeeds
    }
  } by {
    readings = AnyList { items: readings_of(closed.items) }
    prove every reading in readings.items {
      if reading.memory is some(memory) {
        any at in 0..closed.items.size { closed.items[at] == memory }
      }
    }
  }

  // If a trace follows the rule, its number is a member just when its last memory is accepted.
  claim every trace: Trace<Memory> {
    (digits, memories) = (written(trace.number, radix), trace.memories)
    if succeeds
        and trace.number >= 0
        and memories.size == digits.size + 1
        and memories[0] == some(start)
        and every at, digit in digits {
          memories[at + 1] == if memories[at] is some(memory) { step(memory, digit) } else { none }
        } {
      result.holds(0, trace.number) == (memories[digits.size] is some(last) and accepts(last))
    }
  }

  has_zero = step(start, 0) is some(after_zero) and accepts(after_zero)
  first = Reading<Memory> { memory: start, verdict: has_zero }
  found = explore(radix, limit, first, (reading, digit) => {
    memory = if reading.memory is some(before) { step(before, digit) } else { none }
    verdict = if digit == 0 { reading.verdict } else { memory is some(after) and accepts(after) }
    Reading { memory, verdict }
  })

  spec readings = found.keys
  machine = Machine {
    radix,
    targets: found.targets,
    accepts: found.keys.map(reading => reading.verdict),
  }

  prove every trace: Trace<Memory> {
    (digits, memories) = (written(trace.number, radix), trace.memories)
    if trace.number > 0
        and memories.size == digits.size + 1
        and memories[0] == some(start)
        and every at, digit in digits {
          memories[at + 1] == if memories[at] is some(memory) { step(memory, digit) } else { none }
        } {
      machine.holds(0, trace.number) == (memories[digits.size] is some(last) and accepts(last))
    }
  } by {
    is_accepted = trace.memories.last() is some(some(last)) and accepts(last)
    trace_is_followed(machine, readings, trace.memories, is_accepted, 0, trace.number)
  }

  machine
}

// Zeros may turn out to be leading ones, so the verdict is as of the last digit that wasn't 0.
type Reading<Memory: Key> { memory: Memory?, verdict: Bool }
