// Makes a machine from a rule that reads a number's digits as they're written.

import ./digits { Radix }
import ./machine { Machine, StateLimit, TooManyStates, explore }

// `step` gives what's remembered after one more digit, or none to reject the number, and `accepts`
// judges what's remembered after the highest digit. The number 0 is read as the digit 0.
pub fn machine_for<Memory: Key + Copy + Owned>(
  radix: Radix,
  limit: StateLimit,
  start: Memory,
  step: fn(Memory, Int) -> Memory?,
  accepts: fn(Memory) -> Bool,
) -> Machine fails TooManyStates {
  has_zero = step(start, 0) is some(after_zero) and accepts(after_zero)
  first = Reading<Memory> { memory: start, verdict: has_zero }
  found = explore(radix, limit, first, (reading, digit) => {
    memory = if reading.memory is some(before) { step(before, digit) } else { none }
    verdict = if digit == 0 { reading.verdict } else { memory is some(after) and accepts(after) }
    Reading { memory, verdict }
  })

  Machine { radix, targets: found.targets, accepts: found.keys.map(reading => reading.verdict) }
}

// Zeros may turn out to be leading ones, so the verdict is as of the last digit that wasn't 0.
type Reading<Memory: Key> { memory: Memory?, verdict: Bool }
