// Makes a machine from a rule that reads a fixed number of digits, leading zeros included.

import ./digits { Radix, Width, padded }
import ./machine { AnyList, AnyNumber, Machine, StateLimit, TooManyStates, explore }
import ./reader { Trace }

// Partway through a code, the rule has a memory. After that, a valid code can only go on with
// zeros.
type Progress<Memory: Key> = reading(Memory, Int) | valid | invalid

// `step` is given a memory, a digit and that digit's position, which is 0 for the lowest. It gives
// what's remembered next, or none to reject the code. `accepts` judges what's remembered after
// `width` digits, and the rule never sees any more than those.
pub fn machine_for<Memory: Key + Copy + Owned>(
  radix: Radix,
  limit: StateLimit,
  width: Width,
  start: Memory,
  step: fn(Memory, Int, Int) -> Memory?,
  accepts: fn(Memory) -> Bool,
) -> Machine fails TooManyStates {
  claim if succeeds {
    result.radix == radix and result.size() <= limit and result.is_breadth_first()
  }

  found = explore(radix, limit, Progress<Memory>.reading(start, 0), (progress, digit) => {
    match progress {
      :reading(before, position) => {
        memory = step(before, digit, position) else return :invalid
        if position + 1 < width { return :reading(memory, position + 1) }
        if accepts(memory) { :valid } else { :invalid }
      }
      :valid => if digit == 0 { :valid } else { :invalid }
      :invalid => :invalid
    }
  })

  // Partway through, the verdict is that after a leading zero. That leads to a state whose verdict
  // is final, or to a later one, which this loop has already decided.
  var verdicts = found.keys.map(progress => progress is :valid)
  for state, progress in reverse found.keys {
    if progress is :reading(_, _) { verdicts[state] = verdicts[found.targets[state * radix]] }
  }

  Machine { radix, targets: found.targets, accepts: verdicts }
}
