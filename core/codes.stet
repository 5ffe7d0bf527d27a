// Makes a machine from a rule that reads a fixed number of digits, leading zeros included.

part proofs/codes

import big { power }
import ./digits { Digit, Radix, Width, padded }
import ./machine { AnyList, AnyNumber, Machine, StateLimit, TooManyStates, explore }
import ./reader { Trace }

// Partway through a code, the rule has a memory. After that, a valid code can only go on with
// zeros.
type Progress<Memory: Key> = reading(Memory, Int) | valid | invalid

// `step` is given a memory, a digit and that digit's position, which is 0 for the lowest. It gives
// what's remembered next, or none to reject the code. `accepts` judges what's remembered after
// `width` digits, and the rule never sees any more than those.
pub fn machine_for<Memory: Key + Copy + Owned>(
  radix: Radix,
  limit: StateLimit,
  width: Width,
  start: Memory,
  step: fn(Memory, Int, Int) -> Memory?,
  accepts: fn(Memory) -> Bool,
) -> Machine fails TooManyStates {
  claim if succeeds {
    result.radix == radix and result.size() <= limit and result.is_breadth_first()
  }

  // It's never refused if there's room for each memory at each position, and for the two verdicts.
  claim every closed: AnyList<Memory> {
    if width * closed.items.size + 2 <= limit
        and closed.items.has(start)
        and every memory in closed.items {
          every at in 0..width {
            every digit in 0..radix {
              step(memory, digit, at) returns next
                and if next is some(after) { closed.items.has(after) }
            }
          } and accepts(memory) returns _
        } {
      succeeds
    }
  } by {
    possible = AnyList { items: possible_progress(closed.items, width) }
    prove every progress in possible.items {
      if progress is :reading(memory, position) {
        0 <= position < width
          and any at in 0..closed.items.size { identical(closed.items[at], memory) }
      }
    }

    prove every memory: Memory {
      if closed.items.has(memory) {
        any at in 0..closed.items.size { identical(closed.items[at], memory) }
      }
    }

    prove possible.items.has(Progress<Memory>.valid)
      and possible.items.has(Progress<Memory>.invalid)
    prove every memory: Memory {
      every at in 0..width {
        if closed.items.has(memory) { possible.items.has(Progress<Memory>.reading(memory, at)) }
      }
    }

    prove if every memory in closed.items {
      every at in 0..width {
        every digit in 0..radix {
          step(memory, digit, at) returns next
            and if next is some(after) { closed.items.has(after) }
        }
      } and accepts(memory) returns _
    } {
      every progress in possible.items {
        every digit in 0..radix {
          if progress is :reading(memory, at) and step(memory, digit, at) is some(after) {
            closed.items.has(after)
              and if at < width - 1 { possible.items.has(Progress<Memory>.reading(after, at + 1)) }
          }
        }
      }
    }

    prove possible.items.size == width * closed.items.size + 2
    prove if closed.items.has(start) { possible.items.has(Progress<Memory>.reading(start, 0)) }
  }

  claim if succeeds {
    every number: AnyNumber {
      if result.holds(0, number.value) { 0 <= number.value < power(radix, width) }
    }
  }

  // If a trace follows the rule, its code is a member just when its last memory is accepted.
  claim every trace: Trace<Memory> {
    (digits, memories) = (padded(trace.number, radix, width), trace.memories)
    if succeeds
        and 0 <= trace.number < power(radix, width)
        and memories.size == width + 1
        and memories[0] == some(start)
        and every at, digit in digits {
          memories[at + 1]
            == if memories[at] is some(memory) { step(memory, digit, at) } else { none }
        } {
      result.holds(0, trace.number) == (memories[width] is some(last) and accepts(last))
    }
  }

  found = explore(radix, limit, Progress<Memory>.reading(start, 0), (progress, digit) => {
    match progress {
      :reading(before, position) => match step(before, digit, position) {
        some(memory) if position < width - 1 => :reading(memory, position + 1)
        some(memory) if accepts(memory) => :valid
        else => :invalid
      }
      :valid if digit == 0 => :valid
      else => :invalid
    }
  })

  // Partway through, the verdict is that after a leading zero. That leads to a state whose verdict
  // is final, or to a later one, which this loop has already decided.
  var verdicts = found.keys.map(progress => progress is :valid)
  for state, progress in reverse found.keys {
    invariant verdicts.size == found.keys.size
      and every at, key in found.keys { key is :reading(_, _) or verdicts[at] == (key is :valid) }

    if progress is :reading(_, _) { verdicts[state] = verdicts[found.targets[state * radix]] }
  }

  spec keys = found.keys
  machine = Machine { radix, targets: found.targets, accepts: verdicts }
  prove is_layered(machine, keys, width)
  prove every number: AnyNumber {
    machine.holds(0, number.value)
      == (0 <= number.value < power(radix, width)
        and keys[machine.state_after(0, number.value, width)] is :valid)
  } by {
    ends_with_verdict(machine, keys, width, 0, number.value, width)
  }

  prove every trace: Trace<Memory> {
    (digits, memories) = (padded(trace.number, radix, width), trace.memories)
    if 0 <= trace.number < power(radix, width)
        and memories.size == width + 1
        and memories[0] == some(start)
        and every at, digit in digits {
          memories[at + 1]
            == if memories[at] is some(memory) { step(memory, digit, at) } else { none }
        } {
      machine.holds(0, trace.number) == (memories[width] is some(last) and accepts(last))
    }
  } by {
    is_accepted = trace.memories.last() is some(some(last)) and accepts(last)
    expected = progress_along(trace.memories, width, is_accepted)
    prove keeps_step(machine, keys, expected, padded(trace.number, radix, width))
    path_is_followed(machine, keys, expected, 0, trace.number, width)
    ends_with_verdict(machine, keys, width, 0, trace.number, width)
  }

  machine
}
