// Why the machine of codes.stet has the codes that its rule accepts.

part of codes

// Each of the memories at each position below `end`, and the two verdicts.
spec fn possible_progress<Memory: Key + Copy + Owned>(
  memories: [Memory],
  end: Int,
) -> List<Progress<Memory>> {
  require end <= Int.max_value()
  claim result.size == max(end, 0) * memories.size + 2
  claim every progress: Progress<Memory> {
    result.has(progress)
      == if progress is :reading(memory, at) {
        memories.has(memory) and 0 <= at < end
      } else {
        true
      }
  }

  if end <= 0 { return [:valid, :invalid] }
  possible_progress(memories, end - 1) + readings_at(memories, end - 1)
}

spec fn readings_at<Memory: Key + Copy + Owned>(
  memories: [Memory],
  position: Int,
) -> List<Progress<Memory>> {
  require 0 <= position <= Int.max_value()
  claim result.size == memories.size
  claim every progress: Progress<Memory> {
    result.has(progress)
      == (progress is :reading(memory, at) and memories.has(memory) and at == position)
  }

  last = memories.last() else return []
  readings_at(memories[..memories.size - 1], position) + [Progress<Memory>.reading(last, position)]
}

// Each digit moves a code on by one position, until it has a verdict.
spec fn is_layered<Memory: Key + Copy + Owned>(
  machine: Machine,
  keys: [Progress<Memory>],
  width: Int,
) -> Bool {
  keys.size == machine.accepts.size
    and (every state, key in keys {
      key is :reading(_, _) or machine.accepts[state] == (key is :valid)
    })
    and every state, key in keys {
      every digit in 0..machine.radix {
        next = keys[machine.target(state, digit)]
        match key {
          :reading(_, at) => next is :invalid or has_unread(next, width, max(width - at - 1, 0))
          :valid => if digit == 0 { next is :valid } else { next is :invalid }
          :invalid => next is :invalid
        }
      }
    }
}

spec fn has_unread<Memory: Key + Copy + Owned>(
  key: Progress<Memory>,
  width: Int,
  unread: Int,
) -> Bool {
  if key is :reading(_, at) {
    unread > 0 and at + unread == width
  } else {
    key is :valid and unread == 0
  }
}

proof fn verdict_is_final<Memory: Key + Copy + Owned>(
  machine: Machine,
  keys: [Progress<Memory>],
  width: Int,
  state: Int,
  number: Int,
) {
  require is_layered(machine, keys, width), 0 <= state < keys.size, keys[state] is :valid | :invalid
  claim machine.holds(state, number) == (number == 0 and keys[state] is :valid)
  decreases number

  if number > 0 {
    verdict_is_final(
      machine,
      keys,
      width,
      machine.target(state, number % machine.radix),
      number / machine.radix,
    )
  }
}

proof fn ends_with_verdict<Memory: Key + Copy + Owned>(
  machine: Machine,
  keys: [Progress<Memory>],
  width: Int,
  state: Int,
  number: Int,
  unread: Int,
) {
  require is_layered(machine, keys, width), 0 <= state < keys.size, unread >= 0
  require keys[state] is :invalid or has_unread(keys[state], width, unread)
  claim machine.holds(state, number)
    == (0 <= number < power(machine.radix, unread)
      and keys[machine.state_after(state, number, unread)] is :valid)
  decreases unread

  if unread == 0 {
    verdict_is_final(machine, keys, width, state, number)
  } else if number >= 0 {
    (digit, rest) = (number % machine.radix, number / machine.radix)
    ends_with_verdict(machine, keys, width, machine.target(state, digit), rest, unread - 1)
  }
}

// What the machine should make of a rule's memories.
spec fn progress_along<Memory: Key + Copy + Owned>(
  memories: [Memory?],
  width: Width,
  is_accepted: Bool,
) -> List<Progress<Memory>> {
  require memories.size == width + 1
  claim result.size == memories.size
  claim if is_accepted { result[width] is :valid } else { result[width] is :invalid }
  claim every at in 0..width {
    if memories[at] is some(memory) {
      result[at] is :reading(kept, position) and identical(kept, memory) and position == at
    } else {
      result[at] is :invalid
    }
  }

  range_list(0, width).map(at => progress_of(memories[at], at))
    + [if is_accepted { Progress<Memory>.valid } else { Progress<Memory>.invalid }]
}

spec fn progress_of<Memory: Key + Copy + Owned>(memory: Memory?, at: Int) -> Progress<Memory> {
  if memory is some(kept) and 0 <= at <= Int.max_value() { :reading(kept, at) } else { :invalid }
}

// Each digit takes the machine from one expected key to the next.
spec fn keeps_step<Memory: Key + Copy + Owned>(
  machine: Machine,
  keys: [Progress<Memory>],
  expected: [Progress<Memory>],
  digits: [Digit],
) -> Bool {
  keys.size == machine.accepts.size
    and expected.size == digits.size + 1
    and every at, digit in digits {
      every state, key in keys {
        if key == expected[at] { keys[machine.target(state, digit)] == expected[at + 1] }
      }
    }
}

proof fn path_is_followed<Memory: Key + Copy + Owned>(
  machine: Machine,
  keys: [Progress<Memory>],
  expected: [Progress<Memory>],
  state: Int,
  number: Int,
  length: Int,
) {
  require number >= 0,
    length >= 0,
    keeps_step(machine, keys, expected, padded(number, machine.radix, length))
  require 0 <= state < keys.size, keys[state] == expected[0]
  claim keys[machine.state_after(state, number, length)] == expected[length]
  decreases length

  if length > 0 {
    next = machine.target(state, number % machine.radix)
    path_is_followed(machine, keys, expected[1..], next, number / machine.radix, length - 1)
  }
}
