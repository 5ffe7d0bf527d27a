// Why the machine of reader.stet has the numbers that its rule accepts.

part of reader

spec fn readings_of<Memory: Key + Copy + Owned>(memories: [Memory]) -> List<Reading<Memory>> {
  claim result.size == 2 * memories.size + 2
  claim every reading: Reading<Memory> {
    result.has(reading) == if reading.memory is some(memory) { memories.has(memory) } else { true }
  }

  memory = memories.last()
  both = [Reading<Memory> { memory, verdict: false }, Reading<Memory> { memory, verdict: true }]
  if memories.is_empty() { both } else { readings_of(memories[..memories.size - 1]) + both }
}

// The machine keeps in step with the memories, and ends with their verdict.
spec fn keeps_step<Memory: Key + Copy + Owned>(
  machine: Machine,
  readings: [Reading<Memory>],
  memories: [Memory?],
  is_accepted: Bool,
  digits: [Digit],
) -> Bool {
  readings.size == machine.accepts.size
    and memories.size == digits.size + 1
    and every at, digit in digits {
      every state, reading in readings {
        next = machine.target(state, digit)
        if reading.memory == memories[at] {
          readings[next].memory == memories[at + 1]
            and if at + 1 == digits.size and digit > 0 { machine.accepts[next] == is_accepted }
        }
      }
    }
}

proof fn trace_is_followed<Memory: Key + Copy + Owned>(
  machine: Machine,
  readings: [Reading<Memory>],
  memories: [Memory?],
  is_accepted: Bool,
  state: Int,
  number: Int,
) {
  require number > 0,
    keeps_step(machine, readings, memories, is_accepted, written(number, machine.radix))
  require 0 <= state < readings.size, readings[state].memory == memories[0]
  claim machine.holds(state, number) == is_accepted
  decreases number

  if number >= machine.radix {
    (digit, rest) = (number % machine.radix, number / machine.radix)

    trace_is_followed(
      machine,
      readings,
      memories[1..],
      is_accepted,
      machine.target(state, digit),
      rest,
    )
  }
}
