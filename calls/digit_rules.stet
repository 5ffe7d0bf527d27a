// Makes sets from conditions on their members' digits.
//
// Each condition but `pattern` may be given a `width`. It then sees exactly that many digits,
// leading zeros included, and has no member that needs more.

part of digitsets

// The digits that a condition sees, for claims. At a width, those include leading zeros.
pub spec fn Base.seen(self, number: Int, width: Width?) -> [u32] {
  opaque

  claim result.size >= 1 and digits.are_digits(result, @radix)

  if width is some(size) { digits.padded(number, @radix, size) } else { @digits(number) }
}

// Whether the limit is enough for any rule with this many memories, for claims.
pub spec fn Base.has_room(self, memories: Int, width: Width?) -> Bool {
  (width else 2) * memories + 2 <= @max_states
}

// The numbers whose digits add up to `total`.
pub fn Base.digit_sum(self, total: Int, width: Width? = none) -> DigitSet fails TooManyStates {
  claim if succeeds { result.base == self }
  claim if @has_room(max(total, 0) + 1, width) { succeeds } by { conditions.sums_are_few(total) }

  claim every number: AnyNumber {
    if succeeds {
      result.contains(number.value)
        == (@can_write(number.value, width) and @seen(number.value, width).sum() == total)
    }
  } by {
    conditions.traces(number, conditions.sum_memories(@seen(number.value, width), total))
  }

  @custom(0, (sum, digit) => conditions.sum_after(sum, digit, total), sum => sum == total, width)
}

// The numbers whose digits add up to `total` or less.
pub fn Base.digit_sum_at_most(self, total: Int, width: Width? = none) -> DigitSet
    fails TooManyStates {
  claim if succeeds { result.base == self }
  claim if @has_room(max(total, 0) + 1, width) { succeeds } by { conditions.sums_are_few(total) }

  claim every number: AnyNumber {
    if succeeds {
      result.contains(number.value)
        == (@can_write(number.value, width) and @seen(number.value, width).sum() <= total)
    }
  } by {
    conditions.traces(number, conditions.sum_memories(@seen(number.value, width), total))
  }

  @custom(0, (sum, digit) => conditions.sum_after(sum, digit, total), _ => true, width)
}

// The numbers in which no digit is next to an equal one.
pub fn Base.no_repeated_neighbors(self, width: Width? = none) -> DigitSet fails TooManyStates {
  claim if succeeds { result.base == self }
  claim if @has_room(@radix + 1, width) { succeeds }
  claim if succeeds {
    every number: AnyNumber {
      written = @seen(number.value, width)
      result.contains(number.value)
        == (@can_write(number.value, width)
          and every at in 1..written.size { written[at] != written[at - 1] })
    }
  }

  @neighbors((left, right) => left != right, width)
}

// The numbers in which every two adjacent digits are allowed. The higher one is on the left.
pub fn Base.neighbors(
  self,
  are_allowed: pure fn(Int, Int) -> Bool,
  width: Width? = none,
) -> DigitSet fails TooManyStates {
  claim if succeeds { result.base == self }
  claim if @has_room(@radix + 1, width) { succeeds } by { conditions.neighbors_are_few(@radix) }

  claim every number: AnyNumber {
    if succeeds {
      written = @seen(number.value, width)
      result.contains(number.value)
        == (@can_write(number.value, width)
          and every at in 1..written.size { are_allowed(written[at], written[at - 1]) })
    }
  } by {
    conditions.traces(number, conditions.neighbor_memories(@seen(number.value, width), are_allowed))
  }

  @custom<Int?>(
    none,
    (previous, digit) => {
      if previous is some(right) and not are_allowed(digit, right) { return none }
      some(some(digit))
    },
    _ => true,
    width,
  )
}

// The numbers in which every digit is allowed.
pub fn Base.only_digits(self, is_allowed: pure fn(Int) -> Bool, width: Width? = none) -> DigitSet
    fails TooManyStates {
  claim if succeeds { result.base == self }
  claim if @has_room(1, width) { succeeds } by { conditions.has_one_memory() }

  claim every number: AnyNumber {
    if succeeds {
      result.contains(number.value)
        == (@can_write(number.value, width)
          and every digit in @seen(number.value, width) { is_allowed(digit) })
    }
  } by {
    conditions.traces(number, conditions.digit_memories(@seen(number.value, width), is_allowed))
  }

  @custom((), (_, digit) => if is_allowed(digit) { some(()) } else { none }, _ => true, width)
}

// The numbers whose digits, each times its weight, add up to a sum with this remainder. The first
// weight is for the lowest digit, and the weights repeat. So a bar code's are [1, 3], modulo 10.
pub fn Base.checksum(
  self,
  weights: [Int],
  modulus: Modulus,
  remainder: Int,
  width: Width? = none,
) -> DigitSet fails TooManyStates {
  require not weights.is_empty(), 0 <= remainder < modulus
  claim if succeeds { result.base == self }
  claim if @has_room(weights.size * modulus, width) { succeeds } by {
    conditions.checksums_are_few(weights.size, modulus)
  }

  claim every number: AnyNumber {
    if succeeds {
      written = @seen(number.value, width)
      sum = range_list(0, written.size).sum(at => written[at] * weights[at % weights.size])
      result.contains(number.value)
        == (@can_write(number.value, width) and sum.floor_mod(modulus) == remainder)
    }
  } by {
    written = @seen(number.value, width)
    conditions.traces(number, conditions.checksum_memories(written, weights, modulus))
  }

  @custom(
    Checksum { at: 0, sum: 0 },
    (checksum, digit) => checksum.after(digit, weights, modulus),
    checksum => checksum.sum == remainder,
    width,
  )
}

// The numbers that pass a rule of your own, which reads their digits from the lowest to the
// highest.
//
// It remembers `start` at first. `step` returns what to remember after one more digit, or none to
// reject the number, and `accepts` judges what's remembered at the end. Leading zeros don't count,
// and the number 0 is the single digit 0. Each different memory takes one or two states, and so do
// the rejected numbers. A rule that needs more states than the limit is refused.
//
// The rule is run at once on all that it can remember, for numbers of every length. So it has to
// cap or reject a value that keeps growing. A product of digits overflows before the limit is
// reached, and a text that gets longer at each digit can fill the computer's memory first.
//
// At a width, the rule reads just that many digits, and leading zeros do count. Each different
// memory then takes a state for each position at which the rule can have it.
pub fn Base.custom<Memory: Key + Copy + Owned>(
  self,
  start: Memory,
  step: pure fn(Memory, Int) -> Memory?,
  accepts: pure fn(Memory) -> Bool,
  width: Width? = none,
) -> DigitSet fails TooManyStates {
  claim if succeeds { result.base == self }

  // It's never refused if there's room for all that it can remember.
  claim every closed: AnyList<Memory> {
    if @has_room(closed.items.size, width)
        and closed.items.has(start)
        and every memory in closed.items {
          every digit in 0..@radix {
            step(memory, digit) returns next and if next is some(after) { closed.items.has(after) }
          } and accepts(memory) returns _
        } {
      succeeds
    }
  }

  claim if succeeds {
    every number: AnyNumber {
      if result.contains(number.value) { @can_write(number.value, width) }
    }
  }

  // If a trace follows the rule, its number is a member just when its last memory is accepted.
  claim every trace: Trace<Memory> {
    (written, memories) = (@seen(trace.number, width), trace.memories)
    if succeeds
        and @can_write(trace.number, width)
        and memories.size == written.size + 1
        and memories[0] == some(start)
        and every at, digit in written {
          memories[at + 1] == if memories[at] is some(memory) { step(memory, digit) } else { none }
        } {
      result.contains(trace.number) == (memories[written.size] is some(last) and accepts(last))
    }
  }

  size = width else return @set_of(reader.machine_for(@radix, @max_states, start, step, accepts))
  machine = codes.machine_for(
    @radix,
    @max_states,
    size,
    start,
    (memory, digit, _) => step(memory, digit),
    accepts,
  )

  @set_of(machine)
}

// The codes that have an allowed digit at each position. `positions` lists those from left to right
// as printed, and its length is the width. Each digit has to be in the base.
pub fn Base.pattern(self, positions: [List<Int>]) -> DigitSet fails TooManyStates {
  require not positions.is_empty()
  require every allowed in positions {
    every digit in allowed { 0 <= digit < @radix }
  }

  claim if succeeds { result.base == self }
  claim if @has_room(1, positions.size) { succeeds }
  claim every number: AnyNumber {
    if succeeds {
      written = @seen(number.value, positions.size)
      result.contains(number.value)
        == (@can_write(number.value, positions.size)
          and every at, digit in written { positions[positions.size - 1 - at].has(digit) })
    }
  }

  @set_of(patterns.machine_for(@radix, @max_states, positions))
}
