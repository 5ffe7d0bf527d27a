// Why each condition on digits has the numbers that it says, and how much it can remember.
//
// `Base.custom` makes its claims about any *trace* that follows a rule, and any list that has all
// of the rule's memories. The lemmas here name that trace and that list for each condition.

part of conditions

// Brings up the trace that has these memories, so that a claim about every trace is applied to it.
pub proof fn traces<Memory: Key + Copy + Owned>(number: AnyNumber, memories: List<Memory?>) {
  claim trace_of(number, memories).number == number.value
}

spec fn trace_of<Memory: Key + Copy + Owned>(
  number: AnyNumber,
  memories: List<Memory?>,
) -> Trace<Memory> {
  opaque

  claim result.number == number.value and identical(result.memories, memories)

  Trace<Memory> { number: number.value, memories }
}

// Digit sums

pub spec fn sum_memories(digits: [Digit], total: Int) -> List<Int?> {
  require not digits.is_empty(), Int.min_value() <= total <= Int.max_value()
  claim result.size == digits.size + 1
  claim result[0] == some(0)
  claim result[digits.size] == if digits.sum() <= total { some(digits.sum()) } else { none }
  claim every at, digit in digits {
    result[at + 1] == if result[at] is some(sum) { sum_after(sum, digit, total) } else { none }
  }

  sums = range_list(0, digits.size + 1).map(at => digits[..at].sum())
  range_list(0, digits.size + 1)
    .map(at => if at == 0 or sums[at] <= total { some(sums[at]) } else { none })
}

pub proof fn sums_are_few(total: Int) {
  require total < Int.max_value()
  claim ints_below(max(total, 0) + 1).items.size == max(total, 0) + 1
}

// The numbers below `end`, as code's own Ints.
pub spec fn ints_below(end: Int) -> AnyList<Int> {
  require end <= Int.max_value()
  claim result.items.size == max(end, 0) and every at, number in result.items { number == at }
  claim every number: Int { result.items.has(number) == (0 <= number < end) }

  AnyList<Int> { items: if end <= 0 { [] } else { ints_below(end - 1).items + [end - 1] } }
}

// Neighbors

// Each digit is remembered, until one that isn't allowed is read.
pub spec fn neighbor_memories(
  digits: [Digit],
  are_allowed: pure fn(Int, Int) -> Bool,
) -> List<(Int?)?> {
  opaque

  claim result.size == digits.size + 1 and result[0] is some(none)
  claim every at, digit in digits {
    if result[at] is none or (at > 0 and not are_allowed(digit, digits[at - 1])) {
      result[at + 1] is none
    } else {
      result[at + 1] is some(some(last)) and last == digit
    }
  }

  claim (result[digits.size] is not none)
    == every at in 1..digits.size { are_allowed(digits[at], digits[at - 1]) }

  banned = range_list(0, digits.size)
      .find_where(at => at > 0 and not are_allowed(digits[at], digits[at - 1]))
    else digits.size
  prove every at in 1..banned { are_allowed(digits[at], digits[at - 1]) }
  prove banned == digits.size
    or (banned > 0 and not are_allowed(digits[banned], digits[banned - 1]))
  range_list(0, digits.size + 1).map(at => remembered(digits, at, banned))
}

spec fn remembered(digits: [Digit], at: Int, banned: Int) -> (Int?)? {
  if at <= 0 { return some(none) }
  if at > banned or at > digits.size { none } else { some(some(Int(digits[at - 1]))) }
}

pub proof fn neighbors_are_few(radix: Radix) {
  claim possible_neighbors(radix).items.size == radix + 1
}

// No digit, or any of those below `end`.
spec fn possible_neighbors(end: Int) -> AnyList<Int?> {
  require end <= Int.max_value()
  claim result.items.size == max(end, 0) + 1
  claim every previous: Int? {
    result.items.has(previous) == if previous is some(digit) { 0 <= digit < end } else { true }
  }

  AnyList<Int?> {
    items: if end <= 0 { [none] } else { possible_neighbors(end - 1).items + [some(end - 1)] },
  }
}

// Allowed digits

// Nothing is remembered, until the digit at `banned` rejects the number.
pub spec fn until_banned(digits: [Digit], banned: Int) -> List<()?> {
  claim result.size == digits.size + 1
  claim every at, memory in result { (memory is none) == (at > banned) }

  range_list(0, digits.size + 1).map(at => if at <= banned { some(()) } else { none })
}

pub spec fn digit_memories(digits: [Digit], is_allowed: pure fn(Int) -> Bool) -> List<()?> {
  until_banned(digits, digits.find_where(digit => not is_allowed(digit)) else digits.size)
}

// A rule that remembers nothing has just the one memory.
pub proof fn has_one_memory() {
  claim only_memory().items.size == 1 and only_memory().items.has(only_memory().items[0])
}

spec fn only_memory() -> AnyList<()> {
  opaque

  AnyList<()> { items: [()] }
}

// Checksums

spec fn weighted_sum(weights: [Int], digits: [Digit], end: Int) -> Int {
  require 1 <= weights.size <= Size.max_items(), end <= digits.size

  range_list(0, end).sum(at => digits[at] * weights[at % weights.size])
}

spec fn checksum_at(weights: [Int], modulus: Modulus, digits: [Digit], at: Int) -> Checksum {
  require 1 <= weights.size <= Size.max_items(), 0 <= at <= digits.size

  Checksum { at: at % weights.size, sum: weighted_sum(weights, digits, at).floor_mod(modulus) }
}

pub spec fn checksum_memories(
  digits: [Digit],
  weights: [Int],
  modulus: Modulus,
) -> List<Checksum?> {
  opaque

  require 1 <= weights.size <= Size.max_items()
  claim result.size == digits.size + 1 and result[0] == some(Checksum { at: 0, sum: 0 })
  claim every at, digit in digits {
    result[at + 1]
      == if result[at] is some(checksum) { checksum.after(digit, weights, modulus) } else { none }
  } by {
    checksum_steps(weights, modulus, digits, at)
  }

  claim result[digits.size] is some(last)
    and last.sum
      == range_list(0, digits.size)
        .sum(at => digits[at] * weights[at % weights.size])
        .floor_mod(modulus)

  range_list(0, digits.size + 1).map(at => some(checksum_at(weights, modulus, digits, at)))
}

proof fn checksum_steps(weights: [Int], modulus: Modulus, digits: [Digit], at: Int) {
  require 1 <= weights.size <= Size.max_items(), 0 <= at < digits.size
  claim checksum_at(weights, modulus, digits, at).after(digits[at], weights, modulus)
    == checksum_at(weights, modulus, digits, at + 1)

  size = weights.size
  if at % size + 1 == size {
    division_is_unique(at + 1, size, at / size + 1, 0)
  } else {
    division_is_unique(at + 1, size, at / size, at % size + 1)
  }

  (sum, weight) = (weighted_sum(weights, digits, at), weights[at % size])
  prove weighted_sum(weights, digits, at + 1) == sum + digits[at] * weight
  reduced = weight.floor_mod(modulus) * digits[at] + sum.floor_mod(modulus)
  prove (sum + digits[at] * weight).floor_mod(modulus) == reduced % modulus
}

pub proof fn checksums_are_few(count: Size, modulus: Modulus) {
  claim possible_checksums(count, modulus).items.size == count * modulus
}

// Each sum below `end`, with each of the first `count` weights next.
spec fn possible_checksums(count: Size, end: Int) -> AnyList<Checksum> {
  require end <= Int.max_value()
  claim result.items.size == count * max(end, 0)
  claim every checksum: Checksum {
    result.items.has(checksum) == (checksum.at < count and 0 <= checksum.sum < end)
  }

  AnyList<Checksum> {
    items: if count == 0 {
      []
    } else {
      possible_checksums(count - 1, end).items + checksums_at(count - 1, end)
    },
  }
}

spec fn checksums_at(at: Size, end: Int) -> List<Checksum> {
  require end <= Int.max_value()
  claim result.size == max(end, 0)
  claim every checksum: Checksum {
    result.has(checksum) == (checksum.at == at and 0 <= checksum.sum < end)
  }

  if end <= 0 { [] } else { checksums_at(at, end - 1) + [Checksum { at, sum: end - 1 }] }
}
