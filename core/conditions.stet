// The steps of the conditions on digits, and the traces that their proofs give to `custom`'s claim.

import ./digits { Digit }
import ./machine { AnyList }
import ./remainders { Modulus }

// Rejects the number as soon as its sum is over the total.
pub fn sum_after(sum: Int, digit: Int, total: Int) -> Int? {
  if i128(sum) + digit <= total { sum.checked_add(digit) } else { none }
}

pub spec fn sum_trace(digits: [Digit], total: Int) -> List<Int?> {
  require not digits.is_empty(), Int.min_value() <= total <= Int.max_value()
  claim result.size == digits.size + 1
  claim result[0] == some(0)
  claim result[digits.size] == if digits.sum() <= total { some(digits.sum()) } else { none }
  claim every at, digit in digits {
    result[at + 1] == if result[at] is some(sum) { sum_after(sum, digit, total) } else { none }
  }

  sums = range_list(0, digits.size + 1).map(at => digits[..at].sum())
  range_list(0, digits.size + 1)
    .map(at => if at == 0 or sums[at] <= total { some(sums[at]) } else { none })
}

// Each digit is remembered, until the one at `banned` is read.
pub spec fn neighbor_trace(digits: [Digit], banned: Int) -> List<(Int?)?> {
  claim result.size == digits.size + 1
  claim result[0] is some(none)
  claim every at, digit in digits {
    if at < banned {
      result[at + 1] is some(some(last)) and last == digit
    } else {
      result[at + 1] is none
    }
  }

  range_list(0, digits.size + 1).map(at => remembered(digits, at, banned))
}

spec fn remembered(digits: [Digit], at: Int, banned: Int) -> (Int?)? {
  if at <= 0 { return some(none) }
  if at > banned or at > digits.size { none } else { some(some(Int(digits[at - 1]))) }
}

pub spec fn digit_trace(digits: [Digit], banned: Int) -> List<()?> {
  claim result.size == digits.size + 1
  claim every at, memory in result { (memory is none) == (at > banned) }

  range_list(0, digits.size + 1).map(at => if at <= banned { some(()) } else { none })
}

// Which weight is next, and the remainder of the weighted sum so far.
pub data Checksum { at: Size, sum: Int }

// `at` is always in range. But the proof about refusals needs a step that can't panic on any
// memory.
pub fn Checksum.after(self, digit: Int, weights: [Int], modulus: Modulus) -> Checksum? {
  weighted = i128((try weights.get(@at)).floor_mod(modulus)) * digit
  Checksum { at: (@at + 1) % weights.size, sum: Int((weighted + @sum) % modulus) }
}

spec fn weighted_sum(weights: [Int], digits: [Digit], end: Int) -> Int {
  require 1 <= weights.size <= Size.max_items(), end <= digits.size

  range_list(0, end).sum(at => digits[at] * weights[at % weights.size])
}

spec fn checksum_at(weights: [Int], modulus: Modulus, digits: [Digit], at: Int) -> Checksum {
  require 1 <= weights.size <= Size.max_items(), 0 <= at <= digits.size

  Checksum { at: at % weights.size, sum: weighted_sum(weights, digits, at).floor_mod(modulus) }
}

pub spec fn checksum_trace(digits: [Digit], weights: [Int], modulus: Modulus) -> List<Checksum?> {
  require 1 <= weights.size <= Size.max_items()

  range_list(0, digits.size + 1).map(at => some(checksum_at(weights, modulus, digits, at)))
}

pub proof fn checksum_follows(digits: [Digit], weights: [Int], modulus: Modulus) {
  spec memories = checksum_trace(digits, weights, modulus)

  require 1 <= weights.size <= Size.max_items()

  claim every at, digit in digits {
    memories[at] is some(checksum) and memories[at + 1] == checksum.after(digit, weights, modulus)
  } by {
    checksum_steps(weights, modulus, digits, at)
  }
}

proof fn checksum_steps(weights: [Int], modulus: Modulus, digits: [Digit], at: Int) {
  require 1 <= weights.size <= Size.max_items(), 0 <= at < digits.size
  claim checksum_at(weights, modulus, digits, at).after(digits[at], weights, modulus)
    == checksum_at(weights, modulus, digits, at + 1)

  size = weights.size
  if at % size + 1 == size {
    division_is_unique(at + 1, size, at / size + 1, 0)
  } else {
    division_is_unique(at + 1, size, at / size, at % size + 1)
  }

  (sum, weight) = (weighted_sum(weights, digits, at), weights[at % size])
  prove weighted_sum(weights, digits, at + 1) == sum + digits[at] * weight
  reduced = weight.floor_mod(modulus) * digits[at] + sum.floor_mod(modulus)
  prove (sum + digits[at] * weight).floor_mod(modulus) == reduced % modulus
}

// The numbers below `end`, as code's own Ints.
pub spec fn ints_below(end: Int) -> AnyList<Int> {
  require end <= Int.max_value()
  claim result.items.size == max(end, 0) and every at, number in result.items { number == at }
  claim every number: Int { result.items.has(number) == (0 <= number < end) }

  AnyList<Int> { items: if end <= 0 { [] } else { ints_below(end - 1).items + [end - 1] } }
}

// No digit, or any of those below `end`.
pub spec fn possible_neighbors(end: Int) -> AnyList<Int?> {
  require end <= Int.max_value()
  claim result.items.size == max(end, 0) + 1
  claim every previous: Int? {
    result.items.has(previous) == if previous is some(digit) { 0 <= digit < end } else { true }
  }

  AnyList<Int?> {
    items: if end <= 0 { [none] } else { possible_neighbors(end - 1).items + [some(end - 1)] },
  }
}

// Each sum below `end`, with each of the first `count` weights next.
pub spec fn possible_checksums(count: Size, end: Int) -> AnyList<Checksum> {
  require end <= Int.max_value()
  claim result.items.size == count * max(end, 0)
  claim every checksum: Checksum {
    result.items.has(checksum) == (checksum.at < count and 0 <= checksum.sum < end)
  }

  AnyList<Checksum> {
    items: if count == 0 {
      []
    } else {
      possible_checksums(count - 1, end).items + checksums_at(count - 1, end)
    },
  }
}

spec fn checksums_at(at: Size, end: Int) -> List<Checksum> {
  require end <= Int.max_value()
  claim result.size == max(end, 0)
  claim every checksum: Checksum {
    result.has(checksum) == (checksum.at == at and 0 <= checksum.sum < end)
  }

  if end <= 0 { [] } else { checksums_at(at, end - 1) + [Checksum { at, sum: end - 1 }] }
}
