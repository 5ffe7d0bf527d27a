// Why the passes of counting.stet give what visiting each number would.

part of counting

spec fn Totals.is_right(self, machine: Machine, state: Int, prefix: Int, with_sum: Bool) -> Bool {
  @has_prefix == machine.holds(state, prefix)
    and @count.value() == plain_count(machine, state, prefix)
    and (not with_sum or @sum.value() == plain_sum(machine, state, prefix))
}

// What `of` gives, wherever it doesn't panic.
spec fn LayerTotals.lookup(self, state: Int) -> Totals {
  @items.get(@slots.get(state) else 0) else Totals { has_prefix: false }
}

spec fn LayerTotals.is_right(
  self,
  machine: Machine,
  state: Int,
  prefix: Int,
  with_sum: Bool,
) -> Bool {
  @lookup(state).is_right(machine, state, prefix, with_sum)
}

// The totals are right for each state that this one leads to.
spec fn row_is_right(
  machine: Machine,
  state: Int,
  totals: LayerTotals,
  prefix: Int,
  with_sum: Bool,
) -> Bool {
  every digit in 0..machine.radix {
    totals.is_right(machine, machine.target(state, digit), prefix, with_sum)
  }
}

spec fn leads_into(machine: Machine, layer: [State], next: [State]) -> Bool {
  every state in layer {
    every digit in 0..machine.radix {
      any found in next { found == machine.target(state, digit) }
    }
  }
}

// These four are about the members whose lowest digit is below `end`. The rest of a "tied" one
// equals the prefix, and the rest of a "lower" one is below it.
spec fn tied_count(machine: Machine, state: Int, totals: LayerTotals, end: Int) -> Int {
  if end <= 0 { return 0 }
  rest = totals.lookup(machine.target(state, end - 1))
  tied_count(machine, state, totals, end - 1) + if rest.has_prefix { 1 } else { 0 }
}

spec fn lower_count(machine: Machine, state: Int, totals: LayerTotals, end: Int) -> Int {
  if end <= 0 { return 0 }
  rest = totals.lookup(machine.target(state, end - 1))
  lower_count(machine, state, totals, end - 1) + rest.count.value()
}

spec fn tied_sum(machine: Machine, state: Int, totals: LayerTotals, end: Int, prefix: Int) -> Int {
  if end <= 0 { return 0 }
  rest = totals.lookup(machine.target(state, end - 1))
  tied_sum(machine, state, totals, end - 1, prefix)
    + if rest.has_prefix { end - 1 + machine.radix * prefix } else { 0 }
}

spec fn lower_sum(machine: Machine, state: Int, totals: LayerTotals, end: Int) -> Int {
  if end <= 0 { return 0 }
  rest = totals.lookup(machine.target(state, end - 1))
  lower_sum(machine, state, totals, end - 1)
    + (end - 1) * rest.count.value()
    + machine.radix * rest.sum.value()
}

// The "lower" count and sum again, in terms of the machine alone.
pub spec fn plain_lower_count(machine: Machine, state: Int, prefix: Int, end: Int) -> Int {
  if end <= 0 { return 0 }
  plain_lower_count(machine, state, prefix, end - 1)
    + plain_count(machine, machine.target(state, end - 1), prefix)
}

spec fn plain_lower_sum(machine: Machine, state: Int, prefix: Int, end: Int) -> Int {
  if end <= 0 { return 0 }
  target = machine.target(state, end - 1)
  plain_lower_sum(machine, state, prefix, end - 1)
    + (end - 1) * plain_count(machine, target, prefix)
    + machine.radix * plain_sum(machine, target, prefix)
}

proof fn nothing_is_lower_than_zero(machine: Machine, state: Int, end: Int) {
  claim plain_lower_count(machine, state, 0, end) == 0
    and plain_lower_sum(machine, state, 0, end) == 0

  if end > 0 { nothing_is_lower_than_zero(machine, state, end - 1) }
}

// Raising the prefix by 1 takes in the numbers that were tied with it.
proof fn raising_prefix(machine: Machine, state: Int, prefix: Int, end: Int) {
  require 0 <= state < machine.accepts.size, 0 <= prefix, 0 <= end <= machine.radix

  spec first = machine.radix * prefix
  claim plain_lower_count(machine, state, prefix + 1, end)
      - plain_lower_count(machine, state, prefix, end)
    == plain_count(machine, state, first + end) - plain_count(machine, state, first)
  claim plain_lower_sum(machine, state, prefix + 1, end)
      - plain_lower_sum(machine, state, prefix, end)
    == plain_sum(machine, state, first + end) - plain_sum(machine, state, first)

  if end > 0 { raising_prefix(machine, state, prefix, end - 1) }
}

pub proof fn lower_is_below_multiple(machine: Machine, state: Int, prefix: Int) {
  require 0 <= state < machine.accepts.size, 0 <= prefix
  claim plain_lower_count(machine, state, prefix, machine.radix)
    == plain_count(machine, state, machine.radix * prefix)
  claim plain_lower_sum(machine, state, prefix, machine.radix)
    == plain_sum(machine, state, machine.radix * prefix)

  if prefix == 0 {
    nothing_is_lower_than_zero(machine, state, machine.radix)
  } else {
    lower_is_below_multiple(machine, state, prefix - 1)
    raising_prefix(machine, state, prefix - 1, machine.radix)
  }
}

proof fn row_totals(
  machine: Machine,
  state: Int,
  totals: LayerTotals,
  prefix: Int,
  with_sum: Bool,
  end: Int,
) {
  require 0 <= state < machine.accepts.size, 0 <= prefix, 0 <= end <= machine.radix
  require row_is_right(machine, state, totals, prefix, with_sum)

  spec first = machine.radix * prefix
  claim tied_count(machine, state, totals, end)
    == plain_count(machine, state, first + end) - plain_count(machine, state, first)
  claim tied_sum(machine, state, totals, end, prefix)
    == plain_sum(machine, state, first + end) - plain_sum(machine, state, first)
  claim lower_count(machine, state, totals, end) == plain_lower_count(machine, state, prefix, end)
  claim if with_sum {
    lower_sum(machine, state, totals, end) == plain_lower_sum(machine, state, prefix, end)
  }

  if end > 0 {
    row_totals(machine, state, totals, prefix, with_sum, end - 1)
  }
}

// What `recount` and `resum` work out is right for the longer prefix.
proof fn totals_follow(
  longer: Totals,
  machine: Machine,
  state: Int,
  digit: Int,
  totals: LayerTotals,
  prefix: Int,
  with_sum: Bool,
) {
  require 0 <= state < machine.accepts.size, 0 <= prefix, 0 <= digit < machine.radix
  require row_is_right(machine, state, totals, prefix, with_sum)
  require longer.has_prefix == totals.lookup(machine.target(state, digit)).has_prefix
  require longer.count.value()
    == tied_count(machine, state, totals, digit)
      + lower_count(machine, state, totals, machine.radix)
  require not with_sum
    or longer.sum.value()
      == tied_sum(machine, state, totals, digit, prefix)
        + lower_sum(machine, state, totals, machine.radix)
  claim longer.is_right(machine, state, digit + machine.radix * prefix, with_sum)

  row_totals(machine, state, totals, prefix, with_sum, digit)
  row_totals(machine, state, totals, prefix, with_sum, machine.radix)
  lower_is_below_multiple(machine, state, prefix)
}

pub proof fn count_grows(machine: Machine, state: Int, low: Int, high: Int) {
  require low <= high
  claim 0 <= plain_count(machine, state, low) <= plain_count(machine, state, high)
}

// A range's totals are the differences between those below its two ends.
pub proof fn totals_in_range(machine: Machine, start: Int, end: Int) {
  claim range_list(start, end).count(number => machine.holds(0, number))
    == plain_count(machine, 0, max(start, end)) - plain_count(machine, 0, start)
  claim range_list(start, end).sum(number => if machine.holds(0, number) { number } else { 0 })
    == plain_sum(machine, 0, max(start, end)) - plain_sum(machine, 0, start)
  decreases end - start

  if start < end { totals_in_range(machine, start, end - 1) }
}
