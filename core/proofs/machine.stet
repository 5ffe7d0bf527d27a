// Lemmas about reading digits, and about the order and number of the states that `explore` finds.

part of machine

pub spec fn Machine.states(self) -> List<State> {
  claim result.size == @accepts.size and every at, state in result { state == at }

  range_list(0, @accepts.size).map(state => State(state))
}

// Reading a digit works the same way if it's a leading zero.
pub proof fn reads_digit(machine: Machine, state: Int, digit: Int, rest: Int) {
  require 0 <= state < machine.accepts.size, 0 <= digit < machine.radix
  claim machine.holds(state, digit + machine.radix * rest)
    == machine.holds(machine.target(state, digit), rest)
}

// So does reading several digits at once.
pub proof fn reads_digits(machine: Machine, state: Int, low: Int, length: Int, rest: Int) {
  require 0 <= state < machine.accepts.size, 0 <= low < power(machine.radix, length), rest >= 0
  claim machine.holds(state, low + power(machine.radix, length) * rest)
    == machine.holds(machine.state_after(state, low, length), rest)
  decreases length

  if length > 0 {
    (digit, higher) = (low % machine.radix, low / machine.radix)
    reads_digit(machine, state, digit, higher + power(machine.radix, length - 1) * rest)
    reads_digits(machine, machine.target(state, digit), higher, length - 1, rest)
  }
}

pub spec fn Machine.found_at(self, state: Int) -> Int {
  opaque

  claim if @is_breadth_first() and 1 <= state < @accepts.size {
    is_found_at(@targets, @radix, state, result)
  }

  @targets.find_where(target => target == state) else 0
}

// A table stays in that order if its next entry is a known state, or the next new one.
proof fn stays_in_order(targets: [State], radix: Radix, size: Int, next: State) {
  require is_in_order(targets, radix, size), targets.size < size * radix, next <= size
  require every target in targets { target < size }
  claim is_in_order(targets + [next], radix, max(size, next + 1))
}

spec fn AnyList.has_all<T: Key + Copy + Owned>(self, others: [T]) -> Bool {
  every other in others { @items.has(other) }
}

// Each item of one list, with each item of the other.
pub spec fn all_pairs<A: Exact, B: Exact>(firsts: [A], seconds: [B]) -> List<(A, B)> {
  claim result.size == firsts.size * seconds.size
  claim every pair in result { firsts.has(pair.0) and seconds.has(pair.1) }
  claim every first in firsts {
    every second in seconds { result.has((first, second)) }
  }

  last = firsts.last() else return []
  all_pairs(firsts[..firsts.size - 1], seconds) + seconds.map(second => (last, second))
}

proof fn distinct_keys_fill<K: Key + Copy + Owned>(keys: [K]) {
  require keys.all_distinct(key => key)
  claim every closed: AnyList<K> {
    if closed.has_all(keys) { keys.size <= closed.items.size }
  } by {
    if closed.has_all(keys) { pigeonhole(keys, key => key, closed.items) }
  }
}
