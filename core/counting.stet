// Counts and sums the members below a bound, with a pass over the machine for each of its digits.
//
// Each state stands for a set. A pass knows how many members each of those has below a *prefix* of
// the bound, which is its highest few digits, and works that out for a prefix with one more digit.

part proofs/counting

import big { Nat }
import ./counter { Counter }
import ./digits { Digit, Radix, digits_of, spelled }
import ./machine { Machine, State, reads_digit }

// How many members of a state's set are below a bound, found by visiting each number.
pub spec fn plain_count(machine: Machine, state: Int, bound: Int) -> Int {
  if bound <= 0 { return 0 }
  plain_count(machine, state, bound - 1) + if machine.holds(state, bound - 1) { 1 } else { 0 }
}

// Their sum, found in the same way.
pub spec fn plain_sum(machine: Machine, state: Int, bound: Int) -> Int {
  if bound <= 0 { return 0 }
  plain_sum(machine, state, bound - 1) + if machine.holds(state, bound - 1) { bound - 1 } else { 0 }
}

// What's known of one state's set: whether it has the prefix, and its members below that.
type Totals { has_prefix: Bool, count: Counter = Counter.zero(), sum: Counter = Counter.zero() }

// The totals of one layer's states, in its order, and where to find each state's. A total can be
// as long as the bound, so they mustn't be kept for every state of the machine.
type LayerTotals { items: List<Totals>, slots: List<u32> }

fn LayerTotals.of(self, state: State) -> read Totals { @items[@slots[state]] }

// Notes that the items are those of this layer. The slots of other states then mean nothing.
fn LayerTotals.assign_to(edit self, layer: [State]) {
  claim @items == old @items
  claim every state in layer {
    state < @slots.size and @slots[state] < layer.size and layer[@slots[state]] == state
  }

  for at, state in layer { @slots[state] = u32(at) }
}

pub fn count_below(machine: Machine, bound: Nat) -> Nat {
  claim result.value() == plain_count(machine, 0, bound.value())

  totals_below(machine, bound, with_sum: false).count.to_nat()
}

pub fn sum_below(machine: Machine, bound: Nat) -> Nat {
  claim result.value() == plain_sum(machine, 0, bound.value())

  totals_below(machine, bound, with_sum: true).sum.to_nat()
}

// A sum takes several times as long as a count, so it's left at 0 unless it's asked for.
fn totals_below(machine: Machine, bound: Nat, with_sum: Bool) -> Totals {
  claim result.is_right(machine, 0, bound.value(), with_sum)

  digits = digits_of(bound, machine.radix)
  layers = layers_of(machine, digits.size)

  // The prefix starts as 0, which has nothing below it.
  deepest = layers[digits.size]
  var totals = LayerTotals {
    items: deepest.map(state => Totals { has_prefix: machine.accepts[state] }),
    slots: List<u32>.filled(machine.size(), 0),
  }

  totals.assign_to(deepest)
  var spare = List<Totals>(), prefix = Counter.zero()
  for position, digit in reverse digits {
    invariant if with_sum { prefix.value() == spelled(digits[position..], machine.radix) }
    invariant every state in layers[position] {
      totals.is_right(machine, state, spelled(digits[position..], machine.radix), with_sum)
    }

    spec shorter = spelled(digits[position + 1..], machine.radix)
    spec longer = spelled(digits[position..], machine.radix)

    // The longer prefix is the shorter one with this digit on its end.
    prove longer == digit + machine.radix * shorter

    layer = layers[position]
    spare.truncate(layer.size)
    spare.grow_to(layer.size, Totals { has_prefix: false })
    for at, state in layer {
      invariant spare.size == layer.size
        and every done in 0..at { spare[done].is_right(machine, layer[done], longer, with_sum) }

      spare[at].recount(machine, state, digit, totals)
      if with_sum { spare[at].resum(machine, state, digit, totals, prefix) }
      proof totals_follow(spare[at], machine, state, digit, totals, shorter, with_sum)
    }

    swap(edit totals.items, edit spare)
    totals.assign_to(layer)
    if with_sum { prefix = with_digit(prefix, machine.radix, digit) }
  }

  totals.of(0)
}

fn with_digit(prefix: Counter, radix: Radix, digit: Digit) -> Counter {
  claim result.value() == digit + radix * prefix.value()

  var longer = Counter.zero()
  longer.reset(digit)
  longer.add(prefix, radix)
  longer
}

// A number is below the longer prefix if the rest of it is below the shorter one, or if the rest
// equals that and its lowest digit is below `last_digit`.
fn Totals.recount(
  edit self,
  machine: Machine,
  state: State,
  last_digit: Digit,
  shorter: LayerTotals,
) {
  claim @has_prefix == shorter.lookup(machine.target(state, last_digit)).has_prefix
  claim @count.value()
    == tied_count(machine, state, shorter, last_digit)
      + lower_count(machine, state, shorter, machine.radix)

  var ties = 0
  for digit in 0..Int(last_digit) {
    ties += Int(shorter.of(machine.next(state, digit)).has_prefix)
  }

  @has_prefix = shorter.of(machine.next(state, last_digit)).has_prefix
  @count.reset(ties)
  for digit in 0..machine.radix {
    invariant @count.value() == ties + lower_count(machine, state, shorter, digit)

    @count.add(shorter.of(machine.next(state, digit)).count)
  }
}

// Adds up the numbers that `recount` counts. Each is its lowest digit, plus radix times the rest.
fn Totals.resum(
  edit self,
  machine: Machine,
  state: State,
  last_digit: Digit,
  shorter: LayerTotals,
  prefix: Counter,
) {
  claim @has_prefix == old @has_prefix and @count.value() == (old @count).value()
  claim @sum.value()
    == tied_sum(machine, state, shorter, last_digit, prefix.value())
      + lower_sum(machine, state, shorter, machine.radix)

  var ties = 0, tied_digits = 0
  for digit in 0..Int(last_digit) {
    invariant tied_digits + ties * machine.radix * prefix.value()
      == tied_sum(machine, state, shorter, digit, prefix.value())

    if not shorter.of(machine.next(state, digit)).has_prefix { continue }
    ties += 1
    tied_digits += digit
  }

  @sum.reset(tied_digits)
  @sum.add(prefix, ties * machine.radix)
  for digit in 0..machine.radix {
    invariant @sum.value()
      == tied_sum(machine, state, shorter, last_digit, prefix.value())
        + lower_sum(machine, state, shorter, digit)

    rest = shorter.of(machine.next(state, digit))
    @sum.add(rest.count, digit)
    @sum.add(rest.sum, machine.radix)
  }
}

// Returns the states that the machine can be in after 0 digits, after 1, and so on up to `length`.
// A pass skips the others, which are nearly all of them in a set that has a long bound or shift.
fn layers_of(machine: Machine, length: Size) -> List<List<State>> {
  claim result.size == length + 1 and result[0] == [0]
  claim every depth in 0..length { leads_into(machine, result[depth], result[depth + 1]) }
  claim every layer in result {
    every state in layer { state < machine.size() }
  }

  var layers: List<List<State>> = [[0]], is_seen = List.filled(machine.size(), false)
  for depth in 0..length {
    layers.push(next_layer(machine, layers[depth], edit is_seen))
  }

  layers
}

// `is_seen` is scratch space, which is all false before and after.
fn next_layer(machine: Machine, layer: [State], edit is_seen: [Bool]) -> List<State> {
  proved require every seen in is_seen { not seen }
  claim every seen in is_seen { not seen }
  claim leads_into(machine, layer, result) and every state in result { state < machine.size() }

  var next = List<State>()
  for state in layer {
    for digit in 0..machine.radix {
      invariant every target, seen in is_seen {
        if seen {
          any found in next { found == target }
        }
      }

      target = machine.next(state, digit)
      if not is_seen[target] { next.push(target) }
      is_seen[target] = true
    }
  }

  for state in next { is_seen[state] = false }

  next
}
