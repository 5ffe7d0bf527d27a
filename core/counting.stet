// Counts and sums the members below a bound, with a pass over the machine for each of its digits.
//
// Each state stands for a set. A pass knows how many members each of those has below a *prefix* of
// the bound, which is its highest few digits, and works that out for a prefix with one more digit.

import big { Nat }
import ./counter { Counter }
import ./digits { Digit, Radix, digits_of }
import ./machine { Machine, State }

// What's known of one state's set: whether it has the prefix, and its members below that.
type Tally { has_prefix: Bool, count: Counter = Counter.zero(), sum: Counter = Counter.zero() }

pub fn count_below(machine: Machine, bound: Nat) -> Nat {
  tally_below(machine, bound, with_sum: false).count.to_nat()
}

pub fn sum_below(machine: Machine, bound: Nat) -> Nat {
  tally_below(machine, bound, with_sum: true).sum.to_nat()
}

// A sum takes several times as long as a count, so it's left at 0 unless it's asked for.
fn tally_below(machine: Machine, bound: Nat, with_sum: Bool) -> Tally {
  digits = digits_of(bound, machine.radix)
  layers = layers_of(machine, digits.size)

  // The prefix starts as 0, which has nothing below it.
  var tallies = machine.accepts.map(has_zero => Tally { has_prefix: has_zero })
  var spare = copy tallies, prefix = Counter.zero()
  for position, digit in reverse digits {
    for state in layers[position] {
      spare[state].recount(machine, state, digit, tallies)
      if with_sum { spare[state].resum(machine, state, digit, tallies, prefix) }
    }

    swap(edit tallies, edit spare)
    if with_sum { prefix = with_digit(prefix, machine.radix, digit) }
  }

  tallies[0]
}

fn with_digit(prefix: Counter, radix: Radix, digit: Digit) -> Counter {
  var longer = Counter.zero()
  longer.reset(digit)
  longer.add(prefix, radix)
  longer
}

// A number is below the longer prefix if the rest of it is below the shorter one, or if the rest
// equals that and its lowest digit is below `last_digit`.
fn Tally.recount(edit self, machine: Machine, state: State, last_digit: Int, shorter: [Tally]) {
  var ties = 0
  for digit in 0..last_digit { ties += Int(shorter[machine.next(state, digit)].has_prefix) }

  @has_prefix = shorter[machine.next(state, last_digit)].has_prefix
  @count.reset(ties)
  for digit in 0..machine.radix { @count.add(shorter[machine.next(state, digit)].count) }
}

// Adds up the numbers that `recount` counts. Each is its lowest digit, plus radix times the rest.
fn Tally.resum(
  edit self,
  machine: Machine,
  state: State,
  last_digit: Int,
  shorter: [Tally],
  prefix: Counter,
) {
  var ties = 0, tied_digits = 0
  for digit in 0..last_digit {
    if not shorter[machine.next(state, digit)].has_prefix { continue }
    ties += 1
    tied_digits += digit
  }

  @sum.reset(tied_digits)
  @sum.add(prefix, ties * machine.radix)
  for digit in 0..machine.radix {
    rest = shorter[machine.next(state, digit)]
    @sum.add(rest.count, digit)
    @sum.add(rest.sum, machine.radix)
  }
}

// Returns the states that the machine can be in after 0 digits, after 1, and so on. A pass skips
// the others, which are nearly all of them in a set that has a long bound or shift.
fn layers_of(machine: Machine, count: Size) -> List<List<State>> {
  var layers = List<List<State>>(), layer: List<State> = [0]
  var last_seen = List.filled(machine.size(), -1)
  for depth in 0..count {
    var next = List<State>()
    for state in layer {
      for digit in 0..machine.radix {
        target = machine.next(state, digit)
        if last_seen[target] != depth { next.push(target) }
        last_seen[target] = depth
      }
    }

    layers.push(replace(edit layer, next))
  }

  layers
}
