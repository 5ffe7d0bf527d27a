// Counts the members below a bound, with one pass over the machine for each of the bound's digits.
//
// Each state stands for a set. A pass knows how many members each of those has below a *prefix* of
// the bound, which is its highest few digits, and works that out for a prefix with one more digit.

import big { Nat }
import ./counter { Counter }
import ./digits { digits_of }
import ./machine { Machine, State }

// What's known of one state's set: whether it has the prefix, and its members below that.
type Tally { has_prefix: Bool, count: Counter = Counter.zero() }

pub fn count_below(machine: Machine, bound: Nat) -> Nat {
  digits = digits_of(bound, machine.radix)
  layers = layers_of(machine, digits.size)

  // The prefix starts as 0, which has nothing below it.
  var tallies = machine.accepts.map(has_zero => Tally { has_prefix: has_zero })
  var spare = copy tallies
  for position, digit in reverse digits {
    for state in layers[position] { spare[state].recount(machine, state, digit, tallies) }
    swap(edit tallies, edit spare)
  }

  tallies[0].count.to_nat()
}

// A number is below the longer prefix if the rest of it is below the shorter one, or if the rest
// equals that and its lowest digit is below `last_digit`.
fn Tally.recount(edit self, machine: Machine, state: State, last_digit: Int, shorter: [Tally]) {
  var ties = 0
  for digit in 0..last_digit { ties += Int(shorter[machine.next(state, digit)].has_prefix) }

  @has_prefix = shorter[machine.next(state, last_digit)].has_prefix
  @count.reset(ties)
  for digit in 0..machine.radix { @count.add(shorter[machine.next(state, digit)].count) }
}

// Returns the states that the machine can be in after 0 digits, after 1, and so on. A pass skips
// the others, which are nearly all of them in a set that has a long bound or shift.
fn layers_of(machine: Machine, count: Size) -> List<List<State>> {
  var layers = List<List<State>>(), layer: List<State> = [0]
  var last_seen = List.filled(machine.size(), -1)
  for depth in 0..count {
    var next = List<State>()
    for state in layer {
      for digit in 0..machine.radix {
        target = machine.next(state, digit)
        if last_seen[target] != depth { next.push(target) }
        last_seen[target] = depth
      }
    }

    layers.push(replace(edit layer, next))
  }

  layers
}
