// Random machines, and slow ways to judge them, for the tests of the modules in core/.

import random
import ../core/digits { Digit, Radix }
import ../core/machine { Machine, explore }

pub type SmallRadix = Int where 2 <= it <= 5

// Returns a machine with at most twice `size` states, which usually isn't minimal.
pub fn random_machine(radix: Radix, size: Int, seed: u64) -> Machine {
  var rng = random.new(seed)
  table = List.filled_by(size * radix, _ => rng.below(size))
  verdicts = List.filled_by(size, _ => rng.below(3) == 0)

  // A zero keeps the verdict, and any other digit takes that of the row that it leads to.
  found = explore(radix, 2 * size, (0, verdicts[0]), ((row, verdict), digit) => {
    target = table[row * radix + digit]
    (target, if digit == 0 { verdict } else { verdicts[target] })
  }) catch _ {
    panic("each row has only two verdicts")
  }

  Machine { radix, targets: found.targets, accepts: found.keys.map(key => key.1) }
}

pub fn is_member(machine: Machine, number: Int) -> Bool {
  var digits = List<Digit>(), rest = number
  while rest > 0 {
    digits.push(Digit(rest % machine.radix))
    rest /= machine.radix
  }

  number >= 0 and machine.accepts_digits(digits)
}

// Counts the different sets that the states stand for, by Moore's algorithm.
pub fn distinct_state_count(machine: Machine) -> Int {
  var classes = machine.accepts.map(is_accepted => Int(is_accepted)), count = 0
  loop {
    var seen = Map<List<Int>, ()>()
    classes = List.filled_by(machine.size(), state => {
      row = List.filled_by(machine.radix, digit => classes[machine.next(state, digit)])
      seen.position_or_insert(row + [classes[state]], ())
    })

    if seen.size == count { return count }
    count = seen.size
  }
}
