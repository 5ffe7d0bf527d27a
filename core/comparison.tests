import ./digits { number_of }
import ./machine { explore }
import ./minimize { minimized }
import ../tests/machines { SmallRadix, is_member, random_machine }

// Agrees with `left` on numbers of up to `length` digits, and with `right` on the rest.
fn spliced(left: Machine, right: Machine, length: Int) -> Machine {
  found = explore(left.radix, 10_000, (State(0), State(0), 0, false), (key, digit) => {
    is_long = key.3 or (key.2 == length and digit > 0)
    (left.next(key.0, digit), right.next(key.1, digit), min(key.2 + 1, length), is_long)
  })

  accepts = found.keys.map(key => if key.3 { right.accepts[key.1] } else { left.accepts[key.0] })
  Machine { radix: left.radix, targets: found.targets, accepts }
}

test "the first difference is the one that a search from 0 finds" (radix: SmallRadix, seed: u64) {
  left = random_machine(radix, 8, seed)
  for length in 0..5 {
    right = spliced(left, random_machine(radix, 3, ~seed), length)
    found = first_difference(left, right)
    expect (found is none) == (minimized(left).machine == minimized(right).machine)

    digits = found else continue
    var number = 0
    while is_member(left, number) == is_member(right, number) { number += 1 }
    expect number_of(digits, radix).to_u64() == u64(number)
  }
}

test "a machine doesn't differ from its minimal form" (radix: SmallRadix, seed: u64) {
  machine = random_machine(radix, 30, seed)
  expect first_difference(machine, minimized(machine).machine) is none
}
