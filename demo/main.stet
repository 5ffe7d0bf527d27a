// Designs a scheme for account numbers, and asks how many there are and which come first.

import big { Nat }
import digitsets { Base, TooManyStates }

fn main() {
  decimal = Base(10)
  ids = decimal.no_repeated_neighbors()
    .intersection(decimal.digit_sum(40))
    .intersection(decimal.remainder(97, 1))

  Console.print("The scheme is a machine with {ids.state_count()} states.")
  Console.print("It has {ids.count(0, 1_000_000_000_000)} numbers of up to 12 digits,")
  Console.print("which add up to {ids.sum(0, 1_000_000_000_000)}.")
  Console.print("It has {ids.count(0, Nat.from_u64(10).pow(30))} of up to 30 digits.")
  if ids.member_at(999_999) is some(id) { Console.print("The millionth is {id}.") }

  // Would the old rule, which didn't mind repeated digits, have issued the same numbers?
  old_ids = decimal.digit_sum(40).intersection(decimal.remainder(97, 1))
  if ids.first_difference(old_ids) is some(id) {
    Console.print("The old rule first differs at {id}.")
  }

  // Could adding 97 to one valid number give another?
  clashes = ids.intersection(ids.shift(-97))
  Console.print(if clashes.is_empty() { "No two are 97 apart." } else { "Some are 97 apart." })

  _ = Base(10, max_states: 1000).remainder(9973, 1) catch TooManyStates(refusal) {
    Console.print("A remainder by 9973 is refused: {refusal}.")
  }
}
