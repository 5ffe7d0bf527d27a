// A machine that reads a number's digits, starting with the lowest, and then accepts or rejects it.
//
// Each state stands for a set of its own: the values that the unread digits may have. Reading from
// the low end keeps shifts and check digits small, since a digit's position is known as it's read.

import ./digits { Digit, Radix }

pub type State = u32
pub type StateLimit = Int where 1 <= it <= 0xffff_ffff

// An operation needed a machine with more states than `limit`.
pub data TooManyStates { limit: Int }

TooManyStates is Shown {
  fn text(self) -> Text {
    "the set needs more states than max_states, which is {@limit}"
  }
}

// The start is state 0. `targets` has a row for each state, with an entry for each digit.
pub data Machine { radix: Radix, targets: List<State>, accepts: List<Bool> }
  where 1 <= accepts.size <= 0xffff_ffff and targets.size == accepts.size * radix,
    every target in targets { target < accepts.size },
    // A leading zero doesn't change a number, so it can't change the verdict.
    every state in 0..accepts.size { accepts[targets[state * radix]] == accepts[state] }

pub fn Machine.size(self) -> Size { @accepts.size }

pub fn Machine.next(self, state: Int, digit: Int) -> State { @targets[state * @radix + digit] }

// Returns true if the number with these digits is a member.
pub fn Machine.accepts_digits(self, digits: [Digit]) -> Bool {
  var state: State = 0
  for digit in digits { state = @next(state, digit) }
  @accepts[state]
}

// The states that `explore` found, and their rows. Each state's key says what it remembers.
pub data Explored<K: Key> { keys: List<K>, targets: List<State> }

// Makes a state for each key that can be reached from `start`, and numbers them breadth first.
// Every machine begins here, so this is the one place that enforces the state limit.
pub fn explore<K: Key + Copy + Owned>(
  radix: Radix,
  limit: StateLimit,
  start: K,
  step: fn(K, Int) -> K,
) -> Explored<K> fails TooManyStates {
  var keys: List<K> = [start], states = Map<K, State>(), targets = List<State>(), done = 0
  states[start] = 0
  while done < keys.size {
    for digit in 0..radix {
      key = step(keys[done], digit)
      if states.get(key) is some(known) {
        targets.push(known)
        continue
      }

      if keys.size == limit { fail TooManyStates { limit } }
      states[key] = State(keys.size)
      targets.push(State(keys.size))
      keys.push(key)
    }

    done += 1
  }

  Explored { keys, targets }
}
