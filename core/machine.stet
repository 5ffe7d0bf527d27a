// A machine that reads a number's digits, starting with the lowest, and then accepts or rejects it.
//
// Each state stands for a set of its own: the values that the unread digits may have. Reading from
// the low end keeps shifts and check digits small, since a digit's position is known as it's read.

part proofs/machine

import big { power }
import ./digits { Digit, Radix, are_digits, spelled }

pub type State = u32
pub type StateLimit = Int where 1 <= it <= 0xffff_ffff

// An operation needed a machine with more states than `limit`.
pub data TooManyStates { limit: Int }

TooManyStates is Shown {
  fn text(self) -> Text {
    "the set needs more states than max_states, which is {@limit}"
  }
}

// The start is state 0. `targets` has a row for each state, with an entry for each digit.
pub data Machine { radix: Radix, targets: List<State>, accepts: List<Bool> }
  where 1 <= accepts.size <= 0xffff_ffff and targets.size == accepts.size * radix,
    every target in targets { target < accepts.size },
    // A leading zero doesn't change a number, so it can't change the verdict.
    every state in 0..accepts.size { accepts[targets[state * radix]] == accepts[state] }

pub fn Machine.size(self) -> Size { @accepts.size }

pub fn Machine.next(self, state: Int, digit: Int) -> State { @targets[state * @radix + digit] }

// Returns the state after a number's lowest `length` digits, leading zeros included.
pub fn Machine.after(self, state: State, number: Int, length: Int) -> State {
  claim if state < @accepts.size and number >= 0 { result == @state_after(state, number, length) }

  var reached = state, rest = number
  for done in 0..length {
    invariant if state < @accepts.size and number >= 0 {
      rest >= 0
        and @state_after(reached, rest, length - done) == @state_after(state, number, length)
    }

    reached = @next(reached, rest % @radix)
    rest /= @radix
  }

  reached
}

// A number of any size, for claims. An `every` over Int would only cover 64 bits.
pub spec data AnyNumber { value: Int }

// The entry of a table for a state and a digit.
pub spec fn entry(targets: [State], radix: Radix, state: Int, digit: Int) -> Int {
  targets.get(state * radix + digit) else 0
}

pub spec fn Machine.target(self, state: Int, digit: Int) -> Int {
  claim 0 <= result < @accepts.size

  entry(@targets, @radix, state, digit)
}

// What a machine means: whether a number is in the set that a state stands for.
pub spec fn Machine.holds(self, state: Int, number: Int) -> Bool {
  decreases number

  if number <= 0 { return number == 0 and (@accepts.get(state) else false) }
  @holds(@target(state, number % @radix), number / @radix)
}

// The state after a number's lowest `length` digits.
pub spec fn Machine.state_after(self, state: Int, number: Int, length: Int) -> Int {
  claim if 0 <= state < @accepts.size { 0 <= result < @accepts.size }
  decreases length

  if length <= 0 { return state }
  @state_after(@target(state, number % @radix), number / @radix, length - 1)
}

// Returns true if the number with these digits is a member.
pub fn Machine.accepts_digits(self, digits: [Digit]) -> Bool {
  claim if are_digits(digits, @radix) { result == @holds(0, spelled(digits, @radix)) }

  var state: State = 0
  for at, digit in digits {
    invariant if are_digits(digits, @radix) {
      @holds(state, spelled(digits[at..], @radix)) == @holds(0, spelled(digits, @radix))
    }

    state = @next(state, digit)
  }

  @accepts[state]
}

// A state first appears at this position of a table, which is in the row of an earlier state. No
// later state appears before it.
pub spec fn is_found_at(targets: [State], radix: Radix, state: Int, at: Int) -> Bool {
  0 <= at < targets.size
    and at < state * radix
    and targets[at] == state
    and every earlier in 0..at { targets[earlier] < state }
}

// Each state can be reached, and they're numbered in the order in which the table first names them.
pub spec fn is_in_order(targets: [State], radix: Radix, size: Int) -> Bool {
  opaque

  every state in 1..size {
    any at in 0..targets.size { is_found_at(targets, radix, state, at) }
  }
}

pub spec fn Machine.is_breadth_first(self) -> Bool { is_in_order(@targets, @radix, @accepts.size) }

// A list of any size, for claims.
pub spec data AnyList<T> { items: List<T> }

// The states that `explore` found, and their rows. Each state's key says what it remembers.
pub data Explored<K: Key> { keys: List<K>, targets: List<State> }

// Makes a state for each key that can be reached from `start`, and numbers them breadth first.
// It's refused as soon as it finds more keys than the limit, even if they'd never end.
pub fn explore<K: Key + Copy + Owned>(
  radix: Radix,
  limit: StateLimit,
  start: K,
  step: fn(K, Int) -> K,
) -> Explored<K> fails TooManyStates {
  claim if fails TooManyStates(refusal) { refusal.limit == limit }
  claim if succeeds {
    1 <= result.keys.size <= limit and identical(result.keys[0], start)
  }

  claim if succeeds {
    every state in 0..result.keys.size {
      every digit in 0..radix {
        result.keys.get(entry(result.targets, radix, state, digit)) is some(key)
          and key == step(result.keys[state], digit)
      }
    }
  }

  // It's never refused if some list within the limit has the start, and all that its keys lead to.
  claim every closed: AnyList<K> {
    if closed.items.size <= limit and closed.items.has(start) and every key in closed.items {
      every digit in 0..radix { step(key, digit) returns next and closed.items.has(next) }
    } {
      succeeds
    }
  }

  claim if succeeds { is_in_order(result.targets, radix, result.keys.size) }

  var keys: List<K> = [start], states = Map<K, State>(), targets = List<State>(), done = 0
  states[start] = 0
  while done < keys.size {
    invariant 1 <= keys.size <= limit and identical(keys[0], start)
    invariant 0 <= done <= keys.size and targets.size == done * radix
    invariant is_in_order(targets, radix, keys.size)
    invariant every key, state in states { state < keys.size and keys[state] == key }
    invariant every state, key in keys { states.get(key) is some(known) and known == state }
    invariant every at, target in targets {
      at / radix < keys.size
        and target < keys.size
        and keys[target] == step(keys[at / radix], at % radix)
    }

    invariant every closed: AnyList<K> {
      if closed.items.has(start) and every key in closed.items {
        every each in 0..radix { step(key, each) returns next and closed.items.has(next) }
      } {
        closed.has_all(keys)
      }
    }

    for digit in 0..radix {
      invariant 1 <= keys.size <= limit and identical(keys[0], start)
      invariant 0 <= done < keys.size and targets.size == done * radix + digit
      invariant is_in_order(targets, radix, keys.size)
      invariant every key, state in states { state < keys.size and keys[state] == key }
      invariant every state, key in keys { states.get(key) is some(known) and known == state }
      invariant every at, target in targets {
        at / radix < keys.size
          and target < keys.size
          and keys[target] == step(keys[at / radix], at % radix)
      }

      invariant every closed: AnyList<K> {
        if closed.items.has(start) and every key in closed.items {
          every each in 0..radix { step(key, each) returns next and closed.items.has(next) }
        } {
          closed.has_all(keys)
        }
      }

      proof big.division_is_unique(targets.size, radix, done, digit)
      key = step(keys[done], digit)
      prove every closed: AnyList<K> {
        if closed.has_all(keys) and every known in closed.items {
          every each in 0..radix { step(known, each) returns next and closed.items.has(next) }
        } {
          closed.items.has(key)
        }
      }

      if states.get(key) is some(known) {
        proof stays_in_order(targets, radix, keys.size, known)
        targets.push(known)
        continue
      }

      proof distinct_keys_fill(keys + [key])
      if keys.size == limit { fail TooManyStates { limit } }
      proof stays_in_order(targets, radix, keys.size, State(keys.size))
      states[key] = State(keys.size)
      targets.push(State(keys.size))
      keys.push(key)
    }

    done += 1
  }

  Explored { keys, targets }
}
