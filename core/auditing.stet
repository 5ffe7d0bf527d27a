// Counts the mistakes that can be made in a set's codes, and those that the set misses.
//
// A code and its typo are read side by side, from the lowest digit. Those that have reached the
// same two states have the same future, so they're tallied together and never visited one by one.

import big { Nat }
import ./algebra
import ./counter { Counter }
import ./digits { Width, place }
import ./machine { Machine, State, StateLimit, TooManyStates }
import ./slips { Slip }

// A valid code, and what one slip makes of it.
pub data Mistake { code: Nat, typed: Nat }

// A mistake is missed if what's typed is valid too. The first miss has the smallest code, and for
// that code, the smallest `typed`.
pub data Audit { mistakes: Nat, missed: Nat, first_miss: Mistake? }

pub fn audit(machine: Machine, kind: Slip, width: Width, limit: StateLimit) -> Audit
    fails TooManyStates {
  // A set that took any typo would miss every mistake.
  lenient = algebra.constant(machine.radix, true)
  missed = tally(Readers { code: machine, typed: machine, limit }, kind, width)
  all = tally(Readers { code: machine, typed: lenient, limit }, kind, width)
  Audit { mistakes: all.count.to_nat(), missed: missed.count.to_nat(), first_miss: missed.first }
}

// The machines that judge a code and its typo, and the most pairs of their states in one layer.
type Readers { code: read Machine, typed: read Machine, limit: StateLimit }

// How many mistakes there are of some sort, and the first of them.
type Tally { count: Counter = Counter.zero(), first: Mistake? = none }

// The lowest digits of some codes and their typos, tallied by the states that they lead to.
// `length` is how many digits those are.
type Layer { length: Size, tallies: Map<(State, State), Tally> = Map() }

// Tallies the mistakes in which both readers accept what they're given.
fn tally(readers: Readers, kind: Slip, width: Width) -> Tally {
  var clean = Layer { length: 0 }, slipped = Layer { length: kind.span - 1 }
  clean.tallies[(0, 0)] = Tally.of_no_digits()
  for position in 0..width - kind.span + 1 {
    if position > 0 { clean = clean.advanced(readers) }
    slipped = slipped.advanced(readers)
    slipped.add_slips(readers, clean, kind)
  }

  var total = Tally {}
  for (code, typed), found in slipped.tallies {
    if readers.code.accepts[code] and readers.typed.accepts[typed] {
      total.add(found, Nat.zero(), Nat.zero())
    }
  }

  total
}

// Reads one more digit, which is typed correctly.
fn Layer.advanced(self, readers: Readers) -> Layer {
  var next = Layer { length: @length + 1 }
  for digit in 0..readers.code.radix { next.add(readers, self, 1, digit, digit) }

  next
}

// Adds each slip that can come right after the clean digits.
fn Layer.add_slips(edit self, readers: Readers, clean: Layer, kind: Slip) {
  radix = readers.code.radix
  if clean.tallies.size > readers.limit / kind.ways_to_begin(radix) {
    fail TooManyStates { limit: readers.limit }
  }

  for window in 0..radix.pow(kind.span) {
    for typed in kind.retyped(radix, window) { @add(readers, clean, kind.span, window, typed) }
  }
}

// Adds all of a shorter layer, with `span` more digits on each code and on each typo.
fn Layer.add(edit self, readers: Readers, shorter: Layer, span: Int, code: Int, typed: Int) {
  unit = place(readers.code.radix, shorter.length)
  (code_worth, typed_worth) =
    (unit.mul(Nat.from_u64(u64(code))), unit.mul(Nat.from_u64(u64(typed))))
  for (code_state, typed_state), found in shorter.tallies {
    pair =
      (readers.code.after(code_state, code, span), readers.typed.after(typed_state, typed, span))
    @tallies.get_or_insert(pair, Tally {}).add(found, code_worth, typed_worth)
    if @tallies.size > readers.limit { fail TooManyStates { limit: readers.limit } }
  }
}

fn Tally.of_no_digits() -> Tally {
  var count = Counter.zero()
  count.reset(1)
  Tally { count, first: Mistake { code: Nat.zero(), typed: Nat.zero() } }
}

// Adds the other's mistakes, with these amounts added to their codes and their typos.
fn Tally.add(edit self, other: Tally, code: Nat, typed: Nat) {
  @count.add(other.count)
  lower = other.first else return
  mistake = Mistake { code: lower.code.add(code), typed: lower.typed.add(typed) }
  if @first is some(first) and not mistake.is_before(first) { return }
  @first = mistake
}

fn Mistake.is_before(self, other: Mistake) -> Bool {
  order = @code.compare(other.code)
  order < 0 or (order == 0 and @typed.compare(other.typed) < 0)
}
