// Counts the mistakes that can be made in a set's codes, and those that the set misses.
//
// A code and its typo are read side by side, from the lowest digit. Those that have reached the
// same two states have the same future, so they're tallied together and never visited one by one.

import big { Nat }
import ./algebra
import ./counter { Counter }
import ./digits { Width, place }
import ./machine { Machine, State, StateLimit, TooManyStates }
import ./shortest { Shortest }
import ./slips { Slip }

// A valid code, and what one slip makes of it.
pub data Mistake { code: Nat, typed: Nat }

// A mistake is missed if what's typed is valid too. The first miss has the smallest code, and for
// that code, the smallest `typed`.
pub data Audit { mistakes: Nat, missed: Nat, first_miss: Mistake? }

pub fn audit(machine: Machine, kind: Slip, width: Width, limit: StateLimit) -> Audit
    fails TooManyStates {
  strict = Reader { machine, shortest: Shortest.of(machine, width) }
  missed = Search { code: strict, typed: strict, width, limit }.tally(kind)

  // A set that took any typo would miss every mistake.
  everything = algebra.constant(machine.radix, true)
  lenient = Reader { machine: everything, shortest: Shortest.of(everything, width) }
  all = Search { code: strict, typed: lenient, width, limit }.tally(kind)
  Audit { mistakes: all.count.to_nat(), missed: missed.count.to_nat(), first_miss: missed.first }
}

type Reader { machine: Machine, shortest: Shortest }

// A search for the mistakes whose code and typo are each accepted by their own reader. A layer may
// have at most `limit` pairs of states.
type Search { code: Reader, typed: Reader, width: Width, limit: StateLimit }

// How many mistakes there are of some sort, and the first of them.
type Tally { count: Counter = Counter.zero(), first: Mistake? = none }

// The lowest digits of some codes and their typos, tallied by the states that they lead to.
// `length` is how many digits those are.
type Layer { length: Size, tallies: Map<(State, State), Tally> = Map() }

fn Search.tally(self, kind: Slip) -> Tally {
  var clean = Layer { length: 0 }, slipped = Layer { length: kind.span - 1 }
  clean.tallies[(0, 0)] = Tally.of_no_digits()
  for position in 0..@width - kind.span + 1 {
    if position > 0 { clean = @advanced(clean) }
    slipped = @advanced(slipped)
    @add_slips(edit slipped, clean, kind)
  }

  var total = Tally {}
  for (code, typed), found in slipped.tallies {
    if @code.machine.accepts[code] and @typed.machine.accepts[typed] {
      total.add(found, Nat.zero(), Nat.zero())
    }
  }

  total
}

// Reads one more digit, which is typed correctly.
fn Search.advanced(self, layer: Layer) -> Layer {
  var next = Layer { length: layer.length + 1 }
  for digit in 0..@code.machine.radix { @extend(edit next, layer, digit, digit) }

  next
}

// Adds each slip that can come right after the clean digits.
fn Search.add_slips(self, edit slipped: Layer, clean: Layer, kind: Slip) {
  radix = @code.machine.radix
  if clean.tallies.size > @limit / kind.ways_to_begin(radix) {
    fail TooManyStates { limit: @limit }
  }

  for window in 0..radix.pow(kind.span) {
    for typed in kind.retyped(radix, window) { @extend(edit slipped, clean, window, typed) }
  }
}

// Adds all of a shorter layer to a longer one. The digits that it lacks are those of `code` for
// each code, and those of `typed` for each typo.
fn Search.extend(self, edit longer: Layer, shorter: Layer, code: Int, typed: Int) {
  (span, unread) = (longer.length - shorter.length, @width - longer.length)
  unit = place(@code.machine.radix, shorter.length)
  code_worth = unit.mul(Nat.from_u64(u64(code)))
  typed_worth = unit.mul(Nat.from_u64(u64(typed)))
  for pair, found in shorter.tallies {
    code_state = @code.machine.after(pair.0, code, span)
    if not @code.shortest.fits(code_state, unread) { continue }
    typed_state = @typed.machine.after(pair.1, typed, span)
    if not @typed.shortest.fits(typed_state, unread) { continue }

    longer.tallies.get_or_insert((code_state, typed_state), Tally {})
      .add(found, code_worth, typed_worth)
    if longer.tallies.size > @limit { fail TooManyStates { limit: @limit } }
  }
}

fn Tally.of_no_digits() -> Tally {
  var count = Counter.zero()
  count.reset(1)
  Tally { count, first: Mistake { code: Nat.zero(), typed: Nat.zero() } }
}

// Adds the other's mistakes, with these amounts added to their codes and their typos.
fn Tally.add(edit self, other: Tally, code: Nat, typed: Nat) {
  @count.add(other.count)
  lower = other.first else return
  mistake = Mistake { code: lower.code.add(code), typed: lower.typed.add(typed) }
  if @first is some(first) and not mistake.is_before(first) { return }
  @first = mistake
}

fn Mistake.is_before(self, other: Mistake) -> Bool {
  order = @code.compare(other.code)
  order < 0 or (order == 0 and @typed.compare(other.typed) < 0)
}
