// Counts the mistakes that can be made in a set's codes, and those that the set misses.
//
// A code and its typo are read side by side, from the lowest digit. Those that have reached the
// same two states have the same future, so they're tallied together and never visited one by one.

part jumps, proofs/auditing, proofs/jumps

import big { Nat, power }
import ./algebra
import ./counter { Counter, Factor }
import ./digits { Width, lengths_add, place, powers_multiply }
import ./machine {
  AnyNumber, Machine, State, StateLimit, TooManyStates, all_pairs, reads_digit, reads_digits,
}
import ./shortest { Shortest }
import ./slips { Slip }

// A valid code, and what one slip makes of it.
pub data Mistake { code: Nat, typed: Nat }

// A mistake is missed if what's typed is valid too. The first miss has the smallest code, and for
// that code, the smallest `typed`.
pub data Audit { mistakes: Nat, missed: Nat, first_miss: Mistake? }

// Whether a slip can make one valid code of another, for claims.
pub spec fn is_miss(machine: Machine, kind: Slip, width: Int, code: Int, typed: Int) -> Bool {
  code < power(machine.radix, width)
    and machine.holds(0, code)
    and machine.holds(0, typed)
    and kind.typos(machine.radix, code, width).has(typed)
}

pub fn audit(machine: Machine, kind: Slip, width: Width, limit: StateLimit) -> Audit
    fails TooManyStates {
  spec size = machine.accepts.size
  spec codes = range_list(0, power(machine.radix, width))

  claim if size * max(size, kind.ways_to_begin(machine.radix)) <= limit { succeeds }
  claim if succeeds {
    result.mistakes.value() == codes.sum(code => if machine.holds(0, code) {
      kind.typos(machine.radix, code, width).size
    } else {
      0
    })
  }

  claim if succeeds {
    result.missed.value() == codes.sum(code => if machine.holds(0, code) {
      kind.typos(machine.radix, code, width).count(typed => machine.holds(0, typed))
    } else {
      0
    })
  }

  claim if succeeds and result.first_miss is some(first) {
    is_miss(machine, kind, width, first.code.value(), first.typed.value())
  }

  claim if succeeds {
    every code in 0..power(machine.radix, width) {
      every typed in kind.typos(machine.radix, code, width) {
        if machine.holds(0, code) and machine.holds(0, typed) {
          result.first_miss is some(first)
            and (first.code.value() < code
              or (first.code.value() == code and first.typed.value() <= typed))
        }
      }
    }
  }

  for_misses = Search.for_misses(machine, width, limit)
  missed = for_misses.tally(kind)
  proof counts_missed(for_misses, machine, kind, power(machine.radix, width))
  proof finds_first(for_misses, kind, width, power(machine.radix, width))

  // A set that took any typo would miss every mistake.
  everything = algebra.constant(machine.radix, true)
  for_all = Search { ..for_misses, typed: Acceptor.of(everything, width) }
  all = for_all.tally(kind)
  proof counts_all(for_all, machine, kind, power(machine.radix, width))
  Audit { mistakes: all.count.to_nat(), missed: missed.count.to_nat(), first_miss: missed.first }
}

// The half of an audit that looks for misses. It's refused whenever the whole is, since the other
// half has only one pair for each state.
pub fn has_miss(machine: Machine, kind: Slip, width: Width, limit: StateLimit) -> Bool
    fails TooManyStates {
  claim if succeeds and not result {
    every code in 0..power(machine.radix, width) {
      every typed in kind.typos(machine.radix, code, width) {
        not (machine.holds(0, code) and machine.holds(0, typed))
      }
    }
  }

  search = Search.for_misses(machine, width, limit)
  proof finds_first(search, kind, width, power(machine.radix, width))
  search.tally(kind).first is not none
}

// A machine, with how few digits each of its states needs to accept.
type Acceptor { machine: read Machine, shortest: Shortest }

fn Acceptor.of(machine: Machine, width: Width) -> Acceptor {
  Acceptor { machine, shortest: Shortest.of(machine, width) }
}

// A search for the mistakes whose code and typo are each accepted by their own acceptor. A layer
// may have at most `limit` pairs of states.
type Search { code: Acceptor, typed: Acceptor, width: Width, limit: StateLimit }

fn Search.for_misses(machine: Machine, width: Width, limit: StateLimit) -> Search {
  strict = Acceptor.of(machine, width)
  Search { code: strict, typed: strict, width, limit }
}

// How many mistakes there are of some sort, and the first of them. `Ways` is its small, fast form.
type Tally { count: Counter = Counter.zero(), first: Mistake? = none }

// The lowest digits of some codes and their typos, tallied by the states that they lead to.
// `length` is how many digits those are.
type PairLayer { length: Size, tallies: Map<(State, State), Tally> = Map() }

fn Search.tally(self, kind: Slip) -> Tally {
  proved require @is_ready()
  claim if @has_room(kind) { succeeds }
  claim if succeeds {
    result.findings() == @in_codes(kind, @width, 0, @power(@width))
  }

  var clean = PairLayer { length: 0 }, slipped = PairLayer { length: kind.span - 1 }
  clean.tallies[(0, 0)] = Tally.of_no_digits()
  proof starts_clean(self, clean)
  proof starts_slipped(self, slipped, kind)
  for position in 0..@width - kind.span + 1 {
    invariant clean.length == max(position - 1, 0) and slipped.length == position + kind.span - 1

    // One layer has the digits below the slip with no mistake, and the other has each slip so far.
    invariant @is_clean(clean) and @is_slipped(slipped, kind, slipped.length)

    spec (was_clean, was_slipped) = (clean, slipped)
    if position > 0 {
      clean = @advanced(clean)
      proof stays_clean(self, was_clean, clean)
    }

    slipped = @advanced(slipped)
    proof stays_slipped(self, was_slipped, slipped, kind)
    spec advanced = slipped
    @add_slips(edit slipped, clean, kind)
    proof gains_slips(self, clean, advanced, slipped, kind)
  }

  var total = Tally {}
  for at in 0..slipped.tallies.size {
    invariant total.findings() == @in_entries(slipped.tallies.entry_list(), at, 0, 0)

    (code, typed) = slipped.tallies.key_at(at)
    if @code.machine.accepts[code] and @typed.machine.accepts[typed] {
      total.add(slipped.tallies.value_at(at), Nat.zero(), Nat.zero())
    }
  }

  proof ends_slipped(self, slipped, kind)
  total
}

// Reads one more digit, which is typed correctly.
fn Search.advanced(self, layer: PairLayer) -> PairLayer {
  proved require @is_ready(), @has_states(layer), layer.length < @width
  claim if @has_room_for_pairs() { succeeds }
  claim if succeeds {
    result.length == layer.length + 1
      and @has_states(result)
      and (if @is_paired(layer) { @is_paired(result) })
      and @has_rows(result, layer, @radix())
  }

  var next = PairLayer { length: layer.length + 1 }
  for digit in 0..@code.machine.radix {
    invariant next.length == layer.length + 1
      and @has_states(next)
      and @has_rows(next, layer, digit)

    @extend(edit next, layer, digit, digit)
  }

  next
}

// Adds each slip that can come right after the clean digits.
fn Search.add_slips(self, edit slipped: PairLayer, clean: PairLayer, kind: Slip) {
  proved require @is_ready(), @has_states(slipped), @has_states(clean), @is_paired(clean)
  proved require slipped.length == clean.length + kind.span, slipped.length <= @width
  claim if @has_room(kind) { succeeds }
  claim if succeeds {
    slipped.length == old slipped.length
      and @has_states(slipped)
      and @has_windows(slipped, old slipped, clean, kind, @power(kind.span), 0)
  }

  radix = @code.machine.radix
  proof paired_are_few(self, clean)
  if clean.tallies.size > @limit / kind.ways_to_begin(radix) {
    fail TooManyStates { limit: @limit }
  }

  // With nearly as many states as digits, the groups would be too small to pay for themselves.
  if kind is :jump_swap and clean.tallies.size <= radix / 2 {
    @add_jump_swaps(edit slipped, clean)
    return
  }

  for window in 0..radix.pow(kind.span) {
    invariant slipped.length == old slipped.length and @has_states(slipped)
    invariant @has_windows(slipped, old slipped, clean, kind, window, 0)

    prove window < @power(kind.span) by { cases kind }
    proof slips.keeps_higher_digits(kind, radix, window, 0)
    for done, typed in kind.retyped(radix, window) {
      invariant slipped.length == old slipped.length and @has_states(slipped)
      invariant @has_windows(slipped, old slipped, clean, kind, window, done)

      spec before = slipped
      @extend(edit slipped, clean, window, typed)
      proof typo_is_added(self, old slipped, before, slipped, clean, kind, window, done)
    }

    proof window_is_done(self, old slipped, slipped, clean, kind, window)
  }
}

// Adds all of a shorter layer to a longer one. The digits that it lacks are those of `code` for
// each code, and those of `typed` for each typo.
fn Search.extend(self, edit longer: PairLayer, shorter: PairLayer, code: Int, typed: Int) {
  proved require @is_ready(),
    @has_states(longer),
    @has_states(shorter),
    shorter.length <= longer.length <= @width
  proved require 0 <= code < @power(longer.length - shorter.length),
    0 <= typed < @power(longer.length - shorter.length)
  claim if @has_room_for_pairs() { succeeds }
  claim if succeeds {
    longer.length == old longer.length
      and @has_states(longer)
      and @is_extended(longer, old longer, shorter, code, typed, shorter.tallies.size)
  }

  claim if succeeds and (old longer).tallies.size <= @limit { longer.tallies.size <= @limit }
  claim if succeeds and code == typed and @is_paired(old longer) and @is_paired(shorter) {
    @is_paired(longer)
  }

  span = longer.length - shorter.length
  unit = place(@code.machine.radix, shorter.length)
  code_worth = unit.mul(Nat.from_u64(u64(code)))
  typed_worth = unit.mul(Nat.from_u64(u64(typed)))
  for at in 0..shorter.tallies.size {
    invariant @is_extended(longer, old longer, shorter, code, typed, at)

    pair = shorter.tallies.key_at(at)
    next = (@code.machine.after(pair.0, code, span), @typed.machine.after(pair.1, typed, span))
    if not @fits(next, longer.length) {
      proof dropping(self, old longer, longer, shorter, code, typed, at, next)
      continue
    }

    spec before = longer
    @add(edit longer, next, shorter.tallies.value_at(at), code_worth, typed_worth)
    proof keeping(self, old longer, before, longer, shorter, code, typed, at, next)
  }
}

// Returns false if, after `length` digits, too few are left for one of the states to accept. Such a
// pair is dropped, and so takes none of the limit.
inline fn Search.fits(self, pair: (State, State), length: Int) -> Bool {
  proved require @is_ready(), @are_states(pair), 0 <= length <= @width
  claim result or @is_hopeless(pair, length) by { accepted_pair_fits(self, pair, length) }

  unread = @width - length
  @code.shortest.fits(pair.0, unread) and @typed.shortest.fits(pair.1, unread)
}

// Adds to a pair's tally as `Tally.add` does, and holds the layer to the limit.
inline fn Search.add(
  self,
  edit layer: PairLayer,
  pair: (State, State),
  other: Tally,
  code: Nat,
  typed: Nat,
  times: Factor = 1,
) {
  proved require @has_states(layer), @are_states(pair)
  claim if @has_room_for_pairs() { succeeds }
  claim if succeeds { layer.tallies.size <= @limit }
  claim layer.length == old layer.length and @has_states(layer)
  claim gains(
    (old layer).tallies.entry_list(),
    layer.tallies.entry_list(),
    pair,
    other.findings().times(times).moved(code.value(), typed.value()),
  )

  at = layer.tallies.position_or_insert(pair, Tally {})
  layer.tallies.value_at(at).add(other, code, typed, times)
  proof pairs_are_few(self, layer)
  if layer.tallies.size > @limit { fail TooManyStates { limit: @limit } }
}

fn Tally.of_no_digits() -> Tally {
  claim result.findings() == just(0, 0)

  var count = Counter.zero()
  count.reset(1)
  Tally { count, first: Mistake { code: Nat.zero(), typed: Nat.zero() } }
}

// Adds the other's mistakes several times over. These amounts are added to its first one.
fn Tally.add(edit self, other: Tally, code: Nat, typed: Nat, times: Factor = 1) {
  claim @findings()
    == (old self).findings().plus(other.findings().times(times).moved(code.value(), typed.value()))

  @count.add(other.count, times)
  lower = other.first else return

  // The code nearly always settles which is first, so the typo can wait.
  whole_code = lower.code.add(code)
  if @first is some(known) and known.code.compare(whole_code) < 0 { return }
  mistake = Mistake { code: whole_code, typed: lower.typed.add(typed) }
  if @first is some(first) and not mistake.is_before(first) { return }
  @first = mistake
}

fn Mistake.is_before(self, other: Mistake) -> Bool {
  order = @code.compare(other.code)
  order < 0 or (order == 0 and @typed.compare(other.typed) < 0)
}
