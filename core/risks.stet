// The machine for the codes at risk: the valid ones that some slip turns into another valid code.

part proofs/risks

import big { power }
import ./algebra
import ./auditing
import ./codes
import ./digits { Width, padded }
import ./machine { AnyNumber, Machine, State, StateLimit, TooManyStates, reads_digits }
import ./minimize { minimized }
import ./reader { Trace }
import ./shortest { Shortest }
import ./slips { Slip }

// Whether a code is at risk from a slip in its lowest `length` digits, for claims.
pub spec fn is_at_risk(machine: Machine, kind: Slip, width: Int, length: Int, code: Int) -> Bool {
  code < power(machine.radix, width)
    and machine.holds(0, code)
    and any typed in kind.typos(machine.radix, code, length) { machine.holds(0, typed) }
}

// Takes one position at a time, and minimizes as it goes. A machine that followed the slips at all
// positions at once would have to remember every set of states that they can lead to.
pub fn machine_for(machine: Machine, kind: Slip, width: Width, limit: StateLimit) -> Machine
    fails TooManyStates {
  claim if succeeds {
    result.radix == machine.radix and result.size() <= limit and result.is_breadth_first()
  }

  claim if succeeds {
    every code: AnyNumber {
      result.holds(0, code.value) == is_at_risk(machine, kind, width, width, code.value)
    }
  }

  // Each position will take a state, so there's no use in waiting for a wider audit.
  if width > limit { fail TooManyStates { limit } }

  // A good scheme misses nothing, and then no machine has to be built. The search for a miss also
  // refuses all that an audit does, such as a base in which the slips would be too many to list.
  var risky = algebra.constant(machine.radix, false)
  if not auditing.has_miss(machine, kind, width, limit) { return risky }

  shortest = Shortest.of(machine, width)
  for position in 0..width - kind.span + 1 {
    invariant every code: AnyNumber {
      risky.holds(0, code.value)
        == is_at_risk(machine, kind, width, position + kind.span - 1, code.value)
    }

    found = minimized(Site { machine, shortest, kind, width, position }.risky_codes(limit))
    risky = minimized(algebra.combined(:union, risky, found.machine, limit)).machine
  }

  risky
}

// A place for a slip, which leaves `position` digits to its right.
type Site {
  machine: read Machine,
  shortest: read Shortest,
  kind: Slip,
  width: Width,
  position: Int,
} where 0 <= position <= width - kind.span, kind.ways_to_begin(machine.radix) <= 0xffff_ffff
  claim @shortest.is_for(@machine, @width)

// What's remembered of the digits that have been read.
type Memory =
  // The code's state, while its digits are all below the slip.
  | before(State)
  // Its state at the slip's start, and the window of digits since then.
  | within(State, Int)
  // Its state past the slip, and those that its typos are in.
  | after(State, List<State>)
  // Its state, once some typo is sure to be valid if the code is. The typos are then forgotten.
  | at_risk_if_valid(State)

// The valid codes that a slip in just this place can leave valid.
fn Site.risky_codes(self, limit: StateLimit) -> Machine {
  claim if succeeds { result.radix == @machine.radix and result.size() <= limit }
  claim if succeeds {
    every code: AnyNumber {
      result.holds(0, code.value)
        == (code.value < power(@machine.radix, @width)
          and is_missed_at(@machine, @kind, 0, code.value, @position))
    }
  }

  machine = codes.machine_for(
    @machine.radix,
    limit,
    @width,
    Memory.before(0),
    (memory, digit, at) => @step(memory, digit, at),
    memory => @accepts(memory),
  )

  prove every code: AnyNumber {
    if 0 <= code.value < power(@machine.radix, @width) {
      machine.holds(0, code.value) == is_missed_at(@machine, @kind, 0, code.value, @position)
    }
  } by {
    trace = Trace<Memory> {
      number: code.value,
      memories: @memories(Memory.before(0), 0, code.value),
    }

    memories = trace.memories
    prove every at, digit in padded(trace.number, @machine.radix, @width) {
      memories[at + 1] == if memories[at] is some(memory) { @step(memory, digit, at) } else { none }
    }

    prove machine.holds(0, trace.number) == (memories[@width] is some(last) and @accepts(last))
    prove @is_risky(Memory.before(0), 0, code.value)
      == is_missed_at(@machine, @kind, 0, code.value, @position)
  }

  machine
}

// Returns none once the code, or all of its typos, can no longer be valid.
fn Site.step(self, memory: Memory, digit: Int, at: Int) -> Memory? {
  require 0 <= digit < @machine.radix, 0 <= at < @width, @can_remember(memory, at)
  claim never panics
  claim terminates
  claim if result is some(next) { @can_remember(next, at + 1) }
  claim every rest: AnyNumber {
    if @is_rest(at, rest.value) {
      @is_risky(memory, at, digit + @machine.radix * rest.value)
        == (result is some(next) and @is_risky(next, at + 1, rest.value))
    }
  }

  unread = @width - at - 1
  match memory {
    :before(state) if at < @position => {
      proof reading_before(self, state, digit, at)
      :before(try @next_that_fits(state, digit, unread))
    }
    :before(start) => @step_within(start, digit, at)
    :within(start, window) => @step_within(start, window + digit * @unit(at - @position), at)
    :after(state, typos) => {
      moved = typos.map(typo => @machine.next(typo, digit))
      proof reading_after(self, state, typos, digit, moved)
      @after_slip(@machine.next(state, digit), moved, unread)
    }
    :at_risk_if_valid(state) => {
      proof reading_alone(self, state, digit, at)
      :at_risk_if_valid(try @next_that_fits(state, digit, unread))
    }
  }
}

// Returns the state after a digit, or none if the unread digits are too few for it to accept.
inline fn Site.next_that_fits(self, state: State, digit: Int, unread: Int) -> State? {
  next = @machine.next(state, digit)
  if @shortest.fits(next, unread) { next } else { none }
}

// `start` is the state below the slip, and `window` has its digits up to the one at `at`.
fn Site.step_within(self, start: State, window: Int, at: Int) -> Memory? {
  spec size = power(@machine.radix, at + 1 - @position)

  proved require start < @machine.size(), @position <= at < @position + @kind.span
  proved require 0 <= window < size
  claim never panics
  claim terminates
  claim if result is some(next) { @can_remember(next, at + 1) }
  claim every rest: AnyNumber {
    if @is_rest(at, rest.value) {
      is_missed_at(@machine, @kind, start, window + size * rest.value, 0)
        == (result is some(next) and @is_risky(next, at + 1, rest.value))
    }
  }

  (gathered, unread) = (at + 1 - @position, @width - at - 1)
  state = @machine.after(start, window, gathered)
  proof reading_within(self, start, window, at)
  if not @shortest.fits(state, unread) { return none }
  if gathered < @kind.span { return :within(start, window) }

  retyped = @kind.retyped(@machine.radix, window)
  proof slips.keeps_higher_digits(@kind, @machine.radix, window, 0)
  typos = retyped.map(typed => @machine.after(start, typed, gathered))
  proof reading_slip(self, start, window, typos)

  // Each digit can leave its own list of typos. Where those make no difference, they're forgotten
  // now, before each list becomes a state.
  if typos.size > 1 and unread > 0 and @will_rejoin(state, typos, unread) {
    return :at_risk_if_valid(state)
  }

  @after_slip(state, typos, unread)
}

// Returns true if each next digit that the code can have leads some typo to the code's own state.
// The code is then at risk if it's valid at all.
fn Site.will_rejoin(self, state: State, typos: [State], unread: Int) -> Bool {
  proved require state < @machine.size(),
    1 <= unread <= @width,
    every typo in typos { typo < @machine.size() }
  claim never panics
  claim terminates
  claim every rest: AnyNumber {
    if result and rest.value < power(@machine.radix, unread) {
      is_missed(@machine, state, typos, rest.value) == @machine.holds(state, rest.value)
    }
  } by {
    if result { rejoining(self, state, typos, unread, rest.value) }
  }

  for digit in 0..@machine.radix {
    next = @next_that_fits(state, digit, unread - 1) else continue
    if not typos.any(typo => @machine.next(typo, digit) == next) { return false }
  }

  true
}

fn Site.accepts(self, memory: Memory) -> Bool {
  require @can_remember(memory, @width)
  claim never panics
  claim result == @is_risky(memory, @width, 0)

  match memory {
    :after(state, typos) => @machine.accepts[state] and typos.any(typo => @machine.accepts[typo])
    :at_risk_if_valid(state) => @machine.accepts[state]
    :before(_) | :within(_, _) => panic("the slip is within the width")
  }
}

// What a 1 is worth at this position of the window.
fn Site.unit(self, position: Int) -> Int {
  claim if 0 <= position <= 2 { result == power(@machine.radix, position) }

  if position == 0 {
    1
  } else if position == 1 {
    @machine.radix
  } else {
    @machine.radix * @machine.radix
  }
}

fn Site.can_remember(self, memory: Memory, at: Int) -> Bool {
  (size, end) = (@machine.size(), @position + @kind.span)
  match memory {
    :before(state) => at <= @position and state < size
    :within(start, window) => {
      @position < at < end and start < size and 0 <= window < @unit(at - @position)
    }
    :after(state, typos) => at >= end and state < size and typos.all(typo => typo < size)
    :at_risk_if_valid(state) => at >= end and state < size
  }
}

// What to remember of a code and its typos, which are in these states past the slip.
inline fn Site.after_slip(self, state: State, typos: [State], unread: Int) -> Memory? {
  proved require state < @machine.size(),
    0 <= unread <= @width - @position - @kind.span,
    every typo in typos { typo < @machine.size() }
  claim never panics
  claim terminates
  claim if result is some(next) { @can_remember(next, @width - unread) }
  claim every rest: AnyNumber {
    if rest.value < power(@machine.radix, unread) {
      is_missed(@machine, state, typos, rest.value)
        == (result is some(next) and @is_risky(next, @width - unread, rest.value))
    }
  } by {
    shortest.member_fits(@shortest, @machine, @width, state, rest.value, unread)
    prove every typo in typos {
      if @machine.holds(typo, rest.value) and rest.value < power(@machine.radix, unread) {
        @shortest.length(typo) <= unread
      }
    } by {
      shortest.member_fits(@shortest, @machine, @width, typo, rest.value, unread)
    }
  }

  var hopeful = typos.filter(typo => @shortest.fits(typo, unread))
  if hopeful.is_empty() or not @shortest.fits(state, unread) { return none }

  // A typo in the code's own state is valid whenever the code is, so the others don't matter.
  if hopeful.has(state) { return :at_risk_if_valid(state) }

  // The same states in another order would be another memory.
  hopeful.sort()
  hopeful.dedup()
  :after(state, hopeful)
}
