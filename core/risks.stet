// The machine for the codes at risk: the valid ones that some slip turns into another valid code.

import ./algebra
import ./auditing
import ./codes
import ./digits { Width }
import ./machine { Machine, State, StateLimit, TooManyStates }
import ./minimize { minimized }
import ./shortest { Shortest }
import ./slips { Slip }

// Takes one position at a time, and minimizes as it goes. A machine that followed the slips at all
// positions at once would have to remember every set of states that they can lead to.
pub fn machine_for(machine: Machine, kind: Slip, width: Width, limit: StateLimit) -> Machine
    fails TooManyStates {
  // Each position will take a state, so there's no use in waiting for a wider audit.
  if width > limit { fail TooManyStates { limit } }

  // An audit is far cheaper, and a good scheme misses nothing. It also refuses a base in which the
  // slips at a position would be too many to list.
  var risky = algebra.constant(machine.radix, false)
  if auditing.audit(machine, kind, width, limit).first_miss is none { return risky }

  shortest = Shortest.of(machine, width)
  for position in 0..width - kind.span + 1 {
    found = minimized(Site { machine, shortest, kind, width, position }.risky_codes(limit))
    risky = minimized(algebra.combined(:union, risky, found.machine, limit)).machine
  }

  risky
}

// A place for a slip, which leaves `position` digits to its right.
type Site {
  machine: read Machine,
  shortest: read Shortest,
  kind: Slip,
  width: Width,
  position: Int,
}

// What's remembered of a code. Until the slip's last digit, `state` waits at the slip's start, and
// its digits gather in `window`. From then on, `typos` has the states that the code's typos are in.
type Memory { state: State, window: Int = 0, typos: List<State> = [] }

// The valid codes that a slip in just this place can leave valid.
fn Site.risky_codes(self, limit: StateLimit) -> Machine {
  codes.machine_for(
    @machine.radix,
    limit,
    @width,
    Memory { state: 0 },
    (memory, digit, at) => @step(memory, digit, at),
    memory => @machine.accepts[memory.state] and memory.typos.any(typo => @machine.accepts[typo]),
  )
}

// Returns none once the code, or all of its typos, can no longer be valid.
fn Site.step(self, memory: Memory, digit: Int, at: Int) -> Memory? {
  (gathered, unread) = (at + 1 - @position, @width - at - 1)
  if gathered <= 0 {
    state = @machine.next(memory.state, digit)
    return if @shortest.fits(state, unread) { Memory { state } } else { none }
  }

  if gathered > @kind.span {
    typos = memory.typos.map(typo => @machine.next(typo, digit))
    return @after_slip(@machine.next(memory.state, digit), typos, unread)
  }

  window = memory.window + digit * @machine.radix.pow(gathered - 1)
  state = @machine.after(memory.state, window, gathered)
  if not @shortest.fits(state, unread) { return none }
  if gathered < @kind.span { return Memory { state: memory.state, window } }

  retyped = @kind.retyped(@machine.radix, window)
  @after_slip(state, retyped.map(typed => @machine.after(memory.state, typed, gathered)), unread)
}

fn Site.after_slip(self, state: State, typos: [State], unread: Int) -> Memory? {
  var hopeful = typos.filter(typo => @shortest.fits(typo, unread))
  if hopeful.is_empty() or not @shortest.fits(state, unread) { return none }

  // The same states in another order would be another memory.
  hopeful.sort()
  hopeful.dedup()
  Memory { state, typos: hopeful }
}
