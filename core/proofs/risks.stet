// Why the machines of risks.stet have the codes with a missed mistake.

part of risks

// A state accepts a number, and also some typo of it at this position.
spec fn is_missed_at(machine: Machine, kind: Slip, state: Int, number: Int, position: Int) -> Bool {
  machine.holds(state, number)
    and any typed in kind.typos_at(machine.radix, number, position) { machine.holds(state, typed) }
}

// A state accepts the rest of a code, and so does one that a typo has led to.
spec fn is_missed(machine: Machine, state: Int, typos: [State], rest: Int) -> Bool {
  machine.holds(state, rest) and any typo in typos { machine.holds(typo, rest) }
}

// What a memory means: whether the code is at risk, if `rest` is all that's left after `at` digits.
spec fn Site.is_risky(self, memory: Memory, at: Int, rest: Int) -> Bool {
  if at >= @position + @kind.span { return is_missed(@machine, memory.state, memory.typos, rest) }
  if at <= @position {
    return is_missed_at(@machine, @kind, memory.state, rest, @position - at)
  }

  is_missed_at(
    @machine,
    @kind,
    memory.state,
    memory.window + power(@machine.radix, at - @position) * rest,
    0,
  )
}

// What `step` remembers from position `at` on.
spec fn Site.memories(self, memory: Memory?, at: Int, number: Int) -> List<Memory?> {
  opaque

  require 0 <= at <= @width, 0 <= number < power(@machine.radix, @width - at)
  require if memory is some(first) { @can_remember(first, at) }
  claim result.size == @width - at + 1 and result[0] == memory
  claim every done, digit in padded(number, @machine.radix, @width - at) {
    if result[done] is some(before) {
      @can_remember(before, at + done) and result[done + 1] == @step(before, digit, at + done)
    } else {
      result[done + 1] is none
    }
  }

  claim if result[@width - at] is some(last) { @can_remember(last, @width) }
  claim (memory is some(first) and @is_risky(first, at, number))
    == (result[@width - at] is some(last) and @is_risky(last, @width, 0))
  decreases @width - at

  if at == @width { return [memory] }
  rest = AnyNumber { value: number / @machine.radix }
  next = if memory is some(before) { @step(before, number % @machine.radix, at) } else { none }
  [memory] + @memories(next, at + 1, rest.value)
}

// What can be left of a code after its digit at this position.
spec fn Site.is_rest(self, at: Int, rest: Int) -> Bool {
  0 <= rest < power(@machine.radix, @width - at - 1)
}

proof fn reading_before(site: Site, memory: Memory, digit: Int, at: Int) {
  spec (machine, kind, position) = (site.machine, site.kind, site.position - at)
  spec next = machine.target(memory.state, digit)

  require memory.state < machine.accepts.size, 0 <= digit < machine.radix, 0 <= at < site.position

  claim every rest: AnyNumber {
    if site.is_rest(at, rest.value) {
      site.is_risky(memory, at, digit + machine.radix * rest.value)
        == (site.shortest.length(next) <= site.width - at - 1
          and is_missed_at(machine, kind, next, rest.value, position - 1))
    }
  } by {
    slip_moves_closer(machine, kind, memory.state, digit, position, rest.value)
    shortest.member_fits(site.shortest, machine, site.width, next, rest.value, site.width - at - 1)
  }
}

proof fn slip_moves_closer(
  machine: Machine,
  kind: Slip,
  state: Int,
  digit: Int,
  position: Int,
  rest: Int,
) {
  spec number = digit + machine.radix * rest

  require 0 <= state < machine.accepts.size, 0 <= digit < machine.radix, position > 0, rest >= 0

  claim is_missed_at(machine, kind, state, number, position)
    == is_missed_at(machine, kind, machine.target(state, digit), rest, position - 1)
}

proof fn reading_within(site: Site, memory: Memory, digit: Int, at: Int, window: Int) {
  spec (machine, gathered) = (site.machine, at + 1 - site.position)
  spec (unit, state) =
    (power(machine.radix, gathered - 1), machine.state_after(memory.state, window, gathered))

  require memory.state < machine.accepts.size,
    0 <= digit < machine.radix,
    1 <= gathered <= site.kind.span
  require 0 <= memory.window < unit, window == memory.window + digit * unit

  claim 0 <= window < power(machine.radix, gathered)
  claim every rest: AnyNumber {
    whole = window + power(machine.radix, gathered) * rest.value
    if site.is_rest(at, rest.value) {
      is_risky = site.is_risky(memory, at, digit + machine.radix * rest.value)
      is_risky == is_missed_at(machine, site.kind, memory.state, whole, 0)
        and if is_risky { site.shortest.length(state) <= site.width - at - 1 }
    }
  } by {
    if site.is_rest(at, rest.value) {
      reads_digits(machine, memory.state, window, gathered, rest.value)
      shortest.member_fits(
        site.shortest,
        machine,
        site.width,
        state,
        rest.value,
        site.width - at - 1,
      )
    }
  }
}

proof fn reading_slip(site: Site, state: Int, window: Int, typos: [State]) {
  spec (machine, kind) = (site.machine, site.kind)
  spec (retyped, size) = (kind.lowest_typos(machine.radix, window), power(machine.radix, kind.span))

  require 0 <= state < machine.accepts.size, 0 <= window < size, typos.size == retyped.size
  require every at, typo in typos { typo == machine.state_after(state, retyped[at], kind.span) }

  claim every rest: AnyNumber {
    if rest.value >= 0 {
      is_missed_at(machine, kind, state, window + size * rest.value, 0)
        == is_missed(machine, machine.state_after(state, window, kind.span), typos, rest.value)
    }
  } by {
    slips.keeps_higher_digits(kind, machine.radix, window, rest.value)
    whole = kind.typos_at(machine.radix, window + size * rest.value, 0)
    prove every at, typo in typos {
      machine.holds(state, whole[at]) == machine.holds(typo, rest.value)
    } by {
      reads_digits(machine, state, retyped[at], kind.span, rest.value)
    }
  }
}

proof fn reading_after(site: Site, memory: Memory, digit: Int, at: Int, typos: [State]) {
  spec machine = site.machine

  require memory.state < machine.accepts.size,
    0 <= digit < machine.radix,
    at >= site.position + site.kind.span
  require typos.size == memory.typos.size
  require every index, typo in memory.typos {
    typo < machine.accepts.size and typos[index] == machine.target(typo, digit)
  }

  claim every rest: AnyNumber {
    site.is_risky(memory, at, digit + machine.radix * rest.value)
      == is_missed(machine, machine.target(memory.state, digit), typos, rest.value)
  }
}

// This digit ends the code, or leads one of its typos to the same state.
spec fn Site.rejoins_at(self, state: Int, typos: [State], unread: Int, digit: Int) -> Bool {
  next = @machine.target(state, digit)
  @shortest.length(next) >= unread or any typo in typos { @machine.target(typo, digit) == next }
}

proof fn rejoining(site: Site, state: Int, typos: [State], unread: Int, rest: Int) {
  spec machine = site.machine

  require 0 <= state < machine.accepts.size, 1 <= unread <= site.width
  require every typo in typos { typo < machine.accepts.size }
  require every digit in 0..machine.radix { site.rejoins_at(state, typos, unread, digit) }

  claim if rest < power(machine.radix, unread) and machine.holds(state, rest) {
    any typo in typos { machine.holds(typo, rest) }
  }

  if rest < 0 { return }
  (digit, higher) = (rest % machine.radix, rest / machine.radix)
  next = machine.target(state, digit)
  shortest.member_fits(site.shortest, machine, site.width, next, higher, unread - 1)
}
