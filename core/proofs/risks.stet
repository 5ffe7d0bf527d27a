// Why the machines of risks.stet have the codes with a missed mistake.

part of risks

// A state accepts a number, and also some typo of it at this position.
spec fn is_missed_at(machine: Machine, kind: Slip, state: Int, number: Int, position: Int) -> Bool {
  machine.holds(state, number)
    and any typed in kind.typos_at(machine.radix, number, position) { machine.holds(state, typed) }
}

// A state accepts the rest of a code, and so does one that a typo has led to.
spec fn is_missed(machine: Machine, state: Int, typos: [State], rest: Int) -> Bool {
  machine.holds(state, rest) and any typo in typos { machine.holds(typo, rest) }
}

// What a memory means: whether the code is at risk, if `rest` is all that's left after `at` digits.
spec fn Site.is_risky(self, memory: Memory, at: Int, rest: Int) -> Bool {
  match memory {
    :before(state) => is_missed_at(@machine, @kind, state, rest, @position - at)
    :within(start, window) => {
      is_missed_at(@machine, @kind, start, window + power(@machine.radix, at - @position) * rest, 0)
    }
    :after(state, typos) => is_missed(@machine, state, typos, rest)
    :at_risk_if_valid(state) => @machine.holds(state, rest)
  }
}

// What `step` remembers from position `at` on.
spec fn Site.memories(self, memory: Memory?, at: Int, number: Int) -> List<Memory?> {
  opaque

  require 0 <= at <= @width, 0 <= number < power(@machine.radix, @width - at)
  require if memory is some(first) { @can_remember(first, at) }
  claim result.size == @width - at + 1 and result[0] == memory
  claim every done, digit in padded(number, @machine.radix, @width - at) {
    if result[done] is some(before) {
      @can_remember(before, at + done) and result[done + 1] == @step(before, digit, at + done)
    } else {
      result[done + 1] is none
    }
  }

  claim if result[@width - at] is some(last) { @can_remember(last, @width) }
  claim (memory is some(first) and @is_risky(first, at, number))
    == (result[@width - at] is some(last) and @is_risky(last, @width, 0))
  decreases @width - at

  if at == @width { return [memory] }
  rest = AnyNumber { value: number / @machine.radix }
  next = if memory is some(before) { @step(before, number % @machine.radix, at) } else { none }
  [memory] + @memories(next, at + 1, rest.value)
}

// What can be left of a code after its digit at this position.
spec fn Site.is_rest(self, at: Int, rest: Int) -> Bool {
  0 <= rest < power(@machine.radix, @width - at - 1)
}

proof fn reading_before(site: Site, state: Int, digit: Int, at: Int) {
  spec (machine, kind, position) = (site.machine, site.kind, site.position - at)
  spec next = machine.target(state, digit)

  require 0 <= state < machine.accepts.size, 0 <= digit < machine.radix, 0 <= at < site.position

  claim every rest: AnyNumber {
    if site.is_rest(at, rest.value) {
      is_missed_at(machine, kind, state, digit + machine.radix * rest.value, position)
        == (site.shortest.length(next) <= site.width - at - 1
          and is_missed_at(machine, kind, next, rest.value, position - 1))
    }
  } by {
    slip_moves_closer(machine, kind, state, digit, position, rest.value)
    shortest.member_fits(site.shortest, machine, site.width, next, rest.value, site.width - at - 1)
  }
}

proof fn slip_moves_closer(
  machine: Machine,
  kind: Slip,
  state: Int,
  digit: Int,
  position: Int,
  rest: Int,
) {
  spec number = digit + machine.radix * rest

  require 0 <= state < machine.accepts.size, 0 <= digit < machine.radix, position > 0, rest >= 0

  claim is_missed_at(machine, kind, state, number, position)
    == is_missed_at(machine, kind, machine.target(state, digit), rest, position - 1)
}

// A code that's at risk is valid, so its window leads to a state that the unread digits can
// satisfy.
proof fn reading_within(site: Site, start: Int, window: Int, at: Int) {
  spec (machine, gathered, unread) = (site.machine, at + 1 - site.position, site.width - at - 1)
  spec (size, state) =
    (power(machine.radix, gathered), machine.state_after(start, window, gathered))

  require 0 <= start < machine.accepts.size, 1 <= gathered <= site.kind.span, 0 <= window < size

  claim every rest: AnyNumber {
    if site.is_rest(at, rest.value) and machine.holds(start, window + size * rest.value) {
      site.shortest.length(state) <= unread
    }
  } by {
    reads_digits(machine, start, window, gathered, rest.value)
    shortest.member_fits(site.shortest, machine, site.width, state, rest.value, unread)
  }
}

proof fn reading_slip(site: Site, state: Int, window: Int, typos: [State]) {
  spec (machine, kind) = (site.machine, site.kind)
  spec (retyped, size) = (kind.lowest_typos(machine.radix, window), power(machine.radix, kind.span))

  require 0 <= state < machine.accepts.size, 0 <= window < size, typos.size == retyped.size
  require every at, typo in typos { typo == machine.state_after(state, retyped[at], kind.span) }

  claim every rest: AnyNumber {
    if rest.value >= 0 {
      is_missed_at(machine, kind, state, window + size * rest.value, 0)
        == is_missed(machine, machine.state_after(state, window, kind.span), typos, rest.value)
    }
  } by {
    slips.keeps_higher_digits(kind, machine.radix, window, rest.value)
    whole = kind.typos_at(machine.radix, window + size * rest.value, 0)
    prove every at, typo in typos {
      machine.holds(state, whole[at]) == machine.holds(typo, rest.value)
    } by {
      reads_digits(machine, state, retyped[at], kind.span, rest.value)
    }
  }
}

proof fn reading_after(site: Site, state: Int, typos: [State], digit: Int, moved: [State]) {
  spec machine = site.machine

  require 0 <= state < machine.accepts.size, 0 <= digit < machine.radix, moved.size == typos.size
  require every index, typo in typos {
    typo < machine.accepts.size and moved[index] == machine.target(typo, digit)
  }

  claim every rest: AnyNumber {
    is_missed(machine, state, typos, digit + machine.radix * rest.value)
      == is_missed(machine, machine.target(state, digit), moved, rest.value)
  }
}

proof fn reading_alone(site: Site, state: Int, digit: Int, at: Int) {
  spec (machine, unread) = (site.machine, site.width - at - 1)
  spec next = machine.target(state, digit)

  require 0 <= state < machine.accepts.size, 0 <= digit < machine.radix, 0 <= at < site.width

  claim every rest: AnyNumber {
    if site.is_rest(at, rest.value) {
      machine.holds(state, digit + machine.radix * rest.value)
        == (site.shortest.length(next) <= unread and machine.holds(next, rest.value))
    }
  } by {
    shortest.member_fits(site.shortest, machine, site.width, next, rest.value, unread)
  }
}

// This digit ends the code, or leads one of its typos to the same state.
spec fn Site.rejoins_at(self, state: Int, typos: [State], unread: Int, digit: Int) -> Bool {
  next = @machine.target(state, digit)
  @shortest.length(next) >= unread or any typo in typos { @machine.target(typo, digit) == next }
}

proof fn rejoining(site: Site, state: Int, typos: [State], unread: Int, rest: Int) {
  spec machine = site.machine

  require 0 <= state < machine.accepts.size, 1 <= unread <= site.width
  require every typo in typos { typo < machine.accepts.size }
  require every digit in 0..machine.radix { site.rejoins_at(state, typos, unread, digit) }

  claim if rest < power(machine.radix, unread) and machine.holds(state, rest) {
    any typo in typos { machine.holds(typo, rest) }
  }

  if rest < 0 { return }
  (digit, higher) = (rest % machine.radix, rest / machine.radix)
  next = machine.target(state, digit)
  shortest.member_fits(site.shortest, machine, site.width, next, higher, unread - 1)
}
