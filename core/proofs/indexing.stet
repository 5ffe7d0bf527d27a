// Why the search in indexing.stet finds the member at an index.

part of indexing

// Whether a number is the member at an index.
spec fn is_member_at(machine: Machine, index: Int, number: Int) -> Bool {
  machine.holds(0, number) and plain_count(machine, 0, number) == index
}

// Whether this is the member at an index, or else none because the set has no such member.
spec fn is_answer(machine: Machine, index: Int, answer: Nat?) -> Bool {
  if answer is some(member) { return is_member_at(machine, index, member.value()) }
  every bound: AnyNumber { plain_count(machine, 0, bound.value) <= index }
}

spec fn is_dead(machine: Machine, state: Int) -> Bool {
  machine.accepts.get(state) == false
    and every digit in 0..machine.radix { machine.target(state, digit) == state }
}

spec fn is_exhausted(machine: Machine, state: Int) -> Bool {
  machine.target(state, 0) == state
    and every digit in 1..machine.radix { is_dead(machine, machine.target(state, digit)) }
}

// Some string of `length` digits leads to the state.
spec fn reaches(machine: Machine, length: Int, state: Int) -> Bool {
  opaque

  decreases length

  if length <= 0 { return state == 0 }
  any source in 0..machine.accepts.size {
    reaches(machine, length - 1, source)
      and any digit in 0..machine.radix { machine.target(source, digit) == state }
  }
}

// How many members have one of the layer's strings as their low digits, and a rest below `bound`.
spec fn members_below(machine: Machine, layer: [Paths], bound: Int) -> Int {
  layer.sum(paths => paths.count.value() * plain_count(machine, paths.state, bound))
}

// The same, for those whose rest is `prefix`.
spec fn members_with(machine: Machine, layer: [Paths], prefix: Int) -> Int {
  layer.sum(paths => if machine.holds(paths.state, prefix) { paths.count.value() } else { 0 })
}

spec fn lists(layer: [Paths], state: Int) -> Bool {
  any paths in layer { paths.state == state }
}

spec fn are_reached(machine: Machine, layer: [Paths], length: Int) -> Bool {
  every paths in layer {
    paths.state < machine.accepts.size
      and paths.count.value() >= 1
      and reaches(machine, length, paths.state)
  }
}

// The layer counts all of the strings of `length` digits, but for those that lead to a dead state.
spec fn is_layer(machine: Machine, layer: [Paths], length: Int) -> Bool {
  opaque

  are_reached(machine, layer, length)
    and (every state in 0..machine.accepts.size {
      if reaches(machine, length, state) { is_dead(machine, state) or lists(layer, state) }
    })
    and every bound: AnyNumber {
      if bound.value >= 0 {
        members_below(machine, layer, bound.value)
          == plain_count(machine, 0, bound.value * power(machine.radix, length))
      }
    }
}

spec fn Walker.knows_dead(self) -> Bool {
  @is_dead.size == @machine.accepts.size
    and @slots.size == @machine.accepts.size
    and every state, verdict in @is_dead { verdict == is_dead(@machine, state) }
}

spec fn Walker.is_ready(self, machine: Machine) -> Bool {
  @machine == machine and @knows_dead() and every slot in @slots { slot is none }
}

// They're the layers at the squares below `length`.
spec fn are_checkpoints(machine: Machine, checkpoints: [Layer], length: Int) -> Bool {
  0 <= length <= checkpoints.size * checkpoints.size and every at, checkpoint in checkpoints {
    at * at < length and is_layer(machine, checkpoint, at * at)
  }
}

spec fn Ascent.is_sound(self, machine: Machine) -> Bool {
  @walker.is_ready(machine)
    and is_layer(machine, @layer, @length)
    and are_checkpoints(machine, @checkpoints, @length)
}

spec fn Walker.is_filling(self, next: [Paths]) -> Bool {
  @knows_dead() and every state, known in @slots {
    if known is some(slot) { slot < next.size and next[slot].state == state }
  }
}

// `next` has all that comes from the layer's first `done` entries, and from the digits below
// `digit` in the one after those.
spec fn is_partly_next(
  machine: Machine,
  layer: [Paths],
  length: Int,
  next: [Paths],
  done: Int,
  digit: Int,
) -> Bool {
  0 <= done <= layer.size
    and has_targets(machine, layer, length, next, done, digit)
    and has_counts(machine, layer, next, done, digit)
}

spec fn has_targets(
  machine: Machine,
  layer: [Paths],
  length: Int,
  next: [Paths],
  done: Int,
  digit: Int,
) -> Bool {
  opaque

  are_reached(machine, next, length + 1) and every at, paths in layer {
    every lower in 0..machine.radix {
      target = machine.target(paths.state, lower)
      if at < done or (at == done and lower < digit) {
        is_dead(machine, target) or lists(next, target)
      }
    }
  }
}

spec fn has_counts(machine: Machine, layer: [Paths], next: [Paths], done: Int, digit: Int) -> Bool {
  opaque

  require 0 <= done <= layer.size

  every bound: AnyNumber {
    if bound.value >= 0 {
      members_below(machine, next, bound.value)
        == members_below(machine, layer[..done], machine.radix * bound.value)
          + row_below(machine, layer, done, digit, bound.value)
    }
  }
}

spec fn row_below(machine: Machine, layer: [Paths], at: Int, digit: Int, bound: Int) -> Int {
  paths = layer.get(at) else return 0
  paths.count.value() * counting.plain_lower_count(machine, paths.state, bound, digit)
}

spec fn Picker.prefix_value(self, machine: Machine) -> Int {
  spelled(@prefix.reversed(), machine.radix)
}

// The verdicts are right for the states that `position` digits can lead to.
spec fn are_verdicts(machine: Machine, verdicts: [Bool], position: Int, prefix: Int) -> Bool {
  verdicts.size == machine.accepts.size and every state, verdict in verdicts {
    (if reaches(machine, position, state) { verdict == machine.holds(state, prefix) })
      and if is_dead(machine, state) { not verdict }
  }
}

// The member at `wanted` is the prefix, followed by `position` more digits.
spec fn Picker.is_on_track(self, machine: Machine, position: Int, wanted: Int) -> Bool {
  (prefix, place) = (@prefix_value(machine), power(machine.radix, position))
  are_verdicts(machine, @has_prefix, position, prefix)
    and plain_count(machine, 0, prefix * place) + @index.value() == wanted
    and wanted < plain_count(machine, 0, (prefix + 1) * place)
}

proof fn dead_has_nothing(machine: Machine, state: Int, number: Int) {
  require is_dead(machine, state)
  claim not machine.holds(state, number)
  decreases number

  if number > 0 { dead_has_nothing(machine, state, number / machine.radix) }
}

proof fn exhausted_has_only_zero(machine: Machine, state: Int, number: Int) {
  require is_exhausted(machine, state), number > 0
  claim not machine.holds(state, number)
  decreases number

  if number % machine.radix == 0 {
    exhausted_has_only_zero(machine, state, number / machine.radix)
  }
}

proof fn exhausted_count(machine: Machine, state: Int, bound: Int) {
  require is_exhausted(machine, state), bound >= 1
  claim plain_count(machine, state, bound) == plain_count(machine, state, 1)

  if bound > 1 {
    exhausted_has_only_zero(machine, state, bound - 1)
    exhausted_count(machine, state, bound - 1)
  }
}

proof fn layer_counts(machine: Machine, layer: [Paths], length: Int, bound: Int) {
  require is_layer(machine, layer, length), bound >= 0
  claim members_below(machine, layer, bound)
    == plain_count(machine, 0, bound * power(machine.radix, length))
  claim are_reached(machine, layer, length)
}

proof fn raising_bound(machine: Machine, layer: [Paths], prefix: Int) {
  require prefix >= 0
  claim members_with(machine, layer, prefix)
    == members_below(machine, layer, prefix + 1) - members_below(machine, layer, prefix)
  decreases layer.size

  if not layer.is_empty() { raising_bound(machine, layer[..layer.size - 1], prefix) }
}

proof fn members_with_prefix(machine: Machine, layer: [Paths], length: Int, prefix: Int) {
  require is_layer(machine, layer, length), prefix >= 0

  spec place = power(machine.radix, length)
  claim members_with(machine, layer, prefix)
    == plain_count(machine, 0, (prefix + 1) * place) - plain_count(machine, 0, prefix * place)

  raising_bound(machine, layer, prefix)
}

proof fn nothing_is_longer(machine: Machine, layer: [Paths], length: Int) {
  require is_layer(machine, layer, length),
    every paths in layer { is_exhausted(machine, paths.state) }

  spec place = power(machine.radix, length)
  claim every bound: AnyNumber {
    plain_count(machine, 0, bound.value) <= plain_count(machine, 0, place)
  } by {
    higher = max(bound.value, 1)
    prove every paths in layer {
      plain_count(machine, paths.state, higher) == plain_count(machine, paths.state, 1)
    } by {
      exhausted_count(machine, paths.state, higher)
    }

    counting.count_grows(machine, 0, bound.value, higher * place)
  }
}

proof fn skipping(
  machine: Machine,
  layer: [Paths],
  length: Int,
  next: [Paths],
  done: Int,
  digit: Int,
) {
  require done < layer.size, 0 <= digit, is_partly_next(machine, layer, length, next, done, digit)
  require is_dead(machine, machine.target(layer[done].state, digit))
  claim is_partly_next(machine, layer, length, next, done, digit + 1)

  target = machine.target(layer[done].state, digit)
  prove every bound: AnyNumber {
    row_below(machine, layer, done, digit + 1, bound.value)
      == row_below(machine, layer, done, digit, bound.value)
  } by {
    exhausted_count(machine, target, max(bound.value, 1))
  }
}

// The strings of an entry, with one more digit, are added to `slot`, which may be a new one.
proof fn adding(
  machine: Machine,
  layer: [Paths],
  length: Int,
  before: [Paths],
  after: [Paths],
  done: Int,
  digit: Int,
  slot: Int,
) {
  require length >= 0,
    is_layer(machine, layer, length),
    done < layer.size,
    0 <= digit < machine.radix
  require is_partly_next(machine, layer, length, before, done, digit)
  require 0 <= slot <= before.size, after.size == max(before.size, slot + 1)
  require after
    == if slot < before.size {
      before.with_item_at(slot, after[slot])
    } else {
      before + [after[slot]]
    }

  require after[slot].state == machine.target(layer[done].state, digit)
  require slot == before.size or before[slot].state == after[slot].state
  require after[slot].count.value()
    == layer[done].count.value() + if slot < before.size { before[slot].count.value() } else { 0 }
  claim is_partly_next(machine, layer, length, after, done, digit + 1)

  target = after[slot].state
  prove reaches(machine, length + 1, target)
  prove has_targets(machine, layer, length, after, done, digit + 1)
  prove every bound: AnyNumber {
    members_below(machine, after, bound.value) - members_below(machine, before, bound.value)
      == row_below(machine, layer, done, digit + 1, bound.value)
        - row_below(machine, layer, done, digit, bound.value)
  }
}

proof fn row_is_done(machine: Machine, layer: [Paths], length: Int, next: [Paths], done: Int) {
  require is_layer(machine, layer, length), done < layer.size
  require is_partly_next(machine, layer, length, next, done, machine.radix)
  claim is_partly_next(machine, layer, length, next, done + 1, 0)

  prove every bound: AnyNumber {
    if bound.value >= 0 {
      members_below(machine, layer[..done + 1], machine.radix * bound.value)
        == members_below(machine, layer[..done], machine.radix * bound.value)
          + row_below(machine, layer, done, machine.radix, bound.value)
    }
  } by {
    if bound.value >= 0 {
      counting.lower_is_below_multiple(machine, layer[done].state, bound.value)
    }
  }
}

proof fn next_is_layer(machine: Machine, layer: [Paths], length: Int, next: [Paths]) {
  require length >= 0,
    is_layer(machine, layer, length),
    is_partly_next(machine, layer, length, next, layer.size, 0)
  claim is_layer(machine, next, length + 1)

  prove every state in 0..machine.accepts.size {
    if reaches(machine, length + 1, state) { is_dead(machine, state) or lists(next, state) }
  }
}

// The verdicts for a prefix give those for a longer one, in the layer below.
proof fn verdicts_follow(
  machine: Machine,
  layer: [Paths],
  position: Int,
  verdicts: [Bool],
  prefix: Int,
  digit: Int,
) {
  require position >= 0, is_layer(machine, layer, position), 0 <= digit < machine.radix
  require are_verdicts(machine, verdicts, position + 1, prefix)
  claim are_reached(machine, layer, position)
  claim every paths in layer {
    verdicts[machine.target(paths.state, digit)]
      == machine.holds(paths.state, machine.radix * prefix + digit)
  }
}

// A state that the layer leaves out is dead, so its old verdict is still right.
proof fn verdicts_are_renewed(
  machine: Machine,
  layer: [Paths],
  position: Int,
  before: [Bool],
  after: [Bool],
  prefix: Int,
  longer: Int,
) {
  require is_layer(machine, layer, position), are_verdicts(machine, before, position + 1, prefix)
  require after.size == before.size
  require every state, verdict in after {
    verdict == if lists(layer, state) { machine.holds(state, longer) } else { before[state] }
  }

  claim are_verdicts(machine, after, position, longer)

  prove every state in 0..after.size {
    if is_dead(machine, state) { not machine.holds(state, longer) }
  } by {
    if is_dead(machine, state) { dead_has_nothing(machine, state, longer) }
  }
}

// How many members have at most `length` digits.
spec fn count_to_length(machine: Machine, length: Int) -> Int {
  plain_count(machine, 0, power(machine.radix, length))
}

spec fn round_finds_member(machine: Machine, length: Int) -> Bool {
  count_to_length(machine, length) < count_to_length(machine, length + machine.accepts.size)
}

proof fn counts_grow_with_length(machine: Machine, shorter: Int, longer: Int) {
  require 0 <= shorter <= longer
  claim count_to_length(machine, shorter) <= count_to_length(machine, longer)
  decreases longer - shorter

  if shorter < longer { counts_grow_with_length(machine, shorter, longer - 1) }
}

// In a reduced machine, a state with no member above 0 is like the one that a 0 leads to, and so
// it's the same one.
proof fn only_zero_loops(machine: Machine, state: Int) {
  require is_reduced(machine), 0 <= state < machine.accepts.size
  require plain_count(machine, state, power(machine.radix, machine.accepts.size))
    <= plain_count(machine, state, 1)
  claim machine.target(state, 0) == state

  prove every rest: AnyNumber {
    machine.holds(machine.target(state, 0), rest.value) == machine.holds(state, rest.value)
  } by {
    reads_digit(machine, state, 0, rest.value)
    pumping.has_short_member(machine, state, rest.value)
  }

  prove canonical.are_alike(machine, machine.target(state, 0), machine, state)
}

proof fn empty_is_dead(machine: Machine, state: Int) {
  require is_reduced(machine), 0 <= state < machine.accepts.size
  require every number: AnyNumber { not machine.holds(state, number.value) }
  claim is_dead(machine, state)

  prove every digit in 0..machine.radix {
    canonical.are_alike(machine, machine.target(state, digit), machine, state)
  } by {
    prove every rest: AnyNumber { not machine.holds(machine.target(state, digit), rest.value) } by {
      reads_digit(machine, state, digit, rest.value)
    }
  }
}

proof fn only_zero_is_exhausted(machine: Machine, state: Int) {
  require is_reduced(machine), 0 <= state < machine.accepts.size
  require plain_count(machine, state, power(machine.radix, machine.accepts.size))
    <= plain_count(machine, state, 1)
  claim is_exhausted(machine, state)

  only_zero_loops(machine, state)
  prove every digit in 1..machine.radix { is_dead(machine, machine.target(state, digit)) } by {
    prove every rest: AnyNumber { not machine.holds(machine.target(state, digit), rest.value) } by {
      pumping.has_short_member(machine, state, digit + machine.radix * rest.value)
    }

    empty_is_dead(machine, machine.target(state, digit))
  }
}

proof fn some_entry_grows(machine: Machine, layer: [Paths], bound: Int) {
  require bound >= 1, every paths in layer { paths.count.value() >= 1 }
  claim members_below(machine, layer, 1) <= members_below(machine, layer, bound)
  claim if members_below(machine, layer, 1) == members_below(machine, layer, bound) {
    every paths in layer {
      plain_count(machine, paths.state, bound) <= plain_count(machine, paths.state, 1)
    }
  }

  decreases layer.size

  if layer.last() is some(last) {
    some_entry_grows(machine, layer[..layer.size - 1], bound)
    counting.count_grows(machine, last.state, 1, bound)
  }
}

proof fn something_is_longer(machine: Machine, layer: [Paths], length: Int) {
  require is_reduced(machine), length >= 0, is_layer(machine, layer, length)
  require any paths in layer { not is_exhausted(machine, paths.state) }
  claim round_finds_member(machine, length)

  bound = power(machine.radix, machine.accepts.size)
  layer_counts(machine, layer, length, 1)
  layer_counts(machine, layer, length, bound)
  some_entry_grows(machine, layer, bound)
  big.exponents_add(machine.radix, length, machine.accepts.size)
  if not round_finds_member(machine, length) {
    prove every paths in layer { is_exhausted(machine, paths.state) } by {
      only_zero_is_exhausted(machine, paths.state)
    }
  }
}
