// Finds the member that has a given number of members below it.
//
// It counts the strings of low digits that lead to each state, for longer and longer strings, until
// they hold enough members. Those counts then pick the member's digits, from the highest down.

part proofs/indexing

import big { Nat, power }
import ./canonical { is_reduced }
import ./counter { Counter }
import ./counting { count_below, plain_count }
import ./digits { Digit, Radix, number_of, spelled }
import ./machine { AnyNumber, Machine, State, reads_digit }
import ./minimize { Minimal }
import ./proofs/pumping

// How many strings of digits, all of one length, lead to each state. States that accept nothing
// are left out, so that a sparse set's counts stay small however long its members are.
type Layer = List<Paths>
type Paths { state: State, count: Counter }

// Returns none if the set has no more than `index` members. Given an `end`, it may also give up on
// a member that isn't below that, and never searches much further.
pub fn member_at(minimal: Minimal, index: Nat, end: Nat? = none) -> Nat? {
  claim terminates
  claim if result is some(member) {
    minimal.machine.holds(0, member.value())
      and plain_count(minimal.machine, 0, member.value()) == index.value()
  } else if end is some(last) {
    plain_count(minimal.machine, 0, last.value()) <= index.value()
  } else {
    every bound: AnyNumber {
      plain_count(minimal.machine, 0, bound.value) <= index.value()
    }
  }

  machine = minimal.machine
  var walker = Walker.new(machine), layer = first_layer(), length = 0

  // Only the layers at 0, 1, 4, 9 and so on are kept, and the rest are worked out again later. That
  // takes twice the time, and about the square root of the memory.
  var checkpoints = List<Layer>()

  // The search ends, since each round of as many digits as there are states finds another member.
  spec var round = 0
  proof members_with_prefix(machine, layer, length, 0)
  while members_among(layer, state => machine.accepts[state]).compare(index) <= 0 {
    invariant walker.is_ready(machine) and length >= 0 and is_layer(machine, layer, length)
    invariant members_with(machine, layer, 0)
      == plain_count(machine, 0, power(machine.radix, length))
    invariant 0 <= round <= length < round + machine.accepts.size
    invariant length == round or round_finds_member(machine, round)
    decreases (
      max(index.value() + 1 - count_to_length(machine, round), 0),
      round + machine.accepts.size - length,
    )
    invariant every at, checkpoint in checkpoints {
      at * at < length and is_layer(machine, checkpoint, at * at)
    }

    if layer.all(paths => walker.is_exhausted(paths.state)) {
      proof nothing_is_longer(machine, layer, length)
      prove if end is some(last) {
        plain_count(machine, 0, AnyNumber { value: last.value() }.value) <= index.value()
      }

      return none
    }

    if end is some(last)
        and length == length_to_count_at(machine.radix, index, last)
        and count_below(machine, last).compare(index) <= 0 {
      return none
    }

    proof something_is_longer(machine, layer, length)
    proof counts_grow_with_length(machine, round, length)
    prove count_to_length(machine, round) <= index.value() and round_finds_member(machine, round)
    if length == checkpoints.size * checkpoints.size { checkpoints.push(layer) }
    layer = walker.next_layer(layer, proof_only(length))
    length += 1
    spec round = if length == round + machine.accepts.size { length } else { round }
    proof members_with_prefix(machine, layer, length, 0)
  }

  var picker = Picker { index, has_prefix: machine.accepts }
  while checkpoints.pop() is some(checkpoint) {
    spec unpicked = length - picker.prefix.size

    invariant walker.is_ready(machine) and picker.is_on_track(machine, unpicked, index.value())
    invariant 0 <= unpicked <= checkpoints.size * checkpoints.size
    invariant every at, earlier in checkpoints {
      at * at < unpicked and is_layer(machine, earlier, at * at)
    }

    first_position = checkpoints.size * checkpoints.size
    var layers: List<Layer> = [checkpoint]
    while first_position + layers.size < length - picker.prefix.size {
      invariant every at, each in layers { is_layer(machine, each, first_position + at) }

      layers.push(
        walker.next_layer(layers[layers.size - 1], proof_only(first_position + layers.size - 1))
      )
    }

    for at, low_digits in reverse layers {
      invariant length - picker.prefix.size == first_position + at

      picker.pick_digit(machine, low_digits, proof_only(first_position + at), proof_only(index))
    }
  }

  number_of(picker.prefix.reversed(), machine.radix)
}

// How many digits to search before counting whether the member is below `end` at all. That count
// takes about as long as a search to the end. Made early, it would hold up a short member, and made
// late, it would double the wait for none.
//
// A member is at least its index. So a long index is counted at once, and for any other, the search
// first goes a quarter of the end's length further.
fn length_to_count_at(radix: Radix, index: Nat, end: Nat) -> Int {
  if index.bit_length() > end.bit_length() / 2 { return 0 }
  (index.bit_length() + end.bit_length() / 4) / u64(radix - 1).bit_width()
}

// The empty string leads to the start.
fn first_layer() -> Layer {
  claim result.size == 1 and result[0].state == 0 and result[0].count.value() == 1

  var count = Counter.zero()
  count.reset(1)
  [Paths { state: 0, count }]
}

// Counts the layer's strings that lead to a state which passes the test.
fn members_among(layer: Layer, is_member: fn(State) -> Bool) -> Nat {
  claim result.value()
    == layer.sum(paths => if is_member(paths.state) { paths.count.value() } else { 0 })

  var total = Counter.zero()
  for paths in layer {
    if is_member(paths.state) { total.add(paths.count) }
  }

  total.to_nat()
}

// Steps from one layer to the next. `slots` says where each state is in the layer being built.
type Walker { machine: read Machine, is_dead: List<Bool>, slots: List<u32?> }

fn Walker.new(machine: Machine) -> Walker {
  claim result.is_ready(machine)

  is_dead = List.filled_by(machine.size(), state => {
    not machine.accepts[state]
      and every digit in 0..machine.radix { machine.next(state, digit) == state }
  })

  Walker { machine, is_dead, slots: List<u32?>.filled(machine.size(), none) }
}

// Returns true if the state accepts no number but 0. A minimal machine has at most two such states.
fn Walker.is_exhausted(self, state: State) -> Bool {
  claim if @is_ready(@machine) and state < @machine.accepts.size {
    result == is_exhausted(@machine, state)
  }

  @machine.next(state, 0) == state
    and every digit in 1..@machine.radix { @is_dead[@machine.next(state, digit)] }
}

fn Walker.next_layer(edit self, layer: Layer, length: ProofOnly<Int>) -> Layer {
  proved require @is_ready(@machine), length >= 0, is_layer(@machine, layer, length)
  claim @is_ready(old @machine) and is_layer(@machine, result, length + 1)

  var next = List<Paths>()
  for done, paths in layer {
    for digit in 0..@machine.radix {
      invariant @is_filling(next) and @machine == old @machine

      // `next` counts the strings that have been extended so far.
      invariant is_partly_next(@machine, layer, length, next, done, digit)

      spec before = next
      target = @machine.next(paths.state, digit)
      if @is_dead[target] {
        proof skipping(@machine, layer, length, next, done, digit)
        continue
      }

      if @slots[target] is some(slot) {
        next[slot].count.add(paths.count)
        proof adding(@machine, layer, length, before, next, done, digit, slot)
      } else {
        @slots[target] = u32(next.size)
        next.push(Paths { state: target, count: paths.count })
        proof adding(@machine, layer, length, before, next, done, digit, before.size)
      }
    }

    proof row_is_done(@machine, layer, length, next, done)
  }

  for done, paths in next {
    invariant every state, known in @slots {
      if known is some(slot) { done <= slot < next.size and next[slot].state == state }
    }

    @slots[paths.state] = none
  }

  proof next_is_layer(@machine, layer, length, next)
  next
}

// The digits that have been picked, with the highest first, and the member's index among those that
// begin with them. `has_prefix` says which states of the last layer accept that prefix.
type Picker { index: Nat, has_prefix: List<Bool>, prefix: List<Digit> = [] }

// Picks the next digit, given the layer for all of the digits that are lower than it.
fn Picker.pick_digit(
  edit self,
  machine: Machine,
  layer: Layer,
  position: ProofOnly<Int>,
  wanted: ProofOnly<Nat>,
) {
  proved require position >= 0, is_layer(machine, layer, position)
  proved require @is_on_track(machine, position + 1, wanted.value())
  claim @is_on_track(machine, position, wanted.value()) and @prefix.size == old @prefix.size + 1

  spec first = machine.radix * @prefix_value(machine)
  spec place = power(machine.radix, position)
  prove (@prefix_value(machine) + 1) * power(machine.radix, position + 1)
    == (first + machine.radix) * place
  for digit in 0..machine.radix {
    invariant plain_count(machine, 0, (first + digit) * place) + @index.value() == wanted.value()

    proof verdicts_follow(machine, layer, position, @has_prefix, @prefix_value(machine), digit)
    proof members_with_prefix(machine, layer, position, first + digit)
    members = members_among(layer, state => @has_prefix[machine.next(state, digit)])
    prove members.value() == members_with(machine, layer, first + digit)
    if @index.checked_sub(members) is some(rest) {
      @index = rest
      continue
    }

    verdicts = layer.map(paths => @has_prefix[machine.next(paths.state, digit)])
    for at, paths in layer {
      invariant @has_prefix.size == machine.accepts.size

      @has_prefix[paths.state] = verdicts[at]
    }

    proof verdicts_are_renewed(
      machine,
      layer,
      position,
      old @has_prefix,
      @has_prefix,
      @prefix_value(machine),
      first + digit,
    )
    prove (@prefix + [Digit(digit)]).reversed()[1..] == @prefix.reversed()
    @prefix.push(Digit(digit))
    return
  }

  panic("more than `index` members begin with the prefix")
}
