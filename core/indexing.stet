// Finds the member that has a given number of members below it.
//
// It counts the strings of low digits that lead to each state, for longer and longer strings, until
// they hold enough members. Those counts then pick the member's digits, from the highest down.

part proofs/indexing

import big { Nat, power }
import ./canonical { is_reduced }
import ./counter { Counter }
import ./counting { count_below, plain_count }
import ./digits { Digit, Radix, number_of, spelled }
import ./machine { AnyNumber, Machine, State, reads_digit }
import ./minimize { Minimal }
import ./proofs/pumping

// How many strings of digits, all of one length, lead to each state. States that accept nothing
// are left out, so that a sparse set's counts stay small however long its members are.
type Layer = List<Paths>
type Paths { state: State, count: Counter }

// Returns none if the set has no more than `index` members.
pub fn member_at(minimal: Minimal, index: Nat) -> Nat? {
  claim terminates
  claim if result is some(member) {
    minimal.machine.holds(0, member.value())
      and plain_count(minimal.machine, 0, member.value()) == index.value()
  } else {
    every bound: AnyNumber {
      plain_count(minimal.machine, 0, bound.value) <= index.value()
    }
  }

  Ascent.new(minimal.machine).finish(index)
}

// Returns none if no more than `index` members are below `end`, and never searches much past that.
pub fn member_below(minimal: Minimal, index: Nat, end: Nat) -> Nat? {
  claim terminates
  claim if result is some(member) {
    member.value() < end.value()
      and minimal.machine.holds(0, member.value())
      and plain_count(minimal.machine, 0, member.value()) == index.value()
  } else {
    plain_count(minimal.machine, 0, end.value()) <= index.value()
  }

  machine = minimal.machine
  var ascent = Ascent.new(machine)
  for _ in 0..length_to_count_at(machine.radix, index, end) {
    if ascent.outlook(index) is not :longer { break }
    ascent.climb()
  }

  if ascent.outlook(index) is :longer and count_below(machine, end).compare(index) <= 0 {
    return none
  }

  member = try ascent.finish(index)
  if member.compare(end) < 0 { member } else { none }
}

// How many digits to search before counting whether the member is below `end` at all. That count
// takes about as long as a search to the end. Made early, it would hold up a short member, and made
// late, it would double the wait for none.
//
// A member is at least its index. So a long index is counted at once, and for any other, the search
// first goes a quarter of the end's length further.
fn length_to_count_at(radix: Radix, index: Nat, end: Nat) -> Int {
  if index.bit_length() > end.bit_length() / 2 { return 0 }
  (index.bit_length() + end.bit_length() / 4) / u64(radix - 1).bit_width()
}

// The search for a member's length. `layer` is for the strings of `length` digits.
//
// Only the layers at 0, 1, 4, 9 and so on are kept, and the rest are worked out again later. That
// takes twice the time, and about the square root of the memory.
type Ascent { walker: Walker, layer: Layer, length: Int = 0, checkpoints: List<Layer> = [] }

// Whether the member at an index is within the length so far, may be longer, or doesn't exist.
type Outlook = within | longer | missing

fn Ascent.new(machine: Machine) -> Ascent {
  claim result.is_sound(machine)

  Ascent { walker: Walker.new(machine), layer: first_layer() }
}

fn Ascent.outlook(self, index: Nat) -> Outlook {
  spec machine = @walker.machine

  proved require @is_sound(machine), is_reduced(machine)
  claim (result is :within) == (index.value() < count_to_length(machine, @length))
  claim if result is :longer { round_finds_member(machine, @length) }
  claim if result is :missing { is_answer(machine, index.value(), none) }

  proof members_with_prefix(machine, @layer, @length, 0)
  members = members_among(@layer, state => @walker.machine.accepts[state])
  if members.compare(index) > 0 { return :within }
  if @layer.all(paths => @walker.is_exhausted(paths.state)) {
    proof nothing_is_longer(machine, @layer, @length)
    return :missing
  }

  proof something_is_longer(machine, @layer, @length)
  :longer
}

// Goes on to the strings that have one more digit.
fn Ascent.climb(edit self) {
  proved require @is_sound(@walker.machine)
  claim @is_sound(old @walker.machine) and @length == old @length + 1

  if @length == @checkpoints.size * @checkpoints.size { @checkpoints.push(@layer) }
  @layer = @walker.next_layer(@layer, proof_only(@length))
  @length += 1
}

// Climbs until the member's length is known, and then finds its digits.
fn Ascent.finish(take self, index: Nat) -> Nat? {
  spec machine = (old @walker).machine

  proved require @is_sound(machine), is_reduced(machine)
  claim terminates
  claim is_answer(machine, index.value(), result)

  // This ends, since each round of as many digits as there are states finds another member.
  var ascent = self
  spec var round = ascent.length
  loop {
    invariant 0 <= round <= ascent.length < round + machine.accepts.size
    invariant ascent.length == round or round_finds_member(machine, round)
    decreases (
      max(index.value() + 1 - count_to_length(machine, round), 0),
      round + machine.accepts.size - ascent.length,
    )

    match ascent.outlook(index) {
      :within => return ascent.descend(index)
      :missing => return none
      :longer => {
        proof counts_grow_with_length(machine, round, ascent.length)
        ascent.climb()
        spec round = if ascent.length == round + machine.accepts.size {
          ascent.length
        } else {
          round
        }
      }
    }
  }
}

// Picks the member's digits from the highest down, and uses up the checkpoints one at a time.
fn Ascent.descend(edit self, index: Nat) -> Nat {
  spec machine = (old @walker).machine

  proved require @is_sound(machine), index.value() < count_to_length(machine, @length)
  claim terminates
  claim is_member_at(machine, index.value(), result.value())

  @layer = Layer()  // No digit is picked by the last layer, and it's often the largest.
  var picker = Picker { index, has_prefix: @walker.machine.accepts }
  while @checkpoints.pop() is some(checkpoint) {
    spec unpicked = @length - picker.prefix.size

    invariant @walker.is_ready(machine) and are_checkpoints(machine, @checkpoints, unpicked)
    invariant picker.is_on_track(machine, unpicked, index.value())

    start = @checkpoints.size * @checkpoints.size
    layers = @walker.layers_from(checkpoint, start, @length - picker.prefix.size)
    for at, layer in reverse layers {
      invariant @length - picker.prefix.size == start + at

      picker.pick_digit(@walker.machine, layer, proof_only(start + at), proof_only(index))
    }
  }

  number_of(picker.prefix.reversed(), @walker.machine.radix)
}

// The empty string leads to the start.
fn first_layer() -> Layer {
  claim result.size == 1 and result[0].state == 0 and result[0].count.value() == 1

  var count = Counter.zero()
  count.reset(1)
  [Paths { state: 0, count }]
}

// Counts the layer's strings that lead to a state which passes the test.
fn members_among(layer: Layer, is_member: fn(State) -> Bool) -> Nat {
  claim result.value()
    == layer.sum(paths => if is_member(paths.state) { paths.count.value() } else { 0 })

  var total = Counter.zero()
  for paths in layer {
    if is_member(paths.state) { total.add(paths.count) }
  }

  total.to_nat()
}

// Steps from one layer to the next. `slots` says where each state is in the layer being built.
type Walker { machine: read Machine, is_dead: List<Bool>, slots: List<u32?> }

fn Walker.new(machine: Machine) -> Walker {
  claim result.is_ready(machine)

  is_dead = List.filled_by(machine.size(), state => {
    not machine.accepts[state]
      and every digit in 0..machine.radix { machine.next(state, digit) == state }
  })

  Walker { machine, is_dead, slots: List<u32?>.filled(machine.size(), none) }
}

// Returns true if the state accepts no number but 0. A minimal machine has at most two such states.
fn Walker.is_exhausted(self, state: State) -> Bool {
  claim if @is_ready(@machine) and state < @machine.accepts.size {
    result == is_exhausted(@machine, state)
  }

  @machine.next(state, 0) == state
    and every digit in 1..@machine.radix { @is_dead[@machine.next(state, digit)] }
}

inline fn Walker.next_layer(edit self, layer: Layer, length: ProofOnly<Int>) -> Layer {
  proved require @is_ready(@machine), length >= 0, is_layer(@machine, layer, length)
  claim @is_ready(old @machine) and is_layer(@machine, result, length + 1)

  var next = List<Paths>()
  for done, paths in layer {
    for digit in 0..@machine.radix {
      invariant @is_filling(next) and @machine == old @machine

      // `next` counts the strings that have been extended so far.
      invariant is_partly_next(@machine, layer, length, next, done, digit)

      spec before = next
      target = @machine.next(paths.state, digit)
      if @is_dead[target] {
        proof skipping(@machine, layer, length, next, done, digit)
        continue
      }

      if @slots[target] is some(slot) {
        next[slot].count.add(paths.count)
        proof adding(@machine, layer, length, before, next, done, digit, slot)
      } else {
        @slots[target] = u32(next.size)
        next.push(Paths { state: target, count: paths.count })
        proof adding(@machine, layer, length, before, next, done, digit, before.size)
      }
    }

    proof row_is_done(@machine, layer, length, next, done)
  }

  for done, paths in next {
    invariant every state, known in @slots {
      if known is some(slot) { done <= slot < next.size and next[slot].state == state }
    }

    @slots[paths.state] = none
  }

  proof next_is_layer(@machine, layer, length, next)
  next
}

// Works out the layers for the lengths from `start` up to `end`, given the first of them.
fn Walker.layers_from(edit self, take first: Layer, start: Int, end: Int) -> List<Layer> {
  proved require @is_ready(@machine), 0 <= start < end, is_layer(@machine, first, start)
  claim terminates
  claim @is_ready(old @machine) and result.size == end - start
  claim every at, layer in result { is_layer(@machine, layer, start + at) }

  var layers: List<Layer> = [first]
  for length in start..end - 1 {
    layers.push(@next_layer(layers[length - start], proof_only(length)))
  }

  layers
}

// The digits that have been picked, with the highest first, and the member's index among those that
// begin with them. `has_prefix` says which states of the last layer accept that prefix.
type Picker { index: Nat, has_prefix: List<Bool>, prefix: List<Digit> = [] }

// Picks the next digit, given the layer for all of the digits that are lower than it.
fn Picker.pick_digit(
  edit self,
  machine: Machine,
  layer: Layer,
  position: ProofOnly<Int>,
  wanted: ProofOnly<Nat>,
) {
  proved require position >= 0, is_layer(machine, layer, position)
  proved require @is_on_track(machine, position + 1, wanted.value())
  claim @is_on_track(machine, position, wanted.value()) and @prefix.size == old @prefix.size + 1

  spec first = machine.radix * @prefix_value(machine)
  spec place = power(machine.radix, position)
  for digit in 0..machine.radix {
    invariant plain_count(machine, 0, (first + digit) * place) + @index.value() == wanted.value()

    proof verdicts_follow(machine, layer, position, @has_prefix, @prefix_value(machine), digit)
    proof members_with_prefix(machine, layer, position, first + digit)
    members = members_among(layer, state => @has_prefix[machine.next(state, digit)])
    prove members.value() == members_with(machine, layer, first + digit)
    if @index.checked_sub(members) is some(rest) {
      @index = rest
      continue
    }

    verdicts = layer.map(paths => @has_prefix[machine.next(paths.state, digit)])
    for at, paths in layer {
      invariant @has_prefix.size == machine.accepts.size

      @has_prefix[paths.state] = verdicts[at]
    }

    proof verdicts_are_renewed(
      machine,
      layer,
      position,
      old @has_prefix,
      @has_prefix,
      @prefix_value(machine),
      first + digit,
    )
    prove (@prefix + [Digit(digit)]).reversed()[1..] == @prefix.reversed()
    @prefix.push(Digit(digit))
    return
  }

  panic("more than `index` members begin with the prefix")
}
