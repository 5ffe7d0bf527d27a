// Finds the member that has a given number of members below it.
//
// It counts the strings of low digits that lead to each state, for longer and longer strings, until
// they hold enough members. Those counts then pick the member's digits, from the highest down.

import big { Nat }
import ./counter { Counter }
import ./digits { Digit, number_of }
import ./machine { Machine, State }

// How many strings of digits, all of one length, lead to each state. States that accept nothing
// are left out, so that a sparse set's counts stay small however long its members are.
type Layer = List<Paths>
type Paths { state: State, count: Counter }

// Returns none if the set has no more than `index` members. The machine has to be minimal.
pub fn member_at(machine: Machine, index: Nat) -> Nat? {
  var walker = Walker.new(machine), layer = first_layer(), length = 0

  // Only the layers at 0, 1, 4, 9 and so on are kept, and the rest are worked out again later. That
  // takes twice the time, and about the square root of the memory.
  var checkpoints = List<Layer>()
  while members_among(layer, state => machine.accepts[state]).compare(index) <= 0 {
    if layer.all(paths => walker.is_exhausted(paths.state)) { return none }
    if length == checkpoints.size * checkpoints.size { checkpoints.push(layer) }
    layer = walker.next_layer(layer)
    length += 1
  }

  var search = Search { index, has_prefix: machine.accepts }
  while checkpoints.pop() is some(checkpoint) {
    first_position = checkpoints.size * checkpoints.size
    var layers: List<Layer> = [checkpoint]
    while first_position + layers.size < length - search.prefix.size {
      layers.push(walker.next_layer(layers[layers.size - 1]))
    }

    for low_digits in reverse layers { search.pick_digit(machine, low_digits) }
  }

  number_of(search.prefix.reversed(), machine.radix)
}

// The empty string leads to the start.
fn first_layer() -> Layer {
  var count = Counter.zero()
  count.reset(1)
  [Paths { state: 0, count }]
}

// Counts the layer's strings that lead to a state which passes the test.
fn members_among(layer: Layer, is_member: fn(State) -> Bool) -> Nat {
  var total = Counter.zero()
  for paths in layer {
    if is_member(paths.state) { total.add(paths.count) }
  }

  total.to_nat()
}

// Steps from one layer to the next. `slots` says where each state is in the layer being built.
type Walker { machine: read Machine, is_dead: List<Bool>, slots: List<u32?> }

fn Walker.new(machine: Machine) -> Walker {
  is_dead = List.filled_by(machine.size(), state => {
    not machine.accepts[state]
      and every digit in 0..machine.radix { machine.next(state, digit) == state }
  })

  Walker { machine, is_dead, slots: List<u32?>.filled(machine.size(), none) }
}

// Returns true if the state accepts no number but 0. A minimal machine has at most two such states.
fn Walker.is_exhausted(self, state: State) -> Bool {
  @machine.next(state, 0) == state
    and every digit in 1..@machine.radix { @is_dead[@machine.next(state, digit)] }
}

fn Walker.next_layer(edit self, layer: Layer) -> Layer {
  var next = List<Paths>()
  for paths in layer {
    for digit in 0..@machine.radix {
      target = @machine.next(paths.state, digit)
      if @is_dead[target] { continue }
      if @slots[target] is some(slot) {
        next[slot].count.add(paths.count)
      } else {
        @slots[target] = u32(next.size)
        next.push(Paths { state: target, count: paths.count })
      }
    }
  }

  for paths in next { @slots[paths.state] = none }
  next
}

// The digits that have been picked, with the highest first, and the member's index among those that
// begin with them. `has_prefix` says which states of the last layer accept that prefix.
type Search { index: Nat, has_prefix: List<Bool>, prefix: List<Digit> = [] }

// Picks the next digit, given the layer for all of the digits that are lower than it.
fn Search.pick_digit(edit self, machine: Machine, layer: Layer) {
  for digit in 0..machine.radix {
    members = members_among(layer, state => @has_prefix[machine.next(state, digit)])
    if @index.checked_sub(members) is some(rest) {
      @index = rest
      continue
    }

    verdicts = layer.map(paths => @has_prefix[machine.next(paths.state, digit)])
    for at, paths in layer { @has_prefix[paths.state] = verdicts[at] }
    @prefix.push(Digit(digit))
    return
  }

  panic("more than `index` members begin with the prefix")
}
