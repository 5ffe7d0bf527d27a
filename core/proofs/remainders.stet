// Why the machine of remainders.stet accepts just the numbers that leave the remainder.

part of remainders

spec fn are_coprime(one: Int, other: Int) -> Bool {
  every divisor: Int {
    if divisor > 0 and one % divisor == 0 and other % divisor == 0 { divisor == 1 }
  }
}

spec fn Stage.modulus(self) -> Int { @common * @next_modulus }

spec fn Stage.is_sound(self, radix: Radix) -> Bool {
  @common >= 1
    and @next_modulus >= 1
    and radix % @common == 0
    and 0 <= @inverse < @next_modulus
    and (@inverse * (radix / @common) - 1) % @next_modulus == 0
}

spec fn are_stages(stages: [Stage], radix: Radix) -> Bool {
  stages.size >= 1
    and stages[stages.size - 1].common == 1
    and (every at in 0..stages.size - 1 { stages[at].common >= 2 })
    and (every stage in stages { stage.is_sound(radix) and stage.modulus() <= Int.max_value() })
    and every at in 1..stages.size { stages[at].modulus() == stages[at - 1].next_modulus }
}

spec fn Need.is_sound(self, stages: [Stage]) -> Bool {
  stages.get(@stage) is some(stage) and 0 <= @remainder < stage.modulus()
}

// The remainder that the rest has to leave, if the digit leaves it any chance.
spec fn Stage.solution(self, remainder: Int, digit: Int) -> Int? {
  if @common < 1 or @next_modulus < 1 or (remainder - digit) % @common != 0 { return none }
  ((remainder - digit) / @common).floor_mod(@next_modulus) * @inverse % @next_modulus
}

spec fn is_step(before: Need?, digit: Int, after: Need?, stages: [Stage]) -> Bool {
  need = before else return after is none
  if not need.is_sound(stages) { return true }
  remainder = stages[need.stage].solution(need.remainder, digit) else return after is none
  after is some(next)
    and next.remainder == remainder
    and next.stage == min(need.stage + 1, stages.size - 1)
}

proof fn is_multiple(number: Int, times: Int, divisor: Int) {
  require divisor >= 1, number == times * divisor
  claim number % divisor == 0
}

proof fn quotients_are_coprime(radix: Radix, modulus: Modulus, common: Int) {
  require common == modulus.gcd(radix)
  claim common >= 1 and are_coprime(radix / common, modulus / common)

  prove every divisor: Int {
    if divisor > 0 and radix / common % divisor == 0 and modulus / common % divisor == 0 {
      divisor == 1
    }
  } by {
    if divisor > 0 and radix / common % divisor == 0 and modulus / common % divisor == 0 {
      is_multiple(radix, radix / common / divisor, divisor * common)
      prove common % (divisor * common) == 0
    }
  }
}

// A number that leaves the remainder has a rest that leaves the solution.
proof fn solution_is_needed(stage: Stage, radix: Radix, remainder: Int, digit: Int, rest: Int) {
  require stage.is_sound(radix), 0 <= digit, 0 <= rest
  require (digit + radix * rest) % stage.modulus() == remainder
  claim stage.solution(remainder, digit) == rest % stage.next_modulus

  (common, modulus, factor) = (stage.common, stage.next_modulus, radix / stage.common)
  laps = (digit + radix * rest) / stage.modulus()
  owed = factor * rest - laps * modulus
  prove remainder - digit == owed * common
  is_multiple(remainder - digit, owed, common)
  prove (remainder - digit) / common == owed
  scaled = owed.floor_mod(modulus)
  excess = (stage.inverse * factor - 1) / modulus
  prove stage.inverse * factor == 1 + excess * modulus
  prove scaled == factor * rest - (laps + owed.floor_div(modulus)) * modulus
  division_is_unique(
    scaled * stage.inverse,
    modulus,
    rest / modulus + excess * rest - (laps + owed.floor_div(modulus)) * stage.inverse,
    rest % modulus,
  )
}

// And the other way around.
proof fn solution_is_enough(stage: Stage, radix: Radix, remainder: Int, digit: Int, rest: Int) {
  require stage.is_sound(radix), 0 <= digit, 0 <= rest, 0 <= remainder < stage.modulus()
  require stage.solution(remainder, digit) == rest % stage.next_modulus
  claim (digit + radix * rest) % stage.modulus() == remainder

  (common, modulus, factor) = (stage.common, stage.next_modulus, radix / stage.common)
  owed = (remainder - digit) / common
  prove remainder - digit == owed * common

  // Multiplying by `factor` undoes the inverse, apart from some laps of the modulus.
  scaled = owed.floor_mod(modulus)
  excess = (stage.inverse * factor - 1) / modulus
  more = rest / modulus - scaled * stage.inverse / modulus
  laps = scaled * excess + factor * more - owed.floor_div(modulus)
  prove factor * rest == owed + laps * modulus
}

// A step from a sound need gives a sound one.
proof fn step_is_sound(need: Need, digit: Int, after: Need?, stages: [Stage], radix: Radix) {
  require are_stages(stages, radix), need.is_sound(stages), is_step(need, digit, after, stages)
  claim if after is some(next) {
    next.is_sound(stages) and stages[next.stage].modulus() == stages[need.stage].next_modulus
  }
}

proof fn needs_hold(machine: Machine, needs: [Need?], stages: [Stage], state: Int, number: Int) {
  require are_stages(stages, machine.radix), needs.size == machine.accepts.size
  require every at, key in needs {
    machine.accepts[at] == (key is some(need) and need.remainder == 0)
  }

  require every at, key in needs {
    every digit in 0..machine.radix {
      is_step(key, digit, needs[machine.target(at, digit)], stages)
    }
  }

  require 0 <= state < needs.size, if needs[state] is some(need) { need.is_sound(stages) }
  claim machine.holds(state, number)
    == (number >= 0
      and needs[state] is some(need)
      and number % stages[need.stage].modulus() == need.remainder)
  decreases number

  if number <= 0 { return }
  (digit, rest) = (number % machine.radix, number / machine.radix)
  next = machine.target(state, digit)
  if needs[state] is some(need) {
    stage = stages[need.stage]
    if number % stage.modulus() == need.remainder {
      solution_is_needed(stage, machine.radix, need.remainder, digit, rest)
    }

    if stage.solution(need.remainder, digit) == rest % stage.next_modulus {
      solution_is_enough(stage, machine.radix, need.remainder, digit, rest)
    }
  }

  needs_hold(machine, needs, stages, next, rest)
}

spec fn needs_at(stage: Size, modulus: Int) -> List<Need?> {
  require modulus <= Int.max_value()
  claim result.size == max(modulus, 0)
  claim every at, key in result {
    key is some(need) and need.stage == stage and need.remainder == at
  }

  if modulus <= 0 {
    []
  } else {
    needs_at(stage, modulus - 1) + [some(Need { stage, remainder: modulus - 1 })]
  }
}

// Each sound need, at this stage and the later ones.
spec fn needs_from(stages: [Stage], first: Int) -> List<Need?> {
  claim every key in result { key is some(need) and need.is_sound(stages) }
  decreases stages.size - first

  if not 0 <= first < stages.size <= Size.max_items() or stages[first].modulus() > Int.max_value() {
    return []
  }

  needs_at(first, stages[first].modulus()) + needs_from(stages, first + 1)
}

// Only the start is at the first stage, unless that's the last one too.
spec fn possible_needs(stages: [Stage], remainder: Int) -> List<Need?> {
  require Int.min_value() <= remainder <= Int.max_value()

  if stages.size <= 1 { return [none] + needs_from(stages, 0) }
  [none, some(Need { stage: 0, remainder })] + needs_from(stages, 1)
}

// Each stage's modulus is at most half of the one before.
proof fn later_needs_are_few(stages: [Stage], radix: Radix, first: Int) {
  require are_stages(stages, radix), 0 <= first < stages.size <= Size.max_items()
  claim needs_from(stages, first).size < 2 * stages[first].modulus()
  claim needs_from(stages, first + 1).size < stages[first].modulus()
  decreases stages.size - first

  if first + 1 < stages.size { later_needs_are_few(stages, radix, first + 1) }
}

proof fn needs_from_has(stages: [Stage], radix: Radix, first: Int, need: Need) {
  require are_stages(stages, radix),
    need.is_sound(stages),
    0 <= first <= need.stage,
    stages.size <= Size.max_items()
  claim needs_from(stages, first).has(some(need))
  decreases need.stage - first

  if first < need.stage {
    needs_from_has(stages, radix, first + 1, need)
  } else {
    prove needs_from(stages, first)[need.remainder] == some(need)
  }
}

proof fn needs_are_few(stages: [Stage], radix: Radix, remainder: Int) {
  require are_stages(stages, radix),
    stages.size <= Size.max_items(),
    0 <= remainder < stages[0].modulus()

  spec needs = possible_needs(stages, remainder)
  claim needs.size <= stages[0].modulus() + 1
  claim needs.has(none) and needs.has(some(Need { stage: 0, remainder }))
  claim every key in needs {
    if key is some(need) { need.is_sound(stages) }
  }

  later_needs_are_few(stages, radix, 0)
  needs_from_has(stages, radix, 0, Need { stage: 0, remainder })
}
