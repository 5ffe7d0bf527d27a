// Giving a finished set another state limit.

import big { Nat }
import digitsets { Base, TooManyStates }
import ./summaries { summary }

test "a higher limit allows an audit that was refused, and the first set keeps its own" {
  first = Base(10, max_states: 200).remainder(97, 1)
  expect first.audit(:swap, 12) fails TooManyStates { limit: 200 }

  raised = first.with_max_states(10_000)
  expect summary(raised.audit(:swap, 12)) == "0 of 102061855667, none"

  expect first.base.max_states == 200
  expect first.audit(:swap, 12) fails TooManyStates { limit: 200 }
}

test "a higher limit allows codes at risk that were refused" {
  all = Base(10, max_states: 50).everything()
  expect all.codes_at_risk(:wrong_digit, 100) fails TooManyStates { limit: 50 }

  risky = all.with_max_states(1_000_000).codes_at_risk(:wrong_digit, 100)
  expect risky.equals(Base(10).below(Nat.from_u64(10).pow(100)))
  expect risky.base.max_states == 1_000_000
}

test "a lower limit keeps the members, and holds for later work" {
  first = Base(10).remainder(7, 0)
  lowered = first.with_max_states(50)
  expect lowered.equals(first) and lowered.state_count() == 7
  expect lowered.count(0, 1000) == Nat.from_u64(143)

  expect lowered.complement().base.max_states == 50
  expect lowered.shift(1_000_000_000_000) fails TooManyStates { limit: 50 }
  expect first.shift(1_000_000_000_000).state_count() == 86
}

test "a lower limit refuses an audit, codes at risk and a new set that were allowed" {
  first = Base(10).remainder(97, 1)
  expect first.codes_at_risk(:swap, 12).is_empty()

  lowered = first.with_max_states(200)
  expect lowered.audit(:swap, 12) fails TooManyStates { limit: 200 }
  expect lowered.codes_at_risk(:swap, 12) fails TooManyStates { limit: 200 }
  expect lowered.base.remainder(997, 0) fails TooManyStates { limit: 200 }
}

test "a combination still keeps to the lower limit" {
  base = Base(10, max_states: 50)
  (sevens, elevens) = (base.remainder(7, 0), base.remainder(11, 0))
  expect sevens.with_max_states(100).intersection(elevens) fails TooManyStates { limit: 50 }
  expect sevens.intersection(elevens.with_max_states(100)) fails TooManyStates { limit: 50 }

  both = sevens.with_max_states(100).intersection(elevens.with_max_states(100))
  expect both.equals(Base(10).remainder(77, 0)) and both.base.max_states == 100
}

test "the last limit is the one that holds, for new sets from its base too" {
  empty = Base(10, max_states: 10).nothing().with_max_states(500).with_max_states(200)
  expect empty.base.max_states == 200
  expect empty.base.remainder(97, 0).equals(Base(10).remainder(97, 0))
}

test "a limit below the set's own states is refused" {
  sevens = Base(10).remainder(7, 0)
  expect sevens.with_max_states(7).equals(sevens)
  expect sevens.with_max_states(6) fails TooManyStates { limit: 6 }
  expect sevens.with_max_states(1) fails TooManyStates { limit: 1 }
}

test "a new limit needs room for the finished set, and not for the work that made it" {
  expect Base(10, max_states: 2).below(1) fails TooManyStates { limit: 2 }
  expect Base(10).below(1).with_max_states(2).state_count() == 2
}

test "a new limit may be above the default for a large base" {
  odd = Base(1000).remainder(2, 1).with_max_states(0xffff_ffff)
  expect odd.base.radix == 1000 and odd.base.max_states == 0xffff_ffff
}
