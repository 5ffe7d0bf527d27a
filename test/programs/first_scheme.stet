// Audits README.md's first scheme at width 12, which has to take under a minute for each kind.

import digitsets { Base, Slip }

// These came from a separate program, which counts from the highest digit with no machine.
table mistakes_for(kind: Slip) -> Str {
  :wrong_digit => "4898918664"
  :swap        => "497089372"
  :jump_swap   => "397508972"
  :twin        => "16871094"
}

fn main() {
  decimal = Base(10, max_states: 3_000_000)
  ids = decimal.no_repeated_neighbors()
    .intersection(decimal.digit_sum(40))
    .intersection(decimal.remainder(97, 1))

  for kind in Slip.all {
    start = Clock.monotonic()
    audit = ids.audit(kind, width: 12)
    time = Clock.monotonic() - start
    Console.print("{kind}: {audit.missed} of {audit.mistakes} are missed, in {time}")

    // No slip changes a code by a multiple of 97.
    if "{audit.mistakes}" != mistakes_for(kind) or not audit.missed.is_zero() {
      panic("a wrong answer")
    }

    if time > 1m { panic("too slow") }
  }
}
