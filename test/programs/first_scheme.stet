// Audits README.md's first scheme at width 12, which has to take under a minute for each kind.

import digitsets { Base, Slip }
import ./costs { confirm, timed_within }

// These came from a separate program, which counts from the highest digit with no machine.
table mistakes_for(kind: Slip) -> Str {
  :wrong_digit => "4898918664"
  :swap        => "497089372"
  :jump_swap   => "397508972"
  :twin        => "16871094"
}

fn main() {
  decimal = Base(10, max_states: 3_000_000)
  ids = decimal.no_repeated_neighbors()
    .intersection(decimal.digit_sum(40))
    .intersection(decimal.remainder(97, 1))

  for kind in Slip.all {
    audit = timed_within("the first scheme, for {kind}", 1m, () => ids.audit(kind, width: 12))
    confirm("{audit.mistakes}" == mistakes_for(kind))

    // No slip changes a code by a multiple of 97.
    confirm(audit.missed.is_zero())
  }
}
