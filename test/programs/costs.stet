// Measures what the programs in this folder use.

import big { Nat }
import unix

pub fn nat(value: Int) -> Nat { Nat.from_u64(u64(value)) }

pub fn confirm(is_right: Bool) {
  if not is_right { panic("a wrong answer") }
}

// The most memory that the process has had. It never falls, so each case needs its own process.
pub fn peak_megabytes() -> Int {
  :ok(_, _, bytes) = Process.resource_usage() else panic("the process can't be measured")
  bytes / 1_000_000
}
