// This isn't a .tests file, since the programs in test/ and slow/ use it too.

import big { Integer, Nat }

pub fn nat(value: i128) -> Nat {
  require value >= 0

  Integer.from_i128(value).magnitude
}
