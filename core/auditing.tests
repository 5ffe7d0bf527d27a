import ../tests/machines { SmallRadix, is_member, random_machine }
import ../tests/numbers { nat }
import ../tests/typos { mistakes_in }

test "an audit finds what trying each mistake does" (radix: SmallRadix, seed: u64, kind: Slip) {
  machine = random_machine(radix, 6, seed)
  enough =
    machine.size() * max(machine.size(), if kind is :jump_swap { radix * radix } else { radix })
  var width = 1
  while radix.pow(width) <= 130 {
    valid = List.filled_by(radix.pow(width), code => is_member(machine, code))
    mistakes = mistakes_in(valid, kind, radix, width)
    missed = mistakes.filter(((_, typed)) => valid[typed])
    expect audit(machine, kind, width, enough) == Audit {
      mistakes: nat(mistakes.size),
      missed: nat(missed.size),
      first_miss: missed.first()
        .map(((code, typed)) => Mistake { code: nat(code), typed: nat(typed) }),
    }

    width += 1
  }
}
