import ../tests/machines { SmallRadix, is_member, random_machine }
import ../tests/typos { mistakes_in }

test "the codes at risk are those with a missed mistake" (
  radix: SmallRadix,
  seed: u64,
  kind: Slip,
) {
  machine = random_machine(radix, 6, seed)
  var width = 1
  while radix.pow(width) <= 130 {
    valid = List.filled_by(radix.pow(width), code => is_member(machine, code))
    missed = mistakes_in(valid, kind, radix, width).filter(((_, typed)) => valid[typed])
    risky = machine_for(machine, kind, width, 10_000)
    for number in 0..valid.size * radix {
      expect is_member(risky, number) == missed.any(((code, _)) => code == number)
    }

    width += 1
  }
}
