// The kinds of mistake, in the words of README.md, as a test of two printed codes.

import ../core/slips { Slip }
import ./written { printed }

pub fn is_slip(kind: Slip, code: [Int], typed: [Int]) -> Bool {
  changed = List.filled_by(code.size, at => at).filter(at => code[at] != typed[at])
  if kind is :wrong_digit { return changed.size == 1 }

  [left, right] = changed else return false
  changed_places = typed[left] == code[right] and typed[right] == code[left]
  match kind {
    :swap => right == left + 1 and changed_places
    :jump_swap => right == left + 2 and changed_places
    else => right == left + 1 and code[left] == code[right] and typed[left] == typed[right]
  }
}

// Lists every mistake in order, as a valid code and what it's typed as, by trying each two codes.
pub fn mistakes_in(valid: [Bool], kind: Slip, radix: Int, width: Int) -> List<(Int, Int)> {
  codes = List.filled_by(valid.size, code => printed(code, radix, width))
  var mistakes = List<(Int, Int)>()
  for code, digits in codes {
    if not valid[code] { continue }
    for typed, other in codes {
      if is_slip(kind, digits, other) { mistakes.push((code, typed)) }
    }
  }

  mistakes
}
