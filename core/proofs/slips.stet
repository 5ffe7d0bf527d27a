// Lemmas about which digits a slip can change.

part of slips

// A window has the same digits with more to its left.
proof fn window_digits(kind: Slip, radix: Radix, window: Int, high: Int) {
  require 0 <= window < power(radix, kind.span), high >= 0

  spec code = window + power(radix, kind.span) * high
  spec (a, b, c) = (window % radix, window / radix % radix, window / radix / radix % radix)
  claim code % radix == a
  claim if kind.span >= 2 { code / radix % radix == b }
  claim if kind.span == 3 { code / radix / radix % radix == c }
  claim if kind.span == 1 { window == a }
  claim if kind.span == 2 { window == a + radix * b and window / radix == b }
  claim if kind.span == 3 {
    window == a + radix * (b + radix * c) and window / radix / radix == c
  }

  lowest_digit(radix, window, kind.span, high)
  if kind.span >= 2 { lowest_digit(radix, window / radix, kind.span - 1, high) }
}

proof fn lowest_digit(radix: Radix, low: Int, length: Int, high: Int) {
  require length >= 1, 0 <= low < power(radix, length), high >= 0

  spec code = low + power(radix, length) * high
  claim code % radix == low % radix
    and code / radix == low / radix + power(radix, length - 1) * high
  claim 0 <= low / radix < power(radix, length - 1)
}

// A jump swap exchanges a window's outer digits, unless they're equal.
pub proof fn jump_swap_of(radix: Radix, low: Int, middle: Int, top: Int, rest: Int) {
  require 0 <= low < radix, 0 <= middle < radix, 0 <= top < radix, rest >= 0

  spec code = low + radix * (middle + radix * (top + radix * rest))
  claim Slip.jump_swap.lowest_typos(radix, code)
    == if low != top { [top + radix * (middle + radix * (low + radix * rest))] } else { [] }

  big.division_is_unique(code / radix, radix, top + radix * rest, middle)
}

// A slip stays within its window.
pub proof fn keeps_higher_digits(kind: Slip, radix: Radix, window: Int, high: Int) {
  require 0 <= window < power(radix, kind.span), high >= 0

  spec (typos, above) = (kind.lowest_typos(radix, window), power(radix, kind.span) * high)
  claim kind.lowest_typos(radix, window + above) == typos.map(typo => typo + above) by {
    cases kind
  }

  claim every typo in typos { 0 <= typo < power(radix, kind.span) and typo != window } by {
    cases kind
  }

  window_digits(kind, radix, window, high)
}

pub proof fn keeps_lower_digits(kind: Slip, radix: Radix, low: Int, position: Int, high: Int) {
  require position >= 0, 0 <= low < power(radix, position), high >= 0
  claim kind.typos_at(radix, low + power(radix, position) * high, position)
    == kind.lowest_typos(radix, high).map(typo => low + power(radix, position) * typo)
  decreases position

  if position > 0 {
    lowest_digit(radix, low, position, high)
    keeps_lower_digits(kind, radix, low / radix, position - 1, high)
  }
}

// A typo is never the code itself, and never has more digits than the width.
pub proof fn typos_are_codes(kind: Slip, radix: Radix, code: Int, width: Int, end: Int) {
  require 0 <= code < power(radix, width), end <= width
  claim every typo in kind.typos(radix, code, end) {
    0 <= typo < power(radix, width) and typo != code
  }

  decreases end

  if end >= kind.span {
    typos_are_codes(kind, radix, code, width, end - 1)
    typos_at_are_codes(kind, radix, code, width, end - kind.span)
  }
}

pub proof fn typos_at_are_codes(kind: Slip, radix: Radix, code: Int, width: Int, position: Int) {
  require 0 <= code < power(radix, width), 0 <= position <= width - kind.span
  claim every typo in kind.typos_at(radix, code, position) {
    0 <= typo < power(radix, width) and typo != code
  }

  decreases position

  if position > 0 {
    typos_at_are_codes(kind, radix, code / radix, width - 1, position - 1)

    return
  }

  size = power(radix, kind.span)
  (window, high) = (code % size, code / size)
  powers_multiply(radix, kind.span, width - kind.span)
  keeps_higher_digits(kind, radix, window, high)
}
