// The kinds of typing mistake, and the typos that each can make of a code.

part proofs/slips

import big { power }
import ./digits { Radix, powers_multiply }

// `span` is how many adjacent digits a slip involves.
pub table Slip | span: Int {
  wrong_digit  | 1  // 1 to 2
  swap         | 2  // 12 to 21
  jump_swap    | 3  // 132 to 231
  twin         | 2  // 11 to 22
}

// All that one slip can make of a code, for claims.
pub spec fn Slip.typos(self, radix: Radix, code: Int, width: Int) -> List<Int> {
  decreases width

  if width < @span { return [] }
  @typos(radix, code, width - 1) + @typos_at(radix, code, width - @span)
}

// Those of them that leave just the lowest `position` digits to the right of the slip.
pub spec fn Slip.typos_at(self, radix: Radix, code: Int, position: Int) -> List<Int> {
  decreases position

  if position <= 0 { return @lowest_typos(radix, code) }
  @typos_at(radix, code / radix, position - 1).map(rest => code % radix + radix * rest)
}

// Those in which the slip takes in the last digit. The code ends in the digits c, b and a.
pub spec fn Slip.lowest_typos(self, radix: Radix, code: Int) -> List<Int> {
  opaque

  (a, b, c) = (code % radix, code / radix % radix, code / radix / radix % radix)
  others = range_list(0, radix).filter(digit => digit != a)
  match self {
    :wrong_digit => others.map(other => code + (other - a))
    :swap => if a != b { [code + (b - a) + radix * (a - b)] } else { [] }
    :jump_swap => if a != c { [code + (c - a) + radix * radix * (a - c)] } else { [] }
    :twin => if a == b { others.map(other => code + (other - a) * (radix + 1)) } else { [] }
  }
}

// A slip comes down to a choice of two digits, or three for a jump swap. Each way to make all but
// the last choice counts as a state, so that the state limit bounds the work in a large base too.
pub fn Slip.ways_to_begin(self, radix: Radix) -> Int {
  if self is :jump_swap { radix * radix } else { radix }
}

// Returns all that the slip can make of a window, which is a number of `span` digits.
pub fn Slip.retyped(self, radix: Radix, window: Int) -> List<Int> {
  claim if 0 <= window < power(radix, @span) { result == @lowest_typos(radix, window) }

  proof if 0 <= window < power(radix, @span) { window_digits(self, radix, window, 0) }
  (high, low) = (window / radix, window % radix)
  match self {
    :wrong_digit => other_digits(radix, low, times: 1)
    :swap => if high != low { [low * radix + high] } else { [] }
    :jump_swap => {
      (top, middle) = (high / radix, high % radix)
      if top != low { [(low * radix + middle) * radix + top] } else { [] }
    }
    :twin => if high == low { other_digits(radix, low, times: u32(radix + 1)) } else { [] }
  }
}

// Returns each digit but this one, times a factor.
fn other_digits(radix: Radix, digit: Int, times: u32) -> List<Int> {
  claim result == range_list(0, radix).filter(other => other != digit).map(other => other * times)
  claim never panics

  var multiples = List<Int>()
  for other in 0..radix {
    if other != digit { multiples.push(other * times) }
  }

  multiples
}
