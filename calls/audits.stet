// Finds the typing mistakes that a set misses.

part of digitsets

// Each code that one slip of this kind can make of a code, for claims.
pub spec fn Base.typos(self, kind: Slip, code: Int, width: Width) -> List<Int> {
  kind.typos(@radix, code, width)
}

// Counts the mistakes of one kind that can be made in the valid codes, which are the members that
// fit the width, and those of them that give another valid code.
pub fn DigitSet.audit(self, kind: Slip, width: Width) -> Audit fails TooManyStates {
  spec codes = range_list(0, power(@base.radix, width))
  spec ways = if kind is :jump_swap { @base.radix * @base.radix } else { @base.radix }

  claim if @state_count() * max(@state_count(), ways) <= @base.max_states { succeeds }
  claim if succeeds {
    result.mistakes.value()
      == codes.sum(code => if @contains(code) { @base.typos(kind, code, width).size } else { 0 })
  }

  claim if succeeds {
    result.missed.value() == codes.sum(code => if @contains(code) {
      @base.typos(kind, code, width).count(typed => @contains(typed))
    } else {
      0
    })
  }

  // The first miss is a miss, and one that could really be typed.
  claim if succeeds and result.first_miss is some(first) {
    (code, typed) = (first.code.value(), first.typed.value())
    @base.typos(kind, code, width).has(typed)
      and @contains(code)
      and @base.can_write(code, width)
      and @contains(typed)
      and @base.can_write(typed, width)
      and code != typed
  } by {
    if succeeds and result.first_miss is some(miss) {
      slips.typos_are_codes(kind, @base.radix, miss.code.value(), width, width)
    }
  }

  // If there's any miss, then there's a first, and it comes no later.
  claim if succeeds {
    every code in 0..power(@base.radix, width) {
      every typed in @base.typos(kind, code, width) {
        if @contains(code) and @contains(typed) {
          result.first_miss is some(first)
            and (first.code.value() < code
              or (first.code.value() == code and first.typed.value() <= typed))
        }
      }
    }
  }

  auditing.audit(@minimal.machine, kind, width, @base.max_states)
}

// The valid codes that have at least one missed mistake of this kind. This can need far more states
// than the audit does.
pub fn DigitSet.codes_at_risk(self, kind: Slip, width: Width) -> DigitSet fails TooManyStates {
  claim if succeeds { result.base == @base }
  claim if succeeds {
    every code: AnyNumber {
      result.contains(code.value)
        == (@base.can_write(code.value, width)
          and @contains(code.value)
          and any typed in @base.typos(kind, code.value, width) { @contains(typed) })
    }
  }

  @base.set_of(risks.machine_for(@minimal.machine, kind, width, @base.max_states))
}
