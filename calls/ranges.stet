// Counts, sums and indexes the members of a set.

part of digitsets

// How many members a range has, for claims, found by trying each number. It's what `count` returns.
pub spec fn DigitSet.plain_count(self, start: Int, end: Int) -> Int {
  range_list(start, end).count(number => @contains(number))
}

// Counts the members from `start` up to `end`, without `end` itself.
pub fn DigitSet.count(self, start: any Numeric, end: any Numeric) -> Nat {
  claim result.value() == @plain_count(start.exact(), end.exact())

  range = Range.of(start.as_integer(), end.as_integer())
  proof counting.totals_in_range(@minimal.machine, start.exact(), end.exact())
  excess(
    counting.count_below(@minimal.machine, range.end),
    counting.count_below(@minimal.machine, range.start),
  )
}

// Adds up the members from `start` up to `end`, without `end` itself.
pub fn DigitSet.sum(self, start: any Numeric, end: any Numeric) -> Nat {
  claim result.value()
    == range_list(start.exact(), end.exact())
      .sum(number => if @contains(number) { number } else { 0 })

  range = Range.of(start.as_integer(), end.as_integer())
  proof counting.totals_in_range(@minimal.machine, start.exact(), end.exact())
  excess(
    counting.sum_below(@minimal.machine, range.end),
    counting.sum_below(@minimal.machine, range.start),
  )
}

// Returns the member that has `index` members below it, so the millionth is at 999_999. Returns
// none if there's no such member.
//
// The time grows with the length of the answer, which in a sparse set can be vast: the power of ten
// at index i has i zeros. If an index comes from outside, use `member_in`, which has a bound.
pub fn DigitSet.member_at(self, index: any Numeric) -> Nat? {
  claim if result is some(member) {
    @contains(member.value()) and @plain_count(0, member.value()) == index.exact()
  } else {
    index.exact() < 0 or every end: AnyNumber { @plain_count(0, end.value) <= index.exact() }
  }

  indexing.member_at(@minimal, try natural(index))
}

// Like `member_at`, but among only the members from `start` up to `end`, without `end` itself. The
// time goes by the length of the answer or of `end`, whichever is shorter.
pub fn DigitSet.member_in(self, start: any Numeric, end: any Numeric, index: any Numeric) -> Nat? {
  claim if result is some(member) {
    start.exact() <= member.value() < end.exact()
      and @contains(member.value())
      and @plain_count(start.exact(), member.value()) == index.exact()
  } else {
    not 0 <= index.exact() < @plain_count(start.exact(), end.exact())
  }

  proof counting.totals_in_range(@minimal.machine, start.exact(), end.exact())
  wanted = try natural(index)
  range = Range.of(start.as_integer(), end.as_integer())
  overall = counting.count_below(@minimal.machine, range.start).add(wanted)
  member = try indexing.member_below(@minimal, overall, range.end)
  proof {
    counting.totals_in_range(@minimal.machine, start.exact(), member.value())
    if member.value() < range.start.value() {
      counting.count_grows(@minimal.machine, 0, member.value() + 1, range.start.value())
    }
  }

  member
}

// The part of a caller's range that can have members. It never ends before it starts.
type Range { start: Nat, end: Nat }

fn Range.of(start: Integer, end: Integer) -> Range {
  if end.sign() < 0 or end.compare(start) <= 0 {
    return Range { start: Nat.zero(), end: Nat.zero() }
  }

  Range { start: if start.sign() < 0 { Nat.zero() } else { start.magnitude }, end: end.magnitude }
}

fn excess(below_end: Nat, below_start: Nat) -> Nat {
  below_end.checked_sub(below_start) else panic("a total can't shrink as its bound rises")
}
