// Why the search in comparison.stet finds the smallest difference.
//
// The search never drops the low digits of that number. If it did, an earlier visit would differ on
// the same high digits, and that would be a smaller number.

part of comparison

// A visit's digits spell `value`, and the next digit would be worth `place`.
spec data Low { value: Int, place: Int }

spec fn Low.with_rest(self, rest: Int) -> Int { @value + @place * rest }

// It's a shorter string of digits, or a smaller one of the same length.
spec fn Low.comes_before(self, later: Low, radix: Radix) -> Bool {
  @place * radix <= later.place or (@place == later.place and @value < later.value)
}

spec fn Visit.differs_on(self, left: Machine, right: Machine, rest: Int) -> Bool {
  left.holds(@left, rest) != right.holds(@right, rest)
}

// The visit's states are those that the machines reach on these low digits.
spec fn Visit.stands_for(self, left: Machine, right: Machine, low: Low) -> Bool {
  opaque

  @left < left.accepts.size
    and @right < right.accepts.size
    and 0 <= low.value < low.place
    and every rest: AnyNumber {
      if rest.value >= 0 {
        @differs_on(left, right, rest.value) == differ_on(left, right, low.with_rest(rest.value))
      }
    }
}

spec fn Visit.follows(self, lows: [Low], low: Low, radix: Radix) -> Bool {
  lows.get(@parent) is some(parent)
    and low.value == parent.with_rest(@digit)
    and low.place == parent.place * radix
}

spec fn are_linked(visits: [Visit], lows: [Low], radix: Radix) -> Bool {
  visits.size == lows.size >= 1
    and lows[0] == Low { value: 0, place: 1 }
    and every at in 1..visits.size {
      visits[at].parent < at and visits[at].follows(lows, lows[at], radix)
    }
}

// Each visit stands for its digits, and none of those is a difference by itself.
spec fn are_sound(left: Machine, right: Machine, visits: [Visit], lows: [Low]) -> Bool {
  opaque

  are_linked(visits, lows, left.radix) and every at, visit in visits {
    visit.stands_for(left, right, lows[at]) and not differ_on(left, right, lows[at].value)
  }
}

// The union-find has the left machine's states, and then the right one's.
spec fn node_holds(left: Machine, right: Machine, node: Int, rest: Int) -> Bool {
  if node < left.accepts.size {
    left.holds(node, rest)
  } else {
    right.holds(node - left.accepts.size, rest)
  }
}

// States that are tied can only differ on a number if some visit does.
spec fn ties_are_sound(left: Machine, right: Machine, visits: [Visit], tied: UnionFind) -> Bool {
  opaque

  every rest: AnyNumber {
    (any visit in visits { visit.differs_on(left, right, rest.value) })
      or every node in 0..left.accepts.size + right.accepts.size {
        node_holds(left, right, node, rest.value)
          == node_holds(left, right, tied.smallest_in_set(node), rest.value)
      }
  }
}

// `after` is `before`, with the visit's two states in one group.
spec fn Visit.joins(self, left: Machine, before: UnionFind, after: UnionFind) -> Bool {
  (one, other) = (before.smallest_in_set(@left), before.smallest_in_set(left.accepts.size + @right))
  every node: Int {
    root = before.smallest_in_set(node)
    after.smallest_in_set(node) == if root == one or root == other { min(one, other) } else { root }
  }
}

// The values of the visits of one length, in order, when those below `end` have been tried. They
// include the low digits of the first difference, if those have been tried.
spec fn is_level(left: Machine, right: Machine, values: [Int], place: Int, end: Int) -> Bool {
  opaque

  place >= 1
    and (every at, value in values {
      0 <= value < end and every earlier in 0..at { values[earlier] < value }
    })
    and every number: AnyNumber {
      if differ_first_on(left, right, number.value) and number.value % place < end {
        any value in values { value == number.value % place }
      }
    }
}

// The next value to try, which is this digit on top of a level's value.
spec fn candidate(level: [Int], place: Int, digit: Int, at: Int) -> Int {
  digit * place + (level.get(at) else place)
}

// No first difference has these low digits.
spec fn is_dead_end(left: Machine, right: Machine, value: Int, place: Int) -> Bool {
  opaque

  place >= 1 and every number: AnyNumber {
    if differ_first_on(left, right, number.value) { number.value % place != value }
  }
}

// What the proof remembers of a search. `level` has the values of the visits that are being
// extended, whose next digit is worth `place`, and `longer` has those of the visits made from them.
spec data Trail { lows: List<Low>, level: List<Int>, longer: List<Int>, place: Int }

spec fn Trail.next_low(self, radix: Radix, digit: Int, at: Int) -> Low {
  Low { value: candidate(@level, @place, digit, at), place: @place * radix }
}

spec fn Trail.keeping(self, low: Low) -> Trail {
  Trail { ..self, lows: @lows + [low], longer: @longer + [low.value] }
}

spec fn Trail.next_level(self, radix: Radix) -> Trail {
  Trail { lows: @lows, level: @longer, longer: [], place: @place * radix }
}

// The level begins with the visit at `done`, and the longer values below `tried` have been tried.
spec fn Trail.describes(
  self,
  left: Machine,
  right: Machine,
  visits: [Visit],
  tied: UnionFind,
  done: Int,
  tried: Int,
) -> Bool {
  shorter = done + @level.size
  done >= 0
    and @place >= 1
    and shorter + @longer.size == visits.size == @lows.size
    and are_sound(left, right, visits, @lows)
    and ties_are_sound(left, right, visits, tied)
    and (every at in 0..shorter { @lows[at].place <= @place })
    and (every at in done..shorter { @lows[at] == Low { value: @level[at - done], place: @place } })
    and (every at in shorter..@lows.size {
      @lows[at] == Low { value: @longer[at - shorter], place: @place * left.radix }
    })
    and is_level(left, right, @level, @place, @place)
    and is_level(left, right, @longer, @place * left.radix, tried)
}

proof fn search_starts(
  left: Machine,
  right: Machine,
  visits: [Visit],
  lows: [Low],
  untied: UnionFind,
  tied: UnionFind,
) {
  require visits.size == 1, visits[0].left == 0, visits[0].right == 0
  require lows == [Low { value: 0, place: 1 }], not differ_on(left, right, 0)
  require visits[0].joins(left, untied, tied)
  require every node in 0..left.accepts.size + right.accepts.size {
    untied.smallest_in_set(node) == node
  }

  claim are_sound(left, right, visits, lows) and ties_are_sound(left, right, visits, tied)
  claim is_level(left, right, [0], 1, 1) and is_level(left, right, [], left.radix, 0)
}

proof fn level_ends(
  left: Machine,
  right: Machine,
  visits: [Visit],
  tied: UnionFind,
  done: Int,
  trail: Trail,
) {
  require trail.describes(left, right, visits, tied, done, left.radix * trail.place)
  claim trail.next_level(left.radix)
    .describes(left, right, visits, tied, done + trail.level.size, 0)
}

// The low digits of the first difference are a digit on top of one of the level's values.
proof fn is_candidate(left: Machine, right: Machine, level: [Int], place: Int, number: Int) {
  require place >= 1,
    is_level(left, right, level, place, place),
    differ_first_on(left, right, number)
  claim number >= 0 and any value in level {
    number % (place * left.radix) == number / place % left.radix * place + value
  }
}

// Between two candidates, or before a digit's first, there's no value that has to be tried.
proof fn gap_is_empty(
  left: Machine,
  right: Machine,
  level: [Int],
  place: Int,
  digit: Int,
  at: Int,
  number: Int,
) {
  require place >= 1,
    is_level(left, right, level, place, place),
    differ_first_on(left, right, number)
  require 0 <= at <= level.size

  spec low = number % (place * left.radix)
  claim if low < candidate(level, place, digit, at) {
    if at == 0 { low < digit * place } else { low <= candidate(level, place, digit, at - 1) }
  }

  is_candidate(left, right, level, place, number)
}

proof fn digit_starts(
  left: Machine,
  right: Machine,
  level: [Int],
  longer: [Int],
  place: Int,
  digit: Int,
) {
  require place >= 1, is_level(left, right, level, place, place)
  require is_level(left, right, longer, place * left.radix, digit * place)
  claim is_level(left, right, longer, place * left.radix, candidate(level, place, digit, 0))

  prove every number: AnyNumber {
    if differ_first_on(left, right, number.value)
        and number.value % (place * left.radix) < candidate(level, place, digit, 0) {
      number.value % (place * left.radix) < digit * place
    }
  } by {
    if differ_first_on(left, right, number.value) {
      gap_is_empty(left, right, level, place, digit, 0, number.value)
    }
  }
}

// A candidate can be kept, and if it's a dead end, it can be dropped.
proof fn level_grows(
  left: Machine,
  right: Machine,
  level: [Int],
  longer: [Int],
  place: Int,
  digit: Int,
  at: Int,
) {
  spec (value, next) = (candidate(level, place, digit, at), candidate(level, place, digit, at + 1))

  require place >= 1, 0 <= digit, 0 <= at < level.size, is_level(left, right, level, place, place)
  require is_level(left, right, longer, place * left.radix, value)

  claim is_level(left, right, longer + [value], place * left.radix, next)
  claim if is_dead_end(left, right, value, place * left.radix) {
    is_level(left, right, longer, place * left.radix, next)
  }

  prove every number: AnyNumber {
    if differ_first_on(left, right, number.value) and number.value % (place * left.radix) < next {
      number.value % (place * left.radix) <= value
    }
  } by {
    if differ_first_on(left, right, number.value) {
      gap_is_empty(left, right, level, place, digit, at + 1, number.value)
    }
  }
}

proof fn differs_as_low_does(left: Machine, right: Machine, visit: Visit, low: Low, rest: Int) {
  require visit.stands_for(left, right, low), rest >= 0
  claim visit.differs_on(left, right, rest) == differ_on(left, right, low.with_rest(rest))
  claim visit.left < left.accepts.size
    and visit.right < right.accepts.size
    and 0 <= low.value < low.place
}

proof fn visit_follows(
  left: Machine,
  right: Machine,
  visits: [Visit],
  lows: [Low],
  visit: Visit,
  low: Low,
) {
  require left.radix == right.radix, are_sound(left, right, visits, lows), visit.digit < left.radix
  require 0 <= visit.parent < visits.size, visit.follows(lows, low, left.radix)
  require visit.left == left.target(visits[visit.parent].left, visit.digit)
  require visit.right == right.target(visits[visit.parent].right, visit.digit)
  claim visit.stands_for(left, right, low)
  claim differ_on(left, right, low.value)
    == (left.accepts[visit.left] != right.accepts[visit.right])

  (parent, parent_low) = (visits[visit.parent], lows[visit.parent])
  differs_as_low_does(left, right, parent, parent_low, 0)
  prove every rest: AnyNumber {
    if rest.value >= 0 {
      visit.differs_on(left, right, rest.value) == differ_on(left, right, low.with_rest(rest.value))
    }
  } by {
    if rest.value >= 0 {
      differs_as_low_does(left, right, parent, parent_low, visit.digit + left.radix * rest.value)
      prove parent_low.with_rest(visit.digit + left.radix * rest.value) == low.with_rest(rest.value)
    }
  }
}

proof fn keeping(
  left: Machine,
  right: Machine,
  visits: [Visit],
  lows: [Low],
  before: UnionFind,
  after: UnionFind,
  visit: Visit,
  low: Low,
) {
  require are_sound(left, right, visits, lows), ties_are_sound(left, right, visits, before)
  require visit.stands_for(left, right, low),
    visit.follows(lows, low, left.radix),
    visit.joins(left, before, after)
  claim are_linked(visits + [visit], lows + [low], left.radix)
  claim if not differ_on(left, right, low.value) {
    are_sound(left, right, visits + [visit], lows + [low])
  }

  claim ties_are_sound(left, right, visits + [visit], after)
}

// If a number that ends with these digits is a difference, a smaller one is too.
proof fn has_smaller(
  left: Machine,
  right: Machine,
  earlier: Visit,
  earlier_low: Low,
  low: Low,
  rest: Int,
) {
  require earlier.stands_for(left, right, earlier_low),
    not differ_on(left, right, earlier_low.value)
  require earlier_low.comes_before(low, left.radix),
    low.value >= 0,
    rest >= 0,
    earlier.differs_on(left, right, rest)
  claim not differ_first_on(left, right, low.with_rest(rest))
}

proof fn dropping(
  left: Machine,
  right: Machine,
  visits: [Visit],
  lows: [Low],
  before: UnionFind,
  after: UnionFind,
  visit: Visit,
  low: Low,
) {
  require are_sound(left, right, visits, lows), ties_are_sound(left, right, visits, before)
  require visit.stands_for(left, right, low), visit.joins(left, before, after)
  require before.smallest_in_set(visit.left)
    == before.smallest_in_set(left.accepts.size + visit.right)
  require every earlier in lows { earlier.comes_before(low, left.radix) }
  claim ties_are_sound(left, right, visits, after)
    and is_dead_end(left, right, low.value, low.place)

  prove every number: AnyNumber {
    if differ_first_on(left, right, number.value) { number.value % low.place != low.value }
  } by {
    if differ_first_on(left, right, number.value) and number.value % low.place == low.value {
      rest = AnyNumber { value: number.value / low.place }
      prove visit.differs_on(left, right, rest.value)
      prove any earlier in visits { earlier.differs_on(left, right, rest.value) }
      if visits.find_where(earlier => earlier.differs_on(left, right, rest.value)) is some(at) {
        has_smaller(left, right, visits[at], lows[at], low, rest.value)
      }
    }
  }
}

// What comes of trying one visit.
proof fn trying(
  left: Machine,
  right: Machine,
  visits: [Visit],
  before: UnionFind,
  after: UnionFind,
  done: Int,
  trail: Trail,
  visit: Visit,
) {
  spec low = trail.next_low(left.radix, visit.digit, visit.parent - done)
  spec next = trail.next_low(left.radix, visit.digit, visit.parent + 1 - done).value
  spec kept = trail.keeping(low)

  require left.radix == right.radix, trail.describes(left, right, visits, before, done, low.value)
  require done <= visit.parent < done + trail.level.size, visit.digit < left.radix
  require visit.left == left.target(visits[visit.parent].left, visit.digit)
  require visit.right == right.target(visits[visit.parent].right, visit.digit)
  require visit.joins(left, before, after)

  claim if before.smallest_in_set(visit.left)
      == before.smallest_in_set(left.accepts.size + visit.right) {
    trail.describes(left, right, visits, after, done, next)
  }

  claim are_linked(visits + [visit], kept.lows, left.radix)
  claim if left.accepts[visit.left] == right.accepts[visit.right] {
    kept.describes(left, right, visits + [visit], after, done, next)
  } else {
    differ_first_on(left, right, low.value)
  }

  visit_follows(left, right, visits, trail.lows, visit, low)
  level_grows(left, right, trail.level, trail.longer, trail.place, visit.digit, visit.parent - done)
  keeping(left, right, visits, trail.lows, before, after, visit, low)
  if before.smallest_in_set(visit.left) == before.smallest_in_set(left.accepts.size + visit.right) {
    dropping(left, right, visits, trail.lows, before, after, visit, low)
  }

  if differ_on(left, right, low.value) { finding(left, right, trail.longer, low) }
}

// The first difference, if there's one below `end`, and otherwise `end`.
spec fn first_below(left: Machine, right: Machine, end: Int) -> Int {
  claim 0 <= result <= max(end, 0)
    and every lower in 0..result { not differ_on(left, right, lower) }
  claim if result < end { differ_on(left, right, result) }

  if end <= 0 { return 0 }
  first = first_below(left, right, end - 1)
  if first < end - 1 or differ_on(left, right, end - 1) { first } else { end }
}

proof fn finding(left: Machine, right: Machine, values: [Int], low: Low) {
  require is_level(left, right, values, low.place, low.value), low.value < low.place
  require differ_on(left, right, low.value),
    every value in values { not differ_on(left, right, value) }
  claim differ_first_on(left, right, low.value)

  first = AnyNumber { value: first_below(left, right, low.value + 1) }
  prove first.value <= low.value and differ_first_on(left, right, first.value)
}

proof fn search_ends(left: Machine, right: Machine, level: [Int], place: Int) {
  require level.is_empty(), is_level(left, right, level, place, place)
  claim every number: AnyNumber { not differ_on(left, right, number.value) } by {
    first = AnyNumber { value: first_below(left, right, number.value + 1) }
    prove not differ_first_on(left, right, first.value)
  }
}
