// Builds sets from generated recipes, and compares them with a plain reading of each recipe.

import big { Integer }
import digitsets { Base, DigitSet, Slip, TooManyStates }
import random
import ./numbers { nat }
import ./typos { mistakes_in }
import ./written { has_repeated_neighbors, printed, written }

type Radix = Int where 2 <= it <= 12
type Small = Int where 0 <= it <= 8
type Amount = Int where -150 <= it <= 150
type Weights = List<Amount> where 1 <= it.size <= 3
type Numbers = List<u8> where it.size <= 6

type Condition =
  | remainder(Small, Small)
  | digit_sum(Small)
  | digit_sum_at_most(Small)
  | unrepeated
  | rising_by_at_most(Small)
  | without_digit(Small)
  | checksum(Weights, Small, Small)
  | highest_digit(Small)
  | unrepeated_code(Small)
  | pattern_of_odds(Small)
  | exactly(Numbers)
  | below(Amount)
  | at_least(Amount)
  | everything
  | nothing

type Step =
  | union(Condition)
  | intersection(Condition)
  | difference(Condition)
  | symmetric_difference(Condition)
  | complement
  | shift(Amount)

type Steps = List<Step> where it.size <= 5

data Recipe { first: Condition, steps: Steps }

const checked = 300

fn Condition.holds(self, number: i128, radix: Int) -> Bool {
  digits = written(number, radix)
  match self {
    :remainder(remainder, more) => number % (remainder + more + 1) == remainder
    :digit_sum(total) => digits.sum() == total
    :digit_sum_at_most(total) => digits.sum() <= total
    :unrepeated => not has_repeated_neighbors(digits)
    :rising_by_at_most(most) => every at in 1..digits.size { digits[at] - digits[at - 1] <= most }
    :without_digit(digit) => not digits.has(digit)
    :checksum(weights, remainder, more) => {
      var sum = 0
      for at, digit in digits.reversed() { sum += digit * weights[at % weights.size] }
      (sum - remainder) % (remainder + more + 1) == 0
    }
    :highest_digit(digit) => digits[0] == digit
    :unrepeated_code(more) => {
      digits.size <= more + 1 and not has_repeated_neighbors(printed(Int(number), radix, more + 1))
    }
    :pattern_of_odds(more) => digits.size == more + 1 and digits.all(digit => digit % 2 == 1)
    :exactly(numbers) => numbers.any(listed => Int(listed) == number)
    :below(end) => number < end
    :at_least(start) => number >= start
    :everything => true
    :nothing => false
  }
}

fn holds(first: Condition, steps: [Step], number: i128, radix: Int) -> Bool {
  if number < 0 { return false }
  last = steps.last() else return first.holds(number, radix)
  earlier = holds(
    first,
    steps[..steps.size - 1],
    if last is :shift(by) { number - by } else { number },
    radix,
  )
  match last {
    :union(other) => earlier or other.holds(number, radix)
    :intersection(other) => earlier and other.holds(number, radix)
    :difference(other) => earlier and not other.holds(number, radix)
    :symmetric_difference(other) => earlier != other.holds(number, radix)
    :complement => not earlier
    :shift(_) => earlier
  }
}

fn Recipe.members(self, radix: Int) -> List<Int> {
  List.filled_by(checked, number => number).filter(number => holds(@first, @steps, number, radix))
}

fn Condition.set(self, base: Base) -> DigitSet {
  match self {
    :remainder(remainder, more) => base.remainder(remainder + more + 1, remainder)
    :digit_sum(total) => base.digit_sum(total)
    :digit_sum_at_most(total) => base.digit_sum_at_most(total)
    :unrepeated => base.no_repeated_neighbors()
    :rising_by_at_most(most) => base.neighbors((left, right) => right - left <= most)
    :without_digit(banned) => base.only_digits(digit => digit != banned)
    :checksum(weights, remainder, more) => {
      base.checksum(weights.map(weight => Int(weight)), remainder + more + 1, remainder)
    }
    :highest_digit(wanted) => base.custom(0, (_, digit) => digit, highest => highest == wanted)
    :unrepeated_code(more) => base.no_repeated_neighbors(width: more + 1)
    :pattern_of_odds(more) => {
      base.pattern(List.filled(more + 1, List.filled_by(base.radix / 2, half => 2 * half + 1)))
    }
    :exactly(numbers) => base.exactly(numbers.map(listed => Int(listed)))
    :below(end) => base.below(end)
    :at_least(start) => base.at_least(start)
    :everything => base.everything()
    :nothing => base.nothing()
  }
}

fn Recipe.set(self, base: Base) -> DigitSet {
  var set = @first.set(base)
  for step in @steps {
    set = match step {
      :union(other) => set.union(other.set(base))
      :intersection(other) => set.intersection(other.set(base))
      :difference(other) => set.difference(other.set(base))
      :symmetric_difference(other) => set.symmetric_difference(other.set(base))
      :complement => set.complement()
      :shift(amount) => set.shift(amount)
    }
  }

  set
}

test "a set answers as its list of members does" (
  radix: Radix,
  recipe: Recipe,
  start: Amount,
  end: Amount,
) {
  set = recipe.set(Base(radix))
  members = recipe.members(radix)
  for number in 0..checked { expect set.has(number) == members.has(number) }

  expect set.is_empty() == (set.member_at(0) is none)

  in_range = members.filter(member => start <= member < end + 150)
  expect set.count(start, end + 150) == nat(in_range.size)
  expect set.sum(start, end + 150) == nat(in_range.sum())
  for index in [0, in_range.size / 2, in_range.size - 1, in_range.size] {
    expect set.member_in(start, end + 150, index) == in_range.get(index).map(member => nat(member))
  }
}

// Judges the 40 numbers around `middle`.
fn expect_window(set: DigitSet, recipe: Recipe, middle: i128) {
  var members = List<i128>()
  for offset in -20..20 {
    number = middle + offset
    is_member = holds(recipe.first, recipe.steps, number, set.base.radix)
    expect set.has(Integer.from_i128(number)) == is_member
    if is_member { members.push(number) }
  }

  (start, end) = (Integer.from_i128(middle - 20), Integer.from_i128(middle + 20))
  expect set.count(start, end) == nat(members.size)
  expect set.sum(start, end) == nat(members.sum())
  for index in [members.size / 2, members.size] {
    expect set.member_in(start, end, index) == members.get(index).map(member => nat(member))
  }
}

test "a set is right far from 0" (radix: Radix, recipe: Recipe, seed: u64) {
  set = recipe.set(Base(radix))
  var rng = random.new(seed)

  // At a power of the radix, a shift's carry runs through every digit.
  var power: i128 = 1
  for _ in 0..rng.below(30) { power *= radix }
  expect_window(set, recipe, power)

  // This is nearly always past 64 bits.
  far = i128(rng.below(1 << 40)) * rng.below(1 << 40)
  expect_window(set, recipe, far)

  // A window that's picked blindly would miss all of a sparse set's members.
  below = set.count(0, nat(far)).to_integer()
  member = set.member_at(below.sub_int(1)) else return
  expect member.compare(nat(far)) < 0 and set.count(member, nat(far)) == nat(1)
  expect_window(set, recipe, try member.to_integer().to_i128())
}

test "two sets first differ where their lists do" (radix: Radix, left: Recipe, right: Recipe) {
  // Shifting both sets moves their first difference, perhaps past the numbers that are listed.
  offset = each(0, 290)
  (left_set, right_set) =
    (left.set(Base(radix)).shift(offset), right.set(Base(radix)).shift(offset))
  left_members = left.members(radix).map(member => member + offset)
  right_members = right.members(radix).map(member => member + offset)
  found = left_set.first_difference(right_set)
  expect left_set.equals(right_set) == (found is none)

  for number in 0..checked {
    if left_members.has(number) != right_members.has(number) {
      expect found == nat(number)
      return
    }
  }

  if found is some(number) {
    expect number.compare(nat(checked)) >= 0 and left_set.has(number) != right_set.has(number)
    expect left_set.symmetric_difference(right_set).count(0, number).is_zero()
  }
}

test "a set that's taken apart and put together again is equal to itself" (
  radix: Radix,
  recipe: Recipe,
  condition: Condition,
  amount: u16,
) {
  set = recipe.set(Base(radix))
  other = condition.set(Base(radix))
  expect set.intersection(other).union(set.difference(other)).equals(set)
  expect set.complement().union(other.complement()).equals(set.intersection(other).complement())
  expect set.shift(Int(amount)).shift(-Int(amount)).equals(set)
}

test "a tight limit gives the same set or a refusal" (radix: Radix, recipe: Recipe, limit: u8) {
  max_states = Int(limit) + 1
  set = recipe.set(Base(radix, max_states)) catch TooManyStates(refusal) {
    expect refusal.limit == max_states
    return
  }

  expect set.base.max_states == max_states
  expect set.state_count() <= max_states and set.equals(recipe.set(Base(radix)))
}

test "a tight limit gives the right audit and codes at risk, or a refusal" (
  radix: Radix,
  recipe: Recipe,
  kind: Slip,
  limit: u8,
) {
  var width = 1
  while radix.pow(width + 1) <= 150 { width += 1 }
  valid = List.filled_by(radix.pow(width), code => holds(recipe.first, recipe.steps, code, radix))
  mistakes = mistakes_in(valid, kind, radix, width)
  missed = mistakes.filter(((_, typed)) => valid[typed])

  max_states = Int(limit) + 1
  {
    set = recipe.set(Base(radix, max_states))
    audit = set.audit(kind, width)
    expect audit.mistakes == nat(mistakes.size) and audit.missed == nat(missed.size)
    expect audit.first_miss.map(miss => (miss.code, miss.typed))
      == missed.first().map(((code, typed)) => (nat(code), nat(typed)))

    risky = set.codes_at_risk(kind, width)
    expect risky.base.max_states == max_states and risky.state_count() <= max_states
    expect risky.equals(Base(radix).exactly(missed.map(((code, _)) => code)))
  } catch TooManyStates(refusal) {
    expect refusal.limit == max_states
  }
}

test "a set keeps its members under any new limit that it fits" (radix: Radix, recipe: Recipe) {
  first = recipe.set(Base(radix))
  states = first.state_count()
  if states > 1 {
    expect first.with_max_states(states - 1) fails TooManyStates { limit: states - 1 }
  }

  members = recipe.members(radix)
  for max_states in [states, states + 1, 0xffff_ffff] {
    set = first.with_max_states(max_states)
    expect set.base.radix == radix and set.base.max_states == max_states
    expect set.equals(first) and first.base.max_states == Base(radix).max_states
    for number in 0..checked { expect set.has(number) == members.has(number) }
  }
}

// Says what the work gave, or the limit that refused it.
fn outcome(work: fn() -> DigitSet fails TooManyStates) -> Text {
  set = work() catch refusal { return "refused at {refusal.limit}" }
  "{set.count(0, checked)} members, {set.state_count()} states, limit {set.base.max_states}"
}

test "later work goes just as if the set had been made under its new limit" (
  radix: Radix,
  recipe: Recipe,
  amount: Amount,
  kind: Slip,
  limit: u8,
) {
  max_states = Int(limit) + 1
  made = recipe.set(Base(radix, max_states)) catch TooManyStates(_) { return }

  // One of these has its limit lowered, and the other raised from the least that it can have.
  roomy = recipe.set(Base(radix))
  for first in [roomy, roomy.with_max_states(roomy.state_count())] {
    given = first.with_max_states(max_states)
    expect outcome(() => given.complement()) == outcome(() => made.complement())
    expect outcome(() => given.shift(amount)) == outcome(() => made.shift(amount))
    expect outcome(() => given.codes_at_risk(kind, 3)) == outcome(() => made.codes_at_risk(kind, 3))
    expect outcome(() => given.base.digit_sum(30)) == outcome(() => made.base.digit_sum(30))
  }
}
