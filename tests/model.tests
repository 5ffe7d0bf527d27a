// Builds sets from generated recipes, and compares them with a plain reading of each recipe.

import big { Nat }
import digitsets { Base, DigitSet }
import ./written { has_repeated_neighbors, written }

type Radix = Int where 2 <= it <= 12
type Small = Int where 0 <= it <= 8
type Amount = Int where -150 <= it <= 150

type Condition =
  | remainder(Small, Small)
  | digit_sum(Small)
  | unrepeated
  | without_digit(Small)
  | below(Amount)

type Step =
  | union(Condition)
  | intersection(Condition)
  | difference(Condition)
  | complement
  | shift(Amount)

type Steps = List<Step> where it.size <= 5

data Recipe { first: Condition, steps: Steps }

const checked = 300

fn Condition.holds(self, number: Int, radix: Int) -> Bool {
  digits = written(number, radix)
  match self {
    :remainder(remainder, more) => number % (remainder + more + 1) == remainder
    :digit_sum(total) => digits.sum() == total
    :unrepeated => not has_repeated_neighbors(digits)
    :without_digit(digit) => not digits.has(digit)
    :below(end) => number < end
  }
}

fn holds(first: Condition, steps: [Step], number: Int, radix: Int) -> Bool {
  if number < 0 { return false }
  last = steps.last() else return first.holds(number, radix)
  earlier = holds(
    first,
    steps[..steps.size - 1],
    if last is :shift(by) { number - by } else { number },
    radix,
  )
  match last {
    :union(other) => earlier or other.holds(number, radix)
    :intersection(other) => earlier and other.holds(number, radix)
    :difference(other) => earlier and not other.holds(number, radix)
    :complement => not earlier
    :shift(_) => earlier
  }
}

fn Recipe.members(self, radix: Int) -> List<Int> {
  List.filled_by(checked, number => number).filter(number => holds(@first, @steps, number, radix))
}

fn Condition.set(self, base: Base) -> DigitSet {
  match self {
    :remainder(remainder, more) => base.remainder(remainder + more + 1, remainder)
    :digit_sum(total) => base.digit_sum(total)
    :unrepeated => base.no_repeated_neighbors()
    :without_digit(banned) => base.only_digits(digit => digit != banned)
    :below(end) => base.below(end)
  }
}

fn Recipe.set(self, base: Base) -> DigitSet {
  var set = @first.set(base)
  for step in @steps {
    set = match step {
      :union(other) => set.union(other.set(base))
      :intersection(other) => set.intersection(other.set(base))
      :difference(other) => set.difference(other.set(base))
      :complement => set.complement()
      :shift(amount) => set.shift(amount)
    }
  }

  set
}

fn nat(value: Int) -> Nat { Nat.from_u64(u64(value)) }

test "a set answers as its list of members does" (
  radix: Radix,
  recipe: Recipe,
  start: Amount,
  end: Amount,
) {
  set = recipe.set(Base(radix))
  members = recipe.members(radix)
  for number in 0..checked { expect set.has(number) == members.has(number) }

  in_range = members.filter(member => start <= member < end + 150)
  expect set.count(start, end + 150) == nat(in_range.size)
  expect set.sum(start, end + 150) == nat(in_range.sum())
  for index in [0, in_range.size / 2, in_range.size - 1, in_range.size] {
    expect set.member_in(start, end + 150, index) == in_range.get(index).map(member => nat(member))
  }
}

test "two sets first differ where their lists do" (radix: Radix, left: Recipe, right: Recipe) {
  // Shifting both sets moves their first difference, perhaps past the numbers that are listed.
  offset = each(0, 290)
  (left_set, right_set) =
    (left.set(Base(radix)).shift(offset), right.set(Base(radix)).shift(offset))
  left_members = left.members(radix).map(member => member + offset)
  right_members = right.members(radix).map(member => member + offset)
  found = left_set.first_difference(right_set)
  expect left_set.equals(right_set) == (found is none)

  for number in 0..checked {
    if left_members.has(number) != right_members.has(number) {
      expect found == nat(number)
      return
    }
  }

  if found is some(number) {
    expect number.compare(nat(checked)) >= 0 and left_set.has(number) != right_set.has(number)
  }
}

test "a set that's taken apart and put together again is equal to itself" (
  radix: Radix,
  recipe: Recipe,
  condition: Condition,
  amount: u16,
) {
  set = recipe.set(Base(radix))
  other = condition.set(Base(radix))
  expect set.intersection(other).union(set.difference(other)).equals(set)
  expect set.complement().union(other.complement()).equals(set.intersection(other).complement())
  expect set.shift(Int(amount)).shift(-Int(amount)).equals(set)
}

test "a tight limit gives the same set or a refusal" (radix: Radix, recipe: Recipe, limit: u8) {
  max_states = Int(limit) + 1
  set = recipe.set(Base(radix, max_states)) catch digitsets.TooManyStates(refusal) {
    expect refusal.limit == max_states
    return
  }

  expect set.state_count() <= max_states and set.equals(recipe.set(Base(radix)))
}
