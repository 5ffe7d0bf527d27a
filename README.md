# digitsets

A Stet package for sets of whole numbers that are described by their digits and remainders, in any
base. You can combine, shift and compare such sets, and count, sum or index their members over
ranges of any size. Each set is kept as the smallest machine that reads a number's digits, so the
answers are exact and no number is ever visited.

Add it to your program with `stet add DIR local/digitsets`, where DIR is this folder.

```stet
import local/digitsets { Base }

fn main() {
  decimal = Base(10)
  ids = decimal.no_repeated_neighbors()
    .intersection(decimal.digit_sum(40))
    .intersection(decimal.remainder(97, 1))

  Console.print("{ids.count(0, 1_000_000_000_000)}")  // 45360358
  if ids.member_at(999_999) is some(id) { Console.print("{id}") }  // 5172067840
}
```

demo/main.stet does more. Build it with `stet build demo/main.stet -o tmp/demo`.

A number that you pass may be an `Int`, a `big.Nat` or a `big.Integer`, and one that you get back
is a `big.Nat`. Sets hold only numbers from 0 up. A range has its `start` and not its `end`.

## Making sets
`Base(radix)` takes a radix from 2 to 2^24. Leading zeros never count, and 0 is the one digit 0.

| On a Base | The numbers |
|-|-|
| `everything()`, `nothing()`, `exactly(numbers)` | All of them, none, or those in a list |
| `at_least(start)`, `below(end)` | On one side of a bound |
| `remainder(modulus, remainder)` | That leave this remainder |
| `digit_sum(total)`, `digit_sum_at_most(total)` | Whose digits add up to this, or to no more |
| `no_repeated_neighbors()` | With no digit next to an equal one |
| `neighbors((left, right) => …)` | In which every two adjacent digits pass your test |
| `only_digits(digit => …)` | In which every digit passes your test |
| `checksum(weights, modulus, remainder)` | Whose weighted digit sum leaves this remainder. The weights start at the lowest digit, and repeat |
| `custom(start, step, accepts)` | That pass a rule of your own, which reads the lowest digit first |

For example, these are the valid card numbers, by Luhn's rule:

```stet
cards = Base(10).custom(
  (false, 0),
  ((is_doubled, sum), digit) => {
    worth = if is_doubled { digit * 2 % 10 + digit / 5 } else { digit }
    (not is_doubled, (sum + worth) % 10)
  },
  ((_, sum)) => sum == 0,
)
```

Your rule is run at once on all that it can remember, for numbers of every length, so cap or reject
a value that keeps growing. Otherwise it may overflow, which is a panic, or fill the computer's
memory before the state limit stops it. These are the numbers whose digits multiply to 24:

```stet
set = Base(10).custom(1, (product, digit) => min(product * digit, 25), product => product == 24)
```

## Using them
| On a DigitSet | Gives |
|-|-|
| `union`, `intersection`, `difference`, `symmetric_difference`, `complement()` | A new set |
| `shift(amount)` | The set with `amount` added to each member. Any that fall below 0 are dropped |
| `has(number)`, `is_empty()` | A Bool |
| `count(start, end)`, `sum(start, end)` | How many members are in the range, or their total |
| `member_at(index)` | The member with `index` members below it, or none |
| `member_in(start, end, index)` | The same, among the members in the range |
| `equals(other)` | Whether the sets have the same members |
| `first_difference(other)` | The smallest number that's in just one of them, or none |
| `state_count()` | The size of the set's machine |

## Refusals
- `TooManyStates`: an operation needed more states than the limit, counted before its result is
  minimized. The limit is a million, or 64,000,000 / radix above base 64. Choose another with
  `Base(10, max_states: 5000)`. A combination of two sets keeps to the lower of their limits.
  Complements, comparisons, counts, sums and indexes are never refused for their size.
- `DifferentBases`: two sets in different bases can't be combined or compared.

These limits are always enough, and many sets need less:

| To make | A limit that's enough |
|-|-|
| `everything`, `nothing` | 1 |
| `at_least`, `below` | 2 for each digit of the bound, and 1 more. For a bound of 0 or less, just 1 |
| `exactly` | 1 for each different ending of its numbers, and 3 more. The endings of 105 are 5, 05 and 105 |
| `remainder` | The modulus, and 1 more |
| `digit_sum`, `digit_sum_at_most` | Twice the total, and 4 more. A negative total counts as 0 |
| `neighbors`, `no_repeated_neighbors` | Twice the radix, and 4 more |
| `only_digits` | 4 |
| `checksum` | Twice the modulus for each weight, and 2 more |
| `custom` | 2 for each different memory, and 2 more |
| A combination of two sets | The product of their state counts |
| `shift` | Twice the set's state count for each digit of the amount, and 1 more |

It's a caller's mistake, and a panic, to give a remainder outside `0..modulus`, a checksum with no
weights, or a negative number to `exactly`.

## Speed
A count, a sum or an index takes a few big additions for each state, each digit of the base and each
digit of the range. The first example runs in under 0.1 s. At the default limit of a million states,
an intersection takes about 3 s. A count, a sum or an index to 100 digits then takes 15 to 40 s, and
up to 3 GB. slow/largest.stet times these.

The time for `member_at` grows with the length of its answer, which in a sparse set can be vast: the
millionth power of ten has a million digits. For an index that you don't control, use `member_in`.
That counts its whole range first, even for an early member, so keep the range no longer than you
need. For just the smallest member, `set.first_difference(set.base.nothing())` counts nothing.

## What's proved and what's tested
These are proved for numbers of any size, for each call that doesn't panic or run for ever:
- Each call under Making sets gives exactly the numbers that it says, as `has` sees them. A union,
  an intersection, either difference, a complement and a shift have just the members they should.
- `count` and `sum` give what you'd get by trying `has` on each number in the range.
- `member_at` and `member_in` give a member with exactly `index` members before it, and give none
  only if there's no such member. Their search always ends.
- `equals` is true just when two sets have the same members, and `is_empty` just when a set has
  none.
- `first_difference` gives the smallest number that's in just one of the sets, and gives none only
  if there's no such number.
- No machine for a set has fewer states than `state_count`, among those that read the lowest digit
  first and give the same answer with or without leading zeros.
- A set has the radix and the limit that you gave its Base, or the lower limit of two sets that were
  combined. It never has more states than that.
- Nothing is refused for its size at a limit that the table under Refusals calls enough. For
  `exactly`, the proof needs more: 2 for each digit in the list, and 4 more.
- Two sets are refused as `DifferentBases` just when their radixes differ.

Where the proofs stop:
- Minimizing is proved to merge all states that are alike. That it merges no others is checked on
  every call, and is a panic if it's false. Everything above relies on that check.
- `neighbors`, `only_digits` and `custom` are proved for a test or a rule that's a lookup in any
  table, with an `Int` as the memory (proved.stet), and for the package's own conditions. The same
  code runs your closure, but nothing is proved about one that can panic.
- The claims of Stet's own `big`, `graph` and standard library are assumed.

The rest is only tested:
- that valid calls end without a panic, and that a caller's mistake does panic
- the default limit
- the table's limit for `exactly`
- that no number is visited, by counting, summing and indexing over ranges of hundreds of digits

The tests also compare every operation with a plain version that visits each number. They use random
machines, and random recipes of all the conditions, both near 0 and past 64 bits.
