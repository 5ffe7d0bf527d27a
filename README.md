# digitsets

This is a Stet package for designing numbering schemes, such as account numbers and bar codes. You
describe a set of whole numbers by their digits and remainders, in any base. You can then combine,
shift and compare such sets, count, sum or index their members over ranges of any size, and ask
which typing mistakes a scheme misses. Each set is kept as the smallest machine that reads a
number's digits, so the answers are exact and no number is ever visited.

## Getting started
Add the package to your program with `stet add DIR local/digitsets`, where DIR is this folder.

This program describes the ids that have no repeated neighbors, a digit sum of 40 and a remainder of
1 when divided by 97. It prints how many of them have up to 12 digits, and then the millionth one.

```stet
import local/digitsets { Base }

fn main() {
  decimal = Base(10)
  ids = decimal.no_repeated_neighbors()
    .intersection(decimal.digit_sum(40))
    .intersection(decimal.remainder(97, 1))

  Console.print("{ids.count(0, 1_000_000_000_000)}")  // 45360358
  if ids.member_at(999_999) is some(id) { Console.print("{id}") }  // 5172067840
}
```

demo/main.stet does more. Build it with `stet build demo/main.stet -o tmp/demo`.

A number that you pass may be an `Int`, a `big.Nat` or a `big.Integer`, and one that you get back
is a `big.Nat`. Sets hold only numbers from 0 up. A range has its `start` and not its `end`.

There are three things to know before you rely on it:
- **The answers are proved right, with a few gaps.** That covers the members of each set, counts,
  sums, indexes, comparisons and audits. Speed, memory and the absence of panics are only tested.
  [What's proved and what's tested](#whats-proved-and-whats-tested) gives the details and the gaps.
- **Work that's too large is refused.** A call fails with `TooManyStates` if it needs more states
  than your limit, which is a million by default. See [Refusals and limits](#refusals-and-limits).
- **Nothing bounds a call's time.** The program above runs in under 0.1 s, but a large set, base or
  width can take minutes and gigabytes. See [Speed and memory](#speed-and-memory).

## Making sets
`Base(radix)` takes a radix from 2 to 2^24. Without a width, leading zeros never count, and 0 is the
one digit 0.

| On a Base | The numbers |
|-|-|
| `everything()`, `nothing()`, `exactly(numbers)` | All of them, none, or those in a list |
| `at_least(start)`, `below(end)` | On one side of a bound |
| `remainder(modulus, remainder)` | That leave this remainder |
| `digit_sum(total)`, `digit_sum_at_most(total)` | Whose digits add up to this, or to no more |
| `no_repeated_neighbors()` | With no digit next to an equal one |
| `neighbors((left, right) => …)` | In which every two adjacent digits pass your test |
| `only_digits(digit => …)` | In which every digit passes your test |
| `checksum(weights, modulus, remainder)` | Whose weighted digit sum leaves this remainder. The weights start at the lowest digit, and repeat |
| `custom(start, step, accepts)` | That pass a rule of your own, which reads the lowest digit first |
| `pattern(positions)` | With one of the listed digits at each position, from left to right as printed |

For example, these are the valid card numbers, by Luhn's rule:

```stet
cards = Base(10).custom(
  (false, 0),
  ((is_doubled, sum), digit) => {
    worth = if is_doubled { digit * 2 % 10 + digit / 5 } else { digit }
    (not is_doubled, (sum + worth) % 10)
  },
  ((_, sum)) => sum == 0,
)
```

Your rule is run at once on all that it can remember, for numbers of every length, so cap or reject
a value that keeps growing. Otherwise it may overflow, which is a panic, or fill the computer's
memory before the state limit stops it. These are the numbers whose digits multiply to 24:

```stet
set = Base(10).custom(1, (product, digit) => min(product * digit, 25), product => product == 24)
```

### Codes of a fixed width
A code of width W is a number below radix^W, written with exactly W digits. Each condition on
digits, from `digit_sum` to `custom` in the table, takes a `width` as its last argument. It then
sees all W digits, leading zeros included, and has no member that needs more. A pattern's width is
its length.

```stet
accounts = Base(10).no_repeated_neighbors(width: 4)  // This has 0101, but not 0012 or 10101.
gates = Base(10).pattern([[0, 4], [1, 3, 5]])  // These are 01, 03, 05, 41, 43 and 45.
```

The result is an ordinary set of numbers, which doesn't remember its width. It combines and compares
with any set in its base, and its complement has all other whole numbers, however long. A remainder,
a bound and a list take no width. To cut one to a width, intersect it with a set of that width.

## Using sets
No call changes a set. Each one gives a new set or an answer.

| On a DigitSet | Gives |
|-|-|
| `union`, `intersection`, `difference`, `symmetric_difference`, `complement()` | A new set |
| `shift(amount)` | The set with `amount` added to each member. Any that fall below 0 are dropped |
| `has(number)`, `is_empty()` | A Bool |
| `count(start, end)`, `sum(start, end)` | How many members are in the range, or their total |
| `member_at(index)` | The member with `index` members below it, or none |
| `member_in(start, end, index)` | The same, among the members in the range |
| `equals(other)` | Whether the sets have the same members |
| `first_difference(other)` | The smallest number that's in just one of them, or none |
| `state_count()` | The size of the set's machine |
| `with_max_states(limit)` | The same set under another state limit, higher or lower |
| `audit(kind, width)` | How many typing mistakes there are, how many are missed, and the first miss |
| `codes_at_risk(kind, width)` | The set of valid codes that have a missed mistake |

## Auditing a scheme
Any set can be audited at a width. Its members that fit the width are the valid codes, and larger
ones play no part. A mistake is a valid code together with a code that one slip makes of it, and
it's missed if that code is valid too. So 07 to 70 and 70 to 07 are two mistakes.

| Kind | The slip |
|-|-|
| `:wrong_digit` | One digit becomes another |
| `:swap` | Two unequal neighbors change places, as in 12 to 21 |
| `:jump_swap` | Two unequal digits with one between them change places, as in 132 to 231 |
| `:twin` | Two equal neighbors both become the same other digit, as in 11 to 22 |

```stet
import local/digitsets { Base }

fn main() {
  bar_codes = Base(10).checksum([1, 3], 10, 0)
  audit = bar_codes.audit(:swap, width: 13)
  Console.print("{audit.missed} of {audit.mistakes}")  // 1200000000000 of 10800000000000
  if audit.first_miss is some(miss) { Console.print("{miss.code} to {miss.typed}") }  // 55 to 505

  risky = bar_codes.codes_at_risk(:swap, width: 13)
  Console.print("{risky.count(0, 10_000_000_000_000)}")  // 717570463195
}
```

The first miss is the smallest valid code that has a missed mistake, and the smallest valid code
that it can so become. Here that's 0000000000055, typed as 0000000000505. If the width is too short
for the kind, there are no mistakes.

The codes at risk can need far more states than the audit, so they may be refused when it isn't.

## What's proved and what's tested
These are proved for numbers of any size, for each call that doesn't panic or run for ever. Nothing
is proved about how long a call takes, or how much memory.
- Each call under Making sets gives exactly the numbers that it says, with or without a width. For a
  closure of your own, see Where the proofs stop.
- A union, an intersection, either difference, a complement and a shift have just the members they
  should.
- `count` and `sum` give what you'd get by trying `has` on each number in the range.
- `member_at` and `member_in` give a member with exactly `index` members before it, and give none
  only if there's no such member. Their search always ends.
- `equals` is true just when two sets have the same members, and `is_empty` just when a set has
  none.
- `first_difference` gives the smallest number that's in just one of the sets, and gives none only
  if there's no such number.
- An audit's two counts, its first miss and the codes at risk are what you'd get by trying each slip
  on each valid code. The first miss is two different valid codes that fit the width.
- No machine for a set has fewer states than `state_count`, among those that read the lowest digit
  first and give the same answer with or without leading zeros.
- A set has the radix and the limit that you gave its Base, or the limit that you gave
  `with_max_states`, or the lower limit of two sets that were combined. It never has more states
  than that.
- A set under a new limit has the same radix and members, and equals the set that it came from. A
  new limit is refused just when it's below the set's `state_count`.
- The limits in the table under Refusals and limits are enough, apart from the one for `exactly`.
  There, only a larger limit is proved: 2 for each digit in the list, and 4 more.
- Two sets are refused as `DifferentBases` just when their radixes differ.

### Where the proofs stop
- Shrinking a machine to its smallest form mustn't change its members. That isn't proved, but is
  checked on every call, which panics if it's false. Everything above relies on that check.
- `neighbors`, `only_digits` and `custom` aren't proved for your own closure. They're proved for the
  package's own conditions, and for a closure that looks its answer up in any table, with an `Int`
  as the memory (proved.stet). Yours is run by the same code.
- The proofs of audits and codes at risk take the slips from a plain definition, `Slip.typos` in
  core/slips.stet. That it matches the table of kinds, and lists no mistake twice, is only tested.
- The claims of Stet's own `big`, `graph` and standard library are assumed.

### What's only tested
- Valid calls end without a panic, and an invalid argument does panic.
- The default limit, and the largest bases in which it allows an audit, are as given below.
- `with_max_states` is quick. So are an early member of a long range, a small set's jump swaps in a
  large base, and the codes at risk from a wrong byte under a rule on neighbors.
- A set with a long width or bound is counted and summed in about the memory that makes it.
- The table's limit for `exactly` is enough.
- An audit is refused when it needs more states than the limit.
- `codes_at_risk` gives an answer at all. Its answers are proved right, but no limit is proved to be
  enough for it.
- No number is visited. The tests count, sum and index over ranges of hundreds of digits, and audit
  codes of 100.

The tests also compare every operation with a plain version that visits each number. They use random
machines, and random recipes of all the conditions, both near 0 and past 64 bits.

## Refusals and limits
A call can be refused in two ways.
- `TooManyStates` means that it needed more states than the limit, counted before its result is
  minimized. The limit is a million, or 64,000,000 / radix above base 64. Choose another with
  `Base(10, max_states: 5000)`, or for a finished set with `set.with_max_states(5000)`. A limit is
  from 1 to 2^32 - 1. A combination of two sets keeps to the lower of their limits.
  Complements, comparisons, counts, sums and indexes are never refused for their size.
- `DifferentBases` means that you tried to combine or compare two sets in different bases.

It's a panic to give a remainder outside `0..modulus`, a checksum with no weights, a negative number
to `exactly`, a width below 1, a state limit outside its range, or a pattern with no positions or
with a digit outside the base.

### How high a limit has to be
These limits are always enough, and many sets need less:

| To make | A limit that's enough |
|-|-|
| `everything`, `nothing` | 1 |
| `at_least`, `below` | 2 for each digit of the bound, and 1 more. For a bound of 0 or less, just 1 |
| `exactly` | 1 for each different ending of its numbers, and 3 more. The endings of 105 are 5, 05 and 105 |
| `remainder` | The modulus, and 1 more |
| `digit_sum`, `digit_sum_at_most` | Twice the total, and 4 more. A negative total counts as 0 |
| `neighbors`, `no_repeated_neighbors` | Twice the radix, and 4 more |
| `only_digits` | 4 |
| `checksum` | Twice the modulus for each weight, and 2 more |
| `custom` | 2 for each different memory, and 2 more |
| A condition at a width | The width for each memory, and 2 more. A digit sum has the total and 1 more as its memories, `neighbors` the radix and 1 more, `only_digits` just 1, and `checksum` the modulus for each weight |
| `pattern` | Its width, and 2 more |
| A combination of two sets | The product of their state counts |
| `with_max_states` | The set's state count. Any less is refused |
| `shift` | Twice the set's state count for each digit of the amount, and 1 more |
| `audit`, at any width | With n as the set's state count, the larger of n × n and n × radix. For `:jump_swap`, the larger of n × n and n × radix × radix |

An audit's states are those that it has to tell apart at any one position: the pairs of the set's
states that a code and its typo can be in, and the ways to be partway through a slip. The first
example's scheme needs about 3,000,000 at width 12. `codes_at_risk` needs all that the audit does,
and at least a state for each position. It has no simple limit that's always enough.

The default limit allows an audit for `:wrong_digit`, `:swap` or `:twin` up to base 8,000, and one
for `:jump_swap` up to base 400. In a larger base, even `everything()` is refused, at any width
that's long enough for the slip. Near those bases, only the simplest sets fit.

### Changing a set's limit
If an audit is refused, give the set a higher limit and ask again. You don't need its recipe.

```stet
import local/digitsets { Base, TooManyStates }

fn main() {
  ids = Base(10, max_states: 200).remainder(97, 1)
  audit = ids.audit(:swap, width: 12) catch TooManyStates(refusal) {
    Console.print("refused at {refusal.limit}")  // refused at 200
    ids.with_max_states(10_000).audit(:swap, width: 12)
  }

  Console.print("{audit.missed} of {audit.mistakes}")  // 0 of 102061855667
  Console.print("{ids.base.max_states}")  // 200
}
```

The new set equals the old one, which keeps its own limit. All later work on the new one goes by
the new limit, and so do the sets that you make from its `base`. To raise the limit of a
combination, raise it for both sets.

You can lower a limit too, as far as the set's `state_count()`. Below that it's refused as
`TooManyStates`, since no set has more states than its limit. Any code that has the set can raise
its limit again, and a limit doesn't bound a count's range or an audit's width, as the next section
explains.

## Speed and memory
Nothing bounds a call's time, and **a refusal can be slow to come**, since it comes only when the
work reaches the limit. In base 62, the numbers with no repeated neighbors are refused their codes
at risk from jump swaps at width 22, but only after 30 s and 500 MB. A higher limit can also turn a
quick refusal into a long wait.

These figures are from one core of a busy computer, and a quiet one can be twice as fast. Each
memory figure includes making the set. slow/largest.stet times many of the largest cases.

### Sets, counts and indexes
A set's machine has an entry for each state and each digit of the base. So for the same number of
states, the time and memory to make it grow in proportion to the base. A count, a sum or an index
takes a few big additions for each such entry, at each digit of the range. A larger base has fewer
digits in the same range, but that makes up for only a little of it.

| With a million states | Base 10 | Base 64 |
|-|-|-|
| Intersect the multiples of 997 and of 1,003 | 4 s, 150 MB | 28 s, 800 MB |
| Count the multiples of 999,983 below 10^100 | 22 s, 700 MB | 56 s, 800 MB |
| Sum them | 36 s, 900 MB | 130 s, 1 GB |
| Find the one at index 10^94 | 32 s, 1.8 GB | 130 s, 1.3 GB |
| `with_max_states`, which only copies the machine | 15 ms | 0.1 s |

A count or a sum keeps big numbers only for the states that one position can be in. So with a long
width or bound, it takes about the memory that making the set does. In base 10, the codes of width
40,000 with no repeated neighbors are counted in 5 s and 65 MB, and those of width 99,999 in 30 s
and 150 MB. A long member takes more: one of those 99,999 digits is found in 60 s and 350 MB.

The time for `member_at` grows with the length of its answer, which in a sparse set can be vast: the
millionth power of ten has a million digits. For an index that you don't control, use `member_in`.
It counts up to the range's start, and then its time goes by the length of the answer or of the
range's end, whichever is shorter. In base 10, the sixth multiple of 997 below 10^10000 takes about
1 ms. For just the smallest member, `set.first_difference(set.base.nothing())` counts nothing.

### Audits
At each position, an audit's time grows with the set's states there, times the square of the base.
For jump swaps it's the cube of the base, unless the set has just a few states at each position. Its
memory goes by the pairs of states, and the base adds little. The state limit bounds the work at
each position, but not the width, so be careful with a width that you don't control. For long codes,
the time grows with the square of the width.

| Set | Base | Width | `:wrong_digit` | `:swap` | `:jump_swap` | `:twin` |
|-|-|-|-|-|-|-|
| The first example, with a limit of 3,000,000 | 10 | 12 | 16 s, 700 MB | 8 s, 400 MB | 10 s, 330 MB | 0.3 s |
| The multiples of 9 | 10 | 10,000 | 38 s | 30 s | 220 s | 32 s |
| Digits that add up to a multiple of the base | 16 | 64 | 0.04 s | 0.03 s | 0.6 s | 0.04 s |
| The same | 64 | 64 | 1.6 s | 1.8 s | 110 s | 2.3 s |
| The same | 256 | 64 | 150 s | 110 s | Refused | 170 s |
| Hex characters, as ASCII bytes | 256 | 64 | 1.4 s | 1.6 s | 0.2 s | 1.5 s |

Those with no memory figure take under 40 MB.

### Codes at risk
`codes_at_risk` first does the half of an audit that looks for misses. If there are any, it then
builds and shrinks machines for each position. Its time grows with the square of the width. Both its
time and its memory grow with the base, as those machines can have a state for each way to be
partway through a slip, and each state has an entry for each digit.

| Set | Base | Width | Kind | Takes |
|-|-|-|-|-|
| The multiples of 9 | 10 | 500 | `:swap` | 4 s, 3 MB |
| No repeated neighbors, at that width | 64 | 16 | `:wrong_digit` | 0.5 s, 2 MB |
| The same | 256 | 16 | `:wrong_digit` | 25 s, 30 MB |
| A digit sum of at most 200 | 256 | 4 | `:wrong_digit` | 18 s, 140 MB |
| Everything | 256 | 8 | `:jump_swap` | Refused after 18 s and 730 MB |
