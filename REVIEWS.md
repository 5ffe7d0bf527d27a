# Reviews

## 2027-01-09, at 25a04a5
I found one bug, which is about time. I found no wrong answer, and no panic in the package on a
valid call.

### Bug: an audit for jump swaps in base 256 takes minutes, even for a tiny set
These are the codes of 64 hex characters, such as a hash, described as ASCII bytes:

```stet
hex = Base(256).only_digits(byte => byte is 48..=57 | 97..=102, width: 64)
audit = hex.audit(:jump_swap, width: 64)
```

- **The right answer** is that all 62 × 15 × 16^63 mistakes are missed, within seconds. The set has
  66 states, and is at the default limit. Its audit for `:swap` takes 2 s, and the same codes as
  `Base(16).everything()` are audited for `:jump_swap` in 0.1 s. README.md's Speed section warns of
  an audit's states and its width, but not of its base.
- **What it did:** it gave that answer after 4 min 48 s.
- **It hardly depends on the set.** `Base(256).exactly([12345]).audit(:jump_swap, 64)` has one valid
  code and two mistakes, and took 4 min 40 s. `Base(256).nothing().audit(:jump_swap, 32)` took 79 s.

### For the owner to decide
README.md or NOTES.md allows each of these, but a user could be hurt.
1. **Raising a limit can turn a quick refusal into a long wait.**
   `Base(65536).remainder(7, 0).audit(:wrong_digit, 2)` is refused at once. With
   `with_max_states(1_000_000)` and a width of 4, I stopped it after 290 s. And within the default
   limit, the sum of 64 bytes, `Base(256).checksum([1], 256, 0).audit(:wrong_digit, 64)`, took 172 s.
   Should anything bound the time?
2. **An early member can be slow to find.** `digit_sum(20_000).member_at(0)` took 46 s and 1.7 GB,
   though `first_difference` finds the same number at once. The sixth multiple of 997, by
   `member_in` over the range up to 10^10000, took 39 s.
3. **Small answers are refused, since the limit applies to the work.** The non-multiples of 97 are
   refused their codes at risk from swaps at width 30. With a limit of 20,000,000 those take 53 s,
   and have only 4,285 states. `exactly` of the first million numbers is refused too.
4. **A `custom` rule that keeps growing isn't refused.** An uncapped product of digits panics, with
   no width or at width 20. A text that grows at each 7 passed 4 GB in 7 s, and I stopped it.
5. **A shift downward drops members without warning.** {5, 7}, shifted by -6 and then by 6, is {7}.

NOTES.md's open question stands: the multiples of 7 are refused a limit of 6.

### What I tried
All of it ran from a separate program that imports the package. The bases are 10 unless named.
- 20,000 random recipes in bases 2 to 16, against a Python model that visits each number. They drew
  the conditions with and without a width, the algebra, shifts, new limits and codes at risk. Counts,
  sums, indexes, comparisons and all four audits agreed, near 0 and past 64 bits. 62 recipes were
  refused partway, and agreed up to there.
- The largest and smallest Int as a modulus, a weight, a total, a shift and a width; bases up to
  2^24; limits of 1 and of exactly a set's states; widths too short for a slip; and indexes past the
  end of a finite set.
- Each kind of caller's mistake, which panics. An importer can't use `==` on sets, or forge a `Base`.
- Luhn's rule, and checks like ISBN's and IBAN's, in bases up to 256, changing one argument at a
  time to compare the times.
- slow/largest.stet and the two programs in test/programs, which pass in about the times that
  README.md gives.

## 2027-01-09, second review, at aa87590
I found two bugs, one about memory and one about time. I found no wrong answer, and no panic. The
code hasn't changed since the review above, so its bug and its questions stand.

### Bug 1: counting a wide set, or one with a long bound, takes gigabytes where megabytes would do
This set is within the default limit, and slow/largest.stet makes it, but never counts it:

```stet
codes = Base(10).no_repeated_neighbors(width: 99_999)
count = codes.count(0, Nat.from_u64(10).pow(99_999))
```

- **The right answer** is 10 × 9^99,998, in a few megabytes. README.md offers counts over "ranges of
  any size", NOTES.md's rule 11 says that they have no limit, and the most memory that README.md
  names is 3 GB. The same condition with no width is counted over the same range in 10 MB and 28 s.
- **What it did:** it passed 12 GB after 28 s, with no answer or refusal, and I stopped it. The
  memory grows with the square of the width, so it was on its way to about 20 GB. It took 0.2 GB at
  width 10,000, 0.85 GB at 20,000 and 3.3 GB at 40,000.
- **A bound does it too, as do `sum` and `member_in`.** It takes numbers of thousands of digits.
  These calls are in base 10, and all of them finished.

| Call | Memory | Without the bound |
|-|-|-|
| `below(10^10000).intersection(remainder(97, 1)).sum(0, 10^10000)` | 6.6 GB | The same sum takes 10 MB |
| `below(7^100000).sum(0, 7^100001)` | 9.3 GB | |
| `below(7^100000).count(0, 7^100001)` | 3 GB | `everything().count(0, 7^100000)` takes 5 MB |
| `below(7^100000).member_in(0, 7^100000, 5)`, which is 5 | 3 GB | |

### Bug 2: the codes at risk from a wrong digit take minutes in base 256
These are the 16-byte ids in which no byte is next to an equal one:

```stet
ids = Base(256).no_repeated_neighbors(width: 16)
risky = ids.codes_at_risk(:wrong_digit, width: 16)
```

- **The right answer** is `ids` itself, within seconds, since any byte can become another that
  differs from its neighbors. The set has 3,843 states, and is at the default limit. The same call
  takes 1.6 s in base 64, and 0.04 s for ids of 32 hex digits.
- **What it did:** it gave that answer after 4 min 21 s. With no width on the set, even a width of 4
  took 32 s.
- **It isn't the first review's bug.** There's no jump swap, and the audit takes only 30 s of it.

### For the owner to decide
README.md can be read as allowing each of these, but a user could be hurt.
1. **The times under Speed are for base 10, and don't say so.** Base 64 has the same default limit.
   With a million states there, an intersection took 20 s, where README.md has 3 s. For the multiples
   of 999,983 below 10^100, a count took 53 s and a sum 127 s, where it has 15 to 40 s.
2. **"30 s at width 10,000" doesn't hold for jump swaps.** The audit of the multiples of 9 took 26 s
   for `:swap`, and 196 s for `:jump_swap`.
3. **A refusal can be slow to come.** `Base(62).no_repeated_neighbors()` is refused its codes at risk
   from jump swaps at width 22, but only after 30 s.
4. **In a large base, the default limit refuses even the simplest work.** `everything()` is refused
   an audit for jump swaps in base 401, and one for a wrong digit in base 8,001.
   `Base(1 << 24).exactly([5])` is refused too.

### What I tried
All of it ran from separate programs that import the package. Up to four ran at once, on four cores.
- 7,000 cases built from known answers, which all agreed, and none of which was refused:
  - 3,000 lists for `exactly`, in bases up to 1,000, each at just the limit in README.md's table
  - 1,500 lists of codes with planted misses, up to 40 digits wide in bases up to 36, whose audits
    and codes at risk I compared with a Python model of the four slips
  - 2,500 shifted remainders in bases up to 4,096, whose counts, sums and indexes I compared with
    formulas, around powers of the base and of 2^64
- `custom` with a list, a text, a record, a variant and a `Nat` as its memory, and with a rule that
  calls another set. Verhoeff's check misses no wrong digit or swap, 4.4% of twins and 5.8% of jump
  swaps, which are its known rates.
- An importer's `stet release` and `stet prove deps`, which pass. Six sets, some with the largest
  Ints, give the same answers in native, JavaScript and Wasm builds. 64 tasks used one set at once.
- About 90 probes of time and memory, mostly of codes at risk, and of counting at long widths and
  bounds. Luhn's rule, bar codes and ISBNs get their codes at risk in under 0.1 s.
