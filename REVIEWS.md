# Reviews

## 2027-01-09, at 25a04a5
I found one bug, which is about time. I found no wrong answer, and no panic in the package on a
valid call.

### Bug: an audit for jump swaps in base 256 takes minutes, even for a tiny set
These are the codes of 64 hex characters, such as a hash, described as ASCII bytes:

```stet
hex = Base(256).only_digits(byte => byte is 48..=57 | 97..=102, width: 64)
audit = hex.audit(:jump_swap, width: 64)
```

- **The right answer** is that all 62 × 15 × 16^63 mistakes are missed, within seconds. The set has
  66 states, and is at the default limit. Its audit for `:swap` takes 2 s, and the same codes as
  `Base(16).everything()` are audited for `:jump_swap` in 0.1 s. README.md's Speed section warns of
  an audit's states and its width, but not of its base.
- **What it did:** it gave that answer after 4 min 48 s.
- **It hardly depends on the set.** `Base(256).exactly([12345]).audit(:jump_swap, 64)` has one valid
  code and two mistakes, and took 4 min 40 s. `Base(256).nothing().audit(:jump_swap, 32)` took 79 s.

### For the owner to decide
README.md or NOTES.md allows each of these, but a user could be hurt.
1. **Raising a limit can turn a quick refusal into a long wait.**
   `Base(65536).remainder(7, 0).audit(:wrong_digit, 2)` is refused at once. With
   `with_max_states(1_000_000)` and a width of 4, I stopped it after 290 s. And within the default
   limit, the sum of 64 bytes, `Base(256).checksum([1], 256, 0).audit(:wrong_digit, 64)`, took 172 s.
   Should anything bound the time?
2. **An early member can be slow to find.** `digit_sum(20_000).member_at(0)` took 46 s and 1.7 GB,
   though `first_difference` finds the same number at once. The sixth multiple of 997, by
   `member_in` over the range up to 10^10000, took 39 s.
3. **Small answers are refused, since the limit applies to the work.** The non-multiples of 97 are
   refused their codes at risk from swaps at width 30. With a limit of 20,000,000 those take 53 s,
   and have only 4,285 states. `exactly` of the first million numbers is refused too.
4. **A `custom` rule that keeps growing isn't refused.** An uncapped product of digits panics, with
   no width or at width 20. A text that grows at each 7 passed 4 GB in 7 s, and I stopped it.
5. **A shift downward drops members without warning.** {5, 7}, shifted by -6 and then by 6, is {7}.

NOTES.md's open question stands: the multiples of 7 are refused a limit of 6.

### What I tried
All of it ran from a separate program that imports the package. The bases are 10 unless named.
- 20,000 random recipes in bases 2 to 16, against a Python model that visits each number. They drew
  the conditions with and without a width, the algebra, shifts, new limits and codes at risk. Counts,
  sums, indexes, comparisons and all four audits agreed, near 0 and past 64 bits. 62 recipes were
  refused partway, and agreed up to there.
- The largest and smallest Int as a modulus, a weight, a total, a shift and a width; bases up to
  2^24; limits of 1 and of exactly a set's states; widths too short for a slip; and indexes past the
  end of a finite set.
- Each kind of caller's mistake, which panics. An importer can't use `==` on sets, or forge a `Base`.
- Luhn's rule, and checks like ISBN's and IBAN's, in bases up to 256, changing one argument at a
  time to compare the times.
- slow/largest.stet and the two programs in test/programs, which pass in about the times that
  README.md gives.
