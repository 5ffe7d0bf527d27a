# Notes

## Open questions about the spec
- **May sets in different bases be combined or compared?** I took it that they may not, and refuse
  it. Most sets that a machine can read in one base have no machine in another (Cobham's theorem).
  So sets are compared by `equals`, which can refuse, and not by `==`, which would have to call the
  even numbers in base 2 and in base 10 different.
- **Does the state limit apply to the finished machine, or to the work?** I took it to apply to the
  work, since that is what fills memory. So an operation can be refused although its answer, once
  minimized, would have fit. For example, `below(1)` ends with 2 states, but needs a limit of 3. And
  `exactly` of the first million numbers is refused at the default limit, though `below` makes the
  same set with a few states.
- **Should a count, a sum or an index have a limit too?** The spec limits only states, so they have
  none, and a short call can take very long. `digit_sum(20_000).member_at(0)` takes about 40 s and
  1.7 GB, and `digit_sum(1).member_at(Int.max_value())` can never finish. A limit on the digits of
  an answer or a range would refuse those.
- **Are negative numbers whole numbers?** I took it that they aren't. No set has one, so a shift
  downward drops the members that would fall below 0.

## Rules that must always hold
1. A set has exactly the numbers that I described, however I combined or shifted it.
2. A count or a sum is exact, however large the range, and never comes from visiting each number.
3. The member at index i has exactly i members below it.
4. Two sets with the same members compare equal, however each was built.
5. Two sets that differ give me the smallest number that only one of them has.
6. Every set is kept as the smallest machine that reads its digits.
7. No set has more states than my limit. An operation that needs more is refused, and never gives
   me a wrong or partial set.

## Other rules that a user would notice
- A range that ends at or before its start is empty, and any part of one below 0 has no members.
- A negative index has no member, and a negative digit sum gives the empty set.
- The state limit isn't part of a set's identity, so sets with different limits can be equal.
