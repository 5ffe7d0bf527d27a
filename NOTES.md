# Notes

## Open questions about the spec
None.

## Rules that must always hold
1. A set has exactly the numbers that I described, however I combined or shifted it. One that's made
   at a width has exactly the codes that I described.
2. A count or a sum is exact, however large the range, and never comes from visiting each number.
3. The member at index i has exactly i members below it.
4. Two sets with the same members compare equal, however each was built.
5. Two sets that differ give me the smallest number that only one of them has.
6. Every set is kept as the smallest machine that reads its digits.
7. No set has more states than my limit. An operation that needs more is refused, and never gives
   me a wrong or partial set or audit.
8. An audit and the codes at risk are just what I'd get by trying every mistake on every valid code,
   though the codes are never visited one by one.
9. Sets in different bases are never combined or compared. That's refused.
10. The state limit applies to the work, so an operation can be refused although its answer, once
    minimized, would have fit.
11. Counts, sums and indexes have no limit.
12. No set has a negative member, so a shift downward drops those that would fall below 0.
13. A remainder, a bound and a list take no width.
14. An audit's states are those that it has to tell apart at any one position.
15. A set under a new limit has exactly the members that it had, and equals the set that it came
    from. All later work on it goes by the new limit.
16. Giving a set a new limit leaves the set that I started from as it was, with its own limit.
17. A new limit below the set's own states is refused.
18. Nothing bounds a call's time.

## Other rules that a user would notice
- A range that ends at or before its start is empty, and any part of one below 0 has no members.
- A negative index has no member, and a negative digit sum gives the empty set.
- The state limit isn't part of a set's identity, so sets with different limits can be equal. Nor is
  a width: a set doesn't remember the one that it was made at.
- The codes at risk are refused whenever the audit is, or the width is above the state limit, even
  if no code is at risk.
- A pattern may list a position's digits in any order, and may repeat them.
