# Notes

## Open questions about the spec
None.

## Rules that must always hold
1. A set has exactly the numbers that I described, however I combined or shifted it. One that's made
   at a width has exactly the codes that I described. No set has a negative member, so a shift
   downward drops those that would fall below 0.
2. A count, a sum or an index is exact and has no limit, however large the range, and never comes
   from visiting each number. The member at index i has exactly i members below it.
3. Two sets with the same members compare equal, however each was built and whatever its limit. Two
   that differ give me the smallest number that only one of them has.
4. Every set is kept as the smallest machine that reads its digits.
5. No set has more states than my limit. An operation that needs more is refused, and never gives me
   a wrong or partial set or audit. The limit applies to the work, so an operation can be refused
   although its answer, once minimized, would have fit. An audit needs the states that it has to
   tell apart at any one position, and a new limit needs room for the set's own states.
6. A set under a new limit has exactly the members that it had, and all later work on it goes by the
   new limit. It equals the set that it came from, which stays as it was, with its own limit.
7. An audit and the codes at risk are just what I'd get by trying every mistake on every valid code,
   though the codes are never visited one by one.
8. Sets in different bases are never combined or compared. That's refused.

## Other rules that a user would notice
- A range that ends at or before its start is empty, and any part of one below 0 has no members.
- A negative index has no member, and a negative digit sum gives the empty set.
- The codes at risk are refused whenever the audit is, or the width is above the state limit, even
  if no code is at risk.
- A pattern may list a position's digits in any order, and may repeat them.
