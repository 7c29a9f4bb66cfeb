# Notes

## Open questions
- **Where does a successor's response window start, and which days count?** The spec doesn't say. Here it's a number of calendar days from the day that the chargeback was opened, and the migration doesn't restart it. So a case that's overdue under both codes stays overdue.
- **Which facts count as "missing or contradictory"?** Here a missing fact matters only if it could change the successor. A fact that's reported both ways always sends a split case to review, even if the split doesn't ask about it, since the record can't be trusted. A code with one successor needs no facts, so none are looked up for it.

## Rules that must always hold
1. Every open case comes out exactly once: re-filed under one successor code, or on the review list with its reason.
2. A re-filed case's deadline is the later of its old deadline and the one that the successor's rules give. We never lose a day to respond.
3. A split code is resolved only from facts that the lookup returned for that case's transaction, and never by a default guess.
4. Closed cases come out unchanged.
5. A case goes to review only for a reason that's true, and arrives there unchanged.
6. Looking up facts never alters our records.

## Other rules
- Ids, codes, book names and fact names are compared exactly, so case and spaces matter.
- A case's old deadline is taken as it's given, and isn't checked against the old book's response window.
- If several reasons for review apply, the first of these is given: a duplicate id, the wrong book, an unknown code, an unmapped code, a failed lookup, contradictory facts, conflicting successors, missing facts.
