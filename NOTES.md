# Notes

## Open questions
- **What should happen if a split is too tangled to decide quickly?** No known method is quick on every split, so rule 8 can clash with not holding up a batch. Here rule 8 wins, and the search always runs to its end. README.md has the times. Cases with the same facts share a search, but 200 cases with a few random facts each took 20 s on its puzzle. The alternative is a limit, with a new reason for review.
- **Should `Plan.new` refuse two branches that have the same conditions and different successors?** It accepts them, so a case may go to review for a missing fact, and come back as a conflict once that's found. Refusing them would show the mistake sooner, but would stop the whole migration.
- **Should a case that's already in the new book go to review?** It does, as `:wrong_book`, since the spec allows an open case just two outcomes. So a second run puts all that the first re-filed on the review list. The alternative is to pass them through, like closed cases.
- **Does the lookup need to call a web API?** It can't, since Stet doesn't count even a GET as read-only, so remote records have to be fetched first. Allowing it would give up the compiler's check of rule 6.
- **Should the report have a JSON form?** It has none, and a caller can't give `Reason` one, so they have to copy the review list into their own types to save it. Adding one would fix a format that we'd then have to keep.

## Rules that must always hold
1. Every open case comes out exactly once: re-filed under one successor code, or on the review list with its reason.
2. A re-filed case's deadline is the later of its old deadline and the one that the successor's rules give. We never lose a day to respond.
3. A split code is resolved only from facts that the lookup returned for that case's transaction, and never by a default guess.
4. Closed cases come out unchanged.
5. A case goes to review only for a reason that's true, and arrives there unchanged.
6. Looking up facts never alters our records.
7. A case is re-filed from a split only if no missing fact could have led to another successor, or to none.
8. A case never goes to review for missing facts when its split is settled, as README.md defines that.

## Other rules
- A response window is calendar days from the day that the case was opened, and migration doesn't restart it. So a case that's overdue under both codes stays overdue.
- A fact that's returned both ways always sends a split case to review, even if the split doesn't ask about it or is settled without it.
- A split case goes to review if its lookup fails, even if no fact could change its successor. A code with one successor needs no facts, so none are looked up for it.
- "Missing facts" names every fact that wasn't returned and that a branch which isn't ruled out asks for, even if only some of them could change the successor.
- A split that asks about forty facts mustn't hold up a batch.
- Ids, codes, book names and fact names are compared exactly, so case and spaces matter.
- A case's old deadline is taken as it's given, and isn't checked against the old book's response window.
- If several reasons for review apply, the first of these is given: a duplicate id, the wrong book, an unknown code, an unmapped code, a failed lookup, contradictory facts, conflicting successors, missing facts, no successor that fits, a deadline out of range.
