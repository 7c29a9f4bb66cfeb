# Notes

## Rules that must always hold
1. **Exactly once.** Every open case comes out exactly once: re-filed under one successor code, or on the review list with its reason.
2. **Closed cases.** They come out unchanged.
3. **No guessing.** A case is re-filed from a split only on the facts that the lookup returned for its transaction, and only if no missing fact could have led to another successor, or to none.
4. **Records are only read.** Looking up facts never alters our records.
5. **The later deadline.** A re-filed case's deadline is the later of its old deadline and the end of its window, so we never lose a day to respond. That end is never guessed. It's from the successor's window for the case's own stage, and a rolled or business one ends on the right business day, using only days that the new book's calendar covers.
6. **The cut-off.** A window that would end after the new book's cut-off ends on it instead, and no re-filed case is due after it. It never makes a deadline later than it would be without one.
7. **True reasons.** A case goes to review only for a reason that's true, and arrives there unchanged. It never goes for missing facts when its split is settled, as README.md defines that.
8. **The last day to act.** A review entry's last day to act is never after its case's deadline or the new book's cut-off, and is always one of the two.

## Other rules
- Ids, codes, book names and fact names are compared exactly, so case and spaces matter.
- A case's old deadline is taken as it's given, and isn't checked against the old book's response window. One that's overdue under both codes stays overdue.
- A split case goes to review if its lookup fails, even if no fact could change its successor. So does one with a fact that's returned both ways, even if the split doesn't ask about that fact.
- A split is resolved without looking at windows or the cut-off. So a case goes to review if its successor has no window for its stage, even if another successor has one.
- A weekend day that's listed twice counts once.
- A table, list or flowchart that asks about forty facts mustn't hold up a batch. The few milliseconds a case that README.md allows a large one don't count as holding it up.
