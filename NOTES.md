# Notes

## Rules that must always hold
1. **Exactly once.** Every open case comes out exactly once: re-filed under one successor code, or on the review list with its reason.
2. **Closed cases.** They come out unchanged.
3. **No guessing.** A case is re-filed from a split only on the facts that the lookup returned for its transaction, and only if no missing fact could have led to another successor, or to none.
4. **Records are only read.** Looking up facts never alters our records.
5. **The later deadline.** A re-filed case's deadline is the later of its old deadline and the end of its window, so we never lose a day to respond. That end is never guessed. It's from the successor's window for the case's own stage, and a rolled or business one ends on the right business day, using only days that the new book's calendar covers.
6. **The cut-off.** A window that would end after the new book's cut-off ends on it instead, and no re-filed case is due after it. It never makes a deadline later than it would be without one.
7. **True reasons.** A case goes to review only for a reason that's true, and arrives there unchanged. It never goes for missing facts when its split is settled, as README.md defines that.
8. **The last day to act.** A review entry's last day to act is never after its case's deadline or the new book's cut-off, and is always one of the two.

## Other rules
- A window runs from the day that the case's stage started, which for first response is the day that it was opened. Migration changes neither the stage nor that day, so a case that's overdue under both codes stays overdue.
- A window of N calendar days ends N days after its start. A rolled one then moves on to a business day, even if N is 0. A business one ends on the Nth business day after its start.
- A business window needs the calendar to cover every day from the day after its start to its end, and a rolled one every day from the Nth to its end. Otherwise the case goes to review, whatever its old deadline.
- A split is resolved without looking at windows, so a case goes to review if its successor has none for its stage, even if another successor has one.
- A case whose stage started before it was opened goes to review, and no facts are looked up for it. The same day is fine.
- Only the new book's cut-off counts, even for a case that was carried over before. If an earlier cut-off still binds some cases, the caller runs those by themselves, with that day as the new book's.
- The cut-off applies to every code and stage, and may be any day, whether or not it's a business day or the calendar covers it. It never affects which successor is chosen, or which facts are looked up.
- A case whose stage started after the cut-off goes to review, with any facts that were looked up. Starting on the cut-off is fine, and so is an old deadline on it.
- A case whose old deadline is after the cut-off goes to review, even if its window ends earlier. We never shorten a deadline.
- A cut-off doesn't rescue a case from review. Its whole window still has to be covered by the calendar and end by the year 9999, even if the cut-off comes first.
- A plan is refused if either book has a rolled or business window but no calendar, a business window of zero days, or a calendar that ends before it begins or has a seven-day weekend. That includes the old book, and codes that no route names.
- A weekend day that's listed twice counts once.
- A fact that's returned both ways always sends a split case to review, even if the split doesn't ask about it or is settled without it.
- A split case goes to review if its lookup fails, even if no fact could change its successor. A code with one successor needs no facts, so none are looked up for it.
- "Missing facts" names every fact that wasn't returned and that a branch which isn't ruled out asks for, even if only some of them could change the successor.
- A table, list or flowchart that asks about forty facts mustn't hold up a batch. A table of 4,096 rows, or a flowchart of 500 branches, may take a few milliseconds for each case, which isn't holding it up. A puzzle may take any time, since a search always runs to its end, and a flowchart with overlapping branches added counts as one.
- A plan may have two branches with the same conditions and different successors. A case that fits them goes to review as a conflict.
- Nothing is remembered between runs, so an id is a duplicate only if it's listed twice in the same run.
- The report has no JSON form.
- Ids, codes, book names and fact names are compared exactly, so case and spaces matter.
- A case's old deadline is taken as it's given, and isn't checked against the old book's response window.
- If several reasons for review apply, the first of these is given: a duplicate id, the wrong book, an unknown code, an unmapped code, a stage that started before the case was opened, a failed lookup, contradictory facts, conflicting successors, missing facts, no successor that fits, no window for the stage, a window that the calendar doesn't cover, a deadline out of range, a stage that started after the cut-off, an old deadline after the cut-off.
