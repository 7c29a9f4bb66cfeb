# Reviews

## 2027-01-07, at dce4bac

**No bug was found.**

### What was tried
- A separate program that adds the package with `stet add`, builds and releases.
- 5,000 random plans with 200,000 cases, against a model in Python that tries every combination of the missing facts and counts a day at a time. They had all three stages and kinds of window, cut-offs, short calendars, odd weekends, days near the years 1, 1970 and 9999, windows of 0 and 2^56 days, repeated ids and facts, shared transactions, and names that differ only by case, a space or an accent's encoding. Every reason for review came up, and every code, deadline, kind of reason and list of facts agreed.
- An empty list, five faulty plans, README.md's examples, a million cases, and answers of 500 facts.
- Lookups that change a shared value, write through a `readonly` port, run a program or send a GET, and callers that edit a plan or decode one from JSON. None compiles.
- Splits of up to forty facts and 20,000 branches: tables, first-match lists, and flowcharts with compound questions, merged rows or overlaps. One search of those took under half a second, or up to 4 s with hundreds of random branches added.

### For the owner to decide
README.md or NOTES.md names each of these, but each could hurt a user. The first two use a cut-off of February 12, 2027.

1. **A case in review can show a deadline after the cut-off, with no word of the cut-off.** A split case that was opened on January 20, is due February 19 and has no facts on record comes out with the reason "missing facts", still due February 19. A caller that copies the demo's line "needs review by {deadline}" gives its team a date that's a week too late, which is the loss that the cut-off ticket set out to stop. Should a review entry also give the last day to act?
2. **A cut-off sends many ordinary cases to review.** This is NOTES.md's open question. With an old window of 30 days and a new one of 45, a case opened on January 13 is re-filed, due February 12. One opened on January 14, and so due February 13, goes to review, as does every later one. The ticket says that a case whose window would end after the cut-off "is due that day", and SPEC.md says that it keeps the later deadline. Until one gives way, the last 30 days' cases are all handled by hand.
3. **A large flowchart can hold up a batch whose cases each know a few different facts.** With 500 branches over forty facts, all to one successor, 100,000 cases took 2 s when the lookup returned no facts, and 125 s when it returned five random ones for each. With 100 overlapping branches added, 1,000 cases took 0.1 s with no facts, and 33 s with three each. That fits README.md's times for one search, and so large a split with one successor is unlikely, so it isn't counted as a bug. But NOTES.md says that a flowchart "mustn't hold up a batch", and a search has no limit: a flowchart of 512 branches with 300 random ones added took 750 MB for one case. Is that rule meant to cover such batches?
