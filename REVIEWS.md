# Reviews

## 2027-01-07, at dce4bac

**No bug was found.**

### What was tried
- A separate program that adds the package with `stet add`, builds and releases.
- 5,000 random plans with 200,000 cases, against a model in Python that tries every combination of the missing facts and counts a day at a time. They had all three stages and kinds of window, cut-offs, short calendars, odd weekends, days near the years 1, 1970 and 9999, windows of 0 and 2^56 days, repeated ids and facts, shared transactions, and names that differ only by case, a space or an accent's encoding. Every reason for review came up, and every code, deadline, kind of reason and list of facts agreed.
- An empty list, five faulty plans, README.md's examples, a million cases, and answers of 500 facts.
- Lookups that change a shared value, write through a `readonly` port, run a program or send a GET, and callers that edit a plan or decode one from JSON. None compiles.
- Splits of up to forty facts and 20,000 branches: tables, first-match lists, and flowcharts with compound questions, merged rows or overlaps. One search of those took under half a second, or up to 4 s with hundreds of random branches added.

### For the owner to decide
README.md or NOTES.md names each of these, but each could hurt a user. The first two use a cut-off of February 12, 2027.

1. **A case in review can show a deadline after the cut-off, with no word of the cut-off.** A split case that was opened on January 20, is due February 19 and has no facts on record comes out with the reason "missing facts", still due February 19. A caller that copies the demo's line "needs review by {deadline}" gives its team a date that's a week too late, which is the loss that the cut-off ticket set out to stop. Should a review entry also give the last day to act?
2. **A cut-off sends many ordinary cases to review.** This is NOTES.md's open question. With an old window of 30 days and a new one of 45, a case opened on January 13 is re-filed, due February 12. One opened on January 14, and so due February 13, goes to review, as does every later one. The ticket says that a case whose window would end after the cut-off "is due that day", and SPEC.md says that it keeps the later deadline. Until one gives way, the last 30 days' cases are all handled by hand.
3. **A large flowchart can hold up a batch whose cases each know a few different facts.** With 500 branches over forty facts, all to one successor, 100,000 cases took 2 s when the lookup returned no facts, and 125 s when it returned five random ones for each. With 100 overlapping branches added, 1,000 cases took 0.1 s with no facts, and 33 s with three each. That fits README.md's times for one search, and so large a split with one successor is unlikely, so it isn't counted as a bug. But NOTES.md says that a flowchart "mustn't hold up a batch", and a search has no limit: a flowchart of 512 branches with 300 random ones added took 750 MB for one case. Is that rule meant to cover such batches?

## 2027-01-07, at 36f0a4f

**No bug was found.** This review looked where the one above didn't, and its three questions are still open.

### What was tried
- What a team does after a first run: running the review list again, entering a cut-off later, and moving on to a third book.
- A lookup that reads real files, some of them missing, not text or folders. Sixteen migrations at once on one plan, one inside another's lookup, and one that's canceled partway, which still reported all of its 400,000 cases.
- Twenty more ways for a lookup to change files, such as through a file or folder that's already open, a task or a cleanup. None compiles, and nor does a lookup that leaves a failure unhandled.
- Builds for JavaScript, which gave the same answers as native ones, with windows of up to 2^56 days. Cut-offs on the first and last days that there can be, and empty ids.
- 60,000 cases in batches that mix eight nearly identical splits, in case one's search answered for another. Each got the successor, or the review, that trying every combination gives.
- Splits with repeated conditions or branches, two or four flowcharts laid over each other, "at least three of forty", and checklists. Those of forty facts and up to 2,000 branches took under 0.3 s for a search, and the larger ones up to 3 s and 800 MB.
- Large batches on splits with several successors (see 4), and very long answers. One of 1,000 facts takes 2 ms, and one of 30,000, which is unlikely, takes 6 s.

### For the owner to decide
Each of these follows the written rules, or is unlikely, but could hurt a user. The first three use the cut-off ticket's books, and its first case: code 83 with the card not present, opened on January 7 and due February 6.

1. **A cut-off can't be applied to cases that were re-filed before it was entered.** With no cut-off, the case is re-filed as due February 21, which is the ticket's own complaint. Enter the cut-off of February 12 and run the saved case again, and it goes to review as "it isn't filed in the old book", still due February 21. Every other re-filed case gets that reason too, so the late ones don't stand out. Running the entry's `before` gives February 12, but only a team that kept it can do that. Should README.md say how to correct those cases, or should the report point them out?
2. **Running the review list again can re-file a case that's also listed as closed.** List the case twice, once open and once closed, and the open row goes to review as a duplicate. Pass just the review list to a second run, as a team would once its missing facts arrive, and that row is re-filed with no warning, though nobody has said which row is right. README.md's "an id that's listed twice is never re-filed" holds only within one call. Should it tell callers to leave duplicates out of a second run?
3. **A second migration can move a case past the first one's cut-off.** The case is re-filed into the 2027 book, due on its cut-off, February 12. Migrate it from there to a 60-day code in a book with no cut-off, and it's due March 8. The ticket says that only the new book's cut-off counts. Does a network's cut-off still bind a case that's carried over twice?
4. **A large table is slow even when it has several successors, and so needs no search.** README.md invites a row for each combination, and its times for splits are only for searches. These are for 100,000 cases under one code with four successors. The last row is 1 ms a case at worst, and needs both a table and a batch that are unlikely, so it isn't counted as a bug. But like question 3 above, it bears on NOTES.md's rule that a table "mustn't hold up a batch".

   | The table | Every fact returned | No facts returned |
   |-|-|-|
   | 8 facts, 256 rows | 1 s | 4 s |
   | 10 facts, 1,024 rows | 5 s | 18 s |
   | 12 facts, 4,096 rows | 21 s | 96 s |
