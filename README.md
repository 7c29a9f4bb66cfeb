# refile

A Stet package that re-files open chargebacks from a retired reason-code book into its successor. A code that splits is resolved from transaction facts that you look up. A re-filed case keeps the later of its old deadline and the end of its new window, which depends on its stage of dispute, may be in business days, and stops at the new book's cut-off day if it has one. A case that can't be settled goes on a review list with its reason and its last day to act.

## Using it

Add this folder to your program with `stet add PATH/TO/refile acme/refile`, using any scope in place of `acme`.

```stet
import acme/refile { Answer, Book, Branch, Case, Code, Fact, Plan, Route }

const present = Fact { name: "card_present", value: true }
const absent = Fact { name: "card_present", value: false }

// Read your own records here. If they can't be reached, return :unavailable("why").
fn look_up(transaction: Str) -> Answer {
  if transaction == "T1" { :found([absent]) } else { :found([]) }
}

fn main() {
  old_book = Book { name: "2026", codes: [Code { id: "83", response_days: 30 }] }
  new_book = Book {
    name: "2027",
    codes: [Code { id: "10.3", response_days: 20 }, Code { id: "10.4", response_days: 45 }],
  }

  branches: List<Branch> = [
    Branch { conditions: [present], successor: "10.3" },
    Branch { conditions: [absent], successor: "10.4" },
  ]

  plan = Plan.new(old_book, new_book, [Route { old_code: "83", target: :split(branches) }])

  first = Case {
    id: "C1",
    transaction: "T1",
    book: "2026",
    code: "83",
    opened_on: 20_800,
    deadline: 20_830,
    status: :open,
  }

  report = refile.migrate(plan, [first, Case { ..first, id: "C2", transaction: "T2" }], look_up)
  for entry in report.refiled {
    Console.print("{entry.after.id}: {entry.after.code}, due on day {entry.after.deadline}")
  }

  for entry in report.review { Console.print("{entry.case.id}: {entry.reason}") }
}
```

It prints:

    C1: 10.4, due on day 20845
    C2: missing facts: card_present

demo/main.stet is a longer example, with calendar dates.

- **The plan.** Each route is `:single("code")` or `:split(branches)`. `Plan.new` fails with a `PlanError` if the books have the same name, a code is listed or mapped twice, a route names a code that isn't in its book, a split has no branches, or a branch has no conditions or contradicts itself. It also fails if either book has a rolled or business window but no calendar, a business window of zero days, or a calendar that ends before it begins or has a seven-day weekend.
- **Days** count from January 1, 1970, as `time.Date.day_number()` returns them.
- **Facts** are true or false, and one that the lookup leaves out is unknown. A branch fits if all of its conditions hold.
- **A split is settled** when the returned facts don't contradict each other and, however the others turned out, at least one branch would fit and all that fit would lead to the same successor. Only then is its case re-filed. So you can enter a table with a row for each combination, and needn't merge its rows.
- **The lookup** is called once for each open case that needs its split resolved. It may read files or your own `readonly` ports. One that changes them doesn't compile, and nor does one that makes an HTTP request, even a GET. So fetch remote records before you migrate.
- **The report** has `refiled` (each case `before` and `after`, its `window_end`, and the `facts` that the lookup returned), `review` (the unchanged `case`, its `reason`, its `last_day_to_act` and any `facts`) and `closed`. Each keeps the order of your list. Saving them is up to you.
- **A review entry's `last_day_to_act`** is the date to show your team. It's the earlier of the case's deadline and the new book's cut-off, or just its deadline if there's no cut-off. The case is unchanged, so its own `deadline` may be too late.

| Reason for review | What it means |
|-|-|
| `:in_doubt(:missing_facts(names))` | The facts don't settle the split, and these weren't returned. |
| `:in_doubt(:contradictory_facts(names))` | These facts were returned as both true and false. |
| `:in_doubt(:conflicting_successors(a, b))` | The facts fit branches to two different codes. |
| `:in_doubt(:no_successor_fits)` | The facts rule out every branch. |
| `:lookup_failed(why)` | The lookup returned `:unavailable(why)`. |
| `:wrong_book` | The case's `book` isn't the old book's name. A re-filed case that you pass to a second run gets this reason. |
| `:unknown_code`, `:unmapped_code` | Its code isn't in the old book, or has no route. |
| `:stage_before_opening` | Its stage started before it was opened. No facts are looked up. |
| `:no_window(successor, stage)` | Its successor has no window for its stage. |
| `:window_not_covered(successor)` | Its window needs a day that the new book's calendar doesn't cover, whatever its old deadline. |
| `:duplicate_id` | Another case in this run's list, open or closed, has its id. |
| `:deadline_out_of_range(successor)` | Its new deadline would be after the year 9999, if there were no cut-off. |
| `:stage_after_cut_off(cut_off)` | Its stage started after the new book's cut-off. |
| `:deadline_after_cut_off(cut_off)` | Its old deadline is after that cut-off, so it can't keep one and meet the other. |

## Stages and business days

```stet
import acme/refile { Book, Calendar, Case, Code, Day, Plan, Route, Window }
import time

fn in_2027(month: time.Month, day: time.Day) -> Day {
  time.Date { year: 2027, month, day }.day_number()
}

fn date(day: Day) -> time.Date { time.Date.from_day_number(day) }

fn main() {
  code = Code {
    id: "13.2",
    response_days: 10,
    response_kind: :business,
    pre_arbitration: Window { days: 30, kind: :rolled },
  }

  calendar = Calendar {
    first_day: in_2027(1, 1),
    last_day: in_2027(12, 31),
    holidays: [in_2027(1, 1), in_2027(1, 18), in_2027(2, 15), in_2027(12, 24)],
  }

  old_book = Book { name: "2026", codes: [Code { id: "41", response_days: 30 }] }
  new_book = Book { name: "2027", codes: [code], calendar }
  plan = Plan.new(old_book, new_book, [Route { old_code: "41", target: :single("13.2") }])

  first = Case {
    id: "C1",
    transaction: "T1",
    book: "2026",
    code: "41",
    opened_on: in_2027(1, 7),
    deadline: in_2027(2, 6),
    status: :open,
  }

  cases = [
    first,
    Case { ..first, id: "C2", stage: :pre_arbitration(in_2027(1, 14)) },
    Case { ..first, id: "C3", stage: :arbitration(in_2027(1, 14)) },
  ]

  report = refile.migrate(plan, cases, _ => :found([]))
  for entry in report.refiled {
    due = date(entry.after.deadline)
    Console.print("{entry.after.id}: window ends {date(entry.window_end)}, due {due}")
  }

  for entry in report.review { Console.print("{entry.case.id}: {entry.reason}") }
}
```

It prints:

    C1: window ends 2027-01-22, due 2027-02-06
    C2: window ends 2027-02-16, due 2027-02-16
    C3: 13.2 has no window for arbitration

- **A case's `stage`** is `:pre_arbitration(day)` or `:arbitration(day)`, with the day that it started. If you leave it out, it's `:first_response`, which starts on `opened_on`.
- **A code's windows.** `response_days` and `response_kind` are its window for first response. It may have a `Window` for `pre_arbitration` and one for `arbitration`, so there's no way to give it two for one stage. A kind that you leave out is `:calendar`.
- **A book's `calendar`** covers `first_day` to `last_day`, including both. Its `weekend` is `[:saturday, :sunday]` unless you give others, or `[]` for none. Its `holidays` may be in any order, repeated, on weekends or outside those days. Every other covered day is a business day. Only the new book's calendar and windows set deadlines.

| A window of N days | It ends | The calendar has to cover |
|-|-|-|
| `:calendar` | N days after the stage's start | Nothing |
| `:rolled` | On that day, or on the next business day if it isn't one | The Nth day to the end |
| `:business` | On the Nth business day after the start, which never counts | The day after the start to the end |

## A cut-off day

If the network sets a last day for any response to a carried-over case, give it as the new book's `cut_off`.

```stet
import acme/refile { Book, Case, Code, Day, Plan, Route }
import time

fn in_2027(month: time.Month, day: time.Day) -> Day {
  time.Date { year: 2027, month, day }.day_number()
}

fn date(day: Day) -> time.Date { time.Date.from_day_number(day) }

fn main() {
  old_book = Book { name: "2026", codes: [Code { id: "83", response_days: 30 }] }
  new_book = Book {
    name: "2027",
    codes: [Code { id: "10.4", response_days: 45 }],
    cut_off: in_2027(2, 12),
  }

  plan = Plan.new(old_book, new_book, [Route { old_code: "83", target: :single("10.4") }])

  first = Case {
    id: "C1",
    transaction: "T1",
    book: "2026",
    code: "83",
    opened_on: in_2027(1, 7),
    deadline: in_2027(2, 6),
    status: :open,
  }

  cases = [
    first,
    Case { ..first, id: "C2", opened_on: in_2027(2, 13), deadline: in_2027(3, 15) },
    Case { ..first, id: "C3", opened_on: in_2027(1, 20), deadline: in_2027(2, 19) },
    Case { ..first, id: "C4", code: "99", opened_on: in_2027(1, 20), deadline: in_2027(2, 19) },
    Case { ..first, id: "C5", code: "99" },
  ]

  report = refile.migrate(plan, cases, _ => :found([]))
  for entry in report.refiled {
    Console.print("{entry.after.id}: due {date(entry.after.deadline)}")
  }

  for entry in report.review {
    Console.print("{entry.case.id}: act by {date(entry.last_day_to_act)} ({entry.reason})")
  }
}
```

It prints:

    C1: due 2027-02-12
    C2: act by 2027-02-12 (its stage started after the cut-off, 2027-02-12)
    C3: act by 2027-02-12 (its old deadline is after the cut-off, 2027-02-12)
    C4: act by 2027-02-12 (its code isn't in the old book)
    C5: act by 2027-02-06 (its code isn't in the old book)

- **The cut-off** applies to every code and stage. It may be any day, whether or not it's a business day or the calendar covers it.
- **Only the new book's counts,** even for a case that was carried over before. So a migration into a third book can move a case past the second one's cut-off. If that still binds some cases, run those by themselves, with that day as the new book's `cut_off`, unless its own is earlier. Keep rows that share an id in the same run.
- **A window that would end after it** ends on it instead. That day is the entry's `window_end`, and the case is due then.
- **A case goes to review** if its stage started after the cut-off, or its old deadline is after it. The day itself is fine for both. A deadline is never shortened, so if the old window is 30 days, every case that was opened in the last 30 up to the cut-off has to be handled by hand.
- **Those two reasons rank last.** A case that would go to review without the cut-off still does, for the same reason. So the calendar has to cover a whole window, even the days after the cut-off.
- **No review entry's `last_day_to_act` is after it,** whatever the reason, and whichever book the case is in. So that day may be before the case's stage started, as C2's is.

## Running the review list again

Nothing is remembered between runs, so the promise not to re-file an id that's listed twice is for one run. If you ran the review list by itself, an open row whose twin is closed would be re-filed. **So pass the closed cases with it.** Each duplicate is then held back on the review list, run after run, until someone settles it by removing the wrong row or correcting its id.

```stet
import acme/refile { Book, Branch, Case, Code, Fact, Plan, Route }

const absent = Fact { name: "card_present", value: false }

fn main() {
  old_book = Book { name: "2026", codes: [Code { id: "83", response_days: 30 }] }
  new_book = Book { name: "2027", codes: [Code { id: "10.4", response_days: 45 }] }
  branch = Branch { conditions: [absent], successor: "10.4" }
  plan = Plan.new(old_book, new_book, [Route { old_code: "83", target: :split([branch]) }])

  first = Case {
    id: "C1",
    transaction: "T1",
    book: "2026",
    code: "83",
    opened_on: 20_800,
    deadline: 20_830,
    status: :open,
  }

  cases = [first, Case { ..first, status: :closed }, Case { ..first, id: "C2", transaction: "T2" }]
  earlier = refile.migrate(plan, cases, id => :found(if id == "T1" { [absent] } else { [] }))

  // C2's facts have arrived. The closed cases go in too, so that C1 is still listed twice.
  again = earlier.review.map(entry => entry.case) + earlier.closed
  report = refile.migrate(plan, again, _ => :found([absent]))
  for entry in report.refiled { Console.print("{entry.after.id}: {entry.after.code}") }
  for entry in report.review { Console.print("{entry.case.id}: {entry.reason}") }
}
```

It prints:

    C2: 10.4
    C1: another case has the same id

If you only kept the review list, leave out each entry whose reason is `:duplicate_id`, and keep it aside until it's settled.

## If the cut-off is entered late

Cases that were re-filed without it may be due after it. To find them, run the saved cases with the cut-off. They all go to review, and the late ones are those whose `last_day_to_act` is before their `deadline`. To correct those, run their originals, which are their entries' `before`.

```stet
import acme/refile { Answer, Book, Case, Code, Day, Plan, Route }
import time

fn in_2027(month: time.Month, day: time.Day) -> Day {
  time.Date { year: 2027, month, day }.day_number()
}

fn date(day: Day) -> time.Date { time.Date.from_day_number(day) }
fn look_up(_transaction: Str) -> Answer { :found([]) }

fn main() {
  old_book = Book { name: "2026", codes: [Code { id: "83", response_days: 30 }] }
  new_book = Book { name: "2027", codes: [Code { id: "10.4", response_days: 45 }] }
  mapping = [Route { old_code: "83", target: :single("10.4") }]

  first = Case {
    id: "C1",
    transaction: "T1",
    book: "2026",
    code: "83",
    opened_on: in_2027(1, 7),
    deadline: in_2027(2, 6),
    status: :open,
  }

  cases = [
    first,
    Case { ..first, id: "C2", opened_on: in_2027(1, 20), deadline: in_2027(2, 19) },
    Case { ..first, id: "C3", opened_on: first.opened_on - 30, deadline: first.opened_on },
  ]

  saved = refile.migrate(Plan.new(old_book, new_book, mapping), cases, look_up).refiled

  // The cut-off is entered. Find the saved cases that are due after it.
  plan = Plan.new(old_book, Book { ..new_book, cut_off: in_2027(2, 12) }, mapping)
  var late = Set<Text>()
  for entry in refile.migrate(plan, saved.map(entry => entry.after), look_up).review {
    if entry.last_day_to_act < entry.case.deadline {
      Console.print("{entry.case.id}: {date(entry.case.deadline)} is too late")
      late.add(entry.case.id)
    }
  }

  // Run their originals, and save what comes out in their place.
  originals = saved.map(entry => entry.before).filter(case => late.has(case.id))
  report = refile.migrate(plan, originals, look_up)
  for entry in report.refiled {
    Console.print("{entry.after.id}: now due {date(entry.after.deadline)}")
  }

  for entry in report.review {
    Console.print("{entry.case.id}: act by {date(entry.last_day_to_act)} ({entry.reason})")
  }
}
```

It prints:

    C1: 2027-02-21 is too late
    C2: 2027-03-06 is too late
    C1: now due 2027-02-12
    C2: act by 2027-02-12 (its old deadline is after the cut-off, 2027-02-12)

- **Keep each entry's `before`.** A re-filed case doesn't record its old code or deadline. Without its original you can still find it, and work to its `last_day_to_act`, but have to correct it by hand.
- **An original is decided afresh.** Its facts are looked up again, and it may go to review, as C2 does. It's the case as it was then, so leave it out if the case has since been closed or moved to another stage.
- **Don't list an original with its saved case.** They share an id, so both would go to review.
- **Run the earlier review list again too,** as above. Its entries' last days to act were worked out without the cut-off.

## What's proved

These hold for every plan and list of cases, whatever the lookup answers.

**Where each case goes**
- Each open case that you pass comes out exactly once, either re-filed or for review, and nothing else gets on those lists. An id that's listed twice in one run isn't re-filed by that run.
- A re-filed case is under a code of the new book that its route leads to. Only its book, code and deadline change.
- A case goes to review unchanged, and only for a reason that's true. If several apply, it's the first in NOTES.md's list.
- Closed cases come out unchanged, and all three lists keep the order of yours.
- If you pass a re-filed case (its entry's `after`) to a second run with the same plan, it goes to review as `:wrong_book`, or as `:duplicate_id` if its id is listed twice. Nothing is remembered between runs, so the original case would be re-filed again.

**Deadlines.** These rules are about re-filed cases.
- A case's deadline is the later of its old one and its entry's `window_end`.
- `window_end` is the last day of its new code's window for its stage, counted as the table of windows above says, or the new book's cut-off if that comes first.
- A rolled or business window is counted only on days that the new book's calendar covers. A case goes to review for the calendar only if its window needs another day.
- With a window of N days, a case is due at least N days after its stage started, or else on the cut-off.
- Neither a case's deadline nor the start of its stage is before the day that it was opened, or after the cut-off.
- Given the same answer from the lookup, a cut-off never makes a deadline later, or changes a case's successor or its `facts`. A case that would go to review without it still does, for the same reason.

**The last day to act**
- A review entry's `last_day_to_act` is never after its case's deadline or the new book's cut-off, and is always one of the two.

**Facts and splits**
- Your lookup is called once for each open case under a split code of the old book, and about no other transaction. It skips a case that shares its id, or whose stage started before it was opened.
- An entry's `facts` are a whole answer that the lookup gave for its transaction. If the lookup failed or wasn't needed, there are none.
- A split is resolved only from those facts. They don't contradict each other, and no missing fact could have led to another successor, or to none.
- A case whose split is settled never goes to review for missing facts, or for any other `:in_doubt` reason.
- `:contradictory_facts` names just the facts that were returned both ways. `:missing_facts` names just those that weren't returned and that a branch which could still fit asks about, so you may not need them all. Each is named once.

**Plans and finishing**
- `Plan.new` refuses the mistakes listed above, and nothing else. Its error is true of the book, code and fact that it names.
- `Plan.new` finishes without a panic if there's enough memory. So does a migration, if your lookup does. How long it takes isn't proved (see Speed).

**Where the proofs stop.** They take your books, your cases and the lookup's answers as true, and end at the report, so saving it isn't covered. They're made for a stand-in lookup, in proved.stet, that may answer anything and differently each time. They assume the claims of Stet's standard library. No rule above rests on a check at run time, except that `Plan.new` checks your plan.

**The compiler checks** that your lookup alters no records, and that a plan can't be changed, or made without `Plan.new`. test/misuse.sh tests that it refuses those.

**These are only tested:** the order of the lookups, that cases which share a transaction each get the answer to their own call, the order of the names in a reason, which two codes a conflict names if there are more, which `PlanError` is given when several apply, the wording of every message, the defaults for a stage, a kind, a weekend and a cut-off that you leave out, and the steps above for running the review list again and for a cut-off that's entered late. tests/model.tests also compares deadlines with counting a day at a time, and test/readme.sh runs the examples on this page.

`stet prove --list-claims` has two notes that aren't gaps. It calls the claims on `facts_asked`, `drop_wider` and `is_part_of` weak, because those shortcuts only affect speed, and are only tested to take effect. And it leaves the three `must` lines to a release, though `stet prove` also fails on code that breaks one.

## Speed

Speed isn't proved. test/split_speed.stet has time limits, and test/large.stet runs a million cases, which take about a second.

`Plan.new` lists the new book's business days once, at 8 bytes each, so a long window costs no more than a short one. test/business_days.stet runs a million cases on a calendar of 10,000 years, which take under two seconds.

If no branch fits outright and all those left lead to one successor, a case needs a search for a combination of facts that no branch fits. Within one call of `migrate`, cases share a search if the lookup says the same of the facts that their split asks about. Cases whose facts differ each have their own.

| A split of forty facts | One search |
|-|-|
| A list of 41 branches | 0.3 ms |
| A flowchart of 500 branches | 4 ms |
| That flowchart, with 100 more branches that overlap it | up to 1 s |
| A puzzle of 160 interlocking branches | up to 2 s and 220 MB |
| 1,900 random branches | 6 s and 550 MB |

No such search is quick on every split. This one has no limit on its time or memory, since giving up would send a settled case to review, so larger puzzles can take much more of both.

A table of 4,096 rows, or a flowchart of 500 branches, may take a few milliseconds for each case, even with no search. A flowchart with overlapping branches added counts as a puzzle, so it can hold up a batch. These times are for whole batches whose cases know different facts.

| The split | Each case knows | Cases | The batch |
|-|-|-|-|
| A table of 4,096 rows, with four successors | From none to all of its 12 facts | 10,000 | 4 to 14 s |
| That table, with one successor | A quarter to a half of them | 10,000 | 20 to 40 s |
| A flowchart of 500 branches, with one successor | Five of its 40 facts | 10,000 | 19 to 22 s |
| That flowchart | Three of them | 10,000 | 31 s |
| That flowchart, with 100 more branches that overlap it | Three of them | 1,000 | 10 to 110 s |
