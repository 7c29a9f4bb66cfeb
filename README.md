# refile

When a card network retires its dispute reason codes, a merchant still has open chargebacks that are filed under the old ones. This Stet package moves those cases into the new code book.

You give it both books, a mapping between them, and your cases. Some old codes have one successor. Others split, so that the right successor depends on facts about the transaction, such as whether the card was present. You supply a function that looks those facts up.

Each open case is either re-filed or sent to review. A re-filed case gets its new code, and keeps the later of its old deadline and the end of the new code's response window. The package never guesses, so a case that it can't settle goes on a review list, with the reason and the last day for your team to act. Closed cases pass through unchanged.

## Running a migration

In your program's folder, run `stet add PATH/TO/refile acme/refile`. Then this example runs as your src/main.stet. It splits old code 83 in two, and migrates two cases.

```stet
import acme/refile { Answer, Book, Branch, Case, Code, Day, Fact, Plan, Report, Route }
import time

const old_book = Book { name: "2026", codes: [Code { id: "83", response_days: 30 }] }
const new_book = Book {
  name: "2027",
  codes: [Code { id: "10.3", response_days: 20 }, Code { id: "10.4", response_days: 45 }],
}

const present = Fact { name: "card_present", value: true }
const absent = Fact { name: "card_present", value: false }
const branches: List<Branch> = [
  Branch { conditions: [present], successor: "10.3" },
  Branch { conditions: [absent], successor: "10.4" },
]

const mapping = [Route { old_code: "83", target: :split(branches) }]

// Read your own records here. If they can't be reached, return :unavailable("why").
fn look_up(transaction: Str) -> Answer {
  if transaction == "T1" { :found([absent]) } else { :found([]) }
}

// The package counts days from January 1, 1970. These convert a date to a Day, and back.
fn day(text: Str) -> Day { (time.Date.parse(text) else panic("not a date")).day_number() }
fn date(number: Day) -> time.Date { time.Date.from_day_number(number) }

fn open_case(id: Str, transaction: Str, opened: Str = "2027-01-07") -> Case {
  opened_on = day(opened)
  deadline = opened_on + 30
  Case { id, transaction, book: "2026", code: "83", opened_on, deadline, status: :open }
}

fn show(report: Report) {
  for entry in report.refiled {
    Console.print("{entry.after.id}: {entry.after.code}, due {date(entry.after.deadline)}")
  }

  for entry in report.review {
    Console.print("{entry.case.id}: act by {date(entry.last_day_to_act)} ({entry.reason})")
  }
}

fn main() {
  plan = Plan.new(old_book, new_book, mapping)
  show(refile.migrate(plan, [open_case("C1", "T1"), open_case("C2", "T2")], look_up))
}
```

It prints:

    C1: 10.4, due 2027-02-21
    C2: act by 2027-02-06 (missing facts: card_present)

`Plan.new` checks the books and the mapping against each other, and `migrate` returns a report. C1's card wasn't present, so it moves to 10.4 and gains 15 days. Nothing is on record for C2, so it goes to review. Saving the report's cases is up to you.

For a case in review, show your team its `last_day_to_act`. The case itself is unchanged, so its own `deadline` may be too late if the network has set a cut-off.

The other examples on this page each replace this one's `main`. demo/main.stet is a longer program.

## What's proved, and what's only tested

The compiler proves these rules for every plan and list of cases, whatever the lookup answers. The [reference](#reference) explains their terms.

**No case is lost.** Each open case that you pass comes out exactly once, either re-filed or for review, and nothing else gets on those lists. Closed cases come out unchanged. All three lists keep the order of yours.

**A re-filed case gets the right code.** It's a code of the new book that the case's route leads to, and only its book, code and deadline change. A split is resolved only from facts that the lookup returned. Those don't contradict each other, and no missing fact could have led to another successor, or to none.

**A re-filed case never loses a day.** Its deadline is the later of its old one and its entry's `window_end`. That's the last day of its new code's window for its stage, counted as [the table of windows](#stages-and-business-days) says, or the new book's cut-off if that comes first. A rolled or business window uses only days that the new book's calendar covers. So with a window of N days, the case is due at least N days after its stage started, or else on the cut-off. Neither its deadline nor the start of its stage is before the day that it was opened.

**No one is told to act after the cut-off.** No re-filed case is due after it, or has a stage that started after it. A review entry's last day to act is the earlier of its case's deadline and the cut-off. Given the same answer from the lookup, a cut-off never makes a deadline later, or changes a case's successor or its facts. A case that would go to review without it still does, for the same reason.

**A reason for review is true.** The case arrives unchanged, with the first reason in [the table of reasons](#reasons-for-review) that applies. A reason about facts names just the facts that the table says, once each. A case whose split is settled never gets an `:in_doubt` reason.

**A run doesn't re-file a case twice.** It re-files no case whose id is listed twice. If you pass a re-filed case to a second run with the same plan, it goes to review for being in the wrong book, or as a duplicate. But nothing is remembered between runs, so its original would be re-filed again.

**Your lookup is asked only when it's needed.** It's called once for each open case under a split code of the old book, and about no other transaction. A case is skipped if it shares its id, or if its stage started before it was opened. An entry's facts are a whole answer that the lookup gave for its transaction, and there are none if the lookup failed or wasn't needed.

**A faulty plan is refused.** `Plan.new` refuses the mistakes that are [listed below](#the-plan), and nothing else. Its error is true of the book, code and fact that it names. It finishes without a panic if there's enough memory, and so does a migration if your lookup does.

The compiler also checks that your lookup alters no records, and that a plan can't be changed, or made without `Plan.new`.

The proofs take your books, your cases and the lookup's answers as true, and end at the report, so they don't cover saving it. They're made for a stand-in lookup that may answer anything, and differently each time, and they assume the claims of Stet's standard library. No rule above rests on a check at run time, except that `Plan.new` checks your plan.

These things are only tested:
- How long a migration takes.
- The order of the lookups, and that cases which share a transaction each get the answer to their own call.
- The wording of every message, the order of the names in a reason, and which two codes a conflict names if there are more.
- Which error a plan gets if it has several mistakes.
- The defaults for a stage, a kind of window, a weekend and a cut-off that you leave out.
- The examples on this page, including the steps for running the review list again and for a late cut-off.

## Reference

### The plan

A route sends one old code to `:single("code")` or to `:split(branches)`. `Plan.new` fails with a `PlanError` in these cases:
- The books have the same name, or a code is listed or mapped twice.
- A route names a code that isn't in its book.
- A split has no branches, or a branch has no conditions or contradicts itself.
- Either book has a calendar that ends before it begins or has a seven-day weekend.
- Any code of either book has a business window of zero days, or has a rolled or business window though its book has no calendar.

### Splits and the lookup

A fact is true or false, and one that the lookup leaves out is unknown. A branch fits if all of its conditions hold. Branches may overlap, or even have the same conditions and different successors.

A split is *settled* when the returned facts don't contradict each other and, however the others turned out, at least one branch would fit and all that fit would lead to the same successor. Only then is its case re-filed. So you can enter a table with a row for each combination, and needn't merge its rows.

The lookup may read files or your own `readonly` ports. One that changes them doesn't compile, and nor does one that makes an HTTP request, even a GET. So fetch remote records before you migrate.

### The report

A report has three lists, and no JSON form. Each entry of `refiled` has the case `before` and `after`, its `window_end`, and the `facts` that the lookup returned. Each entry of `review` has the unchanged `case`, its `reason`, its `last_day_to_act` and any `facts` that were looked up. `closed` has the closed cases.

### Reasons for review

These are in the order that they rank. If several apply, a case is given the first.

| Reason | What it means |
|-|-|
| `:duplicate_id` | Another case in this run's list, open or closed, has its id. |
| `:wrong_book` | Its `book` isn't the old book's name, perhaps because it's been re-filed already. |
| `:unknown_code` | Its code isn't in the old book. |
| `:unmapped_code` | Its code has no route. |
| `:stage_before_opening` | Its stage started before it was opened. The same day is fine. |
| `:lookup_failed(why)` | The lookup returned `:unavailable(why)`. |
| `:in_doubt(:contradictory_facts(names))` | These facts were returned as both true and false. |
| `:in_doubt(:conflicting_successors(a, b))` | The facts fit branches to two different codes. |
| `:in_doubt(:missing_facts(names))` | The facts don't settle the split. These weren't returned, and a branch that could still fit asks about each, though you may not need them all. |
| `:in_doubt(:no_successor_fits)` | The facts rule out every branch. |
| `:no_window(successor, stage)` | Its successor has no window for its stage. |
| `:window_not_covered(successor)` | Its window needs a day that the new book's calendar doesn't cover, whatever its old deadline. |
| `:deadline_out_of_range(successor)` | Its new deadline would be after the year 9999, if there were no cut-off. |
| `:stage_after_cut_off(cut_off)` | Its stage started after the new book's cut-off. The day itself is fine. |
| `:deadline_after_cut_off(cut_off)` | Its old deadline is after that cut-off, even if its window ends earlier. The day itself is fine. |

### Stages and business days

A case's `stage` is `:first_response` unless you give another, and that stage starts on `opened_on`. The others are `:pre_arbitration(day)` and `:arbitration(day)`, which hold the day that they started.

A code's `response_days` and `response_kind` are its window for first response, and it may have one `Window` for each of the other stages. A window's kind is `:calendar` unless you give another.

| A window of N days | It ends | The calendar has to cover |
|-|-|-|
| `:calendar` | N days after the stage's start | Nothing |
| `:rolled` | On that day, or on the next business day if it isn't one, even if N is 0 | The Nth day to the end |
| `:business` | On the Nth business day after the start, which never counts | The day after the start to the end |

A book's `calendar` covers `first_day` to `last_day`, including both. Its `weekend` is `[:saturday, :sunday]` unless you give other days, or `[]` for none. Its `holidays` may be in any order, repeated, on weekends or outside those days. Every other covered day is a business day. Only the new book's calendar and windows set deadlines.

**A calendar should reach back to the day that your oldest open case was opened,** since a window runs from the start of its stage, and not from the day that you migrate. If this one began on January 1, C1 would go to review, as would most of December's business-day cases.

```stet
fn main() {
  code = Code {
    id: "13.2",
    response_days: 25,
    response_kind: :business,
    pre_arbitration: refile.Window { days: 30, kind: :rolled },
  }

  calendar = refile.Calendar {
    first_day: day("2026-12-01"),
    last_day: day("2027-12-31"),
    holidays: ["2026-12-25", "2027-01-01", "2027-01-18", "2027-02-15", "2027-12-24"].map(day),
  }

  book = Book { name: "2027", codes: [code], calendar }
  plan = Plan.new(old_book, book, [Route { old_code: "83", target: :single("13.2") }])
  cases = [
    open_case("C1", "T1", "2026-12-14"),
    Case { ..open_case("C2", "T2"), stage: :pre_arbitration(day("2027-01-14")) },
    Case { ..open_case("C3", "T3"), stage: :arbitration(day("2027-01-14")) },
  ]

  show(refile.migrate(plan, cases, look_up))
}
```

It prints:

    C1: 13.2, due 2027-01-21
    C2: 13.2, due 2027-02-16
    C3: act by 2027-02-06 (13.2 has no window for arbitration)

### A cut-off day

If the network sets a last day for any response to a carried-over case, give it as the new book's `cut_off`. It applies to every code and stage. It may be any day, whether or not it's a business day or the calendar covers it. A window that would end after it ends on it instead, and that day is the entry's `window_end`.

```stet
fn main() {
  plan = Plan.new(old_book, Book { ..new_book, cut_off: day("2027-02-12") }, mapping)
  cases = [
    open_case("C1", "T1"),
    open_case("C2", "T1", "2027-02-13"),
    open_case("C3", "T1", "2027-01-20"),
    open_case("C4", "T2", "2027-01-20"),
    open_case("C5", "T2"),
  ]

  show(refile.migrate(plan, cases, look_up))
}
```

It prints:

    C1: 10.4, due 2027-02-12
    C2: act by 2027-02-12 (its stage started after the cut-off, 2027-02-12)
    C3: act by 2027-02-12 (its old deadline is after the cut-off, 2027-02-12)
    C4: act by 2027-02-12 (missing facts: card_present)
    C5: act by 2027-02-06 (missing facts: card_present)

A deadline is never shortened, so C3 goes to review. If the old window is 30 days, every case that was opened in the last 30 up to the cut-off has to be handled by hand. The cut-off rescues no case from review either, so the calendar has to cover a whole window, even the days after the cut-off.

No last day to act is after the cut-off, whatever the reason, and whichever book the case is in. So that day may be before the case's stage started, as C2's is.

Only the new book's cut-off counts, even for a case that was carried over before. So a migration into a third book can move a case past the second one's cut-off. If that still binds some cases, run those by themselves, with that day as the new book's `cut_off`, unless its own is earlier. Keep rows that share an id in the same run.

### Running the review list again

An id is a duplicate only if it's listed twice in the same run. If you ran the review list by itself, an open row whose twin is closed would be re-filed. **So pass the closed cases with it.** Each duplicate then stays on the review list, run after run, until someone removes the wrong row or corrects its id.

```stet
fn main() {
  plan = Plan.new(old_book, new_book, mapping)
  first = open_case("C1", "T1")
  cases = [first, Case { ..first, status: :closed }, open_case("C2", "T2")]
  earlier = refile.migrate(plan, cases, look_up)

  // C2's facts have arrived. The closed cases go in too, so that C1 is still listed twice.
  again = earlier.review.map(entry => entry.case) + earlier.closed
  show(refile.migrate(plan, again, _ => :found([absent])))
}
```

It prints:

    C2: 10.4, due 2027-02-21
    C1: act by 2027-02-06 (another case has the same id)

If you only kept the review list, leave out each entry whose reason is `:duplicate_id`, and keep it aside until it's settled.

### If the cut-off is entered late

Cases that were re-filed without it may be due after it. To find them, run the saved cases with the cut-off. They all go to review, and the late ones are those whose `last_day_to_act` is before their `deadline`. To correct those, run their originals, which are their entries' `before`.

```stet
fn main() {
  cases = [
    open_case("C1", "T1"),
    open_case("C2", "T1", "2027-01-20"),
    open_case("C3", "T1", "2026-12-08"),
  ]

  saved = refile.migrate(Plan.new(old_book, new_book, mapping), cases, look_up).refiled

  // The cut-off is entered. Find the saved cases that are due after it.
  plan = Plan.new(old_book, Book { ..new_book, cut_off: day("2027-02-12") }, mapping)
  var late = Set<Text>()
  for entry in refile.migrate(plan, saved.map(entry => entry.after), look_up).review {
    if entry.last_day_to_act < entry.case.deadline {
      Console.print("{entry.case.id}: {date(entry.case.deadline)} is too late")
      late.add(entry.case.id)
    }
  }

  // Run their originals, and save what comes out in their place.
  originals = saved.map(entry => entry.before).filter(case => late.has(case.id))
  show(refile.migrate(plan, originals, look_up))
}
```

It prints:

    C1: 2027-02-21 is too late
    C2: 2027-03-06 is too late
    C1: 10.4, due 2027-02-12
    C2: act by 2027-02-12 (its old deadline is after the cut-off, 2027-02-12)

So keep each entry's `before`, since a re-filed case doesn't record its old code or deadline. Without its original you can still find a late case, and work to its `last_day_to_act`, but you have to correct it by hand.

An original is decided afresh. Its facts are looked up again, and it may go to review, as C2 does. It's the case as it was then, so leave it out if the case has since been closed or moved to another stage. Don't list it with its saved case, since they share an id and both would go to review.

Run the earlier review list again too, because its last days to act were worked out without the cut-off.

### Speed

A million ordinary cases take about a second. `Plan.new` lists the new book's business days once, at 8 bytes each, so a long window costs no more than a short one. A million cases on a calendar of 10,000 years take under two seconds.

If no branch fits outright and all those left lead to one successor, a case needs a search for a combination of facts that no branch fits. Within one call of `migrate`, cases share a search if the lookup says the same of the facts that their split asks about. Cases whose facts differ each have their own.

| A split of forty facts | One search |
|-|-|
| A list of 41 branches | 0.3 ms |
| A flowchart of 500 branches | 4 ms |
| That flowchart, with 100 more branches that overlap it | up to 1 s |
| A puzzle of 160 interlocking branches | up to 2 s and 220 MB |
| 1,900 random branches | 6 s and 550 MB |

No such search is quick on every split. This one has no limit on its time or memory, since giving up would send a settled case to review, so larger puzzles can take much more of both.

A table of 4,096 rows, or a flowchart of 500 branches, may take a few milliseconds for each case, even with no search. A flowchart with overlapping branches added counts as a puzzle, so it can hold up a batch. These times are for whole batches whose cases know different facts.

| The split | Each case knows | Cases | The batch |
|-|-|-|-|
| A table of 4,096 rows, with four successors | From none to all of its 12 facts | 10,000 | 4 to 14 s |
| That table, with one successor | A quarter to a half of them | 10,000 | 20 to 40 s |
| A flowchart of 500 branches, with one successor | Five of its 40 facts | 10,000 | 19 to 22 s |
| That flowchart | Three of them | 10,000 | 31 s |
| That flowchart, with 100 more branches that overlap it | Three of them | 1,000 | 10 to 110 s |
