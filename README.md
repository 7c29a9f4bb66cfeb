# refile

A Stet package that re-files open chargebacks from a retired reason-code book into its successor. A code that splits is resolved from transaction facts that you look up. A re-filed case keeps the later of its two deadlines, and a case that can't be settled goes on a review list with its reason.

## Using it

Add this folder to your program with `stet add PATH/TO/refile acme/refile`, using any scope in place of `acme`.

```stet
import acme/refile { Answer, Book, Branch, Case, Code, Fact, Plan, Route }

const present = Fact { name: "card_present", value: true }
const absent = Fact { name: "card_present", value: false }

// Read your own records here. If they can't be reached, return :unavailable("why").
fn look_up(transaction: Str) -> Answer {
  if transaction == "T1" { :found([absent]) } else { :found([]) }
}

fn main() {
  old_book = Book { name: "2026", codes: [Code { id: "83", response_days: 30 }] }
  new_book = Book {
    name: "2027",
    codes: [Code { id: "10.3", response_days: 20 }, Code { id: "10.4", response_days: 45 }],
  }

  branches: List<Branch> = [
    Branch { conditions: [present], successor: "10.3" },
    Branch { conditions: [absent], successor: "10.4" },
  ]

  plan = Plan.new(old_book, new_book, [Route { old_code: "83", target: :split(branches) }])

  first = Case {
    id: "C1",
    transaction: "T1",
    book: "2026",
    code: "83",
    opened_on: 20_800,
    deadline: 20_830,
    status: :open,
  }

  report = refile.migrate(plan, [first, Case { ..first, id: "C2", transaction: "T2" }], look_up)
  for entry in report.refiled {
    Console.print("{entry.after.id}: {entry.after.code}, due on day {entry.after.deadline}")
  }

  for entry in report.review { Console.print("{entry.case.id}: {entry.reason}") }
}
```

It prints:

    C1: 10.4, due on day 20845
    C2: missing facts: card_present

demo/main.stet is a longer example, with calendar dates.

- **The plan.** Each route is `:single("code")` or `:split(branches)`. `Plan.new` fails with a `PlanError` if the books have the same name, a code is listed or mapped twice, a route names a code that isn't in its book, a split has no branches, or a branch has no conditions or contradicts itself.
- **Days** count from January 1, 1970, as `time.Date.day_number()` returns them. A code's own deadline is `opened_on + response_days`.
- **Facts** are true or false, and one that the lookup leaves out is unknown. A branch fits if all of its conditions hold.
- **A split is settled** when the returned facts don't contradict each other and, however the others turned out, at least one branch would fit and all that fit would lead to the same successor. Only then is its case re-filed. So you can enter a table with a row for each combination, and needn't merge its rows.
- **The lookup** is called once for each open case that needs its split resolved. It may read files or your own `readonly` ports. One that changes them doesn't compile.
- **The report** has `refiled` (each case `before` and `after`, and the `facts` that the lookup returned), `review` (the unchanged `case`, its `reason` and any `facts`) and `closed`. Each keeps the order of your list. Saving them is up to you.

| Reason for review | What it means |
|-|-|
| `:in_doubt(:missing_facts(names))` | The facts don't settle the split, and these weren't returned. |
| `:in_doubt(:contradictory_facts(names))` | These facts were returned as both true and false. |
| `:in_doubt(:conflicting_successors(a, b))` | The facts fit branches to two different codes. |
| `:in_doubt(:no_successor_fits)` | The facts rule out every branch. |
| `:lookup_failed(why)` | The lookup returned `:unavailable(why)`. |
| `:wrong_book` | The case's `book` isn't the old book's name. So a second run can't re-file a case twice. |
| `:unknown_code`, `:unmapped_code` | Its code isn't in the old book, or has no route. |
| `:duplicate_id` | Another case in the list, open or closed, has its id. |
| `:deadline_out_of_range(successor)` | Its new deadline would be after the year 9999. |

## What's proved

These hold for every plan and list of cases, whatever the lookup answers.

- Each open case that you pass comes out exactly once, either re-filed or for review, and nothing else gets on those lists. An id that's listed twice is never re-filed.
- A re-filed case is under a code of the new book that its route leads to. Its deadline is the later of its old one and that code's, and only its book, code and deadline change.
- A split is resolved only from facts that were looked up for that case's transaction. They don't contradict each other, and no missing fact could have led to another successor, or to none.
- A case whose split is settled never goes to review for missing facts, or for any other `:in_doubt` reason.
- A case goes to review unchanged, and only for a reason that's true.
- Closed cases come out unchanged and in order.
- `Plan.new` refuses the mistakes listed above, and nothing else.
- A migration finishes without a panic, if your lookup does and there's enough memory.

These are only tested: the one-line function that calls your lookup and hands back its answer, how often it's called, the order of the re-filed and review lists, which reason or `PlanError` is given when several apply, that a reason names all the facts at fault, and the messages' wording.

## Speed

Speed is only tested. A million cases take about a second. If no branch fits outright and all those left lead to one successor, each case needs a search for a combination of facts that no branch fits. On splits of forty facts, that takes about 0.3 ms for a list of 41 branches, and 3 ms for a flowchart of 500.

No such search is quick on every split, and this one has no time limit, since giving up would send a settled case to review. The hardest split in test/forty_facts.stet is a puzzle of 160 interlocking branches, which takes about 2 s and 370 MB for one case. Larger puzzles can take much longer.
