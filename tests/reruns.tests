// What a team does after a first run, in the ways that README.md shows.
import refile { Answer, Book, Branch, Case, Code, Day, Fact, Plan, Reason, Refiled, Review, Route }
import time

fn in_2027(month: time.Month, day: time.Day) -> Day {
  time.Date { year: 2027, month, day }.day_number()
}

const february_6 = in_2027(2, 6)
const february_12 = in_2027(2, 12)
const present = Fact { name: "card_present", value: true }
const absent = Fact { name: "card_present", value: false }

fn plan_with(cut_off: Day?) -> Plan {
  codes: List<Code> = [
    Code { id: "10.3", response_days: 20 },
    Code { id: "10.4", response_days: 45 },
  ]
  branches: List<Branch> = [
    Branch { conditions: [present], successor: "10.3" },
    Branch { conditions: [absent], successor: "10.4" },
  ]

  Plan.new(
    Book { name: "old", codes: [Code { id: "83", response_days: 30 }] },
    Book { name: "new", codes, cut_off },
    [Route { old_code: "83", target: :split(branches) }],
  )
}

fn open_case(id: Str, transaction: Str) -> Case {
  opened_on = in_2027(1, 7)
  Case { id, transaction, book: "old", code: "83", opened_on, deadline: february_6, status: :open }
}

fn moved(case: Case, code: Str, deadline: Day) -> Case {
  Case { ..case, book: "new", code, deadline }
}

// Each transaction is named for what's on record about its card.
type Card = present | absent | unknown

fn look_up(transaction: Str) -> Answer {
  match transaction {
    "present" => :found([present])
    "absent" => :found([absent])
    else => :found([])
  }
}

test "a cut-off that's entered late shows in the saved cases, and their originals correct them" {
  originals = [open_case("C1", "absent"), open_case("C2", "present")]
  saved = refile.migrate(plan_with(none), originals, look_up).refiled.map(entry => entry.after)
  expect saved
    == [moved(originals[0], "10.4", in_2027(2, 21)), moved(originals[1], "10.3", february_6)]

  plan = plan_with(february_12)
  expect refile.migrate(plan, saved, look_up).review == [
    Review { case: saved[0], reason: :wrong_book, last_day_to_act: february_12 },
    Review { case: saved[1], reason: :wrong_book, last_day_to_act: february_6 },
  ]

  expect refile.migrate(plan, originals, look_up).refiled.map(entry => entry.after)
    == [moved(originals[0], "10.4", february_12), moved(originals[1], "10.3", february_6)]
}

// Days are counted from the cut-off, and fall on both sides of it.
type Offset = Int where -50 <= it <= 10
data DrawnCase { card: Card, opened_on: Offset, deadline: Offset }

test "the saved cases that are found late are just those that the cut-off would have changed" (
  rows: List<DrawnCase>,
) {
  cases = List.filled_by(rows.size, at => Case {
    ..open_case("{at}", rows[at].card.name),
    opened_on: february_12 + rows[at].opened_on,
    deadline: february_12 + rows[at].deadline,
  })

  plan = plan_with(february_12)
  saved = refile.migrate(plan_with(none), cases, look_up).refiled
  if_on_time = refile.migrate(plan, cases, look_up).refiled

  checked = refile.migrate(plan, saved.map(entry => entry.after), look_up)
  late = checked.review.filter(entry => entry.last_day_to_act < entry.case.deadline)
  expect late.map(entry => entry.case)
    == saved.filter(entry => not if_on_time.has(entry)).map(entry => entry.after)
}
