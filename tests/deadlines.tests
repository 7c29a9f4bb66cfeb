// Deadlines by stage of dispute, as a caller sees them.
import refile {
  Answer, Book, Branch, Case, Code, Day, Fact, Plan, Reason, Refiled, Report, Review, Route, Stage,
  Window,
}
import time

fn day(date: Str) -> Day {
  (time.Date.parse(date) else panic("{date} isn't a date")).day_number()
}

const present = Fact { name: "card_present", value: true }
const absent = Fact { name: "card_present", value: false }

const new_book = Book {
  name: "new",
  codes: [
    Code { id: "13.2", response_days: 10, pre_arbitration: Window { days: 30 } },
    Code { id: "10.3", response_days: 20, arbitration: Window { days: 10 } },
    Code { id: "10.4", response_days: 45 },
  ],
}

// Code 41 goes to 13.2, 83 is split, and 99 has no route. The old book's windows are never used.
fn plan_for(book: Book) -> Plan {
  window = Window { days: 99 }
  codes = ["41", "83", "99"].map(id => Code {
    id,
    response_days: 99,
    pre_arbitration: window,
    arbitration: window,
  })

  branches: List<Branch> = [
    Branch { conditions: [present], successor: "10.3" },
    Branch { conditions: [absent], successor: "10.4" },
  ]

  Plan.new(Book { name: "old", codes }, book, [
    Route { old_code: "41", target: :single("13.2") },
    Route { old_code: "83", target: :split(branches) },
  ])
}

fn open_case(code: Str, opened_on: Str, due: Str, stage: Stage = :first_response) -> Case {
  Case {
    id: "1",
    transaction: "t",
    book: "old",
    code,
    opened_on: day(opened_on),
    deadline: day(due),
    status: :open,
    stage,
  }
}

fn without_lookup(case: Case, book: Book = new_book) -> Report {
  refile.migrate(plan_for(book), [case], _ => panic("it shouldn't be looked up"))
}

fn with_answer(case: Case, answer: Answer, book: Book = new_book) -> Report {
  refile.migrate(plan_for(book), [case], _ => answer)
}

// The report on a case that's due at the end of its new window.
fn refiled(before: Case, code: Str, due: Str, facts: [Fact] = []) -> Report {
  after = Case { ..before, book: "new", code, deadline: day(due) }
  entry = Refiled { before, after, window_end: day(due), facts }
  Report { refiled: [entry], review: [], closed: [] }
}

fn in_review(case: Case, reason: Reason, facts: [Fact] = []) -> Report {
  Report { refiled: [], review: [Review { case, reason, facts }], closed: [] }
}

test "a case in pre-arbitration gets that stage's window, from that stage's start" {
  case = open_case("41", "2026-11-02", "2027-01-05", :pre_arbitration(day("2027-01-12")))
  expect without_lookup(case) == refiled(case, "13.2", "2027-02-11")
}

test "a split is resolved first, and then its successor needs a window for the stage" {
  case = open_case("83", "2026-10-01", "2027-01-14", :arbitration(day("2027-01-07")))
  expect with_answer(case, :found([present])) == refiled(case, "10.3", "2027-01-17", [present])
  expect with_answer(case, :found([absent]))
    == in_review(case, :no_window("10.4", case.stage), [absent])
  expect with_answer(case, :found([]))
    == in_review(case, :in_doubt(:missing_facts(["card_present"])))
}

test "one stage's window never stands in for another's" {
  start = day("2027-01-07")
  late = open_case("41", "2026-10-01", "2027-06-01", :arbitration(start))
  expect without_lookup(late) == in_review(late, :no_window("13.2", late.stage))

  early = open_case("83", "2026-10-01", "2027-06-01", :pre_arbitration(start))
  expect with_answer(early, :found([present]))
    == in_review(early, :no_window("10.3", early.stage), [present])
}

test "a stage may start on the day that its case was opened, but no earlier" {
  case = open_case("83", "2027-01-07", "2027-01-14", :arbitration(day("2027-01-06")))
  expect without_lookup(case) == in_review(case, :stage_before_opening)

  closed = Case { ..case, status: :closed }
  expect without_lookup(closed) == Report { refiled: [], review: [], closed: [closed] }

  same_day = Case { ..case, stage: :arbitration(day("2027-01-07")) }
  expect with_answer(same_day, :found([present]))
    == refiled(same_day, "10.3", "2027-01-17", [present])
}

test "a stage that started too early ranks after an unmapped code, and before a missing window" {
  start = day("2027-01-06")
  stage = each(Stage.pre_arbitration(start), Stage.arbitration(start))
  (code, reason) = each(("99", Reason.unmapped_code), ("41", Reason.stage_before_opening))
  case = open_case(code, "2027-01-07", "2027-01-14", stage)
  expect without_lookup(case) == in_review(case, reason)
}

test "a later stage's deadline can be out of range" {
  case = open_case("83", "2027-01-07", "2027-01-14", :arbitration(day("9999-12-22")))
  expect with_answer(case, :found([present]))
    == in_review(case, :deadline_out_of_range("10.3"), [present])
  expect with_answer(case, :found([absent]))
    == in_review(case, :no_window("10.4", case.stage), [absent])
}
