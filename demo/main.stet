// Moves a few cases to a new code book. The codes and their response windows are made up.
import refile { Answer, Book, Branch, Case, Code, Day, Fact, Plan, Review, Route }
import time

fn make_plan() -> Plan {
  old_book = Book {
    name: "2026",
    codes: [Code { id: "41", response_days: 30 }, Code { id: "83", response_days: 30 }],
  }

  new_book = Book {
    name: "2027",
    codes: [
      Code { id: "10.3", response_days: 20 },
      Code { id: "10.4", response_days: 45 },
      Code { id: "13.1", response_days: 40 },
      Code { id: "13.2", response_days: 20 },
    ],
  }

  branches: List<Branch> = [
    Branch { conditions: [yes("card_present")], successor: "10.3" },
    Branch { conditions: [no("card_present"), yes("goods_arrived")], successor: "10.4" },
    Branch { conditions: [no("card_present"), no("goods_arrived")], successor: "13.1" },
  ]

  Plan.new(old_book, new_book, [
    Route { old_code: "41", target: :single("13.2") },
    Route { old_code: "83", target: :split(branches) },
  ])
}

fn yes(name: Str) -> Fact { Fact { name, value: true } }
fn no(name: Str) -> Fact { Fact { name, value: false } }

// A real lookup would read the merchant's own records.
fn look_up(transaction: Str) -> Answer {
  match transaction {
    "T2" => :found([no("card_present"), yes("goods_arrived")])
    "T3" => :found([no("card_present")])
    "T4" => :found([yes("card_present"), no("card_present")])
    "T5" => :unavailable("the archive is offline")
    else => :found([])
  }
}

fn open_case(id: Str, transaction: Str, code: Str) -> Case {
  opened_on = time.Date { year: 2027, month: 1, day: 4 }.day_number()
  Case { id, transaction, book: "2026", code, opened_on, deadline: opened_on + 30, status: :open }
}

fn date(day: Day) -> time.Date { time.Date.from_day_number(day) }

fn review_line(entry: Review) -> Text {
  "{entry.case.id} needs review by {date(entry.last_day_to_act)} ({entry.reason})"
}

fn main() {
  cases = [
    open_case("C1", "T1", "41"),
    open_case("C2", "T2", "83"),
    open_case("C3", "T3", "83"),
    open_case("C4", "T4", "83"),
    open_case("C5", "T5", "83"),
    Case { ..open_case("C6", "T6", "83"), status: :closed },
  ]

  report = refile.migrate(make_plan(), cases, look_up)
  for entry in report.refiled {
    after = entry.after
    Console.print(
      "{after.id} moves from {entry.before.code} to {after.code}, due {date(after.deadline)}"
    )
  }

  for entry in report.review { Console.print(review_line(entry)) }

  for case in report.closed {
    Console.print("{case.id} is closed, and stays under {case.code}")
  }
}
