// The books, cases and reports that the tests in this folder share.
import refile {
  Answer, Book, Branch, Calendar, Case, Code, Day, Fact, Plan, Reason, Refiled, Report, Review,
  Route, Stage, Window, WindowKind,
}
import time

pub fn day(date: Str) -> Day {
  (time.Date.parse(date) else panic("{date} isn't a date")).day_number()
}

pub const february_6 = day("2027-02-06")
pub const february_12 = day("2027-02-12")

pub const present = Fact { name: "card_present", value: true }
pub const absent = Fact { name: "card_present", value: false }
pub const arrived = Fact { name: "goods_arrived", value: true }
pub const lost = Fact { name: "goods_arrived", value: false }

// This book has no calendar, so all of its windows are in calendar days.
pub const plain_book = Book {
  name: "new",
  codes: [
    Code { id: "13.2", response_days: 30 },
    Code { id: "10.3", response_days: 20, arbitration: Window { days: 10 } },
    Code { id: "10.4", response_days: 45 },
    Code { id: "13.1", response_days: 40 },
    Code { id: "30", response_days: 60 },  // The old book has a code 30 too.
  ],
}

pub const year_2027 = Calendar {
  first_day: day("2027-01-01"),
  last_day: day("2027-12-31"),
  holidays: ["2027-01-01", "2027-01-18", "2027-02-15", "2027-12-24"].map(day),
}

const business_code = Code {
  id: "13.2",
  response_days: 10,
  response_kind: :business,
  pre_arbitration: Window { days: 30, kind: :rolled },
}

// The same book with a calendar, which the windows of 13.2 need. It's the default in these helpers.
pub const business_book = Book {
  ..plain_book,
  codes: plain_book.codes.map(code => if code.id == "13.2" { business_code } else { code }),
  calendar: year_2027,
}

// The business book, with another window for one code's first response.
pub fn with_first_window(id: Str, days: Size, kind: WindowKind) -> Book {
  codes = business_book.codes.map(code => {
    if code.id == id { Code { ..code, response_days: days, response_kind: kind } } else { code }
  })

  Book { ..business_book, codes }
}

pub fn cut_off_on(date: Str, book: Book = business_book) -> Book {
  Book { ..book, cut_off: day(date) }
}

const by_card: List<Branch> = [
  Branch { conditions: [present], successor: "10.3" },
  Branch { conditions: [absent], successor: "10.4" },
]

const by_delivery: List<Branch> = [
  Branch { conditions: [present], successor: "10.3" },
  Branch { conditions: [absent, arrived], successor: "10.4" },
  Branch { conditions: [absent, lost], successor: "30" },
]

// Code 41 goes to 13.2, 83 and 30 are split, and 99 has no route. The old book's windows and
// calendar would give other deadlines, if they were ever used.
pub fn plan_for(book: Book, old_cut_off: Day? = none, split_of_83: [Branch] = by_card) -> Plan {
  window = Window { days: 99 }
  codes = ["41", "83", "30", "99"].map(id => Code {
    id,
    response_days: 99,
    pre_arbitration: window,
    arbitration: window,
  })

  calendar = Calendar { first_day: day("2026-01-01"), last_day: day("2028-12-31"), weekend: [] }
  Plan.new(Book { name: "old", codes, calendar, cut_off: old_cut_off }, book, [
    Route { old_code: "41", target: :single("13.2") },
    Route { old_code: "83", target: :split(split_of_83) },
    Route { old_code: "30", target: :split(by_delivery) },
  ])
}

pub fn open_case(
  code: Str,
  opened_on: Str = "2027-01-07",
  due: Str = "2027-02-06",
  stage: Stage = :first_response,
  id: Str = "C1",
) -> Case {
  Case {
    id,
    transaction: "T-{id}",
    book: "old",
    code,
    opened_on: day(opened_on),
    deadline: day(due),
    status: :open,
    stage,
  }
}

pub fn no_lookup(transaction: Str) -> Answer { panic("{transaction} shouldn't be looked up") }

pub fn without_lookup(case: Case, book: Book = business_book) -> Report {
  refile.migrate(plan_for(book), [case], no_lookup)
}

pub fn with_answer(case: Case, answer: Answer, book: Book = business_book) -> Report {
  refile.migrate(plan_for(book), [case], _ => answer)
}

pub fn moved(case: Case, code: Str, due: Str) -> Case {
  Case { ..case, book: "new", code, deadline: day(due) }
}

// The report on a re-filed case whose window ends on its new deadline, unless another day is given.
pub fn refiled(before: Case, code: Str, due: Str, facts: [Fact] = [], ends: Day? = none) -> Report {
  after = moved(before, code, due)
  entry = Refiled { before, after, window_end: ends else after.deadline, facts }
  Report { refiled: [entry], review: [], closed: [] }
}

// The report on a case whose last day to act is its deadline, unless another is given.
pub fn in_review(case: Case, reason: Reason, facts: [Fact] = [], act_by: Day? = none) -> Report {
  entry = Review { case, reason, last_day_to_act: act_by else case.deadline, facts }
  Report { refiled: [], review: [entry], closed: [] }
}
