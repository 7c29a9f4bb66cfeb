// Times a million cases with long business windows, on the longest calendar that there can be.
import refile { Book, Calendar, Case, Code, Day, Plan, Route }
import time

const case_count = 1_000_000
const weeks = 100_000
const limit = 20s

fn main() -> u8 {
  // Every Wednesday is a holiday, so a week has four business days. They're listed backward.
  first_day = time.Date { year: 0, month: 1, day: 1 }.day_number()
  last_day = time.Date { year: 9999, month: 12, day: 31 }.day_number()
  var holidays = List<Day>()
  for day in reverse first_day..last_day + 1 {
    if time.Date.from_day_number(day).weekday() == 3 { holidays.push(day) }
  }

  old_book = Book { name: "old", codes: [Code { id: "41", response_days: 30 }] }
  new_book = Book {
    name: "new",
    codes: [Code { id: "A", response_days: 4 * weeks, response_kind: :business }],
    calendar: Calendar { first_day, last_day, holidays },
  }

  // The cases are opened on Mondays in no order, and those in the last weeks don't fit.
  monday = time.Date { year: 0, month: 1, day: 3 }.day_number()
  cases = List.filled_by(case_count, at => Case {
    id: "case-{at}",
    transaction: "sale-{at}",
    book: "old",
    code: "41",
    opened_on: Day(monday + 7 * (at * 7919 % 500_000)),
    deadline: first_day,
    status: :open,
  })

  started = Clock.monotonic()
  plan = Plan.new(old_book, new_book, [Route { old_code: "41", target: :single("A") }])
  report = refile.migrate(plan, cases, _ => :found([]))
  elapsed = Clock.monotonic() - started
  Console.print("re-filed {report.refiled.size} of {case_count} in {elapsed}")

  is_right = report.refiled.size == cases.count(case => case.opened_on + 7 * weeks <= last_day)
    and report.refiled.all(entry => entry.after.deadline == entry.before.opened_on + 7 * weeks)
    and report.review.all(entry => entry.reason == :window_not_covered("A"))

  if is_right and elapsed < limit { 0 } else { 1 }
}
