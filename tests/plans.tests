// Making and comparing plans. plan.tests has each mistake that's refused.
import refile { Book, Calendar, Code, Plan, Weekday }
import ./helpers { business_book, day, plan_for, with_first_window, year_2027 }

test "the new book can't borrow the old one's calendar, or give zero business days" {
  expect plan_for(Book { ..business_book, calendar: none }) fails :no_calendar("new", "13.2")
  expect plan_for(with_first_window("13.2", 0, :business)) fails :zero_business_days("new", "13.2")
}

// Makes a plan whose new book lists code A twice. The second has zero business days.
fn plan_with_mistakes(calendar: Calendar?, first_days: Size = 0) -> Plan {
  codes =
    [first_days, 0].map(days => Code { id: "A", response_days: days, response_kind: :business })
  Plan.new(Book { name: "old", codes: [] }, Book { name: "new", codes, calendar }, [])
}

test "a book's first mistake is given, reading its calendar and then each code in turn" {
  all_weekend = Calendar { ..year_2027, weekend: Weekday.all }
  backward = Calendar { ..all_weekend, last_day: day("2026-12-31") }
  expect plan_with_mistakes(backward) fails :calendar_ends_before_it_begins("new")
  expect plan_with_mistakes(all_weekend) fails :seven_day_weekend("new")
  expect plan_with_mistakes(year_2027) fails :zero_business_days("new", "A")
  expect plan_with_mistakes(none) fails :no_calendar("new", "A")
  expect plan_with_mistakes(year_2027, first_days: 10) fails :code_listed_twice("new", "A")
}

test "a caller can compare plans" {
  expect plan_for(business_book) == plan_for(business_book)
  expect plan_for(business_book) != plan_for(with_first_window("13.2", 10, :rolled))
}
