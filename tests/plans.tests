// Making and comparing plans. plan.tests has each mistake that's refused.
import refile { Book }
import ./helpers { business_book, plan_for, with_first_window }

test "the new book can't borrow the old one's calendar, or give zero business days" {
  expect plan_for(Book { ..business_book, calendar: none }) fails :no_calendar("new", "13.2")
  expect plan_for(with_first_window("13.2", 0, :business)) fails :zero_business_days("new", "13.2")
}

test "a caller can compare plans" {
  expect plan_for(business_book) == plan_for(business_book)
  expect plan_for(business_book) != plan_for(with_first_window("13.2", 10, :rolled))
}
