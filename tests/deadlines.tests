// Where a case's window ends, by its stage and the kind of window, and which deadline it keeps.
import refile { Book, Calendar, Case, Reason, Report, Stage, WindowKind }
import ./helpers {
  absent, arrived, business_book, day, february_6, in_review, open_case, plain_book, present,
  refiled, with_answer, with_first_window, without_lookup, year_2027,
}

test "a re-filed case has the later deadline, and its entry gives the window's end" {
  (old_deadline, due) = each(
    ("2026-12-28", "2027-02-06"),
    ("2027-02-05", "2027-02-06"),
    ("2027-02-06", "2027-02-06"),
    ("2027-02-07", "2027-02-07"),
  )

  case = open_case("41", "2027-01-07", old_deadline)
  expect without_lookup(case, plain_book) == refiled(case, "13.2", due, ends: february_6)
}

test "an old deadline is taken as it's given, however odd" {
  // These are before 1970, before the case was opened, and long after the old book's window.
  (opened_on, old_deadline, due) = each(
    ("1969-09-23", "1969-11-07", "1969-11-07"),
    ("2027-01-07", "1970-01-01", "2027-02-06"),
    ("2027-01-07", "9999-12-31", "9999-12-31"),
  )

  case = open_case("41", opened_on, old_deadline)
  expect without_lookup(case, plain_book).refiled[0].after.deadline == day(due)
}

test "a case in pre-arbitration gets that stage's window, from that stage's start" {
  (started_on, due) = each(
    ("2027-01-14", "2027-02-16"),  // It rolls past a weekend and a holiday.
    ("2027-01-12", "2027-02-11"),
    ("2026-12-10", "2027-01-11"),  // It needs no day before the 30th.
  )

  case = open_case("41", "2026-11-02", "2027-01-05", :pre_arbitration(day(started_on)))
  expect without_lookup(case) == refiled(case, "13.2", due)
}

test "a split is resolved first, and then its successor needs a window for the stage" {
  case = open_case("83", "2026-10-01", "2027-01-14", :arbitration(day("2027-01-07")))
  expect with_answer(case, :found([present])) == refiled(case, "10.3", "2027-01-17", [present])
  expect with_answer(case, :found([absent]))
    == in_review(case, :no_window("10.4", case.stage), [absent])
  expect with_answer(case, :found([]))
    == in_review(case, :in_doubt(:missing_facts(["card_present"])))
}

test "one stage's window never stands in for another's" {
  start = day("2027-01-07")
  late = open_case("41", "2026-10-01", "2027-06-01", :arbitration(start))
  expect without_lookup(late) == in_review(late, :no_window("13.2", late.stage))

  early = open_case("83", "2026-10-01", "2027-06-01", :pre_arbitration(start))
  expect with_answer(early, :found([present]))
    == in_review(early, :no_window("10.3", early.stage), [present])
}

test "a stage may start on the day that its case was opened, but no earlier" {
  case = open_case("83", "2027-01-07", "2027-01-14", :arbitration(day("2027-01-06")))
  expect without_lookup(case) == in_review(case, :stage_before_opening)

  closed = Case { ..case, status: :closed }
  expect without_lookup(closed) == Report { refiled: [], review: [], closed: [closed] }

  same_day = Case { ..case, stage: :arbitration(day("2027-01-07")) }
  expect with_answer(same_day, :found([present]))
    == refiled(same_day, "10.3", "2027-01-17", [present])
}

test "a stage that started too early ranks after an unmapped code, and before a missing window" {
  start = day("2027-01-06")
  stage = each(Stage.pre_arbitration(start), Stage.arbitration(start))
  (code, reason) = each(("99", Reason.unmapped_code), ("41", Reason.stage_before_opening))
  case = open_case(code, "2027-01-07", "2027-01-14", stage)
  expect without_lookup(case) == in_review(case, reason)
}

test "a deadline may be the last day of the year 9999, but no later" {
  just_fits = open_case("41", "9999-12-01")
  expect without_lookup(just_fits, plain_book) == refiled(just_fits, "13.2", "9999-12-31")

  case = open_case("41", "9999-12-02")
  expect without_lookup(case, plain_book) == in_review(case, :deadline_out_of_range("13.2"))
}

test "a split case whose deadline is out of range keeps its facts for the reviewer" {
  case = open_case("30", "9999-12-31")
  expect with_answer(case, :found([absent, arrived]), plain_book)
    == in_review(case, :deadline_out_of_range("10.4"), [absent, arrived])
}

test "a later stage's deadline can be out of range" {
  case = open_case("83", "2027-01-07", "2027-01-14", :arbitration(day("9999-12-22")))
  expect with_answer(case, :found([present]))
    == in_review(case, :deadline_out_of_range("10.3"), [present])
  expect with_answer(case, :found([absent]))
    == in_review(case, :no_window("10.4", case.stage), [absent])
}

test "a business window skips weekends and holidays, and never counts its start" {
  (opened_on, due) = each(("2027-01-07", "2027-01-22"), ("2027-01-09", "2027-01-25"))
  case = open_case("41", opened_on, "2027-01-20")
  expect without_lookup(case) == refiled(case, "13.2", due)
}

test "a business window goes by the calendar's own weekend" {
  book = Book { ..business_book, calendar: Calendar { ..year_2027, weekend: [:friday, :saturday] } }
  case = open_case("41", "2027-01-07", "2027-01-20")
  expect without_lookup(case, book) == refiled(case, "13.2", "2027-01-24")
}

test "a later old deadline is kept, even on a weekend, and the entry shows that it won" {
  entry = without_lookup(open_case("41", "2027-01-07", "2027-02-06")).refiled[0]
  expect (entry.after.deadline, entry.window_end) == (day("2027-02-06"), day("2027-01-22"))
}

const near_the_edges = [
  open_case("41", "2027-12-16", "2027-12-20"),
  open_case("41", "2027-12-17", "2027-12-20"),
  open_case("41", "2026-12-31", "2027-01-10"),
  open_case("41", "2026-12-30", "2027-06-01"),
]

test "a business window needs every day after its start, whatever the old deadline" {
  [fits_end, too_late, fits_start, too_early] = near_the_edges
  expect without_lookup(fits_end) == refiled(fits_end, "13.2", "2027-12-31")
  expect without_lookup(too_late) == in_review(too_late, :window_not_covered("13.2"))
  expect without_lookup(fits_start) == refiled(fits_start, "13.2", "2027-01-15")
  expect without_lookup(too_early) == in_review(too_early, :window_not_covered("13.2"))
}

test "a huge rolled or business window isn't covered, rather than out of range" {
  kind = each(WindowKind.rolled, WindowKind.business)
  book = with_first_window("13.2", each(1_000_000_000, 1 << 56), kind)
  case = each(near_the_edges)
  expect without_lookup(case, book) == in_review(case, :window_not_covered("13.2"))
}

test "a rolled window needs every day from its Nth to its end" {
  // This calendar runs from a holiday to a Sunday.
  calendar = Calendar { ..year_2027, last_day: day("2027-01-10") }
  book = Book { ..with_first_window("13.2", 0, :rolled), calendar }
  for (opened_on, due) in [("2027-01-01", "2027-01-04"), ("2027-01-08", "2027-01-08")] {
    case = open_case("41", opened_on, "2026-01-01")
    expect without_lookup(case, book) == refiled(case, "13.2", due)
  }

  for opened_on in ["2026-12-31", "2027-01-09", "2027-01-11"] {
    case = open_case("41", opened_on, "2027-06-01")
    expect without_lookup(case, book) == in_review(case, :window_not_covered("13.2"))
  }
}

test "a window in calendar days doesn't need the calendar to cover it" {
  case = open_case("83", "2027-12-20", "2027-12-21")
  expect with_answer(case, :found([present])) == refiled(case, "10.3", "2028-01-09", [present])
}

test "a split case whose window isn't covered keeps its facts for the reviewer" {
  case = open_case("83", "2027-12-20", "2027-12-21")
  expect with_answer(case, :found([present]), with_first_window("10.3", 20, :business))
    == in_review(case, :window_not_covered("10.3"), [present])
}
