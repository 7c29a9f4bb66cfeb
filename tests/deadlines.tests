// Deadlines by stage of dispute, as a caller sees them.
import refile { Book, Calendar, Case, Code, Reason, Refiled, Report, Review, Stage, WindowKind }
import ./helpers {
  absent, business_book, cut_off_on, day, february_12, in_review, open_case, plan_for, present,
  refiled, with_answer, without_lookup, year_2027,
}

// The business book, with another window for one code's first response.
fn with_first_window(id: Str, days: Size, kind: WindowKind) -> Book {
  codes = business_book.codes.map(code => {
    if code.id == id { Code { ..code, response_days: days, response_kind: kind } } else { code }
  })

  Book { ..business_book, codes }
}

test "a case in pre-arbitration gets that stage's window, from that stage's start" {
  (started_on, due) = each(
    ("2027-01-14", "2027-02-16"),  // It rolls past a weekend and a holiday.
    ("2027-01-12", "2027-02-11"),
    ("2026-12-10", "2027-01-11"),  // It needs no day before the 30th.
  )

  case = open_case("41", "2026-11-02", "2027-01-05", :pre_arbitration(day(started_on)))
  expect without_lookup(case) == refiled(case, "13.2", due)
}

test "a split is resolved first, and then its successor needs a window for the stage" {
  case = open_case("83", "2026-10-01", "2027-01-14", :arbitration(day("2027-01-07")))
  expect with_answer(case, :found([present])) == refiled(case, "10.3", "2027-01-17", [present])
  expect with_answer(case, :found([absent]))
    == in_review(case, :no_window("10.4", case.stage), [absent])
  expect with_answer(case, :found([]))
    == in_review(case, :in_doubt(:missing_facts(["card_present"])))
}

test "one stage's window never stands in for another's" {
  start = day("2027-01-07")
  late = open_case("41", "2026-10-01", "2027-06-01", :arbitration(start))
  expect without_lookup(late) == in_review(late, :no_window("13.2", late.stage))

  early = open_case("83", "2026-10-01", "2027-06-01", :pre_arbitration(start))
  expect with_answer(early, :found([present]))
    == in_review(early, :no_window("10.3", early.stage), [present])
}

test "a stage may start on the day that its case was opened, but no earlier" {
  case = open_case("83", "2027-01-07", "2027-01-14", :arbitration(day("2027-01-06")))
  expect without_lookup(case) == in_review(case, :stage_before_opening)

  closed = Case { ..case, status: :closed }
  expect without_lookup(closed) == Report { refiled: [], review: [], closed: [closed] }

  same_day = Case { ..case, stage: :arbitration(day("2027-01-07")) }
  expect with_answer(same_day, :found([present]))
    == refiled(same_day, "10.3", "2027-01-17", [present])
}

test "a stage that started too early ranks after an unmapped code, and before a missing window" {
  start = day("2027-01-06")
  stage = each(Stage.pre_arbitration(start), Stage.arbitration(start))
  (code, reason) = each(("99", Reason.unmapped_code), ("41", Reason.stage_before_opening))
  case = open_case(code, "2027-01-07", "2027-01-14", stage)
  expect without_lookup(case) == in_review(case, reason)
}

test "a later stage's deadline can be out of range" {
  case = open_case("83", "2027-01-07", "2027-01-14", :arbitration(day("9999-12-22")))
  expect with_answer(case, :found([present]))
    == in_review(case, :deadline_out_of_range("10.3"), [present])
  expect with_answer(case, :found([absent]))
    == in_review(case, :no_window("10.4", case.stage), [absent])
}

test "a business window skips weekends and holidays, and never counts its start" {
  (opened_on, due) = each(("2027-01-07", "2027-01-22"), ("2027-01-09", "2027-01-25"))
  case = open_case("41", opened_on, "2027-01-20")
  expect without_lookup(case) == refiled(case, "13.2", due)
}

test "a business window goes by the calendar's own weekend" {
  book = Book { ..business_book, calendar: Calendar { ..year_2027, weekend: [:friday, :saturday] } }
  case = open_case("41", "2027-01-07", "2027-01-20")
  expect without_lookup(case, book) == refiled(case, "13.2", "2027-01-24")
}

test "a later old deadline is kept, even on a weekend, and the entry shows that it won" {
  entry = without_lookup(open_case("41", "2027-01-07", "2027-02-06")).refiled[0]
  expect (entry.after.deadline, entry.window_end) == (day("2027-02-06"), day("2027-01-22"))
}

const near_the_edges = [
  open_case("41", "2027-12-16", "2027-12-20"),
  open_case("41", "2027-12-17", "2027-12-20"),
  open_case("41", "2026-12-31", "2027-01-10"),
  open_case("41", "2026-12-30", "2027-06-01"),
]

test "a business window needs every day after its start, whatever the old deadline" {
  [fits_end, too_late, fits_start, too_early] = near_the_edges
  expect without_lookup(fits_end) == refiled(fits_end, "13.2", "2027-12-31")
  expect without_lookup(too_late) == in_review(too_late, :window_not_covered("13.2"))
  expect without_lookup(fits_start) == refiled(fits_start, "13.2", "2027-01-15")
  expect without_lookup(too_early) == in_review(too_early, :window_not_covered("13.2"))
}

test "a huge rolled or business window isn't covered, rather than out of range" {
  kind = each(WindowKind.rolled, WindowKind.business)
  book = with_first_window("13.2", each(1_000_000_000, 1 << 56), kind)
  case = each(near_the_edges)
  expect without_lookup(case, book) == in_review(case, :window_not_covered("13.2"))
}

test "a rolled window needs every day from its Nth to its end" {
  // This calendar runs from a holiday to a Sunday.
  calendar = Calendar { ..year_2027, last_day: day("2027-01-10") }
  book = Book { ..with_first_window("13.2", 0, :rolled), calendar }
  for (opened_on, due) in [("2027-01-01", "2027-01-04"), ("2027-01-08", "2027-01-08")] {
    case = open_case("41", opened_on, "2026-01-01")
    expect without_lookup(case, book) == refiled(case, "13.2", due)
  }

  for opened_on in ["2026-12-31", "2027-01-09", "2027-01-11"] {
    case = open_case("41", opened_on, "2027-06-01")
    expect without_lookup(case, book) == in_review(case, :window_not_covered("13.2"))
  }
}

test "a window in calendar days doesn't need the calendar to cover it" {
  case = open_case("83", "2027-12-20", "2027-12-21")
  expect with_answer(case, :found([present])) == refiled(case, "10.3", "2028-01-09", [present])
}

test "a split case whose window isn't covered keeps its facts for the reviewer" {
  case = open_case("83", "2027-12-20", "2027-12-21")
  expect with_answer(case, :found([present]), with_first_window("10.3", 20, :business))
    == in_review(case, :window_not_covered("10.3"), [present])
}

test "the new book can't borrow the old one's calendar, or give zero business days" {
  expect plan_for(Book { ..business_book, calendar: none }) fails :no_calendar("new", "13.2")
  expect plan_for(with_first_window("13.2", 0, :business)) fails :zero_business_days("new", "13.2")
}

test "a caller can compare plans" {
  expect plan_for(business_book) == plan_for(business_book)
  expect plan_for(business_book) != plan_for(with_first_window("13.2", 10, :rolled))
}

const cut_book = cut_off_on("2027-02-12")

test "a case whose stage started after the cut-off goes to review" {
  case = each(
    open_case("41", "2026-11-02", "2027-01-05", :pre_arbitration(day("2027-02-13"))),
    open_case("41", "2027-02-13", "2027-01-05"),
  )

  expect without_lookup(case, cut_book) == in_review(case, :stage_after_cut_off(february_12))
}

test "the cut-off ranks after a split's doubts and a missing window, and its facts are kept" {
  case = open_case("83", "2026-10-01", "2027-01-14", :arbitration(day("2027-02-15")))
  expect with_answer(case, :found([present]), cut_book)
    == in_review(case, :stage_after_cut_off(february_12), [present])
  expect with_answer(case, :found([absent]), cut_book)
    == in_review(case, :no_window("10.4", case.stage), [absent])
  expect with_answer(case, :found([]), cut_book)
    == in_review(case, :in_doubt(:missing_facts(["card_present"])))
  expect with_answer(case, :unavailable("down"), cut_book)
    == in_review(case, :lookup_failed("down"))
}

test "the calendar has to cover a whole window, wherever the cut-off is" {
  (cut_off, act_by) = each(("2027-12-23", "2027-12-20"), ("2027-12-16", "2027-12-16"))
  case = open_case("41", "2027-12-17", "2027-12-20")
  expect without_lookup(case, cut_off_on(cut_off))
    == in_review(case, :window_not_covered("13.2"), act_by: day(act_by))
}

test "a window that ends after the year 9999 is out of range, wherever the cut-off is" {
  (cut_off, act_by) = each(("9999-12-31", "9999-12-23"), ("2027-02-12", "2027-02-12"))
  case = open_case("83", "9999-12-22", "9999-12-23")
  expect with_answer(case, :found([present]), cut_off_on(cut_off))
    == in_review(case, :deadline_out_of_range("10.3"), [present], act_by: day(act_by))
}

test "the old book's cut-off doesn't count" {
  plan = plan_for(business_book, each(none, some(february_12), some(day("2027-01-01"))))
  case = open_case("83", "2027-01-07", "2027-02-06")
  expect refile.migrate(plan, [case], _ => :found([absent]))
    == refiled(case, "10.4", "2027-02-21", [absent])
}

test "a case that's already due after the cut-off goes to review, wherever its window ends" {
  // Under 10.3 its window ends before the cut-off, and under 10.4 after it.
  facts = [each(present, absent)]
  case = open_case("83", "2027-01-07", each("2027-02-13", "9999-12-31"))
  expect with_answer(case, :found(facts), cut_book)
    == in_review(case, :deadline_after_cut_off(february_12), facts, act_by: february_12)

  closed = Case { ..case, status: :closed }
  expect without_lookup(closed, cut_book) == Report { refiled: [], review: [], closed: [closed] }
}

test "an old deadline may be on the cut-off" {
  entry = without_lookup(open_case("41", "2027-01-07", "2027-02-12"), cut_book).refiled[0]
  expect (entry.after.deadline, entry.window_end) == (february_12, day("2027-01-22"))
}

test "an old deadline after the cut-off ranks last of all" {
  (opened_on, reason) = each(
    ("2027-12-17", Reason.window_not_covered("13.2")),
    ("2027-02-13", Reason.stage_after_cut_off(february_12)),
    ("2027-02-12", Reason.deadline_after_cut_off(february_12)),
  )

  case = open_case("41", opened_on, "2027-12-20")
  expect without_lookup(case, cut_book) == in_review(case, reason, act_by: february_12)
}

test "a window that would end after the cut-off ends on it" {
  case = open_case("83", "2027-01-07", "2027-02-06")
  expect with_answer(case, :found([absent]), cut_book)
    == refiled(case, "10.4", "2027-02-12", [absent])
}

test "a window may end on the cut-off, but not a day later" {
  (opened_on, due) =
    each(("2026-12-28", "2027-02-11"), ("2026-12-29", "2027-02-12"), ("2026-12-30", "2027-02-12"))
  case = open_case("83", opened_on, "2027-01-27")
  expect with_answer(case, :found([absent]), cut_book) == refiled(case, "10.4", due, [absent])
}

test "a window that ends before the cut-off is left alone, and a later old deadline is kept" {
  before = open_case("41", "2027-01-07", "2027-02-06")
  after = Case { ..before, book: "new", code: "13.2" }
  expect without_lookup(before, cut_book).refiled
    == [Refiled { before, after, window_end: day("2027-01-22"), facts: [] }]
}

test "a business window ends on the cut-off, even on a weekend or a holiday" {
  case = open_case("41", "2027-02-01", "2027-02-05")
  expect without_lookup(case) == refiled(case, "13.2", "2027-02-16")

  cut_off = each("2027-02-12", "2027-02-13", "2027-02-15")
  expect without_lookup(case, cut_off_on(cut_off)) == refiled(case, "13.2", cut_off)
}

test "a later stage's rolled window ends on the cut-off, even if it started that day" {
  stage = Stage.pre_arbitration(day(each("2027-01-14", "2027-02-12")))
  case = open_case("41", "2026-11-02", "2027-01-05", stage)
  expect without_lookup(case, cut_book) == refiled(case, "13.2", "2027-02-12")
}

test "the calendar needn't cover the cut-off" {
  case = open_case("41", "2026-11-02", "2026-12-15", :pre_arbitration(day("2026-12-10")))
  expect without_lookup(case, cut_off_on("2026-12-20")) == refiled(case, "13.2", "2026-12-20")
  expect without_lookup(case, cut_off_on("2028-06-01")) == refiled(case, "13.2", "2027-01-11")
}

const no_facts = Reason.in_doubt(:missing_facts(["card_present"]))
const due_february_19 = open_case("83", "2027-01-20", "2027-02-19")

test "a case in review keeps its deadline, but its last day to act is the cut-off" {
  expect with_answer(due_february_19, :found([]), cut_book)
    == in_review(due_february_19, no_facts, act_by: february_12)
}

test "its last day to act is its deadline if the new book has no cut-off, even if the old one has" {
  plan = plan_for(business_book, each(none, some(february_12)))
  expect refile.migrate(plan, [due_february_19], _ => :found([]))
    == in_review(due_february_19, no_facts, act_by: day("2027-02-19"))
}

test "the last day to act is the earlier of the deadline and the cut-off" {
  (due, act_by) =
    each(("2027-02-11", "2027-02-11"), ("2027-02-12", "2027-02-12"), ("2027-02-13", "2027-02-12"))
  case = open_case("83", "2027-01-07", due)
  expect with_answer(case, :found([]), cut_book) == in_review(case, no_facts, act_by: day(act_by))
}

test "the cut-off is the last day to act whatever the lookup answers" {
  case = due_february_19
  expect with_answer(case, :unavailable("down"), cut_book)
    == in_review(case, :lookup_failed("down"), act_by: february_12)

  contradictory = Reason.in_doubt(:contradictory_facts(["card_present"]))
  expect with_answer(case, :found([present, absent]), cut_book)
    == in_review(case, contradictory, [present, absent], act_by: february_12)
}

test "the cut-off is the last day to act for a case that the plan doesn't cover, in any book" {
  (case, reason) = each(
    (Case { ..due_february_19, code: "nonsense" }, Reason.unknown_code),
    (Case { ..due_february_19, code: "99" }, Reason.unmapped_code),
    (Case { ..due_february_19, book: "new" }, Reason.wrong_book),
    (Case { ..due_february_19, book: "another" }, Reason.wrong_book),
  )

  expect without_lookup(case, cut_book) == in_review(case, reason, act_by: february_12)
}

test "each row of a case that's listed twice has its own last day to act" {
  first = due_february_19
  (second, act_by) =
    each((first, february_12), (Case { ..first, deadline: day("2027-02-06") }, day("2027-02-06")))
  expect refile.migrate(plan_for(cut_book), [first, second], _ => :found([])).review == [
    Review { case: first, reason: :duplicate_id, last_day_to_act: february_12 },
    Review { case: second, reason: :duplicate_id, last_day_to_act: act_by },
  ]
}

test "the cut-off's own reasons give it as the last day to act, even before the stage started" {
  in_time = open_case("83", "2027-01-13", "2027-02-12")
  expect with_answer(in_time, :found([absent]), cut_book)
    == refiled(in_time, "10.4", "2027-02-12", [absent])

  (case, reason) = each(
    (open_case("83", "2027-01-14", "2027-02-13"), Reason.deadline_after_cut_off(february_12)),
    (open_case("83", "2027-02-13", "2027-03-15"), Reason.stage_after_cut_off(february_12)),
  )

  expect with_answer(case, :found([absent]), cut_book)
    == in_review(case, reason, [absent], act_by: february_12)
}
