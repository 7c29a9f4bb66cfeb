// What the new book's cut-off does to a window, and which cases it sends to review.
import refile { Case, Reason, Refiled, Report, Stage }
import ./helpers {
  absent, business_book, cut_off_on, day, february_12, in_review, open_case, plan_for, present,
  refiled, with_answer, without_lookup,
}

const cut_book = cut_off_on("2027-02-12")

test "a case whose stage started after the cut-off goes to review" {
  case = each(
    open_case("41", "2026-11-02", "2027-01-05", :pre_arbitration(day("2027-02-13"))),
    open_case("41", "2027-02-13", "2027-01-05"),
  )

  expect without_lookup(case, cut_book) == in_review(case, :stage_after_cut_off(february_12))
}

test "the cut-off ranks after a split's doubts and a missing window, and its facts are kept" {
  case = open_case("83", "2026-10-01", "2027-01-14", :arbitration(day("2027-02-15")))
  expect with_answer(case, :found([present]), cut_book)
    == in_review(case, :stage_after_cut_off(february_12), [present])
  expect with_answer(case, :found([absent]), cut_book)
    == in_review(case, :no_window("10.4", case.stage), [absent])
  expect with_answer(case, :found([]), cut_book)
    == in_review(case, :in_doubt(:missing_facts(["card_present"])))
  expect with_answer(case, :unavailable("down"), cut_book)
    == in_review(case, :lookup_failed("down"))
}

test "the calendar has to cover a whole window, wherever the cut-off is" {
  (cut_off, act_by) = each(("2027-12-23", "2027-12-20"), ("2027-12-16", "2027-12-16"))
  case = open_case("41", "2027-12-17", "2027-12-20")
  expect without_lookup(case, cut_off_on(cut_off))
    == in_review(case, :window_not_covered("13.2"), act_by: day(act_by))
}

test "a window that ends after the year 9999 is out of range, wherever the cut-off is" {
  (cut_off, act_by) = each(("9999-12-31", "9999-12-23"), ("2027-02-12", "2027-02-12"))
  case = open_case("83", "9999-12-22", "9999-12-23")
  expect with_answer(case, :found([present]), cut_off_on(cut_off))
    == in_review(case, :deadline_out_of_range("10.3"), [present], act_by: day(act_by))
}

test "the old book's cut-off doesn't count" {
  plan = plan_for(business_book, each(none, some(february_12), some(day("2027-01-01"))))
  case = open_case("83", "2027-01-07", "2027-02-06")
  expect refile.migrate(plan, [case], _ => :found([absent]))
    == refiled(case, "10.4", "2027-02-21", [absent])
}

test "a case that's already due after the cut-off goes to review, wherever its window ends" {
  // Under 10.3 its window ends before the cut-off, and under 10.4 after it.
  facts = [each(present, absent)]
  case = open_case("83", "2027-01-07", each("2027-02-13", "9999-12-31"))
  expect with_answer(case, :found(facts), cut_book)
    == in_review(case, :deadline_after_cut_off(february_12), facts, act_by: february_12)

  closed = Case { ..case, status: :closed }
  expect without_lookup(closed, cut_book) == Report { refiled: [], review: [], closed: [closed] }
}

test "an old deadline may be on the cut-off" {
  entry = without_lookup(open_case("41", "2027-01-07", "2027-02-12"), cut_book).refiled[0]
  expect (entry.after.deadline, entry.window_end) == (february_12, day("2027-01-22"))
}

test "an old deadline after the cut-off ranks last of all" {
  (opened_on, reason) = each(
    ("2027-12-17", Reason.window_not_covered("13.2")),
    ("2027-02-13", Reason.stage_after_cut_off(february_12)),
    ("2027-02-12", Reason.deadline_after_cut_off(february_12)),
  )

  case = open_case("41", opened_on, "2027-12-20")
  expect without_lookup(case, cut_book) == in_review(case, reason, act_by: february_12)
}

test "a window that would end after the cut-off ends on it" {
  case = open_case("83", "2027-01-07", "2027-02-06")
  expect with_answer(case, :found([absent]), cut_book)
    == refiled(case, "10.4", "2027-02-12", [absent])
}

test "a window may end on the cut-off, but not a day later" {
  (opened_on, due) =
    each(("2026-12-28", "2027-02-11"), ("2026-12-29", "2027-02-12"), ("2026-12-30", "2027-02-12"))
  case = open_case("83", opened_on, "2027-01-27")
  expect with_answer(case, :found([absent]), cut_book) == refiled(case, "10.4", due, [absent])
}

test "a window that ends before the cut-off is left alone, and a later old deadline is kept" {
  before = open_case("41", "2027-01-07", "2027-02-06")
  after = Case { ..before, book: "new", code: "13.2" }
  expect without_lookup(before, cut_book).refiled
    == [Refiled { before, after, window_end: day("2027-01-22"), facts: [] }]
}

test "a business window ends on the cut-off, even on a weekend or a holiday" {
  case = open_case("41", "2027-02-01", "2027-02-05")
  expect without_lookup(case) == refiled(case, "13.2", "2027-02-16")

  cut_off = each("2027-02-12", "2027-02-13", "2027-02-15")
  expect without_lookup(case, cut_off_on(cut_off)) == refiled(case, "13.2", cut_off)
}

test "a later stage's rolled window ends on the cut-off, even if it started that day" {
  stage = Stage.pre_arbitration(day(each("2027-01-14", "2027-02-12")))
  case = open_case("41", "2026-11-02", "2027-01-05", stage)
  expect without_lookup(case, cut_book) == refiled(case, "13.2", "2027-02-12")
}

test "the calendar needn't cover the cut-off" {
  case = open_case("41", "2026-11-02", "2026-12-15", :pre_arbitration(day("2026-12-10")))
  expect without_lookup(case, cut_off_on("2026-12-20")) == refiled(case, "13.2", "2026-12-20")
  expect without_lookup(case, cut_off_on("2028-06-01")) == refiled(case, "13.2", "2027-01-11")
}
